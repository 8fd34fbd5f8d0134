# Notes

## Open questions about the spec
None.

## Rules that must always hold
1. One license never covers two people on the same day.
2. A released license doesn't pass to someone else during its waiting period.
3. A person covered by a suite uses no separate license for its products.
4. Assigned, resting and idle licenses add up to those owned, and a contract covers nobody outside its dates.
5. Nobody is reported short while a license that they could have is available.
6. Only buyers change contracts, and a manager's records are changed by no other manager.
7. A license is never taken from someone who would then be short, and replaying a later day never changes who had it on an earlier one.
8. A report counts each person once, on just the days that their records include.
9. Once a token has been revoked or replaced, nothing more is saved with it, even by a request that had already begun.
10. A move leaves nobody short of something that they had cover for, and passes no resting license to anyone else.
11. No day ends with a wanted contract whose holder can move, to an idle license or back to their own resting one, and every day's moves come to an end.
12. Changing a contract's last day changes nobody's licenses or shortages up to the earlier of the two dates.
13. If the contracts that a plan left out are deleted, and its purchases are recorded in order, the summary shows just the figures that the plan did.
14. A plan leaves nobody short of a coverable product in its period, and no open quote could do with one license fewer.
15. Asking for a plan changes no record and no later report.
16. When a call to record that someone has left succeeds, they have no assignment that includes a day after its `last_day`.
17. That call changes nobody's use, licenses or shortages on `last_day` or any earlier day.
18. If that call is refused or fails, it changes nothing.
19. Its reply has all that's needed to give the person just the use that they had before it.

## Other rules
- The service is for one company. Teams aren't modeled, so any manager may record use by any person, and correct any person's name or staff number.
- An assignment is accepted whether or not a license exists for it. Overlapping assignments of one person to one product count as one use.
- A person may hold two suites that overlap, while each covers a product in use that the other doesn't.
- A resting license may go back to the person who released it.
- People move to make room even when it costs more later, as it can when the move starts a waiting period.
- Someone who moves back to a license on the day that they released it has one unbroken holding.
- A waiting period doesn't carry into a renewal, which is a new contract with new licenses. To keep the same licenses, move the old contract's last day.
- A period may lie in the future. Assignments and contracts with no last day are then taken to go on.
- Product names and staff numbers are unique, ignoring case and spaces at either end. A clash gets 409, with the code `name_taken` or `number_taken`, whether on adding or renaming. Contract names may repeat.
- A new or changed product name or staff number gets 400 if it has an invisible character: U+00AD, U+200B to U+200F, U+202A to U+202E, U+2060 to U+2069 or U+FEFF. Other names, and searches, may have them.
- A correction may keep a saved staff number, even one with an invisible character. People who are already doubled aren't merged.
- Products, people and accounts can't be deleted, and an account's role can't be changed.
- The first admin's only token is `ADMIN_TOKEN`, which is revoked by changing the setting. The token routes refuse that account with 409.
- A name has up to 200 characters, and a contract up to 200 products, a billion licenses and 36,500 waiting days. Dates run from the year 1 to 9999. One in the year 0 gets a 400 that names its field. Any other impossible date in a day's path, such as February 30, gets 404.
- Quotes' names may repeat, and a quote whose `licenses` is null is open. A plan may leave out any saved contract, even one that isn't in force in its period.
- In the limit on a plan's cost, "every other open quote" means every open quote that isn't a suite.
- A manager's leaving that would end or delete someone else's records gets 403 as a whole, and an admin makes it. That includes records that an admin made. Those that it would leave alone don't stop it.

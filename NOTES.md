# Notes

## Open questions about the spec
None.

## Rules that must always hold
1. One license never covers two people on the same day, or passes to someone else during its waiting period, even by a move.
2. A person covered by a suite uses no separate license for its products.
3. Assigned, resting and idle licenses add up to those owned, and a contract covers nobody outside its dates.
4. Nobody is reported short while a license that they could have is available.
5. Nobody loses cover for a product that they still use, even by a move, unless their contract has ended.
6. No day ends with a wanted contract whose holder can move, to an idle license or back to their own resting one, and every day's moves come to an end.
7. Later events don't change earlier days. Replaying a later day never changes who had a license on an earlier one. Changing a contract's last day changes nobody's licenses or shortages up to the earlier of the two dates, and recording a leaving changes nobody's use, licenses or shortages up to its `last_day`.
8. A report counts each person once, on just the days that their records include, even if those records overlap.
9. Only buyers and admins change contracts, and a manager's records are changed by no other manager.
10. Once a token has been revoked or replaced, nothing more is saved with it, even by a request that had already begun.
11. A plan leaves nobody short of a coverable product in its period, and no open quote could do with one license fewer.
12. Asking for a plan changes no record and no later report. If the contracts that it left out are then deleted, and its purchases are recorded in order, the summary shows just the figures that the plan did.
13. A leaving is saved whole or not at all. If it succeeds, the person has no assignment that includes a day after its `last_day`, and its reply has all that's needed to give them just the use that they had before. If it's refused or fails, it changes nothing.

## Other rules
- The service is for one company. Teams aren't modeled, so any manager may record use by any person, and correct any person's name or staff number.
- An assignment is accepted whether or not a license exists for it.
- Someone who moves back to a license on the day that they released it has one unbroken holding.
- A waiting period doesn't carry into a renewal, which is a new contract with new licenses. To keep the same licenses, move the old contract's last day.
- A period may lie in the future. Assignments and contracts with no last day are then taken to go on.
- Product names and staff numbers are unique, ignoring case and spaces at either end. A clash gets 409, with the code `name_taken` or `number_taken`, whether on adding or renaming. The names of contracts and quotes may repeat.
- A product name or a staff number gets 400 if it has an invisible character: U+00AD, U+200B to U+200F, U+202A to U+202E, U+2060 to U+2069 or U+FEFF. A correction that keeps a person's saved staff number is the one exception.
- Products, people and accounts can't be deleted, and an account's role can't be changed.
- The first admin's only token is `ADMIN_TOKEN`, which is revoked by changing the setting. The token routes refuse that account with 409.
- A name has up to 200 characters, and a contract up to 200 products, a billion licenses and 36,500 waiting days. Dates run from the year 1 to 9999. One in the year 0 gets a 400 that names its field. Any other impossible date in a day's path, such as February 30, gets 404.
- A contract's report has zeros for the days outside its dates, and its holdings are cut to the period.
- A quote's `price` is from 0 to 100,000,000, and its `licenses` from 0 to 1,000,000, or null for an open one. A plan's bad field gets a 400 that names it, as in `quotes[1].price` for the second quote's.
- A plan may leave out any saved contract, even one that isn't in force in its period. One that runs out of time gives no counts.
- A leaving takes any real date, and its reply lists ids lowest first. An unknown person gets 404, and a missing or impossible `last_day` gets a 400 that names it.
- Someone who has left stays in the list, unmarked, and can be given new assignments. Another leaving with a later day extends nothing.
- A leaving that's repeated with its `Idempotency-Key` within a day gets the same reply, unless that was over 1 MiB, or about 9,000 assignments. It then gets 409 `already_done`.

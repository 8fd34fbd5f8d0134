# Notes

## Open questions about the spec
- **Which order?** The spec asks for "a stated order" and doesn't give one. README.md states ours. It never takes a license from someone who still needs it, and never looks ahead, so a shortage is what that order leaves. A planner who knew the future could sometimes do with fewer licenses.
- **May one person hold two suites that overlap?** We allow it only while each covers a product in use that the other doesn't. Refusing would report a shortage beside an idle license that could have met it.
- **May a resting license go back to the person who released it?** We say yes, since it then doesn't pass to someone else.
- **Does a waiting period carry over into a renewal?** We say no. A renewal is a new contract with new licenses. To keep the same licenses, move the old contract's last day.

## Rules that must always hold
1. One license never covers two people on the same day.
2. A released license doesn't pass to someone else during its waiting period.
3. A person covered by a suite uses no separate license for its products.
4. Assigned, resting and idle licenses add up to those owned, and a contract covers nobody outside its dates.
5. Nobody is reported short while a license that they could have is available.
6. Only buyers change contracts, and a manager's records are changed by no other manager.
7. A license is never taken from someone who would then be short, and replaying a later day never changes who had it on an earlier one.
8. A report counts each person once, on just the days that their records include.
9. Once a token has been revoked or replaced, nothing more is saved with it, even by a request that had already begun.

## Other rules
- The service is for one company. Teams aren't modeled, so any manager may record use by any person, and correct any person's name or staff number.
- An assignment is accepted whether or not a license exists for it. Overlapping assignments of one person to one product count as one use.
- A period may lie in the future. Assignments and contracts with no last day are then taken to go on.
- Product names and staff numbers are unique, ignoring case and spaces at either end. A clash gets 409. Contract names may repeat.
- Products, people and accounts can't be deleted, and an account's role can't be changed.
- The first admin's only token is `ADMIN_TOKEN`, which is revoked by changing the setting. The token routes refuse that account with 409.
- A name has up to 200 characters, and a contract up to 200 products, a billion licenses and 36,500 waiting days. Dates run from the year 1 to 9999.

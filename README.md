# Software License Shortfalls

This HTTP service tells a company how many software licenses it really needed. Buyers record contracts, and managers record who used which product between which dates. The service applies the licenses day by day, and reports shortages, peak demand and purchases that sat idle. It can also plan how many licenses to buy. Each report is worked out afresh, so records can be added or corrected in any order.

## Finding shortages

You need Stet, Postgres 14 or later, and curl. These commands build the service, start it on an empty database, and wait until it answers:

    stet build
    export ADMIN_TOKEN=$(openssl rand -hex 16)
    DATA=$(mktemp -d) kit/bin/with-database tmp/main &
    api() { route=$1; shift; curl -s "127.0.0.1:8080$route" -H "Authorization: Bearer $ADMIN_TOKEN" "$@"; echo; }
    api /healthz --retry 60 --retry-delay 1 --retry-connrefused

This company owns one license of a *suite*, which is a contract for several products. Ann gives it up on January 10, and it has to rest for three days, but Bo needs it from the 12th:

    api /products --json '{"name": "Write"}'
    api /products --json '{"name": "Draw"}'
    api /contracts --json '{"name": "Office", "product_ids": [1, 2], "licenses": 1, "first_day": "2027-01-01", "last_day": "2027-12-31", "waiting_days": 3}'
    api /people --json '{"name": "Ann", "staff_number": "E1"}'
    api /people --json '{"name": "Bo", "staff_number": "E2"}'
    api /assignments --json '{"person_id": 1, "product_id": 1, "first_day": "2027-01-01", "last_day": "2027-01-10"}'
    api /assignments --json '{"person_id": 2, "product_id": 2, "first_day": "2027-01-12"}'
    api '/reports/shortages?first_day=2027-01-01&last_day=2027-01-31'

The last reply says that on two days, one person used Draw and had no license:

    {"shortages": [
      {"day": "2027-01-12", "product_id": 2, "demand": 1, "short": 1},
      {"day": "2027-01-13", "product_id": 2, "demand": 1, "short": 1}]}

To use your own database, set `DATABASE_URL` and run tmp/main directly. `HOST` and `PORT` say where it listens, and `HOSTS` lists the names that it answers to.

## Records

Every call but `GET /healthz` needs a bearer token, and `ADMIN_TOKEN` is the first admin's. Anyone who's signed in may read everything but the accounts, and an admin may do the work of any role.

| Routes | Who writes | Body |
|-|-|-|
| `GET`, `POST /accounts` | admin | `name`, `role` (`buyer`, `manager` or `admin`) |
| `POST`, `DELETE /accounts/:id/token` | admin | None. These replace and revoke the account's token |
| `GET`, `POST /products`; `PUT /products/:id` | buyer | `name` |
| `GET`, `POST /contracts`; `GET`, `PATCH`, `DELETE /contracts/:id` | buyer | `name`, `product_ids`, `licenses`, `first_day`, and optionally `last_day` and `waiting_days` |
| `GET`, `POST /people`; `PUT /people/:id` | manager | `name`, `staff_number` |
| `GET`, `POST /assignments`; `GET`, `PATCH`, `DELETE /assignments/:id` | manager, for their own records | `person_id`, `product_id`, `first_day`, and optionally `last_day` |
| `POST /people/:id/leave` | manager, for their own records | `last_day` |

A range of dates includes both its ends, and one with no `last_day` has no end. Lists take `limit`, and `after` with the last page's `next`. You can filter people by `staff_number`, and assignments by `person_id` or `product_id`. A write that's repeated with the same `Idempotency-Key` header within a day is only done once, apart from replacing a token.

## Reports

The first three take `first_day` and `last_day`, for up to ten years, or 366 days for shortages.

| `GET` | Shows |
|-|-|
| `/reports/shortages` | Each day and product with a shortage: how many people used it (`demand`), and how many of them had no license (`short`) |
| `/reports/summary` | For each product, its peak demand and peak shortage, and the days and person-days that it was short. For each contract in force, the most licenses that were assigned or resting at once (`peak_in_use`), how many were idle even then (`surplus`), and its assigned, resting and idle license-days |
| `/reports/contracts/:id` | Each day's owned, assigned, resting and idle licenses, and who held each one when |
| `/reports/days/:day` | Each person's products on that day, their licenses, and what they were short of |

## How licenses are applied

A released license *rests* for `waiting_days` after the last day that it covered someone, and in that time only that person may have it back. One that's taken and released within a day's steps was never used, and doesn't rest.

Contracts are *preferred* in this order: the one with the fewest products, then the one with the latest first day, then the one that was recorded first. Last days play no part. These steps are taken on each day:

1. People keep yesterday's licenses, if those contracts are still in force.
2. They release their spare licenses, starting with the least preferred. A license is spare if giving it up would uncover nothing that they use.
3. Everyone who lacks a license lines up: those who lack the most products first, and then by `person_id`.
4. In their turn, each takes a license from the contract that covers the most of what they lack. In a tie, a license that's resting after their own use wins, and then the preferred contract. Within a contract they take their own resting license, or else the lowest-numbered idle one. They then release any spare, as in step 2, and take another for as long as one would help.
5. Steps 3 and 4 repeat until a round gives out nothing.
6. Then one person moves to make room, if anyone can:
   - A contract in force is *wanted* if the people who lack any of its products outnumber its resting licenses.
   - One of its holders *can move* if one other contract covers all that they would lose by giving this one up, and either has an idle license, or has one that's resting after their own use while nobody lacks any of its products.
   - The move is from the most preferred wanted contract that has such a holder, and of those holders the lowest `person_id` moves. They go to the most preferred contract that will do, of either kind, and take their own resting license there, or else its lowest-numbered idle one. They release the old license, and then any spare.
7. After each move, the day goes back to step 3. It ends when nobody takes a license and nobody moves. Whatever is still uncovered is a shortage.

## Planning what to buy

`POST /reports/plan` says how many licenses to buy, and what they cost. Anyone who's signed in may ask, and nothing is saved. This asks what Ann and Bo really needed in place of their contract:

    api /reports/plan --json '{"first_day": "2027-01-01", "last_day": "2027-12-31", "without_contract_ids": [1], "quotes": [
      {"name": "Office", "product_ids": [1, 2], "waiting_days": 3, "price": 15000},
      {"name": "Draw", "product_ids": [2], "price": 10000}]}'

They needed one of each:

    {"quotes": [
      {"name": "Office", "licenses": 1, "cost": 15000, "peak_in_use": {"count": 1, "day": "2027-01-01"}, "surplus": 0},
      {"name": "Draw", "licenses": 1, "cost": 10000, "peak_in_use": {"count": 1, "day": "2027-01-12"}, "surplus": 0}],
     "total_cost": 25000, "products": […], "contracts": []}

A plan covers up to ten years, and takes 1 to 20 quotes. `price` is in cents, for one license for the whole period. A quote that gives `licenses` is *fixed*. One that doesn't is *open*, and the service chooses its count. The optional `without_contract_ids` lists saved contracts to treat as deleted.

Each quote whose count is above 0 acts as a contract for just that period, recorded after the saved ones in the order given. `products` and `contracts` are the summary's with the plan bought, though `contracts` has only the saved ones.

A product is *coverable* if nobody would be short of it in the period with a billion licenses on every open quote. Counts are *enough* if nobody is short of a coverable product. A plan's counts are enough, and wouldn't be with one license fewer on any open quote. It costs no more than the answer with every open suite fixed at 0, or with all the other open quotes fixed at 0, where those are enough.

## Warnings for buyers

- **A shortage can appear beside a surplus.** Nobody swaps one license for two, or moves only so that another holder can move. Nothing looks ahead either, so a move can cost more later. A day's report shows who held what.
- **Cancelling a surplus license can leave someone short,** since two people may need it for a moment in order to change places. Look at the shortages with the smaller count before you cancel.
- **Two contracts that overlap can each show no surplus where one would do.** A plan that leaves both out gives the real need.
- **A plan isn't always the cheapest, and can cost a sixth more than it needs to.** Try a few fixed counts for each suite, including 0.
- **A plan ignores a product that it can't cover on every day,** and its purchases can make that product's shortages worse. Give an open quote for every product in use.
- **A blank or misspelled filter is ignored,** so a list then has everything. Check that you have the right person's row before recording a leaving.
- **Staff numbers and product names that look alike can count as different,** if they differ only by a no-break space, a doubled space or the invisible U+061C. One person's use can then be counted twice. Type them rather than paste them, and look in the list before you add one.

## When someone leaves

`POST /people/:id/leave` takes the person's last day at work, which may be past or future. Their assignments that begin after it are deleted, and those that run past it now end on it.

    api /people/2/leave --json '{"last_day": "2027-06-30"}'

The reply lists those assignments' ids, and `before` has each as it was:

    {"ended": [2], "deleted": [], "before": [
      {"id": 2, "person_id": 2, "product_id": 2, "first_day": "2027-01-12", "last_day": null, "recorded_by": 1}]}

If someone else recorded an assignment that would have to change, a manager gets 403, nothing changes, and an admin has to make the call.

**Keep the reply.** A mistyped year can delete all of a person's assignments, and the reply is then the only copy. Calling again with a later day restores nothing. To put a mistake right, go through `before`:

- If its `id` is in `ended`, `PATCH /assignments/:id` with its `last_day`, even if that's null.
- If it's in `deleted`, `POST /assignments` with its `person_id`, `product_id`, `first_day` and `last_day`. It gets a new id, and belongs to whoever enters it, so ask the account in `recorded_by` to do that.

Then record the leaving again with the right day. After several mistaken calls, undo the latest first.

## Time and memory

A report replays all the history before it, so asking for a shorter period saves little. A report or a plan gets 504 after two minutes, and 507 if it needs over 1 GiB of memory. These figures are for a report on ten years of records, on one core:

| Company | Seconds | MB |
|-|-:|-:|
| 10,000 people with 200,000 assignments, and 600 to 6,000 contracts | 4 to 8 | 60 |
| 10,000 people who each use 20 products, renewed monthly | 20 to 33 | 100 |
| 50,000 people who each use 20 products, renewed yearly | 11 | 330 |

Each million licenses that are given out take about a second, and a renewal gives out all of its licenses again. A report on 3 million assignments took 900 MB. A contract in force also remembers everyone who has held its licenses, and about 20 million such holdings reach the limit.

A plan is slower, and takes over half as much memory again. For the first company with 600 contracts, a year's plan with four open quotes took up to a minute, so many more quotes or years won't finish. For the other two, a year's plan with one open quote took 45 seconds.

## What's proved, and what's only tested

The proofs cover applying the licenses and making the reports, for any contracts and assignments. They don't cover the database, the replies, or a plan's counts and costs. These rules are proved of every day:

- A license never covers two people on the same day, or passes to someone else during its waiting period. No later step changes who had it on an earlier day.
- People use just what the dated records say, and a contract covers nobody outside its dates.
- Each license that a person holds is their only one for some product that they use. So a person covered by a suite has no separate license for its products, though they may hold two suites that overlap.
- Nobody is short of a product while a license for it is idle, or resting after their own use.
- Nobody loses cover for a product that they still use, even by a move, unless their contract has ended.
- Each move is from a contract with a product that someone lacks, to one with none, and no day ends with a wanted contract whose holder can move.
- Only contracts that are in force have licenses in memory.

These are proved of the reports and the server:

- The shortages have one row for each day and product that anyone was short of, and no other. `demand` counts each person once, and `short` counts those who had no license.
- The summary has each product's true peaks and totals, and has figures for each contract that's in force in the period, and no other. A contract's assigned, resting and idle license-days add up to `owned` times `days_in_force`, while `peak_in_use` and `surplus` add up to `owned`. This assumes that contracts' ids differ, which the database ensures.
- A contract's report has a row for each day, whose assigned, resting and idle licenses add up to those owned. Its holdings leave nobody's time out, and never show one license with two people on a day or within a waiting period.
- A day's report has one row for each person who used a product, with just their products, licenses and shortages.
- Only buyers and admins pass the check for changing products and contracts, and only managers and admins pass the one for people and assignments. The compiler makes every such write pass its check.

The rest is only tested:

- Licenses go out, and people move, in the order above, and nobody moves from a contract that isn't wanted. The proofs allow any order that keeps the rules, so they don't say that two reports agree on who had a license.
- A contract's assigned, resting and idle counts, `peak_in_use` and `surplus` are each right, and its holdings show nothing extra. Every report's rows are in order.
- Changing a contract's last day changes nothing up to the earlier of the two dates.
- A plan's counts and costs are as described above. A plan saves nothing, and buying it gives a summary with its figures.
- A leaving changes just the right assignments, and no report up to its last day. It's saved whole or not at all, and its reply is enough to undo it.
- Records reach the database and come back in each report's JSON, even after corrections, retries and simultaneous writes. A summary sees all of a change or none of it.
- Signing in works, and nothing is saved with a token that's been revoked or replaced. Only admins see or manage accounts, and no manager can change someone else's assignments.
- Invisible characters, impossible dates and names that are taken get the right refusals.
- A report finishes without a panic, and large companies fit in the time and memory. The proofs are about the calls that return.

Some rules are checked on every call. The server checks each field's limits, and that a leaving leaves no assignment past its day. The database checks that dates are in order, references exist and keys are unique.

## For programmers

NOTES.md has the rules that must always hold, and the smaller ones that this page leaves out. The files in src/ are the server, and src/core/ does the accounting on plain values. There, `Terms` is the API's contract, `Usage` is its assignment, and `rest_days` is its `waiting_days`.

| In src/core/ | What it's for |
|-|-|
| terms.stet | The ids, days, contracts and assignments that the rest starts from |
| license.stet | One license, and everyone that it has covered |
| pool.stet | One contract's licenses on one day |
| coverage.stet | Which of a person's licenses they need |
| ledger.stet | Who uses what, and who holds which license |
| order.stet | Steps 1 to 5 of applying licenses |
| moves.stet | Steps 6 and 7 |
| lines.stet | Who is waiting for each product |
| offers.stet | Which contracts may have a license to give |
| holders.stet | Each suite's holders, grouped by what they'd lose |
| timeline.stet | Turning assignments into each day's changes |
| replay.stet | Running through the days, from the earliest record |
| history.stet | The rules of any one day, as the claims state them |
| headcount.stet | What the claims mean by counting people |
| figures.stet | A contract's report and a day's report |
| shortages.stet, summary.stet | The other two reports |
| purchases.stet | Quotes, and the contracts that buying them would add |
| trials.stet | Who would be short with given counts |
| search.stet | Choosing a plan's counts |
| planning.stet | The plan and its figures |
| proofs/ | Lemmas for the files of the same names |
| model.tests, plan_model.tests | Slow and plain models that the tests compare the code with |
| samples.tests | Records for the other tests |

The tests in src/scenes/ call the server, and the scripts in test/ run the built program on large companies. `stet prove` and `stet test --scripts` check all of that. The scripts in slow/ take minutes, and are run by hand.

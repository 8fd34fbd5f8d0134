# Software License Shortfalls

An HTTP service on Postgres that tells a company how many software licenses it really needed. Buyers record contracts, and managers record who used which product between which dates. The service applies the licenses day by day, and reports shortages, peak demand and purchases that sat idle. It also says how many licenses to buy, and what they cost. Each report is worked out afresh, so records can be added or corrected in any order.

## Running it

Build it with `stet build`, which writes tmp/main. It needs Postgres 14 or later.

    export ADMIN_TOKEN=$(openssl rand -hex 16)
    kit/bin/with-database tmp/main &

That serves http://127.0.0.1:8080 on a development database. For your own, set `DATABASE_URL` and run the program directly. `HOST` and `PORT` say where it listens, and `HOSTS` lists the names that it answers to.

Here Ann gives up the only suite on January 10. It has to rest for three days, so Bo is short on the 12th and 13th.

    api() { path=$1; shift; curl -s "127.0.0.1:8080$path" -H "Authorization: Bearer $ADMIN_TOKEN" "$@"; echo; }
    api /products --json '{"name": "Write"}'
    api /products --json '{"name": "Draw"}'
    api /contracts --json '{"name": "Office", "product_ids": [1, 2], "licenses": 1, "first_day": "2027-01-01", "last_day": "2027-12-31", "waiting_days": 3}'
    api /people --json '{"name": "Ann", "staff_number": "E1"}'
    api /people --json '{"name": "Bo", "staff_number": "E2"}'
    api /assignments --json '{"person_id": 1, "product_id": 1, "first_day": "2027-01-01", "last_day": "2027-01-10"}'
    api /assignments --json '{"person_id": 2, "product_id": 2, "first_day": "2027-01-12"}'
    api '/reports/shortages?first_day=2027-01-01&last_day=2027-01-31'
    api '/reports/summary?first_day=2027-01-01&last_day=2027-01-31'

## Records

Every call but `GET /healthz` needs a bearer token. `ADMIN_TOKEN` is the first admin's. Anyone who's signed in may read everything but the accounts, and an admin may do the work of any role.

| Routes | Who writes | Body |
|-|-|-|
| `GET`, `POST /accounts` | admin | `name`, `role` (`buyer`, `manager` or `admin`) |
| `POST`, `DELETE /accounts/:id/token` | admin | None. These replace and revoke the account's token |
| `GET`, `POST /products`; `PUT /products/:id` | buyer | `name` |
| `GET`, `POST /contracts`; `GET`, `PATCH`, `DELETE /contracts/:id` | buyer | `name`, `product_ids`, `licenses`, `first_day`, and optionally `last_day` and `waiting_days` |
| `GET`, `POST /people`; `PUT /people/:id` | manager | `name`, `staff_number` |
| `GET`, `POST /assignments`; `GET`, `PATCH`, `DELETE /assignments/:id` | manager, for their own records | `person_id`, `product_id`, `first_day`, and optionally `last_day` |
| `POST /people/:id/leave` | manager, for their own records | `last_day` |

A contract with several products is a suite. A range of dates includes both its ends, and one with no `last_day` has no end. Lists take `limit`, and `after` with the last page's `next`. Filter people by `staff_number`, and assignments by `person_id` or `product_id`. A write that's repeated with the same `Idempotency-Key` header within a day is only done once, apart from replacing a token.

## When someone leaves

`POST /people/:id/leave` takes the person's last day at work, which may be past or future. Their assignments that begin after it are deleted, and those that run past it now end on it. The rest are left alone. The reply lists the ids, lowest first, and `before` has each of those assignments as it was:

    api /people/2/leave --json '{"last_day": "2027-06-30"}'

    {"ended": [2], "deleted": [], "before": [
      {"id": 2, "person_id": 2, "product_id": 2, "first_day": "2027-01-12", "last_day": null, "recorded_by": 1}]}

If someone else recorded an assignment that would have to change, a manager gets 403, and an admin has to make the call. An unknown person gets 404, and a missing or impossible `last_day` gets a 400 that names it. A call that's refused or fails changes nothing.

The person stays in the list, unmarked, and can be given new assignments. Calling again with a later day extends nothing and restores nothing.

**Keep the reply.** Any real date is accepted, so a mistyped year can delete all of a person's assignments, and the reply is then the only copy. To put a mistake right, go through `before`:

- If its `id` is in `ended`, `PATCH /assignments/:id` with its `last_day`, even if that's null.
- If it's in `deleted`, `POST /assignments` with its `person_id`, `product_id`, `first_day` and `last_day`. It gets a new id, and belongs to whoever enters it. `recorded_by` says whose it was, so that they can do that.

Then record the leaving again with the right day. After several mistaken calls, undo the latest first. A call that's repeated with its `Idempotency-Key` within a day gets the same reply, unless that was over 1 MiB, or about 9,000 assignments. It then gets 409 `already_done`.

## Reports

The first three take `?first_day=…&last_day=…`, for up to ten years, or 366 days for shortages.

| `GET` | Shows |
|-|-|
| `/reports/shortages` | Each day and product with a shortage: how many people used it (`demand`), and how many of them had no license (`short`) |
| `/reports/summary` | For each product, its peak demand and peak shortage, and the days and person-days that it was short. For each contract in force, the most licenses that were assigned or resting at once (`peak_in_use`), how many were idle even then (`surplus`), and its assigned, resting and idle license-days |
| `/reports/contracts/:id` | Each day's owned, assigned, resting and idle licenses, and who held each one when |
| `/reports/days/:day` | Each person's products on that day, their licenses, and what they were short of |

### Time and memory

A report replays all the history before it, so asking for a shorter period saves little. It gets 504 after two minutes, and 507 if it needs over 1 GiB of memory. These are for ten years of records, on one core:

| Company | Seconds | MB |
|-|-:|-:|
| 10,000 people with 200,000 assignments, 600 contracts and constant shortages | 4 | 60 |
| The same with 6,000 contracts | up to 8 | 60 |
| Five times as many people, with 600 contracts | 23 | 210 |
| 10,000 people who each use 20 products, renewed monthly | 20, or 33 for a ten-year summary | 100 |
| 50,000 who each use 20 products, renewed yearly | 11 | 330 |
| 10,000 who each hold ten full suites, with a shortage and a change on every day | 9 | 80 |
| 1,000 who each use 200 separately licensed products, renewed yearly | 16 | 90 |
| 6,000 seats of a suite, bought one at a time | 2 | 25 |

- **Time** grows with the licenses that are given out, and a renewal gives out all of its licenses again. Each million take about a second, so 30,000 people on 20 monthly products took a minute, and twice as many may not finish. Each day with a change also goes through all the contracts, and the licenses in use. A day on which 5,000 people move from one contract adds a tenth of a second, and one on which 25,000 do adds about 5.
- **Memory** grows with the assignments and the licenses in use, and a contract that has ended takes almost none. With 3 million assignments that all had licenses, a report took 900 MB. A plan takes over half as much again. A contract that's still in force also remembers everyone who has held its licenses, and about 20 million such holdings reach the limit.

## Plans

`POST /reports/plan` says how many licenses to buy, and what they cost. Anyone who's signed in may ask, and nothing is saved. This asks what Ann and Bo really needed in place of the contract above:

    api /reports/plan --json '{"first_day": "2027-01-01", "last_day": "2027-12-31", "without_contract_ids": [1], "quotes": [
      {"name": "Office", "product_ids": [1, 2], "waiting_days": 3, "price": 15000},
      {"name": "Draw", "product_ids": [2], "price": 10000}]}'

    {"quotes": [
      {"name": "Office", "licenses": 1, "cost": 15000, "peak_in_use": {"count": 1, "day": "2027-01-01"}, "surplus": 0},
      {"name": "Draw", "licenses": 1, "cost": 10000, "peak_in_use": {"count": 1, "day": "2027-01-12"}, "surplus": 0}],
     "total_cost": 25000, "products": […], "contracts": []}

The period is up to ten years, and there are 1 to 20 quotes. `price` is in cents, for one license for the whole period, from 0 to 100,000,000. A quote with `licenses`, from 0 to 1,000,000, is *fixed*. One without is *open*, and the service chooses its count. The optional `without_contract_ids` lists saved contracts to treat as deleted. A bad field gets a 400 that names it, as in `quotes[1].price` for the second quote's.

Each quote whose count is above 0 acts as a contract for just that period, recorded after the saved ones in the order given. `products` and `contracts` are the summary's with the plan bought, though `contracts` has only the saved ones.

A product is *coverable* if nobody would be short of it in the period with a billion licenses on every open quote. Counts are *enough* if nobody is short of a coverable product. A plan's counts are enough, and wouldn't be with one license fewer on any open quote. It costs no more than the answer with every open suite fixed at 0, or with all the other open quotes fixed at 0, where those are enough. **A cheaper plan may still exist.** The search replays the period for each set of counts that it tries:

1. It starts with a billion on each open quote, and cuts each by bisection, dearest first. If both suites and separate licenses are open, it first finds each kind's own plan, and starts from the separate licenses' plan if that's enough.
2. For each quote, cheapest first, it sees what one more license would replace on the quotes that share a product with it. If that saves money, it repeats the exchange while the counts are enough.
3. It takes licenses off until no open quote can spare one.
4. It does steps 2 and 3 again from any of these that's enough and cheaper: buying nothing, and the suites' own plan, or with just one kind open, any overlapping quote alone.

A plan has a report's two minutes, and gives no counts if it runs out. For the company of 10,000 people and 600 contracts, a plan for the tenth year, with open quotes for a three-product suite and each of its products, took 41 to 60 seconds, depending on the prices and products. The time grows with the period and the number of open quotes, so at that size many more of either won't finish. With only fixed quotes, it does the work of one summary. Otherwise it replays the history twice, so a year's plan with one open quote took 45 seconds for each of the two large renewing companies above, and didn't finish for 100,000 people renewed yearly.

## How licenses are applied

Contracts are *preferred* in this order: the one with the fewest products, then the one with the latest first day, then the one that was recorded first. Last days play no part, so changing one changes nobody's licenses or shortages up to the earlier of the two dates. On each day:

1. People keep yesterday's licenses, if those contracts are still in force.
2. They release their spare licenses, starting with the least preferred. A license is spare if giving it up would uncover nothing that they use.
3. Everyone who lacks a license lines up: those who lack the most products first, and then by `person_id`.
4. In their turn, each takes a license from the contract that covers the most of what they lack. In a tie, a license that's resting after their own use wins, and then the preferred contract. Within a contract they take their own resting license, or else the lowest-numbered idle one. They then release any spare, as in step 2, and take another for as long as one would help.
5. Steps 3 and 4 repeat until a round gives out nothing.
6. Then one person moves to make room, if anyone can:
   - A contract in force is *wanted* if the people who lack any of its products outnumber its resting licenses.
   - One of its holders *can move* if one other contract covers all that they would lose by giving this one up, and either has an idle license, or has one that's resting after their own use while nobody lacks any of its products.
   - The move is from the most preferred wanted contract that has such a holder, and of those holders the lowest `person_id` moves. They go to the most preferred contract that will do, of either kind, and take their own resting license there, or else its lowest-numbered idle one. They release the old license, and then any spare.
7. After each move, it's back to step 3. The day ends when nobody takes a license and nobody moves. Whatever is still uncovered is a shortage.

Nobody swaps one license for two, or moves only so that another holder can move, so a shortage can still appear beside a surplus. Nothing looks ahead, so a move can cost more later.

**Cancelling a surplus license can still leave someone short,** since a day's steps may need it for a moment. Say that Ann holds the only Write+Draw suite and now just uses Write, while Bo holds a Write license and lacks Draw. With a second Write license, Ann moves to it, and Bo takes the suite and frees the first. One of the two is idle on every day, but without it they can't change places. So look at the shortages with the smaller count before you cancel.

A released license rests for `waiting_days` after the last day that it covered someone, and in that time only that person may have it back. One that's taken and released within a day's steps was never used, and doesn't rest.

## What's proved, and what's tested

A *replay* applies the licenses day by day, from the earliest record on. The proofs cover that, and the reports that src/core/ makes from it, for any contracts and assignments. They don't cover reading the database, writing the replies, or a plan's counts and costs.

Proved of every day of a replay, including the days that it skips:
- A license never covers two people on the same day, or passes to someone else during its waiting period. No later step changes who had it on an earlier day.
- A replay ends on the day asked for, and people then use just what the dated records say.
- Each license that a person holds is their only one for some product that they use. So a person covered by a suite has no separate license for its products, though they may hold two suites that overlap.
- A contract covers nobody outside its dates.
- Nobody is short of a product while a license for it is idle, or resting after their own use.
- No day ends with a wanted contract whose holder can move, to an idle license or to their own resting one. This doesn't make shortages as few as they could be, since a swap for two licenses or a chain of moves might have freed one.
- Nobody loses cover for a product that they still use, even by a move, unless their contract has ended.
- Each move is from a contract with a product that someone lacks, to one with none.
- Only contracts that are in force have licenses in memory.

Proved of the reports:
- **Shortages** has one row for each day and product that anyone was short of, and no other. `demand` counts the people whose records include that day, once each, and `short` those of them who had no license.
- **The summary** has each product's true peaks and totals. It has figures for each contract that's in force in the period, and no other. A contract's assigned, resting and idle license-days add up to `owned` times `days_in_force`, while `peak_in_use` and `surplus` add up to `owned`. This assumes that contracts' ids differ, which the database's primary key ensures.
- **A contract's report** has a row for each day, whose assigned, resting and idle licenses add up to those owned. Its holdings leave nobody's time out, and never show one license with two people on a day or within a waiting period.
- **A day's report** has one row for each person who used a product, with just their products, licenses and shortages.

A contract's counts are only proved to add up. How many of its licenses are reported as assigned, resting or idle is only tested, and so are its `peak_in_use` and `surplus`.

Of the server, it's proved that only buyers and admins pass the check for changing products and contracts, and only managers and admins the one for people and assignments. The compiler makes a handler pass that check before it can write to those tables. That only admins manage accounts, and that a manager can't change someone else's assignments, is only tested.

Only tested, against a plain day-by-day model on generated records:
- That licenses go out, and people move, in the order above, and that nobody moves from a contract that isn't wanted. The proofs allow any order that keeps the rules, so they don't say that two reports agree on who had a license.
- A contract's counts, that its holdings show nothing extra, and the order of rows.
- The way from the API to the database and back to each report's JSON, after corrections and deletions.
- That recording a leaving ends and deletes just the right assignments, and changes no report up to the last day. That its reply shows just those as they were, and is enough to undo it.
- That a plan's counts are enough, that no open quote can spare a license, and that it costs no more than either kind of quote alone. Its trials share one replay of the earlier history. They're proved to keep the rules of a replay, but only tested to find the shortages that a replay from the beginning does.
- That a replay finishes, each day's moves included, and doesn't panic. The proofs are about the calls that return. Scripts check that its time doesn't grow much with the number of contracts, of products for each person, of moves or of holders who can't move, and that years of renewals fit in memory. Those for the largest companies are in slow/, and are run by hand.

Only tested, by comparing reports on generated records: that changing a contract's last day changes nothing up to the earlier date.

Only tested, on the running server: signing in, that nothing is saved with a token once it's revoked or replaced, who may change which rows, that accounts are hidden from all but admins, the replies to invisible characters, impossible dates and names that are taken, retries, simultaneous writes, that a leaving is saved whole or not at all, that a plan saves nothing, that buying a plan gives a summary with its figures, and that a summary made during a change sees all of it or none.

Checked at run time: the limits on each field as a request is read, and by the database, that dates are in order, references exist and keys are unique. Every call to record a leaving also checks, before it commits, that the person has no assignment past their last day.

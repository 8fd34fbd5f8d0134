# Software License Shortfalls

An HTTP service on Postgres that tells a company how many software licenses it really needed. Buyers record contracts, and managers record who used which product between which dates. The service applies the licenses day by day, and reports shortages, peak demand and purchases that sat idle. Each report is worked out afresh, so records can be added or corrected in any order.

## Running it

Build it with `stet build`, which writes tmp/main. It needs Postgres 14 or later.

    export ADMIN_TOKEN=$(openssl rand -hex 16)
    kit/bin/with-database tmp/main &

That serves http://127.0.0.1:8080 on a development database. For your own, set `DATABASE_URL` and run the program directly. `HOST` and `PORT` say where it listens, and `HOSTS` lists the names that it answers to.

Here Ann gives up the only suite on January 10. It has to rest for three days, so Bo is short on the 12th and 13th.

    api() { path=$1; shift; curl -s "127.0.0.1:8080$path" -H "Authorization: Bearer $ADMIN_TOKEN" "$@"; echo; }
    api /products --json '{"name": "Write"}'
    api /products --json '{"name": "Draw"}'
    api /contracts --json '{"name": "Office", "product_ids": [1, 2], "licenses": 1, "first_day": "2027-01-01", "last_day": "2027-12-31", "waiting_days": 3}'
    api /people --json '{"name": "Ann", "staff_number": "E1"}'
    api /people --json '{"name": "Bo", "staff_number": "E2"}'
    api /assignments --json '{"person_id": 1, "product_id": 1, "first_day": "2027-01-01", "last_day": "2027-01-10"}'
    api /assignments --json '{"person_id": 2, "product_id": 2, "first_day": "2027-01-12"}'
    api '/reports/shortages?first_day=2027-01-01&last_day=2027-01-31'
    api '/reports/summary?first_day=2027-01-01&last_day=2027-01-31'

## Records

Every call but `GET /healthz` needs a bearer token. `ADMIN_TOKEN` is the first admin's. Anyone who's signed in may read everything but the accounts, and an admin may do the work of any role.

| Routes | Who writes | Body |
|-|-|-|
| `GET`, `POST /accounts` | admin | `name`, `role` (`buyer`, `manager` or `admin`) |
| `POST`, `DELETE /accounts/:id/token` | admin | None. These replace and revoke the account's token |
| `GET`, `POST /products`; `PUT /products/:id` | buyer | `name` |
| `GET`, `POST /contracts`; `GET`, `PATCH`, `DELETE /contracts/:id` | buyer | `name`, `product_ids`, `licenses`, `first_day`, and optionally `last_day` and `waiting_days` |
| `GET`, `POST /people`; `PUT /people/:id` | manager | `name`, `staff_number` |
| `GET`, `POST /assignments`; `GET`, `PATCH`, `DELETE /assignments/:id` | manager, for their own records | `person_id`, `product_id`, `first_day`, and optionally `last_day` |

A contract with several products is a suite. A range of dates includes both its ends, and one with no `last_day` has no end. Lists take `limit`, and `after` with the last page's `next`. Filter people by `staff_number`, and assignments by `person_id` or `product_id`. A write that's repeated with the same `Idempotency-Key` header is only done once, apart from replacing a token.

## Reports

The first three take `?first_day=…&last_day=…`, for up to ten years, or 366 days for shortages.

| `GET` | Shows |
|-|-|
| `/reports/shortages` | Each day and product with a shortage: how many people used it (`demand`), and how many of them had no license (`short`) |
| `/reports/summary` | For each product, its peak demand and peak shortage, and the days and person-days that it was short. For each contract in force, the most licenses that were assigned or resting at once (`peak_in_use`), how many were idle even then (`surplus`), and its assigned, resting and idle license-days |
| `/reports/contracts/:id` | Each day's owned, assigned, resting and idle licenses, and who held each one when |
| `/reports/days/:day` | Each person's products on that day, their licenses, and what they were short of |

A report replays all the history before it, and is stopped after two minutes. With ten years of records and constant shortages, one took up to 7 seconds for 10,000 people with 200,000 assignments, and up to 51 for five times that.

## How licenses are applied

Contracts are *preferred* in this order: the one with the fewest products, then the one that ends last, then the one that was recorded first. On each day:

1. People keep yesterday's licenses, if those contracts are still in force.
2. They release their spare licenses, starting with the least preferred. A license is spare if giving it up would uncover nothing that they use.
3. Everyone who lacks a license lines up: those who lack the most products first, and then by `person_id`.
4. In their turn, each takes a license from the contract that covers the most of what they lack. In a tie, a license that's resting after their own use wins, and then the preferred contract. Within a contract they take their own resting license, or else the lowest-numbered idle one. They then release any spare, as in step 2, and take another for as long as one would help.
5. Steps 3 and 4 repeat until nobody takes a license. Whatever is still uncovered is a shortage.

A released license rests for `waiting_days` after the last day that it covered someone, and in that time only that person may have it back. One that's taken and released within a day's steps was never used, and doesn't rest.

## What's proved, and what's tested

Proved of the ledger in src/core/, for any contracts and any changes in what people use:
- A license never covers two people on the same day, or passes to someone else during its waiting period.
- A person covered by a suite holds another license only for a product that they use and that the suite doesn't include.
- On each day, a contract's assigned, resting and idle licenses add up to those owned, and it covers nobody outside its dates.
- A person is listed as short of a product exactly when they use it and no license covers them for it. Nobody is left short while a license for it is idle, or resting after their own use.

Only tested, against a plain day-by-day model on generated records: that licenses go out in the order above, that dated records are turned into the right daily changes, and the reports' demand, peaks, totals and lists.

Only tested, on the running server: that records are saved and read back into reports correctly, who may change what, retries, and simultaneous writes.

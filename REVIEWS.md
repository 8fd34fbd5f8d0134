# Reviews

## 2027-01-06, at ab33cf1

One bug was found, in the time that reports take. No figure broke a stated rule, and no data was lost.

### Bug: a few idle licenses beside full suites make reports time out

**Input.** No contract or assignment has a last day or waiting days, and each begins on 2018-01-01 unless it says otherwise.
- 10,000 people each use products 1 to 20.
- Ten suites cover products 1 and 2, 3 and 4, and so on. Each has 9,999 licenses, so one person goes without.
- Ten separate contracts cover products 1, 3, …, 19. Each has 2 licenses, so one sits idle.
- Something changes every day: for n from 1 to 3,650, person n begins to use product 21, which has no contract, n days after 2018-01-01.

Then ask for `GET /reports/shortages?first_day=2027-12-01&last_day=2027-12-31`. This loads the records into an empty database:

    insert into product (name, name_key) select n, n from generate_series(1, 21) n;
    insert into person (name, staff_number, number_key) select n, n, n from generate_series(1, 10000) n;
    insert into contract (name, licenses, first_day, waiting_days)
      select n, case when n <= 10 then 9999 else 2 end, '2018-01-01', 0 from generate_series(1, 20) n;
    insert into contract_product select (n + 1) / 2, n from generate_series(1, 20) n;
    insert into contract_product select 10 + n, 2 * n - 1 from generate_series(1, 10) n;
    insert into assignment (person_id, product_id, first_day, recorded_by)
      select p, x, '2018-01-01', 1 from generate_series(1, 10000) p, generate_series(1, 20) x;
    insert into assignment (person_id, product_id, first_day, recorded_by)
      select n, 21, date '2018-01-01' + n, 1 from generate_series(1, 3650) n;

**Right answer.** A 200 within seconds, with one person short of each even product on each day, and product 21's users short of it. Nobody ever moves. README.md gives 4 to 8 seconds for ten years of a company with as many people and assignments, constant shortages and far more contracts.

**What it did.** It sent 504, "the request took too long", after 120 seconds. So did that month's summary, and `/reports/days/2027-12-31`. With 1 license on each separate contract, the same request got 200 in 17 seconds. So buying ten more licenses leaves the company without its reports.

Milder cases show it too. Here 6,350 people use 20 products from the first day, and one more joins each day for ten years. Each suite has 6,000 licenses. Adding 5,000 separate licenses for one product of each suite took the request from 2.4 to 27 seconds with five suites of four products, and from 7 to 80 with ten suites of two.

### For the owner to decide

These follow the stated rules, but could mislead a user. Dates are in 2027. Contracts, use and reports run for that year, with no waiting days, unless a case says otherwise.

1. **Cancelling a license that's reported as surplus can cause a shortage.** A Write+Draw suite has 1 license, and a Write contract has 2, with 90 waiting days. Ann uses Write, and Draw from February 1 to 10. Bo uses Draw from February 11. Nobody is short, and the Write contract's `surplus` is 1. With that contract cut to 1 license, Bo is short for 80 days. Ann may only move back to her own resting license if the contract also has an idle one. For the same reason, a plan in that contract's place buys 2, one of which nobody ever holds. Should a person's own resting license be enough for a move?
2. **One day that a plan can't cover makes it give up on that product.** A Write+Draw suite has 1 license. Ann uses Write, and Bo uses Draw from March 1. A lone Write quote gets 1 license, which frees the suite for Bo. If Cy also uses Draw on just December 31, the quote gets 0, and Draw has 307 short person-days, where 1 license would leave 1.
3. **A plan can cost a sixth more than it needs to.** Ten people use products A, B, C and D, and ten use B and C. The quotes are A+B and A+C+D at 180, and then each product at 100. The plan costs 5,600, but with A+B fixed at 0 it costs 4,800, with nobody short. Closing one quote gave a cheaper plan in 12 of 875 small drawn requests.
4. **A shortage still appears beside a surplus when a swap for two licenses would end it.** A three-product suite, and contracts for two of its products, have 1 license each. Ann uses those two, and Bo the third from March 1. Bo is short for 306 days, and both separate licenses are called surplus.
5. **A mistyped year in a leaving erases the person's history.** A `last_day` of `0026-06-30` got 200, and deleted their 2027 assignments. The reply has only ids, so it can't be used to enter them again.
6. **Some staff numbers that look alike still make two people,** whose use is counted twice. `E 1` was accepted with both a space and a no-break space, and `E1` both with and without U+061C after it. Product names are alike, as with a no-break space in `Office 365`.

### What was tried

All of it ran against the built server, on Postgres.
- **Reports and plans:** 1,518 drawn companies of up to 25 people, against a new model written from README.md's steps. All four reports agreed with it, down to license numbers. Every plan was enough, had no license to spare, and kept the limit on its cost.
- **Input:** both ends of the calendar, the largest counts, prices and waiting periods, odd text, partial corrections, filters and paging.
- **Callers:** no token, a revoked one, the wrong role, and another manager's records, including by a leaving.
- **Repeats and races:** one key with another path, body or caller; thousands of writes and leavings, 16 at a time; and eight large summaries at once, beside a write.
- **A restart:** the server was killed during 3,000 keyed writes. Once they were all sent again, each was saved just once.
- **Size:** for README.md's 10,000 people, a plan with 20 open quotes took 104 seconds, and a three-year plan with four took 98. Both are near the limit, as it warns. A day's report for 50,000 people took 40.

## 2027-01-07, at 19d441e

Two more bugs were found, and each leaves a company without its reports. No figure broke a stated rule, and no data was lost. The code hasn't changed since the review above, so its bug is still open. Each block of SQL loads an empty database.

### Bug 1: after enough renewals, every report runs out of memory

**Input.** 10,000 people each use 20 products from 2018-01-01, with no end. Each product has a contract for 10,000 licenses, which is renewed every month for ten years, as a new contract.

    insert into product (name, name_key) select n, n from generate_series(1, 20) n;
    insert into person (name, staff_number, number_key) select n, n, n from generate_series(1, 10000) n;
    insert into contract (name, licenses, first_day, last_day, waiting_days)
      select x, 10000, date '2018-01-01' + m * interval '1 month',
        date '2018-01-01' + (m + 1) * interval '1 month' - interval '1 day', 0
      from generate_series(0, 119) m, generate_series(1, 20) x;
    insert into contract_product select id, name::int from contract;
    insert into assignment (person_id, product_id, first_day, recorded_by)
      select p, x, '2018-01-01', 1 from generate_series(1, 10000) p, generate_series(1, 20) x;

Then ask for `GET /reports/shortages?first_day=2027-12-01&last_day=2027-12-31`.

**Right answer.** A 200 with no shortages. That's 200,000 assignments and 2,400 contracts, and README.md gives up to 8 seconds for as many people and assignments with 6,000 contracts. It names no limit on memory. With one ten-year contract for each product, the answer took 0.9 seconds.

**What it did.** After 20 seconds it sent 507, "this needs more than a request's memory limit of 1073741824 bytes: ask for less at a time". So did that month's summary, a contract's report and a plan for 2028. Asking for less doesn't help: a single day got 507 too, even one as early as 2020-12-31.

The same request also got 507 for 10,000 people with quarterly renewals, 4,000 with monthly ones, and 50,000 with yearly ones. For 2,000 people with monthly renewals it got 200, but a plan for 2028 with one open quote got 507. For 10,000 with yearly renewals, both got 200.

### Bug 2: reports time out when seats were bought one at a time

**Input.** Over ten years, 6,000 people join, and each uses one product for two years. On each one's first day, the company buys one perpetual license of a 20-product suite.

    insert into product (name, name_key) select n, n from generate_series(1, 20) n;
    insert into person (name, staff_number, number_key) select n, n, n from generate_series(1, 6000) n;
    insert into contract (name, licenses, first_day, waiting_days)
      select n, 1, date '2018-01-01' + n * 3650 / 6000, 0 from generate_series(0, 5999) n;
    insert into contract_product select contract.id, product.id from contract, product;
    insert into assignment (person_id, product_id, first_day, last_day, recorded_by)
      select n + 1, 1, date '2018-01-01' + n * 3650 / 6000, date '2018-01-01' + n * 3650 / 6000 + 729, 1
      from generate_series(0, 5999) n;

Then make the same request.

**Right answer.** A 200 with no shortages, within seconds. README.md gives up to 8 for as many contracts, with 33 times the assignments. Bought 50 at a time, the same 6,000 licenses took 0.8 seconds. Finding idle purchases like these is one of the service's jobs.

**What it did.** It sent 504 after 120 seconds, and so did `/reports/days/2027-12-31`. With a 10-product suite it also got 504. It took 63 seconds with 5 products, 17 with one, and 78 with 20 products bought two seats at a time. Unlike in the earlier review's bug, no day ends with anyone short, and there are no separate licenses.

### For the owner to decide

These follow the stated rules. Dates are in 2027, and contracts, use and reports run for that year, with no waiting days, unless a case says otherwise.

1. **Buying what a plan says can make shortages much worse.** A Write+Draw+Plan suite has 1 license, with 90 waiting days. Ann, who was added first, uses Write, and Draw from February 1. Bo uses Plan on just January 15, and Cy uses Write on just December 31. That's 2 short person-days, and none is for Draw. A plan with one open Write quote buys 1 license, and Draw then has 74. Its reply shows those, but not that the purchase caused them. Should a plan have to keep covering a product that nobody was short of without it?
2. **A contract that was never needed can have no surplus.** Ten people use Write until June 30, and ten others from July 1. One contract has 10 licenses, and another has 10 from March 1. Peak demand is 10, and the first contract would do alone. But each has a `peak_in_use` of 10 and a `surplus` of 0, so a buyer who goes by those renews all 20.
3. **A blank or misspelled filter lists everyone.** `/people?staff_number=` and `/people?staff_numbr=7` got 200 with all of the people, and `/assignments?person_id=` with everyone's assignments. A script that looks up a leaver by a blank staff number, and takes the first row, would record the wrong person's leaving.

### What was tried

All of it ran against the built server, on Postgres.
- **Larger companies:** 1,618 drawn ones of 30 to 120 people and up to 24 overlapping contracts, with 5,889 moves in all. Every contract's holdings agreed with a new model of README.md's steps, down to license numbers.
- **Plans:** about 35,000 small drawn requests, each compared with buying nothing and with buying plenty. All were enough, and 9 left a product short that hadn't been. With 20 overlapping quotes, a three-year plan for 2,000 people took 23 seconds.
- **Two copies on one database:** 3,000 keyed writes were sent to both while about 100 database connections were killed, and each was saved once. Revoking a token that's busy on the other copy, two admins revoking each other, and a leaving against a correction all came out right.
- **Load:** 30 large summaries at once all got 200, and writes stayed quick. A plan's work stops when its caller hangs up or its time runs out.
- **Size:** 3 million weekly assignments, replies of 85 MB, a page of 500 contracts with 200 products each, and a repeated leaving that deleted 150,000 assignments.
- **Input:** malformed JSON, repeated and unknown fields, other forms of dates and numbers, and names that grow when they're normalized.

# Reviews

## 2027-01-06, at ab33cf1

One bug was found, in the time that reports take. No figure broke a stated rule, and no data was lost.

### Bug: a few idle licenses beside full suites make reports time out

**Input.** No contract or assignment has a last day or waiting days, and each begins on 2018-01-01 unless it says otherwise.
- 10,000 people each use products 1 to 20.
- Ten suites cover products 1 and 2, 3 and 4, and so on. Each has 9,999 licenses, so one person goes without.
- Ten separate contracts cover products 1, 3, …, 19. Each has 2 licenses, so one sits idle.
- Something changes every day: for n from 1 to 3,650, person n begins to use product 21, which has no contract, n days after 2018-01-01.

Then ask for `GET /reports/shortages?first_day=2027-12-01&last_day=2027-12-31`. This loads the records into an empty database:

    insert into product (name, name_key) select n, n from generate_series(1, 21) n;
    insert into person (name, staff_number, number_key) select n, n, n from generate_series(1, 10000) n;
    insert into contract (name, licenses, first_day, waiting_days)
      select n, case when n <= 10 then 9999 else 2 end, '2018-01-01', 0 from generate_series(1, 20) n;
    insert into contract_product select (n + 1) / 2, n from generate_series(1, 20) n;
    insert into contract_product select 10 + n, 2 * n - 1 from generate_series(1, 10) n;
    insert into assignment (person_id, product_id, first_day, recorded_by)
      select p, x, '2018-01-01', 1 from generate_series(1, 10000) p, generate_series(1, 20) x;
    insert into assignment (person_id, product_id, first_day, recorded_by)
      select n, 21, date '2018-01-01' + n, 1 from generate_series(1, 3650) n;

**Right answer.** A 200 within seconds, with one person short of each even product on each day, and product 21's users short of it. Nobody ever moves. README.md gives 4 to 8 seconds for ten years of a company with as many people and assignments, constant shortages and far more contracts.

**What it did.** It sent 504, "the request took too long", after 120 seconds. So did that month's summary, and `/reports/days/2027-12-31`. With 1 license on each separate contract, the same request got 200 in 17 seconds. So buying ten more licenses leaves the company without its reports.

Milder cases show it too. Here 6,350 people use 20 products from the first day, and one more joins each day for ten years. Each suite has 6,000 licenses. Adding 5,000 separate licenses for one product of each suite took the request from 2.4 to 27 seconds with five suites of four products, and from 7 to 80 with ten suites of two.

### For the owner to decide

These follow the stated rules, but could mislead a user. Dates are in 2027. Contracts, use and reports run for that year, with no waiting days, unless a case says otherwise.

1. **Cancelling a license that's reported as surplus can cause a shortage.** A Write+Draw suite has 1 license, and a Write contract has 2, with 90 waiting days. Ann uses Write, and Draw from February 1 to 10. Bo uses Draw from February 11. Nobody is short, and the Write contract's `surplus` is 1. With that contract cut to 1 license, Bo is short for 80 days. Ann may only move back to her own resting license if the contract also has an idle one. For the same reason, a plan in that contract's place buys 2, one of which nobody ever holds. Should a person's own resting license be enough for a move?
2. **One day that a plan can't cover makes it give up on that product.** A Write+Draw suite has 1 license. Ann uses Write, and Bo uses Draw from March 1. A lone Write quote gets 1 license, which frees the suite for Bo. If Cy also uses Draw on just December 31, the quote gets 0, and Draw has 307 short person-days, where 1 license would leave 1.
3. **A plan can cost a sixth more than it needs to.** Ten people use products A, B, C and D, and ten use B and C. The quotes are A+B and A+C+D at 180, and then each product at 100. The plan costs 5,600, but with A+B fixed at 0 it costs 4,800, with nobody short. Closing one quote gave a cheaper plan in 12 of 875 small drawn requests.
4. **A shortage still appears beside a surplus when a swap for two licenses would end it.** A three-product suite, and contracts for two of its products, have 1 license each. Ann uses those two, and Bo the third from March 1. Bo is short for 306 days, and both separate licenses are called surplus.
5. **A mistyped year in a leaving erases the person's history.** A `last_day` of `0026-06-30` got 200, and deleted their 2027 assignments. The reply has only ids, so it can't be used to enter them again.
6. **Some staff numbers that look alike still make two people,** whose use is counted twice. `E 1` was accepted with both a space and a no-break space, and `E1` both with and without U+061C after it. Product names are alike, as with a no-break space in `Office 365`.

### What was tried

All of it ran against the built server, on Postgres.
- **Reports and plans:** 1,518 drawn companies of up to 25 people, against a new model written from README.md's steps. All four reports agreed with it, down to license numbers. Every plan was enough, had no license to spare, and kept the limit on its cost.
- **Input:** both ends of the calendar, the largest counts, prices and waiting periods, odd text, partial corrections, filters and paging.
- **Callers:** no token, a revoked one, the wrong role, and another manager's records, including by a leaving.
- **Repeats and races:** one key with another path, body or caller; thousands of writes and leavings, 16 at a time; and eight large summaries at once, beside a write.
- **A restart:** the server was killed during 3,000 keyed writes. Once they were all sent again, each was saved just once.
- **Size:** for README.md's 10,000 people, a plan with 20 open quotes took 104 seconds, and a three-year plan with four took 98. Both are near the limit, as it warns. A day's report for 50,000 people took 40.

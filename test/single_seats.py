#!/usr/bin/env python3
"""Checks that a company that buys its seats one at a time gets its reports about as quickly as one
with many more assignments. It compares CPU times on one machine, so a slow or busy one passes too."""
from built_server import running, skip_without_cpu_times, timed_shortages

SEATS = 6_000
MOST_TIMES_SLOWER = 10

# The 200,000 assignments of README.md's company, with no contracts. With its 6,000 contracts, that
# takes over ten times as long.
YARDSTICK = """
select setseed(0.5);
insert into product (name, name_key) select n, n from generate_series(1, 50) n;
insert into person (name, staff_number, number_key) select n, n, n from generate_series(1, 10000) n;
insert into assignment (person_id, product_id, first_day, last_day, recorded_by)
  select person, 1 + floor(random() * 50), day, day + floor(random() * 900)::int, 1
  from (select n % 10000 + 1 as person, date '2018-01-01' + floor(random() * 3650)::int as day
    from generate_series(1, 200000) n) as drawn;
"""

# Over ten years, each person joins on the day that a perpetual seat of a suite is bought.
RECORDS = f"""
insert into product (name, name_key) select n, n from generate_series(1, 20) n;
insert into person (name, staff_number, number_key) select n, n, n from generate_series(1, {SEATS}) n;
insert into contract (name, licenses, first_day, waiting_days)
  select n, 1, date '2018-01-01' + n * 3650 / {SEATS}, 0 from generate_series(0, {SEATS - 1}) n;
insert into contract_product select contract.id, product.id from contract, product;
insert into assignment (person_id, product_id, first_day, last_day, recorded_by)
  select id, 1, first_day, first_day + 729, 1 from contract;
"""

skip_without_cpu_times()
with running() as server:
    _, yardstick = timed_shortages(server, YARDSTICK)
    rows, ticks = timed_shortages(server, RECORDS)
    print(f"{ticks / yardstick:5.1f} times as long", flush=True)
    assert rows == [] and ticks <= MOST_TIMES_SLOWER * yardstick

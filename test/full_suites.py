#!/usr/bin/env python3
"""Checks that looking for someone to move adds little to a report's time, however many holders
can't. It compares CPU times on one machine, so a slow or busy one passes too."""
from built_server import running, skip_without_cpu_times, timed_shortages


def ten_suites(people, separate):
    """Everyone uses 20 products, and each pair of them has a suite with one license too few. The
    first of each pair also has separate licenses. Each day, someone takes up a 21st product."""
    return f"""
    insert into product (name, name_key) select n, n from generate_series(1, 21) n;
    insert into person (name, staff_number, number_key)
      select n, n, n from generate_series(1, greatest({people}, 3650)) n;
    insert into contract (name, licenses, first_day, waiting_days)
      select n, case when n <= 10 then {people - 1} else {separate} end, '2018-01-01', 0
      from generate_series(1, 20) n;
    insert into contract_product select (n + 1) / 2, n from generate_series(1, 20) n;
    insert into contract_product select 10 + n, 2 * n - 1 from generate_series(1, 10) n;
    insert into assignment (person_id, product_id, first_day, recorded_by)
      select person, product, '2018-01-01', 1 from generate_series(1, {people}) person, generate_series(1, 20) product;
    insert into assignment (person_id, product_id, first_day, recorded_by)
      select n, 21, date '2018-01-01' + n, 1 from generate_series(1, 3650) n;
    """


def check_ten_suites(server, people):
    expected = [
        {"day": f"2027-12-{day:02}", "product_id": product, "demand": demand, "short": short}
        for day in range(1, 32)
        for users in [min(3620 + day, 3650)]
        for product, demand, short in [(even, people, 1) for even in range(2, 21, 2)] + [(21, users, users)]
    ]
    rows, none_idle = timed_shortages(server, ten_suites(people, separate=1))
    assert rows == expected
    rows, some_idle = timed_shortages(server, ten_suites(people, separate=2))
    assert rows == expected
    print(f"{some_idle / none_idle:5.1f} times as long with ten idle licenses", flush=True)
    assert some_idle <= 2 * none_idle


if __name__ == "__main__":
    skip_without_cpu_times()
    with running() as server:
        check_ten_suites(server, people=2_000)

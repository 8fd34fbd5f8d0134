#!/usr/bin/env python3
"""Checks that looking for someone to move adds little to a report's time, however many holders
can't."""
import random
from dataclasses import dataclass

from built_server import running
from records import load, standard_assignments
from timing import DECEMBER_SHORTAGES, check_slowdowns, seeds, skip_without_cpu_times, timed_report

MOST_TIMES_SLOWER = 5
TRIES = 3  # Some reports take a fifth of a second, which one busy moment could double.


def load_ten_suites(people, separate):
    """Everyone uses 20 products, and each pair of them has a suite with one license too few. The
    first of each pair also has separate licenses. Each day, someone takes up a 21st product."""
    load(products=21, people=max(people, 3650), records=f"""
    insert into contract (name, licenses, first_day, waiting_days)
      select n, case when n <= 10 then {people - 1} else {separate} end, '2018-01-01', 0
      from generate_series(1, 20) n;
    insert into contract_product select (n + 1) / 2, n from generate_series(1, 20) n;
    insert into contract_product select 10 + n, 2 * n - 1 from generate_series(1, 10) n;
    {standard_assignments(products=20, people=people)}
    insert into assignment (person_id, product_id, first_day, recorded_by)
      select n, 21, date '2018-01-01' + n, 1 from generate_series(1, 3650) n;
    """)


def check_ten_suites(server, people):
    expected = [
        {"day": f"2027-12-{day:02}", "product_id": product, "demand": demand, "short": short}
        for day in range(1, 32)
        for users in [min(3620 + day, 3650)]
        for product, demand, short in [(even, people, 1) for even in range(2, 21, 2)] + [(21, users, users)]
    ]

    def ticks(separate):
        load_ten_suites(people, separate)
        report, least = timed_report(server, DECEMBER_SHORTAGES, TRIES)
        assert report["shortages"] == expected
        return least

    none_idle, some_idle = ticks(separate=1), ticks(separate=2)
    print(f"{some_idle / none_idle:5.1f} times as long with ten idle licenses", flush=True)
    assert some_idle <= 2 * none_idle


# What the separate licenses for a suite's first product may be doing. Each has their number, their
# waiting days, and a query for the person, first day and last day of that product's other users.
# Those who begin on day 0 get suites too, and need nothing else of them.
LIGHT_USERS = "select n, 0, 3650 from generate_series(2001, 3800) n"
SEPARATE = {
    "idle": (5, 0, "select 0, 0, 0 where false"),
    "idle on every other day": (1, 0, "select 6000, n, n from generate_series(1, 3650, 2) n"),
    "resting for someone else": (1, 36_500, f"{LIGHT_USERS} union all select 6000, 1, 1"),
    "freed for a move on every other day": (
        1800, 0, f"{LIGHT_USERS} union all select 6000 + n, 1, 2 * n from generate_series(1, 1800) n"),
}


@dataclass
class Company:
    """Its staff hold all of three suites' licenses from the first day, and the separate contracts
    begin on the second. Every day, someone takes up a product that has no contract."""

    size: int  # how many products a suite has
    is_varied: bool  # The staff use drawn products of each suite beside its first two, and not all.
    separate: str  # a key of SEPARATE

    def load(self, is_wanted):
        """If the suites are wanted, 2,000 more people lack the second product of each."""
        licenses, waiting_days, other_use = SEPARATE[self.separate]
        day = "date '2018-01-01'"
        load(products=3 * self.size + 1, people=10_000, records=f"""
        create temp view suite as select n as id, (n - 1) * {self.size} as base from generate_series(1, 3) n;
        create temp view used (person, product, first, last) as
          select person, base + k, 0, 3650 from suite, generate_series(1, 2000) person, generate_series(1, {self.size}) k
          -- Postgres tests a condition as soon as it has the columns that it names. Naming all three makes
          -- it draw for every person and product, and not just once for each k.
          where k <= 2 or not {self.is_varied} or random() + 0 * (person + base + k) < 0.5
          union all select person, base + 1, first, last from suite, ({other_use}) as other (person, first, last)
          union all select n, {3 * self.size + 1}, n, n from generate_series(1, 3650) n
          union all select n, base + 2, 2, 3650 from suite, generate_series(8001, 10000) n where {is_wanted};
        insert into assignment (person_id, product_id, first_day, last_day, recorded_by)
          select person, product, {day} + first, {day} + last, 1 from used;
        insert into contract (id, name, licenses, first_day, waiting_days)
          select id, id, (select count(*) from assignment where product_id = 1 and first_day = {day}), {day}, 0 from suite
          union all select 3 + id, id, {licenses}, {day} + 1, {waiting_days} from suite;
        insert into contract_product select id, base + k from suite, generate_series(1, {self.size}) k
          union all select 3 + id, base + 1 from suite;
        """)


def drawn_company(seed):
    draw = random.Random(seed).choice
    return Company(size=draw([2, 3, 8]), is_varied=draw([False, True]), separate=[*SEPARATE][seed % len(SEPARATE)])


def check_drawn_companies(server):
    def ticks(company, is_wanted):
        company.load(is_wanted)
        _, least = timed_report(server, DECEMBER_SHORTAGES, TRIES)
        return least

    def slowdown(company):
        return ticks(company, is_wanted=True) / ticks(company, is_wanted=False)

    check_slowdowns([*map(drawn_company, seeds(4))], slowdown, MOST_TIMES_SLOWER)


if __name__ == "__main__":
    skip_without_cpu_times()
    with running() as server:
        check_drawn_companies(server)
        check_ten_suites(server, people=2_000)

#!/usr/bin/env python3
"""Checks that a report's time follows the number of assignments, and not the way that licenses were
bought."""
import random
from dataclasses import dataclass

from built_server import running
from records import drawn_assignments, load, standard_assignments
from timing import check_slowdowns, seeds, skip_without_cpu_times, timed_report

ASSIGNMENTS = 24_000
DAYS = 3650
MOST_TIMES_SLOWER = 20


@dataclass
class Company:
    products: int
    each: int  # how many assignments a person has
    is_standard: bool = False  # Everyone uses all of the products throughout, and not drawn ones.
    purchases: int = 0  # how many times each product or suite is bought in the ten years
    term: int = 365  # how many days a contract lasts
    suite: int = 1  # how many products a contract has
    supply: float = 1.0  # roughly, the licenses in force for each person who needs one
    waiting_days: int = 30

    @property
    def contracts(self):
        return self.products // self.suite * self.purchases

    def load(self):
        people, kinds = ASSIGNMENTS // self.each, self.products // self.suite
        if self.is_standard:
            users, use = people, standard_assignments(self.products, people)
        else:
            users = min(people, ASSIGNMENTS / 8 / kinds)
            use = drawn_assignments(self.products, people, self.each)
        in_force = max(1, self.purchases * min(self.term, DAYS) / DAYS)
        load(self.products, people, records=f"""
        insert into contract (id, name, licenses, first_day, last_day, waiting_days)
          select n + 1, n, ceil({users * self.supply / in_force}), day, day + {self.term - 1}, {self.waiting_days}
          from (select n, date '2018-01-01' + n / {kinds} * {DAYS // max(1, self.purchases)} as day
            from generate_series(0, {kinds * self.purchases - 1}) n) as bought;
        insert into contract_product select id, (id - 1) % {kinds} * {self.suite} + k
          from contract, generate_series(1, {self.suite}) k;
        {use}
        """)


@dataclass
class Movers:
    """Half of its people use Write, and take the Write+Draw suites. The others come to use Draw, and
    for each of them someone has to move to Write+Plan."""

    waiting_days: int
    arrive_over: int  # the number of days over which those who use Draw arrive
    contracts = 2

    def load(self):
        half = ASSIGNMENTS // 4
        load(products=3, people=2 * half, records=f"""
        insert into contract (id, name, licenses, first_day, waiting_days)
          select n, n, {half}, date '2018-01-01', {self.waiting_days} from generate_series(1, 2) n;
        insert into contract_product values (1, 1), (1, 2), (2, 1), (2, 3);
        insert into assignment (person_id, product_id, first_day, recorded_by)
          select n, 1, date '2018-01-01', 1 from generate_series(1, {half}) n
          union all
          select {half} + n, 2, date '2018-01-02' + n % {self.arrive_over}, 1 from generate_series(1, {half}) n;
        """)


def summary_ticks(server, company):
    company.load()
    summary, ticks = timed_report(server, "/reports/summary?first_day=2018-01-01&last_day=2027-12-29")
    assert len(summary["contracts"]) == company.contracts
    return ticks


def drawn_company(seed):
    draw = random.Random(seed).choice
    is_standard = draw([False, True])
    products = draw([10, 40])
    return Company(
        products=products,
        each=products if is_standard else 20,
        is_standard=is_standard,
        purchases=draw([10, 40, 120]),
        term=draw([90, 365, 36_500]),
        suite=draw([1, 1, 5]),
        supply=draw([0.3, 0.8, 2]),
        waiting_days=draw([0, 30, 36_500]),
    )


COMPANIES = [
    # It adds a few perpetual licenses every month, and never has enough.
    Company(products=20, each=20, purchases=120, term=36_500, supply=0.4),
    # Everyone uses the same products, which are renewed each year, separately or as one suite.
    Company(products=100, each=100, is_standard=True, purchases=10),
    Company(products=200, each=200, is_standard=True, purchases=365, term=90, suite=200),
    # Thousands of people move, on one day or a few each day.
    Movers(waiting_days=0, arrive_over=1),
    Movers(waiting_days=30, arrive_over=1),
    Movers(waiting_days=30, arrive_over=DAYS),
    *map(drawn_company, seeds(8)),
]

skip_without_cpu_times()
with running() as server:
    # With no contracts, everyone is short on every day, and there's nothing to choose from.
    yardstick = summary_ticks(server, Company(products=20, each=20))
    check_slowdowns(COMPANIES, lambda company: summary_ticks(server, company) / yardstick, MOST_TIMES_SLOWER)

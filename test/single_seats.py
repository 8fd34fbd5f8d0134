#!/usr/bin/env python3
"""Checks that a company that buys its seats one at a time gets its reports about as quickly as one
with many more assignments."""
import random
from dataclasses import dataclass

from built_server import running
from records import drawn_assignments, load
from timing import DECEMBER_SHORTAGES, check_slowdowns, seeds, skip_without_cpu_times, timed_report

SEATS = 6_000
MOST_TIMES_SLOWER = 10


def load_yardstick():
    """The 200,000 assignments of README.md's company, with no contracts. With its 6,000 contracts, that
    takes over ten times as long."""
    load(products=50, people=10_000, records=drawn_assignments(products=50, people=10_000, each=20))


@dataclass
class Company:
    """Each person has a perpetual seat of a suite bought for them, on the day that they join."""

    products: int = 20  # how many a suite has
    suites: int = 1  # how many different ones there are, which all share the first product
    used: int = 1  # how many of their suite's products each person uses
    joining_days: int = 3650  # the number of days over which people join
    stay: int = 730  # how many days they stay
    waiting_days: int = 0
    is_always_short: bool = False  # Someone also uses a product that has no contract.

    def load(self):
        unlicensed = self.products + self.suites
        load(products=unlicensed, people=SEATS, records=f"""
        insert into contract (name, licenses, first_day, waiting_days)
          select n, 1, date '2018-01-01' + n * {self.joining_days} / {SEATS}, {self.waiting_days}
          from generate_series(0, {SEATS - 1}) n;
        insert into contract_product select id, case when k = 1 then 1 else k + id % {self.suites} end
          from contract, generate_series(1, {self.products}) k;
        insert into assignment (person_id, product_id, first_day, last_day, recorded_by)
          select id, product_id, first_day, first_day + {self.stay - 1}, 1
          from contract join contract_product on id = contract_id
          where product_id = 1 or product_id <= {self.used} + id % {self.suites};
        insert into assignment (person_id, product_id, first_day, recorded_by)
          select 1, {unlicensed}, '2018-01-01', 1 where {self.is_always_short};
        """)


def shortages_ticks(server, company):
    company.load()
    report, ticks = timed_report(server, DECEMBER_SHORTAGES)
    assert len(report["shortages"]) == 31 * company.is_always_short, company
    return ticks


def drawn_company(seed):
    draw = random.Random(seed).choice
    products = draw([10, 20, 30])
    return Company(
        products=products,
        suites=draw([1, 1, 3]),
        used=draw([1, products]),
        joining_days=draw([1, 3650, 3650]),
        stay=draw([30, 730]),
        waiting_days=draw([0, 30, 36_500]),
        is_always_short=draw([False, True]),
    )


COMPANIES = [Company(), *map(drawn_company, seeds(6))]

skip_without_cpu_times()
with running() as server:
    load_yardstick()
    _, yardstick = timed_report(server, DECEMBER_SHORTAGES)
    check_slowdowns(COMPANIES, lambda company: shortages_ticks(server, company) / yardstick, MOST_TIMES_SLOWER)

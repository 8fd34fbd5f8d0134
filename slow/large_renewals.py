#!/usr/bin/env python3
"""Runs reports and a plan for the largest companies that README.md says can renew for ten years.
This takes minutes, so `stet test` leaves it out. After `stet build`, run it on an empty database:

    DATA=$(mktemp -d) kit/bin/with-database slow/large_renewals.py
"""
import os
import sys

sys.path.insert(0, os.path.join(os.path.dirname(__file__), "..", "test"))
from built_server import get, running
from renewals import check_plan, check_shortages, load_renewing_company

DECADE = "first_day=2018-01-01&last_day=2027-12-31"


def check_day(people):
    rows = get("/reports/days/2027-12-31")["people"]
    assert len(rows) == people and all(len(row["licenses"]) == 20 for row in rows)


with running():
    load_renewing_company(10_000, months=1)
    check_shortages()
    check_day(10_000)
    check_plan(10_000)

    contracts = get(f"/reports/summary?{DECADE}")["contracts"]
    assert len(contracts) == 2_400 and all(line["idle_license_days"] == 0 for line in contracts)
    holdings = get(f"/reports/contracts/1?{DECADE}")["holdings"]
    assert [(each["first_day"], each["last_day"]) for each in holdings] == [("2018-01-01", "2018-01-31")] * 10_000

    load_renewing_company(10_000, months=3)
    check_shortages()

    load_renewing_company(50_000, months=12)
    check_shortages()
    check_day(50_000)
    check_plan(50_000)

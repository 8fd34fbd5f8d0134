#!/usr/bin/env python3
"""Checks that ten years of monthly renewals leave a company with its reports and plans.
slow/large_renewals.py does the same for larger companies."""
from built_server import get, post, running
from records import load, standard_assignments


def load_renewing_company(people, months):
    """Everyone uses 20 products from 2018 on. Until 2028, each product has a new contract for all of
    them every so many months."""
    load(products=20, people=people, records=f"""
    insert into contract (name, licenses, first_day, last_day, waiting_days)
      select product, {people}, date '2018-01-01' + m * interval '1 month',
        date '2018-01-01' + (m + {months}) * interval '1 month' - interval '1 day', 0
      from generate_series(0, 119, {months}) m, generate_series(1, 20) product order by m, product;
    insert into contract_product select id, name::int from contract;
    {standard_assignments(products=20, people=people)}
    """)


def check_shortages():
    assert get("/reports/shortages?first_day=2027-12-01&last_day=2027-12-31") == {"shortages": []}


def check_plan(people):
    quotes = [{"name": "new", "product_ids": [1], "price": 100}]
    plan = post("/reports/plan", {"first_day": "2028-01-01", "last_day": "2028-12-31", "quotes": quotes})
    assert plan["quotes"][0]["licenses"] == people


if __name__ == "__main__":
    with running():
        load_renewing_company(2_000, months=1)
        check_plan(2_000)
        load_renewing_company(4_000, months=1)
        check_shortages()

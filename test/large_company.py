#!/usr/bin/env python3
"""Runs each report of the built server on ten years of a large company's records, over the longest
period that it allows, and checks the answers against each other and against plain SQL. Then it
plans the tenth year, and buys that plan."""
import os

from built_server import get, post, running, sql
from records import drawn_assignments, load

PEOPLE = int(os.environ.get("PEOPLE", 5_000))

# Each person has 20 assignments among 50 products. Each product has a contract for each year, and
# every fifth one is also sold in a suite with the next two. Some years have too few licenses.
RECORDS = f"""
insert into contract (id, name, licenses, first_day, last_day, waiting_days)
  select n + 1, n, {PEOPLE} * (0.01 + random() * 0.05), date '2018-01-01' + n / 60 * 365 + n % 60,
    date '2018-01-01' + n / 60 * 365 + n % 60 + 364, n % 4 * 30
  from generate_series(0, 599) n;
insert into contract_product
  select n + 1, n % 60 + 1 from generate_series(0, 599) n where n % 60 < 50
  union all
  select n + 1, (n % 60 - 50) * 5 + k from generate_series(0, 599) n, generate_series(1, 3) k
  where n % 60 >= 50;
{drawn_assignments(products=50, people=PEOPLE, each=20)}
"""


def check_reports():
    decade = "first_day=2018-01-01&last_day=2028-01-01"
    summary = get(f"/reports/summary?{decade}")
    assert len(summary["products"]) == 50 and len(summary["contracts"]) == 600
    for line in summary["contracts"]:
        total = sum(line[f"{state}_license_days"] for state in ["assigned", "resting", "idle"])
        assert total == line["owned"] * line["days_in_force"], line

    peak = summary["products"][0]["peak_demand"]
    users = sql(f"""select count(distinct person_id) from assignment
        where product_id = 1 and '{peak["day"]}' between first_day and last_day""")
    assert int(users) == peak["count"]

    suite = get(f"/reports/contracts/354?{decade}")
    assigned = sum(day["assigned"] for day in suite["days"])
    assert assigned == summary["contracts"][353]["assigned_license_days"] > 0

    shortages = get("/reports/shortages?first_day=2024-01-01&last_day=2024-12-31")["shortages"]
    people = get("/reports/days/2024-07-01")["people"]
    short = sum(row["short"] for row in shortages if row["day"] == "2024-07-01")
    assert short == sum(len(person["short_of"]) for person in people) > 0
    held = [(each["contract_id"], each["license"]) for person in people for each in person["licenses"]]
    assert len(held) == len(set(held)) > 0

    assert get("/reports/days/9999-12-31")["people"] == []


def check_plan():
    year = {"first_day": "2027-01-01", "last_day": "2027-12-31"}
    offers = [{"name": "new", "product_ids": ids, "waiting_days": 30} for ids in [[1, 2, 3], [1], [2], [3]]]
    quotes = [{**offer, "price": price} for offer, price in zip(offers, [250, 100, 100, 100])]
    plan = post("/reports/plan", {**year, "quotes": quotes, "without_contract_ids": [541]})
    assert [line["short_days"] for line in plan["products"][:3]] == [0, 0, 0]

    sql("delete from contract where id = 541; select setval('contract_id_seq', 600)")
    bought = [(offer, line) for offer, line in zip(offers, plan["quotes"]) if line["licenses"]]
    for offer, line in bought:
        post("/contracts", {**year, **offer, "licenses": line["licenses"]})

    summary = get("/reports/summary?first_day=2027-01-01&last_day=2027-12-31")
    assert summary["products"] == plan["products"]
    assert summary["contracts"][: -len(bought)] == plan["contracts"]
    for contract, (_, line) in zip(summary["contracts"][-len(bought) :], bought):
        assert (contract["peak_in_use"], contract["surplus"]) == (line["peak_in_use"], line["surplus"])


with running():
    load(products=50, people=PEOPLE, records=RECORDS)
    check_reports()
    check_plan()

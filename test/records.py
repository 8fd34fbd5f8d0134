"""What the scripts share for filling the database. Ten years of records would take too long to post,
so they're written in SQL."""
from built_server import sql


def load(products, people, records):
    """Empties the tables, adds so many products and people with ids from 1, and then runs the statements
    in `records`. Their `random()` draws the same numbers every time."""
    sql(f"""
    truncate assignment, contract_product, contract, person, product restart identity;
    insert into product (name, name_key) select n, n from generate_series(1, {products}) n;
    insert into person (name, staff_number, number_key) select n, n, n from generate_series(1, {people}) n;
    select setseed(0.5);
    {records}
    analyze assignment, contract, contract_product;
    """)


def drawn_assignments(products, people, each):
    """A statement that gives each person so many assignments to drawn products. They begin in the ten
    years from 2018, and last up to 900 days."""
    return f"""
    insert into assignment (person_id, product_id, first_day, last_day, recorded_by)
      select person, 1 + floor(random() * {products}), day, day + floor(random() * 900)::int, 1
      from (select n % {people} + 1 as person, date '2018-01-01' + floor(random() * 3650)::int as day
        from generate_series(1, {people * each}) n) as drawn;
    """


def standard_assignments(products, people):
    """A statement that has the first so many people use the first so many products, from 2018 on."""
    return f"""
    insert into assignment (person_id, product_id, first_day, recorded_by)
      select person, product, '2018-01-01', 1
      from generate_series(1, {people}) person, generate_series(1, {products}) product;
    """

// The tables. They hold only what people recorded. Who had which license is worked out from them
// for each report, so a late or corrected record can't leave a stale answer behind.
import server/db
import server/idempotency_sql

pub type Migrations {}

// At startup the server runs any of these that it hasn't run before. To change a table, add a step
// at the end, and never edit one that has run.
pub Migrations is db.Schema {
  steps = [
    db.app_id("7410fae369125bcb"),
    idempotency_sql.create_table,
    db.step(
      "create_product",
      """
        create table product (
          id bigserial primary key,
          name text not null,
          name_key text not null unique)
        """,
    ),
    db.step(
      "create_account",
      """
        create table account (
          id bigserial primary key,
          name text not null,
          role text not null check (role in ('manager', 'buyer', 'admin')),
          token_hash bytea unique);
        insert into account (name, role) values ('admin', 'admin')
        """,
    ),
    db.step(
      "create_contract",
      """
        create table contract (
          id bigserial primary key,
          name text not null,
          licenses bigint not null check (licenses > 0),
          first_day date not null,
          last_day date check (last_day >= first_day),
          waiting_days bigint not null check (waiting_days >= 0));
        create table contract_product (
          contract_id bigint not null references contract on delete cascade,
          product_id bigint not null references product,
          primary key (contract_id, product_id))
        """,
    ),
    db.step(
      "create_person",
      """
        create table person (
          id bigserial primary key,
          name text not null,
          staff_number text not null,
          number_key text not null unique)
        """,
    ),
    db.step(
      "create_assignment",
      """
        create table assignment (
          id bigserial primary key,
          person_id bigint not null references person,
          product_id bigint not null references product,
          first_day date not null,
          last_day date check (last_day >= first_day),
          recorded_by bigint not null references account);
        create index assignment_by_person on assignment (person_id, id);
        create index assignment_by_product on assignment (product_id, id)
        """,
    ),
    db.step(
      "first_admin_has_no_stored_token",
      """
        update account set token_hash = null where id = 1;
        alter table account
          add constraint first_admin_has_no_stored_token check (id <> 1 or token_hash is null)
        """,
    ),
  ]
}

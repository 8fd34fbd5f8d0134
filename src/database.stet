// The tables. They hold only what people recorded. Who had which license is worked out from them
// for each report, so a late or corrected record can't leave a stale answer behind.
import server/db
import server/idempotency_sql

pub type Migrations {}

// At startup the server runs any of these that it hasn't run before. To change a table, add a step
// at the end, and never edit one that has run.
pub Migrations is db.Schema {
  steps = [
    db.app_id("7410fae369125bcb"),
    idempotency_sql.create_table,
    db.step(
      "create_product",
      """
        create table product (
          id bigserial primary key,
          name text not null,
          name_key text not null unique)
        """,
    ),
    db.step(
      "create_account",
      """
        create table account (
          id bigserial primary key,
          name text not null,
          role text not null check (role in ('manager', 'buyer', 'admin')),
          token_hash bytea unique);
        insert into account (name, role) values ('admin', 'admin')
        """,
    ),
  ]
}

// The tables, and the rules that the database keeps whichever route or program writes to them.
import server/db
import server/idempotency_sql

pub type Migrations {}

// At startup the server runs any of these that it hasn't run before. To change a table, add a step
// at the end, and never edit one that has run.
pub Migrations is db.Schema {
  steps = [
    db.app_id("907303f1d780ee95"),
    idempotency_sql.create_table,
    db.step(
      "create_account",
      """
        create table account (
          id bigserial primary key,
          name text not null,
          role text not null check (role in ('sewer', 'checker', 'storekeeper', 'coordinator')),
          token_hash bytea unique);
        insert into account (name, role) values ('admin', 'coordinator')
        """,
    ),
    db.step(
      "create_material",
      """
        create table material (
          id bigserial primary key,
          name text not null unique,
          unit text not null,
          in_store bigint not null default 0 check (in_store >= 0));
        create table delivery (
          id bigserial primary key,
          material_id bigint not null references material,
          quantity bigint not null,
          recorded_by bigint not null references account,
          recorded_at timestamptz not null default now());
        create index on delivery (material_id)
        """,
    ),
    db.step(
      "create_sewer",
      """
        create table sewer (
          id bigint primary key references account,
          minutes_per_day bigint not null check (minutes_per_day between 0 and 1440))
        """,
    ),
  ]
}

// The steps that make the tables, and then those that alter them. Never edit one that has run.
import server/db

pub const create_account = db.step(
  "create_account",
  """
    create table account (
      id bigserial primary key,
      name text not null,
      role text not null check (role in ('sewer', 'checker', 'storekeeper', 'coordinator')),
      token_hash bytea unique);
    insert into account (name, role) values ('admin', 'coordinator')
    """,
)

pub const create_material = db.step(
  "create_material",
  """
    create table material (
      id bigserial primary key,
      name text not null unique,
      unit text not null,
      in_store bigint not null default 0 check (in_store >= 0));
    create table delivery (
      id bigserial primary key,
      material_id bigint not null references material,
      quantity bigint not null,
      recorded_by bigint not null references account,
      recorded_at timestamptz not null default now());
    create index on delivery (material_id)
    """,
)

pub const create_sewer = db.step(
  "create_sewer",
  """
    create table sewer (
      id bigint primary key references account,
      minutes_per_day bigint not null check (minutes_per_day between 0 and 1440))
    """,
)

pub const create_holding = db.step(
  "create_holding",
  """
    create table holding (
      sewer_id bigint not null references sewer,
      material_id bigint not null references material,
      issued bigint not null,
      used bigint not null,
      returned bigint not null,
      waste bigint not null,
      held bigint not null,
      missing bigint not null,
      allowance bigint not null,
      primary key (sewer_id, material_id),
      constraint not_negative check (least(used, returned, waste, held, missing) >= 0),
      constraint adds_up check (issued = used + returned + waste + held + missing),
      constraint waste_first check (waste = least(allowance, waste + missing)));
    create index on holding (material_id);
    create table entry (
      id bigserial primary key,
      sewer_id bigint not null,
      material_id bigint not null,
      kind text not null check (kind in ('issued', 'returned', 'used', 'counted')),
      quantity bigint not null check (quantity >= 0),
      allowed bigint not null check (allowed >= 0),
      recorded_by bigint not null references account,
      recorded_at timestamptz not null default now(),
      foreign key (sewer_id, material_id) references holding);
    create index on entry (sewer_id, material_id)
    """,
)

pub const create_design = db.step(
  "create_design",
  """
    create table design (
      id bigserial primary key,
      name text not null unique,
      pay numeric(9, 2) not null check (pay >= 0),
      minutes bigint not null check (minutes > 0),
      repair_minutes bigint not null check (repair_minutes > 0));
    create table need (
      design_id bigint not null references design,
      material_id bigint not null references material,
      quantity bigint not null check (quantity > 0),
      waste bigint not null check (waste >= 0),
      primary key (design_id, material_id))
    """,
)

pub const create_piece = db.step(
  "create_piece",
  """
    create table piece (
      id bigserial primary key,
      design_id bigint not null references design,
      sewer_id bigint not null references sewer,
      state text not null default 'to_sew' check (state in (
        'to_sew', 'handed_in', 'in_repair', 'accepted', 'paid', 'scrapped', 'cancelled')));
    create index on piece (sewer_id, state, design_id)
    """,
)

pub const create_piece_check = db.step(
  "create_piece_check",
  """
    create table piece_check (
      id bigserial primary key,
      piece_id bigint not null references piece,
      verdict text not null check (verdict in ('accept', 'repair', 'scrap')),
      note text not null,
      recorded_by bigint not null references account,
      recorded_at timestamptz not null default now());
    create index on piece_check (piece_id);
    create unique index one_final_verdict on piece_check (piece_id) where verdict <> 'repair'
    """,
)

pub const create_payment = db.step(
  "create_payment",
  """
    create table payment (
      id bigserial primary key,
      sewer_id bigint not null references sewer,
      amount numeric(18, 2) not null,
      pieces bigint not null check (pieces > 0),
      recorded_by bigint not null references account,
      recorded_at timestamptz not null default now());
    create index on payment (sewer_id, id);
    create table paid_piece (
      piece_id bigint primary key references piece,
      payment_id bigint not null references payment);
    create index on paid_piece (payment_id)
    """,
)

pub const create_parade = db.step(
  "create_parade",
  "create table parade (id bigint primary key default 1 check (id = 1), date date not null)",
)

pub const create_move = db.step(
  "create_move",
  """
    create table move (
      id bigserial primary key,
      from_sewer_id bigint not null references sewer,
      to_sewer_id bigint not null references sewer,
      design_id bigint not null references design,
      piece_ids bigint[] not null,
      materials jsonb not null,
      recorded_by bigint not null references account,
      recorded_at timestamptz not null default now());
    alter table entry add column move_id bigint references move
    """,
)

pub const index_move_by_receiver =
  db.step("index_move_by_receiver", "create index on move (to_sewer_id, recorded_at)")

// Changing ADMIN_TOKEN has to shut out everyone who could sign in to the first account.
pub const admin_has_no_stored_token = db.step(
  "admin_has_no_stored_token",
  """
    update account set token_hash = null where id = 1;
    alter table account add constraint admin_has_no_stored_token
      check (id <> 1 or token_hash is null)
    """,
)

// A build from before this step would carry off the material in a finished piece.
pub const piece_can_be_finished = db.step(
  "piece_can_be_finished",
  """
    alter table piece drop constraint piece_state_check,
      add constraint piece_state_check check (state in (
        'to_sew', 'finished', 'handed_in', 'in_repair', 'accepted', 'paid', 'scrapped',
        'cancelled'))
    """,
).block_rollback()

// She has a `week`, Monday first, if its days differ, and otherwise `minutes_per_day`.
pub const sewer_has_a_week = db.step(
  "sewer_has_a_week",
  """
    alter table sewer alter column minutes_per_day drop not null,
      add column week bigint[] check (week is null
        or (array_dims(week) = '[1:7]' and 0 <= all(week) and 1440 >= all(week)) is true),
      add constraint has_one_week check ((week is null) <> (minutes_per_day is null))
    """,
)

pub const create_sewer_date = db.step(
  "create_sewer_date",
  """
    create table sewer_date (
      sewer_id bigint not null references sewer,
      date date not null,
      minutes bigint not null check (minutes between 0 and 1440),
      primary key (sewer_id, date))
    """,
)

// A build from before this step would plan work into days that nobody sews on.
pub const parade_has_days_off_and_repair_days = db.step(
  "parade_has_days_off_and_repair_days",
  """
    alter table parade add column days_off date[] not null default array[]::date[],
      add column repair_days int not null default 0 check (repair_days between 0 and 60)
    """,
).block_rollback()

// A build from before this step would count a mender's repairs as their makers'.
pub const piece_can_have_a_mender = db.step(
  "piece_can_have_a_mender",
  """
    alter table piece add column mender_id bigint references sewer,
      add constraint mender_has_anothers_repair
        check (mender_id is null or (state = 'in_repair' and mender_id <> sewer_id));
    create index on piece (mender_id, id) where mender_id is not null
    """,
).block_rollback()

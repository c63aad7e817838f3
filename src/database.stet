// The tables, and the rules that the database keeps whichever route or program writes to them.
import server/db
import server/db_rules
import server/idempotency_sql

pub type Migrations {}

// At startup the server runs any of these that it hasn't run before. To change a table, add a step
// at the end, and never edit one that has run.
pub Migrations is db.Schema {
  steps = [
    db.app_id("907303f1d780ee95"),
    idempotency_sql.create_table,
    db.step(
      "create_account",
      """
        create table account (
          id bigserial primary key,
          name text not null,
          role text not null check (role in ('sewer', 'checker', 'storekeeper', 'coordinator')),
          token_hash bytea unique);
        insert into account (name, role) values ('admin', 'coordinator')
        """,
    ),
    db.step(
      "create_material",
      """
        create table material (
          id bigserial primary key,
          name text not null unique,
          unit text not null,
          in_store bigint not null default 0 check (in_store >= 0));
        create table delivery (
          id bigserial primary key,
          material_id bigint not null references material,
          quantity bigint not null,
          recorded_by bigint not null references account,
          recorded_at timestamptz not null default now());
        create index on delivery (material_id)
        """,
    ),
    db.step(
      "create_sewer",
      """
        create table sewer (
          id bigint primary key references account,
          minutes_per_day bigint not null check (minutes_per_day between 0 and 1440))
        """,
    ),
    db.step(
      "create_holding",
      """
        create table holding (
          sewer_id bigint not null references sewer,
          material_id bigint not null references material,
          issued bigint not null,
          used bigint not null,
          returned bigint not null,
          waste bigint not null,
          held bigint not null,
          missing bigint not null,
          allowance bigint not null,
          primary key (sewer_id, material_id),
          constraint not_negative check (least(used, returned, waste, held, missing) >= 0),
          constraint adds_up check (issued = used + returned + waste + held + missing),
          constraint waste_first check (waste = least(allowance, waste + missing)));
        create index on holding (material_id);
        create table entry (
          id bigserial primary key,
          sewer_id bigint not null,
          material_id bigint not null,
          kind text not null check (kind in ('issued', 'returned', 'used', 'counted')),
          quantity bigint not null check (quantity >= 0),
          allowed bigint not null check (allowed >= 0),
          recorded_by bigint not null references account,
          recorded_at timestamptz not null default now(),
          foreign key (sewer_id, material_id) references holding);
        create index on entry (sewer_id, material_id)
        """,
    ),
    db_rules.always(
      "holding_matches_entries",
      "holding",
      """
        (issued, used, returned, allowance) = (
          select
            coalesce(sum(quantity) filter (where kind = 'issued'), 0),
            coalesce(sum(quantity) filter (where kind = 'used'), 0),
            coalesce(sum(quantity) filter (where kind = 'returned'), 0),
            coalesce(sum(allowed), 0)
          from entry where sewer_id = holding.sewer_id and material_id = holding.material_id)
        """,
    ),
    db_rules.always(
      "store_adds_up",
      "material",
      """
        in_store
          = (select coalesce(sum(quantity), 0) from delivery where material_id = material.id)
          - (select coalesce(sum(issued - returned), 0) from holding where material_id = material.id)
        """,
    ),
    db.step(
      "create_design",
      """
        create table design (
          id bigserial primary key,
          name text not null unique,
          pay numeric(9, 2) not null check (pay >= 0),
          minutes bigint not null check (minutes > 0),
          repair_minutes bigint not null check (repair_minutes > 0));
        create table need (
          design_id bigint not null references design,
          material_id bigint not null references material,
          quantity bigint not null check (quantity > 0),
          waste bigint not null check (waste >= 0),
          primary key (design_id, material_id))
        """,
    ),
    db.step(
      "create_piece",
      """
        create table piece (
          id bigserial primary key,
          design_id bigint not null references design,
          sewer_id bigint not null references sewer,
          state text not null default 'to_sew' check (state in (
            'to_sew', 'handed_in', 'in_repair', 'accepted', 'paid', 'scrapped', 'cancelled')));
        create index on piece (sewer_id, state, design_id)
        """,
    ),
    db.step(
      "create_piece_check",
      """
        create table piece_check (
          id bigserial primary key,
          piece_id bigint not null references piece,
          verdict text not null check (verdict in ('accept', 'repair', 'scrap')),
          note text not null,
          recorded_by bigint not null references account,
          recorded_at timestamptz not null default now());
        create index on piece_check (piece_id);
        create unique index one_final_verdict on piece_check (piece_id) where verdict <> 'repair'
        """,
    ),
    db.step(
      "create_payment",
      """
        create table payment (
          id bigserial primary key,
          sewer_id bigint not null references sewer,
          amount numeric(18, 2) not null,
          pieces bigint not null check (pieces > 0),
          recorded_by bigint not null references account,
          recorded_at timestamptz not null default now());
        create index on payment (sewer_id, id);
        create table paid_piece (
          piece_id bigint primary key references piece,
          payment_id bigint not null references payment);
        create index on paid_piece (payment_id)
        """,
    ),
    db_rules.on_update(
      "paid_only_once_accepted",
      "piece",
      "old.state <> 'paid' and (new.state = 'paid') = (old.state = 'accepted')",
    ),
    db_rules.always(
      "paid_piece_has_payment",
      "piece",
      "(state = 'paid') = exists (select 1 from paid_piece where piece_id = piece.id)",
    ),
    db_rules.always(
      "payment_matches_pieces",
      "payment",
      """
        (amount, pieces) = (
          select sum(design.pay), count(*)
          from paid_piece
            join piece on piece.id = paid_piece.piece_id
            join design on design.id = piece.design_id
          where paid_piece.payment_id = payment.id and piece.sewer_id = payment.sewer_id)
        """,
    ),
    db.step(
      "create_parade",
      "create table parade (id bigint primary key default 1 check (id = 1), date date not null)",
    ),
    db.step(
      "create_move",
      """
        create table move (
          id bigserial primary key,
          from_sewer_id bigint not null references sewer,
          to_sewer_id bigint not null references sewer,
          design_id bigint not null references design,
          piece_ids bigint[] not null,
          materials jsonb not null,
          recorded_by bigint not null references account,
          recorded_at timestamptz not null default now());
        alter table entry add column move_id bigint references move
        """,
    ),
    db_rules.on_update(
      "only_unsewn_pieces_move",
      "piece",
      "new.sewer_id = old.sewer_id or (old.state = 'to_sew' and new.state = 'to_sew')",
    ),
    db_rules.on_insert(
      "move_has_enough_materials",
      "move",
      """
        not exists (
          select 1 from need moved
          where moved.design_id = new.design_id
            and (select coalesce(sum(held), 0) from holding
                where sewer_id = new.to_sewer_id and material_id = moved.material_id)
              < (select coalesce(sum(need.quantity + need.waste), 0)
                from piece join need on need.design_id = piece.design_id
                where piece.sewer_id = new.to_sewer_id and piece.state = 'to_sew'
                  and need.material_id = moved.material_id))
        """,
    ),
    // This is on the sewer, so that it also notices a sewn piece whose material has no holding.
    db_rules.always(
      "holdings_match_pieces",
      "sewer",
      """
        not exists (
          select 1 from (
            select holding.material_id, holding.used, holding.allowance
            from holding where holding.sewer_id = sewer.id
            union all
            select need.material_id, -sewn.pieces * need.quantity, -sewn.pieces * need.waste
            from (
              select piece.design_id, count(*) as pieces from piece
              where piece.sewer_id = sewer.id and piece.state not in ('to_sew', 'cancelled')
              group by piece.design_id) sewn
              join need on need.design_id = sewn.design_id) lines
          group by lines.material_id having sum(lines.used) <> 0 or sum(lines.allowance) <> 0)
        """,
    ),
    // What's held is a running total that starts again at each count, and stops at 0. That comes to
    // the largest sum of the latest entries, going back no further than the last count. With the
    // holding's constraints, it leaves just one value each for `waste` and `missing`.
    //
    // It has the totals of holding_matches_entries too, so that a commit reads the journal once.
    db_rules.always(
      "holding_follows_journal",
      "holding",
      """
        (issued, used, returned, allowance, held) = (
          select
            coalesce(sum(line.quantity) filter (where line.kind = 'issued'), 0),
            coalesce(sum(line.quantity) filter (where line.kind = 'used'), 0),
            coalesce(sum(line.quantity) filter (where line.kind = 'returned'), 0),
            coalesce(sum(line.allowed), 0),
            greatest(max(line.total_since) filter (where line.later_counts = 0), 0)
          from (
            select entry.kind, entry.quantity, entry.allowed,
              sum(case when entry.kind in ('issued', 'counted') then entry.quantity
                else -entry.quantity - entry.allowed end) over (order by entry.id desc) as total_since,
              sum((entry.kind = 'counted')::int) over (order by entry.id desc)
                - (entry.kind = 'counted')::int as later_counts
            from entry
            where entry.sewer_id = holding.sewer_id and entry.material_id = holding.material_id) line)
        """,
    ),
    db_rules.drop("holding_matches_entries"),
    db_rules.on_update("entry_is_final", "entry", "false"),
    db_rules.on_delete("entry_is_kept", "entry", "false"),
    // These are the steps of `progress.next`, so `progress.is_paid_once` holds of the saved pieces.
    // The first pair is a move.
    db_rules.on_update(
      "piece_takes_one_step",
      "piece",
      """
        (old.state, new.state) in (
          ('to_sew', 'to_sew'), ('to_sew', 'handed_in'), ('to_sew', 'cancelled'),
          ('handed_in', 'accepted'), ('handed_in', 'in_repair'), ('handed_in', 'scrapped'),
          ('in_repair', 'handed_in'), ('in_repair', 'scrapped'), ('accepted', 'paid'))
        """,
    ),
    db_rules.drop("paid_only_once_accepted"),
    db_rules.on_delete("piece_is_kept", "piece", "false"),
    // It has paid_piece_has_payment in it, so that a commit looks at each piece once.
    db_rules.always(
      "piece_matches_verdict_and_payment",
      "piece",
      """
        (state = 'paid') = exists (select 1 from paid_piece where piece_id = piece.id)
          and (select verdict from piece_check where piece_id = piece.id and verdict <> 'repair')
            is not distinct from case
              when state in ('accepted', 'paid') then 'accept' when state = 'scrapped' then 'scrap' end
        """,
    ),
    db_rules.drop("paid_piece_has_payment"),
    // It has move_has_enough_materials in it, since each rule that reads `piece` slows its writes.
    db_rules.on_insert(
      "move_has_materials_and_time",
      "move",
      """
        not exists (
          select 1 from need moved
          where moved.design_id = new.design_id
            and (select coalesce(sum(held), 0) from holding
                where sewer_id = new.to_sewer_id and material_id = moved.material_id)
              < (select coalesce(sum(need.quantity + need.waste), 0)
                from piece join need on need.design_id = piece.design_id
                where piece.sewer_id = new.to_sewer_id and piece.state = 'to_sew'
                  and need.material_id = moved.material_id))
        and (
          select coalesce(
            sum(case piece.state when 'to_sew' then design.minutes else design.repair_minutes end), 0)
          from piece join design on design.id = piece.design_id
          where piece.sewer_id = new.to_sewer_id and piece.state in ('to_sew', 'in_repair'))
          <= (select minutes_per_day from sewer where id = new.to_sewer_id)
            * (select parade.date - (now() at time zone 'America/Sao_Paulo')::date from parade)
        """,
    ),
    db_rules.drop("move_has_enough_materials"),
    db.step("index_move_by_receiver", "create index on move (to_sewer_id, recorded_at)"),
    // A piece can't get round the rule above by changing hands with no move in the same
    // transaction.
    db_rules.on_update(
      "piece_moves_by_a_move",
      "piece",
      """
        new.sewer_id = old.sewer_id or (old.state = 'to_sew' and new.state = 'to_sew' and exists (
          select 1 from move
          where move.to_sewer_id = new.sewer_id and move.from_sewer_id = old.sewer_id
            and move.design_id = new.design_id and move.recorded_at = now()))
        """,
    ),
    db_rules.drop("only_unsewn_pieces_move"),
    // Changing ADMIN_TOKEN has to shut out everyone who could sign in to the first account.
    db.step(
      "admin_has_no_stored_token",
      """
        update account set token_hash = null where id = 1;
        alter table account add constraint admin_has_no_stored_token
          check (id <> 1 or token_hash is null)
        """,
    ),
    // This says what move_has_materials_and_time does, but counts the receiver's pieces once, and
    // not once for each material.
    db_rules.on_insert(
      "receiver_has_materials_and_time",
      "move",
      """
        not exists (
          select 1 from (
            select piece.design_id, count(*) as pieces from piece
            where piece.sewer_id = new.to_sewer_id and piece.state = 'to_sew'
            group by piece.design_id) unsewn
            join need on need.design_id = unsewn.design_id
            join need moved on moved.material_id = need.material_id
          where moved.design_id = new.design_id
          group by need.material_id
          having sum(unsewn.pieces * (need.quantity + need.waste)) > (
            select coalesce(sum(holding.held), 0) from holding
            where holding.sewer_id = new.to_sewer_id and holding.material_id = need.material_id))
        and (
          select coalesce(
            sum(case piece.state when 'to_sew' then design.minutes else design.repair_minutes end), 0)
          from piece join design on design.id = piece.design_id
          where piece.sewer_id = new.to_sewer_id and piece.state in ('to_sew', 'in_repair'))
          <= (select minutes_per_day from sewer where id = new.to_sewer_id)
            * (select parade.date - (now() at time zone 'America/Sao_Paulo')::date from parade)
        """,
    ),
    db_rules.drop("move_has_materials_and_time"),
    // A build from before this step would carry off the material in a finished piece.
    db.step(
      "piece_can_be_finished",
      """
        alter table piece drop constraint piece_state_check,
          add constraint piece_state_check check (state in (
            'to_sew', 'finished', 'handed_in', 'in_repair', 'accepted', 'paid', 'scrapped',
            'cancelled'))
        """,
    ).block_rollback(),
    // This is piece_takes_one_step, with the steps to and from `finished`.
    db_rules.on_update(
      "piece_takes_a_proved_step",
      "piece",
      """
        (old.state, new.state) in (
          ('to_sew', 'to_sew'), ('to_sew', 'finished'), ('to_sew', 'handed_in'),
          ('to_sew', 'cancelled'), ('finished', 'to_sew'), ('finished', 'handed_in'),
          ('handed_in', 'accepted'), ('handed_in', 'in_repair'), ('handed_in', 'scrapped'),
          ('in_repair', 'handed_in'), ('in_repair', 'scrapped'), ('accepted', 'paid'))
        """,
    ),
    db_rules.drop("piece_takes_one_step"),
    // This is holdings_match_pieces, where a finished piece isn't in the books until it's handed
    // in.
    db_rules.always(
      "holdings_match_hand_ins",
      "sewer",
      """
        not exists (
          select 1 from (
            select holding.material_id, holding.used, holding.allowance
            from holding where holding.sewer_id = sewer.id
            union all
            select need.material_id, -sewn.pieces * need.quantity, -sewn.pieces * need.waste
            from (
              select piece.design_id, count(*) as pieces from piece
              where piece.sewer_id = sewer.id
                and piece.state not in ('to_sew', 'finished', 'cancelled')
              group by piece.design_id) sewn
              join need on need.design_id = sewn.design_id) lines
          group by lines.material_id having sum(lines.used) <> 0 or sum(lines.allowance) <> 0)
        """,
    ),
    db_rules.drop("holdings_match_pieces"),
    // This is receiver_has_materials_and_time, with what's set aside for finished pieces. The
    // receiver can't count on that, and the giver still holds it.
    db_rules.on_insert(
      "move_leaves_enough_with_both",
      "move",
      """
        not exists (
          select 1 from (
            select piece.design_id, count(*) as pieces from piece
            where piece.sewer_id = new.to_sewer_id and piece.state in ('to_sew', 'finished')
            group by piece.design_id) at_home
            join need on need.design_id = at_home.design_id
            join need moved on moved.material_id = need.material_id
          where moved.design_id = new.design_id
          group by need.material_id
          having sum(at_home.pieces * (need.quantity + need.waste)) > (
            select coalesce(sum(holding.held), 0) from holding
            where holding.sewer_id = new.to_sewer_id and holding.material_id = need.material_id))
        and (
          select coalesce(
            sum(case piece.state when 'to_sew' then design.minutes else design.repair_minutes end), 0)
          from piece join design on design.id = piece.design_id
          where piece.sewer_id = new.to_sewer_id and piece.state in ('to_sew', 'in_repair'))
          <= (select minutes_per_day from sewer where id = new.to_sewer_id)
            * (select parade.date - (now() at time zone 'America/Sao_Paulo')::date from parade)
        and not exists (
          select 1 from (
            select piece.design_id, count(*) as pieces from piece
            where piece.sewer_id = new.from_sewer_id and piece.state = 'finished'
            group by piece.design_id) finished
            join need on need.design_id = finished.design_id
          where need.material_id in (
            select (line ->> 'material_id')::bigint from jsonb_array_elements(new.materials) line
            where (line ->> 'from_sewer')::bigint > 0)
          group by need.material_id
          having sum(finished.pieces * (need.quantity + need.waste)) > (
            select coalesce(sum(holding.held), 0) from holding
            where holding.sewer_id = new.from_sewer_id and holding.material_id = need.material_id))
        """,
    ),
    db_rules.drop("receiver_has_materials_and_time"),
    // She has a `week`, Monday first, if its days differ, and otherwise `minutes_per_day`.
    db.step(
      "sewer_has_a_week",
      """
        alter table sewer alter column minutes_per_day drop not null,
          add column week bigint[] check (week is null
            or (array_dims(week) = '[1:7]' and 0 <= all(week) and 1440 >= all(week)) is true),
          add constraint has_one_week check ((week is null) <> (minutes_per_day is null))
        """,
    ),
    db.step(
      "create_sewer_date",
      """
        create table sewer_date (
          sewer_id bigint not null references sewer,
          date date not null,
          minutes bigint not null check (minutes between 0 and 1440),
          primary key (sewer_id, date))
        """,
    ),
    // A build from before this step would plan work into days that nobody sews on.
    db.step(
      "parade_has_days_off_and_repair_days",
      """
        alter table parade add column days_off date[] not null default array[]::date[],
          add column repair_days int not null default 0 check (repair_days between 0 and 60)
        """,
    ).block_rollback(),
    // This is move_leaves_enough_with_both, by the receiver's calendar. She has something to sew,
    // so all of her work has to fit before the repair days, unless they've begun. Each weekday
    // counts as many times as it comes, and a day off or a date of hers replaces one of those.
    db_rules.on_insert(
      "move_fits_calendar_and_materials",
      "move",
      """
        not exists (
          select 1 from (
            select piece.design_id, count(*) as pieces from piece
            where piece.sewer_id = new.to_sewer_id and piece.state in ('to_sew', 'finished')
            group by piece.design_id) at_home
            join need on need.design_id = at_home.design_id
            join need moved on moved.material_id = need.material_id
          where moved.design_id = new.design_id
          group by need.material_id
          having sum(at_home.pieces * (need.quantity + need.waste)) > (
            select coalesce(sum(holding.held), 0) from holding
            where holding.sewer_id = new.to_sewer_id and holding.material_id = need.material_id))
        and (
          select coalesce(
            sum(case piece.state when 'to_sew' then design.minutes else design.repair_minutes end), 0)
          from piece join design on design.id = piece.design_id
          where piece.sewer_id = new.to_sewer_id and piece.state in ('to_sew', 'in_repair'))
          <= (
            select sum(line.own + line.times
              * coalesce(sewer.week[extract(isodow from line.date)::int], sewer.minutes_per_day))
            from sewer, (
              select rio.today, parade.days_off, case when rio.today < parade.date - parade.repair_days
                then parade.date - parade.repair_days else parade.date end as ends
              from parade, (select (now() at time zone 'America/Sao_Paulo')::date as today) rio) season,
              lateral (
                select season.today + ahead.days as date, 0 as own,
                  (season.ends - season.today + 6 - ahead.days) / 7 as times
                from (select generate_series(0, 6) as days) ahead
                union all
                select unusual.date, max(unusual.minutes), -1 from (
                  select sewer_date.date, sewer_date.minutes from sewer_date
                  where sewer_date.sewer_id = new.to_sewer_id
                  union all
                  select unnest(season.days_off), 0) unusual
                where unusual.date >= season.today and unusual.date < season.ends
                group by unusual.date) line
            where sewer.id = new.to_sewer_id)
        and not exists (
          select 1 from (
            select piece.design_id, count(*) as pieces from piece
            where piece.sewer_id = new.from_sewer_id and piece.state = 'finished'
            group by piece.design_id) finished
            join need on need.design_id = finished.design_id
          where need.material_id in (
            select (line ->> 'material_id')::bigint from jsonb_array_elements(new.materials) line
            where (line ->> 'from_sewer')::bigint > 0)
          group by need.material_id
          having sum(finished.pieces * (need.quantity + need.waste)) > (
            select coalesce(sum(holding.held), 0) from holding
            where holding.sewer_id = new.from_sewer_id and holding.material_id = need.material_id))
        """,
    ),
    db_rules.drop("move_leaves_enough_with_both"),
    // A build from before this step would count a mender's repairs as their makers'.
    db.step(
      "piece_can_have_a_mender",
      """
        alter table piece add column mender_id bigint references sewer,
          add constraint mender_has_anothers_repair
            check (mender_id is null or (state = 'in_repair' and mender_id <> sewer_id));
        create index on piece (mender_id, id) where mender_id is not null
        """,
    ).block_rollback(),
    // This is piece_takes_a_proved_step, where a repair may also change hands. No step of
    // `progress.next` leaves a piece with a mender, so one that's sent back goes to its maker.
    db_rules.on_update(
      "piece_takes_a_step_or_is_passed_on",
      "piece",
      """
        (new.mender_id is null and (old.state, new.state) in (
          ('to_sew', 'to_sew'), ('to_sew', 'finished'), ('to_sew', 'handed_in'),
          ('to_sew', 'cancelled'), ('finished', 'to_sew'), ('finished', 'handed_in'),
          ('handed_in', 'accepted'), ('handed_in', 'in_repair'), ('handed_in', 'scrapped'),
          ('in_repair', 'handed_in'), ('in_repair', 'scrapped'), ('accepted', 'paid')))
        or (old.state = 'in_repair' and new.state = 'in_repair'
          and new.mender_id is distinct from old.mender_id)
        """,
    ),
    db_rules.drop("piece_takes_a_proved_step"),
    // This is move_fits_calendar_and_materials, where a repair takes the time of whoever has it.
    // Hers and other sewers' are summed apart, so that each subquery is tied to the move by `=`.
    db_rules.on_insert(
      "move_fits_beside_repairs_in_hand",
      "move",
      """
        not exists (
          select 1 from (
            select piece.design_id, count(*) as pieces from piece
            where piece.sewer_id = new.to_sewer_id and piece.state in ('to_sew', 'finished')
            group by piece.design_id) at_home
            join need on need.design_id = at_home.design_id
            join need moved on moved.material_id = need.material_id
          where moved.design_id = new.design_id
          group by need.material_id
          having sum(at_home.pieces * (need.quantity + need.waste)) > (
            select coalesce(sum(holding.held), 0) from holding
            where holding.sewer_id = new.to_sewer_id and holding.material_id = need.material_id))
        and (
          select coalesce(
            sum(case piece.state when 'to_sew' then design.minutes else design.repair_minutes end), 0)
          from piece join design on design.id = piece.design_id
          where piece.sewer_id = new.to_sewer_id and piece.state in ('to_sew', 'in_repair')
            and piece.mender_id is null)
          + (
            select coalesce(sum(design.repair_minutes), 0)
            from piece join design on design.id = piece.design_id
            where piece.mender_id = new.to_sewer_id)
          <= (
            select sum(line.own + line.times
              * coalesce(sewer.week[extract(isodow from line.date)::int], sewer.minutes_per_day))
            from sewer, (
              select rio.today, parade.days_off, case when rio.today < parade.date - parade.repair_days
                then parade.date - parade.repair_days else parade.date end as ends
              from parade, (select (now() at time zone 'America/Sao_Paulo')::date as today) rio) season,
              lateral (
                select season.today + ahead.days as date, 0 as own,
                  (season.ends - season.today + 6 - ahead.days) / 7 as times
                from (select generate_series(0, 6) as days) ahead
                union all
                select unusual.date, max(unusual.minutes), -1 from (
                  select sewer_date.date, sewer_date.minutes from sewer_date
                  where sewer_date.sewer_id = new.to_sewer_id
                  union all
                  select unnest(season.days_off), 0) unusual
                where unusual.date >= season.today and unusual.date < season.ends
                group by unusual.date) line
            where sewer.id = new.to_sewer_id)
        and not exists (
          select 1 from (
            select piece.design_id, count(*) as pieces from piece
            where piece.sewer_id = new.from_sewer_id and piece.state = 'finished'
            group by piece.design_id) finished
            join need on need.design_id = finished.design_id
          where need.material_id in (
            select (line ->> 'material_id')::bigint from jsonb_array_elements(new.materials) line
            where (line ->> 'from_sewer')::bigint > 0)
          group by need.material_id
          having sum(finished.pieces * (need.quantity + need.waste)) > (
            select coalesce(sum(holding.held), 0) from holding
            where holding.sewer_id = new.from_sewer_id and holding.material_id = need.material_id))
        """,
    ),
    db_rules.drop("move_fits_calendar_and_materials"),
  ]
}

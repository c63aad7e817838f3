// None of these rules is in force. Each was replaced by one in rules.stet, and is kept only because
// existing databases have run it. Never edit or remove one.
import server/db_rules

pub const holding_matches_entries = db_rules.always(
  "holding_matches_entries",
  "holding",
  """
    (issued, used, returned, allowance) = (
      select
        coalesce(sum(quantity) filter (where kind = 'issued'), 0),
        coalesce(sum(quantity) filter (where kind = 'used'), 0),
        coalesce(sum(quantity) filter (where kind = 'returned'), 0),
        coalesce(sum(allowed), 0)
      from entry where sewer_id = holding.sewer_id and material_id = holding.material_id)
    """,
)

pub const paid_only_once_accepted = db_rules.on_update(
  "paid_only_once_accepted",
  "piece",
  "old.state <> 'paid' and (new.state = 'paid') = (old.state = 'accepted')",
)

pub const paid_piece_has_payment = db_rules.always(
  "paid_piece_has_payment",
  "piece",
  "(state = 'paid') = exists (select 1 from paid_piece where piece_id = piece.id)",
)

pub const only_unsewn_pieces_move = db_rules.on_update(
  "only_unsewn_pieces_move",
  "piece",
  "new.sewer_id = old.sewer_id or (old.state = 'to_sew' and new.state = 'to_sew')",
)

pub const move_has_enough_materials = db_rules.on_insert(
  "move_has_enough_materials",
  "move",
  """
    not exists (
      select 1 from need moved
      where moved.design_id = new.design_id
        and (select coalesce(sum(held), 0) from holding
            where sewer_id = new.to_sewer_id and material_id = moved.material_id)
          < (select coalesce(sum(need.quantity + need.waste), 0)
            from piece join need on need.design_id = piece.design_id
            where piece.sewer_id = new.to_sewer_id and piece.state = 'to_sew'
              and need.material_id = moved.material_id))
    """,
)

pub const holdings_match_pieces = db_rules.always(
  "holdings_match_pieces",
  "sewer",
  """
    not exists (
      select 1 from (
        select holding.material_id, holding.used, holding.allowance
        from holding where holding.sewer_id = sewer.id
        union all
        select need.material_id, -sewn.pieces * need.quantity, -sewn.pieces * need.waste
        from (
          select piece.design_id, count(*) as pieces from piece
          where piece.sewer_id = sewer.id and piece.state not in ('to_sew', 'cancelled')
          group by piece.design_id) sewn
          join need on need.design_id = sewn.design_id) lines
      group by lines.material_id having sum(lines.used) <> 0 or sum(lines.allowance) <> 0)
    """,
)

pub const piece_takes_one_step = db_rules.on_update(
  "piece_takes_one_step",
  "piece",
  """
    (old.state, new.state) in (
      ('to_sew', 'to_sew'), ('to_sew', 'handed_in'), ('to_sew', 'cancelled'),
      ('handed_in', 'accepted'), ('handed_in', 'in_repair'), ('handed_in', 'scrapped'),
      ('in_repair', 'handed_in'), ('in_repair', 'scrapped'), ('accepted', 'paid'))
    """,
)

pub const move_has_materials_and_time = db_rules.on_insert(
  "move_has_materials_and_time",
  "move",
  """
    not exists (
      select 1 from need moved
      where moved.design_id = new.design_id
        and (select coalesce(sum(held), 0) from holding
            where sewer_id = new.to_sewer_id and material_id = moved.material_id)
          < (select coalesce(sum(need.quantity + need.waste), 0)
            from piece join need on need.design_id = piece.design_id
            where piece.sewer_id = new.to_sewer_id and piece.state = 'to_sew'
              and need.material_id = moved.material_id))
    and (
      select coalesce(
        sum(case piece.state when 'to_sew' then design.minutes else design.repair_minutes end), 0)
      from piece join design on design.id = piece.design_id
      where piece.sewer_id = new.to_sewer_id and piece.state in ('to_sew', 'in_repair'))
      <= (select minutes_per_day from sewer where id = new.to_sewer_id)
        * (select parade.date - (now() at time zone 'America/Sao_Paulo')::date from parade)
    """,
)

pub const receiver_has_materials_and_time = db_rules.on_insert(
  "receiver_has_materials_and_time",
  "move",
  """
    not exists (
      select 1 from (
        select piece.design_id, count(*) as pieces from piece
        where piece.sewer_id = new.to_sewer_id and piece.state = 'to_sew'
        group by piece.design_id) unsewn
        join need on need.design_id = unsewn.design_id
        join need moved on moved.material_id = need.material_id
      where moved.design_id = new.design_id
      group by need.material_id
      having sum(unsewn.pieces * (need.quantity + need.waste)) > (
        select coalesce(sum(holding.held), 0) from holding
        where holding.sewer_id = new.to_sewer_id and holding.material_id = need.material_id))
    and (
      select coalesce(
        sum(case piece.state when 'to_sew' then design.minutes else design.repair_minutes end), 0)
      from piece join design on design.id = piece.design_id
      where piece.sewer_id = new.to_sewer_id and piece.state in ('to_sew', 'in_repair'))
      <= (select minutes_per_day from sewer where id = new.to_sewer_id)
        * (select parade.date - (now() at time zone 'America/Sao_Paulo')::date from parade)
    """,
)

pub const piece_takes_a_proved_step = db_rules.on_update(
  "piece_takes_a_proved_step",
  "piece",
  """
    (old.state, new.state) in (
      ('to_sew', 'to_sew'), ('to_sew', 'finished'), ('to_sew', 'handed_in'),
      ('to_sew', 'cancelled'), ('finished', 'to_sew'), ('finished', 'handed_in'),
      ('handed_in', 'accepted'), ('handed_in', 'in_repair'), ('handed_in', 'scrapped'),
      ('in_repair', 'handed_in'), ('in_repair', 'scrapped'), ('accepted', 'paid'))
    """,
)

pub const move_leaves_enough_with_both = db_rules.on_insert(
  "move_leaves_enough_with_both",
  "move",
  """
    not exists (
      select 1 from (
        select piece.design_id, count(*) as pieces from piece
        where piece.sewer_id = new.to_sewer_id and piece.state in ('to_sew', 'finished')
        group by piece.design_id) at_home
        join need on need.design_id = at_home.design_id
        join need moved on moved.material_id = need.material_id
      where moved.design_id = new.design_id
      group by need.material_id
      having sum(at_home.pieces * (need.quantity + need.waste)) > (
        select coalesce(sum(holding.held), 0) from holding
        where holding.sewer_id = new.to_sewer_id and holding.material_id = need.material_id))
    and (
      select coalesce(
        sum(case piece.state when 'to_sew' then design.minutes else design.repair_minutes end), 0)
      from piece join design on design.id = piece.design_id
      where piece.sewer_id = new.to_sewer_id and piece.state in ('to_sew', 'in_repair'))
      <= (select minutes_per_day from sewer where id = new.to_sewer_id)
        * (select parade.date - (now() at time zone 'America/Sao_Paulo')::date from parade)
    and not exists (
      select 1 from (
        select piece.design_id, count(*) as pieces from piece
        where piece.sewer_id = new.from_sewer_id and piece.state = 'finished'
        group by piece.design_id) finished
        join need on need.design_id = finished.design_id
      where need.material_id in (
        select (line ->> 'material_id')::bigint from jsonb_array_elements(new.materials) line
        where (line ->> 'from_sewer')::bigint > 0)
      group by need.material_id
      having sum(finished.pieces * (need.quantity + need.waste)) > (
        select coalesce(sum(holding.held), 0) from holding
        where holding.sewer_id = new.from_sewer_id and holding.material_id = need.material_id))
    """,
)

pub const move_fits_calendar_and_materials = db_rules.on_insert(
  "move_fits_calendar_and_materials",
  "move",
  """
    not exists (
      select 1 from (
        select piece.design_id, count(*) as pieces from piece
        where piece.sewer_id = new.to_sewer_id and piece.state in ('to_sew', 'finished')
        group by piece.design_id) at_home
        join need on need.design_id = at_home.design_id
        join need moved on moved.material_id = need.material_id
      where moved.design_id = new.design_id
      group by need.material_id
      having sum(at_home.pieces * (need.quantity + need.waste)) > (
        select coalesce(sum(holding.held), 0) from holding
        where holding.sewer_id = new.to_sewer_id and holding.material_id = need.material_id))
    and (
      select coalesce(
        sum(case piece.state when 'to_sew' then design.minutes else design.repair_minutes end), 0)
      from piece join design on design.id = piece.design_id
      where piece.sewer_id = new.to_sewer_id and piece.state in ('to_sew', 'in_repair'))
      <= (
        select sum(line.own + line.times
          * coalesce(sewer.week[extract(isodow from line.date)::int], sewer.minutes_per_day))
        from sewer, (
          select rio.today, parade.days_off, case when rio.today < parade.date - parade.repair_days
            then parade.date - parade.repair_days else parade.date end as ends
          from parade, (select (now() at time zone 'America/Sao_Paulo')::date as today) rio) season,
          lateral (
            select season.today + ahead.days as date, 0 as own,
              (season.ends - season.today + 6 - ahead.days) / 7 as times
            from (select generate_series(0, 6) as days) ahead
            union all
            select unusual.date, max(unusual.minutes), -1 from (
              select sewer_date.date, sewer_date.minutes from sewer_date
              where sewer_date.sewer_id = new.to_sewer_id
              union all
              select unnest(season.days_off), 0) unusual
            where unusual.date >= season.today and unusual.date < season.ends
            group by unusual.date) line
        where sewer.id = new.to_sewer_id)
    and not exists (
      select 1 from (
        select piece.design_id, count(*) as pieces from piece
        where piece.sewer_id = new.from_sewer_id and piece.state = 'finished'
        group by piece.design_id) finished
        join need on need.design_id = finished.design_id
      where need.material_id in (
        select (line ->> 'material_id')::bigint from jsonb_array_elements(new.materials) line
        where (line ->> 'from_sewer')::bigint > 0)
      group by need.material_id
      having sum(finished.pieces * (need.quantity + need.waste)) > (
        select coalesce(sum(holding.held), 0) from holding
        where holding.sewer_id = new.from_sewer_id and holding.material_id = need.material_id))
    """,
)

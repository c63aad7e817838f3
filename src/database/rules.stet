// The rules that are in force. The database checks them at each commit, whichever route or program
// writes to it, along with the constraints in tables.stet. Never edit one that has run:
// src/database.stet says how to replace it.
import server/db_rules

// ## Materials

// The store has what was delivered, less what has been issued and not returned.
pub const store_adds_up = db_rules.always(
  "store_adds_up",
  "material",
  """
    in_store
      = (select coalesce(sum(quantity), 0) from delivery where material_id = material.id)
      - (select coalesce(sum(issued - returned), 0) from holding where material_id = material.id)
    """,
)

// A holding's `issued`, `used`, `returned` and `allowance` are the totals of its journal's entries.
//
// Its `held` is a running total that starts again at each count, and stops at 0. That comes to the
// largest sum of the latest entries, going back no further than the last count. With the holding's
// constraints, it leaves just one value each for `waste` and `missing`.
//
// It's all one rule, so that a commit reads the journal once.
pub const holding_follows_journal = db_rules.always(
  "holding_follows_journal",
  "holding",
  """
    (issued, used, returned, allowance, held) = (
      select
        coalesce(sum(line.quantity) filter (where line.kind = 'issued'), 0),
        coalesce(sum(line.quantity) filter (where line.kind = 'used'), 0),
        coalesce(sum(line.quantity) filter (where line.kind = 'returned'), 0),
        coalesce(sum(line.allowed), 0),
        greatest(max(line.total_since) filter (where line.later_counts = 0), 0)
      from (
        select entry.kind, entry.quantity, entry.allowed,
          sum(case when entry.kind in ('issued', 'counted') then entry.quantity
            else -entry.quantity - entry.allowed end) over (order by entry.id desc) as total_since,
          sum((entry.kind = 'counted')::int) over (order by entry.id desc)
            - (entry.kind = 'counted')::int as later_counts
        from entry
        where entry.sewer_id = holding.sewer_id and entry.material_id = holding.material_id) line)
    """,
)

// An entry in the journal is never changed.
pub const entry_is_final = db_rules.on_update("entry_is_final", "entry", "false")

// An entry in the journal is never deleted.
pub const entry_is_kept = db_rules.on_delete("entry_is_kept", "entry", "false")

// Of each material, what a sewer has used and is allowed as waste is just what's in the pieces that
// she made and has handed in. A finished piece isn't in the books until then.
//
// This is on the sewer, so that it also notices a sewn piece whose material has no holding.
pub const holdings_match_hand_ins = db_rules.always(
  "holdings_match_hand_ins",
  "sewer",
  """
    not exists (
      select 1 from (
        select holding.material_id, holding.used, holding.allowance
        from holding where holding.sewer_id = sewer.id
        union all
        select need.material_id, -sewn.pieces * need.quantity, -sewn.pieces * need.waste
        from (
          select piece.design_id, count(*) as pieces from piece
          where piece.sewer_id = sewer.id
            and piece.state not in ('to_sew', 'finished', 'cancelled')
          group by piece.design_id) sewn
          join need on need.design_id = sewn.design_id) lines
      group by lines.material_id having sum(lines.used) <> 0 or sum(lines.allowance) <> 0)
    """,
)

// ## Pieces and pay

// A piece is never deleted.
pub const piece_is_kept = db_rules.on_delete("piece_is_kept", "piece", "false")

// Each update of a piece does one of these:
//
// - It takes a step of `progress.next`, so `progress.is_paid_once` holds of the saved pieces. It
//   then has no mender, so one that's sent back goes to its maker.
// - It stays unsewn, as in a move.
// - It stays out for repair, and its mender changes.
pub const piece_takes_a_step_or_is_passed_on = db_rules.on_update(
  "piece_takes_a_step_or_is_passed_on",
  "piece",
  """
    (new.mender_id is null and (old.state, new.state) in (
      ('to_sew', 'to_sew'), ('to_sew', 'finished'), ('to_sew', 'handed_in'),
      ('to_sew', 'cancelled'), ('finished', 'to_sew'), ('finished', 'handed_in'),
      ('handed_in', 'accepted'), ('handed_in', 'in_repair'), ('handed_in', 'scrapped'),
      ('in_repair', 'handed_in'), ('in_repair', 'scrapped'), ('accepted', 'paid')))
    or (old.state = 'in_repair' and new.state = 'in_repair'
      and new.mender_id is distinct from old.mender_id)
    """,
)

// A piece changes its maker only while it's unsewn, and only if the same transaction records a move
// of its design between those two sewers. So it can't get round the rule for moves.
pub const piece_moves_by_a_move = db_rules.on_update(
  "piece_moves_by_a_move",
  "piece",
  """
    new.sewer_id = old.sewer_id or (old.state = 'to_sew' and new.state = 'to_sew' and exists (
      select 1 from move
      where move.to_sewer_id = new.sewer_id and move.from_sewer_id = old.sewer_id
        and move.design_id = new.design_id and move.recorded_at = now()))
    """,
)

// A piece is paid just if it's in a payment. It's accepted or paid just if it has a verdict of
// `accept`, and scrapped just if it has one of `scrap`.
//
// It's all one rule, so that a commit looks at each piece once.
pub const piece_matches_verdict_and_payment = db_rules.always(
  "piece_matches_verdict_and_payment",
  "piece",
  """
    (state = 'paid') = exists (select 1 from paid_piece where piece_id = piece.id)
      and (select verdict from piece_check where piece_id = piece.id and verdict <> 'repair')
        is not distinct from case
          when state in ('accepted', 'paid') then 'accept' when state = 'scrapped' then 'scrap' end
    """,
)

// A payment's amount and number of pieces are those of the pieces in it that its sewer made.
pub const payment_matches_pieces = db_rules.always(
  "payment_matches_pieces",
  "payment",
  """
    (amount, pieces) = (
      select sum(design.pay), count(*)
      from paid_piece
        join piece on piece.id = paid_piece.piece_id
        join design on design.id = piece.design_id
      where paid_piece.payment_id = payment.id and piece.sewer_id = payment.sewer_id)
    """,
)

// ## Moves

// Once a move has been made, these three things hold, in the order that the rule checks them:
//
// - Of each of the moved design's materials, the receiver holds enough for all of her unsewn and
//   finished pieces, with their normal waste.
// - Her unsewn pieces and the repairs that she has, whoever made them, fit in her calendar. That
//   runs from today to the day before the repair days, or to the parade's eve once they've begun.
// - Of each material that the move lists as coming from the giver, she still holds what her
//   finished pieces take, with their normal waste.
//
// The receiver's own repairs and other sewers' are summed apart, so that each subquery is tied to
// the move by `=`. In her calendar, each weekday counts as many times as it comes, and a day off or
// a date of hers replaces one of those. If a day is both, her own minutes count.
pub const move_fits_beside_repairs_in_hand = db_rules.on_insert(
  "move_fits_beside_repairs_in_hand",
  "move",
  """
    not exists (
      select 1 from (
        select piece.design_id, count(*) as pieces from piece
        where piece.sewer_id = new.to_sewer_id and piece.state in ('to_sew', 'finished')
        group by piece.design_id) at_home
        join need on need.design_id = at_home.design_id
        join need moved on moved.material_id = need.material_id
      where moved.design_id = new.design_id
      group by need.material_id
      having sum(at_home.pieces * (need.quantity + need.waste)) > (
        select coalesce(sum(holding.held), 0) from holding
        where holding.sewer_id = new.to_sewer_id and holding.material_id = need.material_id))
    and (
      select coalesce(
        sum(case piece.state when 'to_sew' then design.minutes else design.repair_minutes end), 0)
      from piece join design on design.id = piece.design_id
      where piece.sewer_id = new.to_sewer_id and piece.state in ('to_sew', 'in_repair')
        and piece.mender_id is null)
      + (
        select coalesce(sum(design.repair_minutes), 0)
        from piece join design on design.id = piece.design_id
        where piece.mender_id = new.to_sewer_id)
      <= (
        select sum(line.own + line.times
          * coalesce(sewer.week[extract(isodow from line.date)::int], sewer.minutes_per_day))
        from sewer, (
          select rio.today, parade.days_off, case when rio.today < parade.date - parade.repair_days
            then parade.date - parade.repair_days else parade.date end as ends
          from parade, (select (now() at time zone 'America/Sao_Paulo')::date as today) rio) season,
          lateral (
            select season.today + ahead.days as date, 0 as own,
              (season.ends - season.today + 6 - ahead.days) / 7 as times
            from (select generate_series(0, 6) as days) ahead
            union all
            select unusual.date, max(unusual.minutes), -1 from (
              select sewer_date.date, sewer_date.minutes from sewer_date
              where sewer_date.sewer_id = new.to_sewer_id
              union all
              select unnest(season.days_off), 0) unusual
            where unusual.date >= season.today and unusual.date < season.ends
            group by unusual.date) line
        where sewer.id = new.to_sewer_id)
    and not exists (
      select 1 from (
        select piece.design_id, count(*) as pieces from piece
        where piece.sewer_id = new.from_sewer_id and piece.state = 'finished'
        group by piece.design_id) finished
        join need on need.design_id = finished.design_id
      where need.material_id in (
        select (line ->> 'material_id')::bigint from jsonb_array_elements(new.materials) line
        where (line ->> 'from_sewer')::bigint > 0)
      group by need.material_id
      having sum(finished.pieces * (need.quantity + need.waste)) > (
        select coalesce(sum(holding.held), 0) from holding
        where holding.sewer_id = new.from_sewer_id and holding.material_id = need.material_id))
    """,
)

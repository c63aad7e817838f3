// The database's migrations, in the order that they run. The steps themselves are in three files:
//
// - database/rules.stet has every rule that's in force.
// - database/tables.stet has the tables, with their constraints and indexes.
// - database/retired.stet has the rules that a later step drops.
import server/db
import server/db_rules
import server/idempotency_sql
import ./database/retired
import ./database/rules
import ./database/tables

pub type Migrations {}

// At startup the server runs any of these that it hasn't run before. Add a step at the end, and
// never edit, reorder or remove one that has run. To change a rule, add the new one under another
// name, drop the old one, and move that to retired.stet.
pub Migrations is db.Schema {
  steps = [
    db.app_id("907303f1d780ee95"),
    idempotency_sql.create_table,
    tables.create_account,
    tables.create_material,
    tables.create_sewer,
    tables.create_holding,
    retired.holding_matches_entries,
    rules.store_adds_up,
    tables.create_design,
    tables.create_piece,
    tables.create_piece_check,
    tables.create_payment,
    retired.paid_only_once_accepted,
    retired.paid_piece_has_payment,
    rules.payment_matches_pieces,
    tables.create_parade,
    tables.create_move,
    retired.only_unsewn_pieces_move,
    retired.move_has_enough_materials,
    retired.holdings_match_pieces,
    rules.holding_follows_journal,
    db_rules.drop("holding_matches_entries"),
    rules.entry_is_final,
    rules.entry_is_kept,
    retired.piece_takes_one_step,
    db_rules.drop("paid_only_once_accepted"),
    rules.piece_is_kept,
    rules.piece_matches_verdict_and_payment,
    db_rules.drop("paid_piece_has_payment"),
    retired.move_has_materials_and_time,
    db_rules.drop("move_has_enough_materials"),
    tables.index_move_by_receiver,
    rules.piece_moves_by_a_move,
    db_rules.drop("only_unsewn_pieces_move"),
    tables.admin_has_no_stored_token,
    retired.receiver_has_materials_and_time,
    db_rules.drop("move_has_materials_and_time"),
    tables.piece_can_be_finished,
    retired.piece_takes_a_proved_step,
    db_rules.drop("piece_takes_one_step"),
    rules.holdings_match_hand_ins,
    db_rules.drop("holdings_match_pieces"),
    retired.move_leaves_enough_with_both,
    db_rules.drop("receiver_has_materials_and_time"),
    tables.sewer_has_a_week,
    tables.create_sewer_date,
    tables.parade_has_days_off_and_repair_days,
    retired.move_fits_calendar_and_materials,
    db_rules.drop("move_leaves_enough_with_both"),
    tables.piece_can_have_a_mender,
    rules.piece_takes_a_step_or_is_passed_on,
    db_rules.drop("piece_takes_a_proved_step"),
    rules.move_fits_beside_repairs_in_hand,
    db_rules.drop("move_fits_calendar_and_materials"),
  ]
}

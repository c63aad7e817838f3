// Numbered pieces, from when they're given to a sewer until she hands them in.
import error
import json { Json }
import sql { Row }
import server/db { Page, Tx }
import server/http { Created }
import server/verbs { Verbs }
import ./access { Coordinator, SewerOrStorekeeper, Staff, User }
import ./api { Paging }
import ./designs
import ./holdings
import ./ledger
import ./progress { State, Step }
import ./sewers

pub fn add_routes(edit router: http.Router<Text>) {
  router.read("GET /pieces", list_pieces)
  router.change("POST /sewers/:id/assignments", assign)
  router.change("POST /sewers/:id/cancellations", cancel)
  router.change("POST /sewers/:id/progress", mark)
  router.change("POST /sewers/:id/hand-ins", hand_in)
}

// `sewer_id` is its maker. It has a `mender_id` only while someone else has it to repair.
pub data Piece { id: Int, design_id: Int, sewer_id: Int, mender_id: Int? = none, state: State }
pub Piece is Json { writes_null = true }
pub Piece is Row

pub fn Piece.holder_id(self) -> Int { @mender_id else @sewer_id }

data Filter is http.Query {
  sewer_id: Int? = none,
  mender_id: Int? = none,
  design_id: Int? = none,
  state: State? = none,
}

fn list_pieces(user: User, filter: Filter, paging: Paging) -> Page<Piece> {
  var rows = access.pieces(user)
  if filter.sewer_id is some(id) { rows = rows.where("sewer_id = {id}") }
  if filter.mender_id is some(id) { rows = rows.where("mender_id = {id}") }
  if filter.design_id is some(id) { rows = rows.where("design_id = {id}") }
  if filter.state is some(state) { rows = rows.where("state = {state}") }
  db.page<Piece>(rows, "id", paging.page())
}

const max_batch = 1000

type BatchSize = Int where 1 <= it <= max_batch

pub type PieceIds = List<Int>
  where 1 <= it.size <= max_batch and api.are_distinct(it), "must list 1 to 1000 pieces, each once"

pub type AnyPieceIds = List<Int>
  where it.size <= max_batch and api.are_distinct(it), "must list up to 1000 pieces, each once"

data Assignment is Json { design_id: Int, pieces: BatchSize }
pub data Batch { piece_ids: PieceIds }
pub Batch is Json
data Assigned is Json { piece_ids: List<Int> }

fn assign(by: Coordinator, edit tx: Tx, id: Int, new: Assignment) -> Created<Assigned> {
  sewers.check_exists(edit tx, by.user, id)
  designs.check_exists(edit tx, by.user, new.design_id)
  orders = List.filled(new.pieces, NewPiece { design_id: new.design_id, sewer_id: id })
  Created(Assigned { piece_ids: add(edit tx, by.user, orders) })
}

pub data NewPiece { design_id: Int, sewer_id: Int }

// Returns the pieces' numbers.
pub fn add(edit tx: Tx, user: User, new: [NewPiece]) -> List<Int> {
  proved require user.may_judge()  // A checker adds the replacement for a piece that's scrapped.

  ids = tx.execute_all<Int>("""
    insert into {access.pieces(user)} (design_id, sewer_id)
    select * from unnest(
      {new.map(piece => piece.design_id)}::bigint[], {new.map(piece => piece.sewer_id)}::bigint[])
    returning id
    """)
  ids.sorted()
}

fn cancel(by: Coordinator, edit tx: Tx, id: Int, batch: Batch) {
  advance(edit tx, by.user, find_by_maker(edit tx, by.user, id, batch.piece_ids), :cancel)
}

data Marks is Json { piece_ids: PieceIds, finished: Bool }

fn mark(by: SewerOrStorekeeper, edit tx: Tx, id: Int, marks: Marks) {
  named = find_by_maker(edit tx, by.user, id, marks.piece_ids)
  if marks.finished {
    advance(edit tx, by.user, named.filter(piece => piece.state is not :finished), :finish)
    finished = find_finished(edit tx, by.user, id)
    holdings.try_out(edit tx, by.user, changes_for(id, usage_of(edit tx, by.user, finished)))
  } else {
    advance(edit tx, by.user, named.filter(piece => piece.state is not :to_sew), :reopen)
  }
}

// This names the sewer, so that she can't be credited with a piece that was moved to someone else,
// nor they with hers.
fn hand_in(by: Staff, edit tx: Tx, id: Int, batch: Batch) {
  pieces = find_under(edit tx, by.user, id, batch.piece_ids, piece => piece.holder_id())
  advance(edit tx, by.user, pieces, :hand_in)

  sewn = pieces.filter(piece => progress.uses_materials(piece.state, :hand_in))
  check_finished_keep_enough(edit tx, by.user, id, sewn)
  _ = holdings.record(edit tx, by.user, changes_for(id, usage_of(edit tx, by.user, sewn)))
}

// Fails with 409 if, of an unmarked piece's materials, she can't have had enough for all that's
// being handed in and for the finished pieces that are still at her home.
//
// Call it after `advance`, with `sewn` as it was before. Until then, the finished pieces that are
// being handed in would also be found at her home, and be counted twice.
fn check_finished_keep_enough(edit tx: Tx, user: User, sewer_id: Int, sewn: [Piece]) {
  unmarked = sewn.filter(piece => piece.state is :to_sew)
  if unmarked.is_empty() { return }

  at_home = find_finished(edit tx, user, sewer_id)
  if at_home.is_empty() { return }

  at_risk = Set.of(usage_of(edit tx, user, unmarked).map(line => line.material_id))
  usage = usage_of(edit tx, user, at_home + sewn).filter(line => at_risk.has(line.material_id))
  holdings.try_out(edit tx, user, changes_for(sewer_id, usage))
}

// What a hand-in does to her holdings.
fn changes_for(sewer_id: Int, usage: [Usage]) -> List<holdings.Change> {
  usage.map(line => holdings.Change {
    sewer_id,
    material_id: line.material_id,
    event: :sew(line.used, line.allowed),
  })
}

pub data Usage { material_id: Int, used: ledger.Amount, allowed: ledger.Amount }
Usage is Row

// How much of each material ends up in these pieces, and their normal waste.
pub fn usage_of(edit tx: Tx, user: User, pieces: [Piece]) -> List<Usage> {
  tx.all<Usage>("""
    select material_id, sum(quantity)::bigint as used, sum(waste)::bigint as allowed
    from {access.pieces(user)} join {access.needs(user)} using (design_id)
    where piece.id = any({pieces.map(piece => piece.id)})
    group by material_id order by material_id
    """)
}

// Fails with 404 unless there's a piece for each id.
pub fn find_all(edit tx: Tx, user: User, ids: [Int]) -> List<Piece> {
  pieces = tx.all<Piece>("select * from {access.pieces(user)} where id = any({ids}) order by id")
  found = Set.of(pieces.map(piece => piece.id))
  if ids.first_where(id => not found.has(id)) is some(id) {
    fail error.not_found("There's no piece {id}.")
  }

  pieces
}

// Fails with 409 unless she's the maker of each piece, even if it's a repair that she has.
pub fn find_by_maker(edit tx: Tx, user: User, sewer_id: Int, ids: [Int]) -> List<Piece> {
  find_under(edit tx, user, sewer_id, ids, piece => piece.sewer_id)
}

// Fails with 409 unless `sewer_of` gives this sewer for each piece.
fn find_under(
  edit tx: Tx,
  user: User,
  sewer_id: Int,
  ids: [Int],
  sewer_of: fn(Piece) -> Int,
) -> List<Piece> {
  sewers.check_exists(edit tx, user, sewer_id)
  pieces = find_all(edit tx, user, ids)
  if pieces.first_where(piece => sewer_of(piece) != sewer_id) is some(other) {
    fail error.conflict("Piece {other.id} is with sewer {sewer_of(other)}.", code: "other_sewer")
  }

  pieces
}

pub fn find_finished(edit tx: Tx, user: User, sewer_id: Int) -> List<Piece> {
  tx.all<Piece>(
    "select * from {access.pieces(user)} where sewer_id = {sewer_id} and state = 'finished'"
  )
}

pub fn wrong_state(piece: Piece) -> error.Error {
  error.conflict("Piece {piece.id} is {piece.state}.", code: "wrong_state")
}

// Has all of these pieces take a step, or fails with 409. Nothing else changes a piece's state.
// Any step that a repair can take ends its mender's part.
pub fn advance(edit tx: Tx, user: User, pieces: [Piece], step: Step) {
  proved require user.may_take(step)

  var by_next = Map<State, List<Int>>()
  for piece in pieces {
    state = progress.next(piece.state, step) else fail wrong_state(piece)
    by_next.get_or_insert(state, []).push(piece.id)
  }

  for state, ids in by_next {
    tx.must_change(
      "update {access.pieces(user)} set state = {state}, mender_id = null where id = any({ids})"
    )
  }
}

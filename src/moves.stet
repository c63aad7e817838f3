// Moves unsewn pieces, and the materials for them, from one sewer to another.
import error
import json { AsText, Json }
import sql { Row }
import server/db { Page, Tx }
import server/http { Created }
import server/row
import server/verbs { Verbs }
import ./access { Coordinator, User }
import ./api { Paging }
import ./designs
import ./holdings { Change }
import ./ledger { Event }
import ./materials
import ./outlook
import ./reassign { Move, Refusal }
import ./workload { Positive }

pub fn add_routes(edit router: http.Router<Text>) {
  router.read("GET /moves", list_moves)
  router.change("POST /moves", move_work)
}

pub data Order { from_sewer_id: Int, to_sewer_id: Int, design_id: Int, pieces: Positive }
pub Order is Json

pub data Line { material_id: Int, from_sewer: Int, from_store: Int }
pub Line is Json { is_saved = true }

pub fn order_of(move: Move) -> Order {
  Order {
    from_sewer_id: move.giver_id,
    to_sewer_id: move.receiver_id,
    design_id: move.design.id,
    pieces: move.pieces,
  }
}

pub fn lines_of(move: Move) -> List<Line> {
  move.carried.map((material_id, carried) => {
    Line { material_id, from_sewer: carried.from_giver, from_store: carried.from_store }
  })
}

pub data Made {
  id: Int,
  from_sewer_id: Int,
  to_sewer_id: Int,
  design_id: Int,
  piece_ids: List<Int>,
  materials: AsText<List<Line>>,
  recorded_by: Int,
  recorded_at: Moment,
}

pub Made is Json
Made is Row

fn list_moves(user: User, paging: Paging) -> Page<Made> {
  db.page<Made>(access.moves(user), "id", paging.page())
}

fn move_work(by: Coordinator, edit tx: Tx, order: Order) -> Created<Made> {
  giver = outlook.load_sewer(edit tx, by.user, order.from_sewer_id)
  receiver = outlook.load_sewer(edit tx, by.user, order.to_sewer_id)
  catalog = designs.load(edit tx, by.user, [order.design_id])
  design =
    catalog.get(order.design_id) else fail error.not_found("There's no design {order.design_id}.")
  store = materials.load_store(edit tx, by.user)

  move = reassign.decide(giver, receiver, store, design, order.pieces) catch Refusal(refusal) {
    fail explain(refusal)
  }

  Created(make(edit tx, by, [move])[0])
}

fn explain(refusal: Refusal) -> error.Error {
  match refusal {
    :same_sewer => error.bad_request("Work has to move to another sewer.", code: "same_sewer")
    :too_few_pieces =>
      error.conflict("She doesn't have that many of those left to sew.", code: "too_few_pieces")
    :no_time =>
      error.conflict("The new sewer couldn't finish them before the parade.", code: "no_time")
    :short_of(material, by) =>
      error.conflict("That needs {by} more of material {material}.", code: "not_enough_material")
  }
}

// The moves have to have been decided in this transaction, and in this order.
pub fn make(edit tx: Tx, by: Coordinator, moves: [Move]) -> List<Made> {
  var made = List<Made>(), changes = List<Change>()
  for move in moves {
    saved = hand_over(edit tx, by, move)
    changes.append(changes_for(move, saved.id))
    made.push(saved)
  }

  _ = holdings.record(edit tx, by.user, changes)
  made
}

// Gives the pieces to the receiver, and saves the move.
fn hand_over(edit tx: Tx, by: Coordinator, move: Move) -> Made {
  // Sewers work up from their lowest number, so the highest are the least likely to be begun.
  piece_ids = tx.all<Int>("""
    select id from {access.pieces(by.user)}
    where sewer_id = {move.giver_id} and design_id = {move.design.id} and state = 'to_sew'
    order by id desc limit {move.pieces}
    """)
    .reversed()
  tx.must_change(
    "update {access.pieces(by.user)} set sewer_id = {move.receiver_id} where id = any({piece_ids})"
  )

  row.required(tx.execute_one<Made>("""
    insert into {access.moves(by.user)}
      (from_sewer_id, to_sewer_id, design_id, piece_ids, materials, recorded_by)
    values ({move.giver_id}, {move.receiver_id}, {move.design.id}, {piece_ids}::bigint[],
      {AsText(lines_of(move))}, {by.user.id})
    returning *
    """))
}

// In the books, what's carried is returned by one sewer and issued to the other.
fn changes_for(move: Move, move_id: Int) -> List<Change> {
  var changes = List<Change>()
  for material_id, carried in move.carried {
    if carried.from_giver > 0 {
      event: Event = :give_back(carried.from_giver)
      changes.push(Change { sewer_id: move.giver_id, material_id, event, move_id })
    }

    total = carried.from_giver + carried.from_store
    if total > 0 {
      changes.push(Change {
        sewer_id: move.receiver_id,
        material_id,
        event: :issue(total),
        move_id,
      })
    }
  }

  changes
}

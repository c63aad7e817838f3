// What sewers have earned. A payment here is the record of money that the workshop hands over.
import error
import json { Json }
import sql { Row }
import server/db { Page, Tx }
import server/http { Created }
import server/row
import server/verbs { Verbs }
import ./access { Coordinator, SewerOrCoordinator, User }
import ./api { Paging, Reais }
import ./pieces { Piece }
import ./sewers

pub fn add_routes(edit router: http.Router<Text>) {
  router.query("GET /sewers/:id/earnings", show_earnings)
  router.query("GET /sewers/:id/payments", list_payments)
  router.change("POST /sewers/:id/payments", pay)
}

data Earnings is Json, Row { owed: Reais, pieces_owed: Int, paid: Reais, pieces_paid: Int }

fn earnings(edit tx: Tx, user: User, sewer_id: Int) -> Earnings {
  sewers.check_exists(edit tx, user, sewer_id)
  row.required(tx.one<Earnings>("""
    select
      coalesce(sum(pay) filter (where state = 'accepted'), 0) as owed,
      count(*) filter (where state = 'accepted') as pieces_owed,
      coalesce(sum(pay) filter (where state = 'paid'), 0) as paid,
      count(*) filter (where state = 'paid') as pieces_paid
    from {access.pieces(user)} join {access.designs(user)} on design.id = piece.design_id
    where sewer_id = {sewer_id}
    """))
}

fn show_earnings(by: SewerOrCoordinator, edit tx: Tx, id: Int) -> Earnings {
  earnings(edit tx, by.user, id)
}

data Payment is Json, Row {
  id: Int,
  amount: Reais,
  pieces: Int,
  recorded_by: Int,
  recorded_at: Moment,
}

fn list_payments(by: SewerOrCoordinator, edit tx: Tx, id: Int, paging: Paging) -> Page<Payment> {
  sewers.check_exists(edit tx, by.user, id)
  tx.page<Payment>(access.payments(by.user).where("sewer_id = {id}"), "id", paging.page())
}

type HandedOver = Reais where it >= 0

// A null is refused, so that a client that has lost the amount doesn't pay whatever is owed.
data NewPayment { amount: HandedOver? = none }
NewPayment is Json { null_is_none = false }

// Pays for all of the sewer's accepted pieces that haven't been paid for. The body may be left out.
fn pay(
  by: Coordinator,
  edit tx: Tx,
  id: Int,
  body: http.Body,
  new: http.Later<NewPayment>,
) -> Created<Payment> {
  stated = if body.bytes.trim().is_empty() { none } else { new.read().amount }
  due = earnings(edit tx, by.user, id)
  if due.pieces_owed == 0 {
    fail error.conflict("Nothing is owed.", code: "nothing_owed")
  }

  if stated is some(amount) and amount != due.owed {
    fail error.conflict("She is owed {due.owed}.", code: "wrong_amount")
  }

  accepted = tx.all<Piece>(
    "select * from {access.pieces(by.user)} where sewer_id = {id} and state = 'accepted'"
  )
  pieces.advance(edit tx, by.user, accepted, :pay)
  payment = row.required(tx.execute_one<Payment>("""
    insert into {access.payments(by.user)} (sewer_id, amount, pieces, recorded_by)
    values ({id}, {due.owed}, {due.pieces_owed}, {by.user.id}) returning *
    """))
  tx.execute("""
    insert into {access.paid_pieces(by)} (piece_id, payment_id)
    select id, {payment.id} from unnest({accepted.map(piece => piece.id)}::bigint[]) as id
    """)
  Created(payment)
}

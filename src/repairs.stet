// Gives pieces that are out for repair to another sewer to mend. They stay their makers' pieces.
import error
import server/db { Tx }
import server/http
import server/verbs { Verbs }
import ./access { Checker }
import ./outlook
import ./pieces { Batch }
import ./sewers

pub fn add_routes(edit router: http.Router<Text>) {
  router.change("POST /sewers/:id/repairs", pass_on)
}

pub fn pass_on(by: Checker, edit tx: Tx, id: Int, batch: Batch) {
  sewers.check_exists(edit tx, by.user, id)
  named = pieces.find_all(edit tx, by.user, batch.piece_ids)
  if named.first_where(piece => piece.state is not :in_repair) is some(piece) {
    fail pieces.wrong_state(piece)
  }

  passed = named.filter(piece => piece.holder_id() != id)
  tx.execute("""
    update {access.pieces(by.user)} set mender_id = nullif({id}, sewer_id)
    where id = any({passed.map(piece => piece.id)})
    """)

  // Nobody is given someone else's work without the time for it. Failing undoes the update.
  if passed.any(piece => piece.sewer_id != id)
      and outlook.load_sewer(edit tx, by.user, id).free_minutes() < 0 {
    fail error.conflict("She has no time to mend them on top of her other work.", code: "no_time")
  }
}

// The checker's verdicts on pieces that have been handed in.
import error
import format { Flat }
import json { Json }
import sql { Row }
import server/db { Tx }
import server/http { Created }
import server/verbs { Verbs }
import ./access { Checker, User }
import ./pieces { NewPiece, Piece, PieceIds }
import ./progress { Step }

pub fn add_routes(edit router: http.Router<Text>) {
  router.change("POST /checks", check_pieces)
  router.query("GET /pieces/:id", show_piece)
}

table Verdict | step: Step {
  accept      | :accept
  repair      | :send_back
  scrap       | :scrap
}

Verdict is Json
Verdict is Row

type Note = Text where it.char_count() <= 500

data NewCheck is Json { piece_ids: PieceIds, verdict: Verdict, note: Note = "" }
data Checked is Json { replacement_ids: List<Int> }

fn check_pieces(by: Checker, edit tx: Tx, new: NewCheck) -> Created<Checked> {
  checked = pieces.find_all(edit tx, by.user, new.piece_ids)
  pieces.advance(edit tx, by.user, checked, new.verdict.step)
  tx.execute("""
    insert into {access.checks(by.user)} (piece_id, verdict, note, recorded_by)
    select id, {new.verdict}, {new.note}, {by.user.id} from unnest({new.piece_ids}::bigint[]) as id
    """)

  if new.verdict is not :scrap { return Created(Checked { replacement_ids: [] }) }

  // The parade still needs these pieces.
  again = checked.map(piece => NewPiece { design_id: piece.design_id, sewer_id: piece.sewer_id })
  Created(Checked { replacement_ids: pieces.add(edit tx, by.user, again) })
}

data Check is Json, Row { verdict: Verdict, note: Text, recorded_by: Int, recorded_at: Moment }
data Detail is Json { piece: Flat<Piece>, checks: List<Check> }

fn show_piece(user: User, edit tx: Tx, id: Int) -> Detail {
  piece = error.found(tx.find<Piece>(access.pieces(user), id))
  checks = tx.all<Check>("select * from {access.checks(user)} where piece_id = {id} order by id")
  Detail { piece: Flat(piece), checks }
}

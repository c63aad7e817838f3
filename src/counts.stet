// What the storekeeper finds at a sewer's home.
import json { Json }
import server/db { Tx }
import server/http { Created }
import server/verbs { Verbs }
import ./access { Storekeeper }
import ./api { Items }
import ./holdings { Balance, Lines }
import ./pieces { AnyPieceIds }

pub fn add_routes(edit router: http.Router<Text>) {
  router.change("POST /sewers/:id/counts", count)
}

// The materials include what's in the pieces that she has begun or finished, and not handed in.
// Those that are marked finished count as begun, whether or not they're named.
data Count is Json { materials: Lines, begun_piece_ids: AnyPieceIds = [] }

fn count(by: Storekeeper, edit tx: Tx, id: Int, new: Count) -> Created<Items<Balance>> {
  named = pieces.find_by_maker(edit tx, by.user, id, new.begun_piece_ids)
  if named.first_where(piece => piece.state is not :to_sew | :finished) is some(piece) {
    fail pieces.wrong_state(piece)
  }

  begun = named.filter(piece => piece.state is :to_sew) + pieces.find_finished(edit tx, by.user, id)
  usage = pieces.usage_of(edit tx, by.user, begun)
  waste = Map.of(usage, line => (line.material_id, line.allowed))
  holdings.record_lines(edit tx, by, id, new.materials, line => {
    :count(line.quantity, waste.get(line.material_id) else 0)
  })
}

// The sewers and the store, as a plan changes them.
import /src/reassign { Move }
import /src/workload { Sewer, Stock }

// The sewers are listed by id.
pub data Workshop { sewers: Map<Int, Sewer>, store: Stock }

pub fn Workshop.carry_out(edit self, move: Move) {
  @sewers[move.giver_id].add_pieces(move.design, -move.pieces)
  @sewers[move.receiver_id].add_pieces(move.design, move.pieces)
  for material, carried in move.carried {
    @sewers[move.giver_id].held.add(material, -carried.from_giver)
    @store.add(material, -carried.from_store)
    @sewers[move.receiver_id].receive(material, carried.from_giver + carried.from_store)
  }
}

// The workshop once the store has sent these, by sewer.
pub fn Workshop.after_issuing(self, issues: Map<Int, Stock>) -> Workshop {
  var after = copy self
  for id, sent in issues {
    edit sewer = after.sewers[id]
    for material, amount in sent.amounts {
      after.store.add(material, -amount)
      sewer.receive(material, amount)
    }
  }

  after
}

// By how much each sewer is overloaded. It leaves out those who aren't.
pub fn Workshop.minutes_over(self) -> Map<Int, Int> {
  var over = Map<Int, Int>()
  for id, sewer in @sewers {
    if sewer.free_minutes() < 0 { over[id] = -sewer.free_minutes() }
  }

  over
}

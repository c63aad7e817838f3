// Decides whether work may move from one sewer to another, and which materials go with it.
import ./ledger { Amount }
import ./workload {
  Design, Positive, Sewer, Stock, agree_on, exact_minutes, exact_need, exact_pieces,
}

pub data Carried { from_giver: Amount, from_store: Amount }

// Only `decide` makes one.
pub type Move {
  pub readonly giver_id: Int,
  pub readonly receiver_id: Int,
  pub readonly design: Design,
  pub readonly pieces: Positive,
  // It has each of the design's materials, by id.
  pub readonly carried: Map<Int, Carried>,
}

pub type Refusal = same_sewer | too_few_pieces | no_time | short_of(material: Int, by: Int)

// What a move or a recall has to leave with her. While her first job waits for a material she can
// get on with another, so she keeps enough for either.
pub fn usable_in_time(sewer: Sewer) -> Stock {
  claim every material: Int {
    result.of(material)
      == max(exact_need(sewer.has_time_for(), material), exact_need(sewer.can_finish(), material))
  }

  workload.larger_of(workload.needs_of(sewer.has_time_for()), workload.needs_of(sewer.can_finish()))
}

// What the giver can spare once these pieces are off her list.
pub fn freed_stock(giver: Sewer, design: Design, pieces: Positive) -> Stock {
  claim every material: Int { result.of(material) <= giver.held.of(material) }
  claim every material: Int {
    after = relieved(giver, design, pieces)
    keeps =
      max(exact_need(after.has_time_for(), material), exact_need(after.can_finish(), material))
    result.of(material) == max(giver.held.of(material) - keeps, 0)
  }

  giver.held.beyond(usable_in_time(relieved(giver, design, pieces)))
}

// The giver, without these pieces.
pub fn relieved(giver: Sewer, design: Design, pieces: Positive) -> Sewer {
  claim identical(result, Sewer { ..giver, jobs: result.jobs })
  claim every id: Int {
    exact_pieces(result.jobs, id)
      == exact_pieces(giver.jobs, id) - (if id == design.id { pieces } else { 0 })
  }

  var after = copy giver
  after.add_pieces(design, -pieces)
  after
}

// What the receiver lacks of a material, for these pieces on top of her own.
spec fn shortfall(receiver: Sewer, design: Design, pieces: Int, material: Int) -> Int {
  needed = exact_need(receiver.jobs, material) + pieces * (design.takes.get(material) else 0)
  max(needed + receiver.overdrawn.of(material) - receiver.held.of(material), 0)
}

// The receiver's own spare material counts first, then the giver's, and then the store's.
pub fn decide(
  giver: Sewer,
  receiver: Sewer,
  store: Stock,
  design: Design,
  pieces: Positive,
) -> Move {
  claim if succeeds {
    result.giver_id == giver.id
      and result.receiver_id == receiver.id
      and giver.id != receiver.id
      and identical(result.design, design)
      and result.pieces == pieces
  }

  // She has the time for these pieces on top of her own work and repairs.
  claim if succeeds {
    receiver.repair_minutes + exact_minutes(receiver.jobs) + pieces * design.minutes
      <= receiver.minutes_left
  }

  // She'll have enough of every material for them, without taking from her own work, finished or
  // not.
  claim if succeeds {
    every material, each_takes in design.takes {
      result.carried.get(material) is some(carried)
        and receiver.held.of(material) + carried.from_giver + carried.from_store
          >= receiver.overdrawn.of(material)
            + exact_need(receiver.jobs, material)
            + pieces * each_takes
    }
  }

  // Nothing is promised that isn't there.
  claim if succeeds {
    every material, carried in result.carried {
      carried.from_giver <= giver.held.of(material) and carried.from_store <= store.of(material)
    }
  }

  // A move is made unless one of these stands in its way, and a refusal names the first that does.
  claim if giver.id == receiver.id {
    fails :same_sewer
  } else if exact_pieces(giver.jobs, design.id) < pieces {
    fails :too_few_pieces
  } else if receiver.repair_minutes + exact_minutes(receiver.jobs) + pieces * design.minutes
      > receiver.minutes_left {
    fails :no_time
  } else if every material, _ in design.takes {
    shortfall(receiver, design, pieces, material)
      <= freed_stock(giver, design, pieces).of(material) + store.of(material)
  } {
    succeeds
  } else {
    fails :short_of(_, _)
  }

  claim if fails :short_of(material, missing) {
    design.takes.has(material)
      and missing > 0
      and missing + freed_stock(giver, design, pieces).of(material) + store.of(material)
        == shortfall(receiver, design, pieces, material)
  }

  // Just what she lacks is carried, and the store gives only what the giver can't spare.
  claim if succeeds {
    every material, carried in result.carried {
      lacking = shortfall(receiver, design, pieces, material)
      design.takes.has(material)
        and carried.from_giver + carried.from_store == lacking
        and carried.from_giver == min(lacking, freed_stock(giver, design, pieces).of(material))
    }
  }

  // The giver keeps the materials for the work that she still has time for.
  claim if succeeds {
    every material, carried in result.carried {
      carried.from_giver == 0
        or giver.held.of(material) - carried.from_giver
          >= exact_need(relieved(giver, design, pieces).has_time_for(), material)
    }
  }

  // She isn't left short for the remaining pieces that she could finish with what she holds.
  claim if succeeds {
    every material, carried in result.carried {
      giver.held.of(material) - carried.from_giver
        >= exact_need(relieved(giver, design, pieces).can_finish(), material)
    }
  }

  // If she has time for all that's left to her, the move takes nothing that any of it needs.
  claim if succeeds
      and agree_on(giver.jobs, design)
      and giver.repair_minutes + exact_minutes(giver.jobs) - pieces * design.minutes
        <= giver.minutes_left {
    every material, carried in result.carried {
      carried.from_giver == 0
        or giver.held.of(material) - carried.from_giver
          >= exact_need(giver.jobs, material) - pieces * design.takes_of(material)
    }
  }

  if giver.id == receiver.id { fail Refusal.same_sewer }
  if giver.pieces_of(design) < pieces { fail Refusal.too_few_pieces }
  if receiver.free_minutes() < pieces * design.minutes { fail Refusal.no_time }

  freed = freed_stock(giver, design, pieces)
  var carried = Map<Int, Carried>()
  for material, each_takes in design.takes {
    needed = workload.need_of(receiver.jobs, material) + pieces * each_takes
    lacking = max(needed + receiver.overdrawn.of(material) - receiver.held.of(material), 0)
    from_giver = min(lacking, freed.of(material))
    from_store = lacking - from_giver
    if from_store > store.of(material) {
      fail Refusal.short_of(material, from_store - store.of(material))
    }

    carried[material] = Carried { from_giver, from_store }
  }

  Move { giver_id: giver.id, receiver_id: receiver.id, design, pieces, carried }
}

// Proposes how to get the most done before the parade. It's greedy, so a better plan may exist, but
// each of its moves is one that `reassign.decide` has allowed.
import ./reassign { Move }
import ./workload { Design, Job, Positive, Sewer, Stock, exact_minutes, exact_need }

// The sewers are listed by id.
pub data Workshop { sewers: Map<Int, Sewer>, store: Stock }

// Each part counts on those above it having been carried out. The Maps are by sewer.
pub data Plan {
  moves: List<Move>,
  top_ups: Map<Int, Stock>,
  // Material that the store is short of, and that a sewer has no use for before the parade.
  recalls: Map<Int, Stock>,
  // What all the unsewn pieces need, beyond all that the store and the sewers have.
  to_buy: Stock,
  minutes_over: Map<Int, Int>,
}

pub fn plan(take workshop: Workshop) -> Plan {
  moves = workshop.rebalance()
  top_ups = workshop.top_up()

  var recalls = Map<Int, Stock>()
  workshop.recall(edit recalls, sewer => workload.needs_of(sewer.jobs))
  workshop.recall(edit recalls, reassign.usable_in_time)

  var minutes_over = Map<Int, Int>()
  for id, sewer in workshop.sewers {
    if sewer.free_minutes() < 0 { minutes_over[id] = -sewer.free_minutes() }
  }

  Plan { moves, top_ups, recalls, to_buy: workshop.to_buy(), minutes_over }
}

// ## Moves

// Makes the moves, and returns them.
pub fn Workshop.rebalance(edit self) -> List<Move> {
  var draft = Draft(self)
  draft.go_round()
  self = draft.workshop
  draft.moves
}

// The moves so far, and the workshop as they leave it.
type Draft { workshop: Workshop, held_at_first: Map<Int, Stock>, moves: List<Move> = [] }

fn Draft.new(take workshop: Workshop) -> Draft {
  held_at_first = Map.of(workshop.sewers.values(), sewer => (sewer.id, sewer.held))
  Draft { workshop, held_at_first }
}

// Handing over a long piece can leave a sewer with time for someone else's short ones, so this goes
// round until nothing moves. No move overloads its receiver, so no piece moves twice.
fn Draft.go_round(edit self) {
  loop {
    before = @moves.size
    for giver in @workshop.by_free_time() {
      if @workshop.sewers[giver].free_minutes() < 0 { @relieve(giver) }
    }

    if @moves.size == before { return }
  }
}

// Offers each piece that she has no time for to the others, starting with whoever has most time.
fn Draft.relieve(edit self, giver: Int) {
  for kept in @workshop.sewers[giver].has_time_for() {
    var extra = @workshop.sewers[giver].pieces_of(kept.design) - kept.pieces
    if extra == 0 { continue }

    var freed_by_one = @freed_stock(giver, kept.design, 1) else continue
    for receiver in @workshop.by_free_time().reversed() {
      if @workshop.most_movable(kept.design, freed_by_one, receiver) <= 0 { continue }

      move = @largest_move(giver, receiver, kept.design, extra)
      @workshop.carry_out(move)
      @moves.push(move)
      extra -= move.pieces
      if extra == 0 { break }

      freed_by_one = @freed_stock(giver, kept.design, 1) else break
    }
  }
}

// The receiver has to be able to take one piece. What the giver can spare depends on how many leave
// her, so this tries all that there's time for, and then halves the range.
fn Draft.largest_move(self, giver: Int, receiver: Int, design: Design, extra: Int) -> Move {
  var low = 1, high = min(extra, @workshop.sewers[receiver].free_minutes() / design.minutes)
  var pieces = high
  while low < high {
    if @freed_stock(giver, design, pieces) is some(freed)
        and @workshop.most_movable(design, freed, receiver) >= pieces {
      low = pieces
    } else {
      high = pieces - 1
    }

    pieces = (low + high).ceil_div(2)
  }

  Workshop { sewers, store } = @workshop
  reassign.decide(sewers[giver], sewers[receiver], store, design, low) catch _ {
    panic("most_movable allows only what decide does")
  }
}

// What she can spare once these pieces have gone. It's none if they have to stay, because she would
// then need what the earlier moves took from her.
fn Draft.freed_stock(self, giver: Int, design: Design, pieces: Positive) -> Stock? {
  sewer = @workshop.sewers[giver]
  if not reassign.misses_nothing(sewer, @held_at_first[giver], design, pieces) { return none }

  reassign.freed_stock(sewer, design, pieces)
}

// The most overloaded comes first.
fn Workshop.by_free_time(self) -> List<Int> {
  @sewers.map((id, sewer) => (sewer.free_minutes(), id)).sorted().map(((_, id)) => id)
}

// `spare` is the giver's. The result is 0 or less if the receiver can take none.
fn Workshop.most_movable(self, design: Design, spare: Stock, receiver_id: Int) -> Int {
  receiver = @sewers[receiver_id]
  var pieces = receiver.free_minutes() / design.minutes
  for material, each_takes in design.takes {
    at_hand = receiver.held.of(material) + spare.of(material) + @store.of(material)
    spoken_for = receiver.overdrawn.of(material) + workload.need_of(receiver.jobs, material)
    pieces = min(pieces, (at_hand - spoken_for) / each_takes)
  }

  pieces
}

fn Workshop.carry_out(edit self, move: Move) {
  @sewers[move.giver_id].add_pieces(move.design, -move.pieces)
  @sewers[move.receiver_id].add_pieces(move.design, move.pieces)
  for material, carried in move.carried {
    @sewers[move.giver_id].held.add(material, -carried.from_giver)
    @store.add(material, -carried.from_store)

    edit receiver = @sewers[move.receiver_id]
    set_aside = receiver.overdrawn.of(material)
    receiver.overdrawn.add(material, -set_aside)
    receiver.held.add(material, carried.from_giver + carried.from_store - set_aside)
  }
}

// ## Materials

// What she could finish if she had all of the store as well.
fn could_finish(sewer: Sewer, store: Stock) -> List<Job> {
  claim workload.is_all_that_fits(
    result,
    sewer.jobs,
    max(sewer.minutes_left - sewer.repair_minutes, 0),
    store.plus(sewer.held),
  )

  workload.feasible(sewer.jobs, sewer.sewing_minutes(), store.plus(sewer.held))
}

// Sends only what completes whole pieces that there's time for, so that scarce material doesn't sit
// at one home waiting for the rest.
fn top_up_for(sewer: Sewer, store: Stock) -> Stock {
  claim every material: Int { result.of(material) <= store.of(material) }
  claim every material: Int {
    result.of(material)
      == max(exact_need(could_finish(sewer, store), material) - sewer.held.of(material), 0)
  }

  // Nobody who has the time is left short while the store has all that she lacks.
  claim if sewer.repair_minutes + exact_minutes(sewer.jobs) <= sewer.minutes_left
      and every material: Int {
        exact_need(sewer.jobs, material) <= sewer.held.of(material) + store.of(material)
      } {
    every material: Int {
      result.of(material) == max(exact_need(sewer.jobs, material) - sewer.held.of(material), 0)
    }
  }

  target = could_finish(sewer, store)
  proof workload.enough_is_no_limit(
    target,
    sewer.jobs,
    sewer.sewing_minutes(),
    store.plus(sewer.held),
  )
  workload.needs_of(target).beyond(sewer.held)
}

fn Workshop.top_up(edit self) -> Map<Int, Stock> {
  var top_ups = Map<Int, Stock>()
  for id in @sewers.keys() {
    edit sewer = @sewers[id]
    for material, amount in top_up_for(sewer, @store).amounts {
      @store.add(material, -amount)
      sewer.held.add(material, amount)
      top_ups.get_or_insert(id, Stock {}).add(material, amount)
    }
  }

  top_ups
}

// Where sewers lack more of what they want than the store has, calls it back from those who hold
// more than they want.
fn Workshop.recall(edit self, edit recalls: Map<Int, Stock>, wants: fn(Sewer) -> Stock) {
  var lacking = Stock {}
  for _, sewer in @sewers { lacking.add_all(wants(sewer).beyond(sewer.held)) }

  var short = lacking.beyond(@store)
  for id in @sewers.keys() {
    edit sewer = @sewers[id]
    for material, spare in sewer.held.beyond(wants(sewer)).amounts {
      amount = min(spare, short.of(material))
      if amount == 0 { continue }

      short.add(material, -amount)
      sewer.held.add(material, -amount)
      @store.add(material, amount)
      recalls.get_or_insert(id, Stock {}).add(material, amount)
    }
  }
}

fn Workshop.to_buy(self) -> Stock {
  claim every material: Int {
    needed = @sewers.values().sum(sewer => exact_need(sewer.jobs, material))
    held = @sewers.values().sum(sewer => sewer.held.of(material))
    result.of(material) == max(needed - held - @store.of(material), 0)
  }

  var needed = Stock {}, owned = copy @store
  sewers = @sewers.values()
  for at, sewer in sewers {
    invariant every material: Int {
      needed.of(material) == sewers[..at].sum(done => exact_need(done.jobs, material))
        and owned.of(material)
          == @store.of(material) + sewers[..at].sum(done => done.held.of(material))
    }

    needed.add_all(workload.needs_of(sewer.jobs))
    owned.add_all(sewer.held)
  }

  needed.beyond(owned)
}

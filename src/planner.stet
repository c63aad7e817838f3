// Proposes how to get the most done before the parade. It's greedy, so a better plan may exist, but
// each of its moves is one that `reassign.decide` has allowed.
import ./reassign { Move }
import ./workload { Design, Job, Positive, Sewer, Stock, exact_minutes, exact_need }

// The sewers are listed by id.
pub data Workshop { sewers: Map<Int, Sewer>, store: Stock }

// The other parts count on the moves having been made, and the recalls on the top-ups too. The Maps
// are by sewer.
pub data Plan {
  moves: List<Move>,
  top_ups: Map<Int, Stock>,
  // Material that the store is short of, and that a sewer has no use for before the parade.
  recalls: Map<Int, Stock>,
  // What all the unsewn pieces need, beyond all that the store and the sewers have.
  to_buy: Stock,
  minutes_over: Map<Int, Int>,
}

pub fn plan(take workshop: Workshop) -> Plan {
  moves = workshop.rebalance()
  top_ups = find_top_ups(workshop)
  Plan {
    moves,
    top_ups,
    recalls: find_recalls(workshop, top_ups),
    to_buy: workshop.to_buy(),
    minutes_over: workshop.minutes_over(),
  }
}

// ## Moves

// Makes the moves, and returns them. A move can take material that a top-up would have put to
// better use. If that leaves less to be finished than no moves would, this starts again with care.
pub fn Workshop.rebalance(edit self) -> List<Move> {
  var draft = Draft(self)
  draft.go_round((_, _) => true)
  if loses_work(self, draft.workshop) { draft = careful_draft(self, @affordable_trials()) }

  self = draft.workshop
  draft.moves
}

fn loses_work(before: Workshop, after: Workshop) -> Bool {
  after.finishable_minutes() < before.finishable_minutes()
}

// The minutes of sewing that the outlooks would say can be finished, after the top-ups.
fn Workshop.finishable_minutes(self) -> Int {
  topped_up = @after_issuing(find_top_ups(self))
  topped_up.sewers.map((_, sewer) => workload.minutes_for(sewer.can_finish())).sum()
}

data OutOfTrials {}

// Tries each move on a copy, and leaves out those after which less can be finished. A large
// workshop has too many to try them all in one request.
fn careful_draft(workshop: Workshop, trials: Int) -> Draft {
  var draft = Draft(workshop), trials_left = trials
  draft.go_round((before, move) => {
    if trials_left == 0 { fail OutOfTrials {} }
    trials_left -= 1

    var after = copy before
    after.carry_out(move)
    not loses_work(before, after)
  }) catch OutOfTrials(_) {
    draft.add_uncontested_moves()
  }

  draft
}

// A trial goes through each material of each sewer's designs, and of the store. This many of those
// steps take about a quarter of a second.
const max_trial_steps = 2_000_000

fn Workshop.affordable_trials(self) -> Int {
  steps = @sewers.values().sum(sewer => {
    @store.amounts.size + sewer.jobs.sum(job => job.design.takes.size)
  })

  max_trial_steps / steps
}

// The moves so far, and the workshop as they leave it.
type Draft { workshop: Workshop, held_at_first: Map<Int, Stock>, moves: List<Move> = [] }

fn Draft.new(take workshop: Workshop) -> Draft {
  held_at_first = Map.of(workshop.sewers.values(), sewer => (sewer.id, sewer.held))
  Draft { workshop, held_at_first }
}

fn Draft.add(edit self, take move: Move) {
  @workshop.carry_out(move)
  @moves.push(move)
}

// Adds the moves that would still be possible if the top-ups went out first. Those seldom do harm,
// so one trial does for them all.
fn Draft.add_uncontested_moves(edit self) {
  var topped_up = Draft(@workshop.after_issuing(find_top_ups(@workshop))), trial = copy self
  topped_up.go_round((_, _) => true)
  for found in topped_up.moves {
    move = trial.offer(found.giver_id, found.receiver_id, found.design, found.pieces) else continue
    trial.add(move)
  }

  if not loses_work(@workshop, trial.workshop) { self = trial }
}

// Handing over a long piece can leave a sewer with time for someone else's short ones, so this goes
// round until nothing moves. No move overloads its receiver, so no piece moves twice.
fn Draft.go_round<E>(edit self, allows: fn(Workshop, Move) -> Bool fails E) {
  loop {
    before = @moves.size
    for giver in @workshop.by_free_time() {
      if @workshop.sewers[giver].free_minutes() < 0 { @relieve(giver, allows) }
    }

    if @moves.size == before { return }
  }
}

// Offers each piece that she has no time for to the others, starting with whoever has most time.
fn Draft.relieve<E>(edit self, giver: Int, allows: fn(Workshop, Move) -> Bool fails E) {
  for kept in @workshop.sewers[giver].has_time_for() {
    var extra = @workshop.sewers[giver].pieces_of(kept.design) - kept.pieces
    if extra == 0 { continue }

    var freed_by_one = @freed_by_one(giver, kept.design) else continue
    for receiver in @workshop.by_free_time().reversed() {
      if not @workshop.can_take_one(receiver, kept.design, freed_by_one) { continue }

      move = @largest_move(giver, receiver, kept.design, extra, allows) else continue
      extra -= move.pieces
      @add(move)
      if extra == 0 { break }

      freed_by_one = @freed_by_one(giver, kept.design) else break
    }
  }
}

// What the giver can spare depends on how many leave her, so this tries all that there's time for,
// and then halves the range.
fn Draft.largest_move<E>(
  self,
  giver: Int,
  receiver: Int,
  design: Design,
  extra: Int,
  allows: fn(Workshop, Move) -> Bool fails E,
) -> Move? {
  var low = 1, high = min(extra, @workshop.sewers[receiver].free_minutes() / design.minutes)
  var pieces = high, largest: Move? = none
  while low < high {
    if @offer(giver, receiver, design, pieces) is some(move) and allows(@workshop, move) {
      largest = move
      low = pieces
    } else {
      high = pieces - 1
    }

    pieces = (low + high).ceil_div(2)
  }

  if largest is not none { return largest }

  one = try @offer(giver, receiver, design, 1)
  if allows(@workshop, one) { one } else { none }
}

// The move that would be made by hand, unless the giver would then need what earlier moves took.
fn Draft.offer(self, giver: Int, receiver: Int, design: Design, pieces: Positive) -> Move? {
  Workshop { sewers, store } = @workshop
  if not reassign.misses_nothing(sewers[giver], @held_at_first[giver], design, pieces) {
    return none
  }

  reassign.decide(sewers[giver], sewers[receiver], store, design, pieces) catch _ { return none }
}

// What the giver can spare once one piece has gone, or none if it has to stay.
fn Draft.freed_by_one(self, giver: Int, design: Design) -> Stock? {
  sewer = @workshop.sewers[giver]
  if not reassign.misses_nothing(sewer, @held_at_first[giver], design, 1) { return none }

  reassign.freed_stock(sewer, design, 1)
}

// The most overloaded comes first.
fn Workshop.by_free_time(self) -> List<Int> {
  @sewers.map((id, sewer) => (sewer.free_minutes(), id)).sorted().map(((_, id)) => id)
}

// It's much quicker than an offer. `spare` is the giver's.
fn Workshop.can_take_one(self, receiver_id: Int, design: Design, spare: Stock) -> Bool {
  receiver = @sewers[receiver_id]
  receiver.free_minutes() >= design.minutes and design.takes.all((material, each_takes) => {
    at_hand = receiver.held.of(material) + spare.of(material) + @store.of(material)
    spoken_for = receiver.overdrawn.of(material) + workload.need_of(receiver.jobs, material)
    at_hand - spoken_for >= each_takes
  })
}

fn Workshop.carry_out(edit self, move: Move) {
  @sewers[move.giver_id].add_pieces(move.design, -move.pieces)
  @sewers[move.receiver_id].add_pieces(move.design, move.pieces)
  for material, carried in move.carried {
    @sewers[move.giver_id].held.add(material, -carried.from_giver)
    @store.add(material, -carried.from_store)
    @sewers[move.receiver_id].receive(material, carried.from_giver + carried.from_store)
  }
}

// The workshop once the store has sent these, by sewer.
fn Workshop.after_issuing(self, issues: Map<Int, Stock>) -> Workshop {
  var after = copy self
  for id, sent in issues {
    edit sewer = after.sewers[id]
    for material, amount in sent.amounts {
      after.store.add(material, -amount)
      sewer.receive(material, amount)
    }
  }

  after
}

// By how much each sewer is overloaded. It leaves out those who aren't.
fn Workshop.minutes_over(self) -> Map<Int, Int> {
  var over = Map<Int, Int>()
  for id, sewer in @sewers {
    if sewer.free_minutes() < 0 { over[id] = -sewer.free_minutes() }
  }

  over
}

// ## Materials

// What she could finish if she had all of this as well.
fn could_finish(sewer: Sewer, more: Stock) -> List<Job> {
  claim workload.is_all_that_fits(
    result,
    sewer.jobs,
    max(sewer.minutes_left - sewer.repair_minutes, 0),
    more.plus(sewer.held),
  )

  workload.feasible(sewer.jobs, sewer.sewing_minutes(), more.plus(sewer.held))
}

// Sends only what completes whole pieces that there's time for, so that scarce material doesn't sit
// at one home waiting for the rest.
fn top_up_for(sewer: Sewer, store: Stock) -> Stock {
  claim every material: Int { result.of(material) <= store.of(material) }
  claim every material: Int {
    result.of(material)
      == max(exact_need(could_finish(sewer, store), material) - sewer.held.of(material), 0)
  }

  // Nobody who has the time is left short while the store has all that she lacks.
  claim if sewer.repair_minutes + exact_minutes(sewer.jobs) <= sewer.minutes_left
      and every material: Int {
        exact_need(sewer.jobs, material) <= sewer.held.of(material) + store.of(material)
      } {
    every material: Int {
      result.of(material) == max(exact_need(sewer.jobs, material) - sewer.held.of(material), 0)
    }
  }

  target = could_finish(sewer, store)
  proof workload.enough_is_no_limit(
    target,
    sewer.jobs,
    sewer.sewing_minutes(),
    store.plus(sewer.held),
  )
  workload.needs_of(target).beyond(sewer.held)
}

// Shares the store out among the sewers, in order of their ids.
fn find_top_ups(workshop: Workshop) -> Map<Int, Stock> {
  var top_ups = Map<Int, Stock>(), store = copy workshop.store
  for id, sewer in workshop.sewers {
    top_up = top_up_for(sewer, store)
    for material, amount in top_up.amounts { store.add(material, -amount) }

    if not top_up.amounts.is_empty() { top_ups[id] = top_up }
  }

  top_ups
}

// A sewer who has had her top-up. `set_aside` is the part of it that her finished pieces took,
// which is left for the next plan to make up.
data ToppedUp { sewer: Sewer, set_aside: Stock }

// What a recall has to leave with her, for now and for when that has been made up.
fn ToppedUp.keeps(self) -> Stock {
  once_made_up = workload.needs_of(could_finish(@sewer, @set_aside))
  workload.larger_of(reassign.usable_in_time(@sewer), once_made_up)
}

// What to call back once these top-ups have been issued. Material that none of a sewer's pieces
// needs goes first, and then what she can't use in time.
fn find_recalls(workshop: Workshop, top_ups: Map<Int, Stock>) -> Map<Int, Stock> {
  Workshop { sewers, store } = workshop.after_issuing(top_ups)
  homes = sewers.map((id, sewer) => {
    ToppedUp { sewer, set_aside: workshop.sewers[id].overdrawn.beyond(sewer.overdrawn) }
  })

  var recalls = Recalls { homes, store }
  recalls.call_back(home => workload.needs_of(home.sewer.jobs))
  recalls.call_back(home => home.keeps())
  recalls.by_sewer
}

// The recalls so far, and the homes and the store as they leave them.
data Recalls { homes: List<ToppedUp>, store: Stock, by_sewer: Map<Int, Stock> = Map() }

// Where sewers lack more of what they want than the store has, calls it back from those who hold
// more than they want.
fn Recalls.call_back(edit self, wants: fn(ToppedUp) -> Stock) {
  var lacking = Stock {}
  for home in @homes {
    lacking.add_all(wants(home).beyond(home.sewer.held).beyond(home.set_aside))
  }

  var short = lacking.beyond(@store)
  for edit home in @homes {
    for material, spare in home.sewer.held.beyond(wants(home)).amounts {
      amount = min(spare, short.of(material))
      if amount == 0 { continue }

      short.add(material, -amount)
      home.sewer.held.add(material, -amount)
      @store.add(material, amount)
      @by_sewer.get_or_insert(home.sewer.id, Stock {}).add(material, amount)
    }
  }
}

fn Workshop.to_buy(self) -> Stock {
  claim every material: Int {
    needed = @sewers.values().sum(sewer => exact_need(sewer.jobs, material))
    held = @sewers.values().sum(sewer => sewer.held.of(material))
    result.of(material) == max(needed - held - @store.of(material), 0)
  }

  var needed = Stock {}, owned = copy @store
  sewers = @sewers.values()
  for at, sewer in sewers {
    invariant every material: Int {
      needed.of(material) == sewers[..at].sum(done => exact_need(done.jobs, material))
        and owned.of(material)
          == @store.of(material) + sewers[..at].sum(done => done.held.of(material))
    }

    needed.add_all(workload.needs_of(sewer.jobs))
    owned.add_all(sewer.held)
  }

  needed.beyond(owned)
}

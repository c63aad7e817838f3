// Searches for moves that relieve the overloaded sewers. It's greedy, so better ones may exist, but
// each is one that `reassign.decide` has allowed.
import /src/reassign { Move }
import /src/workload { Design, Positive, Stock }
import ./supplies
import ./workshop { Workshop }

// Makes the moves, and returns them. A move can take material that a top-up would have put to
// better use. If that leaves less to be finished than no moves would, this starts again with care.
pub fn rebalance(edit workshop: Workshop) -> List<Move> {
  var draft = Draft(workshop)
  draft.go_round((_, _) => true)
  if loses_work(workshop, draft.workshop) {
    draft = careful_draft(workshop, affordable_trials(workshop))
  }

  workshop = draft.workshop
  draft.moves
}

fn loses_work(before: Workshop, after: Workshop) -> Bool {
  finishable_minutes(after) < finishable_minutes(before)
}

// The minutes of sewing that the outlooks would say can be finished, after the top-ups.
fn finishable_minutes(workshop: Workshop) -> Int {
  topped_up = workshop.after_issuing(supplies.find_top_ups(workshop))
  topped_up.sewers.map((_, sewer) => workload.minutes_for(sewer.can_finish())).sum()
}

data OutOfTrials {}

// Tries each move on a copy, and leaves out those after which less can be finished. A large
// workshop has too many to try them all in one request.
fn careful_draft(workshop: Workshop, trials: Int) -> Draft {
  var draft = Draft(workshop), trials_left = trials
  draft.go_round((before, move) => {
    if trials_left == 0 { fail OutOfTrials {} }
    trials_left -= 1

    var after = copy before
    after.carry_out(move)
    not loses_work(before, after)
  }) catch OutOfTrials(_) {
    draft.add_uncontested_moves()
  }

  draft
}

// A trial goes through each material of each sewer's designs, and of the store. This many of those
// steps take about a quarter of a second.
const max_trial_steps = 2_000_000

fn affordable_trials(workshop: Workshop) -> Int {
  steps = workshop.sewers.values().sum(sewer => {
    workshop.store.amounts.size + sewer.jobs.sum(job => job.design.takes.size)
  })

  max_trial_steps / steps
}

// The moves so far, and the workshop as they leave it.
type Draft { workshop: Workshop, held_at_first: Map<Int, Stock>, moves: List<Move> = [] }

fn Draft.new(take workshop: Workshop) -> Draft {
  held_at_first = Map.of(workshop.sewers.values(), sewer => (sewer.id, sewer.held))
  Draft { workshop, held_at_first }
}

fn Draft.add(edit self, take move: Move) {
  @workshop.carry_out(move)
  @moves.push(move)
}

// Adds the moves that would still be possible if the top-ups went out first. Those seldom do harm,
// so one trial does for them all.
fn Draft.add_uncontested_moves(edit self) {
  var topped_up = Draft(@workshop.after_issuing(supplies.find_top_ups(@workshop)))
  var trial = copy self
  topped_up.go_round((_, _) => true)
  for found in topped_up.moves {
    move = trial.offer(found.giver_id, found.receiver_id, found.design, found.pieces) else continue
    trial.add(move)
  }

  if not loses_work(@workshop, trial.workshop) { self = trial }
}

// Handing over a long piece can leave a sewer with time for someone else's short ones, so this goes
// round until nothing moves. No move overloads its receiver, so no piece moves twice.
fn Draft.go_round<E>(edit self, allows: fn(Workshop, Move) -> Bool fails E) {
  loop {
    before = @moves.size
    for giver in by_free_time(@workshop) {
      if @workshop.sewers[giver].free_minutes() < 0 { @relieve(giver, allows) }
    }

    if @moves.size == before { return }
  }
}

// Offers each piece that she has no time for to the others, starting with whoever has most time.
fn Draft.relieve<E>(edit self, giver: Int, allows: fn(Workshop, Move) -> Bool fails E) {
  for kept in @workshop.sewers[giver].has_time_for() {
    var extra = @workshop.sewers[giver].pieces_of(kept.design) - kept.pieces
    if extra == 0 { continue }

    var freed_by_one = @freed_by_one(giver, kept.design) else continue
    for receiver in by_free_time(@workshop).reversed() {
      if not can_take_one(@workshop, receiver, kept.design, freed_by_one) { continue }

      move = @largest_move(giver, receiver, kept.design, extra, allows) else continue
      extra -= move.pieces
      @add(move)
      if extra == 0 { break }

      freed_by_one = @freed_by_one(giver, kept.design) else break
    }
  }
}

// What the giver can spare depends on how many leave her, so this tries all that there's time for,
// and then halves the range.
fn Draft.largest_move<E>(
  self,
  giver: Int,
  receiver: Int,
  design: Design,
  extra: Int,
  allows: fn(Workshop, Move) -> Bool fails E,
) -> Move? {
  var low = 1, high = min(extra, @workshop.sewers[receiver].free_minutes() / design.minutes)
  var pieces = high, largest: Move? = none
  while low < high {
    if @offer(giver, receiver, design, pieces) is some(move) and allows(@workshop, move) {
      largest = move
      low = pieces
    } else {
      high = pieces - 1
    }

    pieces = (low + high).ceil_div(2)
  }

  if largest is not none { return largest }

  one = try @offer(giver, receiver, design, 1)
  if allows(@workshop, one) { one } else { none }
}

// The move that would be made by hand, unless the giver would then need what earlier moves took.
fn Draft.offer(self, giver: Int, receiver: Int, design: Design, pieces: Positive) -> Move? {
  Workshop { sewers, store } = @workshop
  if not reassign.misses_nothing(sewers[giver], @held_at_first[giver], design, pieces) {
    return none
  }

  reassign.decide(sewers[giver], sewers[receiver], store, design, pieces) catch _ { return none }
}

// What the giver can spare once one piece has gone, or none if it has to stay.
fn Draft.freed_by_one(self, giver: Int, design: Design) -> Stock? {
  sewer = @workshop.sewers[giver]
  if not reassign.misses_nothing(sewer, @held_at_first[giver], design, 1) { return none }

  reassign.freed_stock(sewer, design, 1)
}

// The most overloaded comes first.
fn by_free_time(workshop: Workshop) -> List<Int> {
  workshop.sewers.map((id, sewer) => (sewer.free_minutes(), id)).sorted().map(((_, id)) => id)
}

// It's much quicker than an offer. `spare` is the giver's.
fn can_take_one(workshop: Workshop, receiver_id: Int, design: Design, spare: Stock) -> Bool {
  receiver = workshop.sewers[receiver_id]
  receiver.free_minutes() >= design.minutes and design.takes.all((material, each_takes) => {
    at_hand = receiver.held.of(material) + spare.of(material) + workshop.store.of(material)
    spoken_for = receiver.overdrawn.of(material) + workload.need_of(receiver.jobs, material)
    at_hand - spoken_for >= each_takes
  })
}

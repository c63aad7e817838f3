// Searches for moves that relieve the overloaded sewers. It's greedy, so better ones may exist, but
// each is one that `reassign.decide` has allowed.
import /src/reassign { Move }
import /src/workload { Design, Positive, Sewer, Stock }
import ./supplies
import ./workshop { Workshop }

// ## The three strategies

// Makes the moves, and returns them. A move can take material that a top-up would have put to
// better use. If that leaves less to be finished than no moves would, this starts again with care.
pub fn rebalance(edit workshop: Workshop) -> List<Move> {
  var draft = quick_draft(workshop)
  if loses_work(workshop, draft.workshop) {
    draft = careful_draft(workshop, affordable_trials(workshop))
  }

  workshop = draft.workshop
  draft.moves
}

// Takes every move that it finds.
fn quick_draft(take workshop: Workshop) -> Draft {
  var draft = Draft(workshop, trials: :skipped)
  draft.relieve_everyone()
  draft
}

// Gives each move a trial, and leaves out those that lose work. A large workshop has too many to
// try them all in one request.
fn careful_draft(workshop: Workshop, trials: Int) -> Draft {
  var draft = Draft(workshop, trials: :left(trials))
  draft.relieve_everyone()
  if draft.trials is :ran_out { draft.add_uncontested_moves() }
  draft
}

// Adds the moves that need nothing from the top-ups. Those seldom do harm, so they're kept or left
// out all together.
fn Draft.add_uncontested_moves(edit self) {
  // Its `held_at_first` is from before the top-ups, so a giver is passed over if her own top-up
  // changes what she can finish.
  var imagined = Draft(@workshop, trials: :skipped)
  reserve_top_ups(edit imagined.workshop)
  imagined.relieve_everyone()

  var longer = copy self
  for found in imagined.moves {
    move = longer.offer(found.giver_id, found.receiver_id, found.design, found.pieces) else continue
    longer.add(move)
  }

  if not loses_work(@workshop, longer.workshop) { self = longer }
}

// Imagines that the whole of each top-up reaches the unsewn pieces that it's meant for. In fact
// finished pieces may take some, and the rest could then look spare. A move that's found in this
// workshop has to be offered again in the real one.
fn reserve_top_ups(edit imagined: Workshop) {
  for id, top_up in supplies.find_top_ups(imagined) {
    for material, amount in top_up.amounts { imagined.store.add(material, -amount) }

    imagined.sewers[id].held.add_all(top_up)
  }
}

// ## Trials

// A trial makes a move on a copy of the workshop, to see whether it loses work. They've run out
// once a move has been turned down for want of one, which ends the search.
type Trials = skipped | left(Int) | ran_out

fn Trials.approve(edit self, workshop: Workshop, move: Move) -> Bool {
  match self {
    :skipped => true
    :left(count) if count > 0 => {
      self = :left(count - 1)
      var after = copy workshop
      after.carry_out(move)
      not loses_work(workshop, after)
    }
    :left(_) | :ran_out => {
      self = :ran_out
      false
    }
  }
}

fn loses_work(before: Workshop, after: Workshop) -> Bool {
  finishable_minutes(after) < finishable_minutes(before)
}

// The minutes of sewing that the outlooks would say can be finished, after the top-ups.
fn finishable_minutes(workshop: Workshop) -> Int {
  topped_up = workshop.after_issuing(supplies.find_top_ups(workshop))
  topped_up.sewers.map((_, sewer) => workload.minutes_for(sewer.can_finish())).sum()
}

// A trial goes through each material of each sewer's designs, and of the store. This many of those
// steps take about a quarter of a second.
const max_trial_steps = 2_000_000

fn affordable_trials(workshop: Workshop) -> Int {
  steps = workshop.sewers.values().sum(sewer => {
    workshop.store.amounts.size + sewer.jobs.sum(job => job.design.takes.size)
  })

  max_trial_steps / steps
}

// ## The search

// The moves so far, and the workshop as they leave it.
type Draft {
  workshop: Workshop,
  held_at_first: Map<Int, Stock>,
  trials: Trials,
  moves: List<Move> = [],
}

fn Draft.new(take workshop: Workshop, trials: Trials) -> Draft {
  held_at_first = Map.of(workshop.sewers.values(), sewer => (sewer.id, sewer.held))
  Draft { workshop, held_at_first, trials }
}

fn Draft.add(edit self, take move: Move) {
  @workshop.carry_out(move)
  @moves.push(move)
}

// Handing over a long piece can leave a sewer with time for someone else's short ones, so this goes
// round until nothing moves. No move overloads its receiver, so no piece moves twice.
fn Draft.relieve_everyone(edit self) {
  loop {
    before = @moves.size
    for giver in by_free_time(@workshop) {
      if @workshop.sewers[giver].free_minutes() < 0 { @relieve(giver) }
      if @trials is :ran_out { return }
    }

    if @moves.size == before { return }
  }
}

// Offers each piece that she has no time for to the others, starting with whoever has most time.
fn Draft.relieve(edit self, giver: Int) {
  for kept in @workshop.sewers[giver].has_time_for() {
    var extra = @workshop.sewers[giver].pieces_of(kept.design) - kept.pieces
    if extra == 0 { continue }

    var freed_by_one = @freed_by_one(giver, kept.design) else continue
    for receiver in by_free_time(@workshop).reversed() {
      if not can_take_one(@workshop, receiver, kept.design, freed_by_one) { continue }

      largest = @largest_move(giver, receiver, kept.design, extra)
      if @trials is :ran_out { return }

      move = largest else continue
      extra -= move.pieces
      @add(move)
      if extra == 0 { break }

      freed_by_one = @freed_by_one(giver, kept.design) else break
    }
  }
}

// What the giver can spare depends on how many leave her, so this tries all that there's time for,
// and then halves the range.
fn Draft.largest_move(edit self, giver: Int, receiver: Int, design: Design, extra: Int) -> Move? {
  var low = 1, high = min(extra, @workshop.sewers[receiver].free_minutes() / design.minutes)
  var pieces = high, largest: Move? = none
  while low < high {
    if @approved_offer(giver, receiver, design, pieces) is some(move) {
      largest = move
      low = pieces
    } else {
      high = pieces - 1
    }

    pieces = (low + high).ceil_div(2)
  }

  // The halving only tries two pieces or more, so if it found nothing, one is still to be tried.
  largest else @approved_offer(giver, receiver, design, 1)
}

fn Draft.approved_offer(
  edit self,
  giver: Int,
  receiver: Int,
  design: Design,
  pieces: Positive,
) -> Move? {
  move = try @offer(giver, receiver, design, pieces)
  if @trials.approve(@workshop, move) { move } else { none }
}

// The move that would be made by hand, unless the giver would then need what earlier moves took.
fn Draft.offer(self, giver: Int, receiver: Int, design: Design, pieces: Positive) -> Move? {
  if @would_need_what_was_taken(giver, design, pieces) { return none }

  Workshop { sewers, store } = @workshop
  reassign.decide(sewers[giver], sewers[receiver], store, design, pieces) catch _ { return none }
}

// What the giver can spare once one piece has gone, or none if it has to stay.
fn Draft.freed_by_one(self, giver: Int, design: Design) -> Stock? {
  if @would_need_what_was_taken(giver, design, 1) { return none }

  reassign.freed_stock(@workshop.sewers[giver], design, 1)
}

// These pieces' going may free the giver for work whose material an earlier move took, when she had
// no use for it. She then couldn't finish the same pieces as with what she held at first.
fn Draft.would_need_what_was_taken(self, giver: Int, design: Design, pieces: Positive) -> Bool {
  sewer = @workshop.sewers[giver]
  if sewer.held == @held_at_first[giver] { return false }

  after = reassign.relieved(sewer, design, pieces)
  after.can_finish() != Sewer { ..after, held: @held_at_first[giver] }.can_finish()
}

// The most overloaded comes first.
fn by_free_time(workshop: Workshop) -> List<Int> {
  workshop.sewers.map((id, sewer) => (sewer.free_minutes(), id)).sorted().map(((_, id)) => id)
}

// It's much quicker than an offer. `spare` is the giver's.
fn can_take_one(workshop: Workshop, receiver_id: Int, design: Design, spare: Stock) -> Bool {
  receiver = workshop.sewers[receiver_id]
  receiver.free_minutes() >= design.minutes and design.takes.all((material, each_takes) => {
    at_hand = receiver.held.of(material) + spare.of(material) + workshop.store.of(material)
    spoken_for = receiver.overdrawn.of(material) + workload.need_of(receiver.jobs, material)
    at_hand - spoken_for >= each_takes
  })
}

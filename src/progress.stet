// How a piece gets from a sewer's list to her pay.
import json { Json }
import sql { Row }

// A piece that's `finished` is sewn, and still at her home.
pub type State = to_sew | finished | handed_in | in_repair | accepted | paid | scrapped | cancelled
pub State is Json
pub State is Row

pub type Step = finish | reopen | hand_in | accept | send_back | scrap | pay | cancel

// It's none if a piece in that state can't take that step.
pub table next(state: State, step: Step) -> State? {
  :to_sew                            | :finish    => :finished
  :finished                          | :reopen    => :to_sew
  :to_sew or :finished or :in_repair | :hand_in   => :handed_in
  :to_sew                            | :cancel    => :cancelled
  :handed_in                         | :accept    => :accepted
  :handed_in                         | :send_back => :in_repair
  :handed_in or :in_repair           | :scrap     => :scrapped
  :accepted                          | :pay       => :paid
  _                                  | _          => none
}

// A piece that comes back from a repair has had its materials already.
pub fn uses_materials(state: State, step: Step) -> Bool {
  state is :to_sew | :finished and step is :hand_in
}

// What has happened to a piece once these steps have been tried, with the refused ones left out.
spec data History { state: State, times_sewn: Int, times_accepted: Int, times_paid: Int }

spec fn history(steps: [Step]) -> History {
  step = steps.last()
    else return History { state: :to_sew, times_sewn: 0, times_accepted: 0, times_paid: 0 }
  before = history(steps[..steps.size - 1])
  state = next(before.state, step) else return before
  History {
    state,
    times_sewn: before.times_sewn + (if uses_materials(before.state, step) { 1 } else { 0 }),
    times_accepted: before.times_accepted + (if step is :accept { 1 } else { 0 }),
    times_paid: before.times_paid + (if step is :pay { 1 } else { 0 }),
  }
}

// Whatever is tried, and however many repairs there are, a piece uses its materials once. It's
// accepted at most once, and is then either paid for once or still owed.
pub proof fn is_paid_once(steps: [Step]) {
  spec piece = history(steps)
  claim piece.times_sewn == (if piece.state is :to_sew | :finished | :cancelled { 0 } else { 1 })
  claim piece.times_accepted == (if piece.state is :accepted | :paid { 1 } else { 0 })
  claim piece.times_paid == (if piece.state is :paid { 1 } else { 0 })

  if steps.size > 0 { is_paid_once(steps[..steps.size - 1]) }
}

// A finished piece can be handed in or reopened, and nothing else.
claim every step: Step {
  (next(:finished, step) is not none) == (step is :hand_in | :reopen)
}

// A repair is no bar to being paid.
claim next(:in_repair, :hand_in) == :handed_in
  and next(:handed_in, :accept) == :accepted
  and next(:accepted, :pay) == :paid

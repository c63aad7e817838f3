// A sewer's unfinished work, set against her materials and her time.
import ./ledger { Amount }

part proofs/workload

// An amount of each material, by the material's id.
pub data Stock { amounts: Map<Int, Amount> = Map() }

pub fn Stock.of(self, material: Int) -> Amount { @amounts.get(material) else 0 }

pub fn Stock.add(edit self, material: Int, change: Int) {
  @amounts[material] = @of(material) + change
}

pub fn Stock.add_all(edit self, other: Stock) {
  claim every material: Int {
    @of(material) == (old self).of(material) + other.of(material)
  }

  for material, amount in other.amounts { @add(material, amount) }
}

pub fn Stock.plus(self, other: Stock) -> Stock {
  claim every material: Int { result.of(material) == @of(material) + other.of(material) }

  var both = copy self
  both.add_all(other)
  both
}

// Lists only the materials that this has more of than `other` has, with how much more.
pub fn Stock.beyond(self, other: Stock) -> Stock {
  claim every material: Int {
    result.of(material) == max(@of(material) - other.of(material), 0)
  }

  var extra = Stock {}
  for material, amount in @amounts {
    if amount > other.of(material) { extra.amounts[material] = amount - other.of(material) }
  }

  extra
}

// Has the larger amount of each material.
pub fn larger_of(take first: Stock, second: Stock) -> Stock {
  claim every material: Int {
    result.of(material) == max((old first).of(material), second.of(material))
  }

  for material, amount in second.amounts {
    if amount > first.of(material) { first.amounts[material] = amount }
  }

  first
}

pub type Positive = Int where it > 0

// `takes` is what one piece needs of each material, with its normal waste.
pub data Design { id: Int, minutes: Positive, takes: Map<Int, Positive> }

pub fn Design.takes_of(self, material: Int) -> Amount { @takes.get(material) else 0 }

// Pieces of one design that are still to be sewn.
pub data Job { design: Design, pieces: Amount }

pub spec fn exact_need(jobs: [Job], material: Int) -> Int {
  jobs.sum(job => job.pieces * (job.design.takes.get(material) else 0))
}

pub spec fn exact_minutes(jobs: [Job]) -> Int { jobs.sum(job => job.pieces * job.design.minutes) }

pub spec fn exact_pieces(jobs: [Job], design_id: Int) -> Int {
  jobs.sum(job => if job.design.id == design_id { job.pieces } else { 0 })
}

// No job has this design's id with other terms. That's so of any that are loaded together.
pub spec fn agree_on(jobs: [Job], design: Design) -> Bool {
  every job in jobs { job.design.id != design.id or identical(job.design, design) }
}

pub fn need_of(jobs: [Job], material: Int) -> Amount {
  claim result == exact_need(jobs, material)

  jobs.sum(job => job.pieces * job.design.takes_of(material))
}

pub fn minutes_for(jobs: [Job]) -> Amount {
  claim result == exact_minutes(jobs)

  jobs.sum(job => job.pieces * job.design.minutes)
}

pub fn needs_of(jobs: [Job]) -> Stock {
  claim every material: Int { result.of(material) == exact_need(jobs, material) }

  var needs = Stock {}
  for job in jobs { needs.add_needs(job.design, job.pieces) }

  needs
}

// `part` has the same jobs, with all or some of each one's pieces.
pub spec fn is_part_of(part: [Job], jobs: [Job]) -> Bool {
  part.size == jobs.size and every at in 0..jobs.size {
    identical(part[at].design, jobs[at].design) and part[at].pieces <= jobs[at].pieces
  }
}

pub spec fn is_all_of(part: [Job], jobs: [Job]) -> Bool {
  part.size == jobs.size and every at in 0..jobs.size { part[at].pieces == jobs[at].pieces }
}

// These jobs leave too little time for one more piece of the design.
pub spec fn lacks_time(jobs: [Job], design: Design, minutes: Int) -> Bool {
  exact_minutes(jobs) + design.minutes > minutes
}

// These jobs leave too little of some material for one more piece of the design.
pub spec fn lacks_material(jobs: [Job], design: Design, stock: Stock) -> Bool {
  any material, each_takes in design.takes {
    exact_need(jobs, material) + each_takes > stock.of(material)
  }
}

// `part` is what this time and this stock allow of the jobs. A job is only cut short if one more of
// its pieces wouldn't fit, even with nothing set aside for the jobs after it. So just one list of
// counts passes.
pub spec fn is_all_that_fits(part: [Job], jobs: [Job], minutes: Int, stock: Stock) -> Bool {
  is_part_of(part, jobs)
    and exact_minutes(part) <= minutes
    and every material: Int { exact_need(part, material) <= stock.of(material) }
    and every at in 0..jobs.size {
      part[at].pieces == jobs[at].pieces
        or lacks_time(part[..at + 1], jobs[at].design, minutes)
        or lacks_material(part[..at + 1], jobs[at].design, stock)
    }
}

// Returns the same jobs, each cut down to the whole pieces that this time and this stock allow.
// Earlier jobs get the first call on both.
pub fn feasible(jobs: [Job], minutes: Amount, stock: Stock) -> List<Job> {
  claim result.size == jobs.size
  claim every at in 0..jobs.size {
    identical(result[at].design, jobs[at].design) and result[at].pieces <= jobs[at].pieces
  }

  claim exact_minutes(result) <= minutes
  claim every material: Int { exact_need(result, material) <= stock.of(material) }
  claim is_all_that_fits(result, jobs, minutes, stock)

  var chosen = List<Job>(), used = Stock {}, minutes_used: Amount = 0
  for at, job in jobs {
    invariant is_all_that_fits(chosen, jobs[..at], minutes, stock)
    invariant minutes_used == exact_minutes(chosen)
    invariant every material: Int { used.of(material) == exact_need(chosen, material) }

    pieces = room_for(job, minutes - minutes_used, stock, used)
    chosen.push(Job { design: job.design, pieces })
    minutes_used += pieces * job.design.minutes
    used.add_needs(job.design, pieces)
  }

  chosen
}

// How many of the job's pieces fit in this time, and in what hasn't been used of the stock.
fn room_for(job: Job, minutes: Amount, stock: Stock, used: Stock) -> Amount {
  claim result <= job.pieces and result * job.design.minutes <= minutes
  claim every material, each_takes in job.design.takes {
    result == 0 or used.of(material) + result * each_takes <= stock.of(material)
  }

  claim result == job.pieces
    or (result + 1) * job.design.minutes > minutes
    or any material, each_takes in job.design.takes {
      used.of(material) + (result + 1) * each_takes > stock.of(material)
    }

  var pieces: Amount = min(job.pieces, minutes / job.design.minutes)
  for material, each_takes in job.design.takes {
    if pieces == 0 { return 0 }
    pieces = min(pieces, max(stock.of(material) - used.of(material), 0) / each_takes)
  }

  pieces
}

fn Stock.add_needs(edit self, design: Design, pieces: Amount) {
  claim every material: Int {
    @of(material) == (old self).of(material) + pieces * design.takes_of(material)
  }

  if pieces == 0 { return }
  for material, each_takes in design.takes { @add(material, pieces * each_takes) }
}

pub data Sewer {
  id: Int,
  // The time that she's counted on for before the parade, by `Calendar.minutes_left`.
  minutes_left: Amount,
  // The time for the repairs that she has now, whoever made them. They come before her sewing.
  repair_minutes: Amount = 0,
  // There's one for each design. The longest pieces come first, so that the ones left over for
  // others are the easiest to fit in.
  jobs: List<Job> = [],
  // What she has for her unsewn pieces. It never includes what's set aside for her finished ones,
  // so whatever she's sent goes through `receive`.
  held: Stock = Stock {},
  // What her finished pieces take beyond all that she holds, as when she wasted less than is
  // normal. It's set aside from the next material that she gets.
  overdrawn: Stock = Stock {},
}

// `in_books` is all that she holds, and `finished` is what her finished pieces take of it.
pub fn Sewer.set_holdings(edit self, in_books: Stock, finished: Stock) {
  claim every material: Int {
    @held.of(material) == max(in_books.of(material) - finished.of(material), 0)
      and @overdrawn.of(material) == max(finished.of(material) - in_books.of(material), 0)
  }

  @held = in_books.beyond(finished)
  @overdrawn = finished.beyond(in_books)
}

// Her finished pieces have the first call on whatever she's sent.
pub fn Sewer.receive(edit self, material: Int, amount: Amount) {
  set_aside = min(amount, @overdrawn.of(material))
  if set_aside > 0 { @overdrawn.add(material, -set_aside) }
  @held.add(material, amount - set_aside)
}

pub fn Sewer.sewing_minutes(self) -> Amount { max(@minutes_left - @repair_minutes, 0) }

// It's negative if she's overloaded.
pub fn Sewer.free_minutes(self) -> Int {
  claim result == @minutes_left - @repair_minutes - exact_minutes(@jobs)

  @minutes_left - @repair_minutes - minutes_for(@jobs)
}

// What she has the time for, whether or not she has the materials.
pub fn Sewer.has_time_for(self) -> List<Job> {
  spec minutes = max(@minutes_left - @repair_minutes, 0)
  claim is_part_of(result, @jobs) and exact_minutes(result) <= minutes
  claim every at in 0..@jobs.size {
    result[at].pieces == @jobs[at].pieces or lacks_time(result[..at + 1], @jobs[at].design, minutes)
  }

  claim every material: Int {
    if exact_minutes(@jobs) <= minutes {
      exact_need(result, material) == exact_need(@jobs, material)
    }
  }

  plenty = needs_of(@jobs)
  chosen = feasible(@jobs, @sewing_minutes(), plenty)
  proof enough_is_no_limit(chosen, @jobs, minutes, plenty)
  chosen
}

// What she has the materials for, whether or not she has the time.
pub fn Sewer.has_materials_for(self) -> List<Job> {
  claim is_part_of(result, @jobs)
  claim every material: Int { exact_need(result, material) <= @held.of(material) }
  claim every at in 0..@jobs.size {
    result[at].pieces == @jobs[at].pieces
      or lacks_material(result[..at + 1], @jobs[at].design, @held)
  }

  chosen = feasible(@jobs, minutes_for(@jobs), @held)
  proof enough_is_no_limit(chosen, @jobs, exact_minutes(@jobs), @held)
  chosen
}

pub fn Sewer.can_finish(self) -> List<Job> {
  claim exact_minutes(result) <= max(@minutes_left - @repair_minutes, 0)
  claim every material: Int { exact_need(result, material) <= @held.of(material) }
  claim is_all_that_fits(result, @jobs, max(@minutes_left - @repair_minutes, 0), @held)

  // A sewer who has all that she needs is never told that she'll fall short.
  claim if @repair_minutes + exact_minutes(@jobs) <= @minutes_left
      and every material: Int { exact_need(@jobs, material) <= @held.of(material) } {
    is_all_of(result, @jobs)
  }

  chosen = feasible(@jobs, @sewing_minutes(), @held)
  proof enough_is_no_limit(chosen, @jobs, @sewing_minutes(), @held)
  chosen
}

pub fn Sewer.pieces_of(self, design: Design) -> Amount {
  claim result == exact_pieces(@jobs, design.id)

  @jobs.sum(job => if job.design.id == design.id { job.pieces } else { 0 })
}

// A negative change takes pieces away.
pub fn Sewer.add_pieces(edit self, design: Design, change: Int) {
  claim identical(self, Sewer { ..old self, jobs: @jobs })
  claim every id: Int {
    exact_pieces(@jobs, id)
      == exact_pieces(old @jobs, id) + (if id == design.id { change } else { 0 })
  }

  claim if agree_on(old @jobs, design) {
    exact_minutes(@jobs) == exact_minutes(old @jobs) + change * design.minutes
  }

  claim every material: Int {
    if agree_on(old @jobs, design) {
      exact_need(@jobs, material)
        == exact_need(old @jobs, material) + change * design.takes_of(material)
    }
  }

  claim every at in 1..@jobs.size { @jobs[at - 1].design.minutes >= @jobs[at].design.minutes }

  proof minutes_split_by_design(@jobs, design)
  prove every material: Int {
    if agree_on(@jobs, design) {
      exact_need(@jobs, material)
        == exact_need(others(@jobs, design), material)
          + exact_pieces(@jobs, design.id) * design.takes_of(material)
    }
  } by {
    need_splits_by_design(@jobs, design, material)
  }

  pieces = @pieces_of(design) + change
  @jobs.retain(job => job.design.id != design.id)
  if pieces != 0 { @jobs.push(Job { design, pieces }) }
  @jobs.sort_by(job => (-job.design.minutes, job.design.id))
}

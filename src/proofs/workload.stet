// Lemmas for the claims about what a sewer can finish.
part of workload

proof fn part_takes_no_more(part: [Job], jobs: [Job], material: Int) {
  require is_part_of(part, jobs)
  claim 0 <= exact_minutes(part) <= exact_minutes(jobs)
  claim 0 <= exact_need(part, material) <= exact_need(jobs, material)

  if jobs.size > 0 {
    part_takes_no_more(part[..jobs.size - 1], jobs[..jobs.size - 1], material)
  }
}

proof fn one_more_takes_no_more(part: [Job], jobs: [Job], at: Int, material: Int) {
  require is_part_of(part, jobs), 0 <= at < jobs.size, part[at].pieces < jobs[at].pieces

  spec design = jobs[at].design
  claim exact_minutes(part[..at + 1]) + design.minutes <= exact_minutes(jobs)
  claim exact_need(part[..at + 1], material) + (design.takes.get(material) else 0)
    <= exact_need(jobs, material)

  part_takes_no_more(part[..at], jobs[..at], material)
}

// Time that's enough for all the jobs never cuts one short, and nor does such a stock.
pub proof fn enough_is_no_limit(part: [Job], jobs: [Job], minutes: Int, stock: Stock) {
  require is_part_of(part, jobs)
  claim every at in 0..jobs.size {
    if part[at].pieces < jobs[at].pieces and exact_minutes(jobs) <= minutes {
      not lacks_time(part[..at + 1], jobs[at].design, minutes)
    }
  } by {
    one_more_takes_no_more(part, jobs, at, 0)
  }

  claim every at in 0..jobs.size {
    if part[at].pieces < jobs[at].pieces
        and every material: Int { exact_need(jobs, material) <= stock.of(material) } {
      not lacks_material(part[..at + 1], jobs[at].design, stock)
    }
  } by {
    prove every material, each_takes in jobs[at].design.takes {
      exact_need(part[..at + 1], material) + each_takes <= exact_need(jobs, material)
    } by {
      one_more_takes_no_more(part, jobs, at, material)
    }
  }
}

spec fn others(jobs: [Job], design: Design) -> [Job] {
  jobs.filter(job => job.design.id != design.id)
}

proof fn minutes_split_by_design(jobs: [Job], design: Design) {
  claim if agree_on(jobs, design) {
    exact_minutes(jobs)
      == exact_minutes(others(jobs, design)) + exact_pieces(jobs, design.id) * design.minutes
  }

  if jobs.size > 0 { minutes_split_by_design(jobs[..jobs.size - 1], design) }
}

proof fn need_splits_by_design(jobs: [Job], design: Design, material: Int) {
  claim if agree_on(jobs, design) {
    exact_need(jobs, material)
      == exact_need(others(jobs, design), material)
        + exact_pieces(jobs, design.id) * design.takes_of(material)
  }

  if jobs.size > 0 {
    need_splits_by_design(jobs[..jobs.size - 1], design, material)
  }
}

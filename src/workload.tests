import ./samples { sewer, stock }

// Capes take longer, so they come before hats.
fn counts(jobs: [Job]) -> List<Int> { jobs.map(job => job.pieces) }

test "two designs can't both count on the same satin" {
  ana = sewer(1, 10_000, hats: 5, capes: 2, held: stock(930, 100))
  expect counts(ana.has_materials_for()) == [2, 3]
}

test "the scarcest material decides, with its normal waste" {
  expect counts(sewer(1, 10_000, hats: 5, held: stock(1000, 26)).can_finish()) == [2]
  expect counts(sewer(1, 10_000, hats: 5, held: stock(1000, 25)).can_finish()) == [1]
  expect counts(sewer(1, 10_000, hats: 5).can_finish()) == [0]
}

test "repairs take their time first" {
  var ana = sewer(1, 320, hats: 5, capes: 1, held: stock(1000, 100))
  expect counts(ana.has_time_for()) == [1, 2] and ana.free_minutes() == -180
  ana.repair_minutes = 1
  expect counts(ana.has_time_for()) == [1, 1]
  ana.repair_minutes = 400
  expect counts(ana.has_time_for()) == [0, 0]
}

test "time that one design has no materials for goes to another" {
  ana = sewer(1, 200, hats: 5, capes: 1, held: stock(220, 100))
  expect counts(ana.has_time_for()) == [1, 0] and counts(ana.can_finish()) == [0, 2]
}

test "exactly enough is enough, and a sewer with no work can finish none" {
  ana = sewer(1, 320, hats: 2, capes: 1, held: stock(520, 26))
  expect counts(ana.can_finish()) == [1, 2] and ana.free_minutes() == 0
  expect sewer(1, 320, held: stock(520, 26)).can_finish().is_empty()
}

test "what she's sent goes first to her finished pieces" {
  var ana = sewer(1, 60, hats: 1)
  ana.set_holdings(in_books: stock(200, 13), finished: stock(220, 0))
  ana.receive(samples.satin, 5)
  expect ana.held.of(samples.satin) == 0 and ana.overdrawn.of(samples.satin) == 15
  ana.receive(samples.satin, 124)
  expect counts(ana.can_finish()) == [0] and ana.overdrawn.of(samples.satin) == 0
  ana.receive(samples.satin, 1)
  expect counts(ana.can_finish()) == [1]
}

test "of two designs that take as long, the older comes first, whichever was assigned first" {
  var ana = sewer(1, 60)
  for id in each([4, 5], [5, 4]) { ana.add_pieces(Design { ..samples.hat(), id }, 1) }
  expect ana.has_time_for().map(job => (job.design.id, Int(job.pieces))) == [(4, 1), (5, 0)]
}

import random { Rng }
import ./samples { plumes, satin, sewer, stock }

fn workshop_of(sewers: [Sewer], take store: Stock = Stock {}) -> Workshop {
  Workshop { sewers: Map.of(sewers, each_sewer => (each_sewer.id, each_sewer)), store }
}

// Each is the giver, the receiver and the number of pieces.
fn moves_in(plan: Plan) -> List<(Int, Int, Int)> {
  plan.moves.map(move => (move.giver_id, move.receiver_id, move.pieces))
}

// Each is the sewer, the satin and the plumes.
fn amounts_in(by_sewer: Map<Int, Stock>) -> List<(Int, Int, Int)> {
  by_sewer.map((id, amounts) => (id, amounts.of(satin), amounts.of(plumes)))
}

test "extra work goes first to whoever has most time, and what's left is reported" {
  ana = sewer(1, 120, hats: 10, held: stock(1100, 130))
  proposed = plan(workshop_of([ana, sewer(2, 130), sewer(3, 300), sewer(4, 59)]))
  expect moves_in(proposed) == [(1, 3, 5), (1, 2, 2)]
  expect proposed.minutes_over == Map.of_pairs([(1, 60)])
  expect proposed.top_ups.is_empty() and proposed.to_buy.amounts.is_empty()
}

test "only as much work moves as there are materials for" {
  ana = sewer(1, 0, hats: 10, held: stock(1100, 30))
  proposed = plan(workshop_of([ana, sewer(2, 6000)], stock(0, 10)))
  expect moves_in(proposed) == [(1, 2, 3)]
  expect proposed.to_buy.of(plumes) == 90 and proposed.to_buy.of(satin) == 0
}

test "a sewer who hands over a long piece can take a short one" {
  // Only sewer 2 has plumes, and she has no time until her cape has gone.
  sewers = [sewer(1, 0, hats: 2), sewer(2, 150, capes: 1, held: stock(0, 26)), sewer(3, 200)]
  expect moves_in(plan(workshop_of(sewers, stock(9999, 0)))) == [(2, 3, 1), (1, 2, 2)]
}

test "top-ups complete whole pieces that there's time for" {
  sewers = [sewer(1, 120, hats: 5, held: stock(200, 0)), sewer(2, 180, hats: 3)]
  proposed = plan(workshop_of(sewers, stock(1000, 50)))
  expect amounts_in(proposed.top_ups) == [(1, 20, 26), (2, 110, 13)]
}

test "what the store lacks is recalled from someone who can't use it" {
  (idle, busy) = (sewer(1, 0, held: stock(500, 5)), sewer(2, 60, hats: 3, held: stock(330, 39)))
  proposed = plan(workshop_of([idle, busy, sewer(3, 60, hats: 1)]))
  expect amounts_in(proposed.recalls) == [(1, 110, 5), (2, 0, 8)]
  expect proposed.to_buy.of(plumes) == 8
}

test "a sewer keeps the plumes for her hats while her cape waits for satin" {
  ana = sewer(1, 200, hats: 3, capes: 1, held: stock(220, 39))
  proposed = plan(workshop_of([ana, sewer(2, 120, hats: 2, held: stock(220, 0))]))
  expect amounts_in(proposed.recalls) == [(1, 0, 13)]
}

test "a sewer keeps the plumes for her bows if her finished pieces take some of her cape's top-up" {
  bow = Design { id: 3, minutes: 60, takes: Map.of_pairs([(plumes, 1)]) }
  var ana = Sewer { ..sewer(1, 200, capes: 1, held: stock(0, 3)), overdrawn: stock(20, 0) }
  ana.add_pieces(bow, 3)
  proposed = plan(workshop_of([ana, sewer(2, 60, hats: 1, held: stock(110, 10))], stock(300, 0)))
  expect amounts_in(proposed.top_ups) == [(1, 300, 0)]
  expect not proposed.recalls.has(1)
}

test "as many pieces move as the giver can then spare the materials for" {
  // Her cape takes all of her time, but waits for velvet. Each hat that leaves gives her time for
  // a bow, so she keeps one of its plumes, and the store has to make that up.
  var ana = sewer(1, 1200, hats: 20, held: stock(2200, 260))
  ana.add_pieces(Design { id: 3, minutes: 1200, takes: Map.of_pairs([(3, 1)]) }, 1)
  ana.add_pieces(Design { id: 4, minutes: 60, takes: Map.of_pairs([(plumes, 1)]) }, 20)
  expect moves_in(plan(workshop_of([ana, sewer(2, 1200)], stock(0, 7))))[0] == (1, 2, 7)
}

test "a hat whose move would do harm goes to the next sewer, or fewer go" {
  // Sewer 2 has most time, but a hat for her would bring the satin for her cape, which has no
  // velvet.
  var waiting = sewer(2, 6000)
  waiting.add_pieces(Design { id: 3, minutes: 200, takes: Map.of_pairs([(satin, 330), (3, 1)]) }, 1)
  sewers = [sewer(1, 0, hats: 1), waiting, sewer(3, 60), sewer(4, 180, hats: 3)]
  expect moves_in(plan(workshop_of(sewers, stock(440, 52)))) == [(1, 3, 1)]

  // A third hat would take the satin for sewer 3's cape.
  few = [sewer(1, 0, hats: 3), sewer(2, 600), sewer(3, 200, capes: 1)]
  expect moves_in(plan(workshop_of(few, stock(520, 99)))) == [(1, 2, 2)]
}

test "an empty workshop has an empty plan" { expect plan(workshop_of([])).moves.is_empty() }

type Few = Int where 0 <= it <= 6
type Some = Int where 0 <= it <= 1200

// A sewer in plain numbers. A hat takes 60 minutes, 110 satin and 13 plumes, and a cape takes 200
// minutes and 300 satin.
data Home { minutes: Some, repairs: Few, hats: Few, capes: Few, satin: Some, plumes: Few }
data Model { free: Int, hats: Int, capes: Int, satin: Int, plumes: Int }

// The satin and the plumes that some pieces take.
fn needs(hats: Int, capes: Int) -> [Int; 2] { [hats * 110 + capes * 300, hats * 13] }

fn Model.held(self) -> [Int; 2] { [@satin, @plumes] }

// Sews one piece at a time, capes first, until her time or this stock runs out. Returns what that
// uses.
fn Model.would_use(self, stock: [Int; 2]) -> [Int; 2] {
  var minutes = @free + @hats * 60 + @capes * 200, used = [0, 0]
  for (pieces, each_minutes, takes) in [(@capes, 200, needs(0, 1)), (@hats, 60, needs(1, 0))] {
    for _ in 0..pieces {
      more = [used[0] + takes[0], used[1] + takes[1]]
      if minutes < each_minutes or more[0] > stock[0] or more[1] > stock[1] { break }
      minutes -= each_minutes
      used = more
    }
  }

  used
}

fn Model.usable_in_time(self) -> [Int; 2] {
  (in_time, now) = (@would_use(needs(@hats, @capes)), @would_use(@held()))
  [max(in_time[0], now[0]), max(in_time[1], now[1])]
}

// Takes back one unit at a time, from the first sewer who has more than she wants, until the store
// could cover what the others lack.
fn call_back(edit models: List<Model>, edit store: [Int; 2], wants: fn(Model) -> [Int; 2]) {
  wanted = models.map(model => wants(model))
  for material in 0..2 {
    var lacking = 0
    for id, model in models {
      lacking += max(wanted[id][material] - model.held()[material], 0)
    }

    for id in 0..models.size {
      while store[material] < lacking and models[id].held()[material] > wanted[id][material] {
        if material == 0 { models[id].satin -= 1 } else { models[id].plumes -= 1 }
        store[material] += 1
      }
    }
  }
}

// The minutes that get sewn if each in turn is topped up from the store.
fn minutes_sewn(models: [Model], take store: [Int; 2]) -> Int {
  var minutes = 0
  for model in models {
    used = model.would_use([model.satin + store[0], model.plumes + store[1]])
    for material in 0..2 {
      store[material] -= max(used[material] - model.held()[material], 0)
    }

    hats = used[1] / 13
    minutes += hats * 60 + (used[0] - hats * 110) / 300 * 200
  }

  minutes
}

fn moving_a_hat_loses_work(models: [Model], store: [Int; 2], from: Int, to: Int) -> Bool {
  var (after, left) = (copy models, copy store)
  after[from] = Model { ..after[from], free: after[from].free + 60, hats: after[from].hats - 1 }
  after[to] = Model { ..after[to], free: after[to].free - 60, hats: after[to].hats + 1 }
  (keeps, wants) = (after[from].usable_in_time(), needs(after[to].hats, after[to].capes))
  for material in 0..2 {
    lacking = max(wants[material] - after[to].held()[material], 0)
    from_giver = min(lacking, max(after[from].held()[material] - keeps[material], 0))
    left[material] -= lacking - from_giver
    for (id, change) in [(from, -from_giver), (to, lacking)] {
      if material == 0 { after[id].satin += change } else { after[id].plumes += change }
    }
  }

  minutes_sewn(after, left) < minutes_sewn(models, store)
}

fn amounts_for(by_sewer: Map<Int, Stock>, id: Int) -> [Int; 2] {
  amounts = by_sewer.get(id) else return [0, 0]
  [amounts.of(satin), amounts.of(plumes)]
}

test "a plan can be carried out, misses no easy move, and has the right top-ups and recalls" (
  homes: [Home; 4],
  store_satin: Some,
  store_plumes: Few,
) {
  sewers = List.filled_by(4, id => {
    home = homes[id]
    held = stock(home.satin, home.plumes * 10)
    Sewer {
      ..sewer(id, home.minutes, home.hats, home.capes, held),
      repair_minutes: home.repairs * 20,
    }
  })

  proposed = plan(workshop_of(sewers, stock(store_satin, store_plumes * 10)))

  var store = [Int(store_satin), store_plumes * 10]
  var models = homes.map(home => Model {
    free: home.minutes - home.repairs * 20 - home.hats * 60 - home.capes * 200,
    hats: home.hats,
    capes: home.capes,
    satin: home.satin,
    plumes: home.plumes * 10,
  })

  for move in proposed.moves {
    (hats, capes) = if move.design.id == 1 { (Int(move.pieces), 0) } else { (0, Int(move.pieces)) }
    nothing = reassign.Carried { from_giver: 0, from_store: 0 }
    (of_satin, of_plumes) = (move.carried[satin], move.carried.get(plumes) else nothing)
    store = [store[0] - of_satin.from_store, store[1] - of_plumes.from_store]

    from = models[move.giver_id]
    expect from.free < 0
    left = Model {
      free: from.free + hats * 60 + capes * 200,
      hats: from.hats - hats,
      capes: from.capes - capes,
      satin: from.satin - of_satin.from_giver,
      plumes: from.plumes - of_plumes.from_giver,
    }

    // What's carried off costs her none of the pieces that stay with her.
    expect left.would_use(left.held()) == left.would_use(from.held())
    models[move.giver_id] = left

    edit to = models[move.receiver_id]
    to.free -= hats * 60 + capes * 200
    to.hats += hats
    to.capes += capes
    to.satin += of_satin.from_giver + of_satin.from_store
    to.plumes += of_plumes.from_giver + of_plumes.from_store
    expect to.free >= 0 and to.satin >= to.hats * 110 + to.capes * 300
    expect hats == 0 or to.plumes >= to.hats * 13
  }

  for id, model in models {
    expect min(min(model.hats, model.capes), min(model.satin, model.plumes)) >= 0
    expect (proposed.minutes_over.get(id) else 0) == max(-model.free, 0)

    // If moving one hat would put her right, nobody could have taken it without a loss of work.
    if not (-60 <= model.free < 0 and model.hats > 0) { continue }
    for to, other in models {
      if other.free >= 60
          and other.satin + store[0] >= (other.hats + 1) * 110 + other.capes * 300
          and other.plumes + store[1] >= (other.hats + 1) * 13 {
        expect moving_a_hat_loses_work(models, store, id, to)
      }
    }
  }

  for id in 0..4 {
    edit model = models[id]
    [more_satin, more_plumes] = amounts_for(proposed.top_ups, id)
    target = model.would_use([model.satin + store[0], model.plumes + store[1]])
    expect more_satin == max(target[0] - model.satin, 0)
    expect more_plumes == max(target[1] - model.plumes, 0)

    store = [store[0] - more_satin, store[1] - more_plumes]
    model.satin += more_satin
    model.plumes += more_plumes
    expect more_satin == 0 or model.satin <= model.hats * 110 + model.capes * 300
    expect more_plumes == 0 or model.plumes <= model.hats * 13
  }

  expect store[0] >= 0 and store[1] >= 0
  for (id, less_satin, less_plumes) in amounts_in(proposed.recalls) {
    sent = proposed.top_ups.get(id) else Stock {}
    expect less_satin <= models[id].satin and less_plumes <= models[id].plumes
    expect min(less_satin, sent.of(satin)) == 0 and min(less_plumes, sent.of(plumes)) == 0
  }

  var (recalled, refilled) = (copy models, copy store)
  call_back(edit recalled, edit refilled, model => needs(model.hats, model.capes))
  call_back(edit recalled, edit refilled, model => model.usable_in_time())
  for id, model in models {
    [less_satin, less_plumes] = amounts_for(proposed.recalls, id)
    left = [model.satin - less_satin, model.plumes - less_plumes]
    expect left == recalled[id].held()

    // What stays in the store would help nobody, and a recall costs nobody a piece.
    can_use = model.would_use(model.held())
    expect model.would_use([model.satin + store[0], model.plumes + store[1]]) == can_use
    expect model.would_use(left) == can_use
  }

  lacking = homes.sum(home => home.hats * 110 + home.capes * 300 - home.satin) - store_satin
  expect proposed.to_buy.of(satin) == max(lacking, 0)
  lacking_plumes = homes.sum(home => home.hats * 13 - home.plumes * 10) - store_plumes * 10
  expect proposed.to_buy.of(plumes) == max(lacking_plumes, 0)
}

// Three sewers share three designs, and are often short of time and of one material or another.
fn draw_workshop(edit rng: Rng) -> Workshop {
  var designs = List<Design>(), sewers = List<Sewer>()
  for id in 0..3 {
    var takes = Map<Int, workload.Positive>()
    for _ in 0..2 { takes[1 + rng.below(2)] = 1 + rng.below(2) }
    designs.push(Design { id, minutes: 1 + rng.below(4), takes })
  }

  for id in 0..3 {
    held = stock(rng.below(2) * rng.below(16), rng.below(2) * rng.below(16))
    var drawn = Sewer { id, minutes_left: rng.below(24), held }
    for design in designs { drawn.add_pieces(design, rng.below(2) * rng.below(8)) }
    sewers.push(drawn)
  }

  workshop_of(sewers, stock(rng.below(3), rng.below(3)))
}

test "whatever the designs, no move costs its giver a piece that she could finish" (seed: u64) {
  var rng = random.new(seed)
  for _ in 0..20 {
    var workshop = draw_workshop(edit rng)
    for move in plan(workshop).moves {
      held_before = workshop.sewers[move.giver_id].held
      workshop.carry_out(move)
      giver = workshop.sewers[move.giver_id]
      expect giver.can_finish() == Sewer { ..giver, held: held_before }.can_finish()
    }
  }
}

// Two busy sewers and two with time share five designs. Each holds a few or none of a material, so
// what one of her pieces waits for is often what another could use.
fn draw_scarce_workshop(edit rng: Rng) -> Workshop {
  var designs = List<Design>(), sewers = List<Sewer>(), store = Stock {}
  for id in 0..5 {
    var takes = Map<Int, workload.Positive>()
    for _ in 0..=rng.below(2) { takes[rng.below(5)] = 1 + rng.below(2) }
    designs.push(Design { id, minutes: 1 + rng.below(6), takes })
  }

  for id in 0..4 {
    is_busy = id % 2 == 0
    minutes_left = rng.below(if is_busy { 14 } else { 50 })
    var drawn = Sewer { id, minutes_left, repair_minutes: rng.below(2) }
    for design in designs {
      if is_busy or rng.below(4) == 0 { drawn.add_pieces(design, 1 + rng.below(3)) }
    }

    for material in 0..5 {
      if rng.below(4) < (if is_busy { 3 } else { 1 }) {
        drawn.held.add(material, 1 + rng.below(4))
      } else if rng.below(4) == 0 {
        drawn.overdrawn.add(material, 1)
      }
    }

    sewers.push(drawn)
  }

  for material in 0..5 { store.add(material, rng.below(2) * rng.below(8)) }
  workshop_of(sewers, store)
}

// Sews one piece at a time, longest first, from this stock. Returns the pieces that get done.
fn sew(sewer: Sewer, take stock: Stock) -> List<Design> {
  var minutes = sewer.minutes_left - sewer.repair_minutes, done = List<Design>()
  for Job { design, pieces } in sewer.jobs.sorted_by(job => (-job.design.minutes, job.design.id)) {
    for _ in 0..pieces {
      if minutes < design.minutes or design.takes.any((m, takes) => stock.of(m) < takes) { break }
      minutes -= design.minutes
      for material, takes in design.takes { stock.add(material, -takes) }
      done.push(design)
    }
  }

  done
}

// What she holds in the end has to cover the pieces that stay with her, as far as what she held at
// first would have.
fn expect_givers_keep_enough(workshop: Workshop, moves: [Move]) {
  var after = copy workshop
  for move in moves { after.carry_out(move) }
  for id, at_first in workshop.sewers {
    var staying = copy at_first
    for move in moves {
      if move.giver_id == id { staying.add_pieces(move.design, -move.pieces) }
    }

    could_finish = sew(staying, at_first.held)
    for material, _ in at_first.held.amounts {
      expect after.sewers[id].held.of(material)
        >= could_finish.sum(design => design.takes_of(material))
    }
  }
}

test "a plan's moves together leave each giver the material for what she could finish" (seed: u64) {
  var rng = random.new(seed)
  for _ in 0..100 {
    workshop = draw_scarce_workshop(edit rng)
    expect_givers_keep_enough(workshop, plan(workshop).moves)
  }
}

// The minutes of sewing that get done once these have been issued and returned. What she's issued
// goes first to her finished pieces.
fn minutes_done(workshop: Workshop, top_ups: Map<Int, Stock>, recalls: Map<Int, Stock>) -> Int {
  workshop.sewers.values().sum(sewer => {
    (sent, taken) = (top_ups.get(sewer.id) else Stock {}, recalls.get(sewer.id) else Stock {})
    loose = sewer.held.plus(sent).beyond(taken.plus(sewer.overdrawn))
    sew(sewer, loose).sum(design => design.minutes)
  })
}

fn minutes_after_top_ups(workshop: Workshop) -> Int {
  var topped_up = copy workshop
  minutes_done(workshop, topped_up.top_up(), Map())
}

test "following a plan never leaves less that can be finished than top-ups alone" (seed: u64) {
  var rng = random.new(seed)
  for _ in 0..100 {
    workshop = draw_scarce_workshop(edit rng)
    (at_least, proposed) = (minutes_after_top_ups(workshop), plan(workshop))
    var moved = copy workshop
    for move in proposed.moves { moved.carry_out(move) }
    expect minutes_done(moved, proposed.top_ups, Map()) >= at_least
    expect minutes_done(moved, proposed.top_ups, proposed.recalls) >= at_least
  }
}

// Only a large workshop runs out of trials, so this allows a small one just a few.
test "however soon the trials run out, no work is lost and the givers keep enough" (seed: u64) {
  var rng = random.new(seed)
  for _ in 0..50 {
    workshop = draw_scarce_workshop(edit rng)
    moves = careful_draft(workshop, trials: rng.below(4)).moves
    expect_givers_keep_enough(workshop, moves)

    var moved = copy workshop
    for move in moves {
      (giver, receiver) = (moved.sewers[move.giver_id], moved.sewers[move.receiver_id])
      expect reassign.decide(giver, receiver, moved.store, move.design, move.pieces) == move
      moved.carry_out(move)
    }

    expect minutes_after_top_ups(moved) >= minutes_after_top_ups(workshop)
  }
}

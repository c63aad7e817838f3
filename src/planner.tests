import random
import ./planner/drawn
import ./planner/model { Model }
import ./samples { plumes, satin, sewer, stock }

// ## Examples

fn workshop_of(sewers: [Sewer], take store: Stock = Stock {}) -> Workshop {
  Workshop { sewers: Map.of(sewers, each_sewer => (each_sewer.id, each_sewer)), store }
}

// Each is the giver, the receiver and the number of pieces.
fn moves_in(plan: Plan) -> List<(Int, Int, Int)> {
  plan.moves.map(move => (move.giver_id, move.receiver_id, move.pieces))
}

// Each is the sewer, the satin and the plumes.
fn amounts_in(by_sewer: Map<Int, Stock>) -> List<(Int, Int, Int)> {
  by_sewer.map((id, amounts) => (id, amounts.of(satin), amounts.of(plumes)))
}

test "extra work goes first to whoever has most time, and what's left is reported" {
  ana = sewer(1, 120, hats: 10, held: stock(1100, 130))
  proposed = plan(workshop_of([ana, sewer(2, 130), sewer(3, 300), sewer(4, 59)]))
  expect moves_in(proposed) == [(1, 3, 5), (1, 2, 2)]
  expect proposed.minutes_over == Map.of_pairs([(1, 60)])
  expect proposed.top_ups.is_empty() and proposed.to_buy.amounts.is_empty()
}

test "only as much work moves as there are materials for" {
  ana = sewer(1, 0, hats: 10, held: stock(1100, 30))
  proposed = plan(workshop_of([ana, sewer(2, 6000)], stock(0, 10)))
  expect moves_in(proposed) == [(1, 2, 3)]
  expect proposed.to_buy.of(plumes) == 90 and proposed.to_buy.of(satin) == 0
}

test "a sewer who hands over a long piece can take a short one" {
  // Only sewer 2 has plumes, and she has no time until her cape has gone.
  sewers = [sewer(1, 0, hats: 2), sewer(2, 150, capes: 1, held: stock(0, 26)), sewer(3, 200)]
  expect moves_in(plan(workshop_of(sewers, stock(9999, 0)))) == [(2, 3, 1), (1, 2, 2)]
}

test "top-ups complete whole pieces that there's time for" {
  sewers = [sewer(1, 120, hats: 5, held: stock(200, 0)), sewer(2, 180, hats: 3)]
  proposed = plan(workshop_of(sewers, stock(1000, 50)))
  expect amounts_in(proposed.top_ups) == [(1, 20, 26), (2, 110, 13)]
}

test "what the store lacks is recalled from someone who can't use it" {
  (idle, busy) = (sewer(1, 0, held: stock(500, 5)), sewer(2, 60, hats: 3, held: stock(330, 39)))
  proposed = plan(workshop_of([idle, busy, sewer(3, 60, hats: 1)]))
  expect amounts_in(proposed.recalls) == [(1, 110, 5), (2, 0, 8)]
  expect proposed.to_buy.of(plumes) == 8
}

test "a sewer keeps the plumes for her hats while her cape waits for satin" {
  ana = sewer(1, 200, hats: 3, capes: 1, held: stock(220, 39))
  proposed = plan(workshop_of([ana, sewer(2, 120, hats: 2, held: stock(220, 0))]))
  expect amounts_in(proposed.recalls) == [(1, 0, 13)]
}

test "a sewer keeps the plumes for her bows if her finished pieces take some of her cape's top-up" {
  bow = Design { id: 3, minutes: 60, takes: Map.of_pairs([(plumes, 1)]) }
  var ana = Sewer { ..sewer(1, 200, capes: 1, held: stock(0, 3)), overdrawn: stock(20, 0) }
  ana.add_pieces(bow, 3)
  proposed = plan(workshop_of([ana, sewer(2, 60, hats: 1, held: stock(110, 10))], stock(300, 0)))
  expect amounts_in(proposed.top_ups) == [(1, 300, 0)]
  expect not proposed.recalls.has(1)
}

test "as many pieces move as the giver can then spare the materials for" {
  // Her cape takes all of her time, but waits for velvet. Each hat that leaves gives her time for
  // a bow, so she keeps one of its plumes, and the store has to make that up.
  var ana = sewer(1, 1200, hats: 20, held: stock(2200, 260))
  ana.add_pieces(Design { id: 3, minutes: 1200, takes: Map.of_pairs([(3, 1)]) }, 1)
  ana.add_pieces(Design { id: 4, minutes: 60, takes: Map.of_pairs([(plumes, 1)]) }, 20)
  expect moves_in(plan(workshop_of([ana, sewer(2, 1200)], stock(0, 7))))[0] == (1, 2, 7)
}

test "a hat whose move would do harm goes to the next sewer, or fewer go" {
  // Sewer 2 has most time, but a hat for her would bring the satin for her cape, which has no
  // velvet.
  var waiting = sewer(2, 6000)
  waiting.add_pieces(Design { id: 3, minutes: 200, takes: Map.of_pairs([(satin, 330), (3, 1)]) }, 1)
  sewers = [sewer(1, 0, hats: 1), waiting, sewer(3, 60), sewer(4, 180, hats: 3)]
  expect moves_in(plan(workshop_of(sewers, stock(440, 52)))) == [(1, 3, 1)]

  // A third hat would take the satin for sewer 3's cape.
  few = [sewer(1, 0, hats: 3), sewer(2, 600), sewer(3, 200, capes: 1)]
  expect moves_in(plan(workshop_of(few, stock(520, 99)))) == [(1, 2, 2)]
}

test "a move that needs nothing from the top-ups is still left out if it loses work" {
  // The bow would bring the plumes for sewer 1's hat, which would then take the satin for the cape.
  var leaver = sewer(2, 0, held: stock(0, 14))
  leaver.add_pieces(Design { id: 3, minutes: 60, takes: Map.of_pairs([(plumes, 1)]) }, 1)
  sewers = [sewer(1, 120, hats: 1), leaver, sewer(3, 200, capes: 1)]
  expect careful_draft(workshop_of(sewers, stock(409, 0)), trials: 0).moves.is_empty()
  expect careful_draft(workshop_of(sewers, stock(410, 0)), trials: 0).moves.size == 1
}

test "an empty workshop has an empty plan" { expect plan(workshop_of([])).moves.is_empty() }

// ## Drawn workshops, checked against the model

fn stock_of(amounts: [Int]) -> Stock {
  var made = Stock {}
  for material, units in amounts {
    if units > 0 { made.add(material, units) }
  }

  made
}

// The same workshop, as the planner takes it.
fn to_workshop(plain: Model) -> Workshop {
  designs = List.filled_by(plain.designs.size, id => {
    var takes = Map<Int, workload.Positive>()
    for material, units in plain.designs[id].takes {
      if units > 0 { takes[material] = units }
    }

    Design { id, minutes: plain.designs[id].minutes, takes }
  })

  sewers = List.filled_by(plain.homes.size, id => {
    home = plain.homes[id]
    var made = Sewer {
      id,
      minutes_left: home.minutes_left,
      repair_minutes: home.repair_minutes,
      held: stock_of(home.balance),
      overdrawn: stock_of(home.balance.map(units => -units)),
    }

    for design in designs { made.add_pieces(design, home.to_sew[design.id]) }

    made
  })

  workshop_of(sewers, stock_of(plain.store))
}

// A plan's top-ups or recalls, as the model gives them.
fn to_lists(plain: Model, by_sewer: Map<Int, Stock>) -> List<List<Int>> {
  List.filled_by(plain.homes.size, id => {
    hers = by_sewer.get(id) else Stock {}
    List.filled_by(plain.store.size, material => Int(hers.of(material)))
  })
}

fn after_moves(take plain: Model, moves: [Move]) -> Model {
  for move in moves { plain.carry_out(move) }

  plain
}

// ### Moves

test "each move relieves an overloaded sewer, and its receiver can finish it" (seed: u64) {
  for at_first in drawn.of_every_shape(seed) {
    var plain = copy at_first
    for move in plan(to_workshop(at_first)).moves {
      held = plain.homes[move.giver_id].loose()
      expect plain.free_minutes(move.giver_id) < 0
      expect move.carried.all((material, carried) => carried.from_giver <= held[material])

      plain.carry_out(move)
      expect plain.homes[move.giver_id].to_sew[move.design.id] >= 0
      expect plain.store.all(units => units >= 0)
      expect plain.free_minutes(move.receiver_id) >= 0

      receiver = plain.homes[move.receiver_id]
      needs = plain.materials_for(receiver.to_sew)
      for material, takes in plain.designs[move.design.id].takes {
        expect takes == 0 or receiver.balance[material] >= needs[material]
      }
    }
  }
}

test "a plan says by how much its moves leave each sewer overloaded" (seed: u64) {
  for at_first in drawn.of_every_shape(seed) {
    proposed = plan(to_workshop(at_first))
    moved = after_moves(at_first, proposed.moves)
    for id in 0..moved.homes.size {
      expect (proposed.minutes_over.get(id) else 0) == max(-moved.free_minutes(id), 0)
    }
  }
}

// It's easy if one hat's going would put her right. The planner is greedy, so it may miss others.
test "a plan misses no easy move of one hat, unless that would lose work" (seed: u64) {
  for at_first in drawn.hats_and_capes().draw(seed) {
    moved = after_moves(at_first, plan(to_workshop(at_first)).moves)
    for giver, home in moved.homes {
      if not (-60 <= moved.free_minutes(giver) < 0 and home.to_sew[drawn.hat] > 0) { continue }

      for receiver in 0..moved.homes.size {
        if not moved.could_take_one(receiver, drawn.hat) { continue }

        var after = copy moved
        after.move_one(giver, receiver, drawn.hat)
        expect after.topped_up().minutes_sewn() < moved.topped_up().minutes_sewn()
      }
    }
  }
}

// This looks at each move by itself, against what the giver held just before it.
fn expect_each_move_leaves_enough(at_first: Model, moves: [Move]) {
  var plain = copy at_first
  for move in moves {
    held_before = plain.homes[move.giver_id].loose()
    plain.carry_out(move)
    expect plain.can_finish(move.giver_id) == plain.sew(move.giver_id, held_before)
  }
}

// Moves that each pass that check can still fail this one, which goes by what she held at first.
// One takes material that she has no time to use, and a later one frees the time.
fn expect_all_moves_leave_enough(at_first: Model, moves: [Move]) {
  var staying = copy at_first
  for move in moves {
    staying.homes[move.giver_id].to_sew[move.design.id] -= move.pieces
  }

  for id, home in after_moves(at_first, moves).homes {
    needs = staying.materials_for(staying.can_finish(id))
    for material, units in home.loose() { expect units >= needs[material] }
  }
}

test "neither one move nor all of them cost a giver a piece that she could finish" (seed: u64) {
  for at_first in drawn.of_every_shape(seed) {
    moves = plan(to_workshop(at_first)).moves
    expect_each_move_leaves_enough(at_first, moves)
    expect_all_moves_leave_enough(at_first, moves)
  }
}

// Only a large workshop runs out of trials, so this allows a small one just a few.
test "however soon the trials run out, no work is lost and the givers keep enough" (seed: u64) {
  var rng = random.new(seed)
  for at_first in drawn.of_every_shape(seed) {
    moves = careful_draft(to_workshop(at_first), trials: rng.below(4)).moves
    expect_all_moves_leave_enough(at_first, moves)

    var moved = copy at_first
    for move in moves {
      Workshop { sewers, store } = to_workshop(moved)
      (giver, receiver) = (sewers[move.giver_id], sewers[move.receiver_id])
      expect reassign.decide(giver, receiver, store, move.design, move.pieces) == move
      moved.carry_out(move)
    }

    expect moved.topped_up().minutes_sewn() >= at_first.topped_up().minutes_sewn()
  }
}

// ### Top-ups, recalls and purchases

test "top-ups are the model's, and what stays in the store would help nobody" (seed: u64) {
  for at_first in drawn.of_every_shape(seed) {
    proposed = plan(to_workshop(at_first))
    (moved, sent) = (after_moves(at_first, proposed.moves), to_lists(at_first, proposed.top_ups))
    var topped_up = copy moved
    expect sent == topped_up.top_up()
    expect topped_up.store.all(units => units >= 0)

    for id, home in moved.homes {
      (allotted, needs) = (model.added(home.loose(), sent[id]), moved.materials_for(home.to_sew))
      for material, units in sent[id] { expect units == 0 or allotted[material] <= needs[material] }

      expect moved.sew(id, model.added(allotted, topped_up.store)) == moved.sew(id, allotted)
    }
  }
}

test "recalls are the model's, undo no top-up, and cost nobody a piece" (seed: u64) {
  for at_first in drawn.of_every_shape(seed) {
    proposed = plan(to_workshop(at_first))
    (sent, taken) = (to_lists(at_first, proposed.top_ups), to_lists(at_first, proposed.recalls))
    moved = after_moves(at_first, proposed.moves)
    var recalled = copy moved
    expect taken == recalled.top_up_and_recall()

    topped_up = moved.topped_up()
    for id, home in moved.homes {
      allotted = model.added(home.loose(), sent[id])
      for material, units in taken[id] {
        expect units <= allotted[material] and min(units, sent[id][material]) == 0
      }

      // She loses none now, nor once she has been sent what her finished pieces took of her top-up.
      expect recalled.can_finish(id) == topped_up.can_finish(id)
      expect moved.sew(id, model.less(allotted, taken[id])) == moved.sew(id, allotted)
    }
  }
}

test "what's to buy is what all the work needs, beyond all that there is" (seed: u64) {
  for at_first in drawn.of_every_shape(seed) {
    proposed = plan(to_workshop(at_first))
    moved = after_moves(at_first, proposed.moves)
    for material, in_store in moved.store {
      needed = moved.homes.sum(home => moved.materials_for(home.to_sew)[material])
      held = moved.homes.sum(home => home.loose()[material])
      expect proposed.to_buy.of(material) == max(needed - held - in_store, 0)
    }
  }
}

// ### The whole plan

test "following a plan never leaves less that can be finished than top-ups alone" (seed: u64) {
  for at_first in drawn.of_every_shape(seed) {
    (at_least, proposed) = (at_first.topped_up().minutes_sewn(), plan(to_workshop(at_first)))
    var plain = after_moves(at_first, proposed.moves)
    for id, sent in to_lists(at_first, proposed.top_ups) {
      for material, units in sent { plain.issue(id, material, units) }
    }

    expect plain.minutes_sewn() >= at_least

    for id, taken in to_lists(at_first, proposed.recalls) {
      for material, units in taken { plain.issue(id, material, -units) }
    }

    expect plain.minutes_sewn() >= at_least
  }
}

import ./planner/drawn { to_workshop }
import ./planner/model { Model, after_moves }
import ./samples { plumes, satin, sewer, stock, workshop_of }
import ./workload { Design, Sewer }

// ## Examples

// Each is the giver, the receiver and the number of pieces.
fn moves_in(plan: Plan) -> List<(Int, Int, Int)> {
  plan.moves.map(move => (move.giver_id, move.receiver_id, move.pieces))
}

// Each is the sewer, the satin and the plumes.
fn amounts_in(by_sewer: Map<Int, Stock>) -> List<(Int, Int, Int)> {
  by_sewer.map((id, amounts) => (id, amounts.of(satin), amounts.of(plumes)))
}

test "extra work goes first to whoever has most time, and what's left is reported" {
  ana = sewer(1, 120, hats: 10, held: stock(1100, 130))
  proposed = plan(workshop_of([ana, sewer(2, 130), sewer(3, 300), sewer(4, 59)]))
  expect moves_in(proposed) == [(1, 3, 5), (1, 2, 2)]
  expect proposed.minutes_over == Map.of_pairs([(1, 60)])
  expect proposed.top_ups.is_empty() and proposed.to_buy.amounts.is_empty()
}

test "only as much work moves as there are materials for" {
  ana = sewer(1, 0, hats: 10, held: stock(1100, 30))
  proposed = plan(workshop_of([ana, sewer(2, 6000)], stock(0, 10)))
  expect moves_in(proposed) == [(1, 2, 3)]
  expect proposed.to_buy.of(plumes) == 90 and proposed.to_buy.of(satin) == 0
}

test "a sewer who hands over a long piece can take a short one" {
  // Only sewer 2 has plumes, and she has no time until her cape has gone.
  sewers = [sewer(1, 0, hats: 2), sewer(2, 150, capes: 1, held: stock(0, 26)), sewer(3, 200)]
  expect moves_in(plan(workshop_of(sewers, stock(9999, 0)))) == [(2, 3, 1), (1, 2, 2)]
}

test "top-ups complete whole pieces that there's time for" {
  sewers = [sewer(1, 120, hats: 5, held: stock(200, 0)), sewer(2, 180, hats: 3)]
  proposed = plan(workshop_of(sewers, stock(1000, 50)))
  expect amounts_in(proposed.top_ups) == [(1, 20, 26), (2, 110, 13)]
}

test "what the store lacks is recalled from someone who can't use it" {
  (idle, busy) = (sewer(1, 0, held: stock(500, 5)), sewer(2, 60, hats: 3, held: stock(330, 39)))
  proposed = plan(workshop_of([idle, busy, sewer(3, 60, hats: 1)]))
  expect amounts_in(proposed.recalls) == [(1, 110, 5), (2, 0, 8)]
  expect proposed.to_buy.of(plumes) == 8
}

test "a sewer keeps the plumes for her hats while her cape waits for satin" {
  ana = sewer(1, 200, hats: 3, capes: 1, held: stock(220, 39))
  proposed = plan(workshop_of([ana, sewer(2, 120, hats: 2, held: stock(220, 0))]))
  expect amounts_in(proposed.recalls) == [(1, 0, 13)]
}

test "a sewer keeps the plumes for her bows if her finished pieces take some of her cape's top-up" {
  bow = Design { id: 3, minutes: 60, takes: Map.of_pairs([(plumes, 1)]) }
  var ana = Sewer { ..sewer(1, 200, capes: 1, held: stock(0, 3)), overdrawn: stock(20, 0) }
  ana.add_pieces(bow, 3)
  proposed = plan(workshop_of([ana, sewer(2, 60, hats: 1, held: stock(110, 10))], stock(300, 0)))
  expect amounts_in(proposed.top_ups) == [(1, 300, 0)]
  expect not proposed.recalls.has(1)
}

test "as many pieces move as the giver can then spare the materials for" {
  // Her cape takes all of her time, but waits for velvet. Each hat that leaves gives her time for
  // a bow, so she keeps one of its plumes, and the store has to make that up.
  var ana = sewer(1, 1200, hats: 20, held: stock(2200, 260))
  ana.add_pieces(Design { id: 3, minutes: 1200, takes: Map.of_pairs([(3, 1)]) }, 1)
  ana.add_pieces(Design { id: 4, minutes: 60, takes: Map.of_pairs([(plumes, 1)]) }, 20)
  expect moves_in(plan(workshop_of([ana, sewer(2, 1200)], stock(0, 7))))[0] == (1, 2, 7)
}

test "a hat whose move would do harm goes to the next sewer, or fewer go" {
  // Sewer 2 has most time, but a hat for her would bring the satin for her cape, which has no
  // velvet.
  var waiting = sewer(2, 6000)
  waiting.add_pieces(Design { id: 3, minutes: 200, takes: Map.of_pairs([(satin, 330), (3, 1)]) }, 1)
  sewers = [sewer(1, 0, hats: 1), waiting, sewer(3, 60), sewer(4, 180, hats: 3)]
  expect moves_in(plan(workshop_of(sewers, stock(440, 52)))) == [(1, 3, 1)]

  // A third hat would take the satin for sewer 3's cape.
  few = [sewer(1, 0, hats: 3), sewer(2, 600), sewer(3, 200, capes: 1)]
  expect moves_in(plan(workshop_of(few, stock(520, 99)))) == [(1, 2, 2)]
}

test "an empty workshop has an empty plan" { expect plan(workshop_of([])).moves.is_empty() }

// ## Drawn workshops, checked against the model

// A plan's top-ups or recalls, as the model gives them.
fn to_lists(plain: Model, by_sewer: Map<Int, Stock>) -> List<List<Int>> {
  List.filled_by(plain.homes.size, id => {
    hers = by_sewer.get(id) else Stock {}
    List.filled_by(plain.store.size, material => Int(hers.of(material)))
  })
}

test "a plan says by how much its moves leave each sewer overloaded" (seed: u64) {
  for at_first in drawn.of_every_shape(seed) {
    proposed = plan(to_workshop(at_first))
    moved = after_moves(at_first, proposed.moves)
    for id in 0..moved.homes.size {
      expect (proposed.minutes_over.get(id) else 0) == max(-moved.free_minutes(id), 0)
    }
  }
}

test "top-ups are the model's, and what stays in the store would help nobody" (seed: u64) {
  for at_first in drawn.of_every_shape(seed) {
    proposed = plan(to_workshop(at_first))
    (moved, sent) = (after_moves(at_first, proposed.moves), to_lists(at_first, proposed.top_ups))
    var topped_up = copy moved
    expect sent == topped_up.top_up()
    expect topped_up.store.all(units => units >= 0)

    for id, home in moved.homes {
      (allotted, needs) = (model.added(home.loose(), sent[id]), moved.materials_for(home.to_sew))
      for material, units in sent[id] { expect units == 0 or allotted[material] <= needs[material] }

      expect moved.sew(id, model.added(allotted, topped_up.store)) == moved.sew(id, allotted)
    }
  }
}

test "recalls are the model's, undo no top-up, and cost nobody a piece" (seed: u64) {
  for at_first in drawn.of_every_shape(seed) {
    proposed = plan(to_workshop(at_first))
    (sent, taken) = (to_lists(at_first, proposed.top_ups), to_lists(at_first, proposed.recalls))
    moved = after_moves(at_first, proposed.moves)
    var recalled = copy moved
    expect taken == recalled.top_up_and_recall()

    topped_up = moved.topped_up()
    for id, home in moved.homes {
      allotted = model.added(home.loose(), sent[id])
      for material, units in taken[id] {
        expect units <= allotted[material] and min(units, sent[id][material]) == 0
      }

      // She loses none now, nor once she has been sent what her finished pieces took of her top-up.
      expect recalled.can_finish(id) == topped_up.can_finish(id)
      expect moved.sew(id, model.less(allotted, taken[id])) == moved.sew(id, allotted)
    }
  }
}

test "what's to buy is what all the work needs, beyond all that there is" (seed: u64) {
  for at_first in drawn.of_every_shape(seed) {
    proposed = plan(to_workshop(at_first))
    moved = after_moves(at_first, proposed.moves)
    for material, in_store in moved.store {
      needed = moved.homes.sum(home => moved.materials_for(home.to_sew)[material])
      held = moved.homes.sum(home => home.loose()[material])
      expect proposed.to_buy.of(material) == max(needed - held - in_store, 0)
    }
  }
}

test "following a plan never leaves less that can be finished than top-ups alone" (seed: u64) {
  for at_first in drawn.of_every_shape(seed) {
    (at_least, proposed) = (at_first.topped_up().minutes_sewn(), plan(to_workshop(at_first)))
    var plain = after_moves(at_first, proposed.moves)
    for id, sent in to_lists(at_first, proposed.top_ups) {
      for material, units in sent { plain.issue(id, material, units) }
    }

    expect plain.minutes_sewn() >= at_least

    for id, taken in to_lists(at_first, proposed.recalls) {
      for material, units in taken { plain.issue(id, material, -units) }
    }

    expect plain.minutes_sewn() >= at_least
  }
}

// Checks the moves for drawn workshops against the model. src/planner.tests has examples of moves.
import random
import /src/samples { plumes, sewer, stock, workshop_of }
import ./drawn { to_workshop }
import ./model { Model, after_moves }

fn moves_for(plain: Model) -> List<Move> {
  var workshop = to_workshop(plain)
  rebalance(edit workshop)
}

test "each move relieves an overloaded sewer, and its receiver can finish it" (seed: u64) {
  for at_first in drawn.of_every_shape(seed) {
    var plain = copy at_first
    for move in moves_for(at_first) {
      held = plain.homes[move.giver_id].loose()
      expect plain.free_minutes(move.giver_id) < 0
      expect move.carried.all((material, carried) => carried.from_giver <= held[material])

      plain.carry_out(move)
      expect plain.homes[move.giver_id].to_sew[move.design.id] >= 0
      expect plain.store.all(units => units >= 0)
      expect plain.free_minutes(move.receiver_id) >= 0

      receiver = plain.homes[move.receiver_id]
      needs = plain.materials_for(receiver.to_sew)
      for material, takes in plain.designs[move.design.id].takes {
        expect takes == 0 or receiver.balance[material] >= needs[material]
      }
    }
  }
}

// It's easy if one hat's going would put her right. The planner is greedy, so it may miss others.
test "a plan misses no easy move of one hat, unless that would lose work" (seed: u64) {
  for at_first in drawn.hats_and_capes().draw(seed) {
    moved = after_moves(at_first, moves_for(at_first))
    for giver, home in moved.homes {
      if not (-60 <= moved.free_minutes(giver) < 0 and home.to_sew[drawn.hat] > 0) { continue }

      for receiver in 0..moved.homes.size {
        if not moved.could_take_one(receiver, drawn.hat) { continue }

        var after = copy moved
        after.move_one(giver, receiver, drawn.hat)
        expect after.topped_up().minutes_sewn() < moved.topped_up().minutes_sewn()
      }
    }
  }
}

// This looks at each move by itself, against what the giver held just before it.
fn expect_each_move_leaves_enough(at_first: Model, moves: [Move]) {
  var plain = copy at_first
  for move in moves {
    held_before = plain.homes[move.giver_id].loose()
    plain.carry_out(move)
    expect plain.can_finish(move.giver_id) == plain.sew(move.giver_id, held_before)
  }
}

// Moves that each pass that check can still fail this one, which goes by what she held at first.
// One takes material that she has no time to use, and a later one frees the time.
fn expect_all_moves_leave_enough(at_first: Model, moves: [Move]) {
  var staying = copy at_first
  for move in moves {
    staying.homes[move.giver_id].to_sew[move.design.id] -= move.pieces
  }

  for id, home in after_moves(at_first, moves).homes {
    needs = staying.materials_for(staying.can_finish(id))
    for material, units in home.loose() { expect units >= needs[material] }
  }
}

test "neither one move nor all of them cost a giver a piece that she could finish" (seed: u64) {
  for at_first in drawn.of_every_shape(seed) {
    moves = moves_for(at_first)
    expect_each_move_leaves_enough(at_first, moves)
    expect_all_moves_leave_enough(at_first, moves)
  }
}

// Only a large workshop runs out of trials, so this allows a small one just a few.
test "however soon the trials run out, no work is lost and the givers keep enough" (seed: u64) {
  var rng = random.new(seed)
  for at_first in drawn.of_every_shape(seed) {
    moves = careful_draft(to_workshop(at_first), trials: rng.below(4)).moves
    expect_all_moves_leave_enough(at_first, moves)

    var moved = copy at_first
    for move in moves {
      Workshop { sewers, store } = to_workshop(moved)
      (giver, receiver) = (sewers[move.giver_id], sewers[move.receiver_id])
      expect reassign.decide(giver, receiver, store, move.design, move.pieces) == move
      moved.carry_out(move)
    }

    expect moved.topped_up().minutes_sewn() >= at_first.topped_up().minutes_sewn()
  }
}

test "a move that needs nothing from the top-ups is still left out if it loses work" {
  // The bow would bring the plumes for sewer 1's hat, which would then take the satin for the cape.
  var leaver = sewer(2, 0, held: stock(0, 14))
  leaver.add_pieces(Design { id: 3, minutes: 60, takes: Map.of_pairs([(plumes, 1)]) }, 1)
  sewers = [sewer(1, 120, hats: 1), leaver, sewer(3, 200, capes: 1)]
  expect careful_draft(workshop_of(sewers, stock(409, 0)), trials: 0).moves.is_empty()
  expect careful_draft(workshop_of(sewers, stock(410, 0)), trials: 0).moves.size == 1
}

test "once trials run out, no move takes a top-up, even one that her finished pieces would cut short" {
  // Her gown has no velvet, so the satin is for her cape. The hat could go with some of it.
  var ana = Sewer {
    ..sewer(1, 200, hats: 1, capes: 1, held: stock(0, 13)),
    overdrawn: stock(20, 0),
  }

  ana.add_pieces(Design { id: 0, minutes: 200, takes: Map.of_pairs([(3, 1)]) }, 1)
  workshop = workshop_of([ana, sewer(2, 60)], stock(300, 0))
  expect careful_draft(workshop, trials: 1).moves.size == 1
  expect careful_draft(workshop, trials: 0).moves.is_empty()
}

test "once trials run out, a giver is passed over if her remaining work waits for a top-up" {
  (held, moves) = each((stock(110, 13), 1), (stock(109, 13), 0))
  workshop = workshop_of([sewer(1, 60, hats: 2, held: held), sewer(2, 60)], stock(999, 99))
  expect careful_draft(workshop, trials: 0).moves.size == moves
}

// A slow, plain workshop to check plans against. It sews a piece at a time and recalls a unit at a
// time, and shares no calculation with the planner. Sewers, designs and materials are numbered from
// 0, and each list has an item for every one of them.
import /src/reassign { Move }

pub data Terms { minutes: Int, takes: List<Int> }

pub data Home {
  minutes_left: Int,
  repair_minutes: Int,
  to_sew: List<Int>,
  // What she holds, less what her finished pieces take. It's negative if they take more.
  balance: List<Int>,
}

// What she has for her unsewn pieces.
pub fn Home.loose(self) -> List<Int> { @balance.map(units => max(units, 0)) }

pub data Model { designs: List<Terms>, homes: List<Home>, store: List<Int> }

pub fn added(first: [Int], second: [Int]) -> List<Int> {
  List.filled_by(first.size, at => first[at] + second[at])
}

pub fn less(first: [Int], second: [Int]) -> List<Int> {
  List.filled_by(first.size, at => first[at] - second[at])
}

// ## Sewing

pub fn Model.minutes_for(self, pieces: [Int]) -> Int {
  var minutes = 0
  for design, terms in @designs { minutes += pieces[design] * terms.minutes }

  minutes
}

pub fn Model.materials_for(self, pieces: [Int]) -> List<Int> {
  var needs: List<Int> = List.filled(@store.size, 0)
  for design, terms in @designs {
    for material, units in terms.takes { needs[material] += pieces[design] * units }
  }

  needs
}

pub fn Model.free_minutes(self, sewer: Int) -> Int {
  home = @homes[sewer]
  home.minutes_left - home.repair_minutes - @minutes_for(home.to_sew)
}

// She sews her longest pieces first, until her time or this stock runs out. Returns how many of
// each design get done.
pub fn Model.sew(self, sewer: Int, take stock: List<Int>) -> List<Int> {
  home = @homes[sewer]
  var minutes = home.minutes_left - home.repair_minutes
  var done: List<Int> = List.filled(@designs.size, 0)
  longest_first = List.filled_by(@designs.size, at => at).sorted_by(at => -@designs[at].minutes)
  for design in longest_first {
    terms = @designs[design]
    for _ in 0..home.to_sew[design] {
      left = less(stock, terms.takes)
      if minutes < terms.minutes or left.any(units => units < 0) { break }

      minutes -= terms.minutes
      stock = left
      done[design] += 1
    }
  }

  done
}

pub fn Model.can_finish(self, sewer: Int) -> List<Int> { @sew(sewer, @homes[sewer].loose()) }

// What everyone can finish with what she holds now.
pub fn Model.minutes_sewn(self) -> Int {
  List.filled_by(@homes.size, sewer => @minutes_for(@can_finish(sewer))).sum()
}

// Of each material, the most that she'd use with plenty of everything, with what she holds, or with
// this stock.
fn Model.keeps(self, sewer: Int, stock: [Int]) -> List<Int> {
  home = @homes[sewer]
  stocks = [@materials_for(home.to_sew), home.loose(), copy stock]
  used = stocks.map(each_stock => @materials_for(@sew(sewer, each_stock)))
  List.filled_by(@store.size, at => max(used[0][at], max(used[1][at], used[2][at])))
}

// ## Moves

pub fn Model.carry_out(edit self, move: Move) {
  @hand_over(move.giver_id, move.receiver_id, move.design.id, move.pieces)
  for material, carried in move.carried {
    @issue(move.giver_id, material, -carried.from_giver)
    @issue(move.receiver_id, material, carried.from_giver + carried.from_store)
  }
}

pub fn after_moves(take plain: Model, moves: [Move]) -> Model {
  for move in moves { plain.carry_out(move) }

  plain
}

// She has the time for one more, and she and the store have the materials for all of her work.
pub fn Model.could_take_one(self, sewer: Int, design: Int) -> Bool {
  (home, terms) = (@homes[sewer], @designs[design])
  needs = added(@materials_for(home.to_sew), terms.takes)
  @free_minutes(sewer) >= terms.minutes
    and less(added(home.balance, @store), needs).all(units => units >= 0)
}

// What the receiver lacks comes from what the giver can spare, and then from the store.
pub fn Model.move_one(edit self, giver: Int, receiver: Int, design: Int) {
  @hand_over(giver, receiver, design, 1)
  (held, wants) = (@homes[giver].loose(), @materials_for(@homes[receiver].to_sew))
  keeps = @keeps(giver, held)
  for material in 0..@store.size {
    if @designs[design].takes[material] == 0 { continue }

    lacking = max(wants[material] - @homes[receiver].balance[material], 0)
    @issue(giver, material, -min(lacking, max(held[material] - keeps[material], 0)))
    @issue(receiver, material, lacking)
  }
}

fn Model.hand_over(edit self, giver: Int, receiver: Int, design: Int, pieces: Int) {
  @homes[giver].to_sew[design] -= pieces
  @homes[receiver].to_sew[design] += pieces
}

// ## Top-ups and recalls

// Negative units are a return.
pub fn Model.issue(edit self, sewer: Int, material: Int, units: Int) {
  @homes[sewer].balance[material] += units
  @store[material] -= units
}

// Each in turn is sent what she'd use of the store. Returns what each gets.
pub fn Model.top_up(edit self) -> List<List<Int>> {
  var top_ups = List<List<Int>>()
  for sewer in 0..@homes.size {
    loose = @homes[sewer].loose()
    used = @materials_for(@sew(sewer, added(loose, @store)))
    sent = less(used, loose).map(units => max(units, 0))
    for material, units in sent { @issue(sewer, material, units) }

    top_ups.push(sent)
  }

  top_ups
}

pub fn Model.topped_up(self) -> Model {
  var after = copy self
  _ = after.top_up()
  after
}

// Tops everyone up, and then recalls twice: what no piece of hers needs, and what she won't use in
// time. Returns what each gives back.
pub fn Model.top_up_and_recall(edit self) -> List<List<Int>> {
  at_first = @homes.map(home => home.loose())
  sent = @top_up()

  // All of a top-up counts here, even if her finished pieces took some.
  allotted = List.filled_by(sent.size, sewer => added(at_first[sewer], sent[sewer]))
  var left = copy allotted
  @call_back(edit left, @homes.map(home => @materials_for(home.to_sew)))
  usable = List.filled_by(left.size, sewer => @keeps(sewer, left[sewer]))
  @call_back(edit left, usable)
  List.filled_by(left.size, sewer => less(allotted[sewer], left[sewer]))
}

// Takes back one unit at a time, from the first sewer who has more than she wants, until the store
// could cover what the others lack.
fn Model.call_back(edit self, edit has: List<List<Int>>, wants: [List<Int>]) {
  for material in 0..@store.size {
    var lacking = 0
    for sewer, hers in has { lacking += max(wants[sewer][material] - hers[material], 0) }

    for sewer in 0..has.size {
      while @store[material] < lacking and has[sewer][material] > wants[sewer][material] {
        has[sewer][material] -= 1
        @issue(sewer, material, -1)
      }
    }
  }
}

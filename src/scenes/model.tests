// A plain workshop in memory, written from SPEC.md and NOTES.md. It shares no code with the server.
// Sewers, materials and designs are numbered from 0, and each change returns whether it's allowed.
import json { Json }

// `quantity` and `waste` have an item for each material.
pub data Terms {
  cents: Int,
  minutes: Int,
  repair_minutes: Int,
  quantity: [Int; 2],
  waste: [Int; 2],
}

// A hat and a cape, which differ in everything so that a mix-up shows.
pub const designs: [Terms; 2] = [
  Terms { cents: 1250, minutes: 60, repair_minutes: 20, quantity: [2, 3], waste: [1, 2] },
  Terms { cents: 4005, minutes: 150, repair_minutes: 45, quantity: [7, 0], waste: [4, 0] },
]

pub const longest_first: [Int; 2] = [1, 0]

pub fn takes(design: Int, material: Int) -> Int {
  designs[design].quantity[material] + designs[design].waste[material]
}

// Every unit that she was issued is in one of the first five piles.
pub data Piles {
  used: Int = 0,
  returned: Int = 0,
  waste: Int = 0,
  held: Int = 0,
  missing: Int = 0,
  allowance: Int = 0,
}

pub Piles is Json

fn Piles.can_find(self, units: Int) -> Bool { units <= @held + @missing + @waste }

fn Piles.take_out(edit self, units: Int) {
  for _ in 0..units {
    if @held > 0 { @held -= 1 } else if @missing > 0 { @missing -= 1 } else { @waste -= 1 }
  }
}

// Units leave what she holds, and normal waste excuses what it can of all that has gone.
fn Piles.lose(edit self, units: Int) {
  @held -= units
  @missing += units
  excused = min(@missing, @allowance - @waste)
  @missing -= excused
  @waste += excused
}

pub data Home {
  week: [Int; 7] = [0; 7],
  dates: Map<Int, Int> = Map(),
  piles: [Piles; 2] = [Piles {}, Piles {}],
}

// `sewer` is its maker, and `home` is whoever has it, or had it last.
pub data Piece { sewer: Int, home: Int, design: Int, state: Text = "to_sew" }

pub fn Piece.mender(self) -> Int? {
  if @state == "in_repair" and @home != @sewer { @home } else { none }
}

// Day 0 is a Monday.
pub data Workshop {
  today: Int = 0,
  parade: Int = 0,
  days_off: List<Int> = [],
  repair_days: Int = 0,
  store: [Int; 2] = [0, 0],
  homes: [Home; 3] = [Home {}, Home {}, Home {}],
  pieces: List<Piece> = [],
}

// ## Materials

pub fn Workshop.deliver(edit self, material: Int, units: Int) -> Bool {
  if @store[material] + units < 0 { return false }
  @store[material] += units
  true
}

pub fn Workshop.issue(edit self, sewer: Int, material: Int, units: Int) -> Bool {
  if not @deliver(material, -units) { return false }
  @homes[sewer].piles[material].held += units
  true
}

pub fn Workshop.take_back(edit self, sewer: Int, material: Int, units: Int) -> Bool {
  edit piles = @homes[sewer].piles[material]
  if not piles.can_find(units) { return false }
  piles.take_out(units)
  piles.returned += units
  @deliver(material, units)
}

pub fn Workshop.count(edit self, sewer: Int, material: Int, units: Int, begun: [Int]) -> Bool {
  (unsewn, finished) = (@pieces_in(sewer, "to_sew"), @pieces_in(sewer, "finished"))
  if not begun.all(at => unsewn.has(at) or finished.has(at)) { return false }

  named = finished + unsewn.filter(at => begun.has(at))
  begun_waste = named.sum(at => designs[@pieces[at].design].waste[material])
  edit piles = @homes[sewer].piles[material]
  if not piles.can_find(units) { return false }
  piles.take_out(units)
  piles.lose(piles.held)
  excused = min(piles.missing, begun_waste)
  piles.missing -= excused
  piles.held = units + excused
  true
}

// ## Pieces

// The positions of her pieces that are in this state.
pub fn Workshop.pieces_in(self, sewer: Int, state: Str) -> List<Int> {
  List
    .filled_by(@pieces.size, at => Int(at))
    .filter(at => @pieces[at].sewer == sewer and @pieces[at].state == state)
}

// The positions of the repairs that she has, whoever made them.
pub fn Workshop.repairs_at(self, sewer: Int) -> List<Int> {
  List
    .filled_by(@pieces.size, at => Int(at))
    .filter(at => @pieces[at].home == sewer and @pieces[at].state == "in_repair")
}

pub fn Workshop.assign(edit self, sewer: Int, design: Int, pieces: Int) {
  for _ in 0..pieces { @pieces.push(Piece { sewer, home: sewer, design }) }
}

fn Workshop.change_state(edit self, batch: [Int], from: [Str], to: Str) -> Bool {
  if not batch.all(at => from.has(@pieces[at].state)) { return false }
  for at in batch { @pieces[at].state = to }
  true
}

pub fn Workshop.cancel(edit self, sewer: Int, batch: [Int]) -> Bool {
  batch.all(at => @pieces[at].sewer == sewer) and @change_state(batch, ["to_sew"], "cancelled")
}

// What a hand-in has to leave for her other finished pieces. It's 0 unless an unmarked piece in the
// batch takes this material.
fn Workshop.kept_for_finished(self, sewer: Int, batch: [Int], material: Int) -> Int {
  unmarked = batch.filter(at => @pieces[at].state == "to_sew")
  if unmarked.all(at => takes(@pieces[at].design, material) == 0) { return 0 }

  at_home = @pieces_in(sewer, "finished").filter(at => not batch.has(at))
  at_home.sum(at => designs[@pieces[at].design].quantity[material])
}

pub fn Workshop.hand_in(edit self, sewer: Int, batch: [Int]) -> Bool {
  sewn = batch.filter(at => @pieces[at].state != "in_repair").map(at => designs[@pieces[at].design])
  used = [0, 1].map(material => sewn.sum(terms => terms.quantity[material]))
  kept = [0, 1].map(material => @kept_for_finished(sewer, batch, material))
  if batch.any(at => @pieces[at].home != sewer)
      or [0, 1].any(
        material => not @homes[sewer].piles[material].can_find(used[material] + kept[material])
      )
      or not @change_state(batch, ["to_sew", "finished", "in_repair"], "handed_in") {
    return false
  }

  for material in 0..2 {
    edit piles = @homes[sewer].piles[material]
    allowed = sewn.sum(terms => terms.waste[material])
    piles.take_out(used[material])
    piles.used += used[material]
    piles.allowance += allowed
    piles.lose(min(allowed, piles.held))
  }

  true
}

pub fn Workshop.mark(edit self, sewer: Int, batch: [Int], finished: Bool) -> Bool {
  var after = copy self
  state = if finished { "finished" } else { "to_sew" }
  if batch.any(at => @pieces[at].sewer != sewer)
      or not after.change_state(batch, ["to_sew", "finished"], state) {
    return false
  }

  if finished and not after.can_hand_in_finished(sewer) { return false }
  self = after
  true
}

pub fn Workshop.can_hand_in_finished(self, sewer: Int) -> Bool {
  var trial = copy self
  trial.hand_in(sewer, @pieces_in(sewer, "finished"))
}

pub fn Workshop.judge(edit self, batch: [Int], verdict: Str) -> Bool {
  if verdict == "accept" { return @change_state(batch, ["handed_in"], "accepted") }
  if verdict == "repair" {
    if not @change_state(batch, ["handed_in"], "in_repair") { return false }
    for at in batch { @pieces[at].home = @pieces[at].sewer }
    return true
  }

  if not @change_state(batch, ["handed_in", "in_repair"], "scrapped") { return false }
  for at in batch.sorted() { @assign(@pieces[at].sewer, @pieces[at].design, 1) }
  true
}

// Tries it on a copy, and keeps that unless it leaves her late with more of other sewers' work.
pub fn Workshop.pass_on(edit self, to: Int, batch: [Int]) -> Bool {
  if batch.any(at => @pieces[at].state != "in_repair") { return false }

  var after = copy self
  for at in batch { after.pieces[at].home = to }

  has_more =
    after.pieces.count(piece => piece.mender() == to) > @pieces.count(piece => piece.mender() == to)
  if has_more and after.minutes_needed(to) > after.minutes_left(to) { return false }
  self = after
  true
}

pub fn Workshop.cents_for(self, sewer: Int, state: Str) -> Int {
  @pieces_in(sewer, state).sum(at => designs[@pieces[at].design].cents)
}

pub fn Workshop.pay(edit self, sewer: Int, stated_cents: Int?) -> Bool {
  if stated_cents is some(cents) and cents != @cents_for(sewer, "accepted") { return false }

  owed = @pieces_in(sewer, "accepted")
  not owed.is_empty() and @change_state(owed, ["accepted"], "paid")
}

// ## Time

pub fn Workshop.set_week(edit self, sewer: Int, week: [Int; 7]) {
  @homes[sewer].week = week
  if week.sum() == 0 {
    for day in @homes[sewer].dates.keys() { @homes[sewer].dates[day] = 0 }
  }
}

pub fn Workshop.set_dates(edit self, sewer: Int, from: Int, to: Int, minutes: Int?) {
  edit dates = @homes[sewer].dates
  for day in from..=to {
    if minutes is some(own) { dates[day] = own } else { _ = dates.swap_remove(day) }
  }
}

pub data Day { number: Int, minutes: Int, is_repair_day: Bool }

pub fn Workshop.calendar(self, sewer: Int) -> List<Day> {
  var days = List<Day>()
  for number in @today..@parade {
    var minutes = @homes[sewer].week[number % 7]
    if @days_off.has(number) { minutes = 0 }
    if @homes[sewer].dates.get(number) is some(own) { minutes = own }
    days.push(Day { number, minutes, is_repair_day: @parade - number <= @repair_days })
  }

  days
}

// Does her repairs a day at a time. A repair day gives only what those use, until today is one.
pub fn Workshop.minutes_left(self, sewer: Int) -> Int {
  days = @calendar(sewer)
  var left = 0, to_repair = @repair_minutes(sewer)
  for day in days {
    repaired = min(to_repair, day.minutes)
    to_repair -= repaired
    left += if day.is_repair_day and not days[0].is_repair_day { repaired } else { day.minutes }
  }

  left
}

pub fn Workshop.finishes_on(self, sewer: Int) -> Int? {
  var to_do = @minutes_needed(sewer)
  for day in @calendar(sewer) {
    if 0 < to_do <= day.minutes { return day.number }
    to_do -= day.minutes
  }

  none
}

// ## Work and moves

pub fn Workshop.to_sew(self, sewer: Int, design: Int) -> List<Int> {
  @pieces_in(sewer, "to_sew").filter(at => @pieces[at].design == design)
}

fn Workshop.repair_minutes(self, sewer: Int) -> Int {
  @repairs_at(sewer).sum(at => designs[@pieces[at].design].repair_minutes)
}

pub fn Workshop.minutes_needed(self, sewer: Int) -> Int {
  @repair_minutes(sewer)
    + @pieces_in(sewer, "to_sew").sum(at => designs[@pieces[at].design].minutes)
}

pub fn Workshop.needed(self, sewer: Int, material: Int) -> Int {
  @pieces_in(sewer, "to_sew").sum(at => takes(@pieces[at].design, material))
}

fn Workshop.set_aside(self, sewer: Int, material: Int) -> Int {
  @pieces_in(sewer, "finished").sum(at => takes(@pieces[at].design, material))
}

// What she holds outside her finished pieces.
pub fn Workshop.loose(self, sewer: Int, material: Int) -> Int {
  max(@homes[sewer].piles[material].held - @set_aside(sewer, material), 0)
}

// Sews one piece at a time, after her repairs, and returns how many of each design get done.
pub fn Workshop.gets_done(self, sewer: Int, minds_time: Bool, minds_materials: Bool) -> [Int; 2] {
  var minutes = @minutes_left(sewer) - @repair_minutes(sewer), done = [0, 0]
  var held = [@loose(sewer, 0), @loose(sewer, 1)]
  for design in longest_first {
    for _ in @to_sew(sewer, design) {
      if minds_time and minutes < designs[design].minutes { break }
      if minds_materials and [0, 1].any(material => held[material] < takes(design, material)) {
        break
      }

      minutes -= designs[design].minutes
      for material in 0..2 { held[material] -= takes(design, material) }
      done[design] += 1
    }
  }

  done
}

// Tries the move on a copy, and keeps that if the receiver can then finish.
pub fn Workshop.move(edit self, from: Int, to: Int, design: Int, pieces: Int) -> Bool {
  unsewn = @to_sew(from, design)
  if unsewn.size < pieces { return false }

  var after = copy self
  for at in unsewn.last_items(pieces) { after.pieces[at] = Piece { sewer: to, home: to, design } }
  if after.minutes_needed(to) > after.minutes_left(to) { return false }

  in_time = after.gets_done(from, minds_time: true, minds_materials: false)
  at_once = after.gets_done(from, minds_time: true, minds_materials: true)
  for material in [0, 1].filter(each_material => takes(design, each_material) > 0) {
    needed = after.needed(to, material) + @set_aside(to, material)
    lacking = max(needed - @homes[to].piles[material].held, 0)
    keeps = max(
      in_time[0] * takes(0, material) + in_time[1] * takes(1, material),
      at_once[0] * takes(0, material) + at_once[1] * takes(1, material),
    )
    spare = max(@loose(from, material) - keeps, 0)
    if not after.take_back(from, material, min(lacking, spare)) { return false }
    if not after.issue(to, material, lacking) { return false }
  }

  self = after
  true
}

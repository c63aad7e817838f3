// Draws small workshops for the planner's tests. To try a new kind of workshop in all of them, add
// a shape to `of_every_shape`.
import random { Rng }
import /src/samples { workshop_of }
import /src/workload { Design, Sewer, Stock }
import ./model { Home, Model, Terms }
import ./workshop { Workshop }

// A number from `low` to `high`, this percentage of the time, and otherwise 0.
data Range { low: Int, high: Int, percent: Int }

fn between(low: Int, high: Int, percent: Int = 100) -> Range { Range { low, high, percent } }

fn exactly(number: Int) -> Range { between(number, number) }

// These are the model's types, with a Range for each number.
data TermsShape { minutes: Range, takes: List<Range> }

data HomeShape {
  minutes_left: Range,
  repair_minutes: Range = exactly(0),
  to_sew: Range,
  held: List<Range>,
  // What her finished pieces lack of a material, if she holds none of it.
  overdrawn: Range = exactly(0),
}

// `draws` is how many workshops of this shape each seed gives.
pub type Shape { designs: List<TermsShape>, homes: List<HomeShape>, store: List<Range>, draws: Int }

pub const hat = 0

// Four sewers share hats and capes, with lifelike amounts of time, satin and plumes.
pub fn hats_and_capes() -> Shape {
  Shape {
    designs: [
      TermsShape { minutes: exactly(60), takes: [exactly(110), exactly(13)] },
      TermsShape { minutes: exactly(200), takes: [exactly(300), exactly(0)] },
    ],
    homes: List.filled(4, HomeShape {
      minutes_left: between(1, 1200, percent: 90),
      repair_minutes: between(1, 120, percent: 75),
      to_sew: between(0, 6),
      held: [between(1, 1200, percent: 90), between(1, 60, percent: 85)],
    }),
    store: [between(1, 1200, percent: 90), between(1, 60, percent: 85)],
    draws: 20,
  }
}

// Three sewers share three designs, which compete for two materials. The numbers are small, so they
// often tie.
fn competing_designs() -> Shape {
  takes = List.filled(2, between(1, 2, percent: 67))
  Shape {
    designs: List.filled(3, TermsShape { minutes: between(1, 4), takes }),
    homes: List.filled(3, HomeShape {
      minutes_left: between(0, 23),
      to_sew: between(0, 7, percent: 50),
      held: List.filled(2, between(0, 15, percent: 50)),
    }),
    store: List.filled(2, between(0, 2)),
    draws: 20,
  }
}

// Two busy sewers and two with time share five designs. Each holds a few or none of a material, so
// what one of her pieces waits for is often what another could use.
fn scarce_materials() -> Shape {
  busy = HomeShape {
    minutes_left: between(0, 13),
    repair_minutes: between(0, 1),
    to_sew: between(1, 3),
    held: List.filled(5, between(1, 4, percent: 75)),
    overdrawn: between(1, 1, percent: 25),
  }

  with_time = HomeShape {
    ..busy,
    minutes_left: between(0, 49),
    to_sew: between(1, 3, percent: 25),
    held: List.filled(5, between(1, 4, percent: 25)),
  }

  takes = List.filled(5, between(1, 2, percent: 20))
  Shape {
    designs: List.filled(5, TermsShape { minutes: between(1, 6), takes }),
    homes: [busy, with_time, busy, with_time],
    store: List.filled(5, between(0, 7, percent: 50)),
    draws: 100,
  }
}

pub fn of_every_shape(seed: u64) -> List<Model> {
  [hats_and_capes(), competing_designs(), scarce_materials()].flat_map(shape => shape.draw(seed))
}

pub fn Shape.draw(self, seed: u64) -> List<Model> {
  var rng = random.new(seed)
  List.filled_by(@draws, _ => Model {
    designs: @designs.map(terms => terms.draw(edit rng)),
    homes: @homes.map(home => home.draw(edit rng, @designs.size)),
    store: @store.map(range => range.draw(edit rng)),
  })
}

// The service refuses a design that takes no material, so this draws again until it takes one.
fn TermsShape.draw(self, edit rng: Rng) -> Terms {
  loop {
    takes = @takes.map(range => range.draw(edit rng))
    if takes.any(units => units > 0) { return Terms { minutes: @minutes.draw(edit rng), takes } }
  }
}

fn HomeShape.draw(self, edit rng: Rng, designs: Int) -> Home {
  Home {
    minutes_left: @minutes_left.draw(edit rng),
    repair_minutes: @repair_minutes.draw(edit rng),
    to_sew: List.filled_by(designs, _ => @to_sew.draw(edit rng)),
    balance: @held.map(range => {
      held = range.draw(edit rng)
      if held > 0 { held } else { -@overdrawn.draw(edit rng) }
    }),
  }
}

fn Range.draw(self, edit rng: Rng) -> Int {
  if rng.below(100) < @percent { @low + rng.below(@high - @low + 1) } else { 0 }
}

// The same workshop, as the planner takes it.
pub fn to_workshop(plain: Model) -> Workshop {
  designs = List.filled_by(plain.designs.size, id => {
    var takes = Map<Int, workload.Positive>()
    for material, units in plain.designs[id].takes {
      if units > 0 { takes[material] = units }
    }

    Design { id, minutes: plain.designs[id].minutes, takes }
  })

  sewers = List.filled_by(plain.homes.size, id => {
    home = plain.homes[id]
    var made = Sewer {
      id,
      minutes_left: home.minutes_left,
      repair_minutes: home.repair_minutes,
      held: stock_of(home.balance),
      overdrawn: stock_of(home.balance.map(units => -units)),
    }

    for design in designs { made.add_pieces(design, home.to_sew[design.id]) }

    made
  })

  workshop_of(sewers, stock_of(plain.store))
}

fn stock_of(amounts: [Int]) -> Stock {
  var made = Stock {}
  for material, units in amounts {
    if units > 0 { made.add(material, units) }
  }

  made
}

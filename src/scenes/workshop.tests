// Runs drawn days of work on both the server and the model. Each call has to be taken or refused
// just as the model says, and to leave the same books, pieces, pay, outlook and calendar.
import json
import keys { KeyChecks }
import random { Rng }
import server/scenarios { Reply }
import ./helpers {
  Person, add_material, add_sewer, admin, assign, calendar_of, cancel, count, date_of, deliver,
  hand_in, in_store, ints_at, issue, judge, let_time_pass, marks, move_work, outlook_of, pass_on,
  pay, pay_exactly, set_dates, set_parade, set_season, set_time, set_week, take_back, with_server,
}
import ./model { Workshop, designs }

with scenarios
with Keys, KeyChecks = helpers.test_keys()

// The server numbers materials, designs and pieces from 1, and these sewers from 2.
data Both { model: Workshop, people: List<Person> }

fn ids_of(positions: [Int]) -> List<Int> { positions.map(at => at + 1) }

fn reais(cents: Int) -> Text { "{cents / 100}.{(cents % 100).zero_pad(2)}" }

fn open_workshop() -> Both {
  set_parade(day: 3)
  var both = Both { model: Workshop { parade: 3, store: [90, 30] }, people: [] }
  _ = (add_material("satin", 90), add_material("plumes", 30))
  for design, terms in designs {
    lines = [0, 1].filter(material => terms.quantity[material] > 0).map(material => {
      (quantity, waste) = (terms.quantity[material], terms.waste[material])
      "\{\"material_id\":{material + 1},\"quantity\":{quantity},\"waste\":{waste}}"
    })

    body = """
      \{"name":"design {design}","pay":{reais(terms.cents)},"minutes":{terms.minutes},
      "repair_minutes":{terms.repair_minutes},"materials":[{lines.join(",")}]}
      """
    expect admin().post("/designs", body).status() == 201
  }

  for sewer, name in ["Ana", "Bia", "Cida"] {
    both.model.homes[sewer].week = [100 + sewer * 100; 7]
    both.people.push(add_sewer(name, 100 + sewer * 100))
  }

  both
}

fn agree(reply: Reply, is_allowed: Bool) {
  if is_allowed { expect reply.status() is 201 | 204 } else { expect reply.status() == 409 }
}

// It's usually some of her pieces that are in this state, and otherwise any piece at all. Her
// repairs are those that she made and those that she has.
fn Both.draw_batch(self, edit rng: Rng, sewer: Int, state: Str) -> List<Int> {
  var pool = @model.pieces_in(sewer, state)
  if state == "in_repair" {
    for at in @model.repairs_at(sewer) { pool.push_unique(at) }
  }

  if pool.is_empty() or rng.below(6) == 0 { pool.push_unique(rng.below(@model.pieces.size)) }
  rng.shuffle(edit pool)
  copy pool.first_items(1 + rng.below(3))
}

// The same, for pieces that she has yet to hand in for the first time.
fn Both.draw_at_home(self, edit rng: Rng, sewer: Int) -> List<Int> {
  is_finished = rng.below(2) == 0 and not @model.pieces_in(sewer, "finished").is_empty()
  @draw_batch(edit rng, sewer, if is_finished { "finished" } else { "to_sew" })
}

fn Both.assign(edit self, sewer: Int, design: Int, pieces: Int) {
  expect assign(@people[sewer], design + 1, pieces).size == pieces
  @model.assign(sewer, design, pieces)
}

fn Both.take_step(edit self, edit rng: Rng, sewer: Int) {
  (person, material, design, units) = (@people[sewer], rng.below(2), rng.below(2), rng.below(25))
  lines = [(material + 1, units)]
  step = rng.below(32)
  covered = [0, 1, 2].filter(each_sewer => @model.can_hand_in_finished(each_sewer))
  match step {
    0 => agree(deliver(material + 1, units * 3 - 15), @model.deliver(material, units * 3 - 15))
    1..=2 => agree(issue(person, lines), @model.issue(sewer, material, units))
    3 => agree(take_back(person, lines), @model.take_back(sewer, material, units))
    4 => {
      begun: List<Int> = if rng.below(2) == 0 { [] } else { @draw_at_home(edit rng, sewer) }
      reply = count(person, lines, ids_of(begun))
      agree(reply, @model.count(sewer, material, units, begun))
    }
    5..=6 => @assign(sewer, design, 1 + rng.below(3))
    7 => {
      drawn = @draw_at_home(edit rng, sewer)
      agree(cancel(person, ids_of(drawn)), @model.cancel(sewer, drawn))
    }
    8..=10 => {
      is_repair = rng.below(2) == 0 and not @model.repairs_at(sewer).is_empty()
      drawn = if is_repair {
        @draw_batch(edit rng, sewer, "in_repair")
      } else {
        @draw_at_home(edit rng, sewer)
      }

      agree(hand_in(person, ids_of(drawn)), @model.hand_in(sewer, drawn))
    }
    11..=13 => {
      drawn = @draw_batch(edit rng, sewer, "handed_in")
      verdict = ["accept", "accept", "repair", "repair", "scrap"][rng.below(5)]
      agree(judge(ids_of(drawn), verdict), @model.judge(drawn, verdict))
    }
    14 => {
      owed = @model.cents_for(sewer, "accepted")
      if rng.below(2) == 0 {
        wrong = [owed + 1, max(owed - 1, 0), owed / 2, 0][rng.below(4)]
        agree(pay_exactly(person, reais(wrong)), @model.pay(sewer, wrong))
      }

      stated: Int? = if rng.below(2) == 0 { owed } else { none }
      reply = if stated is none { pay(person) } else { pay_exactly(person, reais(owed)) }
      agree(reply, @model.pay(sewer, stated))
      expect owed == 0 or reply.json_at("amount") == reais(owed)
    }
    15 => {
      set_time(person, units * 20)
      @model.set_week(sewer, [units * 20; 7])
    }
    16..=18 => {
      (to, pieces) = ((sewer + 1 + rng.below(2)) % 3, 1 + rng.below(2))
      reply = move_work(person, @people[to], design + 1, pieces)
      agree(reply, @model.move(sewer, to, design, pieces))
    }
    19..=22 => {
      (drawn, finished) = (@draw_at_home(edit rng, sewer), rng.below(4) > 0)
      reply = admin().post("/sewers/{person.id}/progress", marks(ids_of(drawn), finished))
      agree(reply, @model.mark(sewer, drawn, finished))
    }
    23..=26 => @change_calendar(edit rng, sewer)
    27..=30 => @pass_repairs(edit rng, sewer)
    else => @follow_plan()
  }

  // Only a return can leave too little for finished pieces that could have been handed in.
  expect step == 3 or covered.all(each_sewer => @model.can_hand_in_finished(each_sewer))
}

// Repairs are rare, so this first tries to make one if she has none.
fn Both.pass_repairs(edit self, edit rng: Rng, sewer: Int) {
  if @model.repairs_at(sewer).is_empty() {
    sewn = @draw_at_home(edit rng, sewer)
    agree(hand_in(@people[sewer], ids_of(sewn)), @model.hand_in(sewer, sewn))
    agree(judge(ids_of(sewn), "repair"), @model.judge(sewn, "repair"))
  }

  (drawn, to) = (@draw_batch(edit rng, sewer, "in_repair"), rng.below(3))
  agree(pass_on(@people[to], ids_of(drawn)), @model.pass_on(to, drawn))
  if rng.below(8) == 0 {
    agree(judge(ids_of(drawn), "scrap"), @model.judge(drawn, "scrap"))
  }

  if to != sewer { @compare(to) }
}

fn Both.change_calendar(edit self, edit rng: Rng, sewer: Int) {
  (person, today) = (@people[sewer], @model.today)
  match rng.below(8) {
    0..=1 => {
      var week = [0; 7]
      if rng.below(5) > 0 {
        for edit minutes in week { minutes = rng.below(6) * 70 }
      }

      set_week(person, week)
      @model.set_week(sewer, week)
    }
    2..=4 => {
      from = today - 1 + rng.below(5)
      to = from + rng.below(4)
      minutes: Int? = if rng.below(4) == 0 { none } else { rng.below(6) * 65 }
      _ = set_dates(person, from, to, minutes)
      @model.set_dates(sewer, from, to, minutes)
    }
    5..=6 => {
      @model.parade = today + 2 + rng.below(8)
      @model.days_off = List.filled_by(rng.below(4), _ => today - 1 + rng.below(9))
      @model.repair_days = rng.below(@model.parade - today + 2)
      set_season(@model.parade, @model.days_off, @model.repair_days)
    }
    else => {
      let_time_pass(24h)
      @model.today += 1

      // The rest of the run needs days to plan in.
      @model.parade = max(@model.parade, @model.today + 1)
      set_parade(day: @model.parade)
    }
  }
}

// The moves that are made are the ones that were shown, and then all the rest can be carried out.
fn Both.follow_plan(edit self) {
  (plan, made) = (admin().get("/plan"), admin().post("/plan/moves", ""))
  expect made.int_at("items.size") == plan.int_at("moves.size")
  for at in 0..plan.int_at("moves.size") {
    [from, to, design, pieces] = ["from_sewer_id", "to_sewer_id", "design_id", "pieces"].map(
      field => plan.int_at("moves.{at}.{field}")
    ) else panic("there are four")
    expect made.json_at("items.{at}.materials") == plan.json_at("moves.{at}.materials")
    expect ints_at(made, "items.{at}.piece_ids")
      == ids_of(@model.to_sew(from - 2, design - 1).last_items(pieces))
    expect @model.move(from - 2, to - 2, design - 1, pieces)
  }

  var to_buy = [0, 0]
  for line in json.parse(plan.body).at("to_buy").items() {
    to_buy[line.at("material_id").int() - 1] = line.at("quantity").int()
  }

  for material in 0..2 {
    lacking = [0, 1, 2].sum(sewer => @model.needed(sewer, material) - @model.loose(sewer, material))
    expect to_buy[material] == max(lacking - @model.store[material], 0)
  }

  for (sewer, material, units) in lines_in(plan, "top_ups") {
    expect units <= @model.needed(sewer, material) - @model.loose(sewer, material)
    expect issue(@people[sewer], [(material + 1, units)]).status() == 201
    expect @model.issue(sewer, material, units)
  }

  for (sewer, material, units) in lines_in(plan, "recalls") {
    expect units <= @model.loose(sewer, material)
    reply = take_back(@people[sewer], [(material + 1, units)])
    expect reply.status() == 201 and @model.take_back(sewer, material, units)
  }
}

// Each is a sewer, a material and a quantity.
fn lines_in(plan: Reply, part: Str) -> List<(Int, Int, Int)> {
  var lines = List<(Int, Int, Int)>()
  for hers in json.parse(plan.body).at(part).items() {
    sewer = hers.at("sewer_id").int() - 2
    for line in hers.at("materials").items() {
      lines.push((sewer, line.at("material_id").int() - 1, line.at("quantity").int()))
    }
  }

  lines
}

fn Both.compare_books(self, sewer: Int) {
  expect [in_store(1), in_store(2)] == @model.store

  var saved = [model.Piles {}, model.Piles {}]
  reply = @people[sewer].client.get("/sewers/{sewer + 2}/materials")
  for row in json.parse(reply.body).at("items").items() {
    saved[row.at("material_id").int() - 1] = row.decode<model.Piles>()
  }

  expect saved == @model.homes[sewer].piles
}

fn Both.compare_pieces_and_pay(self, sewer: Int) {
  var listed = List<Text>()
  for at, piece in @model.pieces {
    if piece.sewer != sewer and piece.mender() != sewer { continue }
    ids = json.object().put("id", at + 1).put("design_id", piece.design + 1)
    sewers = ids.put("sewer_id", piece.sewer + 2).put("mender_id", piece.mender().map(to => to + 2))
    listed.push(sewers.put("state", piece.state).finish())
  }

  client = @people[sewer].client
  expect client.get("/pieces?limit=500").json_at("items") == "[{listed.join(",")}]"

  earnings = client.get("/sewers/{sewer + 2}/earnings")
  expect earnings.json_at("owed") == reais(@model.cents_for(sewer, "accepted"))
  expect earnings.json_at("paid") == reais(@model.cents_for(sewer, "paid"))
}

fn Both.compare_outlook(self, sewer: Int) {
  outlook = outlook_of(@people[sewer])
  expect outlook.int_at("minutes_left") == @model.minutes_left(sewer)
  expect outlook.int_at("minutes_needed") == @model.minutes_needed(sewer)
  expect outlook.json_at("finishes_on") == json.encode(@model.finishes_on(sewer).map(date_of))

  work = model.longest_first
    .filter(design => not @model.to_sew(sewer, design).is_empty())
    .map(design => {
      json.object()
        .put("design_id", design + 1)
        .put("to_sew", @model.to_sew(sewer, design).size)
        .put("has_materials_for", @model.gets_done(sewer, false, true)[design])
        .put("has_time_for", @model.gets_done(sewer, true, false)[design])
        .put("can_finish", @model.gets_done(sewer, true, true)[design])
        .finish()
    })

  expect outlook.json_at("work") == "[{work.join(",")}]"
}

fn Both.compare_calendar(self, sewer: Int) {
  days = @model.calendar(sewer).map(day => {
    json.object()
      .put("date", date_of(day.number))
      .put("minutes", day.minutes)
      .put("is_repair_day", day.is_repair_day)
      .finish()
  })

  expect calendar_of(@people[sewer]).json_at("items") == "[{days.join(",")}]"
}

fn Both.compare(self, sewer: Int) {
  @compare_books(sewer)
  @compare_pieces_and_pay(sewer)
  @compare_outlook(sewer)
  @compare_calendar(sewer)
}

// A run takes seconds, so there are few. Raise this to search further.
type Seed = u64 where it < 16

test "the server agrees with a plain model of the workshop" (seed: Seed) {
  set_time_limit(10m)
  with_server(() => {
    var both = open_workshop(), rng = random.new(seed)
    for sewer in 0..3 { both.assign(sewer, sewer % 2, 3) }
    both.follow_plan()

    for _ in 0..192 {
      sewer = rng.below(3)
      both.take_step(edit rng, sewer)
      both.compare(sewer)
    }

    for sewer in 0..3 { both.compare(sewer) }
  })
}

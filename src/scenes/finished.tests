// Pieces that a sewer has marked finished, and that are still at her home.
import keys { KeyChecks }
import server/scenarios { Reply }
import ./helpers {
  Person, add_design, add_material, add_sewer, add_staff, admin, assign, balances, batch, cancel,
  count, hand_in, ints_at, issue, judge, mark, marks, move_work, outlook_of, set_parade, set_time,
  states, take_back, with_server,
}

with scenarios
with Keys, KeyChecks = helpers.test_keys()

const satin = 1
const hat = 1

// There are two days left, with time for eight hats each. Ana has hats 1 to 5, and just the satin
// for them. The store has 450 more.
fn ana_and_bia() -> (Person, Person) {
  set_parade(day: 2)
  (ana, bia) = (add_sewer("Ana", minutes_per_day: 240), add_sewer("Bia", minutes_per_day: 240))
  _ = assign(ana, add_design("hat", [(add_material("satin", 1000), 100, 10)]), 5)
  _ = issue(ana, [(satin, 550)])
  (ana, bia)
}

// The same, once Ana has marked hats 3 to 5 finished.
fn with_three_finished() -> (Person, Person) {
  (ana, bia) = ana_and_bia()
  expect mark(ana, [3, 4, 5], finished: true).status() == 204
  (ana, bia)
}

fn get(sewer: Person, part: Str) -> Reply { sewer.client.get("/sewers/{sewer.id}/{part}") }

test "a sewer who falls ill keeps her finished hats, and can hand them in" {
  with_server(() => {
    (ana, _) = ana_and_bia()
    marked = mark(ana, [3, 4, 5], finished: true)
    (books, earnings, outlook) = (get(ana, "materials"), get(ana, "earnings"), outlook_of(ana))

    set_time(ana, 0)
    plan = admin().get("/plan")
    expect admin().post("/plan/moves", "").json_at("items.0.piece_ids") == "[1,2]"
    expect plan.json_at("moves")
      == `[{"from_sewer_id":2,"to_sewer_id":3,"design_id":1,"pieces":2,`
        + `"materials":[{"material_id":1,"from_sewer":220,"from_store":0}]}]`
    expect plan.json_at("still_overloaded") == "[]"

    expect marked.status() == 204
    expect books.int_at("items.0.held") == 550 and earnings.json_at("owed") == "0.00"
    expect outlook.int_at("minutes_needed") == 120 and outlook.int_at("work.0.to_sew") == 2

    expect hand_in(ana, [3, 4, 5]).status() == 204
    expect get(ana, "materials").json_at("items.0")
      == `{"material_id":1,"issued":550,"used":300,"returned":220,"waste":30,"held":0,"missing":0,`
        + `"allowance":30}`
  })
}

test "a finished hat can't be moved or cancelled, until she takes the mark back" {
  with_server(() => {
    (ana, bia) = with_three_finished()
    expect move_work(ana, bia, hat, 3).text_at("code") == "too_few_pieces"
    expect cancel(ana, [5]).text_at("code") == "wrong_state"

    expect mark(ana, [5], finished: false).status() == 204
    moved = move_work(ana, bia, hat, 3)
    expect ints_at(moved, "piece_ids") == [1, 2, 5]
    expect moved.json_at("materials") == `[{"material_id":1,"from_sewer":330,"from_store":0}]`
  })
}

test "a count excuses each finished hat's waste once, whether or not it names them" {
  with_server(() => {
    (ana, _) = with_three_finished()
    named: List<Int> = each([], [3, 4, 5], [4])
    expect count(ana, [(satin, 519)], named).int_at("items.0.missing") == 1
    expect count(ana, [(satin, 520)], named).int_at("items.0.missing") == 0
    expect hand_in(ana, [3, 4, 5]).status() == 204
    expect ["held", "waste", "missing"].map(column => balances(ana, column)[0]) == [220, 30, 0]
  })
}

test "the satin in a finished hat isn't counted toward another" {
  with_server(() => {
    (ana, _) = with_three_finished()
    _ = assign(ana, hat, 2)
    outlook = outlook_of(ana)
    expect outlook.int_at("work.0.to_sew") == 4 and outlook.int_at("work.0.has_materials_for") == 2
    expect outlook.json_at("materials") == `[{"material_id":1,"needed":440,"held":220,"short":220}]`
    expect admin().get("/plan").json_at("top_ups")
      == `[{"sewer_id":2,"materials":[{"material_id":1,"quantity":220}]}]`
  })
}

test "the satin in a finished hat isn't recalled, or carried with other work" {
  with_server(() => {
    (ana, bia) = with_three_finished()
    _ = cancel(ana, [2])
    _ = assign(bia, hat, 8)
    plan = admin().get("/plan")
    expect plan.json_at("recalls")
      == `[{"sewer_id":2,"materials":[{"material_id":1,"quantity":110}]}]`
    expect plan.json_at("to_buy") == `[{"material_id":1,"quantity":320}]`

    set_time(bia, 480)
    expect move_work(ana, bia, hat, 1).contains("needs 320 more of material 1")
  })
}

test "marks are refused whole for the wrong caller, a repair, or more than she was issued" {
  with_server(() => {
    (ana, bia) = ana_and_bia()
    path = "/sewers/{ana.id}"
    expect bia.client.post("{path}/progress", marks([1], true)).status() == 404
    expect mark(bia, [1], finished: true).status() == 404
    expect add_staff("checker").client.post("{path}/progress", marks([1], true)).status() == 403
    expect admin().post("/sewers/{bia.id}/progress", marks([1], true)).text_at("code")
      == "other_sewer"

    _ = (hand_in(ana, [1]), judge([1], "repair"))
    for finished in [true, false] {
      expect mark(ana, [1, 2], finished).text_at("code") == "wrong_state"
    }

    expect states(ana) == "in_repair to_sew to_sew to_sew to_sew"

    expect take_back(ana, [(satin, 250)]).status() == 201
    expect mark(ana, [2, 3], finished: true).status() == 204
    expect mark(ana, [4], finished: true).text_at("code") == "more_than_issued"
    expect states(ana) == "in_repair finished finished to_sew to_sew"

    // She holds 190, and the finished hats take 220. The top-up is just for hats 4 and 5.
    expect admin().get("/plan").int_at("top_ups.0.materials.0.quantity") == 220
  })
}

test "a storekeeper can mark pieces too, and repeating a mark changes nothing" {
  with_server(() => {
    (ana, _) = with_three_finished()
    (keeper, path) = (add_staff("storekeeper").client, "/sewers/{ana.id}/progress")
    for _ in 0..2 {
      expect keeper.post(path, marks([2, 3], true)).status() == 204
      expect keeper.post(path, marks([1, 5], false)).status() == 204
      expect states(ana) == "to_sew finished finished finished to_sew"
    }

    expect ana.client.get("/pieces?state=finished").int_at("items.size") == 3
    expect get(ana, "entries").int_at("items.size") == 1
    expect keeper.post(path, batch([1])).status() == 400
  })
}

test "a receiver gets enough for the moved work, even if her finished hats take more than she holds" {
  with_server(() => {
    (ana, bia) = ana_and_bia()
    hers = assign(bia, hat, 2)
    _ = issue(bia, [(satin, 200)])
    expect mark(bia, hers, finished: true).status() == 204

    set_time(ana, 120)
    expect admin().post("/plan/moves", "").json_at("items.0.materials")
      == `[{"material_id":1,"from_sewer":110,"from_store":20}]`
    expect outlook_of(bia).int_at("work.0.can_finish") == 1
    expect hand_in(bia, hers).status() == 204 and balances(bia, "held") == [110]
  })
}

// Ana has hats 1 and 2, is issued this much satin, and marks hat 1 finished.
fn with_one_of_two_finished(issued: Int) -> Person {
  set_parade(day: 14)
  ana = add_sewer("Ana", minutes_per_day: 120)
  _ = assign(ana, add_design("hat", [(add_material("satin", 10_000), 100, 10)]), 2)
  _ = issue(ana, [(satin, issued)])
  expect mark(ana, [1], finished: true).status() == 204
  ana
}

test "one hat's satin doesn't make two hats" {
  with_server(() => {
    ana = with_one_of_two_finished(issued: 110)
    refused = hand_in(ana, [2])
    expect refused.status() == 409 and refused.text_at("code") == "more_than_issued"
    expect states(ana) == "finished to_sew" and balances(ana, "held") == [110]

    expect mark(ana, [1], finished: false).status() == 204 and hand_in(ana, [2]).status() == 204
    expect admin().get("/plan").json_at("top_ups")
      == `[{"sewer_id":2,"materials":[{"material_id":1,"quantity":110}]}]`
  })
}

test "an unmarked hat is taken if, with no waste, there's satin for the finished one too" {
  with_server(() => {
    ana = with_one_of_two_finished(issued: 199)
    expect hand_in(ana, [2]).status() == 409
    _ = issue(ana, [(satin, 1)])
    expect hand_in(ana, [2]).status() == 204 and hand_in(ana, [1]).status() == 204

    bia = add_sewer("Bia", minutes_per_day: 120)
    _ = (assign(bia, hat, 2), issue(bia, [(satin, 220)]))
    expect mark(bia, [3, 4], finished: true).status() == 204
    expect take_back(bia, [(satin, 110)]).status() == 201
    expect hand_in(bia, [3]).status() == 204
  })
}

test "a finished hat is taken though it leaves too little for another, unless an unmarked one comes too" {
  with_server(() => {
    (ana, _) = with_three_finished()
    beads = add_material("beads", 1)
    belt = assign(ana, add_design("belt", [(beads, 1, 0)]), 1)
    _ = (issue(ana, [(beads, 1)]), take_back(ana, [(satin, 330)]))
    expect hand_in(ana, [1, 3]).status() == 409
    expect hand_in(ana, [3]).status() == 204 and judge([3], "repair").status() == 201

    // The belt takes no satin, so it doesn't matter that hat 5 is left short.
    expect hand_in(ana, belt + [3, 4]).status() == 204
    expect hand_in(ana, [5]).text_at("code") == "more_than_issued"
  })
}

test "what her finished hats take of one top-up is sent with the next" {
  with_server(() => {
    ana = with_one_of_two_finished(issued: 200)
    expect assign(ana, hat, 1) == [3] and mark(ana, [2], finished: true).status() == 204
    expect admin().get("/plan").json_at("top_ups")
      == `[{"sewer_id":2,"materials":[{"material_id":1,"quantity":110}]}]`

    _ = issue(ana, [(satin, 110)])
    expect outlook_of(ana).json_at("materials")
      == `[{"material_id":1,"needed":110,"held":90,"short":20}]`
    expect admin().get("/plan").json_at("top_ups")
      == `[{"sewer_id":2,"materials":[{"material_id":1,"quantity":20}]}]`

    _ = issue(ana, [(satin, 20)])
    expect outlook_of(ana).int_at("work.0.can_finish") == 1
    plan = admin().get("/plan")
    for part in ["moves", "top_ups", "recalls", "to_buy", "still_overloaded"] {
      expect plan.json_at(part) == "[]"
    }
  })
}

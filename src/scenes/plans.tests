import keys { KeyChecks }
import tasks
import server/scenarios
import ./helpers {
  Person, add_design, add_material, add_sewer, admin, assign, balances, in_store, issue,
  let_time_pass, move_work, outlook_of, set_parade, set_season, take_back, with_server,
}

with scenarios
with Keys, KeyChecks = helpers.test_keys()

const satin = 1

// There are five days left. Ana needs them all for her ten hats, and has satin for three.
fn ana_and_bia() -> (Person, Person) {
  set_parade(day: 5)
  (ana, bia) = (add_sewer("Ana", minutes_per_day: 120), add_sewer("Bia", minutes_per_day: 120))
  _ = assign(ana, add_design("hat", [(add_material("satin", 1000), 100, 10)]), 10)
  _ = issue(ana, [(satin, 330)])
  (ana, bia)
}

test "as the parade nears, the plan turns from top-ups to moves" {
  with_server(() => {
    (ana, bia) = ana_and_bia()
    early = admin().get("/plan")
    expect early.json_at("moves") == "[]" and early.json_at("still_overloaded") == "[]"
    expect early.json_at("top_ups")
      == `[{"sewer_id":2,"materials":[{"material_id":1,"quantity":660}]}]`
    expect early.json_at("to_buy") == `[{"material_id":1,"quantity":100}]`

    let_time_pass(24h * 3)
    late = admin().get("/plan")
    expect late.json_at("moves")
      == `[{"from_sewer_id":2,"to_sewer_id":3,"design_id":1,"pieces":4,`
        + `"materials":[{"material_id":1,"from_sewer":0,"from_store":440}]}]`
    expect late.int_at("top_ups.0.materials.0.quantity") == 110
    expect late.json_at("still_overloaded") == `[{"sewer_id":2,"minutes_over":120}]`
    expect in_store(satin) == 670 and ana.client.get("/plan").status() == 403

    expect admin().post("/plan/moves", "").json_at("items.0.piece_ids") == "[7,8,9,10]"
    expect issue(ana, [(satin, 110)]).status() == 201
    expect balances(ana, "held") == [440] and balances(bia, "held") == [440]
    done = admin().get("/plan")
    expect done.json_at("moves") == "[]" and done.json_at("top_ups") == "[]"

    let_time_pass(24h * 2)
    over = admin().get("/plan")
    expect over.json_at("moves") == "[]" and over.int_at("still_overloaded.size") == 2
  })
}

test "the plan recalls what the store lacks, and sends it on once it's back" {
  with_server(() => {
    (ana, bia) = ana_and_bia()
    _ = issue(bia, [(satin, 600)])
    short = admin().get("/plan")
    expect short.json_at("top_ups") == "[]"
    expect short.json_at("recalls")
      == `[{"sewer_id":3,"materials":[{"material_id":1,"quantity":600}]}]`

    _ = take_back(bia, [(satin, 600)])
    back = admin().get("/plan")
    expect back.json_at("recalls") == "[]" and back.int_at("top_ups.0.sewer_id") == ana.id
    expect back.int_at("top_ups.0.materials.0.quantity") == 660
  })
}

test "the plan shows the parade, with its days off in order and its repair days" {
  with_server(() => {
    set_season(parade: 14, days_off: [5, 3, 5], repair_days: 2)
    expect admin().get("/plan").json_at("parade")
      == `{"date":"2027-03-15","days_left":14,`
        + `"days_off":["2027-03-04","2027-03-06"],"repair_days":2}`
  })
}

test "two coordinators who rebalance at once move the work once" {
  with_server(() => {
    (_, bia) = ana_and_bia()
    set_parade(day: 2)
    made = tasks.map_index(2, _ => admin().post("/plan/moves", "").int_at("items.size"))
    expect made.sorted() == [0, 1] and balances(bia, "held") == [440]
  })
}

const hat = 2
const collar = 3

// There's one day left, of three hours each, and the store is empty. Ana has time for her cape or
// her three hats, and materials only for the hats.
fn ana_without_velvet() -> (Person, Person) {
  set_parade(day: 1)
  (ana, bia) = (add_sewer("Ana", minutes_per_day: 180), add_sewer("Bia", minutes_per_day: 180))
  (velvet, plume) = (add_material("velvet", 0), add_material("plume", 3))
  _ = assign(ana, add_design("cape", [(velvet, 1, 0)], minutes: 180), 1)
  _ = assign(ana, add_design("hat", [(plume, 1, 0)]), 3)
  expect add_design("collar", [(plume, 1, 0), (velvet, 1, 0)]) == collar
  _ = issue(ana, [(plume, 3)])
  (ana, bia)
}

test "a move doesn't take the plumes for hats that the giver could finish today" {
  with_server(() => {
    (ana, bia) = ana_without_velvet()
    _ = assign(bia, collar, 2)
    expect admin().get("/plan").json_at("moves") == "[]"
    expect move_work(ana, bia, hat, 1).text_at("code") == "not_enough_material"
    expect outlook_of(ana).int_at("work.1.can_finish") == 3
  })
}

test "hats that the giver could finish can still move, with their own plumes" {
  with_server(() => {
    _ = ana_without_velvet()
    expect admin().get("/plan").json_at("moves")
      == `[{"from_sewer_id":2,"to_sewer_id":3,"design_id":2,"pieces":3,`
        + `"materials":[{"material_id":2,"from_sewer":3,"from_store":0}]}]`
  })
}

// Plans for workshops that are short of materials. The parade is tomorrow, and nothing is wasted.
import json
import keys { KeyChecks }
import server/scenarios { Reply }
import ./helpers {
  Person, add_design, add_material, add_sewer, admin, assign, balances, deliver, issue, outlook_of,
  set_parade, with_server,
}

with scenarios
with Keys, KeyChecks = helpers.test_keys()

const plume = 1
const velvet = 2
const bead = 3

fn open_store(plumes: Int, beads: Int) {
  set_parade(day: 1)
  _ = (add_material("plume", plumes), add_material("velvet", 0), add_material("bead", beads))
}

// For each of her designs, longest first.
fn can_finish(sewer: Person) -> List<Int> {
  json.parse(outlook_of(sewer).body).at("work").items().map(work => work.at("can_finish").int())
}

// Ana's cape would take all of her time, but has no velvet. She holds three plumes and three beads.
fn ana_with_four_designs(spare_beads: Int, bias_minutes: Int) -> (Person, Person) {
  open_store(plumes: 3, beads: 3 + spare_beads)
  (ana, bia, lace) =
    (add_sewer("Ana", 180), add_sewer("Bia", bias_minutes), add_material("lace", 1))
  _ = assign(ana, add_design("cape", [(velvet, 1, 0)], minutes: 180), 1)
  _ = assign(ana, add_design("skirt", [(lace, 1, 0), (bead, 3, 0)], minutes: 100), 1)
  _ = assign(ana, add_design("hat", [(plume, 1, 0)]), 3)
  _ = assign(ana, add_design("belt", [(bead, 1, 0)], minutes: 50), 3)
  _ = issue(ana, [(plume, 3), (bead, 3)])
  (ana, bia)
}

test "once her beads have gone with the skirt, her hats don't go and leave her only belts" {
  with_server(() => {
    (ana, bia) = ana_with_four_designs(spare_beads: 0, bias_minutes: 280)
    expect admin().get("/plan").int_at("moves.size") == 1
    expect admin().post("/plan/moves", "").int_at("items.size") == 1
    expect can_finish(ana) == [0, 3, 0] and balances(ana, "held") == [3, 0]
    expect can_finish(bia) == [1]
  })
}

test "her hats do go once her belts have gone too" {
  with_server(() => {
    (ana, bia) = ana_with_four_designs(spare_beads: 3, bias_minutes: 430)
    expect admin().post("/plan/moves", "").int_at("items.size") == 3
    expect can_finish(ana) == [0] and can_finish(bia) == [1, 3, 3]
  })
}

// The store has ten plumes. Ana has no time and a hat. Bia has nine collars, which wait for velvet,
// and an hour to spare. Cris has just the time for her nine hats. Returns Ana.
fn ten_plumes(beads: Int) -> Person {
  open_store(plumes: 10, beads)
  hat = add_design("hat", [(plume, 1, 0)])
  collar = add_design("collar", [(plume, 1, 0), (velvet, 1, 0)])
  (ana, bia, cris) = (add_sewer("Ana", 0), add_sewer("Bia", 600), add_sewer("Cris", 540))
  _ = (assign(ana, hat, 1), assign(bia, collar, 9), assign(cris, hat, 9))
  ana
}

const nine_plumes_for_cris: Str = `{"sewer_id":4,"materials":[{"material_id":1,"quantity":9}]}`

test "a hat doesn't move if it would take the plumes that finish nine" {
  with_server(() => {
    _ = ten_plumes(beads: 0)
    plan = admin().get("/plan")
    expect plan.json_at("moves") == "[]" and plan.json_at("top_ups") == "[{nine_plumes_for_cris}]"
    expect plan.json_at("to_buy")
      == `[{"material_id":1,"quantity":9},{"material_id":2,"quantity":9}]`
    expect plan.json_at("still_overloaded") == `[{"sewer_id":2,"minutes_over":60}]`
    expect admin().post("/plan/moves", "").json_at("items") == "[]"
  })
}

test "a belt moves in place of the hat that would do harm" {
  with_server(() => {
    _ = assign(ten_plumes(beads: 1), add_design("belt", [(bead, 1, 0)], minutes: 50), 1)
    plan = admin().get("/plan")
    expect plan.json_at("moves")
      == `[{"from_sewer_id":2,"to_sewer_id":3,"design_id":3,"pieces":1,`
        + `"materials":[{"material_id":3,"from_sewer":0,"from_store":1}]}]`
    expect plan.json_at("top_ups") == "[{nine_plumes_for_cris}]"

    made = admin().post("/plan/moves", "")
    expect made.int_at("items.size") == 1 and made.int_at("items.0.design_id") == 3
  })
}

// Ana also has a gown, which takes the store's one bead. Only Dora has the time for it.
fn plan_with_gown(minutes: Int) -> Reply {
  _ = assign(ten_plumes(beads: 1), add_design("gown", [(bead, 1, 0)], minutes), 1)
  _ = add_sewer("Dora", 480)
  admin().get("/plan")
}

const gown_to_dora: Text = `{"from_sewer_id":2,"to_sewer_id":5,"design_id":3,"pieces":1,`
  + `"materials":[{"material_id":3,"from_sewer":0,"from_store":1}]}`

test "a plan is proposed whole if its gown makes up for what its hat loses" {
  with_server(() => {
    plan = plan_with_gown(minutes: 480)
    hat_to_bia = `{"from_sewer_id":2,"to_sewer_id":3,"design_id":1,"pieces":1,`
      + `"materials":[{"material_id":1,"from_sewer":0,"from_store":10}]}`
    expect plan.json_at("moves") == "[{gown_to_dora},{hat_to_bia}]"
    expect plan.json_at("top_ups") == "[]"
  })
}

test "only the gown moves if it's a minute too short to make up for the hat" {
  with_server(() => {
    plan = plan_with_gown(minutes: 479)
    expect plan.json_at("moves") == "[{gown_to_dora}]"
    expect plan.json_at("top_ups") == "[{nine_plumes_for_cris}]"
  })
}

test "the hat moves once there's enough for everyone" {
  with_server(() => {
    _ = (ten_plumes(beads: 0), deliver(plume, 9), deliver(velvet, 9))
    plan = admin().get("/plan")
    expect plan.json_at("moves")
      == `[{"from_sewer_id":2,"to_sewer_id":3,"design_id":1,"pieces":1,`
        + `"materials":[{"material_id":1,"from_sewer":0,"from_store":10}]}]`
    expect plan.json_at("top_ups")
      == `[{"sewer_id":3,"materials":[{"material_id":2,"quantity":9}]},` + "{nine_plumes_for_cris}]"
  })
}

test "the hat can still be moved by hand" {
  with_server(() => {
    _ = ten_plumes(beads: 0)
    moved = admin().post("/moves", `{"from_sewer_id":2,"to_sewer_id":3,"design_id":1,"pieces":1}`)
    expect moved.json_at("materials") == `[{"material_id":1,"from_sewer":0,"from_store":10}]`
  })
}

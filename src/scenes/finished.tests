// Pieces that a sewer has marked finished, and that are still at her home.
import keys { KeyChecks }
import server/scenarios
import ./helpers {
  Person, add_design, add_material, add_sewer, admin, assign, hand_in, issue, mark, set_parade,
  set_time, with_server,
}

with scenarios
with Keys, KeyChecks = helpers.test_keys()

const satin = 1
const hat = 1

// There are two days left, with time for eight hats each. Ana has hats 1 to 5, and just the satin
// for them. The store has 450 more.
fn ana_and_bia() -> (Person, Person) {
  set_parade("2027-03-03")
  (ana, bia) = (add_sewer("Ana", minutes_per_day: 240), add_sewer("Bia", minutes_per_day: 240))
  _ = assign(ana, add_design("hat", [(add_material("satin", 1000), 100, 10)]), 5)
  _ = issue(ana, [(satin, 550)])
  (ana, bia)
}

fn get(sewer: Person, part: Str) -> scenarios.Reply {
  sewer.client.get("/sewers/{sewer.id}/{part}")
}

test "a sewer who falls ill keeps her finished hats, and can hand them in" {
  with_server(() => {
    (ana, _) = ana_and_bia()
    marked = mark(ana, [3, 4, 5], finished: true)
    (books, earnings, outlook) = (get(ana, "materials"), get(ana, "earnings"), get(ana, "outlook"))

    set_time(ana, 0)
    plan = admin().get("/plan")
    expect admin().post("/plan/moves", "").json_at("items.0.piece_ids") == "[1,2]"
    expect plan.json_at("moves")
      == `[{"from_sewer_id":2,"to_sewer_id":3,"design_id":1,"pieces":2,`
        + `"materials":[{"material_id":1,"from_sewer":220,"from_store":0}]}]`
    expect plan.json_at("still_overloaded") == "[]"

    expect marked.status() == 204
    expect books.int_at("items.0.held") == 550 and earnings.json_at("owed") == "0.00"
    expect outlook.int_at("minutes_needed") == 120 and outlook.int_at("work.0.to_sew") == 2

    expect hand_in(ana, [3, 4, 5]).status() == 204
    expect get(ana, "materials").json_at("items.0")
      == `{"material_id":1,"issued":550,"used":300,"returned":220,"waste":30,"held":0,"missing":0,`
        + `"allowance":30}`
  })
}

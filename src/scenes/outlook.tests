import keys { KeyChecks }
import sql
import server/scenarios { wait }
import /src/database/tables
import ./helpers {
  add_design, add_material, add_sewer, admin, assign, hand_in, issue, judge, let_time_pass,
  outlook_of, set_parade, with_server, with_upgraded_server,
}

with scenarios
with Keys, KeyChecks = helpers.test_keys()

fn days_left() -> Int { admin().get("/parade").int_at("days_left") }

test "sewing days are counted in Rio's time, and end on the eve of the parade" {
  with_server(() => {
    expect admin().get("/parade").status() == 409
    set_parade(day: 2)
    expect days_left() == 2

    let_time_pass(17h)  // It's 23:00 in Rio, and the next day in UTC.
    expect days_left() == 2
    wait(1h)
    expect days_left() == 1

    set_parade(day: -22)
    expect days_left() == 0
  })
}

test "a sewer's outlook counts her repairs, and not the pieces that she has handed in" {
  with_server(() => {
    set_parade(day: 2)
    (ana, satin) = (add_sewer("Ana", minutes_per_day: 120), add_material("satin", 1000))
    hats = assign(ana, add_design("hat", [(satin, 100, 10)]), 7)
    _ = issue(ana, [(satin, 700)])
    _ = hand_in(ana, hats[..2])
    _ = judge(hats[..1], "repair")

    expect outlook_of(ana).body
      == `{"minutes_left":240,"minutes_needed":320,"is_overloaded":true,"finishes_on":null,"work":[`
        + `{"design_id":1,"to_sew":5,"has_materials_for":4,"has_time_for":3,"can_finish":3}],`
        + `"materials":[{"material_id":1,"needed":550,"held":480,"short":70}]}`
    expect add_sewer("Bia").client.get("/sewers/{ana.id}/outlook").status() == 404
  })
}

test "a workshop from before there were calendars keeps its figures" {
  old_rows: [Sql; 3] = [
    "insert into account (name, role) values ('Ana', 'sewer')",
    "insert into sewer (id, minutes_per_day) values (2, 120)",
    "insert into parade (date) values ('2027-03-15')",
  ]
  with_upgraded_server(from_before: tables.sewer_has_a_week, old_rows, () => {
    expect admin().get("/sewers/2/outlook").int_at("minutes_left") == 1680 and days_left() == 14
    expect admin().get("/sewers").json_at("items")
      == `[{"id":2,"name":"Ana","minutes_per_day":120,"week":[120,120,120,120,120,120,120]}]`
  })
}

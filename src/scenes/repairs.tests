// Repairs that are given to someone other than the piece's maker.
import json
import keys { KeyChecks }
import sql
import server/scenarios { TestClient }
import /src/database/tables
import ./helpers {
  Person, add_design, add_material, add_sewer, add_staff, admin, assign, balances, batch, cancel,
  count, database_takes, date_of, hand_in, issue, judge, mark, outlook_of, pass_on, set_dates,
  set_season, set_time, states, with_server, with_upgraded_server,
}

with scenarios
with Keys, KeyChecks = helpers.test_keys()

const satin = 1
const hat = 1

// The parade is on day 14. Ana has handed in hats 1 to 3, and 1 and 2 were sent back to her.
fn ana_bia_and_cris() -> (Person, Person, Person) {
  set_season(parade: 14)
  (ana, bia, cris) = (add_sewer("Ana", 120), add_sewer("Bia", 120), add_sewer("Cris", 120))
  _ = assign(ana, add_design("hat", [(add_material("satin", 10_000), 100, 10)]), 3)
  _ = (issue(ana, [(satin, 330)]), hand_in(ana, [1, 2, 3]))
  sent_back = `{"piece_ids":[1,2],"verdict":"repair","note":"loose sequins"}`
  expect admin().post("/checks", sent_back).status() == 201
  (ana, bia, cris)
}

// The same, once hat 1 has been given to Bia.
fn with_hat_at_bias() -> (Person, Person, Person) {
  (ana, bia, cris) = ana_bia_and_cris()
  expect pass_on(bia, [1]).status() == 204
  (ana, bia, cris)
}

// It's JSON, such as 3 or null.
fn mender_of(piece: Int) -> Text { admin().get("/pieces/{piece}").json_at("mender_id") }

fn owed(sewer: Person) -> Text {
  sewer.client.get("/sewers/{sewer.id}/earnings").json_at("owed")
}

fn minutes_needed(sewers: [Person]) -> List<Int> {
  sewers.map(sewer => outlook_of(sewer).int_at("minutes_needed"))
}

test "the repairs of a sewer who has left take a mender's time, and nobody's materials" {
  with_server(() => {
    (ana, bia, _) = ana_bia_and_cris()
    set_time(ana, 0)
    plan = admin().get("/plan")
    expect plan.json_at("still_overloaded") == `[{"sewer_id":2,"minutes_over":40}]`
    expect plan.json_at("moves") == "[]"

    expect pass_on(bia, [1, 2]).status() == 204
    expect minutes_needed([ana, bia]) == [0, 40]
    expect outlook_of(bia).text_at("finishes_on") == date_of(0)
    expect admin().get("/plan").json_at("still_overloaded") == "[]"
    expect admin().get("/pieces").json_at("items")
      == `[{"id":1,"design_id":1,"sewer_id":2,"mender_id":3,"state":"in_repair"},`
        + `{"id":2,"design_id":1,"sewer_id":2,"mender_id":3,"state":"in_repair"},`
        + `{"id":3,"design_id":1,"sewer_id":2,"mender_id":null,"state":"handed_in"}]`
    expect ["issued", "used", "waste"].map(column => balances(ana, column)[0]) == [330, 300, 30]
    expect balances(bia, "issued") == []
  })
}

test "a repair's minutes follow it from one sewer to the next, and back to its maker" {
  with_server(() => {
    (ana, bia, cris) = with_hat_at_bias()
    for _ in 0..2 {
      expect pass_on(cris, [1]).status() == 204
      expect minutes_needed([ana, bia, cris]) == [20, 0, 20] and mender_of(1) == "{cris.id}"
    }

    expect pass_on(ana, [1]).status() == 204
    expect minutes_needed([ana, bia, cris]) == [40, 0, 0] and mender_of(1) == "null"
  })
}

test "a piece that's sent back again goes to its maker, and so does a scrapped one's replacement" {
  with_server(() => {
    (ana, bia, _) = with_hat_at_bias()
    _ = (hand_in(bia, [1]), judge([1], "repair"))
    expect minutes_needed([ana, bia]) == [40, 0]

    expect pass_on(bia, [2]).status() == 204
    expect judge([2], "scrap").json_at("replacement_ids") == "[4]" and mender_of(2) == "null"
    expect admin().get("/pieces/4").int_at("sewer_id") == ana.id
    expect minutes_needed([ana, bia]) == [80, 0]
  })
}

test "a sewer is given someone else's repairs only if all of them fit on top of her other work" {
  with_server(() => {
    (ana, bia, _) = with_hat_at_bias()
    _ = (assign(bia, hat, 1), judge([3], "repair"))
    set_time(bia, 0)
    _ = set_dates(bia, 13, 13, 60 + 3 * 20 - 1)
    expect pass_on(bia, [2, 3]).text_at("code") == "no_time"
    expect minutes_needed([ana, bia]) == [40, 80]

    _ = set_dates(bia, 13, 13, 60 + 3 * 20)
    expect pass_on(bia, [1, 2, 3]).status() == 204
    expect minutes_needed([ana, bia]) == [0, 120]
  })
}

test "a mender's repair days take repairs, but none that would push her sewing into them" {
  with_server(() => {
    (_, bia, cris) = ana_bia_and_cris()
    set_season(parade: 3, repair_days: 2)
    _ = (set_dates(bia, 0, 0, 0), assign(cris, hat, 2))
    expect pass_on(bia, [1]).status() == 204
    expect pass_on(cris, [2]).text_at("code") == "no_time"

    set_season(parade: 3, repair_days: 3)
    expect pass_on(cris, [2]).status() == 204
  })
}

test "a sewer needs no time to get her own repair back, or to keep one that she has" {
  with_server(() => {
    (ana, bia, _) = with_hat_at_bias()
    for sewer in [ana, bia] { set_time(sewer, 0) }

    expect pass_on(bia, [1]).status() == 204 and pass_on(bia, [1, 2]).text_at("code") == "no_time"
    expect minutes_needed([ana, bia]) == [20, 20]
    expect pass_on(ana, [1, 2]).status() == 204
    expect minutes_needed([ana, bia]) == [40, 0]
  })
}

test "nobody is given someone else's repair until there's a parade to count her time to" {
  with_server(() => {
    (ana, bia) = (add_sewer("Ana"), add_sewer("Bia"))
    _ = assign(ana, add_design("hat", [(add_material("satin", 110), 100, 10)]), 1)
    _ = (issue(ana, [(satin, 110)]), hand_in(ana, [1]), judge([1], "repair"))
    expect pass_on(bia, [1]).text_at("code") == "no_parade" and mender_of(1) == "null"
    expect pass_on(ana, [1]).status() == 204
  })
}

test "a repair from before there were menders stays with its maker, until it's passed on" {
  old_rows: [Sql; 5] = [
    "insert into account (name, role) values ('Ana', 'sewer')",
    "insert into sewer (id, minutes_per_day) values (2, 120)",
    "insert into parade (date) values ('2027-03-15')",
    "insert into design (name, pay, minutes, repair_minutes) values ('air', 5, 60, 20)",
    "insert into piece (design_id, sewer_id, state) values (1, 2, 'in_repair')",
  ]
  with_upgraded_server(from_before: tables.piece_can_have_a_mender, old_rows, () => {
    expect mender_of(1) == "null"
      and admin().get("/sewers/2/outlook").int_at("minutes_needed") == 20
    expect pass_on(add_sewer("Bia"), [1]).status() == 204
    expect admin().get("/sewers/2/outlook").int_at("minutes_needed") == 0
  })
}

// The numbers of the pieces that this call lists.
fn listed(client: TestClient, query: Str = "") -> List<Int> {
  json.parse(client.get("/pieces{query}").body).at("items").items().map(item => item.at("id").int())
}

test "a mender sees just the repair that she has, with its notes" {
  with_server(() => {
    (ana, bia, cris) = with_hat_at_bias()
    expect listed(bia.client) == [1] and listed(bia.client, "?sewer_id={ana.id}") == [1]
    expect bia.client.get("/pieces/1").text_at("checks.0.note") == "loose sequins"
    expect bia.client.get("/pieces/2").status() == 404
    expect cris.client.get("/pieces/1").status() == 404
    expect listed(ana.client) == [1, 2, 3]
    expect listed(admin(), "?mender_id={bia.id}") == [1]
    expect listed(cris.client, "?mender_id={bia.id}") == []
    expect listed(admin(), "?mender_id={ana.id}") == []
  })
}

test "a mender stops seeing a repair once it has left her" {
  with_server(() => {
    (ana, bia, cris) = with_hat_at_bias()
    reply = match each(0..4) {
      0 => hand_in(bia, [1])
      1 => judge([1], "scrap")
      2 => pass_on(cris, [1])
      else => pass_on(ana, [1])
    }

    expect reply.status() is 201 | 204
    expect listed(bia.client) == [] and bia.client.get("/pieces/1").status() == 404
  })
}

test "a sewer's pages list her own pieces and her repairs in one order" {
  with_server(() => {
    (_, bia, _) = ana_bia_and_cris()
    _ = (assign(bia, hat, 2), pass_on(bia, [1, 2]))
    next = bia.client.get("/pieces?limit=3").text_at("next")
    expect listed(bia.client, "?limit=3") == [1, 2, 4]
      and listed(bia.client, "?after={next}") == [5]
  })
}

test "a mender hands a repair in beside her own work, and its maker is paid for it" {
  with_server(() => {
    (ana, bia, cris) = with_hat_at_bias()
    _ = (assign(bia, hat, 1), issue(bia, [(satin, 110)]))
    for other in [ana, cris] { expect hand_in(other, [1]).text_at("code") == "other_sewer" }

    expect hand_in(bia, [1, 4]).status() == 204
    expect balances(bia, "used") == [100] and balances(ana, "used") == [300]
    expect mender_of(1) == "null"
    expect judge([1, 4], "accept").status() == 201
    expect owed(ana) == "12.50" and owed(bia) == "12.50"
  })
}

test "only a coordinator or a checker passes repairs on, and a call is taken whole or not at all" {
  with_server(() => {
    (_, bia, _) = ana_bia_and_cris()
    path = "/sewers/{bia.id}/repairs"
    expect pass_on(bia, [1, 3]).text_at("code") == "wrong_state"
    expect pass_on(bia, []).status() == 400 and pass_on(bia, [1, 1]).status() == 400
    expect pass_on(bia, [1, 99]).status() == 404
    for nobody in [1, 99] {
      expect admin().post("/sewers/{nobody}/repairs", batch([1])).status() == 404
    }

    for caller in [add_staff("storekeeper"), bia] {
      expect caller.client.post(path, batch([1])).status() == 403
    }

    expect mender_of(1) == "null"
    expect add_staff("checker").client.post(path, batch([1])).status() == 204
    expect mender_of(1) == "{bia.id}"
  })
}

test "a repair can't be marked, counted or cancelled under either sewer's name" {
  with_server(() => {
    (ana, bia, _) = with_hat_at_bias()
    for (sewer, code) in [(ana, "wrong_state"), (bia, "other_sewer")] {
      expect count(sewer, [(satin, 0)], [1]).text_at("code") == code
      expect cancel(sewer, [1]).text_at("code") == code
      for finished in [true, false] { expect mark(sewer, [1], finished).text_at("code") == code }
    }

    expect states(ana) == "in_repair in_repair handed_in" and mender_of(1) == "{bia.id}"
  })
}

test "the database gives a mender only someone else's piece, while it's out for repair" {
  with_server(() => {
    (ana, bia, _) = with_hat_at_bias()
    expect not database_takes("update piece set mender_id = {ana.id} where id = 1")
    expect not database_takes("update piece set mender_id = 1 where id = 1")
    expect not database_takes("update piece set sewer_id = {bia.id}, mender_id = null where id = 1")
    expect not database_takes("update piece set state = 'handed_in' where id = 1")
    expect not database_takes(
      "update piece set state = 'in_repair', mender_id = {bia.id} where id = 3"
    )
    expect not database_takes(
      "update piece set mender_id = {bia.id} where id = {assign(ana, hat, 1)[0]}"
    )
    expect database_takes("update piece set mender_id = {bia.id} where id = 2")
  })
}

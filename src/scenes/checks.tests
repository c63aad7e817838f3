import keys { KeyChecks }
import server/scenarios
import ./helpers {
  add_design, add_material, add_sewer, add_staff, assign, balances, database_takes, hand_in,
  ints_at, issue, judge, states, with_server, Person,
}

with scenarios
with Keys, KeyChecks = helpers.test_keys()

// Ana has handed in piece 1, and has yet to sew piece 2.
fn ana_with_hats() -> Person {
  (ana, satin) = (add_sewer("Ana"), add_material("satin", 1000))
  expect assign(ana, add_design("hat", [(satin, 100, 10)]), 2) == [1, 2]
  _ = issue(ana, [(satin, 220)])
  _ = hand_in(ana, [1])
  ana
}

test "a piece goes back for repair, and uses no more material when it returns" {
  with_server(() => {
    ana = ana_with_hats()
    body = `{"piece_ids":[1],"verdict":"repair","note":"loose hem"}`
    expect add_staff("storekeeper").client.post("/checks", body).status() == 403
    expect add_staff("checker").client.post("/checks", body).status() == 201
    expect ana.client.get("/pieces/1").text_at("checks.0.note") == "loose hem"
    expect add_sewer("Bia").client.get("/pieces/1").status() == 404

    expect judge([1], "accept").status() == 409
    expect hand_in(ana, [1]).status() == 204
    expect judge([1, 2], "accept").status() == 409
    expect judge([1], "accept").status() == 201
    expect states(ana) == "accepted to_sew" and balances(ana, "used") == [100]
    for verdict in ["accept", "repair", "scrap"] { expect judge([1], verdict).status() == 409 }
  })
}

test "a scrapped piece is replaced, and its materials stay used" {
  with_server(() => {
    ana = ana_with_hats()
    expect ints_at(judge([1], "scrap"), "replacement_ids") == [3]
    expect judge([1], "scrap").status() == 409
    expect states(ana) == "scrapped to_sew to_sew"
    expect balances(ana, "used") == [100] and balances(ana, "missing") == [0]
  })
}

test "the database accepts or scraps a piece only with that verdict" {
  with_server(() => {
    _ = ana_with_hats()
    for (state, verdict, is_taken) in [
      ("accepted", "scrap", false),
      ("scrapped", "accept", false),
      ("accepted", "accept", true),
    ] {
      expect not database_takes("update piece set state = {state} where id = 1")
      expect not database_takes("""
        insert into piece_check (piece_id, verdict, note, recorded_by) values (1, {verdict}, '', 1)
        """)
      expect is_taken == database_takes("""
        with judged as (update piece set state = {state} where id = 1)
        insert into piece_check (piece_id, verdict, note, recorded_by) values (1, {verdict}, '', 1)
        """)
    }

    expect not database_takes("delete from piece_check")
    expect not database_takes("delete from piece where id = 2")
  })
}

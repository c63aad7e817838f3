import json
import keys { KeyChecks }
import server/access_test { Customer }
import server/request_search
import server/scenarios
import ./helpers {
  add_design, add_material, add_sewer, add_staff, admin, assign, cancel, hand_in, issue, judge,
  mark, marks, pass_on, set_dates, set_season, set_time, set_week, slip, with_server,
}

with scenarios
with Keys, KeyChecks = helpers.test_keys()

// Takes a sewer through each kind of record.
fn set_up_sewer(name: Str) -> Customer {
  set_season(parade: 4, days_off: [3], repair_days: 1)
  (sewer, helper) = (add_sewer(name), add_sewer("{name}'s neighbor"))
  week = [480, 480, 480, 480, 480, 120, 0]
  set_time(sewer, 400)
  set_week(sewer, week)
  _ = (set_dates(sewer, 1, 2, 300 + sewer.id), set_dates(sewer, 2, 2, none))
  _ = admin().post("/sewers", json.object().put("name", "{name}'s aunt").put("week", week).finish())
  (keeper, checker) = (add_staff("storekeeper").client, add_staff("checker").client)
  material = add_material("satin {sewer.id}", 33)
  design = add_design("hat {sewer.id}", [(material, 2, 1)])
  (hats, path) = (assign(sewer, design, 8), "/sewers/{sewer.id}")

  _ = issue(sewer, [(material, 24)])
  _ = keeper.post("{path}/returns", slip([(material, 1)]))
  _ = keeper.post("{path}/counts", slip([(material, 22)]))
  _ = hand_in(sewer, hats[..4] + hats[7..])
  for (paid, payment) in [(hats[0], ""), (hats[7], `{"amount":12.50}`)] {
    _ = judge([paid], "accept")
    _ = admin().post("{path}/payments", payment)
  }

  next = sewer.client.get("{path}/payments?limit=1").text_at("next")
  expect sewer.client.get("{path}/payments?limit=1&after={next}").int_at("items.size") == 1
  _ = judge(hats[1..2], "accept")
  repair = json.object().put("piece_ids", copy hats[2..4]).put("verdict", "repair")
  _ = checker.post("/checks", repair.put("note", "{name}'s hem is loose").finish())
  expect pass_on(helper, hats[2..4]).status() == 204 and pass_on(sewer, hats[3..4]).status() == 204
  _ = hand_in(sewer, hats[3..4])
  done = hats[6..7] + assign(sewer, design, 1)
  expect mark(sewer, done, finished: true).status() == 204
  expect admin().post("{path}/progress", marks(hats[6..7], finished: false)).status() == 204
  _ = cancel(sewer, hats[4..5])
  sewers = json.object().put("from_sewer_id", sewer.id).put("to_sewer_id", helper.id)
  expect admin().post("/moves", sewers.put("design_id", design).put("pieces", 1).finish()).status()
    == 201

  // These take no body, so they refuse any that the tests make up.
  expect admin().post("/plan/moves", "").status() == 200
  expect admin().delete("/accounts/{helper.id}/token").status() == 204

  Customer {
    people: [sewer.client],
    staff: [admin(), keeper, checker],
    staff_only: [
      "/accounts/*",
      "/plan/*",
      "/checks",
      "POST /materials/*",
      "POST /designs",
      "POST /moves",
      "POST /sewers/* except /sewers/:id/progress",
      "PUT /parade",
    ],
    refused: [
      (sewer.client, "POST DELETE /* except /sewers/:id/progress"),
      (
        keeper,
        "POST PUT DELETE /* except /materials/* /sewers/:id/issues /sewers/:id/returns /sewers/:id/counts /sewers/:id/progress /sewers/:id/hand-ins",
      ),
      (checker, "POST PUT DELETE /* except /checks /sewers/:id/hand-ins /sewers/:id/repairs"),
      (checker, "GET /plan"),
      (keeper, "GET /accounts"),
      (checker, "GET /accounts"),
      (keeper, "GET /sewers/:id/earnings"),
      (checker, "GET /sewers/:id/earnings"),
      (keeper, "GET /sewers/:id/payments"),
      (checker, "GET /sewers/:id/payments"),
    ],
  }
}

// This finds each route by itself, including any that's added later.
test "each route keeps sewers apart, and staff to their own jobs" {
  set_time_limit(10m)
  access_test.run(with_server, set_up_sewer, [
    :shared("/materials/*"),
    :shared("/designs/*"),
    :shared("/parade"),
  ])
}

// A request that would break one of the database's rules gets a 500, and so fails this.
test "no sequence of requests breaks a rule" (seed: request_search.Seed) {
  set_time_limit(10m)
  request_search.run(with_server, seed, set_up_sewer)
}

// A write does just what it was sent, so it refuses anything that it would otherwise ignore.
import keys { KeyChecks }
import server/scenarios { anonymous, served_routes }
import ./helpers {
  Person, add_design, add_material, add_sewer, admin, assign, hand_in, issue, judge, set_parade,
  set_time, with_server,
}

with scenarios
with Keys, KeyChecks = helpers.test_keys()

// Ana is sewer 2. She has no time and 40 hats, and is owed for another. Bia and Cris have no work.
fn ana_has_left() -> Person {
  set_parade(day: 14)
  [ana, _, _] =
    ["Ana", "Bia", "Cris"].map(name => add_sewer(name, 120)) else panic("there are three")
  _ = assign(ana, add_design("hat", [(add_material("satin", 10_000), 100, 10)]), 41)
  _ = (issue(ana, [(1, 110)]), hand_in(ana, [1]), judge([1], "accept"))
  set_time(ana, 0)
  ana
}

test "sending one of the plan's moves doesn't make both" {
  with_server(() => {
    _ = ana_has_left()
    first = admin().get("/plan").json_at("moves.0")
    expect admin().post("/plan/moves", "\{\"moves\":[{first}]}").status() == 400
    expect admin().get("/moves").json_at("items") == "[]"
    expect admin().post("/plan/moves", each("", "\{}", " \{ }\n")).int_at("items.size") == 2
  })
}

test "an amount in the query doesn't pay all that's owed" {
  with_server(() => {
    ana = ana_has_left()
    expect admin().post("/sewers/2/payments?amount=5", "").status() == 400
    expect ana.client.get("/sewers/2/earnings?amount=5").json_at("owed") == "12.50"
  })
}

test "a query is refused before the caller's role is checked" {
  with_server(() => {
    ana = ana_has_left()
    refused = ana.client.post("/plan/moves?x=1", "")
    expect refused.status() == 400 and refused.text_at("code") == "unexpected_query"
    expect ana.client.post("/plan/moves", "").status() == 403
  })
}

test "a token isn't replaced or revoked by a call that has a body" {
  with_server(() => {
    ana = ana_has_left()
    (method, status) = each(("POST", 201), ("DELETE", 204))
    expect admin().call(method, "/accounts/2/token", `{"token":"mine"}`).status() == 400
    expect ana.client.get("/sewers").status() == 200

    expect admin().call(method, "/accounts/2/token", "\{}").status() == status
    expect ana.client.get("/sewers").status() == 401
  })
}

// The method and a path of each route that writes, including any that's added later.
fn writes() -> List<(Text, Text)> {
  found = served_routes().filter(((method, _)) => method is not "GET" | "HEAD")
  expect found.size >= 21
  found.map(((method, pattern)) => (method, pattern.replace(":id", "2")))
}

// The code shows that it's the query that was refused, and not the body.
test "every write refuses a query parameter" {
  with_server(() => {
    _ = ana_has_left()
    for (method, path) in writes() {
      for query in ["amount=5", "dry_run", "limit=", "=1", "&a=%ZZ"] {
        reply = admin().call(method, "{path}?{query}", "\{}")
        expect (method, path, reply.status(), reply.contains("unexpected_query"))
          == (method, path, 400, true)
      }

      expect anonymous().call(method, "{path}?amount=5", "\{}").status() == 401
    }

    expect admin().post("/sewers/2/payments?", "").status() == 201
  })
}

test "every write refuses a body that it has no use for" {
  with_server(() => {
    _ = ana_has_left()
    for (method, path) in writes() {
      for body in [`{"unknown":1}`, `{"unknown":null}`, "[]", "null", `""`, "0", "a=5", "\{}\{}"] {
        expect (method, path, body, admin().call(method, path, body).status())
          == (method, path, body, 400)
      }
    }
  })
}

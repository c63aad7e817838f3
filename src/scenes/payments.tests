import keys { KeyChecks }
import tasks
import server/scenarios
import server/test_db
import ./helpers {
  Person, add_design, add_material, add_sewer, add_staff, admin, assign, balances, count,
  database_takes, hand_in, issue, judge, pay, pay_exactly, set_parade, set_time, states,
  with_server,
}

with scenarios
with Keys, KeyChecks = helpers.test_keys()

const satin = 1

// Ana has handed in pieces 1 to 4, and the first two are accepted.
fn ana_with_hats() -> Person {
  ana = add_sewer("Ana")
  hats = assign(ana, add_design("hat", [(add_material("satin", 1000), 100, 10)]), 4)
  _ = issue(ana, [(satin, 440)])
  _ = hand_in(ana, hats)
  _ = judge([1, 2], "accept")
  ana
}

fn earnings(sewer: Person) -> Text { sewer.client.get("/sewers/{sewer.id}/earnings").body }

test "each accepted piece is paid for once, even after two repairs" {
  with_server(() => {
    ana = ana_with_hats()
    _ = judge([3], "repair")
    _ = judge([4], "scrap")
    expect earnings(ana) == `{"owed":25.00,"pieces_owed":2,"paid":0.00,"pieces_paid":0}`
    expect pay(ana).json_at("amount") == "25.00"

    _ = hand_in(ana, [3])
    _ = judge([3], "repair")
    _ = hand_in(ana, [3])
    expect pay(ana).status() == 409
    _ = judge([3], "accept")
    expect pay(ana).json_at("amount") == "12.50"
    expect pay(ana).status() == 409 and hand_in(ana, [3]).status() == 409

    expect states(ana) == "paid paid paid scrapped to_sew"
    expect earnings(ana) == `{"owed":0.00,"pieces_owed":0,"paid":37.50,"pieces_paid":3}`
    expect ana.client.get("/sewers/{ana.id}/payments").int_at("items.size") == 2
  })
}

// Ana was issued this much satin, and has handed in her only hat.
fn ana_and_bia(issued: Int) -> (Person, Person) {
  set_parade(day: 14)
  (ana, bia) = (add_sewer("Ana", minutes_per_day: 120), add_sewer("Bia", minutes_per_day: 120))
  _ = assign(ana, add_design("hat", [(add_material("satin", 10_000), 100, 10)]), 1)
  _ = (issue(ana, [(satin, issued)]), hand_in(ana, [1]))
  (ana, bia)
}

test "a scrapped hat's replacement can move, and whoever sews it is paid" {
  with_server(() => {
    (ana, bia) = ana_and_bia(issued: 110)
    set_time(ana, 0)
    expect judge([1], "scrap").json_at("replacement_ids") == "[2]"
    expect states(ana) == "scrapped to_sew"
    expect admin().get("/plan").json_at("moves")
      == `[{"from_sewer_id":2,"to_sewer_id":3,"design_id":1,"pieces":1,`
        + `"materials":[{"material_id":1,"from_sewer":0,"from_store":110}]}]`

    _ = admin().post("/plan/moves", "")
    expect hand_in(bia, [2]).status() == 204 and judge([2], "accept").status() == 201
    expect earnings(bia) == `{"owed":12.50,"pieces_owed":1,"paid":0.00,"pieces_paid":0}`
    expect earnings(ana) == `{"owed":0.00,"pieces_owed":0,"paid":0.00,"pieces_paid":0}`
  })
}

test "missing material isn't docked from pay" {
  with_server(() => {
    (ana, _) = ana_and_bia(issued: 200)
    _ = (judge([1], "accept"), count(ana, [(satin, 0)], begun: []))
    expect ["used", "waste", "held", "missing"].map(column => balances(ana, column)[0])
      == [100, 10, 0, 90]
    expect pay_exactly(ana, "12.50").json_at("amount") == "12.50"
  })
}

test "a payment that states its amount is recorded only if that's what is owed" {
  with_server(() => {
    ana = ana_with_hats()
    refused = pay_exactly(ana, "12.50")
    expect refused.status() == 409 and refused.text_at("code") == "wrong_amount"
    expect refused.text_at("error").contains("25.00")
    expect earnings(ana) == `{"owed":25.00,"pieces_owed":2,"paid":0.00,"pieces_paid":0}`

    paid = pay_exactly(ana, "25.00")
    expect paid.json_at("amount") == "25.00" and paid.int_at("pieces") == 2
    expect pay_exactly(ana, "25.00").text_at("code") == "nothing_owed"
  })
}

test "an amount that isn't money is refused, and one that's left out pays what is owed" {
  with_server(() => {
    ana = ana_with_hats()
    path = "/sewers/{ana.id}/payments"
    for amount in ["25.001", "-25.00", `"all"`, "null", "true", "[25]", "1e99", ""] {
      expect (amount, pay_exactly(ana, amount).status()) == (amount, 400)
    }

    expect admin().post(path, `{"amout":12.50}`).status() == 400
    expect admin().post(path, each("", "\{}", `{"amount":25}`)).json_at("amount") == "25.00"
  })
}

test "only the sewer and the coordinator see her pay, and she can't pay herself" {
  with_server(() => {
    ana = ana_with_hats()
    expect ana.client.post("/sewers/{ana.id}/payments", "").status() == 403
    expect add_staff("checker").client.get("/sewers/{ana.id}/earnings").status() == 403
    expect add_sewer("Bia").client.get("/sewers/{ana.id}/payments").status() == 404
  })
}

test "three payments at once pay once" {
  with_server(() => {
    ana = ana_with_hats()
    expect tasks.map_index(3, _ => pay(ana).status()).sorted() == [201, 409, 409]
    expect test_db.rows("select amount from payment") == [[some("25.00")]]
  })
}

test "a payment is made once, whatever fails while it's made" {
  set_time_limit(5m)
  with_server(() => {
    ana = ana_with_hats()
    _ = simulate(() => pay(ana))
    _ = pay(ana)
    expect test_db.rows("select amount from payment") == [[some("25.00")]]
    expect states(ana) == "paid paid handed_in handed_in"
  })
}

test "the database refuses a second payment, a wrong one and an unearned one" {
  with_server(() => {
    _ = pay(ana_with_hats())
    expect not database_takes("insert into paid_piece values (1, 1)")
    expect not database_takes("delete from paid_piece where piece_id = 1")
    expect not database_takes("update payment set amount = 26")
    expect not database_takes("""
      with unpaid as (delete from paid_piece), undone as (delete from payment)
      update piece set state = 'accepted' where state = 'paid'
      """)
    expect not database_takes("""
      with listed as (insert into paid_piece values (3, 1)),
        raised as (update payment set amount = 37.50, pieces = 3)
      update piece set state = 'paid' where id = 3
      """)
  })
}

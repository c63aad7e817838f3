// Different calls that touch the same work at once. However they're ordered, the outcome has to be
// that of one coming after the other.
import keys { KeyChecks }
import tasks
import server/scenarios { Reply }
import ./helpers {
  Person, add_design, add_material, add_sewer, admin, assign, balances, daily_minutes, date_of,
  deliver, hand_in, in_store, issue, judge, mark, move_work, pass_on, pay, pay_exactly, set_dates,
  set_parade, set_time, slip, states, with_server,
}

with scenarios
with Keys, KeyChecks = helpers.test_keys()

const satin = 1
const hat = 1

// There's one day left. Ana has piece 1 to sew and just the satin for it, and Bia has time for one
// hat. The store has 110 of satin.
fn ana_and_bia() -> (Person, Person) {
  set_parade(day: 1)
  (ana, bia) = (add_sewer("Ana"), add_sewer("Bia", minutes_per_day: 60))
  _ = assign(ana, add_design("hat", [(add_material("satin", 220), 100, 10)]), 1)
  _ = issue(ana, [(satin, 110)])
  (ana, bia)
}

// Returns the statuses of calls 0 and 1.
fn at_once(call: concurrent fn(Int) -> Reply) -> List<Int> {
  simulate(only: [], () => tasks.map_index(2, i => call(i).status()))
}

test "a piece that's handed in as it's moved is either sewn or moved" {
  set_time_limit(5m)
  with_server(() => {
    (ana, bia) = ana_and_bia()
    statuses = at_once(i => if i == 0 { hand_in(ana, [1]) } else { move_work(ana, bia, hat, 1) })
    outcome = (statuses, states(ana), balances(ana, "used"), balances(bia, "held"))
    expect outcome == ([204, 409], "handed_in", [100], [])
      or outcome == ([409, 201], "", [0], [110])
    expect in_store(satin) == 110
  })
}

test "a piece that's marked finished as it's moved either stays with its satin, or moves unmarked" {
  set_time_limit(5m)
  with_server(() => {
    (ana, bia) = ana_and_bia()
    statuses = at_once(i => if i == 0 { mark(ana, [1], true) } else { move_work(ana, bia, hat, 1) })
    outcome = (statuses, states(ana), states(bia), balances(ana, "held"))
    expect outcome == ([204, 409], "finished", "", [110])
      or outcome == ([404, 201], "", "to_sew", [0])
  })
}

test "two marks at once can't both count on the same satin" {
  set_time_limit(5m)
  with_server(() => {
    (ana, _) = ana_and_bia()
    _ = assign(ana, hat, 1)
    expect at_once(i => mark(ana, [i + 1], true)).sorted() == [204, 409]
    expect states(ana) is "finished to_sew" | "to_sew finished"
  })
}

test "a mark and another piece's hand-in can't both count on the same satin" {
  set_time_limit(5m)
  with_server(() => {
    (ana, _) = ana_and_bia()
    _ = assign(ana, hat, 1)
    statuses = at_once(i => if i == 0 { mark(ana, [1], true) } else { hand_in(ana, [2]) })
    outcome = (statuses, states(ana))
    expect outcome == ([204, 409], "finished to_sew") or outcome == ([409, 204], "to_sew handed_in")
  })
}

test "two sewers can't both hand work to someone who has time for one" {
  set_time_limit(5m)
  with_server(() => {
    (ana, bia) = ana_and_bia()
    givers = [ana, add_sewer("Cida")]
    _ = assign(givers[1], hat, 1)
    expect at_once(i => move_work(givers[i], bia, hat, 1)).sorted() == [201, 409]
    expect states(bia) == "to_sew" and balances(bia, "held") == [110]
  })
}

test "a piece that two people take in at once uses its materials once" {
  set_time_limit(5m)
  with_server(() => {
    (ana, _) = ana_and_bia()
    _ = issue(ana, [(satin, 110)])
    expect at_once(_ => hand_in(ana, [1])).sorted() == [204, 409]
    expect balances(ana, "used") == [100] and balances(ana, "held") == [110]
  })
}

test "a count and an issue at once leave the books as the journal orders them" {
  set_time_limit(5m)
  with_server(() => {
    (ana, _) = ana_and_bia()
    paths = ["/sewers/{ana.id}/counts", "/sewers/{ana.id}/issues"]
    expect at_once(i => admin().post(paths[i], slip([(satin, 100)]))) == [201, 201]

    last = ana.client.get("/sewers/{ana.id}/entries").text_at("items.2.kind")
    outcome = (last, balances(ana, "held"), balances(ana, "missing"))
    expect outcome == ("issued", [200], [10]) or outcome == ("counted", [100], [110])
  })
}

test "a piece that's accepted and scrapped at once is either paid for or replaced" {
  set_time_limit(5m)
  with_server(() => {
    (ana, _) = ana_and_bia()
    _ = hand_in(ana, [1])
    statuses = at_once(i => judge([1], ["accept", "scrap"][i]))
    outcome = (statuses, pay(ana).status(), states(ana))
    expect outcome == ([201, 409], 201, "paid") or outcome == ([409, 201], 409, "scrapped to_sew")
  })
}

test "a piece that's accepted during a payment is in that payment or the next" {
  set_time_limit(5m)
  with_server(() => {
    (ana, _) = ana_and_bia()
    _ = (
      assign(ana, hat, 1),
      issue(ana, [(satin, 110)]),
      hand_in(ana, [1, 2]),
      judge([1], "accept"),
    )
    expect at_once(i => if i == 0 { pay(ana) } else { judge([2], "accept") }) == [201, 201]

    _ = pay(ana)
    payments = ana.client.get("/sewers/{ana.id}/payments")
    amounts =
      List.filled_by(payments.int_at("items.size"), at => payments.json_at("items.{at}.amount"))
    expect amounts.join(" ") is "25.00" | "12.50 12.50" and states(ana) == "paid paid"
  })
}

test "a stated payment never covers a piece that's accepted while it's made" {
  set_time_limit(5m)
  with_server(() => {
    (ana, _) = ana_and_bia()
    _ = (assign(ana, hat, 1), issue(ana, [(satin, 110)]))
    _ = (hand_in(ana, [1, 2]), judge([1], "accept"))
    statuses = at_once(i => if i == 0 { judge([2], "accept") } else { pay_exactly(ana, "12.50") })

    paid = ana.client.get("/sewers/{ana.id}/earnings").json_at("paid")
    outcome = (statuses, paid, states(ana))
    expect outcome == ([201, 201], "12.50", "paid accepted")
      or outcome == ([201, 409], "0.00", "accepted accepted")
  })
}

test "a move that races the receiver's day off is made first, or is refused" {
  set_time_limit(5m)
  with_server(() => {
    (ana, bia) = ana_and_bia()
    statuses =
      at_once(i => if i == 0 { set_dates(bia, 0, 0, 0) } else { move_work(ana, bia, hat, 1) })
    outcome = (statuses, states(bia), balances(ana, "held"))
    expect outcome == ([204, 201], "to_sew", [0]) or outcome == ([204, 409], "", [110])
    expect daily_minutes(bia) == [0]
  })
}

test "two calls that set the same dates at once leave all of the later one's" {
  set_time_limit(5m)
  with_server(() => {
    (_, bia) = ana_and_bia()
    set_parade(day: 4)
    expect at_once(i => set_dates(bia, i, i + 2, i + 1)) == [204, 204]
    expect daily_minutes(bia) == [1, 2, 2, 2] or daily_minutes(bia) == [1, 1, 1, 2]
  })
}

test "dates that are set as she leaves are either all 0 or all kept" {
  set_time_limit(5m)
  with_server(() => {
    (_, bia) = ana_and_bia()
    set_parade(day: 3)
    _ = set_dates(bia, 0, 1, 5)
    statuses = at_once(i => {
      if i == 0 { return set_dates(bia, 1, 2, 9) }
      admin().put("/sewers/{bia.id}/time", `{"minutes_per_day":0}`)
    })

    expect statuses == [204, 204]
    expect daily_minutes(bia) == [0, 0, 0] or daily_minutes(bia) == [0, 9, 9]
  })
}

// Ana's pieces 1 and 2 are out for repair.
fn with_two_repairs() -> (Person, Person) {
  (ana, bia) = ana_and_bia()
  _ = (assign(ana, hat, 1), deliver(satin, 110), issue(ana, [(satin, 110)]), hand_in(ana, [1, 2]))
  expect judge([1, 2], "repair").status() == 201
  (ana, bia)
}

test "a repair that's handed in as it's passed on is either in the workshop or with its mender" {
  set_time_limit(5m)
  with_server(() => {
    (ana, bia) = with_two_repairs()
    statuses = at_once(i => if i == 0 { hand_in(ana, [1]) } else { pass_on(bia, [1]) })
    outcome = (statuses, states(ana), states(bia))
    expect outcome == ([204, 409], "handed_in in_repair", "")
      or outcome == ([409, 204], "in_repair in_repair", "in_repair")
  })
}

test "repairs that are given to two sewers at once all end up with one of them" {
  set_time_limit(5m)
  with_server(() => {
    (_, bia) = with_two_repairs()
    menders = [bia, add_sewer("Cida")]
    expect at_once(i => pass_on(menders[i], [1, 2])) == [204, 204]
    expect menders.map(states).sorted() == ["", "in_repair in_repair"]
  })
}

test "two repairs can't both be given to someone who has time for one" {
  set_time_limit(5m)
  with_server(() => {
    (_, bia) = with_two_repairs()
    set_time(bia, 39)
    expect at_once(i => pass_on(bia, [i + 1])).sorted() == [204, 409]
    expect states(bia) == "in_repair"
  })
}

test "a repair and a move can't both count on the same minutes" {
  set_time_limit(5m)
  with_server(() => {
    (ana, bia) = with_two_repairs()
    _ = assign(ana, hat, 1)
    statuses = at_once(i => if i == 0 { pass_on(bia, [1]) } else { move_work(ana, bia, hat, 1) })
    outcome = (statuses, states(bia))
    expect outcome == ([204, 409], "in_repair") or outcome == ([409, 201], "to_sew")
  })
}

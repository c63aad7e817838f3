import keys { KeyChecks }
import tasks
import server/scenarios
import ./helpers {
  add_design, add_material, add_sewer, add_staff, admin, assign, balances, count, database_takes,
  hand_in, in_store, issue, slip, take_back, with_server,
}

with scenarios
with Keys, KeyChecks = helpers.test_keys()

test "the storekeeper issues, takes back and counts" {
  with_server(() => {
    (keeper, ana) = (add_staff("storekeeper"), add_sewer("Ana"))
    (satin, path) = (add_material("satin", 1000), "/sewers/{ana.id}")
    expect keeper.client.post("{path}/issues", slip([(satin, 600)])).status() == 201
    expect keeper.client.post("{path}/returns", slip([(satin, 100)])).status() == 201
    expect keeper.client.post("{path}/counts", slip([(satin, 480)])).json_at("items.0")
      == `{"material_id":1,"issued":600,"used":0,"returned":100,"waste":0,"held":480,"missing":20,`
        + `"allowance":0}`
    expect keeper.client.post("{path}/returns", slip([(satin, 501)])).status() == 409
    expect in_store(satin) == 500

    entries = ana.client.get("{path}/entries")
    expect entries.int_at("items.size") == 3 and entries.text_at("items.1.kind") == "returned"
    expect entries.int_at("items.1.recorded_by") == keeper.id
  })
}

test "a slip is recorded whole or not at all" {
  with_server(() => {
    (ana, satin, plumes) = (add_sewer("Ana"), add_material("satin", 10), add_material("plumes", 5))
    expect issue(ana, [(satin, 10), (plumes, 6)]).status() == 409
    expect issue(ana, [(satin, 10), (99, 1)]).status() == 404
    expect issue(ana, [(satin, 1), (satin, 1)]).status() == 400
    expect issue(ana, [(satin, -1)]).status() == 400 and issue(ana, []).status() == 400
    expect in_store(satin) == 10 and balances(ana, "issued").is_empty()
  })
}

test "when two sewers are issued the last of something at once, only one gets it" {
  with_server(() => {
    (sewers, satin) = ([add_sewer("Ana"), add_sewer("Bia")], add_material("satin", 100))
    statuses = tasks.map_index(2, i => issue(sewers[i], [(satin, 70)]).status())
    expect statuses.has(201) and statuses.has(409) and in_store(satin) == 30
  })
}

test "a retry doesn't issue twice, even if a reply is lost" {
  with_server(() => {
    (ana, satin) = (add_sewer("Ana"), add_material("satin", 100))
    (keeper, path) = (admin().with_header("idempotency-key", "k"), "/sewers/{ana.id}/issues")
    _ = simulate(only: [:lost_reply], () => keeper.post(path, slip([(satin, 30)])))
    expect keeper.post(path, slip([(satin, 30)])).status() == 201
    expect balances(ana, "issued") == [30] and in_store(satin) == 70
  })
}

test "the database refuses books that don't add up" {
  with_server(() => {
    _ = issue(add_sewer("Ana"), [(add_material("satin", 100), 30)])
    expect not database_takes("update holding set held = 29")
    expect not database_takes("update holding set held = 29, waste = 1")
    expect not database_takes("update holding set held = 29, used = 1")
    expect not database_takes("update material set in_store = 71")
    expect not database_takes("delete from entry")
  })
}

test "the database lets only a count make something missing, and keeps the journal as it is" {
  with_server(() => {
    _ = issue(add_sewer("Ana"), [(add_material("satin", 100), 30)])
    expect not database_takes("update holding set held = 29, missing = 1")
    expect database_takes("""
      with short as (update holding set held = 29, missing = 1)
      insert into entry (sewer_id, material_id, kind, quantity, allowed, recorded_by)
      values (2, 1, 'counted', 29, 0, 1)
      """)

    expect not database_takes("update holding set held = 30, missing = 0")
    expect not database_takes("""
      with found as (update holding set held = 30, missing = 0)
      update entry set quantity = 30 where kind = 'counted'
      """)
    expect not database_takes("""
      with found as (update holding set held = 30, missing = 0)
      delete from entry where kind = 'counted'
      """)
  })
}

test "what's held stops at 0 and starts again, when a sewer returns what seemed missing" {
  with_server(() => {
    (ana, satin) = (add_sewer("Ana"), add_material("satin", 100))
    _ = issue(ana, [(satin, 30)])
    _ = admin().post("/sewers/{ana.id}/counts", slip([(satin, 10)]))
    _ = take_back(ana, [(satin, 25)])
    _ = issue(ana, [(satin, 7)])
    expect balances(ana, "held") == [7] and balances(ana, "missing") == [5]
  })
}

test "a count that finds finished pieces doesn't take their normal waste twice" {
  with_server(() => {
    (ana, satin) = (add_sewer("Ana"), add_material("satin", 1000))
    hats = assign(ana, add_design("hat", [(satin, 100, 10)]), 5)
    _ = issue(ana, [(satin, 1000)])

    // She has sewn three hats, with normal waste. So there's 300 in them, and 670 on the roll.
    expect count(ana, [(satin, 970)], begun: hats[..3]).int_at("items.0.missing") == 0
    expect hand_in(ana, hats[..3]).status() == 204
    expect (balances(ana, "held"), balances(ana, "missing")) == ([670], [0])
  })
}

test "only her own unsewn pieces excuse waste at a count, each once" {
  with_server(() => {
    (ana, bia, satin) = (add_sewer("Ana"), add_sewer("Bia"), add_material("satin", 1000))
    hat = add_design("hat", [(satin, 100, 10)])
    _ = (assign(ana, hat, 2), assign(bia, hat, 1), issue(ana, [(satin, 220)]), hand_in(ana, [1]))
    for (begun, status) in [([2, 1], 409), ([2, 3], 409), ([2, 99], 404), ([2, 2], 400)] {
      expect count(ana, [(satin, 90)], begun).status() == status
    }

    expect count(ana, [(satin, 111 + 10)], begun: [2]).status() == 409
    expect count(ana, [(satin, 90)], begun: [2]).int_at("items.0.missing") == 10
    expect ana.client.get("/sewers/{ana.id}/entries").int_at("items.2.quantity") == 100
  })
}

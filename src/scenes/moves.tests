import keys { KeyChecks }
import tasks
import server/scenarios { Reply, wait }
import ./helpers {
  Person, add_design, add_material, add_sewer, admin, assign, balances, cancel, database_takes,
  database_takes_all, deliver, earliest_day, hand_in, in_store, issue, judge, latest_day,
  let_time_pass, mark, move_work, outlook_of, pass_on, set_parade, set_time, states, take_back,
  with_server,
}

with scenarios
with Keys, KeyChecks = helpers.test_keys()

const satin = 1
const plumes = 2

// There's one day left. Ana has time for two of her five hats, satin for all and plumes for three.
// The store is empty.
fn overloaded_ana() -> Person {
  set_parade(day: 1)
  ana = add_sewer("Ana", minutes_per_day: 120)
  expect [add_material("satin", 550), add_material("plumes", 39)] == [satin, plumes]
  _ = assign(ana, add_design("hat", [(satin, 100, 10), (plumes, 12, 1)]), 5)
  _ = issue(ana, [(satin, 550), (plumes, 39)])
  ana
}

fn move_hats(from: Person, to: Person, pieces: Int) -> Reply { move_work(from, to, 1, pieces) }

test "work moves only once there's enough of every material" {
  with_server(() => {
    (ana, bia) = (overloaded_ana(), add_sewer("Bia"))
    _ = deliver(plumes, 25)
    refused = move_hats(ana, bia, 3)
    expect refused.status() == 409 and refused.contains("needs 1 more of material 2")
    expect states(bia) == "" and balances(ana, "held") == [550, 39]

    _ = deliver(plumes, 1)
    moved = move_hats(ana, bia, 3)
    expect moved.json_at("piece_ids") == "[3,4,5]"
    expect moved.json_at("materials.1") == `{"material_id":2,"from_sewer":13,"from_store":26}`
    expect balances(ana, "held") == [220, 26] and balances(ana, "returned") == [330, 13]
    expect balances(bia, "held") == [330, 39] and in_store(satin) == 0 and in_store(plumes) == 0
    expect bia.client.get("/sewers/{bia.id}/entries").int_at("items.0.move_id") == 1

    expect bia.client.get("/moves").int_at("items.size") == 1
    expect add_sewer("Cida").client.get("/moves").int_at("items.size") == 0
    expect hand_in(ana, [3]).status() == 409 and hand_in(bia, [3, 4, 5]).status() == 204
  })
}

test "a move needs unsewn pieces, and another sewer who has the time" {
  with_server(() => {
    (ana, bia) = (overloaded_ana(), add_sewer("Bia", minutes_per_day: 59))
    expect move_hats(ana, bia, 1).contains("before the parade")
    expect move_hats(ana, ana, 1).status() == 400 and move_hats(ana, bia, 0).status() == 400
    expect move_hats(ana, Person { ..bia, id: 99 }, 1).status() == 404

    cida = add_sewer("Cida")
    _ = hand_in(ana, [5])
    expect move_hats(ana, cida, 5).contains("that many")
    expect move_hats(ana, cida, Int.max_value()).contains("that many")
    _ = deliver(plumes, 13)
    expect move_hats(ana, cida, 1).json_at("piece_ids") == "[4]"
  })
}

test "two moves at once can't both count on the same plumes" {
  with_server(() => {
    (ana, others) = (overloaded_ana(), [add_sewer("Bia"), add_sewer("Cida")])
    expect tasks.map_index(2, i => move_hats(ana, others[i], 1).status()).sorted() == [201, 409]
    expect balances(ana, "held") == [440, 26]
  })
}

test "the database refuses a move without materials, or of a sewn piece" {
  with_server(() => {
    (ana, bia) = (overloaded_ana(), add_sewer("Bia"))
    _ = hand_in(ana, [1])
    expect not database_takes("update piece set sewer_id = {bia.id} where id = 1")
    expect not database_takes("""
      with moved as (update piece set sewer_id = {bia.id} where id = 5)
      insert into move (from_sewer_id, to_sewer_id, design_id, piece_ids, materials, recorded_by)
      values ({ana.id}, {bia.id}, 1, array[5], '[]', 1)
      """)
  })
}

// Moves one piece as another program might. `carried` is what the move says went with it.
fn database_takes_move(from: Person, to: Person, piece: Int, carried: Str = "[]") -> Bool {
  database_takes("""
    with moved as (update piece set sewer_id = {to.id} where id = {piece})
    insert into move (from_sewer_id, to_sewer_id, design_id, piece_ids, materials, recorded_by)
    values ({from.id}, {to.id}, (select design_id from piece where id = {piece}),
      array[{piece}::bigint], {carried}::text::jsonb, 1)
    """)
}

fn issue_for_hats(sewer: Person, hats: Int) {
  _ = deliver(satin, hats * 110)
  _ = deliver(plumes, hats * 13)
  expect issue(sewer, [(satin, hats * 110), (plumes, hats * 13)]).status() == 201
}

test "the database refuses a move to someone whose own work and repairs leave no time for it" {
  with_server(() => {
    (ana, bia) = (overloaded_ana(), add_sewer("Bia", minutes_per_day: 139))
    hats = assign(bia, 1, 3)
    issue_for_hats(bia, 4)
    _ = hand_in(bia, hats[..2])
    _ = judge(hats[..1], "repair")

    expect not database_takes_move(ana, bia, 5)
    set_time(bia, 60 + 20 + 60)
    expect database_takes_move(ana, bia, 5)
  })
}

test "a move and the database count the repairs that a receiver has, and not those she passed on" {
  with_server(() => {
    (ana, bia, cris) = (overloaded_ana(), add_sewer("Bia"), add_sewer("Cris"))
    hats = assign(bia, 1, 2)
    issue_for_hats(bia, 4)
    _ = (hand_in(bia, hats), hand_in(ana, [1]), judge(hats + [1], "repair"))
    expect pass_on(cris, hats).status() == 204 and pass_on(bia, [1]).status() == 204

    set_time(bia, 20 + 60 - 1)
    expect not database_takes_move(ana, bia, 5)
    expect move_hats(ana, bia, 1).text_at("code") == "no_time"
    set_time(bia, 20 + 60)
    expect move_hats(ana, bia, 1).status() == 201
  })
}

test "the database counts a receiver's other designs, but only for the moved one's materials" {
  with_server(() => {
    (ana, bia, lace) = (overloaded_ana(), add_sewer("Bia"), add_material("lace", 0))
    _ = assign(bia, add_design("fan", [(plumes, 4, 1), (lace, 1, 0)]), 2)
    issue_for_hats(bia, 1)
    _ = (deliver(plumes, 10), issue(bia, [(plumes, 9)]))
    expect not database_takes_move(ana, bia, 5)

    _ = issue(bia, [(plumes, 1)])
    expect database_takes_move(ana, bia, 5)
  })
}

test "the database sets aside a receiver's materials for her finished pieces, but not her time" {
  with_server(() => {
    (ana, bia) = (overloaded_ana(), add_sewer("Bia", minutes_per_day: 60))
    issue_for_hats(bia, 1)
    _ = mark(bia, assign(bia, 1, 1), finished: true)
    expect not database_takes_move(ana, bia, 5)

    issue_for_hats(bia, 1)
    expect database_takes_move(ana, bia, 5)
  })
}

test "the database refuses to move a finished piece, or the material in one" {
  with_server(() => {
    (ana, bia) = (overloaded_ana(), add_sewer("Bia"))
    issue_for_hats(bia, 3)
    _ = mark(ana, [1, 2], finished: true)
    expect not database_takes_move(ana, bia, 1)

    of_satin = `[{"material_id":1,"from_sewer":110},{"material_id":2,"from_sewer":0}]`
    of_plumes = `[{"material_id":1,"from_sewer":0},{"material_id":2,"from_sewer":13}]`
    _ = take_back(ana, [(satin, 550 - 220), (plumes, 39 - 25)])
    expect not database_takes_move(ana, bia, 5, of_plumes)
    expect database_takes_move(ana, bia, 5, of_satin)
  })
}

test "the database counts a receiver's days in Rio's time, as the routes do" {
  with_server(() => {
    (ana, bia) = (overloaded_ana(), add_sewer("Bia"))
    issue_for_hats(bia, 3)
    let_time_pass(17h)  // It's 23:00 on the parade's eve in Rio, and the next day in UTC.
    expect database_takes_move(ana, bia, 5) and move_hats(ana, bia, 1).status() == 201

    wait(1h)
    expect not database_takes_move(ana, bia, 3)
    expect move_hats(ana, bia, 1).contains("before the parade")
  })
}

// Monday is the 1st. Bia's week has 1, 2, 4 … 64 minutes, the 3rd and the 4th are days off, and
// she has her own minutes on the 4th and the 9th. Her dates on either side of the season don't
// count.
test "the database and the outlook both count a receiver's calendar to the minute" {
  (days_passed, repair_days, minutes) = each(
    (0, 0, 1 + 2 + 0 + 100 + 16 + 32 + 64 + 1 + 7 + 4),
    (0, 2, 1 + 2 + 0 + 100 + 16 + 32 + 64 + 1),
    (0, 9, 1),
    (0, 10, 1 + 2 + 0 + 100 + 16 + 32 + 64 + 1 + 7 + 4),
    (2, 1, 0 + 100 + 16 + 32 + 64 + 1 + 7),
    (6, 3, 64),
    (7, 3, 1 + 7 + 4),
  )
  with_server(() => {
    let_time_pass(24h * days_passed)
    (ana, bia) = (overloaded_ana(), add_sewer("Bia"))
    expect database_takes_all([
      "update sewer set minutes_per_day = null, week = array[1, 2, 4, 8, 16, 32, 64] where id = {bia.id}",
      """
        update parade set date = '2027-03-11', repair_days = {repair_days},
          days_off = array['2027-02-28', '2027-03-03', '2027-03-03', '2027-03-04', '2027-03-11']::date[]
        """,
      """
        insert into sewer_date values ({bia.id}, '2027-02-28', 500), ({bia.id}, '2027-03-04', 100),
          ({bia.id}, '2027-03-09', 7), ({bia.id}, '2027-03-11', 500), ({ana.id}, '2027-03-01', 500)
        """,
    ])
    expect outlook_of(bia).int_at("minutes_left") == minutes

    issue_for_hats(bia, 1)
    for over in [1, 0] {
      design = add_design("{over} over", [(satin, 1, 0)], minutes + over)
      expect database_takes_move(ana, bia, assign(ana, design, 1)[0]) == (over == 0)
    }
  })
}

test "the database lets a piece change hands only if it's unsewn, and a new move says so" {
  with_server(() => {
    (ana, bia) = (overloaded_ana(), add_sewer("Bia"))
    issue_for_hats(bia, 3)
    expect not database_takes("update piece set sewer_id = {bia.id} where id = 5")
    expect database_takes_move(ana, bia, 5)

    wait(1s)
    expect not database_takes("update piece set sewer_id = {bia.id} where id = 4")
    _ = cancel(ana, [4])
    expect not database_takes_move(ana, bia, 4)
  })
}

test "a parade that's far off leaves time for any move, and one that's long past for none" {
  with_server(() => {
    (ana, bia) = (overloaded_ana(), add_sewer("Bia", minutes_per_day: 1440))
    issue_for_hats(bia, 2)
    set_parade(day: latest_day)
    expect move_hats(ana, bia, 1).status() == 201
    set_parade(day: earliest_day)
    expect move_hats(ana, bia, 1).contains("before the parade")
    expect not database_takes_move(ana, bia, 4)
    expect admin().put("/parade", `{"date":"0000-01-01"}`).status() == 400
  })
}

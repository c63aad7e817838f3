import keys { KeyChecks }
import server/scenarios
import ./helpers {
  add_design, add_material, add_sewer, admin, assign, balances, cancel, database_takes, hand_in,
  issue, states, with_server,
}

with scenarios
with Keys, KeyChecks = helpers.test_keys()

test "pieces that are handed in use their materials and their normal waste" {
  with_server(() => {
    (ana, satin, plumes) =
      (add_sewer("Ana"), add_material("satin", 1000), add_material("plumes", 50))
    hats = assign(ana, add_design("hat", [(satin, 100, 10), (plumes, 12, 1)]), 3)
    capes = assign(ana, add_design("cape", [(satin, 300, 0)]), 1)
    _ = issue(ana, [(satin, 1000), (plumes, 50)])

    expect hand_in(ana, [hats[0], hats[2], capes[0]]).status() == 204
    expect hand_in(ana, [hats[0], hats[1]]).status() == 409
    expect states(ana) == "handed_in to_sew handed_in handed_in"
    expect balances(ana, "used") == [500, 24] and balances(ana, "waste") == [20, 2]
    expect balances(ana, "held") == [480, 24]
    expect admin().get("/pieces?state=handed_in&design_id=1").int_at("items.size") == 2
  })
}

test "a hand-in is refused whole if it isn't hers, or has more in it than she was issued" {
  with_server(() => {
    (ana, bia, satin) = (add_sewer("Ana"), add_sewer("Bia"), add_material("satin", 1000))
    hats = assign(ana, add_design("hat", [(satin, 100, 10)]), 2)
    for sewer in [ana, bia] { _ = issue(sewer, [(satin, 199)]) }

    expect hand_in(ana, hats).status() == 409
    expect hand_in(bia, [hats[0]]).status() == 409
    expect hand_in(ana, [hats[0], 99]).status() == 404
    expect hand_in(ana, [hats[0], hats[0]]).status() == 400
    expect states(ana) == "to_sew to_sew" and states(bia) == ""
    expect balances(ana, "held") == [199]
  })
}

test "only a piece that isn't sewn yet can be cancelled" {
  with_server(() => {
    (ana, satin) = (add_sewer("Ana"), add_material("satin", 1000))
    hats = assign(ana, add_design("hat", [(satin, 100, 10)]), 2)
    _ = issue(ana, [(satin, 220)])
    _ = hand_in(ana, [hats[0]])

    expect cancel(ana, hats).status() == 409
    expect cancel(ana, [hats[1]]).status() == 204
    expect hand_in(ana, [hats[1]]).status() == 409
    expect states(ana) == "handed_in cancelled"
  })
}

// Books a hand-in as another program might, with a journal and a balance that agree.
fn database_takes_hand_in(pieces: [Int], used: Int, allowed: Int) -> Bool {
  database_takes("""
    with sewn as (update piece set state = 'handed_in' where id = any({pieces})),
      booked as (
        update holding set used = used + {used}, waste = waste + {allowed},
          allowance = allowance + {allowed}, held = held - {used + allowed})
    insert into entry (sewer_id, material_id, kind, quantity, allowed, recorded_by)
    values (2, 1, 'used', {used}, {allowed}, 1)
    """)
}

test "the database ties what's used and allowed as waste to the pieces that were handed in" {
  with_server(() => {
    (ana, satin) = (add_sewer("Ana"), add_material("satin", 1000))
    _ = assign(ana, add_design("hat", [(satin, 100, 10)]), 2)
    expect not database_takes("update piece set state = 'handed_in' where id = 1")

    _ = issue(ana, [(satin, 500)])
    expect not database_takes_hand_in([], 100, 10)
    expect not database_takes_hand_in([1, 2], 100, 10)
    expect not database_takes_hand_in([1], 101, 10)
    expect not database_takes_hand_in([1], 100, 9) and not database_takes_hand_in([1], 100, 11)
    expect database_takes_hand_in([1], 100, 10)

    expect not database_takes("delete from piece where id = 1")
    expect not database_takes("update need set waste = 20")
  })
}

// A count, an order or a refusal can give away what no reply shows. So this plays the same day with
// and without all that happens to Ana, and Bia has to be sent the same in both.
import keys { KeyChecks }
import server/scenarios { Reply, anonymous }
import server/two_worlds
import ./helpers {
  Person, add_design, add_material, add_sewer, admin, assign, hand_in, issue, judge, mark, marks,
  move_work, pass_on, pay, set_dates, set_parade, set_time, set_week, slip, take_back, with_server,
}

with scenarios
with Keys, KeyChecks = helpers.test_keys()

const satin = 1
const hat = 1

// She has one hat that's accepted, one that's handed in and one to sew, in that order.
fn sewer_with_hats(name: Str) -> Person {
  sewer = add_sewer(name)
  hats = assign(sewer, hat, 3)
  _ = issue(sewer, [(satin, 330)])
  _ = hand_in(sewer, hats[..2])
  _ = judge(hats[..1], "accept")
  sewer
}

// Makes one of each kind of record, since each run of the two worlds takes many seconds.
fn busy_day(ana: Person, cida: Person) -> Reply {
  set_time(ana, 90)
  set_week(ana, [90, 90, 90, 90, 90, 30, 0])
  more = assign(ana, hat, 2)
  replies = [
    set_dates(ana, 1, 2, 45),
    issue(ana, [(satin, 80)]),
    take_back(ana, [(satin, 5)]),
    admin().post("/sewers/{ana.id}/counts", slip([(satin, 150)])),
    hand_in(ana, [3]),
    admin().post("/checks", `{"piece_ids":[2],"verdict":"repair","note":"loose hem"}`),
    pass_on(cida, [2]),
    pay(ana),
    mark(ana, more[..1], finished: true),
    move_work(ana, cida, hat, 1),
  ]
  expect replies.all(reply => reply.status() is 201 | 204)
  replies[9]
}

test "a sewer can't tell what has happened to another's materials, work, calendar or pay" {
  set_time_limit(10m)
  two_worlds.run(with_server, worlds => {
    set_parade(day: 4)
    _ = add_design("hat", [(add_material("satin", 1000), 100, 10)])
    (ana, bia, cida) = (sewer_with_hats("Ana"), sewer_with_hats("Bia"), add_sewer("Cida"))
    _ = worlds.secretly(
      owner: ana.client,
      outsiders: [bia.client, anonymous()],
      () => busy_day(ana, cida),
    )

    // Piece 3 is Ana's, and is handed in only on her busy day. Piece 6 is Bia's own.
    for sewer in [ana, bia] {
      for piece in [3, 6] {
        _ = bia.client.post("/sewers/{sewer.id}/progress", marks([piece], true))
      }
    }

    worlds.also_get([
      "/pieces?sewer_id={ana.id}",
      "/pieces?mender_id={cida.id}",
      "/pieces?limit=3",
      "/pieces?state=to_sew&limit=1",
    ])
  })
}

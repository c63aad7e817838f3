// Today is day 0, a Monday, and the parade is on day 14 unless a test moves it.
import json
import keys { KeyChecks }
import server/scenarios { wait }
import /src/schedule { Minutes }
import ./helpers {
  Person, add_design, add_material, add_sewer, add_staff, admin, assign, calendar_of, cancel,
  daily_minutes, date_of, dates, deliver, hand_in, in_store, issue, judge, latest_day,
  let_time_pass, move_work, outlook_of, set_dates, set_parade, set_season, set_time, set_week,
  states, with_server,
}

with scenarios
with Keys, KeyChecks = helpers.test_keys()

const satin = 1
const hat = 1

// Each has 120 minutes a day, so 1,680 in all. A hat takes 60 minutes and 110 of satin.
fn ana_and_bia() -> (Person, Person) {
  set_parade(day: 14)
  _ = add_design("hat", [(add_material("satin", 10_000), 100, 10)])
  (add_sewer("Ana", minutes_per_day: 120), add_sewer("Bia", minutes_per_day: 120))
}

fn minutes_left(sewer: Person) -> Int { outlook_of(sewer).int_at("minutes_left") }

fn finishes_on(sewer: Person, day: Int?) -> Bool {
  outlook_of(sewer).json_at("finishes_on") == json.encode(day.map(date_of))
}

// Returns the hats' numbers.
fn give_hats(sewer: Person, hats: Int) -> List<Int> {
  expect issue(sewer, [(satin, hats * 110)]).status() == 201
  assign(sewer, hat, hats)
}

// The plan has just one move, of hats from Ana to Bia with Ana's own satin.
fn plan_moves(hats: Int) -> Bool {
  admin().get("/plan").json_at("moves")
    == `[{"from_sewer_id":2,"to_sewer_id":3,"design_id":1,"pieces":`
      + "{hats}"
      + `,"materials":[{"material_id":1,"from_sewer":`
      + "{hats * 110}"
      + `,"from_store":0}]}]`
}

test "her time goes by her week, however far off the parade is" {
  with_server(() => {
    (ana, bia) = ana_and_bia()
    set_week(ana, [120, 120, 120, 120, 120, 300, 0])
    expect minutes_left(ana) == 1800 and minutes_left(bia) == 1680
    expect daily_minutes(ana) == [120, 120, 120, 120, 120, 300, 0, 120, 120, 120, 120, 120, 300, 0]
    expect calendar_of(ana).json_at("items.5")
      == `{"date":"2027-03-06","minutes":300,"is_repair_day":false}`
    expect admin().get("/sewers").json_at("items")
      == `[{"id":2,"name":"Ana","minutes_per_day":null,"week":[120,120,120,120,120,300,0]},`
        + `{"id":3,"name":"Bia","minutes_per_day":120,"week":[120,120,120,120,120,120,120]}]`

    set_parade(day: latest_day)  // That's 416,002 weeks and four days off.
    expect minutes_left(ana) == 416_002 * 900 + 4 * 120 and daily_minutes(ana).size == 366
    expect admin().get("/plan").json_at("moves") == "[]"
  })
}

test "days that she takes off move nothing, but the plan proposes what no longer fits" {
  with_server(() => {
    (ana, bia) = ana_and_bia()
    _ = give_hats(ana, 20)
    expect finishes_on(ana, 9) and finishes_on(bia, none)

    _ = set_dates(ana, 2, 8, 0)
    expect minutes_left(ana) == 840 and outlook_of(ana).json_at("is_overloaded") == "true"
    expect finishes_on(ana, none) and plan_moves(hats: 6) and states(bia) == ""

    _ = set_dates(ana, 7, 8, none)
    expect minutes_left(ana) == 1080 and plan_moves(hats: 2)
  })
}

test "a new week keeps her dates, and sets them to 0 if it's 0 on every day" {
  with_server(() => {
    (ana, bia) = ana_and_bia()
    _ = (assign(ana, hat, 1), set_dates(bia, 5, 5, 600), set_dates(ana, 5, 5, 0))
    expect minutes_left(bia) == 2160
    set_time(bia, 60)
    expect minutes_left(bia) == 1380
    set_week(bia, [0, 0, 0, 0, 0, 0, 1])
    expect minutes_left(bia) == 602

    _ = set_dates(bia, 14, 14, 600)
    if each(true, false) { set_time(bia, 0) } else { set_week(bia, [0; 7]) }
    expect minutes_left(bia) == 0 and move_work(ana, bia, hat, 1).text_at("code") == "no_time"
    set_time(bia, 120)
    expect minutes_left(bia) == 1560 and minutes_left(ana) == 1560
    set_parade(day: 15)
    expect minutes_left(bia) == 1560
    _ = set_dates(bia, 14, 14, 30)
    expect minutes_left(bia) == 1590
  })
}

test "falling ill doesn't wipe the days that she'll be away" {
  with_server(() => {
    (ana, bia) = ana_and_bia()
    set_time(ana, 0)
    _ = (give_hats(ana, 28), set_dates(bia, 7, 13, 0), set_dates(bia, 2, 2, 60))
    expect minutes_left(bia) == 780

    set_time(bia, 0)
    expect minutes_left(bia) == 0
    set_time(bia, 120)
    expect minutes_left(bia) == 720 and plan_moves(hats: 12)

    _ = set_dates(bia, 2, 2, none)
    expect minutes_left(bia) == 840
  })
}

type Day = Int where 0 <= it < 14
type DrawnWeek = [Int; 7] where it.all(minutes => 0 <= minutes <= 1440)
data Range { from: Day, to: Day, minutes: Minutes? }

test "time that's set to 0 and back is never more on any day than it was" (
  week: DrawnWeek,
  ranges: [Range; 3],
  day_off: Day,
  parade_while_ill: Day,
) {
  set_time_limit(5m)
  with_server(() => {
    bia = add_sewer("Bia")
    set_season(parade: 14, days_off: [day_off])
    set_week(bia, week)
    for range in ranges {
      _ = set_dates(bia, min(range.from, range.to), max(range.from, range.to), range.minutes)
    }

    before = daily_minutes(bia)
    set_parade(day: parade_while_ill)
    set_time(bia, 0)
    set_parade(day: 14)
    expect daily_minutes(bia) == [0; 14]

    set_week(bia, week)
    for day, minutes in daily_minutes(bia) { expect minutes <= before[day] }
  })
}

test "the latest call wins, and past dates count for nothing" {
  with_server(() => {
    (ana, bia) = ana_and_bia()
    _ = set_dates(ana, -3, 0, 0)
    expect minutes_left(ana) == 1560

    _ = (set_dates(ana, 1, 366, 1440), set_dates(ana, 3, 5, 7), set_dates(bia, 4, 4, 9))
    expect admin().put("/sewers/{ana.id}/calendar", dates(2, 4, "null")).status() == 204
    expect daily_minutes(ana)[..7] == [0, 1440, 120, 120, 120, 7, 1440]
      and daily_minutes(bia)[4] == 9

    set_parade(day: 400)
    expect daily_minutes(ana).size == 366 and minutes_left(ana) == 362 * 1440 + 36 * 120 + 7
  })
}

test "only she or a coordinator sets her dates, and no other sewer sees them" {
  with_server(() => {
    (ana, bia) = ana_and_bia()
    _ = set_dates(ana, 0, 0, 30)
    (path, body) = ("/sewers/{ana.id}/calendar", dates(0, 1, each("0", "null")))
    expect bia.client.get(path).status() == 404 and bia.client.put(path, body).status() == 404
    for role in ["storekeeper", "checker"] {
      staff = add_staff(role).client
      expect staff.get(path).body == calendar_of(ana).body and staff.put(path, body).status() == 403
    }

    expect admin().put("/sewers/99/calendar", body).status() == 404
    expect bia.client.put("/sewers/{ana.id}/time", `{"minutes_per_day":0}`).status() == 404
    expect minutes_left(ana) == 1590
  })
}

test "bad dates change nothing" {
  with_server(() => {
    (ana, _) = ana_and_bia()
    _ = set_dates(ana, 0, 0, 30)
    for body in [
      dates(0, 1, "1441"),
      dates(0, 1, "-1"),
      dates(1, 0, "0"),
      dates(0, 366, "0"),
      dates(0, 366, "null"),
      `{"from":"2027-03-01","to":"2027-03-02"}`,
      `{"from":"2027-02-29","to":"2027-03-02","minutes":0}`,
      `{"from":"0000-12-31","to":"0001-01-01","minutes":0}`,
    ] {
      expect ana.client.put("/sewers/{ana.id}/calendar", body).status() == 400
    }

    expect minutes_left(ana) == 1590
  })
}

test "dates can be set before there's a parade, and are listed only until it comes" {
  with_server(() => {
    ana = add_sewer("Ana")
    _ = set_dates(ana, 0, 1, 30)
    expect calendar_of(ana).text_at("code") == "no_parade"
    set_parade(day: 1)
    expect daily_minutes(ana) == [30]
    set_parade(day: each(0, -1))
    expect daily_minutes(ana) == [] and minutes_left(ana) == 0
  })
}

test "a day off counts unless she sets that date, and stays when the parade is put off" {
  with_server(() => {
    (ana, bia) = ana_and_bia()
    set_season(parade: 14, days_off: [3, 4])
    expect minutes_left(ana) == 1440 and minutes_left(bia) == 1440
    _ = set_dates(bia, 4, 4, 200)
    expect minutes_left(bia) == 1640
    _ = set_dates(bia, 14, 14, 500)
    expect minutes_left(bia) == 1640

    set_parade(day: 15)
    expect minutes_left(ana) == 1560 and minutes_left(bia) == 2140
  })
}

test "the workshop's dates start empty, and each keeps its value until it's sent again" {
  with_server(() => {
    set_parade(day: 14)
    expect admin().get("/parade").body
      == `{"date":"2027-03-15","days_left":14,"days_off":[],"repair_days":0}`

    set_season(parade: 14, days_off: [4, 20, -1, 4], repair_days: 60)
    set_parade(day: 15)
    expect admin().put("/parade", `{"date":"2027-03-16","repair_days":2}`).status() == 204
    expect admin().get("/parade").body
      == `{"date":"2027-03-16","days_left":15,`
        + `"days_off":["2027-02-28","2027-03-05","2027-03-21"],"repair_days":2}`

    expect admin().put("/parade", `{"date":"2027-03-16","days_off":[]}`).status() == 204
    expect admin().get("/parade").body
      == `{"date":"2027-03-16","days_left":15,"days_off":[],"repair_days":2}`
  })
}

test "bad days off or repair days change nothing" {
  with_server(() => {
    set_season(parade: 400, days_off: List.filled_by(366, day => Int(day)), repair_days: 1)
    before = admin().get("/parade").body
    for field in [
      `"repair_days":61`,
      `"repair_days":-1`,
      `"repair_days":null`,
      `"days_off":null`,
      `"days_off":["2027-02-29"]`,
      `"days_off":["0000-01-01"]`,
      `"days_off":` + json.encode(List.filled_by(367, day => date_of(day))),
    ] {
      expect admin().put("/parade", "\{\"date\":\"2027-03-15\",{field}}").status() == 400
    }

    expect admin().put("/parade", `{"repair_days":2}`).status() == 400
    expect admin().get("/parade").body == before
  })
}

test "no sewing is planned or moved into the repair days before they begin" {
  with_server(() => {
    (ana, bia) = ana_and_bia()
    set_season(parade: 14, repair_days: 4)
    days = calendar_of(ana)
    for day in 0..14 {
      expect days.json_at("items.{day}.is_repair_day") == "{day >= 10}"
    }

    _ = give_hats(ana, 24)
    expect minutes_left(ana) == 1200 and outlook_of(ana).json_at("is_overloaded") == "true"
    expect finishes_on(ana, 11) and plan_moves(hats: 4)

    _ = give_hats(bia, 19)
    expect move_work(ana, bia, hat, 2).text_at("code") == "no_time" and plan_moves(hats: 1)
    expect admin().get("/plan").json_at("still_overloaded") == `[{"sewer_id":2,"minutes_over":180}]`
    expect admin().post("/plan/moves", "").json_at("items.0.piece_ids") == "[24]"
  })
}

test "repairs spill into the repair days, and leave no time there for sewing" {
  with_server(() => {
    (ana, _) = ana_and_bia()
    set_season(parade: 3, repair_days: 2)
    hats = give_hats(ana, 5)
    _ = (hand_in(ana, hats[..4]), judge(hats[..4], "repair"), set_dates(ana, 0, 0, 30))

    outlook = outlook_of(ana)
    expect outlook.int_at("minutes_left") == 80 and outlook.int_at("minutes_needed") == 140
    expect outlook.int_at("work.0.has_time_for") == 0 and finishes_on(ana, 1)
    expect plan_moves(hats: 1) and admin().get("/plan").json_at("still_overloaded") == "[]"
  })
}

test "once the repair days have begun, they count for all work" {
  with_server(() => {
    (ana, bia) = ana_and_bia()
    set_season(parade: 2, repair_days: 2)
    expect minutes_left(ana) == 240 and minutes_left(bia) == 240
    _ = give_hats(ana, 3)
    set_time(ana, 0)
    expect plan_moves(hats: 3)
    expect admin().post("/plan/moves", "").json_at("items.0.piece_ids") == "[1,2,3]"
  })
}

test "the repair days begin at midnight in Rio" {
  with_server(() => {
    (ana, bia) = ana_and_bia()
    set_season(parade: 3, repair_days: 2)
    _ = give_hats(ana, 3)
    let_time_pass(17h)  // It's 23:00 on day 0 in Rio, and the next day in UTC.
    expect minutes_left(bia) == 120 and daily_minutes(bia).size == 3
    expect move_work(ana, bia, hat, 3).text_at("code") == "no_time"

    wait(1h)
    expect minutes_left(bia) == 240 and daily_minutes(bia).size == 2
    expect move_work(ana, bia, hat, 3).status() == 201
  })
}

test "top-ups and recalls leave out what she has no time for before the repair days" {
  with_server(() => {
    (ana, bia) = ana_and_bia()
    set_season(parade: 2, repair_days: 1)
    _ = (give_hats(ana, 4), assign(bia, hat, 4))
    expect admin().get("/plan").json_at("top_ups")
      == `[{"sewer_id":3,"materials":[{"material_id":1,"quantity":220}]}]`

    _ = (deliver(satin, -in_store(satin)), cancel(bia, [7, 8]))
    expect admin().get("/plan").json_at("recalls")
      == `[{"sewer_id":2,"materials":[{"material_id":1,"quantity":220}]}]`
  })
}

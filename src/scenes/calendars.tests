// Today is day 0, a Monday, and the parade is on day 14 unless a test moves it.
import keys { KeyChecks }
import server/scenarios { Reply }
import ./helpers {
  Person, add_design, add_material, add_sewer, add_staff, admin, assign, calendar_of, daily_minutes,
  date_of, dates, issue, move_work, set_dates, set_parade, set_time, set_week, states, with_server,
}

with scenarios
with Keys, KeyChecks = helpers.test_keys()

const satin = 1
const hat = 1

// Each has 120 minutes a day, so 1,680 in all. A hat takes 60 minutes and 110 of satin.
fn ana_and_bia() -> (Person, Person) {
  set_parade("2027-03-15")
  _ = add_design("hat", [(add_material("satin", 10_000), 100, 10)])
  (add_sewer("Ana", minutes_per_day: 120), add_sewer("Bia", minutes_per_day: 120))
}

fn outlook_of(sewer: Person) -> Reply { sewer.client.get("/sewers/{sewer.id}/outlook") }

fn minutes_left(sewer: Person) -> Int { outlook_of(sewer).int_at("minutes_left") }

// Returns the hats' numbers.
fn give_hats(sewer: Person, hats: Int) -> List<Int> {
  expect issue(sewer, [(satin, hats * 110)]).status() == 201
  assign(sewer, hat, hats)
}

// The plan has just one move, of hats from Ana to Bia with Ana's own satin.
fn plan_moves(hats: Int) -> Bool {
  admin().get("/plan").json_at("moves")
    == `[{"from_sewer_id":2,"to_sewer_id":3,"design_id":1,"pieces":`
      + "{hats}"
      + `,"materials":[{"material_id":1,"from_sewer":`
      + "{hats * 110}"
      + `,"from_store":0}]}]`
}

test "her time goes by her week, however far off the parade is" {
  with_server(() => {
    (ana, bia) = ana_and_bia()
    set_week(ana, [120, 120, 120, 120, 120, 300, 0])
    expect minutes_left(ana) == 1800 and minutes_left(bia) == 1680
    expect daily_minutes(ana) == [120, 120, 120, 120, 120, 300, 0, 120, 120, 120, 120, 120, 300, 0]
    expect calendar_of(ana).json_at("items.5")
      == `{"date":"2027-03-06","minutes":300,"is_repair_day":false}`
    expect admin().get("/sewers").json_at("items")
      == `[{"id":2,"name":"Ana","minutes_per_day":null,"week":[120,120,120,120,120,300,0]},`
        + `{"id":3,"name":"Bia","minutes_per_day":120,"week":[120,120,120,120,120,120,120]}]`

    set_parade("9999-12-31")  // That's 416,002 weeks and four days off.
    expect minutes_left(ana) == 416_002 * 900 + 4 * 120 and daily_minutes(ana).size == 366
    expect admin().get("/plan").json_at("moves") == "[]"
  })
}

test "days that she takes off move nothing, but the plan proposes what no longer fits" {
  with_server(() => {
    (ana, bia) = ana_and_bia()
    _ = give_hats(ana, 20)
    _ = set_dates(ana, 2, 8, 0)
    expect minutes_left(ana) == 840 and outlook_of(ana).json_at("is_overloaded") == "true"
    expect plan_moves(hats: 6) and states(bia) == ""

    _ = set_dates(ana, 7, 8, none)
    expect minutes_left(ana) == 1080 and plan_moves(hats: 2)
  })
}

test "a new week keeps her dates, unless it's 0 on every day" {
  with_server(() => {
    (ana, bia) = ana_and_bia()
    _ = (assign(ana, hat, 1), set_dates(bia, 5, 5, 600), set_dates(ana, 5, 5, 0))
    expect minutes_left(bia) == 2160
    set_time(bia, 60)
    expect minutes_left(bia) == 1380
    set_week(bia, [0, 0, 0, 0, 0, 0, 1])
    expect minutes_left(bia) == 602

    _ = set_dates(bia, 14, 14, 600)
    if each(true, false) { set_time(bia, 0) } else { set_week(bia, [0; 7]) }
    expect minutes_left(bia) == 0 and move_work(ana, bia, hat, 1).text_at("code") == "no_time"
    set_time(bia, 120)
    expect minutes_left(bia) == 1680 and minutes_left(ana) == 1560
    set_parade(date_of(15))
    expect minutes_left(bia) == 1800
  })
}

test "the latest call wins, and past dates count for nothing" {
  with_server(() => {
    (ana, bia) = ana_and_bia()
    _ = set_dates(ana, -3, 0, 0)
    expect minutes_left(ana) == 1560

    _ = (set_dates(ana, 1, 366, 1440), set_dates(ana, 3, 5, 7), set_dates(bia, 4, 4, 9))
    expect admin().put("/sewers/{ana.id}/calendar", dates(2, 4, "null")).status() == 204
    expect daily_minutes(ana)[..7] == [0, 1440, 120, 120, 120, 7, 1440]
      and daily_minutes(bia)[4] == 9

    set_parade(date_of(400))
    expect daily_minutes(ana).size == 366 and minutes_left(ana) == 362 * 1440 + 36 * 120 + 7
  })
}

test "only she or a coordinator sets her dates, and no other sewer sees them" {
  with_server(() => {
    (ana, bia) = ana_and_bia()
    _ = set_dates(ana, 0, 0, 30)
    (path, body) = ("/sewers/{ana.id}/calendar", dates(0, 1, each("0", "null")))
    expect bia.client.get(path).status() == 404 and bia.client.put(path, body).status() == 404
    for role in ["storekeeper", "checker"] {
      staff = add_staff(role).client
      expect staff.get(path).body == calendar_of(ana).body and staff.put(path, body).status() == 403
    }

    expect admin().put("/sewers/99/calendar", body).status() == 404
    expect bia.client.put("/sewers/{ana.id}/time", `{"minutes_per_day":0}`).status() == 404
    expect minutes_left(ana) == 1590
  })
}

test "bad dates change nothing" {
  with_server(() => {
    (ana, _) = ana_and_bia()
    _ = set_dates(ana, 0, 0, 30)
    for body in [
      dates(0, 1, "1441"),
      dates(0, 1, "-1"),
      dates(1, 0, "0"),
      dates(0, 366, "0"),
      dates(0, 366, "null"),
      `{"from":"2027-03-01","to":"2027-03-02"}`,
      `{"from":"2027-02-29","to":"2027-03-02","minutes":0}`,
      `{"from":"0000-12-31","to":"0001-01-01","minutes":0}`,
    ] {
      expect ana.client.put("/sewers/{ana.id}/calendar", body).status() == 400
    }

    expect minutes_left(ana) == 1590
  })
}

test "dates can be set before there's a parade, and are listed only until it comes" {
  with_server(() => {
    ana = add_sewer("Ana")
    _ = set_dates(ana, 0, 1, 30)
    expect calendar_of(ana).text_at("code") == "no_parade"
    set_parade(date_of(1))
    expect daily_minutes(ana) == [30]
    set_parade(date_of(each(0, -1)))
    expect daily_minutes(ana) == [] and minutes_left(ana) == 0
  })
}

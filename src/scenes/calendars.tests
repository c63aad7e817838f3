// Today is day 0, a Monday, and the parade is on day 14 unless a test moves it.
import keys { KeyChecks }
import server/scenarios { Reply }
import ./helpers {
  Person, add_design, add_material, add_sewer, admin, set_parade, set_week, with_server,
}

with scenarios
with Keys, KeyChecks = helpers.test_keys()

// Each has 120 minutes a day, so 1,680 in all. A hat takes 60 minutes and 110 of satin.
fn ana_and_bia() -> (Person, Person) {
  set_parade("2027-03-15")
  _ = add_design("hat", [(add_material("satin", 10_000), 100, 10)])
  (add_sewer("Ana", minutes_per_day: 120), add_sewer("Bia", minutes_per_day: 120))
}

fn outlook_of(sewer: Person) -> Reply { sewer.client.get("/sewers/{sewer.id}/outlook") }

fn minutes_left(sewer: Person) -> Int { outlook_of(sewer).int_at("minutes_left") }

test "her time goes by her week, however far off the parade is" {
  with_server(() => {
    (ana, bia) = ana_and_bia()
    set_week(ana, [120, 120, 120, 120, 120, 300, 0])
    expect minutes_left(ana) == 1800 and minutes_left(bia) == 1680
    expect admin().get("/sewers").json_at("items")
      == `[{"id":2,"name":"Ana","minutes_per_day":null,"week":[120,120,120,120,120,300,0]},`
        + `{"id":3,"name":"Bia","minutes_per_day":120,"week":[120,120,120,120,120,120,120]}]`

    set_parade("9999-12-31")  // That's 416,002 weeks and four days off.
    expect minutes_left(ana) == 416_002 * 900 + 4 * 120
    expect admin().get("/plan").json_at("moves") == "[]"
  })
}

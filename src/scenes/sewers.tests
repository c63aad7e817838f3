import keys { KeyChecks }
import server/scenarios
import ./helpers { add_sewer, add_staff, admin, with_server }

with scenarios
with Keys, KeyChecks = helpers.test_keys()

test "a sewer sees only herself, and sets only her own time" {
  with_server(() => {
    (ana, bia) = (add_sewer("Ana"), add_sewer("Bia"))
    (path, body) = ("/sewers/{bia.id}/time", `{"minutes_per_day":90}`)
    expect ana.client.put(path, body).status() == 404
    expect add_staff("checker").client.put(path, body).status() == 403
    expect bia.client.put(path, `{"minutes_per_day":1441}`).status() == 400
    expect bia.client.put(path, body).status() == 204

    expect bia.client.get("/sewers").json_at("items")
      == `[{"id":3,"name":"Bia","minutes_per_day":90,"week":[90,90,90,90,90,90,90]}]`
    expect admin().get("/sewers").int_at("items.size") == 2
  })
}

test "a sewer is added with a week, and has a minutes_per_day only while its days are alike" {
  with_server(() => {
    expect admin().post("/sewers", `{"name":"Ana","week":[0,1,2,3,4,5,1440]}`).status() == 201
    expect admin().get("/sewers").json_at("items.0")
      == `{"id":2,"name":"Ana","minutes_per_day":null,"week":[0,1,2,3,4,5,1440]}`

    same = each(`{"minutes_per_day":9}`, `{"minutes_per_day":null,"week":[9,9,9,9,9,9,9]}`)
    expect admin().put("/sewers/2/time", same).status() == 204
    expect admin().get("/sewers").json_at("items.0")
      == `{"id":2,"name":"Ana","minutes_per_day":9,"week":[9,9,9,9,9,9,9]}`
  })
}

test "her time is exactly one of minutes_per_day and a week of seven days" {
  with_server(() => {
    ana = add_sewer("Ana")
    before = admin().get("/sewers").body
    for time in [
      `"week":[1,1,1,1,1,1]`,
      `"week":[1,1,1,1,1,1,1,1]`,
      `"week":[1,1,1,1,1,1,1441]`,
      `"week":[-1,1,1,1,1,1,1]`,
      `"week":[1,1,1,1,1,1,1],"minutes_per_day":1`,
      `"minutes_per_day":null`,
      `"minutes_per_day":1,"weak":[1,1,1,1,1,1,1]`,
    ] {
      expect ana.client.put("/sewers/{ana.id}/time", "\{{time}}").status() == 400
      expect admin().post("/sewers", "\{\"name\":\"Bia\",{time}}").status() == 400
    }

    expect ana.client.put("/sewers/{ana.id}/time", `{}`).status() == 400
    expect admin().post("/sewers", `{"name":"Bia"}`).status() == 400
    expect admin().get("/sewers").body == before
      and admin().get("/accounts").int_at("items.size") == 2
  })
}

import keys { KeyChecks }
import server/scenarios
import ./helpers { add_sewer, add_staff, admin, with_server }

with scenarios
with Keys, KeyChecks = helpers.test_keys()

test "a sewer sees only herself, and sets only her own time" {
  with_server(() => {
    (ana, bia) = (add_sewer("Ana"), add_sewer("Bia"))
    (path, body) = ("/sewers/{bia.id}/time", `{"minutes_per_day":90}`)
    expect ana.client.put(path, body).status() == 404
    expect add_staff("checker").client.put(path, body).status() == 403
    expect bia.client.put(path, `{"minutes_per_day":1441}`).status() == 400
    expect bia.client.put(path, body).status() == 204

    expect bia.client.get("/sewers").json_at("items")
      == `[{"id":3,"name":"Bia","minutes_per_day":90,"week":[90,90,90,90,90,90,90]}]`
    expect admin().get("/sewers").int_at("items.size") == 2
  })
}

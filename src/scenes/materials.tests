import keys { KeyChecks }
import server/scenarios
import ./helpers { add_material, add_sewer, add_staff, admin, deliver, in_store, with_server }

with scenarios
with Keys, KeyChecks = helpers.test_keys()

test "deliveries stock the store, and a correction can't take it below zero" {
  with_server(() => {
    satin = add_material("satin", 500)
    expect deliver(satin, 250).int_at("in_store") == 750
    expect deliver(satin, -751).status() == 409
    expect deliver(satin, -50).status() == 201
    expect deliver(satin, 1_000_000_001).status() == 400
    expect deliver(99, 1).status() == 404
    expect in_store(satin) == 700
  })
}

test "the storekeeper adds materials, each under its own name" {
  with_server(() => {
    body = `{"name":"satin","unit":"cm"}`
    expect add_staff("checker").client.post("/materials", body).status() == 403
    expect add_staff("storekeeper").client.post("/materials", body).status() == 201
    expect admin().post("/materials", body).status() == 409
    expect admin().post("/materials", `{"name":" ","unit":"cm"}`).status() == 400
  })
}

test "a sewer sees the materials' names, and only staff see the store's stock" {
  with_server(() => {
    _ = add_material("satin", 500)
    expect add_sewer("Ana").client.get("/materials").json_at("items")
      == `[{"id":1,"name":"satin","unit":"each"}]`
    for role in ["checker", "storekeeper"] {
      expect add_staff(role).client.get("/materials").int_at("items.0.in_store") == 500
    }
  })
}

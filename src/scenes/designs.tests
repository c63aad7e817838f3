import keys { KeyChecks }
import server/scenarios
import ./helpers { add_material, admin, post_design, with_server }

with scenarios
with Keys, KeyChecks = helpers.test_keys()

test "a design lists what each piece takes and pays" {
  with_server(() => {
    (satin, plumes) = (add_material("satin", 0), add_material("plumes", 0))
    id = post_design("headdress", [(plumes, 12, 1), (satin, 100, 10)]).int_at("id")
    expect admin().get("/designs/{id}").body
      == `{"id":1,"name":"headdress","pay":12.50,"minutes":60,"repair_minutes":20,"materials":[`
        + `{"material_id":1,"quantity":100,"waste":10},{"material_id":2,"quantity":12,"waste":1}]}`
    expect post_design("headdress", [(satin, 1, 0)]).status() == 409
  })
}

test "a design needs known materials, each once" {
  with_server(() => {
    satin = add_material("satin", 0)
    expect post_design("cape", []).status() == 400
    expect post_design("cape", [(satin, 0, 0)]).status() == 400
    expect post_design("cape", [(satin, 1, 0), (satin, 2, 0)]).status() == 400
    expect post_design("cape", [(satin, 1, 0), (99, 1, 0)]).status() == 404
    expect admin().get("/designs").int_at("items.size") == 0
  })
}

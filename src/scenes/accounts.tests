import keys { KeyChecks }
import sql
import server/scenarios { anonymous }
import server/test_db
import /src/database/tables
import ./helpers {
  Person, add_sewer, add_staff, admin, database_takes, with_server, with_upgraded_server,
}

with scenarios
with Keys, KeyChecks = helpers.test_keys()

test "only a coordinator manages accounts" {
  with_server(() => {
    keeper = add_staff("storekeeper")
    expect anonymous().get("/accounts").status() == 401
    expect keeper.client.post("/accounts/{keeper.id}/token", "").status() == 403
    expect keeper.client.post("/accounts", `{"name":"me","role":"coordinator"}`).status() == 403
    expect admin().post("/accounts", `{"name":"Ana","role":"sewer"}`).status() == 400
    expect admin().get("/accounts").text_at("items.1.role") == "storekeeper"
  })
}

test "a token ends when it's replaced or revoked" {
  with_server(() => {
    (first, second) = (add_staff("coordinator"), add_staff("coordinator"))
    expect first.client.get("/accounts").status() == 200
    expect admin().post("/accounts/{first.id}/token", "").status() == 201
    expect admin().delete("/accounts/{second.id}/token").status() == 204
    expect first.client.get("/accounts").status() == 401
    expect second.client.get("/accounts").status() == 401
  })
}

test "ADMIN_TOKEN isn't said to be replaced or revoked, since it would still work" {
  with_server(() => {
    other = add_staff("coordinator").client
    expect other.delete("/accounts/1/token").status() == 409
    expect other.post("/accounts/1/token", "").status() == 409
    expect admin().get("/accounts").status() == 200
  })
}

test "whoever's token it is, it stops working just if a call to end it succeeds" {
  set_time_limit(5m)
  with_server(() => {
    staff = ["checker", "storekeeper", "coordinator"].map(role => add_staff(role))
    everyone = [Person { id: 1, client: admin() }, add_sewer("Ana")] + staff
    (by, is_revoked) = (add_staff("coordinator").client, each(true, false))

    // A new kind of account has to be added above.
    expect by.get("/accounts").int_at("items.size") == everyone.size + 1
    for person in everyone {
      path = "/accounts/{person.id}/token"
      reply = if is_revoked { by.delete(path) } else { by.post(path, "") }
      expect person.client.get("/materials").status()
        == if reply.status() < 300 { 401 } else { 200 }
    }
  })
}

test "a token that an older build stored for the first account is ended, and none can be added" {
  stored: Sql = "update account set token_hash = 'old' where id = 1"
  with_upgraded_server(from_before: tables.admin_has_no_stored_token, [stored], () => {
    expect admin().get("/accounts").status() == 200
    expect test_db.rows("select id from account where token_hash is not null").is_empty()
    expect not database_takes("update account set token_hash = 'new' where id = 1")
  })
}

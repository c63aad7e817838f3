// Helpers for the tests that run the real server beside an empty database, on a simulated network
// and clock. The clock starts on Monday 2027-03-01, at 06:00 in Rio.
import json
import keys { FakeKeys }
import sql
import time { Date }
import server/db
import server/scenarios { Reply, TestClient, as_user, kill, start, wait }
import server/test_db
import /src/database
import /src/main

const admin_token: Str = "the admin's token for tests"

// The test database accepts any client, so its password is empty.
pub fn test_keys() -> FakeKeys {
  FakeKeys.with_keys([("DATABASE_URL", "".bytes), ("ADMIN_TOKEN", admin_token.bytes)])
}

pub fn with_server(scene: fn()) { test_db.run(main.main, database.Migrations.steps, scene) }

// The database starts as it was just before this migration, with these rows. The server runs the
// rest.
pub fn with_upgraded_server(from_before: db.Step, inserts: [Sql], scene: fn()) {
  steps = database.Migrations.steps
  at = steps.find_where(step => step.statement() == from_before.statement())
    else panic("it's one of the migrations")
  test_db.run(main.main, steps[..at], inserts: inserts, scene)
}

// The server is stopped meanwhile, so that a long wait doesn't have to run all of its timers.
pub fn let_time_pass(duration: Duration) {
  kill()
  wait(duration)
  start([])
}

fn with_token(name: Str, token: Str) -> TestClient {
  as_user(name).with_header("authorization", "Bearer {token}")
}

pub fn admin() -> TestClient { with_token("admin", admin_token) }

pub data Person { id: Int, client: TestClient }

fn signed_in(name: Str, added: Reply) -> Person {
  id = added.int_at("id")
  Person { id, client: with_token(name, admin().post("/accounts/{id}/token", "").text_at("token")) }
}

pub fn add_staff(role: Str) -> Person {
  body = json.object().put("name", role).put("role", role).finish()
  signed_in(role, admin().post("/accounts", body))
}

pub fn add_sewer(name: Str, minutes_per_day: Int = 480) -> Person {
  body = json.object().put("name", name).put("minutes_per_day", minutes_per_day).finish()
  signed_in(name, admin().post("/sewers", body))
}

pub fn deliver(material: Int, quantity: Int) -> Reply {
  admin().post("/materials/{material}/deliveries", json.object().put("quantity", quantity).finish())
}

pub fn add_material(name: Str, in_store: Int) -> Int {
  body = json.object().put("name", name).put("unit", "each").finish()
  id = admin().post("/materials", body).int_at("id")
  expect deliver(id, in_store).status() == 201
  id
}

// A scene's materials are numbered from 1.
pub fn in_store(material: Int) -> Int {
  admin().get("/materials").int_at("items.{material - 1}.in_store")
}

pub fn slip(lines: [(Int, Int)]) -> Text {
  items = lines.map(((material, quantity)) => {
    json.object().put("material_id", material).put("quantity", quantity).finish()
  })

  "\{\"materials\":[{items.join(",")}]}"
}

pub fn issue(sewer: Person, lines: [(Int, Int)]) -> Reply {
  admin().post("/sewers/{sewer.id}/issues", slip(lines))
}

pub fn take_back(sewer: Person, lines: [(Int, Int)]) -> Reply {
  admin().post("/sewers/{sewer.id}/returns", slip(lines))
}

pub fn count(sewer: Person, lines: [(Int, Int)], begun: [Int]) -> Reply {
  body = "{slip(lines).trim_suffix("}")},\"begun_piece_ids\":{json.encode(copy begun)}}"
  admin().post("/sewers/{sewer.id}/counts", body)
}

// Reads one column, such as "held", for each material that the sewer has had.
pub fn balances(sewer: Person, column: Str) -> List<Int> {
  reply = sewer.client.get("/sewers/{sewer.id}/materials")
  List.filled_by(reply.int_at("items.size"), at => reply.int_at("items.{at}.{column}"))
}

// Each need is a material, how much of it is in a piece, and its normal waste. A piece pays
// R$12.50, and a repair takes 20 minutes.
pub fn post_design(name: Str, needs: [(Int, Int, Int)], minutes: Int = 60) -> Reply {
  lines = needs.map(((material, quantity, waste)) => {
    json.object()
      .put("material_id", material)
      .put("quantity", quantity)
      .put("waste", waste)
      .finish()
  })

  terms = "\"pay\":12.50,\"minutes\":{minutes},\"repair_minutes\":20"
  admin()
    .post("/designs", "\{\"name\":{json.quote(name)},{terms},\"materials\":[{lines.join(",")}]}")
}

pub fn add_design(name: Str, needs: [(Int, Int, Int)], minutes: Int = 60) -> Int {
  post_design(name, needs, minutes).int_at("id")
}

pub fn ints_at(reply: Reply, path: Str) -> List<Int> {
  List.filled_by(reply.int_at("{path}.size"), at => reply.int_at("{path}.{at}"))
}

// Returns the pieces' numbers.
pub fn assign(sewer: Person, design: Int, pieces: Int) -> List<Int> {
  body = json.object().put("design_id", design).put("pieces", pieces).finish()
  ints_at(admin().post("/sewers/{sewer.id}/assignments", body), "piece_ids")
}

pub fn batch(pieces: [Int]) -> Text { json.object().put("piece_ids", copy pieces).finish() }

pub fn cancel(sewer: Person, pieces: [Int]) -> Reply {
  admin().post("/sewers/{sewer.id}/cancellations", batch(pieces))
}

pub fn marks(pieces: [Int], finished: Bool) -> Text {
  json.object().put("piece_ids", copy pieces).put("finished", finished).finish()
}

// The sewer makes this call herself.
pub fn mark(sewer: Person, pieces: [Int], finished: Bool) -> Reply {
  sewer.client.post("/sewers/{sewer.id}/progress", marks(pieces, finished))
}

pub fn hand_in(sewer: Person, pieces: [Int]) -> Reply {
  admin().post("/sewers/{sewer.id}/hand-ins", batch(pieces))
}

pub fn judge(pieces: [Int], verdict: Str) -> Reply {
  admin()
    .post("/checks", json.object().put("piece_ids", copy pieces).put("verdict", verdict).finish())
}

pub fn pass_on(to: Person, pieces: [Int]) -> Reply {
  admin().post("/sewers/{to.id}/repairs", batch(pieces))
}

pub fn pay(sewer: Person) -> Reply { admin().post("/sewers/{sewer.id}/payments", "") }

// `amount` is JSON, such as 12.50.
pub fn pay_exactly(sewer: Person, amount: Str) -> Reply {
  admin().post("/sewers/{sewer.id}/payments", "\{\"amount\":{amount}}")
}

pub fn move_work(from: Person, to: Person, design: Int, pieces: Int) -> Reply {
  sewers = json.object().put("from_sewer_id", from.id).put("to_sewer_id", to.id)
  admin().post("/moves", sewers.put("design_id", design).put("pieces", pieces).finish())
}

pub fn set_time(sewer: Person, minutes_per_day: Int) {
  body = json.object().put("minutes_per_day", minutes_per_day).finish()
  expect admin().put("/sewers/{sewer.id}/time", body).status() == 204
}

pub fn set_week(sewer: Person, week: [Int; 7]) {
  body = json.object().put("week", week).finish()
  expect sewer.client.put("/sewers/{sewer.id}/time", body).status() == 204
}

// The helpers take a day by its number, and day 0 is the one that a scene starts on.
pub fn date_of(day: Int) -> Text {
  "{Date.of(2027, 3, 1)?.plus_days(day) else panic("it's a date")}"
}

// The ends of the range of dates that the service takes.
pub const earliest_day = -740_040
pub const latest_day = 2_912_018

expect date_of(earliest_day) == "0001-01-01" and date_of(latest_day) == "9999-12-31"

// `minutes` is JSON, such as 120 or null.
pub fn dates(from: Int, to: Int, minutes: Str) -> Text {
  "\{\"from\":\"{date_of(from)}\",\"to\":\"{date_of(to)}\",\"minutes\":{minutes}}"
}

// The sewer makes this call herself.
pub fn set_dates(sewer: Person, from: Int, to: Int, minutes: Int?) -> Reply {
  reply = sewer.client.put("/sewers/{sewer.id}/calendar", dates(from, to, json.encode(minutes)))
  expect reply.status() == 204
  reply
}

pub fn outlook_of(sewer: Person) -> Reply { sewer.client.get("/sewers/{sewer.id}/outlook") }

pub fn calendar_of(sewer: Person) -> Reply { sewer.client.get("/sewers/{sewer.id}/calendar") }

// The minutes of each day that her calendar lists.
pub fn daily_minutes(sewer: Person) -> List<Int> {
  json.parse(calendar_of(sewer).body).at("items").items().map(day => day.at("minutes").int())
}

// Sets just its date, and leaves the days off and the repair days as they are.
pub fn set_parade(day: Int) {
  expect admin().put("/parade", json.object().put("date", date_of(day)).finish()).status() == 204
}

pub fn set_season(parade: Int, days_off: [Int] = [], repair_days: Int = 0) {
  body = json.object().put("date", date_of(parade)).put("days_off", days_off.map(date_of))
  expect admin().put("/parade", body.put("repair_days", repair_days).finish()).status() == 204
}

// The states of the pieces that the sewer sees, in order of their numbers.
pub fn states(sewer: Person) -> Text {
  reply = sewer.client.get("/pieces")
  List.filled_by(reply.int_at("items.size"), at => reply.text_at("items.{at}.state")).join(" ")
}

// Sends a statement as another program might. Returns false if the database rejects it.
pub fn database_takes(statement: sql.Statement) -> Bool { database_takes_all([statement]) }

// The same, for several statements in one transaction.
pub fn database_takes_all(statements: [sql.Statement]) -> Bool {
  with db.Pool = db.new_pool(), db.Db = test_db.of_scene() {
    db.transaction(tx => for statement in statements { tx.execute(statement) }) catch _ {
      return false
    }
  }

  true
}

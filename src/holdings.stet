// Materials that go out to sewers and come back. Every change to a holding goes through `record`.
import error
import format { Flat }
import json { Json }
import sql { Row }
import server/db { Page, Tx }
import server/http { Created }
import server/verbs { Verbs }
import ./access { Storekeeper, User }
import ./api { Items, Paging, max_quantity }
import ./ledger { Amount, Event, Holding, MoreThanIssued }
import ./materials
import ./sewers

pub fn add_routes(edit router: http.Router<Text>) {
  router.change("POST /sewers/:id/issues", issue)
  router.change("POST /sewers/:id/returns", take_back)
  router.query("GET /sewers/:id/materials", list_holdings)
  router.query("GET /sewers/:id/entries", list_entries)
}

type Quantity = Int where 0 <= it <= max_quantity
pub data Line { material_id: Int, quantity: Quantity }
pub Line is Json

pub type Lines = List<Line>
  where not it.is_empty() and api.are_distinct(it.map(l => l.material_id)),
    "must list one or more materials, each once"

data Slip is Json { materials: Lines }
pub data Balance { material_id: Int, holding: Flat<Holding> }
pub Balance is Json

fn issue(by: Storekeeper, edit tx: Tx, id: Int, slip: Slip) -> Created<Items<Balance>> {
  record_lines(edit tx, by, id, slip.materials, line => :issue(line.quantity))
}

fn take_back(by: Storekeeper, edit tx: Tx, id: Int, slip: Slip) -> Created<Items<Balance>> {
  record_lines(edit tx, by, id, slip.materials, line => :give_back(line.quantity))
}

pub fn record_lines(
  edit tx: Tx,
  by: Storekeeper,
  sewer_id: Int,
  lines: [Line],
  event_of: fn(Line) -> Event,
) -> Created<Items<Balance>> {
  sewers.check_exists(edit tx, by.user, sewer_id)
  var items = List<Balance>()
  for line in lines {
    holding = record(edit tx, by.user, sewer_id, line.material_id, event_of(line))
    items.push(Balance { material_id: line.material_id, holding: Flat(holding) })
  }

  Created(Items { items })
}

type Kind = issued | returned | used | counted
Kind is Json
Kind is Row

data Stored is Row { sewer_id: Int, material_id: Int, holding: Holding }

// Applies an event to the sewer's holding and to the store, and writes it in the journal.
pub fn record(
  edit tx: Tx,
  user: User,
  sewer_id: Int,
  material_id: Int,
  event: Event,
  move_id: Int? = none,
) -> Holding {
  proved require user.may_record(event)

  to_store = match event {
    :issue(n) => -n
    :give_back(n) => n
    :sew(_, _) | :count(_, _) => 0
  }

  _ = materials.change_stock(edit tx, user, material_id, to_store)
  before = tx.one<Holding>("""
    select * from {access.holdings(user)} where sewer_id = {sewer_id} and material_id = {material_id}
    """)
    else Holding()

  after = before.after(event) catch MoreThanIssued(e) {
    fail error.conflict(
      "Sewer {sewer_id} can have at most {e.most} of material {material_id}.",
      code: "more_than_issued",
    )
  }

  (kind, quantity, allowed) = match event {
    :issue(n) => (Kind.issued, n, 0)
    :give_back(n) => (Kind.returned, n, 0)
    :sew(used, allowed) => (Kind.used, used, allowed)
    :count(_, _) => (Kind.counted, after.held, 0)
  }

  save(edit tx, user, sewer_id, material_id, after)
  tx.execute("""
    insert into {access.entries(user)}
      (sewer_id, material_id, kind, quantity, allowed, move_id, recorded_by)
    values ({sewer_id}, {material_id}, {kind}, {quantity}, {allowed}, {move_id}, {user.id})
    """)
  after
}

fn save(edit tx: Tx, user: User, sewer_id: Int, material_id: Int, holding: Holding) {
  tx.execute("""
    insert into {access.holdings(user)}
      (sewer_id, material_id, issued, used, returned, waste, held, missing, allowance)
    values ({sewer_id}, {material_id}, {holding.issued}, {holding.used}, {holding.returned},
      {holding.waste}, {holding.held}, {holding.missing}, {holding.allowance})
    on conflict (sewer_id, material_id) do update set
      issued = excluded.issued, used = excluded.used, returned = excluded.returned,
      waste = excluded.waste, held = excluded.held, missing = excluded.missing,
      allowance = excluded.allowance
    """)
}

fn list_holdings(user: User, edit tx: Tx, id: Int) -> Items<Balance> {
  sewers.check_exists(edit tx, user, id)
  rows = tx.all<Stored>(
    "select * from {access.holdings(user)} where sewer_id = {id} order by material_id"
  )
  Items {
    items: rows.map(row => Balance { material_id: row.material_id, holding: Flat(row.holding) }),
  }
}

data Entry is Json, Row {
  id: Int,
  material_id: Int,
  kind: Kind,
  quantity: Int,
  allowed: Int,
  move_id: Int?,
  recorded_by: Int,
  recorded_at: Moment,
}

fn list_entries(user: User, edit tx: Tx, id: Int, paging: Paging) -> Page<Entry> {
  sewers.check_exists(edit tx, user, id)
  tx.page<Entry>(access.entries(user).where("sewer_id = {id}"), "id", paging.page())
}

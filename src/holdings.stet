// Materials that go out to sewers and come back. Every change to a holding goes through `record`.
import error
import format { Flat }
import json { Json }
import sql { Row }
import server/db { Page, Tx }
import server/http { Created }
import server/verbs { Verbs }
import ./access { Storekeeper, User }
import ./api { Items, Paging, max_quantity }
import ./ledger { Amount, Event, Holding, MoreThanIssued }
import ./materials
import ./sewers

pub fn add_routes(edit router: http.Router<Text>) {
  router.change("POST /sewers/:id/issues", issue)
  router.change("POST /sewers/:id/returns", take_back)
  router.query("GET /sewers/:id/materials", list_holdings)
  router.query("GET /sewers/:id/entries", list_entries)
}

type Quantity = Int where 0 <= it <= max_quantity
pub data Line { material_id: Int, quantity: Quantity }
pub Line is Json

pub type Lines = List<Line>
  where not it.is_empty() and api.are_distinct(it.map(l => l.material_id)),
    "must list one or more materials, each once"

data Slip is Json { materials: Lines }
pub data Balance { material_id: Int, holding: Flat<Holding> }
pub Balance is Json

fn issue(by: Storekeeper, edit tx: Tx, id: Int, slip: Slip) -> Created<Items<Balance>> {
  record_lines(edit tx, by, id, slip.materials, line => :issue(line.quantity))
}

fn take_back(by: Storekeeper, edit tx: Tx, id: Int, slip: Slip) -> Created<Items<Balance>> {
  record_lines(edit tx, by, id, slip.materials, line => :give_back(line.quantity))
}

pub fn record_lines(
  edit tx: Tx,
  by: Storekeeper,
  sewer_id: Int,
  lines: [Line],
  event_of: fn(Line) -> Event,
) -> Created<Items<Balance>> {
  sewers.check_exists(edit tx, by.user, sewer_id)
  changes =
    lines.map(line => Change { sewer_id, material_id: line.material_id, event: event_of(line) })
  Created(Items { items: record(edit tx, by.user, changes).map(row => row.balance()) })
}

pub data Change { sewer_id: Int, material_id: Int, event: Event, move_id: Int? = none }

pub data Stored { sewer_id: Int, material_id: Int, holding: Holding }
Stored is Row

fn Stored.balance(self) -> Balance {
  Balance { material_id: @material_id, holding: Flat(@holding) }
}

// Applies these in order to the sewers' holdings and to the store, and writes them in the journal.
// Returns the holdings that they're about.
pub fn record(edit tx: Tx, user: User, changes: [Change]) -> List<Stored> {
  proved require every change in changes { user.may_record(change.event) }

  _ = materials.change_stock(
    edit tx,
    user,
    changes.map(change => (change.material_id, to_store(change.event))),
  )

  var books = load(edit tx, user, changes), entries = List<NewEntry>()
  for change in changes {
    edit holding = books[(change.sewer_id, change.material_id)]
    apply(edit holding, change)
    entries.push(entry_for(change, holding, user))
  }

  rows = books.map(((sewer_id, material_id), holding) => Stored { sewer_id, material_id, holding })
  _ = tx.insert_all(access.holdings(user), rows, on_conflict: """
    (sewer_id, material_id) do update set
      issued = excluded.issued, used = excluded.used, returned = excluded.returned,
      waste = excluded.waste, held = excluded.held, missing = excluded.missing,
      allowance = excluded.allowance
    """)
  _ = tx.insert_all(access.entries(user), entries)
  rows
}

// Fails as `record` would if the holdings can't take these changes, and saves nothing.
pub fn try_out(edit tx: Tx, user: User, changes: [Change]) {
  var books = load(edit tx, user, changes)
  for change in changes {
    apply(edit books[(change.sewer_id, change.material_id)], change)
  }
}

fn apply(edit holding: Holding, change: Change) {
  holding = holding.after(change.event) catch MoreThanIssued(e) {
    fail error.conflict(
      "Sewer {change.sewer_id} can have at most {e.most} of material {change.material_id}.",
      code: "more_than_issued",
    )
  }
}

fn to_store(event: Event) -> Int {
  match event {
    :issue(n) => -n
    :give_back(n) => n
    :sew(_, _) | :count(_, _) => 0
  }
}

// Returns the holding that each change is about, by sewer and material. A new one is empty.
fn load(edit tx: Tx, user: User, changes: [Change]) -> Map<(Int, Int), Holding> {
  var books = Map<(Int, Int), Holding>()
  for change in changes { books[(change.sewer_id, change.material_id)] = Holding() }

  keys = books.keys()
  rows = tx.all<Stored>("""
    select * from {access.holdings(user)} where (sewer_id, material_id) in (
      select * from unnest({keys.map(key => key.0)}::bigint[], {keys.map(key => key.1)}::bigint[]))
    """)
  for row in rows { books[(row.sewer_id, row.material_id)] = row.holding }

  books
}

type Kind = issued | returned | used | counted
Kind is Json
Kind is Row

data NewEntry is Row {
  sewer_id: Int,
  material_id: Int,
  kind: Kind,
  quantity: Int,
  allowed: Int,
  move_id: Int?,
  recorded_by: Int,
}

fn entry_for(change: Change, after: Holding, user: User) -> NewEntry {
  (kind, quantity, allowed) = match change.event {
    :issue(n) => (Kind.issued, n, 0)
    :give_back(n) => (Kind.returned, n, 0)
    :sew(used, allowed) => (Kind.used, used, allowed)
    :count(_, _) => (Kind.counted, after.held, 0)
  }

  Change { sewer_id, material_id, move_id, .. } = change
  NewEntry { sewer_id, material_id, kind, quantity, allowed, move_id, recorded_by: user.id }
}

fn list_holdings(user: User, edit tx: Tx, id: Int) -> Items<Balance> {
  sewers.check_exists(edit tx, user, id)
  rows = tx.all<Stored>(
    "select * from {access.holdings(user)} where sewer_id = {id} order by material_id"
  )
  Items { items: rows.map(row => row.balance()) }
}

data Entry is Json, Row {
  id: Int,
  material_id: Int,
  kind: Kind,
  quantity: Int,
  allowed: Int,
  move_id: Int?,
  recorded_by: Int,
  recorded_at: Moment,
}

fn list_entries(user: User, edit tx: Tx, id: Int, paging: Paging) -> Page<Entry> {
  sewers.check_exists(edit tx, user, id)
  tx.page<Entry>(access.entries(user).where("sewer_id = {id}"), "id", paging.page())
}

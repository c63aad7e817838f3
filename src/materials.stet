// The materials, and how much of each is in the workshop's store.
import error
import json { Json }
import sql { Row }
import server/db { Page, Tx }
import server/http { Created }
import server/verbs { Verbs }
import ./access { Storekeeper, User }
import ./api { Added, Name, Paging, max_quantity }
import ./workload

pub fn add_routes(edit router: http.Router<Text>) {
  router.read("GET /materials", list_materials)
  router.change("POST /materials", add_material)
  router.change("POST /materials/:id/deliveries", deliver)
}

data Material is Json, Row { id: Int, name: Text, unit: Text, in_store: Int? }

// Only staff see the store's stock, since it changes by just what each sewer is issued or returns.
fn list_materials(user: User, paging: Paging) -> Page<Material> {
  rows: sql.Rows<Material> = """
    select id, name, unit, case when {user.is_staff()} then in_store end as in_store
    from {access.materials(user)}
    """
  db.page<Material>(rows, "id", paging.page())
}

data NewMaterial is Json { name: Name, unit: Name }

fn add_material(by: Storekeeper, edit tx: Tx, new: NewMaterial) -> Created<Added> {
  added = tx.execute_one<Added>("""
    insert into {access.materials(by.user)} (name, unit) values ({new.name}, {new.unit})
    on conflict (name) do nothing returning id
    """)
  Created(added else fail error.conflict("Another material has that name.", code: "name_taken"))
}

// A negative delivery corrects a mistake, or writes off stock.
type Change = Int where -max_quantity <= it <= max_quantity
data Delivery is Json { quantity: Change }
data Stock is Json { in_store: Int }

fn deliver(by: Storekeeper, edit tx: Tx, id: Int, delivery: Delivery) -> Created<Stock> {
  in_store = change_stock(edit tx, by.user, [(id, delivery.quantity)])[id]
  tx.execute("""
    insert into {access.deliveries(by)} (material_id, quantity, recorded_by)
    values ({id}, {delivery.quantity}, {by.user.id})
    """)
  Created(Stock { in_store })
}

data Stocked is Row { id: Int, in_store: Int }

// Returns how much the store has of each, by id. Fails with 404 unless they all exist.
pub fn in_store(edit tx: Tx, user: User, ids: [Int]) -> Map<Int, Int> {
  rows = tx.all<Stocked>(
    "select id, in_store from {access.materials(user)} where id = any({Set.of(ids).keys()}) order by id"
  )
  found = Map.of(rows, row => (row.id, row.in_store))
  if ids.first_where(id => not found.has(id)) is some(id) {
    fail error.not_found("There's no material {id}.")
  }

  found
}

// Each change is a material and what's added to it, and they're made in order. Returns how much the
// store then has of those materials.
pub fn change_stock(edit tx: Tx, user: User, changes: [(Int, Int)]) -> Map<Int, Int> {
  proved require user.may_change_store() or every change in changes { change.1 == 0 }

  before = in_store(edit tx, user, changes.map(change => change.0))
  var after = copy before
  for (id, added) in changes {
    if after[id] + added < 0 {
      fail error.conflict("The store has only {after[id]} of material {id}.", code: "not_in_store")
    }

    after[id] += added
  }

  for id, amount in after {
    if amount == before[id] { continue }
    tx.must_change("update {access.materials(user)} set in_store = {amount} where id = {id}")
  }

  after
}

pub fn load_store(edit tx: Tx, user: User) -> workload.Stock {
  var store = workload.Stock {}
  for material in tx.all<Stocked>("select id, in_store from {access.materials(user)}") {
    store.add(material.id, material.in_store)
  }

  store
}

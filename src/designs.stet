// The kinds of piece that are made: what each takes, and what it pays. A design never changes, so
// work that's out is always measured and paid as it was agreed.
import error
import format
import json { Json }
import sql { Row }
import server/db { Page, Tx }
import server/http { Created }
import server/verbs { Verbs }
import ./access { Coordinator, User }
import ./api { Added, Name, Paging, Reais, max_quantity }
import ./materials
import ./workload { Design, Positive }

pub fn add_routes(edit router: http.Router<Text>) {
  router.read("GET /designs", list_designs)
  router.query("GET /designs/:id", show_design)
  router.change("POST /designs", add_design)
}

type Minutes = Int where 1 <= it <= 1_000_000
type Pay = Reais where 0 <= it <= 1_000_000
type InPiece = Int where 1 <= it <= max_quantity
type Waste = Int where 0 <= it <= max_quantity

// `quantity` ends up in each piece, and it's normal to lose `waste` more in making it.
data Line is Json, Row { material_id: Int, quantity: InPiece, waste: Waste }

type Lines = List<Line>
  where not it.is_empty() and api.are_distinct(it.map(l => l.material_id)),
    "must list one or more materials, each once"

data NewDesign is Json {
  name: Name,
  pay: Pay,
  minutes: Minutes,
  repair_minutes: Minutes,
  materials: Lines,
}

fn add_design(by: Coordinator, edit tx: Tx, new: NewDesign) -> Created<Added> {
  added = tx.execute_one<Added>("""
    insert into {access.designs(by.user)} (name, pay, minutes, repair_minutes)
    values ({new.name}, {new.pay}, {new.minutes}, {new.repair_minutes})
    on conflict (name) do nothing returning id
    """)
    else fail error.conflict("Another design has that name.", code: "name_taken")

  // It's 404 unless they all exist.
  _ = materials.in_store(edit tx, by.user, new.materials.map(line => line.material_id))
  for line in new.materials {
    tx.execute("""
      insert into {access.needs(by.user)} (design_id, material_id, quantity, waste)
      values ({added.id}, {line.material_id}, {line.quantity}, {line.waste})
      """)
  }

  Created(added)
}

data Listed is Json, Row { id: Int, name: Text, pay: Reais, minutes: Int, repair_minutes: Int }

fn list_designs(user: User, paging: Paging) -> Page<Listed> {
  db.page<Listed>(access.designs(user), "id", paging.page())
}

data Detail is Json { design: format.Flat<Listed>, materials: List<Line> }

fn show_design(user: User, edit tx: Tx, id: Int) -> Detail {
  design = error.found(tx.find<Listed>(access.designs(user), id))
  lines =
    tx.all<Line>("select * from {access.needs(user)} where design_id = {id} order by material_id")
  Detail { design: format.Flat(design), materials: lines }
}

pub fn check_exists(edit tx: Tx, user: User, id: Int) {
  if tx.one<Int>("select id from {access.designs(user)} where id = {id}") is none {
    fail error.not_found("There's no design {id}.")
  }
}

data Takes is Row { id: Int, minutes: Positive, material_id: Int, takes: Positive }

// Returns these designs by id, and leaves out any that there's no record of.
pub fn load(edit tx: Tx, user: User, ids: [Int]) -> Map<Int, Design> {
  rows = tx.all<Takes>("""
    select id, minutes, material_id, quantity + waste as takes
    from {access.designs(user)} join {access.needs(user)} on need.design_id = design.id
    where id = any({ids}) order by id, material_id
    """)
  var loaded = Map<Int, Design>()
  for row in rows {
    edit design =
      loaded.get_or_insert(row.id, Design { id: row.id, minutes: row.minutes, takes: Map() })
    design.takes[row.material_id] = row.takes
  }

  loaded
}

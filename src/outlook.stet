// Loads sewers' workloads, and shows what each can finish before the parade.
import json { Json }
import sql { Row }
import time { Date }
import server/db { Tx }
import server/http
import server/verbs { Verbs }
import ./access { User }
import ./calendars
import ./designs
import ./ledger { Amount }
import ./progress { State }
import ./schedule { Calendar }
import ./sewers
import ./workload { Job, Sewer, Stock }

pub fn add_routes(edit router: http.Router<Text>) {
  router.query("GET /sewers/:id/outlook", show_outlook)
}

data Time is Row { id: Int, repair_minutes: Amount }
data AtHome is Row { sewer_id: Int, design_id: Int, state: State, pieces: Amount }
data Held is Row { sewer_id: Int, material_id: Int, held: Amount }

// Returns these sewers in order of their ids, and leaves out any that there's no record of.
pub fn load_sewers(edit tx: Tx, user: User, ids: [Int]) -> List<Sewer> {
  load_workloads(edit tx, user, calendars.load(edit tx, user, ids))
}

// The outlook, a move and the plan all get their minutes here.
fn load_workloads(edit tx: Tx, user: User, calendar_of: Map<Int, Calendar>) -> List<Sewer> {
  ids = calendar_of.keys()
  times = tx.all<Time>("""
    select sewer.id, (
      select coalesce(sum(design.repair_minutes), 0)::bigint
      from {access.pieces(user)} join {access.designs(user)} on design.id = piece.design_id
      where piece.state = 'in_repair' and (piece.mender_id = sewer.id
        or (piece.mender_id is null and piece.sewer_id = sewer.id))) as repair_minutes
    from {access.sewers(user)} where sewer.id = any({ids}) order by sewer.id
    """)
  var loaded = Map.of(times, time => {
    minutes_left = calendar_of[time.id].minutes_left(time.repair_minutes)
    (time.id, Sewer { id: time.id, minutes_left, repair_minutes: time.repair_minutes })
  })

  at_home = tx.all<AtHome>("""
    select sewer_id, design_id, state, count(*) as pieces from {access.pieces(user)}
    where sewer_id = any({ids}) and state in ('to_sew', 'finished')
    group by sewer_id, design_id, state
    """)
  catalog = designs.load(edit tx, user, Set.of(at_home.map(row => row.design_id)).keys())
  var finished = Map.of(times, time => (time.id, List<Job>()))
  for row in at_home {
    if row.state is :finished {
      finished[row.sewer_id].push(Job { design: catalog[row.design_id], pieces: row.pieces })
    } else {
      loaded[row.sewer_id].add_pieces(catalog[row.design_id], row.pieces)
    }
  }

  holdings = tx.all<Held>("""
    select sewer_id, material_id, held from {access.holdings(user)}
    where sewer_id = any({ids}) and held > 0
    """)
  var in_books = Map.of(times, time => (time.id, Stock {}))
  for row in holdings { in_books[row.sewer_id].add(row.material_id, row.held) }
  for id, jobs in finished {
    loaded[id].set_holdings(in_books[id], workload.needs_of(jobs))
  }

  loaded.values()
}

pub fn load_sewer(edit tx: Tx, user: User, id: Int) -> Sewer {
  sewers.check_exists(edit tx, user, id)
  load_sewers(edit tx, user, [id])[0]
}

data Work is Json {
  design_id: Int,
  to_sew: Int,
  has_materials_for: Int,
  has_time_for: Int,
  can_finish: Int,
}

data Supply is Json { material_id: Int, needed: Int, held: Int, short: Int }

data Outlook {
  minutes_left: Int,
  minutes_needed: Int,
  is_overloaded: Bool,
  finishes_on: Date?,
  work: List<Work>,
  materials: List<Supply>,
}

Outlook is Json { writes_null = true }

fn show_outlook(user: User, edit tx: Tx, id: Int) -> Outlook {
  calendar = calendars.load_one(edit tx, user, id)
  sewer = load_workloads(edit tx, user, Map.of_pairs([(id, calendar)]))[0]
  minutes_needed = sewer.minutes_left - sewer.free_minutes()
  (supplied, in_time, both) = (sewer.has_materials_for(), sewer.has_time_for(), sewer.can_finish())
  needs = workload.needs_of(sewer.jobs)
  Outlook {
    minutes_left: sewer.minutes_left,
    minutes_needed,
    is_overloaded: sewer.free_minutes() < 0,
    finishes_on: calendar.finishes_on(minutes_needed).map(day => Date.from_day_number(day)),
    work: List.filled_by(sewer.jobs.size, at => Work {
      design_id: sewer.jobs[at].design.id,
      to_sew: sewer.jobs[at].pieces,
      has_materials_for: supplied[at].pieces,
      has_time_for: in_time[at].pieces,
      can_finish: both[at].pieces,
    }),
    materials: needs.amounts.keys().sorted().map(material_id => {
      (needed, held) = (needs.of(material_id), sewer.held.of(material_id))
      Supply { material_id, needed, held, short: max(needed - held, 0) }
    }),
  }
}

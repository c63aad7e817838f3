// Shows the planner's proposals, and makes its moves.
import format { Flat }
import json { Json }
import server/db { Tx }
import server/http
import server/verbs { Verbs }
import ./access { Coordinator, Storekeeper, User }
import ./api { Items }
import ./materials
import ./moves { Made }
import ./outlook
import ./parade { Parade }
import ./planner
import ./planner/search
import ./planner/workshop { Workshop }
import ./workload { Stock }

pub fn add_routes(edit router: http.Router<Text>) {
  router.with(http.Options { cpu: 5s, time_limit: 60s }, group => {
    group.query("GET /plan", show_plan)
    group.change("POST /plan/moves", make_moves)
  })
}

fn load_workshop(edit tx: Tx, user: User) -> Workshop {
  ids = tx.all<Int>("select id from {access.sewers(user)}")
  sewers = outlook.load_sewers(edit tx, user, ids)
  store = materials.load_store(edit tx, user)
  Workshop { sewers: Map.of(sewers, sewer => (sewer.id, sewer)), store }
}

data Line is Json { material_id: Int, quantity: Int }
data Slip is Json { sewer_id: Int, materials: List<Line> }
data Proposal is Json { order: Flat<moves.Order>, materials: List<moves.Line> }
data Late is Json { sewer_id: Int, minutes_over: Int }

data PlanView is Json {
  parade: Parade,
  moves: List<Proposal>,
  top_ups: List<Slip>,
  recalls: List<Slip>,
  to_buy: List<Line>,
  still_overloaded: List<Late>,
}

fn lines_of(stock: Stock) -> List<Line> {
  stock.amounts.keys()
    .sorted()
    .map(material_id => Line { material_id, quantity: stock.of(material_id) })
}

fn slips_of(by_sewer: Map<Int, Stock>) -> List<Slip> {
  by_sewer.map((sewer_id, stock) => Slip { sewer_id, materials: lines_of(stock) })
}

fn show_plan(by: Storekeeper, edit tx: Tx) -> PlanView {
  plan = planner.plan(load_workshop(edit tx, by.user))
  PlanView {
    parade: parade.current(by.user, edit tx),
    moves: plan.moves.map(move => {
      Proposal { order: Flat(moves.order_of(move)), materials: moves.lines_of(move) }
    }),
    top_ups: slips_of(plan.top_ups),
    recalls: slips_of(plan.recalls),
    to_buy: lines_of(plan.to_buy),
    still_overloaded: plan.minutes_over.map((sewer_id, minutes_over) => Late {
      sewer_id,
      minutes_over,
    }),
  }
}

// This plans afresh, so it never acts on figures that have changed since a plan was shown.
fn make_moves(by: Coordinator, edit tx: Tx, body: http.Body) -> Items<Made> {
  api.check_no_body(body)
  var workshop = load_workshop(edit tx, by.user)
  Items { items: moves.make(edit tx, by, search.rebalance(edit workshop)) }
}

// Proposes how to get the most done before the parade.
import ./planner/search
import ./planner/supplies
import ./planner/workshop { Workshop }
import ./reassign { Move }
import ./workload { Stock }

// The other parts count on the moves having been made, and the recalls on the top-ups too. The Maps
// are by sewer.
pub data Plan {
  moves: List<Move>,
  top_ups: Map<Int, Stock>,
  // Material that the store is short of, and that a sewer has no use for before the parade.
  recalls: Map<Int, Stock>,
  // What all the unsewn pieces need, beyond all that the store and the sewers have.
  to_buy: Stock,
  minutes_over: Map<Int, Int>,
}

pub fn plan(take workshop: Workshop) -> Plan {
  moves = search.rebalance(edit workshop)
  top_ups = supplies.find_top_ups(workshop)
  Plan {
    moves,
    top_ups,
    recalls: supplies.find_recalls(workshop, top_ups),
    to_buy: supplies.find_purchases(workshop),
    minutes_over: workshop.minutes_over(),
  }
}

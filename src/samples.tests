// Designs, sewers and workshops for the tests of the pure modules.
import ./ledger { Amount }
import ./planner/workshop { Workshop }
import ./workload { Design, Sewer, Stock }

pub const satin = 1
pub const plumes = 2

pub fn hat() -> Design {
  Design { id: 1, minutes: 60, takes: Map.of_pairs([(satin, 110), (plumes, 13)]) }
}

pub fn cape() -> Design {
  Design { id: 2, minutes: 200, takes: Map.of_pairs([(satin, 300)]) }
}

pub fn stock(of_satin: Amount, of_plumes: Amount) -> Stock {
  Stock { amounts: Map.of_pairs([(satin, of_satin), (plumes, of_plumes)]) }
}

pub fn sewer(
  id: Int,
  minutes_left: Amount,
  hats: Amount = 0,
  capes: Amount = 0,
  take held: Stock = Stock {},
) -> Sewer {
  var made = Sewer { id, minutes_left, held }
  made.add_pieces(hat(), hats)
  made.add_pieces(cape(), capes)
  made
}

pub fn workshop_of(sewers: [Sewer], take store: Stock = Stock {}) -> Workshop {
  Workshop { sewers: Map.of(sewers, each_sewer => (each_sewer.id, each_sewer)), store }
}

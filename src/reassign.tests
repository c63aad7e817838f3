import ./samples { hat, plumes, satin, sewer, stock }

// Returns the satin and then the plumes, each as what comes from the giver and from the store.
fn sources(move: Move) -> List<(Int, Int)> {
  [satin, plumes].map(material => {
    (move.carried[material].from_giver, move.carried[material].from_store)
  })
}

test "materials go with the work" {
  ana = sewer(1, 600, hats: 5, held: stock(550, 65))
  expect sources(decide(ana, sewer(2, 120), Stock {}, hat(), 2)) == [(220, 0), (26, 0)]
}

test "the giver keeps what she has time to use, and the store makes up the rest" {
  ana = sewer(1, 180, hats: 5, held: stock(400, 39))
  expect sources(decide(ana, sewer(2, 120), stock(150, 26), hat(), 2)) == [(70, 150), (0, 26)]
  expect decide(ana, sewer(2, 120), stock(150, 25), hat(), 2) fails :short_of(2, 1)
}

test "material isn't left with someone who has dropped out" {
  ana = sewer(1, 0, hats: 20, held: stock(220, 26))
  expect sources(decide(ana, sewer(2, 120), Stock {}, hat(), 2)) == [(220, 0), (26, 0)]
}

test "what the receiver holds counts only if her own work doesn't need it" {
  ana = sewer(1, 0, hats: 1)
  bia = sewer(2, 1000, capes: 1, held: stock(300, 50))
  expect decide(ana, bia, Stock {}, hat(), 1) fails :short_of(1, 110)
  expect sources(decide(ana, bia, stock(110, 0), hat(), 1)) == [(0, 110), (0, 0)]
}

test "a move needs the pieces, another sewer and her time" {
  (ana, plenty) = (sewer(1, 600, hats: 2), stock(9999, 9999))
  expect decide(ana, sewer(2, 600), plenty, hat(), 3) fails :too_few_pieces
  expect decide(ana, ana, plenty, hat(), 1) fails :same_sewer
  expect decide(ana, sewer(2, 319, capes: 1), plenty, hat(), 2) fails :no_time
}

test "a giver who is still overloaded keeps the materials for her longest pieces" {
  ana = sewer(1, 200, hats: 3, capes: 1, held: stock(350, 39))
  expect sources(decide(ana, sewer(2, 60), stock(60, 0), hat(), 1)) == [(50, 60), (13, 0)]
}

test "time that a move frees goes to the giver's other work, which keeps its materials" {
  ana = sewer(1, 200, hats: 3, capes: 1, held: stock(400, 39))
  move = decide(ana, sewer(2, 200), stock(300, 0), samples.cape(), 1)
  expect move.carried[satin] == Carried { from_giver: 70, from_store: 230 }
}

test "a giver whose cape waits for satin keeps the plumes for the hats that stay with her" {
  (ana, bia) = (sewer(1, 200, hats: 3, capes: 1, held: stock(220, 39)), sewer(2, 600, hats: 2))
  expect sources(decide(ana, bia, stock(330, 26), hat(), 1)) == [(0, 330), (13, 26)]
  expect decide(ana, bia, stock(330, 25), hat(), 1) fails :short_of(2, 1)
  expect sources(decide(ana, bia, stock(440, 26), hat(), 2)) == [(0, 440), (26, 26)]
}

fn after_all(events: [Event]) -> Holding {
  var holding = Holding()
  for event in events { holding = holding.after(event) }
  holding
}

test "normal waste comes off what a sewer should hold" {
  expect after_all([:issue(1000), :sew(300, 30), :give_back(70)])
    is Holding { issued: 1000, used: 300, returned: 70, waste: 30, held: 600, missing: 0, .. }
}

test "a short count is missing until it turns up" {
  short = after_all([:issue(1000), :sew(300, 30), :count(600, 0)])
  expect short is Holding { waste: 30, held: 600, missing: 70, .. }
  expect short.after(:count(660, 0)) is Holding { waste: 30, held: 660, missing: 10, .. }
  expect short.after(:give_back(690)) is Holding { waste: 10, held: 0, missing: 0, .. }
}

test "a careful sewer can make a piece out of her waste allowance" {
  expect after_all([:issue(1000), :sew(900, 90), :sew(100, 10)])
    is Holding { used: 1000, waste: 0, held: 0, missing: 0, .. }
}

test "a piece that a count overlooked clears what seemed missing, with its waste" {
  expect after_all([:issue(110), :count(0, 0), :sew(100, 10)])
    is Holding { used: 100, waste: 10, missing: 0, .. }
}

test "nobody can have more than they were issued" {
  holding = after_all([:issue(100), :sew(30, 5), :give_back(20)])
  event: Event = each(:give_back(51), :sew(51, 0), :count(51, 0))
  expect holding.after(event) fails MoreThanIssued { most: 50 }
}

test "a begun piece excuses its normal waste at a count, and no more" {
  expect after_all([:issue(1000), :count(950, 30)]) is Holding { held: 980, missing: 20, .. }
  expect after_all([:issue(1000), :count(995, 30)]) is Holding { held: 1000, missing: 0, .. }
  expect after_all([:issue(1000), :sew(100, 10), :count(890, 30)])
    is Holding { waste: 10, held: 890, missing: 0, .. }
}

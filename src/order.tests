test "orders are read in any case, and with any spaces" {
  expect read(" CHAIN \t 60 \r") == :order(:chain(60))
  expect read("chain 0.1") == :order(:chain(0.1)) and read("chain 11000") == :order(:chain(11_000))
  expect read("Anchor  LATER") == :order(:anchor(none))
  expect read(each("anchor 50.5 , -5.25", "ANCHOR 50  30n,5 15.0 W"))
    == :order(:anchor(Position { latitude: 50.5, longitude: -5.25 }))
  expect read(" Yes ") == :yes and read("DROP ") == :order(:drop)
  expect read("anchor 0 AT 0") == :order(:from_boat(0, 0.0))
  expect read("anchor  11000 at 360") == :order(:from_boat(11_000, 360.0))
  expect read("anchor 45.5 at 022.5") == :order(:from_boat(45.5, 22.5))
}

test "a chain has the limits of --chain" {
  metres = each("", "0", "-5", "11000.1", "55.55", "5 5", "55 m", "nan")
  expect read("chain {metres}") == :unclear(:bad_chain)
}

test "an anchor has to be somewhere, or later" {
  place = each("", "50", "91,0", "5 0.1,-5", "later on", "50,-5 yes")
  expect read("anchor {place}") == :unclear(:bad_anchor)
}

test "a distance and a bearing have their limits" {
  place = each("45 at 360.1", "45 at -1", "45 at nan", "-1 at 0", "11000.1 at 0", "45 at", "at 180")
  expect read("anchor {place}") == :unclear(:bad_anchor)
}

test "test is a word on its own" {
  expect read(each("test", " TEST \r")) == :test
  expect read(each("test 2", "test yes", "test test")) == :unclear(:bad_test)
  expect read(each("tests", "test2", "a test")) == :unclear(:not_an_order)
}

test "nothing else is an order, or a yes" {
  expect read(each("hello", "y", "yes please", "chain55", "drop it", "no"))
    == :unclear(:not_an_order)
}

test "a line that isn't an order is answered with all of them" {
  expect Refusal.not_an_order.words.contains(each("chain", "anchor", "drop", "test"))
}

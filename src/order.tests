test "orders are read in any case, and with any spaces" {
  expect read(" CHAIN \t 60 \r") == :order(:chain(60))
  expect read("chain 0.1") == :order(:chain(0.1)) and read("chain 11000") == :order(:chain(11_000))
  expect read("Anchor  LATER") == :order(:anchor(none))
  expect read(each("anchor 50.5 , -5.25", "ANCHOR 50  30n,5 15.0 W"))
    == :order(:anchor(Position { latitude: 50.5, longitude: -5.25 }))
  expect read(" Yes ") == :yes
}

test "a chain has the limits of --chain" {
  metres = each("", "0", "-5", "11000.1", "55.55", "5 5", "55 m", "nan")
  expect read("chain {metres}") == :unclear(:bad_chain)
}

test "an anchor has to be somewhere, or later" {
  place = each("", "50", "91,0", "5 0.1,-5", "later on", "50,-5 yes")
  expect read("anchor {place}") == :unclear(:bad_anchor)
}

test "nothing else is an order, or a yes" {
  expect read(each("hello", "y", "yes please", "chain55", "no")) == :unclear(:not_an_order)
}

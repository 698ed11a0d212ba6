const rig = Rig { chain: 25, bow_height: 1, antenna: 10, margin: 5 }

test "the circle shrinks as the tide rises" {
  expect rig.radius(6.0) == 39  // The chain is the long side of a 7, 24, 25 triangle.
  expect rig.radius(14.0) == 35
  expect rig.radius(19.0) == 30
}

test "with no depth, the circle is as wide as the chain allows" { expect rig.radius(none) == 40 }

test "a depth that the chain can't reach counts as unknown" {
  expect rig.radius(23.9) == 17.3 and rig.radius(24.0) == 40 and rig.radius(11_000.0) == 40
}

test "a chain that can't reach the water allows no swing" {
  expect Rig { ..rig, chain: 1 }.radius(each(none, Depth.of(6.0))) == 15
}

test "deeper water never widens the circle, until it's too deep" (
  any_rig: Rig,
  a: Depth,
  b: Depth,
) {
  if max(a, b) + any_rig.bow_height < any_rig.chain {
    expect any_rig.radius(max(a, b)) <= any_rig.radius(min(a, b))
  } else {
    expect any_rig.radius(max(a, b)) == any_rig.radius(none)
  }
}

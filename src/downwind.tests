import ./geo { Metres, Offset }

const start = Point { east: -30, north: 20 }

fn winds_from(bearings: [F64]) -> Direction {
  mean_direction(bearings.map(from => Wind { from, knots: 20 }))
}

// The point that's a kilometre from `start` on this bearing.
fn towards(bearing: F64) -> Point {
  Point {
    east: offset(-30.0 + 1000.0 * bearing.to_radians().sin()),
    north: offset(20.0 + 1000.0 * bearing.to_radians().cos()),
  }
}

fn offset(metres: F64) -> Offset {
  rounded = Metres.from_float(metres, :half_even) else panic("it's finite")
  Offset.of(rounded) else panic("it's near")
}

test "downwind is within 45° of where the wind blows to, from every point of the compass" {
  for degrees in 0..=360 {
    from = F64(degrees)
    for wind in [winds_from([from]), winds_from([from - 70.0, from, from + 70.0])] {
      for aside in [0.0, 44.9, -44.9, 45.1, -45.1, 90.0, -135.0, 180.0] {
        expect is_downwind(start, towards(from + 180.0 + aside), wind) == (aside.abs() < 45.0)
      }
    }
  }
}

test "winds on each side of north blow to the south" {
  expect is_downwind(start, towards(180.0), winds_from([359.0, 1.0]))
}

test "nothing is downwind if she hasn't moved, or if the winds cancel out" {
  expect not is_downwind(start, start, winds_from([180.0]))
  expect not is_downwind(start, towards(each(0.0, 90.0, 180.0, 270.0)), winds_from([0.0, 180.0]))
}

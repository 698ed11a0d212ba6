// Whether a boat has gone downwind. Directions are vectors of whole numbers, since proofs can't
// follow angles.
import ./geo { Point }
import ./nmea { Wind }

// A unit vector is this long, which puts its direction right to a ten-thousandth of a degree.
const unit = 1_000_000

// This has room for a sum over the longest list.
type Component = i128 where -(1 << 76) <= it <= 1 << 76

pub data Direction { east: Component, north: Component }

// The way that a wind blows, which is away from where it comes from.
pub fn direction_of(wind: Wind) -> Direction {
  claim -unit <= result.east <= unit and -unit <= result.north <= unit

  angle = wind.from.to_radians()
  Direction { east: component(-angle.sin()), north: component(-angle.cos()) }
}

fn component(fraction: F64) -> Int {
  claim -unit <= result <= unit

  (fraction * F64(unit)).round().to_int_clamped(-unit, unit)
}

// Directions are averaged as vectors, since 359° and 1° are close together.
pub fn mean_direction(winds: [Wind]) -> Direction {
  // What's downwind in every gust is downwind on the whole.
  claim every from: Point {
    every to: Point {
      if winds.size > 0 and winds.all(wind => goes_along(from, to, direction_of(wind))) {
        goes_along(from, to, result)
      }
    }
  }

  var total = Direction { east: 0, north: 0 }
  for done, wind in winds {
    invariant -unit * done <= total.east <= unit * done
      and -unit * done <= total.north <= unit * done

    next = direction_of(wind)
    total = Direction { east: total.east + next.east, north: total.north + next.north }
  }

  total
}

// A move is within 45° of a direction if it goes at least as far along it as across it.
pub spec fn goes_along(from: Point, to: Point, direction: Direction) -> Bool {
  east = to.east.units - from.east.units
  north = to.north.units - from.north.units
  along = east * direction.east + north * direction.north
  along > 0 and -along <= east * direction.north - north * direction.east <= along
}

pub fn is_downwind(from: Point, to: Point, wind: Direction) -> Bool {
  claim result == goes_along(from, to, wind)

  east = i128((to.east - from.east).units)
  north = i128((to.north - from.north).units)
  along = east * wind.east + north * wind.north
  across = east * wind.north - north * wind.east
  along > 0 and across.abs() <= along
}

// Tells a slow drag from a swing. A boat that swings keeps her distance from the anchor, or crosses
// over it on a slack chain. One that drags starts with her chain stretched out, and still goes
// further and further downwind.
import ./geo { Distance, Metres, Point }
import ./median { median }
import ./nmea { Knots, Wind }

// The recent past is cut into this many equal legs, and the boat has to lose ground in every one.
const leg_count = 5

// Short legs catch a quick drag early, and long ones lift a slow drag out of the noise.
const leg_lengths = [1m, 2m, 4m, 8m]
const memory = 8m * leg_count
const sample_interval = 2s

// In less wind than this, a boat wanders about on a slack chain.
const min_knots: Knots = 8

// Movement counts as downwind if it's within this many degrees of it.
const max_angle = 45.0

// How much ground has to be lost in all.
pub type Creep = Metres where 1 <= it <= 11_000, "must be from 1 to 11,000 metres"

type Sample { at: Duration, point: Point, range: Distance, wind: Wind }

// One receiver's recent fixes. They aren't mixed with the other's, whose antenna is somewhere else.
pub type Drift { samples: List<Sample> = [] }

pub fn Drift.new() -> Drift { Drift {} }

pub fn Drift.add(edit self, point: Point, wind: Wind, now: Duration) {
  if @samples.last() is some(last) and now - last.at < sample_interval { return }
  @samples.retain(sample => now - sample.at < memory)
  @samples.push(Sample { at: now, point, range: point.range(), wind })
}

// `reach` is how far from the anchor a bar-taut chain would hold the boat.
pub fn Drift.is_dragging(self, reach: Metres, creep: Creep, now: Duration) -> Bool {
  leg_lengths.any(length => @legs(length, now) is some(legs) and is_drag(legs, reach, creep))
}

// Where the boat lay for a time. Medians take out her yawing, the gusts and any wild fix.
pub data Leg { point: Point, range: Distance, knots: Knots, downwind: F64 }

// Oldest first. Returns none if any of the legs has too few samples.
fn Drift.legs(self, length: Duration, now: Duration) -> [Leg; leg_count]? {
  var legs =
    [Leg { point: Point { east: 0, north: 0 }, range: 0, knots: 0, downwind: 0.0 }; leg_count]
  for index in 0..leg_count {
    end = now - length * (leg_count - 1 - index)
    legs[index] = try summarize(@samples.filter(sample => end - length < sample.at <= end))
  }

  legs
}

fn summarize(samples: [Sample]) -> Leg? {
  // Directions are averaged as vectors, since 359° and 1° are close together.
  var east = 0.0, north = 0.0
  for sample in samples {
    east -= sample.wind.from.to_radians().sin()
    north -= sample.wind.from.to_radians().cos()
  }

  Leg {
    point: Point {
      east: try median(samples.map(sample => sample.point.east)),
      north: try median(samples.map(sample => sample.point.north)),
    },
    range: try median(samples.map(sample => sample.range)),
    knots: try median(samples.map(sample => sample.wind.knots)),
    downwind: east.atan2(north),
  }
}

fn is_drag(legs: [Leg; leg_count], reach: Metres, creep: Creep) -> Bool {
  // A boat that holds her distance from one leg to the next is never said to be dragging,
  // however far round she swings.
  claim if result {
    every i in 1..leg_count { legs[i - 1].range < legs[i].range }
  }

  claim if result {
    legs[leg_count - 1].range.units - legs[0].range.units >= creep.units
  }

  first = legs[0]
  last = legs[leg_count - 1]
  is_steady = every i in 1..leg_count { (legs[i].range - legs[i - 1].range) * 10 >= creep }
  is_stretched = first.range >= reach - reach.div(4, :down)

  // A rising wind lifts the chain off the bottom, which lets the boat back as far as its reach.
  is_lifting_chain = last.knots * 4 > first.knots * 5 and last.range <= reach

  is_steady
    and last.range - first.range >= creep
    and is_stretched
    and not is_lifting_chain
    and legs.all(leg => leg.knots >= min_knots)
    and is_downwind(first.point, last)
}

fn is_downwind(start: Point, end: Leg) -> Bool {
  east = F64((end.point.east - start.east).units)
  north = F64((end.point.north - start.north).units)
  (east.atan2(north) - end.downwind).cos() >= max_angle.to_radians().cos()
}

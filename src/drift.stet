// Tells a slow drag from a swing. A boat that swings keeps her distance from the anchor, or crosses
// over it on a slack chain. One that drags starts with her chain stretched out, and still goes
// further and further downwind.
part drift_terms, proofs/drift

import ./downwind { Direction, direction_of, goes_along, is_downwind, mean_direction }
import ./geo { Distance, Metres, Point, Position }
import ./median { median }
import ./nmea { Knots, Wind }
import ./stay { Stay, Visit, gives_one_position, moves_after }

// The recent past is cut into this many equal legs, and the boat has to lose ground in every one.
const leg_count = 5

// Short legs catch a quick drag early, and long ones lift a slow drag out of the noise.
const leg_lengths = [1m, 2m, 4m, 8m]
const memory = 8m * leg_count
const sample_interval = 2s

// In less wind than this, a boat wanders about on a slack chain.
const min_knots: Knots = 8

// How much ground has to be lost in all.
pub type Creep = Metres where 1 <= it <= 11_000, "must be from 1 to 11,000 metres"

type Sample { at: Duration, point: Point, range: Distance, wind: Wind? }

// One receiver's recent credible fixes. They aren't mixed with the other's, whose antenna is
// somewhere else. Samples are rounded and leave fixes out, so `stay` tells whether it has moved.
// That isn't the Receiver's own Stay, which lasts all night. Like the samples, it has no fix from
// before she settled on this anchor and chain.
pub type Drift { samples: List<Sample> = [], stay: Stay = Stay.new() }
  claim is_in_order(@samples)

pub fn Drift.new() -> Drift { Drift {} }

// `point` is where `position` is on the chart.
pub fn Drift.add(edit self, position: Position, point: Point, wind: Wind?, now: Duration) {
  claim @follows(old self, position, point, wind, now)

  @stay.add(position, now)
  if @samples.last() is some(last) and now - last.at < sample_interval { return }
  @samples.retain(sample => now - sample.at < memory)
  @samples.push(Sample { at: now, point, range: point.range(), wind })
}

// Whether this receiver shows a drag that the other doesn't deny over the same time. `reach` is how
// far from the anchor a bar-taut chain would hold the boat.
pub fn Drift.is_dragging(self, other: Drift, reach: Metres, creep: Creep, now: Duration) -> Bool {
  // However one receiver wanders, it's no drag while either shows the boat holding.
  claim if show_holding(self, other, creep, now) or show_holding(other, self, creep, now) {
    not result
  }

  // One wild fix is no drag, even from a receiver that's alone.
  claim if @lies_still(creep) { not result }

  // Nor is anything short of the rule, such as wandering about on a slack chain.
  claim if result { @has_drag(reach, creep, now) and not @lies_slack(reach, now) }

  // A plain, steady drag is found.
  claim if show_plain_drag(self, other, reach, creep, now) { result }

  // A receiver that's dead, or gives one position, hides nothing.
  claim if @shows_drag_alone(other, reach, creep, now) { result }

  leg_lengths.any(length => {
    @shows_drag(length, reach, creep, now) and not other.denies_drag(length, creep, now)
  })
}

fn Drift.shows_drag(self, length: Duration, reach: Metres, creep: Creep, now: Duration) -> Bool {
  claim if result { @fills_legs(length, now) }
  claim if result {
    loses_ground(@windy_samples(0, length, now), @windy_samples(4, length, now), creep)
  }

  claim if @lies_still(creep) and [1m, 2m, 4m, 8m].has(length) { not result } by {
    one_wild_sample_loses_no_ground(self, length, creep, now)
  }

  claim if @drags_plainly(length, reach, creep, now) { result } by {
    all_legs_are_windy(self, length, reach, creep, now)
    if @legs(length, now) is some(legs) {
      a_plain_drag_is_a_drag(self, legs, length, reach, creep, now)
    }
  }

  @legs(length, now) is some(legs) and is_drag(legs, reach, creep)
}

// A receiver has no say if any leg has too few samples, or if it gave one position for all of the
// last. That doesn't wait for it to count as frozen, which --frozen-after may put off for far
// longer than a drag takes. Nor does it take all five legs, or one that stuck partway would go on
// denying a drag for up to 40 minutes.
fn Drift.denies_drag(self, length: Duration, creep: Creep, now: Duration) -> Bool {
  spec agrees = loses_ground(@leg_samples(0, length, now), @leg_samples(4, length, now), creep)
  claim if @has_moved(now - length) and @fills_legs(length, now) { result == not agrees }
  claim if result { @fills_legs(length, now) and not agrees }
  claim if @has_failed(now - length) or @goes_out_steadily(length, creep, now) { not result }

  if not @stay.has_moved_since(now - length) { return false }

  var ranges: [Distance; leg_count] = [0; leg_count]
  for index in 0..leg_count {
    invariant every i in 0..index { is_median(ranges[i], @leg_samples(i, length, now)) }

    samples = @samples.filter(sample => sample.is_in_leg(index, length, now))
    ranges[index] = median_range(samples) else return false
  }

  prove every sample in @leg_samples(0, length, now) {
    if is_median(sample.range, @leg_samples(0, length, now)) { sample.range == ranges[0] }
  } by {
    has_one_median(@leg_samples(0, length, now), sample.range, ranges[0])
  }

  prove every sample in @leg_samples(4, length, now) {
    if is_median(sample.range, @leg_samples(4, length, now)) { sample.range == ranges[4] }
  } by {
    has_one_median(@leg_samples(4, length, now), sample.range, ranges[4])
  }

  prove if @goes_out_steadily(length, creep, now) {
    ranges[4].units - ranges[0].units >= creep.units
  } by {
    medians_gain(self, 0, 4, ranges[0], ranges[4], creep.units * 10, length, now)
  }

  ranges[leg_count - 1] - ranges[0] < creep
}

fn median_range(samples: [Sample]) -> Distance? {
  claim (result is none) == (samples.size < 3)
  claim if result is some(range) { is_median(range, samples) }

  median(samples.map(sample => sample.range))
}

fn Sample.is_in_leg(self, index: Size, length: Duration, now: Duration) -> Bool {
  // The five legs are equal, and cover the time up to now without a gap or an overlap.
  spec age = now.micros() - @at.micros()
  claim if index < 5 and 0s < length <= 8m and now >= 0s {
    result == (length.micros() * (4 - index) <= age < length.micros() * (5 - index))
  }

  end = now - length * (leg_count - 1 - index)
  end - length < @at <= end
}

// Where the boat lay for a time. Medians take out her yawing, the gusts and any wild fix.
pub data Leg { point: Point, range: Distance, knots: Knots, downwind: Direction }

const blank_leg = Leg {
  point: Point { east: 0, north: 0 },
  range: 0,
  knots: 0,
  downwind: Direction { east: 0, north: 0 },
}

// Oldest first. Returns none if any of the legs has too few samples with a known wind.
fn Drift.legs(self, length: Duration, now: Duration) -> [Leg; leg_count]? {
  claim if result is not none { @fills_legs(length, now) }
  claim if result is some(found) {
    every i in 0..leg_count { found[i].sums_up(@windy_samples(i, length, now)) }
  }

  claim if result is none {
    any i in 0..leg_count { @windy_samples(i, length, now).size < 3 }
  }

  var legs = [blank_leg; leg_count]
  for index in 0..leg_count {
    samples =
      @samples.filter(sample => sample.is_in_leg(index, length, now) and sample.wind is not none)
    prove samples.size <= @leg_samples(index, length, now).size
    legs[index] = try summarize(samples)
  }

  legs
}

fn summarize(samples: [Sample]) -> Leg? {
  claim if samples.size >= 3 and samples.all(sample => sample.wind is not none) {
    result is not none
  }

  claim if result is some(leg) { leg.sums_up(samples) }

  winds = samples.filter_map(sample => sample.wind)
  prove every wind in winds { samples.any(sample => sample.knots() == wind.knots) }
  Leg {
    point: Point {
      east: try median(samples.map(sample => sample.point.east)),
      north: try median(samples.map(sample => sample.point.north)),
    },
    range: try median_range(samples),
    knots: try median(winds.map(wind => wind.knots)),
    downwind: mean_direction(winds),
  }
}

fn is_drag(legs: [Leg; leg_count], reach: Metres, creep: Creep) -> Bool {
  claim result == meets_the_rule(legs, reach, creep)

  // A boat that holds her distance from one leg to the next is never said to be dragging,
  // however far round she swings.
  claim if result {
    every i in 1..leg_count { legs[i - 1].range < legs[i].range }
  }

  claim if result {
    legs[leg_count - 1].range.units - legs[0].range.units >= creep.units
  }

  first = legs[0]
  last = legs[leg_count - 1]
  is_steady = every i in 1..leg_count { (legs[i].range - legs[i - 1].range) * 10 >= creep }
  is_stretched = first.range >= reach - reach.div(4, :down)

  // A rising wind lifts the chain off the bottom, which lets the boat back as far as its reach.
  is_lifting_chain = last.knots * 4 > first.knots * 5 and last.range <= reach

  is_steady
    and last.range - first.range >= creep
    and is_stretched
    and not is_lifting_chain
    and legs.all(leg => leg.knots >= min_knots)
    and is_downwind(first.point, last.point, last.downwind)
    and is_going_away(first.point, last.point, creep)
}

// The anchor is never quite where the crew said, so her distance from that spot can grow as she
// swings. But a swing takes her round the anchor, and hardly any further along her first bearing.
fn is_going_away(from: Point, to: Point, creep: Creep) -> Bool {
  claim result == goes_away(from, to, creep)

  along =
    (to.east - from.east).units * from.east.units + (to.north - from.north).units * from.north.units
  along * 2 >= creep.units * from.range().units
}

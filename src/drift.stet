// Tells a slow drag from a swing. A boat that swings keeps her distance from the anchor, or crosses
// over it on a slack chain. One that drags starts with her chain stretched out, and still goes
// further and further downwind.
import ./geo { Distance, Metres, Point, Position }
import ./median { median }
import ./nmea { Knots, Wind }

// The recent past is cut into this many equal legs, and the boat has to lose ground in every one.
const leg_count = 5

// Short legs catch a quick drag early, and long ones lift a slow drag out of the noise.
const leg_lengths = [1m, 2m, 4m, 8m]
const memory = 8m * leg_count
const sample_interval = 2s

// In less wind than this, a boat wanders about on a slack chain.
const min_knots: Knots = 8

// Movement counts as downwind if it's within this many degrees of it.
const max_angle = 45.0

// How much ground has to be lost in all.
pub type Creep = Metres where 1 <= it <= 11_000, "must be from 1 to 11,000 metres"

type Sample { at: Duration, point: Point, range: Distance, wind: Wind? }
type Visit { position: Position, at: Duration }

// One receiver's recent credible fixes. They aren't mixed with the other's, whose antenna is
// somewhere else. `elsewhere_at` is when it last gave a position other than its `latest`. Samples
// can't tell that, since they're rounded and leave fixes out. `history` has every credible fix so
// far, and is only there for the claims.
pub type Drift {
  samples: List<Sample> = [],
  latest: Visit? = none,
  elsewhere_at: Duration? = none,
  history: ProofOnly<List<Visit>> = proof_only([]),
}
  claim is_in_order(@samples)
  claim identical(@latest, @history.last())
  claim @elsewhere_at == last_move(@history)

spec fn is_in_order(samples: [Sample]) -> Bool {
  every j in 0..samples.size {
    every i in 0..j { samples[i].at < samples[j].at }
  }
}

// The time of the last fix that was followed by one in a different position.
spec fn last_move(history: [Visit]) -> Duration? {
  claim if result is some(at) {
    any i in 1..history.size { moves_to(history, i) and history[i - 1].at == at }
  }

  claim every i in 1..history.size {
    if moves_to(history, i) {
      result is some(at) and any j in i..history.size { history[j - 1].at == at }
    }
  }

  last = history.size - 1
  if last < 1 { return none }
  if moves_to(history, last) { history[last - 1].at } else { last_move(history[..last]) }
}

spec fn moves_to(history: [Visit], index: Int) -> Bool {
  0 < index < history.size and history[index - 1].position != history[index].position
}

pub fn Drift.new() -> Drift { Drift {} }

// `point` is where `position` is on the chart.
pub fn Drift.add(edit self, position: Position, point: Point, wind: Wind?, now: Duration) {
  claim @follows(old self, position, point, wind, now)

  @history = proof_only(@history + [Visit { position, at: now }])
  if @latest is some(before) and before.position != position { @elsewhere_at = before.at }
  @latest = Visit { position, at: now }

  if @samples.last() is some(last) and now - last.at < sample_interval { return }
  @samples.retain(sample => now - sample.at < memory)
  @samples.push(Sample { at: now, point, range: point.range(), wind })
}

// This is `before` with one more fix. That's kept as a sample if it's 2 s after the last, and no
// sample is dropped until it's 40 minutes old.
pub spec fn Drift.follows(
  self,
  before: Drift,
  position: Position,
  point: Point,
  wind: Wind?,
  now: Duration,
) -> Bool {
  is_too_soon = before.samples.last() is some(last) and now - last.at < 2s
  kept = before.samples.filter(sample => now - sample.at < 40m)
  identical(@history, before.history + [Visit { position, at: now }])
    and identical(
      @samples,
      if is_too_soon {
        before.samples
      } else {
        kept + [Sample { at: now, point, range: point.range(), wind }]
      },
    )
}

// Whether this receiver shows a drag that the other doesn't deny over the same time. `reach` is how
// far from the anchor a bar-taut chain would hold the boat.
pub fn Drift.is_dragging(self, other: Drift, reach: Metres, creep: Creep, now: Duration) -> Bool {
  // However one receiver wanders, it's no drag while either shows the boat holding.
  claim if show_holding(self, other, creep, now) or show_holding(other, self, creep, now) {
    not result
  }

  // One wild fix is no drag, even from a receiver that's alone.
  claim if @lies_still(creep) { not result }

  // A dead or frozen receiver hides nothing.
  claim if @shows_drag_alone(other, reach, creep, now) { result }

  leg_lengths.any(length => {
    @shows_drag(length, reach, creep, now) and not other.denies_drag(length, creep, now)
  })
}

// Over each time that's judged, one of the two receivers holds, or neither has enough samples.
pub spec fn show_holding(one: Drift, other: Drift, creep: Creep, now: Duration) -> Bool {
  every length in [1m, 2m, 4m, 8m] {
    one.holds(length, creep, now)
      or other.holds(length, creep, now)
      or (not one.fills_legs(length, now) and not other.fills_legs(length, now))
  }
}

// The receiver has a say, and its median distance grew by less than `creep`, whether or not the
// samples with no known wind are counted. Any number of them may stray, short of half.
spec fn Drift.holds(self, length: Duration, creep: Creep, now: Duration) -> Bool {
  @has_moved(now - length)
    and @fills_legs(length, now)
    and not loses_ground(@leg(0, length, now), @leg(4, length, now), creep)
    and not loses_ground(@windy_leg(0, length, now), @windy_leg(4, length, now), creep)
}

spec fn Drift.leg(self, index: Size, length: Duration, now: Duration) -> [Sample] {
  @samples.filter(sample => sample.is_in_leg(index, length, now))
}

spec fn Drift.windy_leg(self, index: Size, length: Duration, now: Duration) -> [Sample] {
  @samples.filter(sample => sample.is_in_leg(index, length, now) and sample.wind is not none)
}

spec fn Drift.fills_legs(self, length: Duration, now: Duration) -> Bool {
  every index in 0..5 { @leg(index, length, now).size >= 3 }
}

spec fn loses_ground(first: [Sample], last: [Sample], creep: Creep) -> Bool {
  any from in first {
    any to in last {
      is_median(from.range, first)
        and is_median(to.range, last)
        and to.range.units - from.range.units >= creep.units
    }
  }
}

spec fn is_median(range: Distance, samples: [Sample]) -> Bool {
  samples.size >= 3
    and samples.any(sample => sample.range == range)
    and samples.count(sample => sample.range <= range) * 2 >= samples.size
    and samples.count(sample => sample.range >= range) * 2 > samples.size
}

proof fn has_one_median(samples: [Sample], one: Distance, other: Distance) {
  claim if is_median(one, samples) and is_median(other, samples) { one == other }

  counts_overlap(samples, sample => sample.range <= one, sample => sample.range >= other)
  counts_overlap(samples, sample => sample.range <= other, sample => sample.range >= one)
}

// Apart from one wild sample, which may be anywhere, none is as much as `creep` further out than an
// earlier one.
pub spec fn Drift.lies_still(self, creep: Creep) -> Bool {
  @samples.is_empty() or any wild in @samples { @lies_still_except(wild.at, creep) }
}

spec fn Drift.lies_still_except(self, wild: Duration, creep: Creep) -> Bool {
  every a in @samples {
    every b in @samples {
      a.at == wild or b.at == wild or a.at >= b.at or b.range.units - a.range.units < creep.units
    }
  }
}

// Some sample but the wild one is on each side of a median.
proof fn outvotes_one(samples: [Sample], range: Distance, wild: Duration) {
  require is_median(range, samples), is_in_order(samples)

  claim any sample in samples { sample.at != wild and sample.range <= range }
  claim any sample in samples { sample.at != wild and sample.range >= range }

  has_one_at(samples, wild)
  counts_overlap(samples, sample => sample.at != wild, sample => sample.range <= range)
  counts_overlap(samples, sample => sample.at != wild, sample => sample.range >= range)
}

proof fn has_one_at(samples: [Sample], time: Duration) {
  require is_in_order(samples)

  claim samples.count(sample => sample.at != time) >= samples.size - 1

  if samples.last() is some(last) { has_one_at(samples[..samples.size - 1], time) }
}

proof fn one_wild_sample_loses_no_ground(
  drift: Drift,
  length: Duration,
  creep: Creep,
  now: Duration,
) {
  require drift.lies_still(creep), [1m, 2m, 4m, 8m].has(length)

  claim not loses_ground(drift.leg(0, length, now), drift.leg(4, length, now), creep)
  claim not loses_ground(drift.windy_leg(0, length, now), drift.windy_leg(4, length, now), creep)

  if drift.samples.first_where(wild => drift.lies_still_except(wild.at, creep)) is some(wild) {
    outvoted_in_both(drift.leg(0, length, now), drift.leg(4, length, now), wild.at, creep)
    outvoted_in_both(
      drift.windy_leg(0, length, now),
      drift.windy_leg(4, length, now),
      wild.at,
      creep,
    )
  }
}

proof fn outvoted_in_both(first: [Sample], last: [Sample], wild: Duration, creep: Creep) {
  require is_in_order(first), is_in_order(last)
  require every a in first {
    every b in last {
      a.at == wild or b.at == wild or b.range.units - a.range.units < creep.units
    }
  }

  claim not loses_ground(first, last, creep)

  prove every from in first {
    every to in last {
      if is_median(from.range, first) and is_median(to.range, last) {
        to.range.units - from.range.units < creep.units
      }
    }
  } by {
    outvotes_one(first, from.range, wild)
    outvotes_one(last, to.range, wild)
  }
}

// That's one way to hold, for a receiver that has a say.
pub proof fn a_still_receiver_holds(drift: Drift, length: Duration, creep: Creep, now: Duration) {
  require drift.lies_still(creep), [1m, 2m, 4m, 8m].has(length)
  require drift.has_moved(now - 1m), drift.fills_legs(length, now)

  claim drift.holds(length, creep, now)

  one_wild_sample_loses_no_ground(drift, length, creep, now)
}

// This receiver shows a drag, and the other was dead or frozen for the last leg of it.
pub spec fn Drift.shows_drag_alone(
  self,
  other: Drift,
  reach: Metres,
  creep: Creep,
  now: Duration,
) -> Bool {
  leg_lengths.any(
    length => @shows_drag(length, reach, creep, now) and other.has_failed(now - length)
  )
}

spec fn Drift.has_failed(self, since: Duration) -> Bool {
  @samples.all(sample => sample.at <= since) or @is_frozen(since)
}

// Each fix after `since` was followed by one in exactly the same position.
spec fn Drift.is_frozen(self, since: Duration) -> Bool {
  every i in 1..@history.size { @history[i - 1].at <= since or not moves_to(@history, i) }
}

// The latest fixes, which all came after `since`, have two positions among them.
spec fn Drift.has_moved(self, since: Duration) -> Bool {
  any i in 1..@history.size {
    moves_to(@history, i) and every j in i..@history.size { @history[j - 1].at > since }
  }
}

fn Drift.shows_drag(self, length: Duration, reach: Metres, creep: Creep, now: Duration) -> Bool {
  claim if result { @fills_legs(length, now) }
  claim if result {
    loses_ground(@windy_leg(0, length, now), @windy_leg(4, length, now), creep)
  }

  claim if @lies_still(creep) and [1m, 2m, 4m, 8m].has(length) { not result } by {
    one_wild_sample_loses_no_ground(self, length, creep, now)
  }

  @legs(length, now) is some(legs) and is_drag(legs, reach, creep)
}

// A receiver has no say if any leg has too few samples, or if it's frozen. The last leg is enough
// to tell that by, or one that froze partway would go on denying a drag for up to 40 minutes.
fn Drift.denies_drag(self, length: Duration, creep: Creep, now: Duration) -> Bool {
  spec agrees = loses_ground(@leg(0, length, now), @leg(4, length, now), creep)
  claim if @has_moved(now - length) and @fills_legs(length, now) { result == not agrees }
  claim if result { @fills_legs(length, now) and not agrees }
  claim if @has_failed(now - length) { not result }

  if not @has_moved_since(now - length) { return false }

  var ranges: [Distance; leg_count] = [0; leg_count]
  for index in 0..leg_count {
    invariant every i in 0..index { is_median(ranges[i], @leg(i, length, now)) }

    samples = @samples.filter(sample => sample.is_in_leg(index, length, now))
    ranges[index] = median_range(samples) else return false
  }

  prove every sample in @leg(0, length, now) {
    if is_median(sample.range, @leg(0, length, now)) { sample.range == ranges[0] }
  } by {
    has_one_median(@leg(0, length, now), sample.range, ranges[0])
  }

  prove every sample in @leg(4, length, now) {
    if is_median(sample.range, @leg(4, length, now)) { sample.range == ranges[4] }
  } by {
    has_one_median(@leg(4, length, now), sample.range, ranges[4])
  }

  ranges[leg_count - 1] - ranges[0] < creep
}

fn median_range(samples: [Sample]) -> Distance? {
  claim (result is none) == (samples.size < 3)
  claim if result is some(range) { is_median(range, samples) }

  median(samples.map(sample => sample.range))
}

fn Drift.has_moved_since(self, start: Duration) -> Bool {
  claim if @has_moved(start) { result }
  claim if @is_frozen(start) { not result }

  @elsewhere_at is some(at) and at > start
}

fn Sample.is_in_leg(self, index: Size, length: Duration, now: Duration) -> Bool {
  // The five legs are equal, and cover the time up to now without a gap or an overlap.
  spec age = now.micros() - @at.micros()
  claim if index < 5 and 0s < length <= 8m and now >= 0s {
    result == (length.micros() * (4 - index) <= age < length.micros() * (5 - index))
  }

  end = now - length * (leg_count - 1 - index)
  end - length < @at <= end
}

// Where the boat lay for a time. Medians take out her yawing, the gusts and any wild fix.
pub data Leg { point: Point, range: Distance, knots: Knots, downwind: F64 }

// Oldest first. Returns none if any of the legs has too few samples with a known wind.
fn Drift.legs(self, length: Duration, now: Duration) -> [Leg; leg_count]? {
  claim if result is not none { @fills_legs(length, now) }
  claim if result is some(found) {
    every i in 0..leg_count { is_median(found[i].range, @windy_leg(i, length, now)) }
  }

  var legs =
    [Leg { point: Point { east: 0, north: 0 }, range: 0, knots: 0, downwind: 0.0 }; leg_count]
  for index in 0..leg_count {
    invariant every i in 0..index { @leg(i, length, now).size >= 3 }
    invariant every i in 0..index { is_median(legs[i].range, @windy_leg(i, length, now)) }

    samples =
      @samples.filter(sample => sample.is_in_leg(index, length, now) and sample.wind is not none)
    prove samples.size <= @leg(index, length, now).size
    legs[index] = try summarize(samples)
  }

  legs
}

fn summarize(samples: [Sample]) -> Leg? {
  claim if result is some(leg) { is_median(leg.range, samples) }

  winds = samples.filter_map(sample => sample.wind)

  // Directions are averaged as vectors, since 359° and 1° are close together.
  var east = 0.0, north = 0.0
  for wind in winds {
    east -= wind.from.to_radians().sin()
    north -= wind.from.to_radians().cos()
  }

  Leg {
    point: Point {
      east: try median(samples.map(sample => sample.point.east)),
      north: try median(samples.map(sample => sample.point.north)),
    },
    range: try median_range(samples),
    knots: try median(winds.map(wind => wind.knots)),
    downwind: east.atan2(north),
  }
}

fn is_drag(legs: [Leg; leg_count], reach: Metres, creep: Creep) -> Bool {
  // A boat that holds her distance from one leg to the next is never said to be dragging,
  // however far round she swings.
  claim if result {
    every i in 1..leg_count { legs[i - 1].range < legs[i].range }
  }

  claim if result {
    legs[leg_count - 1].range.units - legs[0].range.units >= creep.units
  }

  first = legs[0]
  last = legs[leg_count - 1]
  is_steady = every i in 1..leg_count { (legs[i].range - legs[i - 1].range) * 10 >= creep }
  is_stretched = first.range >= reach - reach.div(4, :down)

  // A rising wind lifts the chain off the bottom, which lets the boat back as far as its reach.
  is_lifting_chain = last.knots * 4 > first.knots * 5 and last.range <= reach

  is_steady
    and last.range - first.range >= creep
    and is_stretched
    and not is_lifting_chain
    and legs.all(leg => leg.knots >= min_knots)
    and is_downwind(first.point, last)
}

fn is_downwind(start: Point, end: Leg) -> Bool {
  east = F64((end.point.east - start.east).units)
  north = F64((end.point.north - start.north).units)
  (east.atan2(north) - end.downwind).cos() >= max_angle.to_radians().cos()
}

// The terms that the claims about a drag use. They spell out their own numbers, so that a slip in
// the code's constants can't change them too.
part of drift

spec fn is_in_order(samples: [Sample]) -> Bool {
  every j in 0..samples.size {
    every i in 0..j { samples[i].at < samples[j].at }
  }
}

// This is `before` with one more fix. That's kept as a sample if it's 2 s after the last, and no
// sample is dropped until it's 40 minutes old.
pub spec fn Drift.follows(
  self,
  before: Drift,
  position: Position,
  point: Point,
  wind: Wind?,
  now: Duration,
) -> Bool {
  is_too_soon = before.samples.last() is some(last) and now - last.at < 2s
  kept = before.samples.filter(sample => now - sample.at < 40m)
  identical(@stay.history, before.stay.history + [Visit { position, at: now }])
    and identical(
      @samples,
      if is_too_soon {
        before.samples
      } else {
        kept + [Sample { at: now, point, range: point.range(), wind }]
      },
    )
}

pub spec fn Drift.is_blank(self) -> Bool { @samples.is_empty() }

// Every sample came at least `wait` after `start`.
pub spec fn Drift.begins_after(self, start: Duration, wait: Duration) -> Bool {
  every sample in @samples { sample.at - start >= wait }
}

// Over each time that's judged, one of the two receivers holds, or neither has enough samples.
pub spec fn show_holding(one: Drift, other: Drift, creep: Creep, now: Duration) -> Bool {
  every length in [1m, 2m, 4m, 8m] {
    one.holds(length, creep, now)
      or other.holds(length, creep, now)
      or (not one.fills_legs(length, now) and not other.fills_legs(length, now))
  }
}

// The receiver has a say, and its median distance grew by less than `creep`, whether or not the
// samples with no known wind are counted. Any number of them may stray, short of half.
spec fn Drift.holds(self, length: Duration, creep: Creep, now: Duration) -> Bool {
  @has_moved(now - length)
    and @fills_legs(length, now)
    and not loses_ground(@leg_samples(0, length, now), @leg_samples(4, length, now), creep)
    and not loses_ground(@windy_samples(0, length, now), @windy_samples(4, length, now), creep)
}

spec fn Drift.leg_samples(self, index: Size, length: Duration, now: Duration) -> [Sample] {
  @samples.filter(sample => sample.is_in_leg(index, length, now))
}

spec fn Drift.windy_samples(self, index: Size, length: Duration, now: Duration) -> [Sample] {
  @samples.filter(sample => sample.is_in_leg(index, length, now) and sample.wind is not none)
}

spec fn Drift.fills_legs(self, length: Duration, now: Duration) -> Bool {
  every index in 0..5 { @leg_samples(index, length, now).size >= 3 }
}

spec fn loses_ground(first: [Sample], last: [Sample], creep: Creep) -> Bool {
  any from in first {
    any to in last {
      is_median(from.range, first)
        and is_median(to.range, last)
        and to.range.units - from.range.units >= creep.units
    }
  }
}

spec fn is_median(range: Distance, samples: [Sample]) -> Bool {
  samples.size >= 3
    and samples.any(sample => sample.range == range)
    and samples.count(sample => sample.range <= range) * 2 >= samples.size
    and samples.count(sample => sample.range >= range) * 2 > samples.size
}

// Apart from one wild sample, which may be anywhere, none is as much as `creep` further out than an
// earlier one.
pub spec fn Drift.lies_still(self, creep: Creep) -> Bool {
  @samples.is_empty() or any wild in @samples { @lies_still_except(wild.at, creep) }
}

spec fn Drift.lies_still_except(self, wild: Duration, creep: Creep) -> Bool {
  every a in @samples {
    every b in @samples {
      a.at == wild or b.at == wild or a.at >= b.at or b.range.units - a.range.units < creep.units
    }
  }
}

// This receiver shows a drag, and the other was dead or gave one position for the last leg of it.
pub spec fn Drift.shows_drag_alone(
  self,
  other: Drift,
  reach: Metres,
  creep: Creep,
  now: Duration,
) -> Bool {
  leg_lengths.any(
    length => @shows_drag(length, reach, creep, now) and other.has_failed(now - length)
  )
}

spec fn Drift.has_failed(self, since: Duration) -> Bool {
  @samples.all(sample => sample.at <= since) or gives_one_position(@stay.history, since)
}

spec fn Drift.has_moved(self, since: Duration) -> Bool { moves_after(@stay.history, since) }

// One receiver shows a plain drag, and the other shows her going out too, or has no say.
pub spec fn show_plain_drag(
  one: Drift,
  other: Drift,
  reach: Metres,
  creep: Creep,
  now: Duration,
) -> Bool {
  any length in [1m, 2m, 4m, 8m] {
    one.drags_plainly(length, reach, creep, now)
      and (other.goes_out_steadily(length, creep, now)
        or loses_ground(other.leg_samples(0, length, now), other.leg_samples(4, length, now), creep)
        or other.has_failed(now - length)
        or not other.fills_legs(length, now))
  }
}

// She starts three quarters of the way out, and goes steadily out and downwind in 8 knots or more.
// The wind doesn't rise by over a quarter, or else she ends beyond the chain's reach.
spec fn Drift.drags_plainly(
  self,
  length: Duration,
  reach: Metres,
  creep: Creep,
  now: Duration,
) -> Bool {
  first = @leg_samples(0, length, now)
  last = @leg_samples(4, length, now)
  is_windy = every index in 0..5 {
    @leg_samples(index, length, now).all(sample => sample.knots() >= 8)
  }

  is_wind_steady = every a in first {
    every b in last { b.knots().units * 4 <= a.knots().units * 5 }
  }

  is_windy
    and first.all(sample => sample.range.units * 4 >= reach.units * 3)
    and @goes_out_steadily(length, creep, now)
    and goes_downwind(first, last, creep)
    and (is_wind_steady or last.all(sample => sample.range > reach))
}

spec fn Sample.knots(self) -> Knots {
  if @wind is some(wind) { wind.knots } else { 0 }
}

// From one leg to the next, half a leg's time always takes her a tenth of `creep` further out. From
// the first to the last, three and a half take her all of it. So any even speed will do that covers
// `creep` in seven tenths of the time.
spec fn Drift.goes_out_steadily(self, length: Duration, creep: Creep, now: Duration) -> Bool {
  is_even = every index in 0..5 {
    is_spread(@leg_samples(index, length, now), index, length, now)
  }

  is_steady = every index in 1..5 {
    gains(
      @leg_samples(index - 1, length, now),
      @leg_samples(index, length, now),
      length.micros(),
      creep.units,
    )
  }

  is_even
    and is_steady
    and gains(
      @leg_samples(0, length, now),
      @leg_samples(4, length, now),
      length.micros() * 7,
      creep.units * 10,
    )
}

// Any two samples that are `half_micros` apart in time are `centimetres` apart in range.
spec fn gains(earlier: [Sample], later: [Sample], half_micros: Int, centimetres: Int) -> Bool {
  every a in earlier {
    every b in later {
      if (b.at.micros() - a.at.micros()) * 2 >= half_micros {
        (b.range.units - a.range.units) * 10 >= centimetres
      }
    }
  }
}

// A leg has three samples, with under half of them in its first quarter, and under half in its
// last.
spec fn is_spread(leg: [Sample], index: Int, length: Duration, now: Duration) -> Bool {
  leg.size >= 3
    and leg.count(sample => sample.is_after(index * 4 + 1, length, now)) * 2 > leg.size
    and leg.count(sample => not sample.is_after(index * 4 + 3, length, now)) * 2 > leg.size
}

// `quarters` of a leg are counted from the start of the first.
spec fn Sample.is_after(self, quarters: Int, length: Duration, now: Duration) -> Bool {
  (now.micros() - @at.micros()) * 4 < length.micros() * (20 - quarters)
}

// Every move from the box around `first` to the box around `last` is away from the anchor, and is
// downwind in each of the winds at the end.
spec fn goes_downwind(first: [Sample], last: [Sample], creep: Creep) -> Bool {
  every from in grid(first) {
    every to in grid(last) {
      goes_away(from, to, creep) and is_always_downwind(from, to, last)
    }
  }
}

// Along the line from the anchor through `from`, `to` is at least half of `creep` further out.
spec fn goes_away(from: Point, to: Point, creep: Creep) -> Bool {
  east = to.east.units - from.east.units
  north = to.north.units - from.north.units
  (east * from.east.units + north * from.north.units) * 2 >= creep.units * from.range().units
}

// The points that are as far east as one of the samples, and as far north as one.
spec fn grid(samples: [Sample]) -> [Point] {
  claim every a in samples {
    every b in samples {
      result.has(Point { east: a.point.east, north: b.point.north })
    }
  }

  samples.flat_map(a => samples.map(b => Point { east: a.point.east, north: b.point.north }))
}

spec fn is_always_downwind(from: Point, to: Point, samples: [Sample]) -> Bool {
  samples.all(sample => sample.wind is some(wind) and goes_along(from, to, direction_of(wind)))
}

// Everything in a leg's summary comes from its samples.
spec fn Leg.sums_up(self, samples: [Sample]) -> Bool {
  is_median(@range, samples)
    and grid(samples).has(@point)
    and samples.any(sample => sample.knots() == @knots)
    and every from: Point {
      if is_always_downwind(from, @point, samples) { goes_along(from, @point, @downwind) }
    }
}

// This is a drag as NOTES.md defines it.
spec fn meets_the_rule(legs: [Leg; 5], reach: Metres, creep: Creep) -> Bool {
  [first, _, _, _, last] = legs
  is_steady = every i in 1..5 {
    (legs[i].range.units - legs[i - 1].range.units) * 10 >= creep.units
  }

  is_steady
    and last.range.units - first.range.units >= creep.units
    and goes_along(first.point, last.point, last.downwind)
    and goes_away(first.point, last.point, creep)
    and legs.all(leg => leg.knots >= 8)
    and first.range.units * 4 >= reach.units * 3
    and (last.knots.units * 4 <= first.knots.units * 5 or last.range > reach)
}

// Over one of the times that are judged, the medians of this receiver's legs make a drag.
pub spec fn Drift.has_drag(self, reach: Metres, creep: Creep, now: Duration) -> Bool {
  any length in [1m, 2m, 4m, 8m] {
    @legs(length, now) is some(legs) and meets_the_rule(legs, reach, creep)
  }
}

// She began each of those times on a slack chain, or ended it in under 8 knots of wind.
pub spec fn Drift.lies_slack(self, reach: Metres, now: Duration) -> Bool {
  every length in [1m, 2m, 4m, 8m] {
    @windy_samples(0, length, now).all(sample => sample.range.units * 4 < reach.units * 3)
      or @windy_samples(4, length, now).all(sample => sample.knots() < 8)
  }
}

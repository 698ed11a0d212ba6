// Lemmas for the claims about a drag.
part of drift

proof fn has_one_median(samples: [Sample], one: Distance, other: Distance) {
  claim if is_median(one, samples) and is_median(other, samples) { one == other }
}

proof fn one_wild_sample_loses_no_ground(
  drift: Drift,
  length: Duration,
  creep: Creep,
  now: Duration,
) {
  require drift.lies_still(creep), [1m, 2m, 4m, 8m].has(length)

  claim not loses_ground(
    drift.leg_samples(0, length, now),
    drift.leg_samples(4, length, now),
    creep,
  )
  claim not loses_ground(
    drift.windy_samples(0, length, now),
    drift.windy_samples(4, length, now),
    creep,
  )

  if drift.samples.first_where(wild => drift.lies_still_except(wild.at, creep)) is some(wild) {
    outvoted_in_both(
      drift.leg_samples(0, length, now),
      drift.leg_samples(4, length, now),
      wild.at,
      creep,
    )
    outvoted_in_both(
      drift.windy_samples(0, length, now),
      drift.windy_samples(4, length, now),
      wild.at,
      creep,
    )
  }
}

// A median has two samples or more on each side, counting its own, so one of them isn't wild.
proof fn outvoted_in_both(first: [Sample], last: [Sample], wild: Duration, creep: Creep) {
  require is_in_order(first), is_in_order(last)
  require every a in first {
    every b in last {
      a.at == wild or b.at == wild or b.range.units - a.range.units < creep.units
    }
  }

  claim not loses_ground(first, last, creep)
}

// Lying still is one way to hold, for a receiver that has a say.
pub proof fn a_still_receiver_holds(drift: Drift, length: Duration, creep: Creep, now: Duration) {
  require drift.lies_still(creep), [1m, 2m, 4m, 8m].has(length)
  require drift.has_moved(now - 1m), drift.fills_legs(length, now)

  claim drift.holds(length, creep, now)

  one_wild_sample_loses_no_ground(drift, length, creep, now)
}

// Some sample that's early in the first leg is as far out as its median, and some sample that's
// late in the second is no further out than its own.
proof fn medians_gain(
  drift: Drift,
  from: Size,
  to: Size,
  near: Distance,
  far: Distance,
  centimetres: Int,
  length: Duration,
  now: Duration,
) {
  spec earlier = drift.leg_samples(from, length, now)
  spec later = drift.leg_samples(to, length, now)

  require is_spread(earlier, from, length, now), is_spread(later, to, length, now)
  require is_median(near, earlier), is_median(far, later)
  require gains(earlier, later, length.micros() * ((to - from) * 2 - 1), centimetres)

  claim (far.units - near.units) * 10 >= centimetres

  counts_overlap(
    earlier,
    sample => not sample.is_after(from * 4 + 3, length, now),
    sample => sample.range >= near,
  )
  counts_overlap(
    later,
    sample => sample.is_after(to * 4 + 1, length, now),
    sample => sample.range <= far,
  )
}

proof fn a_plain_drag_is_a_drag(
  drift: Drift,
  legs: [Leg; leg_count],
  length: Duration,
  reach: Metres,
  creep: Creep,
  now: Duration,
) {
  require drift.drags_plainly(length, reach, creep, now)
  require every i in 0..5 { legs[i].sums_up(drift.leg_samples(i, length, now)) }

  claim meets_the_rule(legs, reach, creep)

  prove every i in 1..5 {
    (legs[i].range.units - legs[i - 1].range.units) * 10 >= creep.units
  } by {
    medians_gain(drift, i - 1, i, legs[i - 1].range, legs[i].range, creep.units, length, now)
  }

  medians_gain(drift, 0, 4, legs[0].range, legs[4].range, creep.units * 10, length, now)
  prove every i in 0..5 { legs[i].knots >= 8 }
}

proof fn all_legs_are_windy(
  drift: Drift,
  length: Duration,
  reach: Metres,
  creep: Creep,
  now: Duration,
) {
  require drift.drags_plainly(length, reach, creep, now)

  claim every i in 0..5 {
    identical(drift.windy_samples(i, length, now), drift.leg_samples(i, length, now))
  }
}

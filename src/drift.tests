// Made-up nights, on a chain that holds the boat at most 50 m from her anchor.
import math { tau }
import random
import ./instruments { anchor, position_at }
import ./nmea { Speed }

// Where the boat lies, apart from her yawing, and what the wind is doing.
data Lie { range: F64 = 45.0, bearing: F64 = 0.0, wind_from: F64 = 180.0, knots: F64 = 20.0 }

// A receiver's error, which wanders by about 1.5 m each way over a few minutes.
fn wander(error: F64, edit rng: random.Rng) -> F64 { error * 0.995 + (rng.float() - 0.5) * 0.52 }

// Plays a night with one receiver, and returns the minute at which a drag was first found.
fn minute_of_drag(minutes: Int, seed: u64 = 1, lie_at: fn(F64) -> Lie) -> F64? {
  var drift = Drift.new(), rng = random.new(seed), east_error = 0.0, north_error = 0.0
  for second in 0..minutes * 60 {
    minute = F64(second) / 60.0
    lie = lie_at(minute)
    bearing = (lie.bearing + 25.0 * (tau * minute / 2.7).sin()).to_radians()
    range = lie.range + (tau * minute / 1.35).sin()
    east_error = wander(east_error, edit rng)
    north_error = wander(north_error, edit rng)
    position = position_at(range * bearing.sin() + east_error, range * bearing.cos() + north_error)

    gust = Speed.from_float(lie.knots * (0.7 + 0.6 * rng.float()), :down) else panic("it's finite")
    wind = Wind { from: (lie.wind_from + 40.0 * (rng.float() - 0.5)).floor_mod(360.0), knots: gust }
    drift.add(position, position.seen_from(anchor), wind, 1s * second)
    if second % 30 == 0 and drift.is_dragging(Drift.new(), 50, 10, 1s * second) { return minute }
  }

  none
}

// Goes evenly from 0 to 1 between two minutes.
fn ramp(minute: F64, from: F64, to: F64) -> F64 { ((minute - from) / (to - from)).clamp(0.0, 1.0) }

test "a night of yawing in gusts is no drag" {
  expect minute_of_drag(8 * 60, each(u64(1), 2, 3), _ => Lie {}) is none
}

test "swinging right round with the wind is no drag" {
  degrees_per_minute = each(-2.0, 5.0, 20.0)
  expect minute_of_drag(90, minute => {
    Lie { bearing: minute * degrees_per_minute, wind_from: 180.0 + minute * degrees_per_minute }
  }) is none
}

test "being blown back across the anchor is no drag" {
  length = each(3.0, 10.0, 30.0)
  expect minute_of_drag(90, minute => {
    Lie { range: -45.0 + 90.0 * ramp(minute, 20.0, 20.0 + length) }
  }) is none
}

test "stretching the chain as the wind rises is no drag" {
  expect minute_of_drag(90, minute => {
    rise = ramp(minute, 20.0, 40.0)
    Lie { range: 36.0 + 12.0 * rise, knots: 10.0 + 25.0 * rise }
  }) is none
}

test "going out on the tide, against the wind or without any, is no drag" {
  lie = each(Lie { wind_from: 0.0 }, Lie { wind_from: 90.0 }, Lie { knots: 3.0 })
  expect minute_of_drag(60, minute => Lie { ..lie, range: 38.0 + 12.0 * ramp(minute, 20.0, 40.0) })
    is none
}

type Degrees = Int where 0 <= it < 360
type Turn = Int where -360 <= it <= 360
type Miss = Int where 0 <= it <= 15
type Scope = Int where 30 <= it <= 100
type Minutes = Int where 2 <= it <= 40

// The anchor fell `miss` metres from where the crew said, which the default margin allows for. She
// swings `scope` metres from it, and either lies to the wind or is turned by the tide.
data Swing {
  miss: Miss,
  miss_bearing: Degrees,
  scope: Scope,
  start: Degrees,
  turn: Turn,
  minutes: Minutes,
  steady_wind_from: Degrees?,
}

test "no swing is a drag, wherever within the margin the anchor fell" (swing: Swing) {
  var drift = Drift.new()
  missed = F64(swing.miss_bearing).to_radians()
  for step in 0..3 * 70 {
    degrees =
      F64(swing.start) + F64(swing.turn) * ramp(F64(step) / 3.0, 20.0, 20.0 + F64(swing.minutes))
    position = position_at(
      F64(swing.miss) * missed.sin() + F64(swing.scope) * degrees.to_radians().sin(),
      F64(swing.miss) * missed.cos() + F64(swing.scope) * degrees.to_radians().cos(),
    )

    from = swing.steady_wind_from.map(steady => F64(steady)) else (degrees + 180.0).floor_mod(360.0)
    drift.add(position, position.seen_from(anchor), Wind { from, knots: 20 }, 20s * step)
    if step % 3 == 0 {
      expect not drift.is_dragging(Drift.new(), Metres.units(swing.scope * 10), 10, 20s * step)
    }
  }
}

// A quick drag gets further, since even the shortest legs take five minutes in all.
test "a drag is found early, in any direction" {
  (metres_per_minute, within_metres) = each((0.5, 20.0), (1.0, 20.0), (2.0, 20.0), (3.0, 25.0))
  bearing = each(0.0, 100.0, 180.0, 270.0)
  found = minute_of_drag(120, minute => Lie {
    range: 45.0 + metres_per_minute * max(minute - 45.0, 0.0),
    bearing,
    wind_from: bearing + 180.0,
  })

  expect found is some(minute) and 0.0 < (minute - 45.0) * metres_per_minute <= within_metres
}

// While she's swinging, the ground that she loses could be put down to an error in --anchor.
test "a drag that begins as the wind veers is found once she has swung" {
  found = minute_of_drag(120, minute => {
    turned = 90.0 * ramp(minute, 45.0, 55.0)
    Lie { range: 45.0 + max(minute - 45.0, 0.0), bearing: turned, wind_from: 180.0 + turned }
  })

  expect found is some(minute) and 45.0 < minute <= 55.0 + 20.0
}

test "a rising wind doesn't excuse going beyond the chain's reach" {
  expect minute_of_drag(40, minute => Lie { range: 45.0 + minute / 2.0, knots: 15.0 + minute })
    is not none
}

// Twenty minutes of fixes, half a minute apart, in 20 knots from the south. The boat yaws by 2 m.
fn track_of(north_at: fn(F64) -> F64) -> Drift {
  var drift = Drift.new()
  for step in 1..=40 {
    position = position_at(2.0 * F64(step).cos(), north_at(F64(step) / 2.0))
    drift.add(position, position.seen_from(anchor), Wind { from: 180.0, knots: 20 }, 30s * step)
  }

  drift
}

// A claim whose condition no boat could meet would be proved, and would say nothing.
test "the claims' plain drag is one that a boat can make" {
  dragging = track_of(minute => 45.0 + minute)
  lying = track_of(_ => 45.0)
  claim dragging.drags_plainly(4m, 50, 10, 20m)
  claim dragging.goes_out_steadily(4m, 10, 20m)
  claim not lying.goes_out_steadily(4m, 10, 20m)
  expect dragging.is_dragging(dragging, 50, 10, 20m)
}

test "the claims' wild fix may be anywhere, but there's only one" {
  one = track_of(minute => if minute == 19.0 { 900.0 } else { 45.0 })
  two = track_of(minute => if minute == 19.0 or minute == 20.0 { 900.0 } else { 45.0 })
  claim one.lies_still(10) and not two.lies_still(10)
  claim two.fills_legs(4m, 20m)
    and not loses_ground(two.leg_samples(0, 4m, 20m), two.leg_samples(4, 4m, 20m), 10)
  expect not two.is_dragging(Drift.new(), 50, 10, 20m)
}

// The wind, from an instrument that may only know its angle to the bow.
import ./nmea { Wind, WindReport }

// A boat at anchor yaws, so an older heading would give the wrong direction.
const max_heading_age = 5s
const max_wind_age = 30s

pub type Vane {
  heading: (F64, Duration)? = none,
  magnetic_heading: (F64, Duration)? = none,
  latest: (Wind, Duration)? = none,
}

pub fn Vane.new() -> Vane { Vane {} }

pub fn Vane.add(edit self, report: WindReport, now: Duration) {
  match report {
    :heading(degrees) => @heading = (degrees, now)
    :magnetic_heading(degrees) => @magnetic_heading = (degrees, now)
    :from_north(wind) => @latest = (wind, now)
    :from_bow(wind) => if @best_heading(now) is some(degrees) {
      @latest = (Wind { ..wind, from: (wind.from + degrees).floor_mod(360.0) }, now)
    }
  }
}

// A magnetic heading is out by the variation, but is better than none.
pub fn Vane.best_heading(self, now: Duration) -> F64? {
  for heading in [@heading, @magnetic_heading] {
    if heading is some((degrees, at)) and now - at <= max_heading_age { return degrees }
  }

  none
}

// The wind, with its direction measured from true north.
pub fn Vane.wind(self, now: Duration) -> Wind? {
  (wind, at) = try @latest
  if now - at <= max_wind_age { wind } else { none }
}

test "an angle to the bow needs a recent heading" {
  var vane = Vane.new()
  vane.add(:from_bow(Wind { from: 20.0, knots: 15 }), 0s)
  expect vane.wind(0s) is none
  vane.add(:heading(350.0), 1s)
  vane.add(:from_bow(Wind { from: 20.0, knots: 15 }), 2s)
  vane.add(:from_bow(Wind { from: 90.0, knots: 15 }), 7s)
  expect vane.wind(7s) == Wind { from: 10.0, knots: 15 }
}

test "a heading is good for five seconds" {
  var vane = Vane.new()
  vane.add(:heading(350.0), 1s)
  vane.add(:from_bow(Wind { from: 20.0, knots: 15 }), 6s)
  expect vane.wind(6s) == Wind { from: 10.0, knots: 15 }
}

test "the wind is forgotten when its instrument stops" {
  var vane = Vane.new()
  vane.add(:from_north(Wind { from: 270.0, knots: 15 }), 0s)
  expect vane.wind(30s) is not none and vane.wind(31s) is none
}

// Places on the earth, and on flat charts of the anchorage. A chart is centred on whatever is being
// measured from, which may be the anchor or an earlier fix.

pub type Metres = Decimal(1)

// No two places on a chart are this far apart.
pub type Distance = Metres where 0 <= it <= 100_000_000
pub type Offset = Metres where -25_000_000 <= it <= 25_000_000

pub fn metres_or(length: Metres?, missing: Str) -> Text {
  if length is some(metres) { "{metres} m" } else { missing }
}

pub type Latitude = F64 where -90.0 <= it <= 90.0
pub type Longitude = F64 where -180.0 <= it <= 180.0

// North and east are positive.
pub data Position { latitude: Latitude, longitude: Longitude }

pub fn Position.of(latitude: F64, longitude: F64) -> Position? {
  Position { latitude: try Latitude.of(latitude), longitude: try Longitude.of(longitude) }
}

pub Position is Shown {
  fn text(self) -> Text { "{@latitude.to_fixed(6)},{@longitude.to_fixed(6)}" }
}

// Rounds to the six places that a position is shown with.
pub fn Position.as_shown(self) -> Position {
  Position.of(to_six_places(@latitude), to_six_places(@longitude))
    else panic("the limits are whole degrees")
}

// Adding 0 takes the sign off -0.
fn to_six_places(degrees: F64) -> F64 { (degrees * 1e6).round() / 1e6 + 0.0 }

fn Position.read(text: Str) -> Position? {
  (latitude, some(longitude)) = text.cut(',') else return none
  if latitude.trim().to_float() is some(degrees) {
    return Position.of(degrees, try longitude.trim().to_float())
  }

  Position.of(try plotter_angle(latitude, "n", "s"), try plotter_angle(longitude, "e", "w"))
}

// Reads whole degrees, minutes and a letter, as in "5 03.750W".
fn plotter_angle(text: Str, positive: Str, negative: Str) -> F64? {
  lower = text.trim().lower_ascii()
  is_negative = lower.ends_with(negative)
  numbers = try lower.strip_suffix(if is_negative { negative } else { positive })
  [whole, rest] = numbers.words().list() else return none
  minutes = try plain_number(rest)
  if minutes >= 60.0 { return none }
  degrees = F64(try whole.parse_digits(10)) + minutes / 60.0
  if is_negative { 0.0 - degrees } else { degrees }
}

// Reads a number that has no sign and no exponent.
pub fn plain_number(text: Str) -> F64? {
  if text.bytes.all(byte => byte.is_digit() or byte == '.') { text.to_float() } else { none }
}

// Where the crew say that the anchor is. It has no position if they'll mark it later.
pub data Mark { position: Position? }

pub Mark is Shown {
  fn text(self) -> Text { @position.map(position => "{position}") else "later" }
}

pub Mark is FromText {
  misfit = "must be LATITUDE,LONGITUDE, such as 50.1552,-5.0625 or 50 09.312N,5 03.750W, or later"

  fn read(text: Str) -> Mark? {
    if text.trim().equals_no_case_ascii("later") { return Mark { position: none } }
    Mark { position: try Position.read(text) }
  }
}

// A place on a chart, from its centre.
pub data Point { east: Offset, north: Offset }

pub const centre = Point { east: 0, north: 0 }

// Places a position on the chart that's centred on `origin`. That's good to a fraction of a metre
// within an anchorage, and a position that's far away is always far away on the chart too.
pub fn Position.seen_from(self, origin: Position) -> Point {
  degree = degree_at((@latitude + origin.latitude) / 2.0)
  Point {
    east: offset(short_way(@longitude - origin.longitude) * degree.east),
    north: offset((@latitude - origin.latitude) * degree.north),
  }
}

pub fn Position.midway_to(self, other: Position) -> Position {
  longitude = short_way(@longitude + short_way(other.longitude - @longitude) / 2.0)
  Position.of((@latitude + other.latitude) / 2.0, longitude)
    else panic("it's between two positions")
}

// The position that's this far away on a true bearing, or none if that's beyond a pole.
pub fn Position.moved(self, metres: Metres, bearing: F64) -> Position? {
  east = F64(metres) * bearing.to_radians().sin()
  north = F64(metres) * bearing.to_radians().cos()

  // As on a chart, a degree has the length that it does half way there.
  degree = degree_at(@latitude + north / degree_at(@latitude).north / 2.0)
  Position.of(@latitude + north / degree.north, short_way(@longitude + east / degree.east))
}

// The lengths of a degree in metres, on the WGS 84 ellipsoid.
data Degree { east: F64, north: F64 }

fn degree_at(latitude: F64) -> Degree {
  angle = latitude.to_radians()
  Degree {
    east: 111_412.84 * angle.cos() - 93.5 * (3.0 * angle).cos(),
    north: 111_132.92 - 559.82 * (2.0 * angle).cos(),
  }
}

// An anchorage may lie across the 180th meridian.
fn short_way(degrees_east: F64) -> F64 { (degrees_east + 180.0).floor_mod(360.0) - 180.0 }

fn offset(metres: F64) -> Offset {
  rounded = Metres.from_float(metres, :half_even) else panic("positions are finite")
  Offset.of(rounded) else panic("180 degrees is less than 25,000 km")
}

// The distance between two points, rounded down.
pub fn Point.distance_to(self, other: Point) -> Distance {
  claim result.units * result.units <= squared_distance(self, other)
  claim squared_distance(self, other) < (result.units + 1) * (result.units + 1)

  east = @east.units - other.east.units
  north = @north.units - other.north.units
  Metres.units((east * east + north * north).isqrt())
}

// In tenths of a metre.
pub spec fn squared_distance(a: Point, b: Point) -> Int {
  (a.east.units - b.east.units) * (a.east.units - b.east.units)
    + (a.north.units - b.north.units) * (a.north.units - b.north.units)
}

// The distance from the chart's centre.
pub fn Point.range(self) -> Distance {
  spec squared = @east.units * @east.units + @north.units * @north.units
  claim result.units * result.units <= squared < (result.units + 1) * (result.units + 1)

  @distance_to(centre)
}

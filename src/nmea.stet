// Reads the NMEA 0183 sentences that a yacht's instruments send.
import ./geo { Metres, Position, plain_number }

// `second` is the receiver's own time of day, as hhmmss. It only serves to tell fixes apart.
// `decimals` is how many decimal places its minutes of latitude were written to.
pub data Fix { second: Int, position: Position, decimals: Size }

// The deepest sea is less than 11 km deep.
pub type Depth = Metres where 0 < it <= 11_000

pub type Speed = Decimal(1)

// No wind has been measured at more than 220 knots.
pub type Knots = Speed where 0 <= it <= 300

// `from` is in degrees clockwise.
pub data Wind { from: F64, knots: Knots }

// At anchor the boat hardly moves, so the apparent wind is as good as the true one.
pub type WindReport = from_north(Wind) | from_bow(Wind) | heading(F64) | magnetic_heading(F64)

pub type Reading = fix(Fix) | depth(Depth) | wind(WindReport)

// Returns none for a line that's damaged, is of a kind that the watch has no use for, or says that
// the instrument doesn't know the answer.
pub fn parse(line: [u8]) -> Reading? {
  fields = (try checked_body(line)).split(',').list()
  address = try fields.first()

  // The first two letters name the sender, except in a maker's own sentences, which begin with P.
  if address.size != 5 or address.starts_with("P") { return none }
  match (address.last_bytes(3), fields[1..]) {
    ("GGA", [time, lat, ns, lon, ew, quality, ..])
      if quality is "1" | "2" | "3" | "4" | "5" | "9" => fix(time, lat, ns, lon, ew)
    ("RMC", [time, "A", lat, ns, lon, ew, ..]) if is_measured(fields.get(12)) =>
      fix(time, lat, ns, lon, ew)
    ("GLL", [lat, ns, lon, ew, time, "A", ..]) if is_measured(fields.get(7)) =>
      fix(time, lat, ns, lon, ew)
    ("DBT", [_, _, metres, "M", ..]) => depth(try plain_number(metres))
    // A positive offset is the way up to the waterline. A negative one is the way down to the keel.
    ("DPT", [metres, offset, ..]) => {
      sounding = try plain_number(metres)
      if sounding == 0.0 {
        none
      } else {
        depth(sounding + (plain_number(offset.trim_prefix("+")) else 0.0))
      }
    }
    ("MWD", [from, "T", _, _, knots, "N", ..]) => :wind(:from_north(try wind(from, knots, "N")))
    ("MWV", [from, "R" | "T", speed, unit, "A", ..]) =>
      :wind(:from_bow(try wind(from, speed, unit)))
    ("HDT", [heading, "T", ..]) => :wind(:heading(try bearing(heading)))
    ("HDG", [heading, deviation, deviation_side, variation, variation_side, ..]) => {
      magnetic = (try bearing(heading)) + (correction(deviation, deviation_side) else 0.0)
      match correction(variation, variation_side) {
        some(degrees) => :wind(:heading(magnetic + degrees))
        none => :wind(:magnetic_heading(magnetic))
      }
    }
    else => none
  }
}

// Returns what's between the $ and the *, if the checksum after it is right.
fn checked_body(line: [u8]) -> Str? {
  (_, some(sentence)) = line.cut_last('$') else return none
  (body, some(digits)) = sentence.trim_end().cut('*') else return none
  if digits.size != 2 or digits.parse_digits(16) != u64(checksum(body)) { return none }
  body.utf8()
}

pub fn checksum(body: [u8]) -> u8 {
  var sum = u8(0)
  for byte in body { sum ^= byte }
  sum
}

// A receiver that has lost the sky may go on sending a position that it estimated, or that was
// typed in or simulated. Older receivers send no mode.
fn is_measured(mode: Str?) -> Bool { (mode else "") is "" | "A" | "D" | "F" | "P" | "R" }

fn fix(time: Str, lat: Str, ns: Str, lon: Str, ew: Str) -> Reading? {
  (whole, _) = time.cut('.')
  if whole.size != 6 { return none }
  second = try Int.of(try whole.parse_digits(10))
  position = try Position.of(try angle(lat, ns, "N", "S"), try angle(lon, ew, "E", "W"))
  (_, fraction) = lat.cut('.')
  :fix(Fix { second, position, decimals: fraction?.size else 0 })
}

// Reads degrees and minutes that are run together, as 5009.312 is for 50° 9.312'.
fn angle(text: Str, side: Str, positive: Str, negative: Str) -> F64? {
  value = try plain_number(text)
  degrees = (value / 100.0).floor()
  minutes = value - degrees * 100.0
  if minutes >= 60.0 { return none }
  signed(degrees + minutes / 60.0, side, positive, negative)
}

fn signed(size: F64, side: Str, positive: Str, negative: Str) -> F64? {
  if side == positive { size } else if side == negative { -size } else { none }
}

// A sounder that can't find the bottom may say 0, which isn't a Depth.
fn depth(metres: F64) -> Reading? {
  :depth(try Depth.of(try Metres.from_float(metres, :half_even)))
}

fn wind(from: Str, speed: Str, unit: Str) -> Wind? {
  knots_per_unit = match unit {
    "N" => 1.0
    "K" => 1.0 / 1.852
    "M" => 3.6 / 1.852
    else => return none
  }

  knots = try Speed.from_float((try plain_number(speed)) * knots_per_unit, :half_even)
  Wind { from: try bearing(from), knots: try Knots.of(knots) }
}

fn bearing(text: Str) -> F64? {
  degrees = try plain_number(text)
  if degrees <= 360.0 { degrees } else { none }
}

// A compass leaves out a correction that it doesn't know.
fn correction(size: Str, side: Str) -> F64? { signed(try bearing(size), side, "E", "W") }

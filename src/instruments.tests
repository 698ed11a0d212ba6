// What a boat's instruments would say, for the other tests.
import math { tau }
import ./geo { Position }
import ./nmea { Fix }

pub fn sentence(body: Str) -> Text { "${body}*{nmea.checksum(body).hex(2).upper_ascii()}\r\n" }

pub const anchor = Position { latitude: 50.1552, longitude: -5.0625 }

// The position that's this many metres from the anchor. The lengths of a degree are from tables.
pub fn position_at(east: F64, north: F64) -> Position {
  Position {
    latitude: anchor.latitude + north / 111_232.0,
    longitude: anchor.longitude + east / 71_465.0,
  }
}

pub fn fix_at(second: Int, position: Position) -> Fix { Fix { second, position, decimals: 5 } }

// How many metres east a yawing boat is. She goes from 2 m east to 2 m west and back once a minute.
pub fn yaw(time: Duration) -> F64 { 2.0 * (tau * F64(time.ms() % 60_000) / 60_000.0).cos() }

// A receiver's two sentences for one fix near the anchor.
pub fn fix_sentences(second: Int, at: Position) -> Text {
  gga(1s * second, at) + rmc(1s * second, at)
}

// `places` is how many decimal places the minutes of latitude and longitude have.
pub fn gga(time: Duration, at: Position, places: Places = 5) -> Text {
  sentence("GPGGA,{time_field(time)},{position_fields(at, places)},1,09,0.9,2.0,M,50.0,M,,")
}

pub fn rmc(time: Duration, at: Position, places: Places = 5) -> Text {
  sentence("GPRMC,{time_field(time)},A,{position_fields(at, places)},0.1,0.0,010327,,,A")
}

pub type Places = Int where 3 <= it <= 7

fn time_field(time: Duration) -> Text {
  second = time.seconds()
  parts = [second / 3600 % 24, second / 60 % 60, second % 60].map(part => part.zero_pad(2))
  "{parts.join("")}.{(time.ms() % 1000 / 10).zero_pad(2)}"
}

fn position_fields(at: Position, places: Places) -> Text {
  "{degrees_and_minutes(at.latitude, places)},N,00{degrees_and_minutes(-at.longitude, places)},W"
}

fn degrees_and_minutes(angle: F64, places: Places) -> Text {
  (angle.floor() * 100.0 + (angle - angle.floor()) * 60.0).to_fixed(places)
}

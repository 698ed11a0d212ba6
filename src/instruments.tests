// What a boat's instruments would say, for the other tests.
import ./geo { Position }
import ./nmea

pub fn sentence(body: Str) -> Text { "${body}*{nmea.checksum(body).hex(2).upper_ascii()}\r\n" }

pub const anchor = Position { latitude: 50.0, longitude: -5.0 }

// The position that's this many metres from the anchor. The lengths of a degree are from tables.
pub fn position_at(east: F64, north: F64) -> Position {
  Position { latitude: 50.0 + north / 111_229.0, longitude: -5.0 + east / 71_696.0 }
}

// What a boat's instruments would say, for the other tests.
import ./geo { Position }
import ./nmea

pub fn sentence(body: Str) -> Text { "${body}*{nmea.checksum(body).hex(2).upper_ascii()}\r\n" }

pub const anchor = Position { latitude: 50.0, longitude: -5.0 }

// The position that's this many metres from the anchor. The lengths of a degree are from tables.
pub fn position_at(east: F64, north: F64) -> Position {
  Position { latitude: 50.0 + north / 111_229.0, longitude: -5.0 + east / 71_696.0 }
}

// The same, from an anchor at 50.1552,-5.0625.
pub fn position_in_harbour(east: F64, north: F64) -> Position {
  Position { latitude: 50.1552 + north / 111_232.0, longitude: -5.0625 + east / 71_465.0 }
}

// A receiver's two sentences for one fix near the anchor.
pub fn fix_sentences(second: Int, at: Position) -> Text {
  time = [second / 3600 % 24, second / 60 % 60, second % 60].map(part => part.zero_pad(2)).join("")
  place = "{degrees_and_minutes(at.latitude)},N,00{degrees_and_minutes(-at.longitude)},W"
  sentence("GPGGA,{time}.00,{place},1,09,0.9,2.0,M,50.0,M,,")
    + sentence("GPRMC,{time}.00,A,{place},0.1,0.0,010327,,,A")
}

fn degrees_and_minutes(angle: F64) -> Text {
  (angle.floor() * 100.0 + (angle - angle.floor()) * 60.0).to_fixed(5)
}

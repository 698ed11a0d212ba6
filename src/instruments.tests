// What a boat's instruments would say, for the other tests.
import ./nmea

pub fn sentence(body: Str) -> Text { "${body}*{nmea.checksum(body).hex(2).upper_ascii()}\r\n" }

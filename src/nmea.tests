import ./instruments { sentence }

const gga = "$GPGGA,123519,4807.038,N,01131.000,E,1,08,0.9,545.4,M,46.9,M,,*47"

fn fix_in(line: Str) -> Text {
  if parse(line) is some(:fix(fix)) { "{fix.second} {fix.position}" } else { "none" }
}

test "the usual examples of each kind of fix" {
  expect fix_in(gga) == "123519 48.117300,11.516667"
  expect fix_in("$GPRMC,123519,A,4807.038,N,01131.000,E,022.4,084.4,230394,003.1,W*6A")
    == "123519 48.117300,11.516667"
  expect fix_in("$GPGLL,4916.45,N,12311.12,W,225444,A*31") == "225444 49.274167,-123.185333"
  expect fix_in(sentence("GNRMC,000001.50,A,3351.00,S,15112.00,E,0.1,,070127,,,D,V"))
    == "1 -33.850000,151.200000"
}

// A better receiver mustn't count as a lost one.
test "every way of measuring a position gives a fix" {
  for quality in ["1", "2", "3", "4", "5", "9"] {
    expect parse(sentence("GPGGA,123519,4807.038,N,01131.000,E,{quality},08")) == parse(gga)
  }

  for mode in ["", "A", "D", "F", "P", "R"] {
    expect parse(sentence("GPRMC,123519,A,4807.038,N,01131.000,E,0,0,230394,,,{mode}"))
      == parse(gga)
    expect parse(sentence("GPGLL,4807.038,N,01131.000,E,123519,A,{mode}")) == parse(gga)
  }
}

test "a position that wasn't measured is no fix" {
  quality = each("", "0", "6", "7", "8")
  mode = each("N", "E", "M", "S")
  expect parse(sentence("GPGGA,123519,4807.038,N,01131.000,E,{quality},08")) is none
  expect parse(sentence("GPRMC,123519,V,4807.038,N,01131.000,E,0,0,230394,,")) is none
  expect parse(sentence("GPRMC,123519,A,4807.038,N,01131.000,E,0,0,230394,,,{mode}")) is none
  expect parse(sentence("GPGLL,4916.45,N,12311.12,W,225444,A,{mode}")) is none
}

test "a fix has to have a time, and be on the earth" {
  fields = each(
    ",4807.038,N,01131.000,E",
    "123519,,,,",
    "123519,4860.000,N,01131.000,E",
    "123519,9100.000,N,01131.000,E",
    "123519,4807.038,E,01131.000,N",
    "123519,-4807.038,N,01131.000,E",
    "123519,4e3,N,01131.000,E",
    "123519,4807.038,N,{"9".repeat(400)},E",
  )
  expect parse(sentence("GPGGA,{fields},1,08")) is none
}

test "a maker's own sentence isn't taken for a standard one" {
  expect parse(sentence("PGRMC,123519,A,4807.038,N,01131.000,E,0,0,230394,,")) is none
}

test "a sentence is found after a tag, or after half of another" {
  expect fix_in("{each(`\s:r1*00\`, "$GPGGA,12")}{gga}") == fix_in(gga)
}

test "depth is from the waterline, if the sounder says where that is" {
  expect parse(sentence("SDDBT,17.1,f,5.2,M,2.8,F")) == :depth(5.2)
  expect parse(sentence("SDDPT,5.2,0.4")) == :depth(5.6)
  expect parse(sentence("SDDPT,5.2,{each("-1.5", "")}")) == :depth(5.2)
  expect parse(sentence("SDDPT,{each("", "0.0", "-3", "99999")},0.4")) is none
}

test "the wind is read in knots, whatever it's sent in" {
  expect parse(sentence("WIMWD,270.0,T,272.0,M,19.4,N,10.0,M"))
    == :wind(:from_north(Wind { from: 270.0, knots: 19.4 }))
  expect parse(sentence("WIMWV,15.0,R,{each("19.4,N", "10.0,M", "36.0,K")},A"))
    == :wind(:from_bow(Wind { from: 15.0, knots: 19.4 }))
  expect parse(sentence("WIMWV,{each("15,R,9,N,V", "361,R,9,N,A", "15,R,999,N,A", ",R,,N,A")}"))
    is none
}

test "a magnetic heading is corrected to a true one" {
  expect parse(sentence("HEHDT,98.0,T")) == :wind(:heading(98.0))
  expect parse(sentence("HCHDG,98.0,1.0,E,12.0,W")) == :wind(:heading(87.0))
  expect parse(sentence("HCHDG,98.0,,,,")) == :wind(:magnetic_heading(98.0))
}

test "a damaged byte never changes a fix into another" (position: u8, byte: u8?) {
  var line = copy gga.bytes
  index = Int(position) % line.size
  if byte is some(other) { line[index] = other } else { line.truncate(index) }
  expect parse(line) is none or parse(line) == parse(gga)
}

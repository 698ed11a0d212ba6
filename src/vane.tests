import ./instruments { sentence }
import ./nmea

fn Vane.hear(edit self, body: Str, now: Duration) {
  some(:wind(report)) = nmea.parse(sentence(body)) else panic("it's about the wind")
  @add(report, now)
}

const dead_ahead = "WIMWV,0.0,R,20.0,N,A"

test "a magnetic heading doesn't override a true one" {
  var vane = Vane.new()
  for body in ["HEHDT,180.0,T", "HCHDG,155.0,,,,", dead_ahead] { vane.hear(body, 1s) }
  expect vane.wind(1s)?.from == 180.0
}

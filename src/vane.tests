import ./instruments { sentence }
import ./nmea

fn Vane.hear(edit self, body: Str, now: Duration) {
  some(:wind(report)) = nmea.parse(sentence(body)) else panic("it's about the wind")
  @add(report, now)
}

const dead_ahead = "WIMWV,0.0,R,20.0,N,A"

test "a magnetic heading doesn't override a true one" {
  var vane = Vane.new()
  for body in ["HEHDT,180.0,T", "HCHDG,155.0,,,,", dead_ahead] { vane.hear(body, 1s) }
  expect vane.wind(1s)?.from == 180.0
}

table Compass           | body: Str              | degrees: F64 | is_true: Bool {
  gyro                  | "HEHDT,180.0,T"        | 180.0        | true
  with_variation        | "HCHDG,155.0,,,24.0,E" | 179.0        | true
  with_zero_variation   | "HCHDG,178.0,,,0.0,E"  | 178.0        | true
  bare                  | "HCHDG,155.0,,,,"      | 155.0        | false
  with_deviation        | "HCHDG,155.0,2.0,E,,"  | 157.0        | false
  with_half_a_variation | "HCHDG,156.0,,,24.0,"  | 156.0        | false
}

type Gap = Int where 0 <= it <= 6

test "the wind goes by the last 5 s's latest true heading, or else its latest magnetic one" (
  steps: List<(Compass, Gap)>,
) {
  var vane = Vane.new(), heard = List<(Compass, Duration)>(), now = 0s
  for (compass, gap) in steps {
    vane.hear(compass.body, now)
    heard.push((compass, now))
    now += 1s * gap

    recent = heard.filter(((_, at)) => now - at <= 5s).map(((source, _)) => source)
    best = recent.last_where(source => source.is_true) else recent.last()
    var asked = copy vane
    asked.hear(dead_ahead, now)
    expect asked.wind(now)?.from == best?.degrees
  }
}

import ./geo { Position }
import ./instruments { fix_at, position_at }

fn sighting(second: Int, east: F64) -> Sighting {
  Sighting { fix: fix_at(second, position_at(east, 0.0)), at: 1s * second }
}

// The verdicts on fixes that come a second apart.
fn verdicts(easts: [F64]) -> List<Verdict> {
  var judge = Judge.new(), all = List<Verdict>()
  for second, east in easts { all.push(judge.weigh(sighting(second, east))) }
  all
}

test "a jump is doubted, and the fix after it isn't" {
  expect verdicts([0, 1, 500, 2]) == [:doubted, :credible, :doubted, :credible]
}

test "20 metres in a second is the limit" {
  expect verdicts([0, 20]) == [:doubted, :credible]
  expect verdicts([0, 20.1]) == [:doubted, :doubted]
}

test "a wild first fix doesn't lock out the good ones" {
  expect verdicts([900, 0, 1]) == [:doubted, :doubted, :credible]
}

test "a new position is believed once it's confirmed" {
  expect verdicts([0, 0, 500, 501]) == [:doubted, :credible, :doubted, :credible]
}

test "the boat may have moved further during a gap" {
  var judge = Judge.new()
  _ = judge.weigh(sighting(0, 0))
  expect judge.weigh(sighting(60, 300)) is :credible
}

test "a second is only judged once, even if its sentences lag" {
  var judge = Judge.new()
  for second in [1, 2] { _ = judge.weigh(sighting(second, 0)) }
  expect judge.weigh(Sighting { ..sighting(each(1, 2), 0), at: 3s }) is :repeated(_)
}

type SecondOfMinute = Int where 0 <= it < 60

test "each second of a receiver's clock is judged once, in whatever order it's repeated" (
  seconds: List<SecondOfMinute>,
) {
  var judge = Judge.new(), heard = Set<Int>()
  for time, second in seconds + seconds {
    verdict = judge.weigh(Sighting { ..sighting(second, 0), at: 1s * time })
    expect (verdict is not :repeated(_)) == heard.add(second)
  }
}

test "a receiver is still heard after midnight, and after a wild time" {
  var judge = Judge.new()
  seconds = each([235958, 235959, 0, 1], [120000, 120001, 190000, 120002])
  for time, second in seconds {
    expect judge.weigh(Sighting { ..sighting(second, 0), at: 1s * time }) is not :repeated(_)
  }
}

test "an old time is new again if it's from another place, or another day" {
  var judge = Judge.new()
  for second in 0..100 { _ = judge.weigh(sighting(second, 0)) }
  expect judge.weigh(Sighting { ..sighting(1, 0), at: 100s }) is :repeated(_)
  expect judge.weigh(Sighting { ..sighting(2, 0.1), at: 101s }) is :credible
  expect judge.weigh(Sighting { ..sighting(3, 0), at: 24h + 3s }) is :credible
}

test "a fix that's played again is stale, wherever on earth it is" (position: Position) {
  var judge = Judge.new()
  for second in 0..100 {
    _ = judge.weigh(Sighting { fix: fix_at(second, position), at: 1s * second })
  }

  again = Sighting { fix: fix_at(1, position), at: 100s }
  expect judge.weigh(again) == :repeated(:older)
}

// A fix for one of four seconds, this many centimetres from the anchor. A minute of other fixes may
// come before it, so that its second is no longer a recent one.
data Sent { second: FewSeconds, east: i16, north: i8, is_after_a_minute: Bool }
type FewSeconds = Int where 0 <= it < 4

fn Sent.seen(self, at: Duration) -> Sighting {
  Sighting { fix: fix_at(@second, position_at(F64(@east) / 100.0, F64(@north) / 100.0)), at }
}

fn Judge.pass_a_minute(edit self, edit time: Int) {
  for _ in 0..60 {
    time += 1
    _ = @weigh(sighting(time, 0))
  }
}

test "nothing that a receiver has sent is new when it's played again" (fixes: [Sent; 12]) {
  var judge = Judge.new(), time = 100
  for sent in fixes {
    if sent.is_after_a_minute { judge.pass_a_minute(edit time) }
    _ = judge.weigh(sent.seen(1s * time))
  }

  judge.pass_a_minute(edit time)
  later = each(1s * time, 12h + 99s)
  for sent in fixes { expect judge.weigh(sent.seen(later)) is :repeated(_) }
}

test "a replay is stale for as long as it goes on" {
  var judge = Judge.new()
  for second in 0..100 { _ = judge.weigh(sighting(second, 0)) }
  for hour in 1..30 {
    expect judge.weigh(Sighting { ..sighting(1, 0), at: 1h * hour }) is :repeated(_)
  }
}

test "a clock that goes over the same times again and again loses no fix from a new place" {
  var judge = Judge.new()
  for round, east in [0.0, 10.0, 5.0, 2.0] {
    for second in 0..100 {
      at = 1s * (100 * round + second)
      expect judge.weigh(Sighting { ..sighting(second, east), at }) is not :repeated(_)
      expect judge.weigh(Sighting { ..sighting(second, east + 1.0), at }) is :repeated(_)
    }
  }
}

// The depth of water, from a sounder that sometimes hears a fish or a second echo.
import ./median { median }
import ./nmea { Depth }

const max_soundings = 15
const max_age = 1m

type Sounding { at: Duration, depth: Depth }
pub type Tide { recent: List<Sounding> = [] }

pub fn Tide.new() -> Tide { Tide {} }

pub fn Tide.add(edit self, depth: Depth, now: Duration) {
  if @recent.size >= max_soundings { _ = @recent.remove(0) }
  @recent.push(Sounding { at: now, depth })
}

pub fn Tide.depth(self, now: Duration) -> Depth? {
  median(@recent.filter(sounding => now - sounding.at <= max_age).map(sounding => sounding.depth))
}

test "one wild sounding never sets the depth" (wild: Depth) {
  var tide = Tide.new()
  wild_second = each(0..20)
  for second in 0..20 {
    tide.add(if second == wild_second { wild } else { 5.0 }, 1s * second)
    expect tide.depth(1s * second) == if second < 2 { none } else { 5.0 }
  }
}

test "the depth follows the tide, and is forgotten when the sounder stops" {
  var tide = Tide.new()
  for second in 0..100 { tide.add(5.0, 1s * second) }
  for second in 100..110 { tide.add(5.1, 1s * second) }
  expect tide.depth(110s) == 5.1
  expect tide.depth(170s) is none
}

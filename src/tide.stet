// The depth of water, from a sounder that sometimes hears a fish or a second echo.
import ./median { median }
import ./nmea { Depth }

const max_soundings = 15
const max_age = 1m

pub data Sounding { at: Duration, depth: Depth }

// `history` has every sounding so far. It's only there for the claims.
pub type Tide {
  recent: List<Sounding> = [],
  pub readonly history: ProofOnly<List<Sounding>> = proof_only([]),
}
  claim @recent == @history[max(@history.size - 15, 0)..]

pub fn Tide.new() -> Tide {
  claim result.history == []

  Tide {}
}

pub fn Tide.add(edit self, depth: Depth, now: Duration) {
  claim @history == old @history + [Sounding { at: now, depth }]

  if @recent.size >= max_soundings { _ = @recent.remove(0) }
  @recent.push(Sounding { at: now, depth })
  @history = proof_only(@history + [Sounding { at: now, depth }])
}

// Those of the last 15 soundings that came in the last minute.
pub spec fn Tide.fresh(self, now: Duration) -> [Depth] {
  @history[max(@history.size - 15, 0)..]
    .filter(sounding => now - sounding.at <= 1m)
    .map(sounding => sounding.depth)
}

pub fn Tide.depth(self, now: Duration) -> Depth? {
  // It's the median of the fresh soundings, if there are three.
  spec fresh = @fresh(now)
  claim (result is none) == (fresh.size < 3)
  claim if result is some(chosen) { fresh.count(depth => depth <= chosen) * 2 >= fresh.size }
  claim if result is some(chosen) { fresh.count(depth => depth >= chosen) * 2 > fresh.size }

  // One fish can't widen the circle, and one second echo can't shrink it.
  claim if result is some(chosen) { fresh.count(depth => depth <= chosen) >= 2 }
  claim if result is some(chosen) { fresh.count(depth => depth >= chosen) >= 2 }

  median(@recent.filter(sounding => now - sounding.at <= max_age).map(sounding => sounding.depth))
}

test "one wild sounding never sets the depth" (wild: Depth) {
  var tide = Tide.new()
  wild_second = each(0..20)
  for second in 0..20 {
    tide.add(if second == wild_second { wild } else { 5.0 }, 1s * second)
    expect tide.depth(1s * second) == if second < 2 { none } else { 5.0 }
  }
}

test "the depth follows the tide, and is forgotten when the sounder stops" {
  var tide = Tide.new()
  for second in 0..100 { tide.add(5.0, 1s * second) }
  for second in 100..110 { tide.add(5.1, 1s * second) }
  expect tide.depth(110s) == 5.1
  expect tide.depth(170s) is none
}

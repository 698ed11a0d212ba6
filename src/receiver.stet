// Decides which of one receiver's fixes to believe.
import ./geo { Metres, Point }

// Two good fixes can be this far apart though the boat hasn't moved.
const scatter: Metres = 15

// This is about 10 knots, which is more than a yacht makes even when she's adrift.
const max_metres_per_second = 5

pub data Sighting { at: Duration, second: Int, point: Point }

pub type Verdict =
  | credible
  | doubted   // an impossible jump, or a first fix with nothing to compare it to
  | repeated  // another sentence about the same second, or a receiver that's stuck

// Doubted fixes are remembered too. Otherwise a receiver that had once been wrong, or a boat that
// really had moved, might never be believed again.
pub type Receiver { pub readonly last: Sighting? = none, pub readonly earlier: Sighting? = none }

pub fn Receiver.new() -> Receiver { Receiver {} }

// A new fix is credible if the boat could have got there from either of the two before it. So a
// wild fix casts no doubt on the good one that follows.
pub spec fn Receiver.believes(self, fix: Sighting) -> Bool {
  not @has_heard(fix) and (is_reachable(@last, fix) or is_reachable(@earlier, fix))
}

spec fn Receiver.has_heard(self, fix: Sighting) -> Bool {
  @last?.second == fix.second or @earlier?.second == fix.second
}

pub fn Receiver.judge(edit self, fix: Sighting) -> Verdict {
  claim (result is :credible) == (old self).believes(fix)
  claim (result is :repeated) == (old self).has_heard(fix)
  claim if result is :repeated { self == old self } else { @last == fix and @earlier == old @last }

  if @last?.second == fix.second or @earlier?.second == fix.second { return :repeated }
  is_credible = is_reachable(@last, fix) or is_reachable(@earlier, fix)
  @earlier = @last
  @last = fix
  if is_credible { :credible } else { :doubted }
}

fn is_reachable(from: Sighting?, to: Sighting) -> Bool {
  start = from else return false
  millimetres = start.point.distance_to(to.point).units * 100
  millimetres <= scatter.units * 100 + max_metres_per_second * (to.at - start.at).ms()
}

// Decides which of one receiver's fixes to believe. They're measured from each other, and not from
// the anchor, so that moving the anchor can't make any of them more or less credible.
import ./archive { Archive }
import ./geo { Metres, centre, squared_distance }
import ./sighting { Sighting }

// Two good fixes can be this far apart though the boat hasn't moved.
const scatter: Metres = 15

// This is about 10 knots, which is more than a yacht makes even when she's adrift.
const max_metres_per_second = 5

// Times can't just be required to increase, or one wild time would shut out the good ones after it.
const remembered_seconds = 60

pub type Verdict =
  | credible
  | doubted           // an impossible jump, or a first fix with nothing to compare it to
  | repeated(Repeat)  // another sentence about the same second, or a receiver that's stuck

pub type Repeat =
  | clash  // an impossible jump from the fix that had its time, so one of the two was wild
  | echo   // the latest fix again
  | older  // an earlier one again

// Doubted fixes are remembered too. Otherwise a receiver that had once been wrong, or a boat that
// really had moved, might never be believed again. `seconds` has its latest fixes' own times, and
// `archive` has every fix, including those that were ignored. `jumps` is how many of the latest
// were jumps, in a row.
pub type Judge {
  pub readonly last: Sighting? = none,
  pub readonly earlier: Sighting? = none,
  pub readonly seconds: List<Int> = [],
  pub readonly archive: Archive = Archive.new(),
  pub readonly jumps: Size = 0,
}

pub fn Judge.new() -> Judge { Judge {} }

// One wild fix makes two jumps, there and back. After a third, nobody can say which place is true.
pub fn Judge.is_jumping(self) -> Bool { @jumps >= 3 }

// A new fix is credible if the boat could have got there from either of the two before it. So a
// wild fix casts no doubt on the good one that follows.
pub spec fn Judge.believes(self, seen: Sighting) -> Bool {
  not @is_repeat(seen) and (could_follow(@last, seen) or could_follow(@earlier, seen))
}

pub spec fn Judge.is_jump(self, seen: Sighting) -> Bool {
  @last is not none and not could_follow(@last, seen)
}

pub spec fn Judge.jumps_after(self, seen: Sighting) -> Int {
  if @is_jump(seen) { @jumps + 1 } else { 0 }
}

// The limit on a jump is 15 m, and a tenth of a metre more for each 20 ms, which is 5 m a second.
// The distance is rounded down to a tenth.
pub spec fn could_follow(from: Sighting?, to: Sighting) -> Bool {
  opaque
  start = from else return false
  step = to.step_from(start)
  too_far = 150 + (to.at - start.at).ms().floor_div(20) + 1
  too_far > 0 and squared_distance(step, centre) < too_far * too_far
}

// It has the time of a recent fix, or both the time and the place of an older one.
pub spec fn Judge.is_repeat(self, seen: Sighting) -> Bool {
  @seconds.has(seen.fix.second) or @archive.has(seen)
}

// This is `before` with one more fix remembered.
pub spec fn Judge.follows(self, before: Judge, seen: Sighting) -> Bool {
  // A fix never makes one with another time seem stale.
  claim every other: Sighting {
    if result and other.fix.second != seen.fix.second and @is_repeat(other) {
      before.is_repeat(other)
    }
  }

  identical(@last, seen)
    and identical(@earlier, before.last)
    and @seconds == before.seconds.last_items(59) + [seen.fix.second]
    and @archive.differs_only_at(before.archive, seen.fix.second)
}

// A fix that's ignored only goes into the archive.
pub spec fn Judge.ignores(self, before: Judge, seen: Sighting) -> Bool {
  identical(self, Judge { ..before, archive: @archive })
    and @archive.differs_only_at(before.archive, seen.fix.second)
}

// This is `before` after one more fix. Whatever a receiver sends, even if it's ignored, is stale
// for the next 12 hours. Nothing that it sends in between makes it new again.
pub spec fn Judge.has_weighed(self, before: Judge, seen: Sighting) -> Bool {
  is_noted = if before.is_repeat(seen) {
    @ignores(before, seen)
  } else {
    @follows(before, seen) and @jumps == before.jumps_after(seen)
  }

  is_noted and @archive.keeps(seen) and @archive.loses_nothing(before.archive, seen.at)
}

pub fn Judge.weigh(edit self, seen: Sighting) -> Verdict {
  claim (result is :credible) == (old self).believes(seen)
  claim (result is :repeated(_)) == (old self).is_repeat(seen)
  claim if result is :repeated(kind) { kind == (old self).kind_of_repeat(seen) }
  claim @has_weighed(old self, seen)

  if @seconds.has(seen.fix.second) or @archive.has(seen) {
    // Its kind is told from the fixes before it, so that comes before it's archived.
    kind = @kind_of_repeat(seen)
    @archive.add_repeat(seen)
    return :repeated(kind)
  }

  @archive.add_new(seen)
  @seconds = @seconds.last_items(remembered_seconds - 1) + [seen.fix.second]
  follows_last = is_reachable(@last, seen)
  is_credible = follows_last or is_reachable(@earlier, seen)
  if follows_last or @last is none { @jumps = 0 } else { @jumps += 1 }
  @earlier = @last
  @last = seen
  if is_credible { :credible } else { :doubted }
}

pub fn Judge.kind_of_repeat(self, seen: Sighting) -> Repeat {
  spec original = @archive.original(seen.fix.second)
  claim (result is :clash) == (original is not none and not could_follow(original, seen))

  // A fix that's only sent again is never a clash.
  claim if original is some(first) and seen.step_from(first) == centre and first.at <= seen.at {
    result is not :clash
  }

  if @archive.original(seen.fix.second) is some(first) and not is_reachable(first, seen) {
    return :clash
  }

  if @last?.fix.second == seen.fix.second { :echo } else { :older }
}

fn is_reachable(from: Sighting?, to: Sighting) -> Bool {
  claim result == could_follow(from, to)

  start = from else return false
  step = to.step_from(start)
  millimetres = step.range().units * 100

  spec tenths = step.range().units
  spec limit = 150 + (to.at - start.at).ms().floor_div(20)
  prove if tenths <= limit { (tenths + 1) * (tenths + 1) <= (limit + 1) * (limit + 1) }

  millimetres <= scatter.units * 100 + max_metres_per_second * (to.at - start.at).ms()
}

// A boat that's adrift at up to 5 m a second can't have her fixes doubted, and so slip away unseen.
// `tenths` is how far she may have gone since the last fix, give or take an error of 15 m.
pub proof fn a_boat_adrift_is_believed(judge: Judge, last: Sighting, seen: Sighting, tenths: u32) {
  require identical(judge.last, last), not judge.is_repeat(seen)
  require tenths <= 150 + 50 * (seen.at - last.at).seconds()
  require squared_distance(seen.step_from(last), centre) <= tenths * tenths

  claim judge.believes(seen)

  spec too_far = 150 + (seen.at - last.at).ms().floor_div(20) + 1
  prove tenths < too_far
  prove tenths * tenths < too_far * too_far
}

// No yacht at anchor goes 100 m in 15 seconds.
pub proof fn a_jump_is_doubted(judge: Judge, seen: Sighting) {
  require every known in [judge.last, judge.earlier] {
    if known is some(before) {
      seen.at - before.at <= 15s and squared_distance(seen.step_from(before), centre) >= 1000 * 1000
    }
  }

  claim not judge.believes(seen)
}

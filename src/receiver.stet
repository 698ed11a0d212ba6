// All that the watch knows of one position receiver, and whether a fix counts as hearing from it.
import ./drift { Drift }
import ./geo { Point, Position }
import ./judge { Judge, Verdict }
import ./leeway { Leeway }
import ./nmea { Wind }
import ./sighting { Sighting }
import ./stay { Stay, Visit, ends_in_stay }
import ./streak { Streak }

// What a fix does to the alarm for lost feeds.
pub type Contact =
  | fresh     // It puts off the alarm, and ends its silence, which was for the last outage.
  | forgiven  // It's a repeat that puts off the alarm, unless that has been silenced.
  | missed    // It does nothing.

// The first four say whether the receiver is working, and have nothing to do with the anchor.
// `was_credible` is about its last fix that wasn't a repeat. `streak` and `drift` go by the anchor
// and the chain, so they start again when those change.
pub type Receiver {
  pub readonly judge: Judge = Judge.new(),
  pub readonly stay: Stay = Stay.new(),
  pub readonly was_credible: Bool = false,
  pub readonly leeway: Leeway = :spent,
  pub readonly streak: Streak = Streak.new(),
  pub readonly drift: Drift = Drift.new(),
}
  claim every method except [take_fix, note_contact] { @has_health_of(old self) }
  claim every method except [count, watch_for_drag, start_again] { @has_counts_of(old self) }

pub fn Receiver.new() -> Receiver { Receiver {} }

// A frozen receiver counts as lost. Whether one has a say on a drag is another matter, which
// `Drift.denies_drag` decides by its own times.
pub fn Receiver.is_frozen(self, frozen_after: Duration) -> Bool {
  claim result == ends_in_stay(@stay.history, frozen_after)

  @stay.has_lasted(frozen_after)
}

pub fn Receiver.take_fix(edit self, seen: Sighting, frozen_after: Duration) -> (Verdict, Contact) {
  claim (result.0 is :credible) == (old @judge).believes(seen)
  claim (result.0 is :repeated(_)) == (old @judge).is_repeat(seen)
  claim result.1 == (old self).contact_from(seen, frozen_after)
  claim @remembers(old self, seen) and @has_credit_from(old self, seen, result.1)

  verdict = @judge.weigh(seen)
  if verdict is :credible { @stay.add(seen.fix.position, seen.at) }
  (verdict, @note_contact(verdict, @is_frozen(frozen_after), seen.at))
}

// One wild fix mustn't make a gap that wakes the crew, but a run of them is a lost receiver. So the
// first doubted fix after a credible one counts, and so does a repeat that there's leeway for.
fn Receiver.note_contact(edit self, verdict: Verdict, is_frozen: Bool, now: Duration) -> Contact {
  if verdict is :repeated(repeat) {
    is_forgiven = @leeway.forgive(repeat, now)
    return if is_forgiven and not is_frozen { :forgiven } else { :missed }
  }

  is_fresh = (verdict is :credible or @was_credible) and not @judge.is_jumping() and not is_frozen
  @was_credible = verdict is :credible
  @leeway = if is_fresh { :full(now) } else { :spent }
  if is_fresh { :fresh } else { :missed }
}

pub fn Receiver.count(edit self, is_outside: Bool) {
  claim @streak.history == old @streak.history + [is_outside] and identical(@drift, old @drift)

  @streak.add(is_outside)
}

// `point` is where `position` is from the anchor.
pub fn Receiver.watch_for_drag(
  edit self,
  position: Position,
  point: Point,
  wind: Wind?,
  now: Duration,
) {
  claim @drift.follows(old @drift, position, point, wind, now) and identical(@streak, old @streak)

  @drift.add(position, point, wind, now)
}

pub fn Receiver.start_again(edit self) {
  claim @streak.history == [] and @drift.is_blank()

  @streak = Streak.new()
  @drift = Drift.new()
}

pub spec fn Receiver.has_health_of(self, before: Receiver) -> Bool {
  identical(self, Receiver { ..before, streak: @streak, drift: @drift })
}

pub spec fn Receiver.has_counts_of(self, before: Receiver) -> Bool {
  identical(@streak, before.streak) and identical(@drift, before.drift)
}

// A credible fix is fresh, and so is the first doubted one after it, unless the last three fixes
// were all jumps. A repeat may be forgiven. Nothing counts if the fix leaves the receiver frozen.
pub spec fn Receiver.contact_from(self, seen: Sighting, frozen_after: Duration) -> Contact {
  if ends_in_stay(@visits_after(seen), frozen_after) {
    :missed
  } else if @judge.is_repeat(seen) {
    if @leeway.forgives(@judge.kind_of_repeat(seen)) { :forgiven } else { :missed }
  } else if (@judge.believes(seen) or @was_credible) and @judge.jumps_after(seen) < 3 {
    :fresh
  } else {
    :missed
  }
}

// Only its own credible fixes freeze a receiver, or thaw it.
spec fn Receiver.visits_after(self, seen: Sighting) -> [Visit] {
  visit = Visit { position: seen.fix.position, at: seen.at }
  @stay.history + if @judge.believes(seen) { [visit] } else { [] }
}

// This is `before`, having judged one more fix.
pub spec fn Receiver.remembers(self, before: Receiver, seen: Sighting) -> Bool {
  @judge.has_weighed(before.judge, seen) and identical(@stay.history, before.visits_after(seen))
}

// What may be forgiven after this fix. Only a fresh one brings leeway back.
pub spec fn Receiver.has_credit_from(
  self,
  before: Receiver,
  seen: Sighting,
  contact: Contact,
) -> Bool {
  if before.judge.is_repeat(seen) {
    @was_credible == before.was_credible
      and @leeway.follows(before.leeway, before.judge.kind_of_repeat(seen), seen.at)
  } else {
    @was_credible == before.judge.believes(seen)
      and @leeway == if contact is :fresh { Leeway.full(seen.at) } else { Leeway.spent }
  }
}

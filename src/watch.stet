// The watch's rules. They use no ports, and `now` is always the time since the watch began.
part watch_terms, proofs/watch

import ./alarm { Alarm, Danger, State, adds_no_silence, carries_on, starts_at }
import ./circle { Length, Rig }
import ./drift { Creep, Drift, show_holding, show_plain_drag }
import ./geo { Distance, Metres, Position }
import ./judge { Judge, could_follow }
import ./nmea { Depth, Fix, Wind, WindReport }
import ./receiver { Contact, Receiver }
import ./sighting { Sighting }
import ./stay { ends_in_stay }
import ./streak { Streak, ends_outside }
import ./tide { Sounding, Tide }
import ./vane { Vane }

// An alarm with a time limit is raised this much early, so that its command has started in time.
const lead_time = 1s

const max_unmarked = 15m

// An older fix doesn't say where the boat is.
const max_fix_age = 5s

const drag_check_interval = 10s

// After a change, the boat has this long to fall back on her chain.
const settling_time = 5m

pub type FixCount = Int where it >= 2, "must be at least 2, or one wild fix could wake you"

// Receivers send a fix every second or two, so a shorter time would run out between good fixes.
pub type LostAfter = Duration where it >= 5s, "must be at least 5s"

pub type FrozenAfter = Duration where it >= 1m, "must be at least 1m"

pub data Plan {
  anchor: Position?,
  rig: Rig,
  fixes: FixCount,
  lost_after: LostAfter,
  frozen_after: FrozenAfter,
  creep: Creep,
  snooze: Duration,
}

// There's no circle while the anchor is unmarked.
pub fn Plan.radius(self, depth: Depth?) -> Metres? {
  claim if @anchor is none { result is none } else { result == @rig.radius(depth) }

  if @anchor is none { none } else { @rig.radius(depth) }
}

pub fn Plan.distance_to(self, position: Position) -> Distance? {
  position.seen_from(try @anchor).range()
}

pub type Gps = gps1 | gps2
pub type Standing = inside | outside | unmarked | doubted | repeated
pub type Whereabouts = at(Position) | no_fix | too_far_apart

// `joint` counts the fixes outside from the two receivers together. `heard_at` is when either last
// showed that it was working.
pub type Watch {
  pub readonly plan: Plan,
  pub readonly radius: Metres?,
  pub readonly depth: Depth? = none,
  pub readonly alarm: Alarm = Alarm.new(),
  pub readonly heard_at: Duration = 0s,
  pub readonly unmarked_since: Duration?,
  changed_at: Duration? = none,
  tide: Tide = Tide.new(),
  vane: Vane = Vane.new(),
  receivers: [Receiver; 2] = [Receiver.new(), Receiver.new()],
  joint: Streak = Streak.new(),
  next_drag_check: Duration = 0s,
}
  // The circle depends on nothing but what the crew entered, and the depth.
  claim @radius == @plan.radius(@depth)
  claim every method except [change] { identical(@plan, old @plan) }
  // An anchor that's unmarked is always being timed.
  claim (@unmarked_since is none) == (@plan.anchor is not none)
  claim every method except [change] { @unmarked_since == old @unmarked_since }
  // A drag is judged by no fix while the anchor is unmarked, or from the five minutes after a
  // change.
  claim if @plan.anchor is none { @drift(:gps1).is_blank() and @drift(:gps2).is_blank() }
  claim if @changed_at is some(at) {
    @drift(:gps1).begins_after(at, 5m) and @drift(:gps2).begins_after(at, 5m)
  }
  claim every method except [change] { @changed_at == old @changed_at }
  // Only a sounding or the time changes the depth.
  claim every method except [take_depth] { identical(@tide, old @tide) }
  claim every method except [take_depth, follow_tide, tick] { @depth == old @depth }
  // Nothing puts off the next look for a drag, but the look before it.
  claim every method except [tick, check_for_drag] { @next_drag_check == old @next_drag_check }
  // Only the crew can stop an alarm, or hold one back.
  claim every method except [silence] { carries_on(old @alarm, @alarm) }
  claim every method except [silence] { adds_no_silence(old @alarm, @alarm) }
  // Nothing but a fix changes what's known of the receivers.
  claim every method except [take_fix, note_contact] { keeps_receivers(old self, self) }
  // Nothing but a fix or a change starts a count again.
  claim every method except [take_fix, chart, count, change] { keeps_counts(old self, self) }

pub fn Watch.new(plan: Plan) -> Watch {
  claim identical(result.plan, plan)

  // Every danger can sound at once, and the time for lost feeds runs from the start.
  claim every danger: Danger { result.alarm.state(danger) is :armed }
  claim result.heard_at == 0s and result.next_drag_check == 0s
  claim result.receivers.all(receiver => not receiver.was_credible and receiver.leeway is :spent)
  claim if plan.anchor is none { result.unmarked_since == 0s }
  claim result.changed_at is none

  Watch {
    plan,
    radius: plan.radius(none),
    unmarked_since: if plan.anchor is none { 0s } else { none },
  }
}

pub fn Watch.change(edit self, anchor: Position?, chain: Length, now: Duration) {
  claim identical(@plan, Plan { ..old @plan, anchor, rig: Rig { ..old @plan.rig, chain } })
  claim identical(@vane, old @vane) and @changed_at == now

  // The counts start again, and so does the look for a drag.
  claim @joint.history == []
    and every gps: Gps { @streak(gps).history == [] and @drift(gps).is_blank() }

  // Only marking the anchor stops the time that it has been unmarked.
  claim if anchor is none { @unmarked_since == ((old @unmarked_since) else now) }

  // No alarm starts. The silences that were for the old circle end, as does that for an anchor
  // that's now marked. The one for lost feeds goes on.
  claim @alarm.since == old @alarm.since
  claim every danger: Danger {
    was = (old @alarm).state(danger)
    ends = danger is :outside | :dragging or (danger is :unmarked and anchor is not none)
    @alarm.state(danger) == if ends and was is :silenced(_) { State.armed } else { was }
  }

  @plan.anchor = anchor
  @plan.rig.chain = chain
  @radius = @plan.radius(@depth)
  @unmarked_since = if anchor is none { @unmarked_since else now } else { none }
  @changed_at = now
  for edit receiver in @receivers { receiver.start_again() }
  @joint = Streak.new()
  @alarm.rearm(:outside)
  @alarm.rearm(:dragging)
  if anchor is not none { @alarm.rearm(:unmarked) }
}

pub fn Watch.take_depth(edit self, depth: Depth, now: Duration) {
  claim @alarm == old @alarm and @heard_at == old @heard_at
  claim @tide.history == old @tide.history + [Sounding { at: now, depth }]
  claim @depth == @tide.depth(now)

  @tide.add(depth, now)
  @follow_tide(now)
}

fn Watch.follow_tide(edit self, now: Duration) {
  depth = @tide.depth(now)
  @depth = depth
  @radius = @plan.radius(depth)
}

pub fn Watch.take_wind(edit self, report: WindReport, now: Duration) {
  claim identical(self, Watch { ..old self, vane: @vane })

  @vane.add(report, now)
}

pub fn Watch.wind(self, now: Duration) -> Wind? { @vane.wind(now) }

pub fn Watch.heading(self, now: Duration) -> F64? { @vane.best_heading(now) }

pub fn Watch.is_frozen(self, gps: Gps) -> Bool {
  claim result == ends_in_stay(@receiver(gps).stay.history, @plan.frozen_after)

  @receivers[Int(gps)].is_frozen(@plan.frozen_after)
}

// Where this receiver's latest credible fix was, however old it is.
pub fn Watch.last_position(self, gps: Gps) -> Position? {
  @receivers[Int(gps)].stay.latest?.position
}

// The boat is midway between the receivers that have a live position, unless they disagree.
pub fn Watch.boat(self, now: Duration) -> Whereabouts {
  match (@live_position(:gps1, now), @live_position(:gps2, now)) {
    (some(one), some(other)) => {
      allowed = @plan.rig.antenna + @plan.rig.margin
      if one.seen_from(other).range() > allowed {
        :too_far_apart
      } else {
        :at(one.midway_to(other))
      }
    }
    (some(only), none) | (none, some(only)) => :at(only)
    (none, none) => :no_fix
  }
}

fn Watch.live_position(self, gps: Gps, now: Duration) -> Position? {
  // It's the latest credible fix, unless that's over 5 s old or the receiver is frozen.
  spec history = @receiver(gps).stay.history
  claim if history.last() is some(last)
      and now - last.at <= 5s
      and not ends_in_stay(history, @plan.frozen_after) {
    identical(result, last.position)
  } else {
    result is none
  }

  latest = try @receivers[Int(gps)].stay.latest
  if now - latest.at > max_fix_age or @is_frozen(gps) { none } else { latest.position }
}

pub fn Watch.take_fix(edit self, gps: Gps, fix: Fix, now: Duration) -> Standing {
  // The fix is judged by its own receiver, and leaves the other alone.
  spec sighting = Sighting { fix, at: now }
  spec before = (old self).receiver(gps)
  spec due_contact = before.contact_from(sighting, (old @plan).frozen_after)
  claim (result is :repeated) == before.judge.is_repeat(sighting)
  claim @receiver(gps).remembers(before, sighting)
  claim @receiver(gps).has_credit_from(before, sighting, due_contact)
  claim identical(@receivers[1 - Int(gps)], (old @receivers)[1 - Int(gps)])

  claim @has_noted(old self, due_contact, now) and starts_at(old @alarm, @alarm, now)

  // Only a credible fix is counted or watched for a drag, and only one that's outside sounds an
  // alarm.
  claim if before.judge.believes(sighting) {
    result == (old self).standing_of(fix.position)
      and @has_charted(old self, gps, fix.position, now)
  } else {
    result is :doubted | :repeated and keeps_counts(old self, self)
  }

  claim if result is :outside { @sounds_if_due(gps, now) }
  claim @sounds_only_if_due(old self, gps, result)

  (verdict, contact) = @receivers[Int(gps)].take_fix(Sighting { fix, at: now }, @plan.frozen_after)
  @note_contact(contact, now)
  match verdict {
    :credible => @chart(gps, fix.position, now)
    :doubted => :doubted
    :repeated(_) => :repeated
  }
}

fn Watch.note_contact(edit self, contact: Contact, now: Duration) {
  match contact {
    :fresh => {
      @heard_at = now
      @alarm.rearm(:lost)
    }
    :forgiven => if @alarm.state(:lost) is not :silenced(_) { @heard_at = now }
    :missed => {}
  }
}

// Measures a credible fix from the anchor, for the circle and for a drag.
fn Watch.chart(edit self, gps: Gps, position: Position, now: Duration) -> Standing {
  (some(anchor), some(radius)) = (@plan.anchor, @radius) else return :unmarked
  point = position.seen_from(anchor)
  is_settling = @changed_at is some(change) and now - change < settling_time
  if not is_settling {
    @receivers[Int(gps)].watch_for_drag(position, point, @wind(now), now)
  }

  is_outside = point.range() > radius
  @count(gps, is_outside, now)
  if is_outside { :outside } else { :inside }
}

fn Watch.count(edit self, gps: Gps, is_outside: Bool, now: Duration) {
  claim starts_at(old @alarm, @alarm, now)
  claim @streak(gps).history == (old self).streak(gps).history + [is_outside]
  claim @joint.history == old @joint.history + [is_outside]
  claim identical(@receivers[1 - Int(gps)], (old @receivers)[1 - Int(gps)])

  @receivers[Int(gps)].count(is_outside)
  @joint.add(is_outside)

  own = @receivers[Int(gps)].streak.length
  if own == @plan.fixes or @joint.length == @plan.fixes { @alarm.rearm(:outside) }
  if max(own, @joint.length) >= @plan.fixes { @alarm.raise(:outside, now) }
}

// Notices what comes only from time passing. Call it several times in each `lead_time`.
pub fn Watch.tick(edit self, now: Duration) {
  claim @depth == @tide.depth(now)
  claim @heard_at == old @heard_at
  claim if now - @heard_at >= @plan.lost_after - 1s {
    @alarm.is_known(:lost, now)
  } else {
    @alarm.state(:lost) == (old @alarm).state(:lost)
  }

  claim if @unmarked_since is some(since) and now - since >= 15m - 1s {
    @alarm.is_known(:unmarked, now)
  } else {
    @alarm.state(:unmarked) == (old @alarm).state(:unmarked)
  }

  claim @alarm.state(:outside) == (old @alarm).state(:outside)
  claim starts_at(old @alarm, @alarm, now)

  // It looks for a drag every ten seconds.
  claim @next_drag_check
    == if now >= old @next_drag_check { now + 10s } else { old @next_drag_check }

  // One receiver's wandering never sounds the drag alarm while the other shows the boat holding.
  spec drifts = [(old self).drift(:gps1), (old self).drift(:gps2)]
  claim if show_holding(drifts[0], drifts[1], @plan.creep, now) {
    @alarm.state(:dragging) == (old @alarm).state(:dragging)
  }

  // Nor does one wild fix, from either receiver or from each.
  claim if drifts.all(history => history.lies_still(@plan.creep)) {
    @alarm.state(:dragging) == (old @alarm).state(:dragging)
  }

  // Nor does anything while the anchor is unmarked, or she may be falling back on new chain.
  claim if @plan.anchor is none or (@changed_at is some(at) and 0s <= at <= now and now - at < 9m) {
    @alarm.state(:dragging) == (old @alarm).state(:dragging)
  }

  // Nor does a swing, or anything else that's short of a drag on this chain at this depth.
  claim @alarm.state(:dragging) == (old @alarm).state(:dragging) or drifts.any(history => {
    reach = @plan.rig.reach(@depth)
    history.has_drag(reach, @plan.creep, now) and not history.lies_slack(reach, now)
  })

  // A plain, steady drag sounds the alarm, whether both receivers show it or one has failed.
  claim every i in 0..2 {
    if now >= old @next_drag_check
        and show_plain_drag(drifts[i], drifts[1 - i], @plan.rig.reach(@depth), @plan.creep, now) {
      @alarm.is_known(:dragging, now)
    }
  }

  // A receiver that's dead, or gives one position, never hides a drag that the other shows.
  claim every i in 0..2 {
    if now >= old @next_drag_check
        and drifts[i].shows_drag_alone(drifts[1 - i], @plan.rig.reach(@depth), @plan.creep, now) {
      @alarm.is_known(:dragging, now)
    }
  }

  @follow_tide(now)
  if now - @heard_at >= @plan.lost_after - lead_time { @alarm.raise(:lost, now) }
  if @unmarked_since is some(since) and now - since >= max_unmarked - lead_time {
    @alarm.raise(:unmarked, now)
  }

  if now >= @next_drag_check { @check_for_drag(now) }
}

fn Watch.check_for_drag(edit self, now: Duration) {
  @next_drag_check = now + drag_check_interval
  reach = @plan.rig.reach(@depth)
  [one, other] = @receivers
  if one.drift.is_dragging(other.drift, reach, @plan.creep, now)
      or other.drift.is_dragging(one.drift, reach, @plan.creep, now) {
    @alarm.raise(:dragging, now)
  }
}

pub fn Watch.silence(edit self, now: Duration) {
  // Nothing changes but the alarm, so the circle stays as it is, now and later.
  claim identical(self, Watch { ..old self, alarm: @alarm })
  claim not @alarm.is_sounding()

  // Only what was sounding is silenced, and only for the set time.
  claim every danger: Danger {
    was = (old @alarm).state(danger)
    @alarm.state(danger) == if was is :sounding { State.silenced(now + @plan.snooze) } else { was }
  }

  @alarm.silence(until: now + @plan.snooze)
}

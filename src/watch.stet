// The watch's rules. They use no ports, and `now` is always the time since the watch began.
import ./alarm { Alarm, Danger, State, adds_no_silence, carries_on, starts_at }
import ./circle { Length, Rig }
import ./drift { Creep, Drift, show_holding, show_plain_drag }
import ./geo { Distance, Metres, Position, centre }
import ./leeway { Leeway }
import ./nmea { Depth, Fix, Wind, WindReport }
import ./judge { Judge, Repeat, could_follow }
import ./sighting { Sighting }
import ./stay { Stay, Visit, ends_in_stay }
import ./streak { Streak, ends_outside }
import ./tide { Sounding, Tide }
import ./vane { Vane }

// An alarm with a time limit is raised this much early, so that its command has started in time.
const lead_time = 1s

const max_unmarked = 15m

// An older fix doesn't say where the boat is.
const max_fix_age = 5s

const drag_check_interval = 10s

// After a change, the boat has this long to fall back on her chain.
const settling_time = 5m

pub type FixCount = Int where it >= 2, "must be at least 2, or one wild fix could wake you"

// Receivers send a fix every second or two, so a shorter time would run out between good fixes.
pub type LostAfter = Duration where it >= 5s, "must be at least 5s"

pub type FrozenAfter = Duration where it >= 1m, "must be at least 1m"

pub data Plan {
  anchor: Position?,
  rig: Rig,
  fixes: FixCount,
  lost_after: LostAfter,
  frozen_after: FrozenAfter,
  creep: Creep,
  snooze: Duration,
}

// There's no circle while the anchor is unmarked.
pub fn Plan.radius(self, depth: Depth?) -> Metres? {
  claim if @anchor is none { result is none } else { result == @rig.radius(depth) }

  if @anchor is none { none } else { @rig.radius(depth) }
}

pub fn Plan.distance_to(self, position: Position) -> Distance? {
  position.seen_from(try @anchor).range()
}

pub type Gps = gps1 | gps2
pub type Standing = inside | outside | unmarked | doubted | repeated
pub type Whereabouts = at(Position) | no_fix | too_far_apart

// `streaks` counts each receiver's fixes, and `joint` counts the two together. `heard_at` is when
// either last showed that it was working.
pub type Watch {
  pub readonly plan: Plan,
  pub readonly radius: Metres?,
  pub readonly depth: Depth? = none,
  pub readonly alarm: Alarm = Alarm.new(),
  pub readonly heard_at: Duration = 0s,
  pub readonly unmarked_since: Duration?,
  changed_at: Duration? = none,
  tide: Tide = Tide.new(),
  vane: Vane = Vane.new(),
  receivers: [Judge; 2] = [Judge.new(), Judge.new()],
  was_credible: [Bool; 2] = [false; 2],
  leeways: [Leeway; 2] = [:spent; 2],
  stays: [Stay; 2] = [Stay.new(), Stay.new()],
  streaks: [Streak; 2] = [Streak.new(), Streak.new()],
  joint: Streak = Streak.new(),
  drifts: [Drift; 2] = [Drift.new(), Drift.new()],
  next_drag_check: Duration = 0s,
}
  // The circle depends on nothing but what the crew entered, and the depth.
  claim @radius == @plan.radius(@depth)
  claim every method except [change] { identical(@plan, old @plan) }
  // An anchor that's unmarked is always being timed.
  claim (@unmarked_since is none) == (@plan.anchor is not none)
  claim every method except [change] { @unmarked_since == old @unmarked_since }
  // A drag is judged by no fix while the anchor is unmarked, or from the five minutes after a
  // change.
  claim if @plan.anchor is none { @drifts[0].is_blank() and @drifts[1].is_blank() }
  claim if @changed_at is some(at) {
    @drifts[0].begins_after(at, 5m) and @drifts[1].begins_after(at, 5m)
  }
  claim every method except [change] { @changed_at == old @changed_at }
  // Only a sounding or the time changes the depth.
  claim every method except [take_depth] { identical(@tide, old @tide) }
  claim every method except [take_depth, follow_tide, tick] { @depth == old @depth }
  // Nothing puts off the next look for a drag, but the look before it.
  claim every method except [tick, check_for_drag] { @next_drag_check == old @next_drag_check }
  // Only the crew can stop an alarm, or hold one back.
  claim every method except [silence] { carries_on(old @alarm, @alarm) }
  claim every method except [silence] { adds_no_silence(old @alarm, @alarm) }
  // Nothing but a fix changes what's known of the receivers.
  claim every method except [take_fix, note_contact, note_repeat] {
    keeps_receivers(old self, self)
  }
  // Nothing but a fix or a change starts a count again.
  claim every method except [take_fix, count, change] { keeps_counts(old self, self) }

pub spec fn keeps_receivers(before: Watch, after: Watch) -> Bool {
  identical(after.receivers, before.receivers)
    and after.was_credible == before.was_credible
    and after.leeways == before.leeways
    and after.heard_at == before.heard_at
    and identical(after.stays, before.stays)
}

spec fn keeps_counts(before: Watch, after: Watch) -> Bool {
  identical(after.streaks, before.streaks)
    and identical(after.joint, before.joint)
    and identical(after.drifts, before.drifts)
}

pub fn Watch.new(plan: Plan) -> Watch {
  claim identical(result.plan, plan)

  // Every danger can sound at once, and the time for lost feeds runs from the start.
  claim every danger: Danger { result.alarm.state(danger) is :armed }
  claim result.heard_at == 0s and result.was_credible == [false, false]
  claim result.leeways == [:spent, :spent] and result.next_drag_check == 0s
  claim if plan.anchor is none { result.unmarked_since == 0s }
  claim result.changed_at is none

  Watch {
    plan,
    radius: plan.radius(none),
    unmarked_since: if plan.anchor is none { 0s } else { none },
  }
}

pub fn Watch.change(edit self, anchor: Position?, chain: Length, now: Duration) {
  claim identical(@plan, Plan { ..old @plan, anchor, rig: Rig { ..old @plan.rig, chain } })
  claim identical(@vane, old @vane) and @changed_at == now

  // The counts start again, and so does the look for a drag.
  claim @joint.history == []
    and every gps: Gps { @streak(gps).history == [] and @drift(gps).is_blank() }

  // Only marking the anchor stops the time that it has been unmarked.
  claim if anchor is none { @unmarked_since == ((old @unmarked_since) else now) }

  // No alarm starts. The silences that were for the old circle end, as does that for an anchor
  // that's now marked. The one for lost feeds goes on.
  claim @alarm.since == old @alarm.since
  claim every danger: Danger {
    was = (old @alarm).state(danger)
    ends = danger is :outside | :dragging or (danger is :unmarked and anchor is not none)
    @alarm.state(danger) == if ends and was is :silenced(_) { State.armed } else { was }
  }

  @plan.anchor = anchor
  @plan.rig.chain = chain
  @radius = @plan.radius(@depth)
  @unmarked_since = if anchor is none { @unmarked_since else now } else { none }
  @changed_at = now
  @streaks = [Streak.new(), Streak.new()]
  @joint = Streak.new()
  @drifts = [Drift.new(), Drift.new()]
  @alarm.rearm(:outside)
  @alarm.rearm(:dragging)
  if anchor is not none { @alarm.rearm(:unmarked) }
}

pub fn Watch.take_depth(edit self, depth: Depth, now: Duration) {
  claim @alarm == old @alarm and @heard_at == old @heard_at
  claim @tide.history == old @tide.history + [Sounding { at: now, depth }]
  claim @depth == @tide.depth(now)

  @tide.add(depth, now)
  @follow_tide(now)
}

fn Watch.follow_tide(edit self, now: Duration) {
  depth = @tide.depth(now)
  @depth = depth
  @radius = @plan.radius(depth)
}

pub fn Watch.take_wind(edit self, report: WindReport, now: Duration) {
  claim identical(self, Watch { ..old self, vane: @vane })

  @vane.add(report, now)
}

pub fn Watch.wind(self, now: Duration) -> Wind? { @vane.wind(now) }

pub fn Watch.heading(self, now: Duration) -> F64? { @vane.best_heading(now) }

pub fn Watch.is_frozen(self, gps: Gps) -> Bool {
  claim result == ends_in_stay(@stay(gps).history, @plan.frozen_after)

  @stays[Int(gps)].has_lasted(@plan.frozen_after)
}

// The boat is midway between the receivers that have a live position, unless they disagree.
pub fn Watch.boat(self, now: Duration) -> Whereabouts {
  match (@live_position(:gps1, now), @live_position(:gps2, now)) {
    (some(one), some(other)) => {
      allowed = @plan.rig.antenna + @plan.rig.margin
      if one.seen_from(other).range() > allowed {
        :too_far_apart
      } else {
        :at(one.midway_to(other))
      }
    }
    (some(only), none) | (none, some(only)) => :at(only)
    (none, none) => :no_fix
  }
}

fn Watch.live_position(self, gps: Gps, now: Duration) -> Position? {
  // It's the latest credible fix, unless that's over 5 s old or the receiver is frozen.
  spec history = @stay(gps).history
  claim if history.last() is some(last)
      and now - last.at <= 5s
      and not ends_in_stay(history, @plan.frozen_after) {
    identical(result, last.position)
  } else {
    result is none
  }

  latest = try @stays[Int(gps)].latest
  if now - latest.at > max_fix_age or @is_frozen(gps) { none } else { latest.position }
}

pub fn Watch.take_fix(edit self, gps: Gps, fix: Fix, now: Duration) -> Standing {
  spec point = if (old @plan).anchor is some(marked) {
    fix.position.seen_from(marked)
  } else {
    centre
  }

  spec seen = Sighting { fix, at: now }
  spec is_credible = (old self).receiver(gps).believes(seen)
  spec is_charted = is_credible and (old @plan).anchor is not none
  spec is_out = is_charted and point.range() > (old @plan).rig.radius(old @depth)
  claim (result is :outside) == is_out and (result is :inside) == (is_charted and not is_out)
  claim (result is :unmarked) == (is_credible and not is_charted)

  // It's judged by its own receiver's last two fixes, whether or not they were credible.
  spec before = (old self).receiver(gps)
  spec jumps = if before.is_jump(seen) { before.jumps + 1 } else { 0 }
  claim (result is :repeated) == before.is_repeat(seen)
  claim if result is :repeated {
    @receiver(gps).ignores(before, seen)
  } else {
    @receiver(gps).follows(before, seen) and @receiver(gps).jumps == jumps
  }

  claim @receiver(gps).archive.keeps(seen)
  claim @receiver(gps).archive.loses_nothing(before.archive, now)
  claim every other: Gps {
    other == gps or identical(@receiver(other), (old self).receiver(other))
  }

  // With the anchor marked, each credible fix is counted, by where it is. No other fix is.
  spec counted = if is_charted { [is_out] } else { [] }
  claim @streak(gps).history == (old self).streak(gps).history + counted
  claim @joint.history == old @joint.history + counted
  claim every other: Gps {
    other == gps or identical(@streak(other), (old self).streak(other))
  }

  // From five minutes after a change, each of those is watched for a drag, with the wind at the
  // time. No other fix is.
  claim if is_charted and not ((old @changed_at) is some(at) and now - at < 5m) {
    @drift(gps).follows((old self).drift(gps), fix.position, point, (old self).wind(now), now)
  } else {
    identical(@drift(gps), (old self).drift(gps))
  }

  claim every other: Gps {
    other == gps or identical(@drift(other), (old self).drift(other))
  }

  // Only its own credible fixes freeze a receiver, or thaw it.
  spec visits = if is_credible { [Visit { position: fix.position, at: now }] } else { [] }
  claim identical(@stay(gps).history, (old self).stay(gps).history + visits)
  claim every other: Gps {
    other == gps or identical(@stay(other), (old self).stay(other))
  }

  // The fix that makes up the set number sounds the alarm, even if it had been silenced. Later ones
  // sound it again once the silence is over.
  claim if is_out and @is_outside_for(gps, @plan.fixes) { @alarm.is_known(:outside, now) }
  claim if is_out and (@streak(gps).length == @plan.fixes or @joint.length == @plan.fixes) {
    @alarm.is_sounding(:outside)
  }

  // No other fix sounds any alarm, so it takes at least two that are outside.
  claim every danger: Danger {
    if @alarm.is_sounding(danger) and not (old @alarm).is_sounding(danger) {
      danger is :outside
        and is_out
        and @is_outside_for(gps, @plan.fixes)
        and @is_outside_for(gps, 2)
    }
  }

  claim starts_at(old @alarm, @alarm, now)

  // A credible fix puts off the alarm for lost feeds, and so does the first doubted one after it.
  // That also ends its silence, which was for the last outage. A repeat that's forgiven puts it off
  // too, but ends no silence. No other fix does, and nor does any from a frozen receiver, or from
  // one whose last three fixes were all jumps.
  spec had_credit = (old @was_credible)[Int(gps)]
  spec leeway = (old @leeways)[Int(gps)]
  spec repeat = before.kind_of_repeat(seen)
  spec is_fresh = (is_credible or (result is :doubted and had_credit)) and jumps < 3
  spec is_forgiven = result is :repeated
    and leeway.forgives(repeat)
    and (old @alarm).state(:lost) is not :silenced(_)
  claim if (is_fresh or is_forgiven) and not @is_frozen(gps) {
    @heard_at == now and @alarm.state(:lost) is not :silenced(_)
  } else {
    @heard_at == old @heard_at and @alarm.state(:lost) == (old @alarm).state(:lost)
  }

  claim @was_credible[Int(gps)] == (is_credible or (result is :repeated and had_credit))
  claim if result is :repeated {
    @leeways[Int(gps)].follows(leeway, repeat, now)
  } else {
    @leeways[Int(gps)]
      == if is_fresh and not @is_frozen(gps) { Leeway.full(now) } else { Leeway.spent }
  }

  claim @leeways[1 - Int(gps)] == (old @leeways)[1 - Int(gps)]

  sighting = Sighting { fix, at: now }
  verdict = @receivers[Int(gps)].weigh(sighting)
  if verdict is :repeated(kind) {
    @note_repeat(gps, kind, now)
    return :repeated
  }

  if verdict is :credible { @stays[Int(gps)].add(fix.position, now) }
  @note_contact(gps, verdict is :credible, now)
  if verdict is :doubted { return :doubted }

  (some(anchor), some(radius)) = (@plan.anchor, @radius) else return :unmarked
  charted = fix.position.seen_from(anchor)
  is_settling = @changed_at is some(change) and now - change < settling_time
  if not is_settling {
    @drifts[Int(gps)].add(fix.position, charted, @wind(now), now)
  }

  is_outside = charted.range() > radius
  @count(gps, is_outside, now)
  if is_outside { :outside } else { :inside }
}

spec fn Watch.receiver(self, gps: Gps) -> Judge { @receivers[Int(gps)] }

spec fn Watch.drift(self, gps: Gps) -> Drift { @drifts[Int(gps)] }

spec fn Watch.stay(self, gps: Gps) -> Stay { @stays[Int(gps)] }

spec fn Watch.streak(self, gps: Gps) -> Streak { @streaks[Int(gps)] }

// The last `count` credible fixes were all outside, from this receiver or from the two together.
spec fn Watch.is_outside_for(self, gps: Gps, count: Int) -> Bool {
  ends_outside(@streak(gps).history, count) or ends_outside(@joint.history, count)
}

// One wild fix mustn't make a gap that wakes the crew, but a run of them is a lost receiver.
fn Watch.note_contact(edit self, gps: Gps, is_credible: Bool, now: Duration) {
  is_heard = (is_credible or @was_credible[Int(gps)])
    and not @receivers[Int(gps)].is_jumping()
    and not @is_frozen(gps)
  if is_heard {
    @heard_at = now
    @alarm.rearm(:lost)
  }

  @was_credible[Int(gps)] = is_credible
  @leeways[Int(gps)] = if is_heard { :full(now) } else { :spent }
}

fn Watch.note_repeat(edit self, gps: Gps, repeat: Repeat, now: Duration) {
  is_heard = @leeways[Int(gps)].forgive(repeat, now) and not @is_frozen(gps)
  if is_heard and @alarm.state(:lost) is not :silenced(_) { @heard_at = now }
}

fn Watch.count(edit self, gps: Gps, is_outside: Bool, now: Duration) {
  claim starts_at(old @alarm, @alarm, now)
  claim @streak(gps).history == (old self).streak(gps).history + [is_outside]
  claim @joint.history == old @joint.history + [is_outside]
  claim identical(@streaks[1 - Int(gps)], (old @streaks)[1 - Int(gps)])

  @streaks[Int(gps)].add(is_outside)
  @joint.add(is_outside)

  own = @streaks[Int(gps)].length
  if own == @plan.fixes or @joint.length == @plan.fixes { @alarm.rearm(:outside) }
  if max(own, @joint.length) >= @plan.fixes { @alarm.raise(:outside, now) }
}

// Notices what comes only from time passing. Call it several times in each `lead_time`.
pub fn Watch.tick(edit self, now: Duration) {
  claim @depth == @tide.depth(now)
  claim @heard_at == old @heard_at
  claim if now - @heard_at >= @plan.lost_after - 1s {
    @alarm.is_known(:lost, now)
  } else {
    @alarm.state(:lost) == (old @alarm).state(:lost)
  }

  claim if @unmarked_since is some(since) and now - since >= 15m - 1s {
    @alarm.is_known(:unmarked, now)
  } else {
    @alarm.state(:unmarked) == (old @alarm).state(:unmarked)
  }

  claim @alarm.state(:outside) == (old @alarm).state(:outside)
  claim starts_at(old @alarm, @alarm, now)

  // It looks for a drag every ten seconds.
  claim @next_drag_check
    == if now >= old @next_drag_check { now + 10s } else { old @next_drag_check }

  // One receiver's wandering never sounds the drag alarm while the other shows the boat holding.
  claim if show_holding(old @drifts[0], old @drifts[1], @plan.creep, now) {
    @alarm.state(:dragging) == (old @alarm).state(:dragging)
  }

  // Nor does one wild fix, from either receiver or from each.
  claim if (old @drifts).all(history => history.lies_still(@plan.creep)) {
    @alarm.state(:dragging) == (old @alarm).state(:dragging)
  }

  // Nor does anything while the anchor is unmarked, or she may be falling back on new chain.
  claim if @plan.anchor is none or (@changed_at is some(at) and 0s <= at <= now and now - at < 9m) {
    @alarm.state(:dragging) == (old @alarm).state(:dragging)
  }

  // Nor does a swing, or anything else that's short of a drag on this chain at this depth.
  claim @alarm.state(:dragging) == (old @alarm).state(:dragging) or (old @drifts).any(history => {
    reach = @plan.rig.reach(@depth)
    history.has_drag(reach, @plan.creep, now) and not history.lies_slack(reach, now)
  })

  // A plain, steady drag sounds the alarm, whether both receivers show it or one has failed.
  claim every i in 0..2 {
    if now >= old @next_drag_check
        and show_plain_drag(
          (old @drifts)[i],
          (old @drifts)[1 - i],
          @plan.rig.reach(@depth),
          @plan.creep,
          now,
        ) {
      @alarm.is_known(:dragging, now)
    }
  }

  // A dead or frozen receiver never hides a drag that the other shows.
  claim every i in 0..2 {
    if now >= old @next_drag_check
        and (old @drifts)[i].shows_drag_alone(
          (old @drifts)[1 - i],
          @plan.rig.reach(@depth),
          @plan.creep,
          now,
        ) {
      @alarm.is_known(:dragging, now)
    }
  }

  @follow_tide(now)
  if now - @heard_at >= @plan.lost_after - lead_time { @alarm.raise(:lost, now) }
  if @unmarked_since is some(since) and now - since >= max_unmarked - lead_time {
    @alarm.raise(:unmarked, now)
  }

  if now >= @next_drag_check { @check_for_drag(now) }
}

fn Watch.check_for_drag(edit self, now: Duration) {
  @next_drag_check = now + drag_check_interval
  reach = @plan.rig.reach(@depth)
  [first, second] = @drifts
  if first.is_dragging(second, reach, @plan.creep, now)
      or second.is_dragging(first, reach, @plan.creep, now) {
    @alarm.raise(:dragging, now)
  }
}

pub fn Watch.silence(edit self, now: Duration) {
  // Nothing changes but the alarm, so the circle stays as it is, now and later.
  claim identical(self, Watch { ..old self, alarm: @alarm })
  claim @alarm.since is none

  // Only what was sounding is silenced, and only for the set time.
  claim every danger: Danger {
    was = (old @alarm).state(danger)
    @alarm.state(danger) == if was is :sounding { State.silenced(now + @plan.snooze) } else { was }
  }

  @alarm.silence(until: now + @plan.snooze)
}

// This is only here for its claim. From any state, a receiver gives a credible fix, then one with
// any place and any time, and then a new one that could follow the first. The watch checks the time
// after each. The last is believed unless the wild one took its time, so the same goes for any
// later wild fix, or a good one whose time was taken. A receiver that's frozen is left out, since
// it's lost with or without a wild fix. If the first fix was a jump too, that can make three in a
// row, so the last is believed but the alarm may sound. So it may if the wild fix is stale, and the
// last repeats it.
pub fn a_wild_fix_loses_no_receiver(
  take watch: Watch,
  gps: Gps,
  good: Sighting,
  wild: Sighting,
  next: Sighting,
  checks: [Duration; 3],
) -> Bool {
  spec in_time = (old watch).plan.lost_after - 1s
  claim if (old watch).receiver(gps).believes(good)
      and could_follow(good, next)
      and not (old watch).receiver(gps).is_repeat(next)
      and next.fix.second != good.fix.second
      and checks[0] - good.at < in_time
      and checks[1] - wild.at < in_time
      and checks[2] - next.at < in_time
      and not (old watch).alarm.is_sounding(:lost) {
    result
  }

  _ = watch.take_fix(gps, good.fix, good.at)
  if watch.is_frozen(gps) { return true }
  had_jumped = watch.receivers[Int(gps)].jumps > 0
  spec is_steady = (old watch).receiver(gps).believes(good) and not had_jumped
  prove if is_steady { watch.heard_at == good.at }
  watch.tick(checks[0])
  spec after_good = watch.receiver(gps)
  was_stale = watch.take_fix(gps, wild.fix, wild.at) is :repeated
  if watch.is_frozen(gps) and wild.fix.position == good.fix.position { return true }
  prove if is_steady { watch.heard_at == wild.at }
  prove if is_steady and not was_stale { watch.leeways[Int(gps)] is :full(_) }
  watch.tick(checks[1])
  spec after_wild = watch.receiver(gps)
  standing = watch.take_fix(gps, next.fix, next.at)
  prove if next.fix.second != good.fix.second and after_good.is_repeat(next) {
    (old watch).receiver(gps).is_repeat(next)
  }

  prove if next.fix.second != wild.fix.second and after_wild.is_repeat(next) {
    after_good.is_repeat(next)
  }

  prove if wild.fix.second != good.fix.second and after_good.is_repeat(wild) {
    (old watch).receiver(gps).is_repeat(wild)
  }

  prove if identical(after_good.last, good) {
    identical(after_wild.last, good) or identical(after_wild.earlier, good)
  }

  prove if wild.fix.second != next.fix.second
      and identical(after_good.last, good)
      and could_follow(good, next)
      and not after_wild.is_repeat(next) {
    after_wild.believes(next)
  }

  prove if after_wild.believes(next) { standing is :inside | :outside | :unmarked }
  prove if (old watch).receiver(gps).believes(good) { identical(after_good.last, good) }
  prove if is_steady and not watch.is_frozen(gps) and standing is :inside | :outside | :unmarked {
    watch.heard_at == next.at
  }

  if not watch.is_frozen(gps) { watch.tick(checks[2]) }
  (standing is :inside | :outside | :unmarked or next.fix.second == wild.fix.second)
    and (had_jumped or (was_stale and standing is :repeated) or not watch.alarm.is_sounding(:lost))
}

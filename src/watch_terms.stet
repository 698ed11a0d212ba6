// The terms that the watch's claims use. They spell out their own numbers, so that a slip in the
// code's constants can't change them too.
part of watch

pub spec fn keeps_receivers(before: Watch, after: Watch) -> Bool {
  after.heard_at == before.heard_at
    and every gps: Gps { after.receiver(gps).has_health_of(before.receiver(gps)) }
}

spec fn keeps_counts(before: Watch, after: Watch) -> Bool {
  identical(after.joint, before.joint)
    and every gps: Gps { after.receiver(gps).has_counts_of(before.receiver(gps)) }
}

spec fn Watch.receiver(self, gps: Gps) -> Receiver { @receivers[Int(gps)] }

spec fn Watch.drift(self, gps: Gps) -> Drift { @receiver(gps).drift }

spec fn Watch.streak(self, gps: Gps) -> Streak { @receiver(gps).streak }

// A fresh fix puts off the alarm for lost feeds, and ends its silence. One that's forgiven puts it
// off too, unless it has been silenced. No other fix does either.
spec fn Watch.has_noted(self, before: Watch, contact: Contact, now: Duration) -> Bool {
  was = before.alarm.state(:lost)
  if contact is :fresh or (contact is :forgiven and was is not :silenced(_)) {
    @heard_at == now and @alarm.state(:lost) is not :silenced(_)
  } else {
    @heard_at == before.heard_at and @alarm.state(:lost) == was
  }
}

// Where a credible fix stands.
spec fn Watch.standing_of(self, position: Position) -> Standing {
  anchor = @plan.anchor else return :unmarked
  if position.seen_from(anchor).range() > @plan.rig.radius(@depth) { :outside } else { :inside }
}

// With the anchor marked, a credible fix is counted, by where it is. From five minutes after a
// change, it's also watched for a drag, with the wind at the time.
spec fn Watch.has_charted(
  self,
  before: Watch,
  gps: Gps,
  position: Position,
  now: Duration,
) -> Bool {
  anchor = before.plan.anchor else return keeps_counts(before, self)
  is_outside = before.standing_of(position) is :outside
  is_watched = if before.changed_at is some(at) and now - at < 5m {
    identical(@drift(gps), before.drift(gps))
  } else {
    @drift(gps)
      .follows(before.drift(gps), position, position.seen_from(anchor), before.wind(now), now)
  }

  is_watched
    and @streak(gps).history == before.streak(gps).history + [is_outside]
    and @joint.history == before.joint.history + [is_outside]
}

// The fix that makes up the set number sounds the alarm, even if it had been silenced. Later ones
// sound it again once the silence is over.
spec fn Watch.sounds_if_due(self, gps: Gps, now: Duration) -> Bool {
  makes_the_number = @streak(gps).length == @plan.fixes or @joint.length == @plan.fixes
  (not makes_the_number or @alarm.is_sounding_for(:outside))
    and (not @is_outside_for(gps, @plan.fixes) or @alarm.is_known(:outside, now))
}

// No other fix sounds any alarm, so it takes at least two that are outside.
spec fn Watch.sounds_only_if_due(self, before: Watch, gps: Gps, standing: Standing) -> Bool {
  every danger: Danger {
    if @alarm.is_sounding_for(danger) and not before.alarm.is_sounding_for(danger) {
      danger is :outside
        and standing is :outside
        and @is_outside_for(gps, @plan.fixes)
        and @is_outside_for(gps, 2)
    }
  }
}

// The last `count` credible fixes were all outside, from this receiver or from the two together.
spec fn Watch.is_outside_for(self, gps: Gps, count: Int) -> Bool {
  ends_outside(@streak(gps).history, count) or ends_outside(@joint.history, count)
}

// Shows that one wild fix can't make the watch lose a receiver. That takes three fixes in a row, so
// these functions play them. They're only here for their claims.
part of watch

// A fix comes, and the watch next checks the time at `checked_at`.
pub data Turn { seen: Sighting, checked_at: Duration }

// How a turn left the watch.
pub data Outcome { standing: Standing, is_frozen: Bool, is_lost: Bool }

pub data Outcomes { good: Outcome, wild: Outcome, next: Outcome }

// From any state, a receiver gives a good fix, then one with any place and any time, and then
// another good one. Once that's believed, the same goes for any later wild fix.
pub fn a_wild_fix_loses_no_receiver(
  take watch: Watch,
  gps: Gps,
  good: Turn,
  wild: Turn,
  next: Turn,
) -> Outcomes {
  spec judge = (old watch).receiver(gps).judge

  // The first fix is credible, and the last is a new one that could follow it.
  proved require judge.believes(good.seen) and could_follow(good.seen, next.seen)
  proved require not judge.is_repeat(next.seen) and next.seen.fix.second != good.seen.fix.second

  // The alarm isn't sounding yet, and each turn is too short for it.
  spec in_time = (old watch).plan.lost_after - 1s
  proved require not watch.alarm.is_sounding_for(:lost)
  proved require good.lasts() < in_time and wild.lasts() < in_time and next.lasts() < in_time

  // The last fix is believed, unless the wild one took its time.
  claim next.seen.fix.second == wild.seen.fix.second
    or result.next.standing is :inside | :outside | :unmarked

  // The alarm for lost feeds stays quiet, unless the receiver has failed in some other way too.
  claim if not has_failed_too(judge, good.seen, wild.seen, result) {
    not result.wild.is_lost and (result.next.is_frozen or not result.next.is_lost)
  }

  after_good = take_turn(edit watch, gps, good)
  spec judge_of_wild = watch.receiver(gps).judge
  prove identical(judge_of_wild.last, good.seen)
  prove not judge_of_wild.is_repeat(next.seen)
  spec is_steady = not judge.is_jump(good.seen) and not after_good.is_frozen
  prove if is_steady {
    judge_of_wild.jumps == 0 and watch.receiver(gps).was_credible
  }

  prove if is_steady {
    watch.receiver(gps).leeway is :full(_) and not after_good.is_lost
  }

  after_wild = take_turn(edit watch, gps, wild)
  spec judge_of_next = watch.receiver(gps).judge
  prove identical(judge_of_next.last, good.seen) or identical(judge_of_next.earlier, good.seen)
  prove if next.seen.fix.second != wild.seen.fix.second { not judge_of_next.is_repeat(next.seen) }
  prove if not judge_of_next.is_repeat(next.seen) { judge_of_next.believes(next.seen) }
  prove if is_steady and after_wild.is_frozen { wild.seen.fix.position == good.seen.fix.position }
  spec is_live = is_steady and not after_wild.is_frozen
  prove if is_live { judge_of_next.jumps <= 1 and not after_wild.is_lost }
  prove if is_live and after_wild.standing is not :repeated {
    watch.receiver(gps).leeway is :full(_)
  }

  after_next = take_turn(edit watch, gps, next)
  Outcomes { good: after_good, wild: after_wild, next: after_next }
}

// These are the cases that the claim on the alarm leaves out.
spec fn has_failed_too(judge: Judge, good: Sighting, wild: Sighting, after: Outcomes) -> Bool {
  // If the first fix was a jump too, the wild one can make three in a row.
  is_jumping = judge.is_jump(good)

  // The wild fix was stale, and so was the one after it.
  is_replaying = after.wild.standing is :repeated and after.next.standing is :repeated

  // It would have been frozen with a good fix in the wild one's place.
  is_frozen =
    after.good.is_frozen or (after.wild.is_frozen and wild.fix.position == good.fix.position)

  is_jumping or is_replaying or is_frozen
}

spec fn Turn.lasts(self) -> Duration { @checked_at - @seen.at }

fn take_turn(edit watch: Watch, gps: Gps, turn: Turn) -> Outcome {
  spec before = (old watch).receiver(gps)
  spec contact = before.contact_from(turn.seen, (old watch).plan.frozen_after)
  claim identical(watch.plan, old watch.plan)
  claim watch.receiver(gps).remembers(before, turn.seen)
  claim watch.receiver(gps).has_credit_from(before, turn.seen, contact)
  claim (result.standing is :repeated) == before.judge.is_repeat(turn.seen)
  claim (result.standing is :inside | :outside | :unmarked) == before.judge.believes(turn.seen)
  claim result.is_frozen == ends_in_stay(watch.receiver(gps).stay.history, watch.plan.frozen_after)
  claim result.is_lost == watch.alarm.is_sounding_for(:lost)

  // A fix that counts leaves the alarm armed for a short turn.
  spec was = (old watch).alarm.state(:lost)
  claim if turn.lasts() < watch.plan.lost_after - 1s
      and ((contact is :fresh and was is not :sounding)
        or (contact is :forgiven and was is :armed)) {
    watch.alarm.state(:lost) is :armed
  }

  standing = watch.take_fix(gps, turn.seen.fix, turn.seen.at)
  watch.tick(turn.checked_at)
  Outcome { standing, is_frozen: watch.is_frozen(gps), is_lost: watch.alarm.is_sounding_for(:lost) }
}

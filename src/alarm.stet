// What the alarm is sounding for, and what the crew have silenced.

pub table Danger | words: Str {
  lost           | "no position from either receiver"
  outside        | "outside the circle"
  dragging       | "dragging downwind"
  unmarked       | "the anchor isn't marked"
}

pub type State = armed | sounding | silenced(until: Duration)

// `since` is when the alarm began to sound, for whichever danger came first.
pub type Alarm { states: [State; 4] = [:armed; 4], pub readonly since: Duration? = none }
  claim (@since is not none) == @states.any(state => state is :sounding)

pub fn Alarm.new() -> Alarm { Alarm {} }

pub fn Alarm.state(self, danger: Danger) -> State { @states[Int(danger)] }

pub fn Alarm.is_sounding(self) -> Bool {
  claim result == Danger.all.any(danger => @is_sounding_for(danger))

  @since is not none
}

pub fn Alarm.is_sounding_for(self, danger: Danger) -> Bool { @state(danger) is :sounding }

pub fn Alarm.dangers(self) -> List<Danger> { Danger.all.filter(danger => @is_sounding_for(danger)) }

// The crew are being told of this danger, or have silenced it and the silence isn't over.
pub spec fn Alarm.is_known(self, danger: Danger, now: Duration) -> Bool {
  @is_sounding_for(danger) or (@state(danger) is :silenced(until) and now < until)
}

// Whatever was sounding still is, and the time that sets its loudness hasn't started again.
pub spec fn carries_on(before: Alarm, after: Alarm) -> Bool {
  (before.since is none or after.since == before.since) and every danger: Danger {
    if before.is_sounding_for(danger) { after.is_sounding_for(danger) }
  }
}

// No danger has been silenced, and no silence has been made longer.
pub spec fn adds_no_silence(before: Alarm, after: Alarm) -> Bool {
  every danger: Danger {
    after.state(danger) is not :silenced(_) or after.state(danger) == before.state(danger)
  }
}

// If the alarm has just begun to sound, its loudness counts from `now`.
pub spec fn starts_at(before: Alarm, after: Alarm, now: Duration) -> Bool {
  before.since is not none or after.since is none or after.since == now
}

pub spec fn differs_only_in(before: Alarm, after: Alarm, danger: Danger) -> Bool {
  every other: Danger { other == danger or after.state(other) == before.state(other) }
}

// Sounds for a danger that's present now, unless the crew have silenced that danger for now.
pub fn Alarm.raise(edit self, danger: Danger, now: Duration) {
  claim @is_known(danger, now)
  claim @is_sounding_for(danger)
    == not ((old self).state(danger) is :silenced(until) and now < until)
  claim carries_on(old self, self) and differs_only_in(old self, self, danger)
  claim starts_at(old self, self, now)

  if @state(danger) is :silenced(until) and now < until { return }
  @states[Int(danger)] = :sounding
  @since = @since else now
}

// Ends a danger's silence early, so that it sounds at once the next time that it's raised.
pub fn Alarm.rearm(edit self, danger: Danger) {
  claim @state(danger)
    == if (old self).is_sounding_for(danger) { State.sounding } else { State.armed }
  claim carries_on(old self, self) and differs_only_in(old self, self, danger)

  if @state(danger) is :silenced(_) { @states[Int(danger)] = :armed }
}

// Silences only the dangers that are sounding, since those are all that the crew know about.
pub fn Alarm.silence(edit self, until: Duration) {
  claim not @is_sounding()
  claim every danger: Danger {
    was = (old self).state(danger)
    @state(danger) == if was is :sounding { State.silenced(until) } else { was }
  }

  for danger in Danger.all {
    if @states[Int(danger)] is :sounding { @states[Int(danger)] = :silenced(until) }
  }

  @since = none
}

pub type Step = Duration where it >= 1s, "must be at least 1s"

// Which of `levels` commands to run, counting from 0 for the quietest.
pub fn loudness(sounding_for: Duration, step: Step, levels: Size) -> Size {
  require sounding_for >= 0s, levels > 0
  claim result < levels

  // Each command takes over after one more step, and the loudest then goes on.
  claim step.micros() * result <= sounding_for.micros()
  claim result == levels - 1 or sounding_for.micros() < step.micros() * (result + 1)

  min(sounding_for / step, levels - 1)
}

pub proof fn it_only_gets_louder(sooner: Duration, later: Duration, step: Step, levels: Size) {
  require 0s <= sooner <= later, levels > 0

  claim loudness(sooner, step, levels) <= loudness(later, step, levels)
}

// A crew who sleep through the quiet commands always get the loudest in the end.
pub proof fn it_reaches_the_loudest(sounding_for: Duration, step: Step, levels: Size) {
  require levels > 0, sounding_for.micros() >= step.micros() * (levels - 1)

  claim loudness(sounding_for, step, levels) == levels - 1
}

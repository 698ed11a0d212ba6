// Knows whether the crew are testing the alarm commands, and tells them how a test ends. The siren
// gives each command its turn.
import ./screen
import ./siren { Tally }

// `began` is none unless a test is running.
pub type AlarmTest { pub readonly began: Duration? = none }

pub fn AlarmTest.new() -> AlarmTest { AlarmTest {} }

pub fn AlarmTest.is_running(self) -> Bool { @began is not none }

pub fn AlarmTest.begin(edit self, now: Duration) { @began = now }

pub fn AlarmTest.stop(edit self) {
  claim not @is_running()

  if @began.take() is not none { screen.say("test stopped") }
}

// A test that was stopped just as it ended may still send its count, which is dropped.
pub fn AlarmTest.take_count(edit self, began: Duration, tally: Tally) {
  if @began != began { return }
  @began = none
  announce_count(tally)
}

pub fn announce_count(tally: Tally) {
  screen.say("test over: {tally.failed} of {tally.commands} failed")
}

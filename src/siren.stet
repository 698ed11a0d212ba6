// Runs the crew's alarm commands for as long as the alarm is sounding.
import exec
import tasks
import ./screen

const pause = 1s

// A command that runs this long is started again, in case it has hung.
const max_run = 1m

// This is short, since the next command waits for the last to stop.
const grace = 500ms

// Shell lines, from the quietest to the loudest.
pub type Commands = List<Text>
  where it.size > 0 and it.all(line => not line.is_blank()),
    "give at least one command, and no blank ones"

// `level` is a position in the Commands.
pub data Sound { level: Size, reason: Text }

pub type Switch { wanted: Sound? = none, changed: tasks.Notify }

pub shared port Siren = Switch { set, wanted, changed }

pub fn Switch.new() -> Switch { Switch { changed: tasks.Notify.new() } }

pub fn Switch.set(edit self, sound: Sound?) {
  if sound == @wanted { return }
  @wanted = sound
  @changed.wake_all()
}

pub fn Switch.wanted(self) -> Sound? { @wanted }

pub fn Switch.changed(self) -> tasks.Notify { @changed }

pub fn sound_until_canceled(commands: Commands) {
  changed = Siren.changed()
  while changed.wait_for_item(() => Siren.wanted()) is :ok(sound) {
    tasks.cancel_when(
      () => repeat(commands, sound),
      () => { _ = changed.wait_until(() => Siren.wanted() != sound) },
    )
  }
}

fn repeat(commands: Commands, sound: Sound) {
  if sound.level >= commands.size { panic("a sound is only asked for if it has a command") }
  var reported = Set<Int>()
  loop {
    screen.ring_bell()
    for level in order_to_try(sound.level, commands.size) {
      problem = play(commands[level], sound.reason) else break
      if tasks.is_canceled() { return }
      if reported.add(level) { screen.say("alarm command {level + 1} failed: {problem}") }
    }

    if tasks.sleep(pause) is not :woke { return }
  }
}

// If a command fails, the louder ones stand in for it. Failing those, any noise is better than
// none.
fn order_to_try(wanted: Size, levels: Size) -> List<Size> {
  proved require wanted < levels
  claim every level in result { level < levels }

  // The one that's due comes first, and every command gets its turn, the louder ones first.
  claim result.size == levels
  claim every turn, level in result {
    level == if wanted + turn < levels { wanted + turn } else { levels - 1 - turn }
  }

  var order = List<Size>()
  for level in wanted..levels { order.push(level) }
  for level in reverse 0..wanted { order.push(level) }
  order
}

expect order_to_try(2, 4) == [2, 3, 1, 0]

// Returns what went wrong, if anything did.
fn play(line: Text, reason: Str) -> Text? {
  options = exec.Start {
    output: :discard,
    error: :discard,
    env: [exec.Variable { name: "ANCHOR_ALARM", value: reason }],
  }

  command = exec.any_program("/bin/sh", ["-c", line])
  result = exec.run(command, options, timeout: max_run, stop: exec.StopOptions { grace }) catch e {
    return if e.result.status is :timed_out { none } else { "{e}" }
  }

  match result.status {
    :exited(0) => none
    :exited(code) => "it exited with code {code}"
    else => "it was killed"
  }
}

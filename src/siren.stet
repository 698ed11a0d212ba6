// Runs the crew's alarm commands for as long as the alarm is sounding, or once each for a test.
import exec
import tasks
import ./screen

const pause = 1s

// A command that runs this long is stopped, in case it has hung.
const max_run = 1m

// This is short, since the next command waits for the last to stop.
const grace = 500ms

// Shell lines, from the quietest to the loudest.
pub type Commands = List<Text>
  where it.size > 0 and it.all(line => not line.is_blank()),
    "give at least one command, and no blank ones"

pub type TestFor = Duration where 1s <= it <= 30s, "must be from 1s to 30s"

// `level` is a position in the Commands.
pub data Sound { level: Size, reason: Text }

// One test is told from the next by when it began.
pub type Noise = alarm(Sound) | test(began: Duration)

pub data Tally { failed: Size, commands: Size }

pub type Switch { wanted: Noise? = none, changed: tasks.Notify }

pub shared port Siren = Switch { set, wanted, changed }

pub fn Switch.new() -> Switch { Switch { changed: tasks.Notify.new() } }

pub fn Switch.set(edit self, noise: Noise?) {
  if noise == @wanted { return }
  @wanted = noise
  @changed.wake_all()
}

pub fn Switch.wanted(self) -> Noise? { @wanted }

pub fn Switch.changed(self) -> tasks.Notify { @changed }

// Which commands have run for `max_run`, since the one that's due became so.
type Hangs { due: Bool = false, stand_ins: Set<Int> = Set() }

type Outcome = played | failed(Text) | hung

// Tests and alarms share this task, so that neither starts until the other's command has stopped.
// `report` is given each test that reaches its end.
pub fn sound_until_canceled(commands: Commands, turn: TestFor, report: fn(Duration, Tally)) {
  changed = Siren.changed()
  var hangs = Hangs {}
  while changed.wait_for_item(() => Siren.wanted()) is :ok(noise) {
    tasks.cancel_when(
      () => match noise {
        :alarm(sound) => repeat(commands, sound, edit hangs)
        :test(began) => {
          if try_each(commands, turn, began) is some(tally) { report(began, tally) }
          _ = tasks.sleep(forever)  // Otherwise it would run again before it was switched off.
        }
      },
      () => { _ = changed.wait_until(() => Siren.wanted() != noise) },
    )

    // A second danger changes only the reason, and mustn't bring another minute of silence.
    if due_level(Siren.wanted()) != due_level(noise) { hangs = Hangs {} }
  }
}

fn due_level(noise: Noise?) -> Size? {
  if noise is some(:alarm(sound)) { sound.level } else { none }
}

// Returns none if the test was stopped.
fn try_each(commands: Commands, turn: TestFor, began: Duration) -> Tally? {
  // The commands are run in order, and there's a count only once each has been.
  claim before run(line, reason, limit) {
    commands.get(run.calls.size) == line and reason == "test" and limit == turn
  }

  claim if result is some(tally) {
    tally.commands == commands.size and run.calls.size == commands.size
  }

  // The count says that none failed exactly if none did.
  claim if result is some(tally) {
    (tally.failed == 0) == every run(_, _, _) returned outcome { outcome is not :failed(_) }
  }

  // Nothing else plays.
  claim never uses screen.ring_bell
  claim never uses programs except [run]

  var failed = 0, reported = Set<Int>()
  for level in 0..commands.size {
    // If it's stopped just as a turn ends, this task may run before it's canceled.
    if Siren.wanted() != :test(began) { return none }

    screen.say("testing alarm command {level + 1} of {commands.size}")
    (outcome, _) = tasks.all(
      () => play(commands, Sound { level, reason: "test" }, edit reported, limit: turn),
      () => tasks.sleep(turn),
    )
    if tasks.is_canceled() { return none }
    if outcome is :failed(_) { failed += 1 }
  }

  Tally { failed, commands: commands.size }
}

fn repeat(commands: Commands, sound: Sound, edit hangs: Hangs) {
  if sound.level >= commands.size { panic("a sound is only asked for if it has a command") }
  var reported = Set<Int>()
  while not hangs.due {
    screen.ring_bell()
    match play(commands, sound, edit reported) {
      :played => {}
      :failed(_) => stand_in(commands, sound, edit hangs.stand_ins, edit reported)
      :hung => {
        screen.say("alarm command {sound.level + 1} hasn't ended after a minute")
        hangs.due = true
        break
      }
    }

    if tasks.sleep(pause) is not :woke { return }
  }

  // It may just be a long horn, so it goes on beside the others.
  reported_so_far = copy reported
  _ = tasks.all(
    () => loop {
      screen.ring_bell()
      stand_in(commands, sound, edit hangs.stand_ins, edit reported)
      if tasks.sleep(pause) is not :woke { return }
    },
    () => keep_playing(commands, sound, reported_so_far),
  )
}

fn keep_playing(commands: Commands, sound: Sound, reported_so_far: Set<Int>) {
  proved require sound.level < commands.size

  var reported = copy reported_so_far
  loop {
    _ = play(commands, sound, edit reported)
    if tasks.sleep(pause) is not :woke { return }
  }
}

// Plays the first of the other commands that works. One that has hung is passed over until none of
// the rest works, or each round would have a minute of silence.
fn stand_in(commands: Commands, due: Sound, edit hung: Set<Int>, edit reported: Set<Int>) {
  proved require due.level < commands.size

  for level in order_to_try(due.level, commands.size)[1..] {
    if tasks.is_canceled() { return }
    if hung.has(level) { continue }
    match play(commands, Sound { ..due, level }, edit reported) {
      :played => return
      :failed(_) => {}
      :hung => hung.add(level)
    }
  }

  if not tasks.is_canceled() { hung.clear() }
}

// If a command fails, the louder ones stand in for it. Failing those, any noise is better than
// none.
fn order_to_try(wanted: Size, levels: Size) -> List<Size> {
  proved require wanted < levels
  claim every level in result { level < levels }

  // The one that's due comes first, and every command gets its turn, the louder ones first.
  claim result.size == levels
  claim every turn, level in result {
    level == if wanted + turn < levels { wanted + turn } else { levels - 1 - turn }
  }

  var order = List<Size>()
  for level in wanted..levels { order.push(level) }
  for level in reverse 0..wanted { order.push(level) }
  order
}

expect order_to_try(2, 4) == [2, 3, 1, 0]

// `reported` has the commands whose failures the crew have been told of.
fn play(
  commands: Commands,
  sound: Sound,
  edit reported: Set<Int>,
  limit: Duration = max_run,
) -> Outcome {
  proved require sound.level < commands.size

  outcome = run(commands[sound.level], sound.reason, limit)
  if outcome is :failed(problem) and not tasks.is_canceled() and reported.add(sound.level) {
    screen.say("alarm command {sound.level + 1} failed: {problem}")
  }

  outcome
}

fn run(line: Text, reason: Str, limit: Duration) -> Outcome {
  // It has failed unless it exited with 0, or ran for all of its time.
  claim exec.run.calls.size == 1
  claim every exec.run(_) returned ended { (result is :failed(_)) == (ended.status != :exited(0)) }
  claim every exec.run(_) failed e {
    (result is :failed(_)) == (e.result.status is not :timed_out)
  }

  // It's stopped as a whole tree, since the shell exits before the horn has switched off, and
  // `timeout` leaves the shell's group. What it leaves behind with `&` has to be heard, so runs on.
  options = exec.Start {
    output: :discard,
    error: :discard,
    env: [exec.Variable { name: "ANCHOR_ALARM", value: reason }],
    group: :tree_until_exit,
    ends_group: :after(grace),
    parent_death_signal: :term,
  }

  command = exec.any_program("/bin/sh", ["-c", line])
  ended = exec.run(command, options, timeout: limit, stop: exec.StopOptions { grace }) catch e {
    return if e.result.status is :timed_out { :hung } else { :failed("{e}") }
  }

  match ended.status {
    :exited(0) => :played
    :exited(code) => :failed("it exited with code {code}")
    else => :failed("it was killed")
  }
}

// Runs the crew's alarm commands for as long as the alarm is sounding, or once each for a test.
import exec
import tasks
import ./screen

const pause = 1s

// A command that runs this long is stopped, in case it has hung.
const max_run = 1m

// This is short, since the next command waits for the last to stop.
const grace = 500ms

// Shell lines, from the quietest to the loudest.
pub type Commands = List<Text>
  where it.size > 0 and it.all(line => not line.is_blank()),
    "give at least one command, and no blank ones"

pub type TestFor = Duration where 1s <= it <= 30s, "must be from 1s to 30s"

// `level` is a position in the Commands.
pub data Sound { level: Size, reason: Text }

// One test is told from the next by when it began.
pub type Noise = alarm(Sound) | test(began: Duration)

pub data Tally { failed: Size, commands: Size }

pub type Switch { wanted: Noise? = none, changed: tasks.Notify }

pub shared port Siren = Switch { set, wanted, changed }

pub fn Switch.new() -> Switch { Switch { changed: tasks.Notify.new() } }

pub fn Switch.set(edit self, noise: Noise?) {
  if noise == @wanted { return }
  @wanted = noise
  @changed.wake_all()
}

pub fn Switch.wanted(self) -> Noise? { @wanted }

pub fn Switch.changed(self) -> tasks.Notify { @changed }

// A command that's `out_of_time` was still running at its limit. In an alarm that may be a hang,
// but in a test it's just the end of its turn.
type Outcome = played | failed(Text) | out_of_time

// One of the crew's commands. `is_reported` is whether they've been told that it failed, and
// `has_hung` is whether it has run for `max_run`.
type Player { line: Text, level: Size, is_reported: Bool = false, has_hung: Bool = false }

// The command that's due, and the others in the order that they stand in for it.
type Lineup { due: Player, stand_ins: List<Player> }

// Tests and alarms share this task, so that neither starts until the other's command has stopped.
// `report` is given each test that reaches its end.
pub fn sound_until_canceled(commands: Commands, turn: TestFor, report: fn(Duration, Tally)) {
  while Siren.changed().wait_for_item(() => Siren.wanted()) is :ok(noise) {
    match noise {
      :alarm(sound) => sound_at_level(commands, sound.level)
      :test(began) => while_wanted(noise, () => {
        if try_each(commands, turn, began) is some(tally) { report(began, tally) }
        _ = tasks.sleep(forever)  // Otherwise it would run again before it was switched off.
      })
    }
  }
}

// Cancels `work` once the switch is set to anything else.
fn while_wanted(noise: Noise, work: fn()) {
  tasks.cancel_when(work, () => {
    _ = Siren.changed().wait_until(() => Siren.wanted() != noise)
  })
}

// A second danger changes only the reason. It keeps the same Lineup, or a command that has hung
// would bring another minute of silence.
fn sound_at_level(commands: Commands, level: Size) {
  var lineup = Lineup.new(commands, level)
  while not tasks.is_canceled() and Siren.wanted() is some(:alarm(sound)) and sound.level == level {
    while_wanted(:alarm(sound), () => lineup.sound(sound.reason))
  }
}

// Returns none if the test was stopped.
fn try_each(commands: Commands, turn: TestFor, began: Duration) -> Tally? {
  // The commands are run in order, and there's a count only once each has been.
  claim before run(line, reason, limit) {
    commands.get(run.calls.size) == line and reason == "test" and limit == turn
  }

  claim if result is some(tally) {
    tally.commands == commands.size and run.calls.size == commands.size
  }

  // The count says that none failed exactly if none did.
  claim if result is some(tally) {
    (tally.failed == 0) == every run(_, _, _) returned outcome { outcome is not :failed(_) }
  }

  // Nothing else plays.
  claim never uses screen.ring_bell
  claim never uses programs except [run]

  var failed = 0
  for level in 0..commands.size {
    // If it's stopped just as a turn ends, this task may run before it's canceled.
    if Siren.wanted() != :test(began) { return none }

    screen.say("testing alarm command {level + 1} of {commands.size}")
    var player = Player { line: commands[level], level }
    (outcome, _) = tasks.all(() => player.play("test", turn), () => tasks.sleep(turn))
    if tasks.is_canceled() { return none }
    if outcome is :failed(_) { failed += 1 }
  }

  Tally { failed, commands: commands.size }
}

fn Lineup.new(commands: Commands, due: Size) -> Lineup {
  if due >= commands.size { panic("a sound is only asked for if it has a command") }
  others = order_to_try(due, commands.size)[1..]
  Lineup {
    due: Player { line: commands[due], level: due },
    stand_ins: others.map(level => Player { line: commands[level], level }),
  }
}

// Goes on until it's canceled. Each command's failure is reported once for this reason.
fn Lineup.sound(edit self, reason: Str) {
  @due.is_reported = false
  for edit player in @stand_ins { player.is_reported = false }

  if not @due.has_hung { @play_until_hung(reason) }
  if @due.has_hung { @play_side_by_side(reason) }
}

// Repeats the command that's due, with a stand-in each time that it fails.
fn Lineup.play_until_hung(edit self, reason: Str) {
  loop {
    screen.ring_bell()
    match @due.play(reason, max_run) {
      :played => {}
      :failed(_) => stand_in(edit @stand_ins, reason)
      :out_of_time => {
        screen.say("alarm command {@due.level + 1} hasn't ended after a minute")
        @due.has_hung = true
        return
      }
    }

    if tasks.sleep(pause) is not :woke { return }
  }
}

// The command that has hung may just be a long horn, so it goes on beside its stand-ins.
fn Lineup.play_side_by_side(edit self, reason: Str) {
  due = @due
  _ = tasks.all(
    () => loop {
      screen.ring_bell()
      stand_in(edit @stand_ins, reason)
      if tasks.sleep(pause) is not :woke { return }
    },
    // This runs in a new task, which can't edit the Lineup, so it's given a Player of its own.
    () => keep_playing(due, reason),
  )
}

fn keep_playing(take player: Player, reason: Str) {
  loop {
    _ = player.play(reason, max_run)
    if tasks.sleep(pause) is not :woke { return }
  }
}

// Plays the first of these that works. One that has hung is passed over until none of the rest
// works, or each round would have a minute of silence.
fn stand_in(edit players: [Player], reason: Str) {
  for edit player in players {
    if tasks.is_canceled() { return }
    if player.has_hung { continue }
    match player.play(reason, max_run) {
      :played => return
      :failed(_) => {}
      :out_of_time => player.has_hung = true
    }
  }

  if tasks.is_canceled() { return }
  for edit player in players { player.has_hung = false }
}

// If a command fails, the louder ones stand in for it. Failing those, any noise is better than
// none.
fn order_to_try(wanted: Size, levels: Size) -> List<Size> {
  proved require wanted < levels
  claim every level in result { level < levels }

  // The one that's due comes first, and every command gets its turn, the louder ones first.
  claim result.size == levels
  claim every turn, level in result {
    level == if wanted + turn < levels { wanted + turn } else { levels - 1 - turn }
  }

  var order = List<Size>()
  for level in wanted..levels { order.push(level) }
  for level in reverse 0..wanted { order.push(level) }
  order
}

expect order_to_try(2, 4) == [2, 3, 1, 0]

// Runs the command once. Being stopped because the task was canceled isn't a failure to report.
fn Player.play(edit self, reason: Str, limit: Duration) -> Outcome {
  outcome = run(@line, reason, limit)
  if outcome is :failed(problem) and not tasks.is_canceled() and not @is_reported {
    @is_reported = true
    screen.say("alarm command {@level + 1} failed: {problem}")
  }

  outcome
}

fn run(line: Text, reason: Str, limit: Duration) -> Outcome {
  // It has failed unless it exited with 0, or ran for all of its time.
  claim exec.run.calls.size == 1
  claim every exec.run(_) returned ended { (result is :failed(_)) == (ended.status != :exited(0)) }
  claim every exec.run(_) failed e {
    (result is :failed(_)) == (e.result.status is not :timed_out)
  }

  // It's stopped as a whole tree, since the shell exits before the horn has switched off, and
  // `timeout` leaves the shell's group. What it leaves behind with `&` has to be heard, so runs on.
  options = exec.Start {
    output: :discard,
    error: :discard,
    env: [exec.Variable { name: "ANCHOR_ALARM", value: reason }],
    group: :tree_until_exit,
    ends_group: :after(grace),
    parent_death_signal: :term,
  }

  command = exec.any_program("/bin/sh", ["-c", line])
  ended = exec.run(command, options, timeout: limit, stop: exec.StopOptions { grace }) catch e {
    return if e.result.status is :timed_out { :out_of_time } else { :failed("{e}") }
  }

  match ended.status {
    :exited(0) => :played
    :exited(code) => :failed("it exited with code {code}")
    else => :failed("it was killed")
  }
}

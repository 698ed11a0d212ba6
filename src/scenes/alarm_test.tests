// Typing `test` to try the alarm commands.
import exec { Script }
import tasks
import time
import server/scenarios { becomes_true, wait }
import ../feeds { Source }
import ./boat { Boat, FakeBoat }
import ./crew {
  Behaviour, Crew, Setup, broken, hanging, quick, scripts_for, sounds, stays_quiet_for, stubborn,
  track_covers, track_rows, with_watch,
}

with scenarios, Boat = FakeBoat.new()

const quick_commands = Setup { scripts: [quick; 3] }

// Each command that has been run, with its $ANCHOR_ALARM.
fn played() -> List<Text> {
  var all = List<Text>()
  for at, words in Exec.calls {
    all.push("{words[2]} {Exec.start_settings[at].env[0].value}")
  }

  all
}

// What has been said of tests and of the commands, each line after its second from the start.
fn Crew.test_lines(self) -> List<Text> {
  said = @app.stdout().replace("\u{7}", "")
  said.lines().filter(line => line.contains("Z test") or line.contains("command")).map(line => {
    stamp = time.parse("{time.date(@began)}T{line[..9]}") else panic("that's a time")
    "{stamp.seconds() - @began.seconds()} {line[10..]}"
  })
}

test "a test runs each command once in its turn, with no bell and no mark on the track" {
  anchor = each("50.1552,-5.0625", "later")
  (options, turn) = each(("", 5), ("--test-for 2s", 2))
  with_watch(Setup { ..quick_commands, anchor, options }, crew => {
    expect crew.enter(20s, " TEST ") == "testing alarm command 1 of 3"
    for done in 1..=3 {
      expect played().size == done
      crew.wait_until(20s + 1s * turn * done - 100ms)
      expect played().size == done
      wait(200ms)
    }

    crew.wait_until(75s)
    expect played() == ["chime test", "bell test", "horn test"]
    expect crew.test_lines() == [
      "20 testing alarm command 1 of 3",
      "{20 + turn} testing alarm command 2 of 3",
      "{20 + 2 * turn} testing alarm command 3 of 3",
      "{20 + 3 * turn} test over: 0 of 3 failed",
    ]
    expect not crew.was_told("\u{7}") and track_rows()[1..].all(row => row[10] == "")
    expect track_covers(65)
  })
}

test "a broken command is reported in every test, and nothing stands in for it" {
  with_watch(Setup { scripts: [quick, Script { code: 3 }, quick] }, crew => {
    for second in [20, 40] {
      _ = crew.enter(1s * second, "test")
      crew.wait_until(1s * second + 9900ms)
      expect played().last() == "bell test"
      crew.wait_until(1s * second + 16s)
      expect crew.test_lines().last_items(5) == [
        "{second} testing alarm command 1 of 3",
        "{second + 5} testing alarm command 2 of 3",
        "{second + 5} alarm command 2 failed: it exited with code 3",
        "{second + 10} testing alarm command 3 of 3",
        "{second + 15} test over: 1 of 3 failed",
      ]
    }

    expect Exec.calls.size == 6 and sounds() == "chime bell horn chime bell horn"
    expect not crew.was_told("\u{7}")
  })
}

test "a long horn is stopped when its turn ends, and hasn't failed" {
  with_watch(Setup { scripts: [quick, hanging, quick] }, crew => {
    _ = crew.enter(20s, "test")
    crew.wait_until(29900ms)
    expect sounds() == "chime bell" and Exec.signals == []
    expect becomes_true(200ms, () => sounds() == "chime bell horn") and Exec.signals.has(:term)
    crew.wait_until(36s)
    expect crew.test_lines()[3..] == ["35 test over: 0 of 3 failed"]
  })
}

test "whichever commands hang or fail, each has a whole turn, and only the failures are counted" {
  behaviours = [each(Behaviour.all), each(Behaviour.all), each(Behaviour.all)]
  scripts = scripts_for(behaviours)
  with_watch(Setup { scripts, options: "--test-for 1s" }, crew => {
    _ = crew.enter(1s, "test")
    for done, behaviour in behaviours {
      wait(800ms)
      expect played().size == done + 1
      wait(if behaviour is :hangs { 700ms } else { 200ms })
    }

    failed = behaviours.count(behaviour => behaviour is :fails_at_once)
    expect crew.was_told("Z test over: {failed} of 3 failed\n")
    expect stays_quiet_for(2s) and played() == ["chime test", "bell test", "horn test"]
  })
}

test "a command that can't be started, or fails late in the last turn, is counted" {
  horn = each(Script { runnable: false }, Script { steps: [:sleep(4900ms)], code: 1 })
  with_watch(Setup { scripts: [quick, quick, horn] }, crew => {
    _ = crew.enter(20s, "test")
    crew.wait_until(36s)
    expect crew.was_told("alarm command 3 failed")
    expect crew.test_lines().last() == "35 test over: 1 of 3 failed"
  })
}

test "a test drops the waiting order, and the report comes during it" {
  with_watch(quick_commands, crew => {
    expect crew.enter(3s, "chain 55").ends_with("Type yes to confirm")
    _ = crew.enter(5s, "test")
    crew.wait_until(11s)
    expect crew.was_told("Z circle 64.4 m, gps1 49.0 m, gps2 49.0 m")
    expect crew.enter(25s, "yes") == "refused: no order is waiting to be confirmed"
    expect crew.enter(26s, "test 2") == "refused: test takes nothing after it"
    expect crew.radii() == "64.4" and played().size == 3
  })
}

test "leaving the circle stops a test, and sounds the alarm from the quietest command" {
  with_watch(Setup { scripts: [quick, hanging, quick] }, crew => {
    _ = crew.enter(20s, "test")
    crew.move(70.0, from: 20, to: 25)
    crew.wait_until(27s)
    expect played().first_items(3) == ["chime test", "bell test", "chime outside the circle"]
    crew.wait_until(50s)
    expect crew.test_lines()[2..] == ["26 test stopped"] and sounds() == "chime bell chime"
    expect crew.was_told("ALARM: outside the circle") and crew.was_told("\u{7}")
    expect crew.enter(50s, "").starts_with("silenced")
    expect stays_quiet_for(1m)
  })
}

test "a test's command that won't stop doesn't make the alarm for lost feeds late" {
  limit = each(5000, 5100, 5200, 5600)
  options = "--test-for 30s --lost-after {limit}ms"
  with_watch(Setup { scripts: [stubborn; 3], options }, crew => {
    _ = crew.enter(20s, "test")
    Boat.set_health(Source.all, :hung)
    deadline = Boat.last_fix_at() + 1ms * limit
    expect becomes_true(deadline - Clock.now(), () => {
      played() == ["chime test", "chime no position from either receiver"]
    })
  })
}

test "any line or SIGUSR1 stops a test and its command, and does nothing else" {
  line: Text? = each("chain 55", "", "test", "yes", "hello", none)
  with_watch(Setup { scripts: [quick, hanging, quick] }, crew => {
    _ = crew.enter(20s, "test")
    crew.wait_until(27s)
    before = crew.app.stdout().size
    if line is some(text) { crew.app.type_text("{text}\n") } else { crew.app.signal(:usr1) }
    crew.wait_until(28s)
    expect crew.app.stdout()[before + 8..] == "Z test stopped\n" and Exec.signals.has(:term)
    expect crew.enter(29s, "yes").starts_with("refused: ")
    crew.wait_until(1m)
    expect played() == ["chime test", "bell test"] and crew.radii() == "64.4"
    expect crew.test_lines()[2..] == ["27 test stopped"]
  })
}

test "a test that's typed as the last is stopped starts from the beginning, with its own count" {
  with_watch(Setup { scripts: [broken, stubborn, quick] }, crew => {
    _ = crew.enter(20s, "test")
    crew.wait_until(26s)
    Exec.register("/bin/sh", quick, ["chime"])
    _ = crew.enter(27200ms, "\ntest")
    crew.wait_until(50s)
    expect sounds() == "chime bell chime bell horn"
    expect crew.test_lines()[3..] == [
      "27 test stopped",
      "27 testing alarm command 1 of 3",
      "32 testing alarm command 2 of 3",
      "38 testing alarm command 3 of 3",
      "43 test over: 0 of 3 failed",
    ]
  })
}

test "a test that's stopped twice just as a turn ends has one ending, and nothing after it" {
  turns = each(1, 3)
  with_watch(Setup { ..quick_commands, options: "--test-for 1s" }, crew => {
    _ = crew.enter(1s, "test")
    crew.wait_until(1s + 1s * turns - 1ms)
    _ = simulate(
      only: [],
      () => tasks.all(
        () => {
          _ = tasks.sleep(1ms)
          crew.app.type_text("\n")
        },
        () => {
          _ = tasks.sleep(1ms)
          crew.app.signal(:usr1)
        },
      ),
    )
    wait(5s)
    lines = crew.test_lines().map(line => line[2..])
    ending = lines.find_where(line => not line.starts_with("testing"))
    expect ending == lines.size - 1 and played().size <= lines.size - 1
    expect lines.last() == "test stopped" or (turns == 3 and played().size == 3)
  })
}

// She's 70 m out from 81 s on, and that alarm is silenced at 100 s.
fn Crew.silence_outside(self, line: Str = "") {
  @move(70.0, from: 60, to: 81)
  expect @enter(100s, line) == "silenced for 300s, with the circle still at 64.4 m"
}

test "a test leaves a silence as it was, and gives way when it ends" {
  (start, is_stopped, heard, ending) = each(
    (110s, false, "chime test, bell test, horn test", "125 test over: 0 of 3 failed"),
    (110s, true, "chime test, bell test", "117 test stopped"),
    (393s, false, "chime test, bell test", "400 test stopped"),
  )
  with_watch(quick_commands, crew => {
    crew.silence_outside()
    before = played().size
    _ = crew.enter(start, "test")
    if is_stopped { expect crew.enter(117s, "") == "test stopped" }
    crew.wait_until(399900ms)
    expect played()[before..].join(", ") == heard
    expect crew.times_told("ALARM") == 1
    crew.wait_until(401s)
    expect played().last() == "chime outside the circle" and crew.times_told("ALARM") == 2
    expect crew.test_lines().last() == ending
  })
}

test "while the alarm is sounding, test only silences it, as any line does" {
  with_watch(quick_commands, crew => {
    crew.silence_outside("test")
    expect stays_quiet_for(20s) and crew.test_lines() == []
  })
}

test "ending the watch during a test stops its command, and gives no count" {
  with_watch(Setup { scripts: [quick, quick, hanging] }, crew => {
    _ = crew.enter(1s, "test")
    crew.wait_until(12s)
    crew.app.signal(:int)
    expect crew.app.wait_for_exit(1s) == 0 and Exec.signals.has(:term)
    expect not crew.was_told("failed")
  })
}

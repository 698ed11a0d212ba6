// These tests run the real main on a simulated boat, whose instruments each report once a second.
import arrays
import cli
import exec { Script }
import shlex
import sim
import system { FakeEnv }
import tasks
import time
import server/scenarios { becomes_true, wait }
import ./feeds { Source }
import ./geo { Position }
import ./scenes/boat { Boat, FakeBoat }
import ./scenes/crew {
  Behaviour, Crew, Setup, broken, hanging, quick, sounds, stays_quiet_for, stubborn, track_covers,
  track_rows, with_watch,
}

with scenarios, Boat = FakeBoat.new()

test "an unmarked anchor has no circle, in the report or on the track, and feeds are still lost" {
  with_watch(Setup { anchor: "later" }, crew => {
    crew.settle()
    expect crew.was_told("Z watching an unmarked anchor, on 40.0 m of chain\n")
    expect crew.was_told("Z anchor unmarked, gps1 ok, gps2 ok, depth 6.0 m, wind 20.0 kn from 180°")
    expect track_rows()[1][4..7].join(",") == ",,doubted"
    expect track_rows().last() is some(row) and row[4..].join(",") == ",,unmarked,6.0,180,20.0,"

    Boat.set_health(Source.all, :closing)
    expect stays_quiet_for(28s)
    expect becomes_true(2s, () => crew.was_told("ALARM: no position from either receiver"))
    crew.app.type_text("\n")
    wait(90s)
    expect crew.was_told("silenced for 300s, with the anchor still unmarked")
    expect crew.was_told("anchor unmarked, gps1 no fix, gps2 no fix, depth unknown, wind unknown\n")
  })
}

test "an anchor that's unmarked from the start sounds the alarm within 15 minutes" {
  set_time_limit(120s)
  with_watch(Setup { anchor: "later" }, crew => {
    wait(898s, jumps: 10_000)
    expect sounds() == ""
    wait(2s)
    expect sounds() == "chime" and crew.was_told("ALARM: the anchor isn't marked")
    wait(70s)
    expect sounds() == "chime bell horn"
    expect track_rows().last() is some(row) and row[10] == "unmarked"
  })
}

const no_folder = Setup { track: "missing/night.csv" }

// A command line that's accepted, but has `no_folder`'s track, ends with 1 and not with 2.
fn expect_exit(setup: Setup, exit_code: Int, message: Str) {
  with_watch(setup, crew => {
    expect crew.app.wait_for_exit(1s) == exit_code
    expect crew.app.stdout() == "" and crew.app.stderr().contains(message)
  })
}

test "settings that would make the watch unsafe are refused" {
  (setup, message) = each(
    (Setup { anchor: "50,-181" }, "LATITUDE,LONGITUDE"),
    (Setup { chain: "0" }, "--chain must be more than 0"),
    (Setup { options: "--margin -1" }, "from 0 to 11,000"),
    (Setup { options: "--fixes 1" }, "one wild fix could wake you"),
    (Setup { options: "--lost-after 1s" }, "at least 5s"),
    (Setup { options: "--frozen-after 59s" }, "must be at least 1m"),
    (Setup { options: "--frozen-after 0s" }, "must be at least 1m"),
    (Setup { options: "--frozen-after 10" }, "length of time"),
    (Setup { options: "--creep 0.9" }, "--creep"),
    (Setup { options: "--creep 11000.1" }, "--creep"),
    (Setup { gps2: none }, "--gps2"),
    (Setup { alarms: [] }, "give at least one command"),
    (Setup { gps2: "127.0.0.1:10110" }, "different receivers"),
  )
  expect_exit(setup, 2, message)
}

test "--anchor takes the plotter's form, or later" {
  (anchor, exit_code, message) = each(
    ("later", 1, "track"),
    ("50 09.312N,5 03.750W", 1, "track"),
    ("16 48.000S,179 59.999E", 1, "track"),
    ("50 60.000N,5 03.750W", 2, "--anchor"),
    ("5 03.750W,50 09.312N", 2, "--anchor"),
    ("90 00.001N,5 03.750W", 2, "--anchor"),
  )
  expect_exit(Setup { ..no_folder, anchor }, exit_code, message)
}

test "--test-for is from 1s to 30s" {
  (turn, exit_code, message) = each(
    ("1s", 1, "track"),
    ("30s", 1, "track"),
    ("0s", 2, "--test-for"),
    ("999ms", 2, "--test-for"),
    ("31s", 2, "--test-for"),
  )
  expect_exit(Setup { ..no_folder, options: "--test-for {turn}" }, exit_code, message)
}

test "one receiver can't be given twice, however its address is spelled" {
  again = each("localhost", "LocalHost", "[::ffff:127.0.0.1]")
  expect_exit(Setup { gps2: "{again}:10110" }, 2, "different receivers")
}

test "the address that a server listens on is the same receiver as this machine's own" {
  (gps1, gps2, depth, exit_code, message) = each(
    ("127.0.0.1:10110", "0.0.0.0:10110", "127.0.0.1:10112", 2, "different"),
    ("0.0.0.0:10110", "localhost:10110", "127.0.0.1:10112", 2, "different"),
    ("[::]:10110", "[::1]:10110", "127.0.0.1:10112", 2, "different"),
    ("[::ffff:0.0.0.0]:10110", "127.0.0.1:10110", "127.0.0.1:10112", 2, "different"),
    ("[0:0:0:0:0:0:0:1]:10110", "[0::0]:10110", "127.0.0.1:10112", 2, "different"),
    ("127.0.0.1:10110", "0.0.0.0:10111", "127.0.0.1:10112", 1, "track"),
    ("0.0.0.0:10110", "127.0.0.2:10110", "127.0.0.1:10112", 1, "track"),
    ("0.0.0.0:10110", "[::]:10110", "127.0.0.1:10112", 1, "track"),
    ("127.0.0.1:10110", "127.0.0.1:10111", "0.0.0.0:10110", 1, "track"),
  )
  expect_exit(Setup { ..no_folder, gps1, gps2, depth }, exit_code, message)
}

test "two receivers may share a port, even if one's name can't be looked up" {
  other = each("mast", "nowhere.invalid", "127.0.0.2")
  with_watch(Setup { gps2: "{other}:10110" }, crew => {
    expect becomes_true(4s, () => crew.was_told("gps1 is up"))
  })
}

fn options_from(setup: Setup) -> Options {
  arguments = shlex.split(setup.command_line()) else panic("its quotes are closed")
  with Env = FakeEnv { arguments } { cli.read<Options>(name) }
}

test "the defaults are those in README.md" {
  options = options_from(Setup {})
  expect options.louder_after == 30s and options.test_for == 5s
  expect options.plan() == Plan {
    anchor: Position { latitude: 50.1552, longitude: -5.0625 },
    rig: Rig { chain: 40, bow_height: 1, antenna: 10, margin: 15 },
    fixes: 5,
    lost_after: 30s,
    frozen_after: 10m,
    creep: 10,
    snooze: 5m,
  }
}

test "each option sets its own part of the plan" {
  lengths = "--bow-height 1.5 --antenna 7 --margin 20 --creep 12"
  times = "--lost-after 45s --frozen-after 1m --snooze 2m"
  options = options_from(Setup { options: "{lengths} --fixes 8 {times}" })
  expect options.plan() == Plan {
    anchor: Position { latitude: 50.1552, longitude: -5.0625 },
    rig: Rig { chain: 40, bow_height: 1.5, antenna: 7, margin: 20 },
    fixes: 8,
    lost_after: 45s,
    frozen_after: 1m,
    creep: 12,
    snooze: 2m,
  }
}

test "more chain widens the circle at the yes, and falling back on it isn't a drag" {
  set_time_limit(120s)
  goes_on = each(false, true)
  with_watch(crew => {
    expect crew.enter(600s, "chain 55")
      == "anchor 50.155200,-5.062500, chain 55.0 m, circle 79.6 m, boat 49.0 m. Type yes to confirm"
    expect crew.enter(602s, "yes")
      == "watching the anchor at 50.155200,-5.062500, on 55.0 m of chain"
    crew.move(64.0, from: 610, to: 850)
    expect crew.circles() is [("64.4", _), ("79.6", 602 | 603)]
    if goes_on {
      crew.move(74.0, from: 1200, to: 1400)
      expect sounds() == ""
      crew.move(77.0, from: 1400, to: 1460)
      expect crew.was_told("ALARM: dragging downwind") and sounds().starts_with("chime")
    } else {
      crew.wait_until(1h)
      expect sounds() == ""
    }
  })
}

test "the watch reports ten seconds after a change, by the new anchor and the fixes since" {
  with_watch(crew => {
    crew.wait_until(15s)
    Boat.set_health([:gps2], :closing)
    crew.confirm(20s, "anchor 50 09.318N,5 03.750W")
    crew.wait_until(29900ms)
    expect crew.times_told("Z circle") == 1
    crew.wait_until(30500ms)
    expect crew.was_told("Z circle 64.4 m, gps1 37.9 m, gps2 no fix, depth 6.0 m, wind 20.0 kn")
  })
}

test "an order does nothing unless the next line is yes, within a minute" {
  with_watch(crew => {
    expect crew.enter(20s, "chain 400").contains("circle 425.0 m")
    match each("alone", "late", "empty", "unclear", "no change") {
      "alone" => crew.wait_until(2m)
      "late" => crew.wait_until(81s)
      "empty" => expect crew.enter(21s, "") == "there's no alarm to silence"
      "unclear" => expect crew.enter(21s, "hello").starts_with("refused: ")
      else => expect crew.enter(21s, "chain 40") == "refused: that would change nothing"
    }

    expect crew.enter(22s, "yes").starts_with("refused: ") and crew.radii() == "64.4"
  })
}

test "an order waits for a minute, through a SIGUSR1, and is confirmed only once" {
  with_watch(crew => {
    _ = crew.enter(20s, "chain 60")
    crew.app.signal(:usr1)
    expect crew.enter(79900ms, "yes").starts_with("watching")
    expect crew.enter(80s, "yes").starts_with("refused: ") and crew.radii() == "64.4 84.6"
  })
}

test "a line that's not understood, or would change nothing, is refused" {
  with_watch(crew => {
    mistakes = ["chain 0", "chain", "anchor 45 at 361", "hello", "yes"]
    repeats = ["chain 40", "anchor 50 09.312N,5 03.750W", "anchor 50.1552001,-5.0625"]
    for line in mistakes[..] + repeats {
      expect crew.enter(20s, line).starts_with("refused: ")
      expect crew.enter(20s, "yes").starts_with("refused: ")
    }

    expect crew.radii() == "64.4"
  })
}

test "a second order takes the place of the first, even if the lines all come at once" {
  with_watch(crew => {
    for text in each(["chain 400", " CHAIN  60 ", "yes"][..], ["chain 400\n CHAIN  60 \nyes"][..]) {
      _ = crew.enter(20s, text)
    }

    expect crew.radii() == "64.4 84.6"
  })
}

test "an order only silences an alarm, and the next can end that silence" {
  (chain, radius, sounds_again) = each((41, "65.4", true), (60, "84.6", false))
  with_watch(crew => {
    crew.move(70.0, from: 60, to: 81)
    expect crew.was_told("ALARM: outside the circle")
    expect crew.enter(100s, "chain 60") == "silenced for 300s, with the circle still at 64.4 m"
    expect crew.enter(101s, "yes").starts_with("refused: ")
    crew.confirm(111s, "chain {chain}")
    crew.wait_until(if sounds_again { 115s } else { 10m })
    expect crew.times_told("ALARM") == if sounds_again { 2 } else { 1 }
    expect crew.radii() == "64.4 {radius}"
  })
}

test "an alarm drops the waiting order, however it's silenced" {
  with_watch(crew => {
    _ = crew.enter(20s, "chain 400")
    crew.move(70.0, from: 20, to: 25)
    crew.wait_until(30s)
    match each("yes", "signal", "both at once") {
      "yes" => crew.app.type_text("yes\n")
      "signal" => crew.app.signal(:usr1)
      else => _ = simulate(
        only: [],
        () => tasks.all(() => crew.app.type_text("yes\n"), () => crew.app.signal(:usr1)),
      )
    }

    wait(1s)
    expect crew.enter(32s, "yes").starts_with("refused: ") and crew.radii() == "64.4"
    expect crew.was_told("silenced")
  })
}

test "a change doesn't put off the alarm for lost feeds" {
  with_watch(crew => {
    crew.wait_until(100s)
    Boat.set_health([:gps1, :gps2], :closing)
    crew.confirm(120s, "chain 55")
    crew.wait_until(130s)
    expect sounds() == "chime" and crew.was_told("ALARM: no position from either receiver")
  })
}

test "an anchor that's moved far away casts no doubt on the fixes, and its circle applies at once" {
  with_watch(crew => {
    crew.confirm(120s, "anchor 50.1534,-5.0625")
    crew.wait_until(124s)
    expect sounds() == "chime" and crew.was_told("ALARM: outside the circle")
    wait(6s)
    expect track_rows()[3..].all(row => {
      row[4..7].join(",") is "49.0,65.0,inside" | "49.0,64.4,inside" | "249.2,64.4,outside"
    })
  })
}

const unmarked = Setup { anchor: "later" }

// She lies still at 50.1552,-5.0625, ready to drop the anchor.
fn come_to_rest(heading: F64? = 180.0) {
  Boat.move_to(0.0)
  Boat.set_yawing([])
  Boat.set_heading(heading)
}

test "drop marks where the bow was when it was typed, though she falls back before the yes" {
  come_to_rest()
  with_watch(unmarked, crew => {
    expect crew.enter(20s, "drop")
      == "anchor 50.155110,-5.062500, chain 40.0 m, circle 64.4 m, boat 10.0 m. Type yes to confirm"
    expect crew.was_told("Z anchor unmarked, gps1 ok, gps2 ok")
    crew.move(19.0, from: 21, to: 40)
    expect crew.enter(40s, "yes")
      == "watching the anchor at 50.155110,-5.062500, on 40.0 m of chain"
    crew.move(34.0, from: 40, to: 55)
    crew.wait_until(2m)
    expect crew.was_told("Z circle 64.4 m, gps1 44.0 m, gps2 44.0 m") and sounds() == ""
    expect crew.circles() is [("", _), ("64.4", 40 | 41)]
  })
}

test "with no heading in the last five seconds, drop marks the boat and says so" {
  come_to_rest(each(none, 180.0))
  with_watch(unmarked, crew => {
    crew.wait_until(14500ms)
    Boat.set_heading(none)
    expect crew.enter(20s, "drop")
      .starts_with("no heading, so at the boat: anchor 50.155200,-5.062500, chain 40.0 m")
  })
}

test "a bearing is from midway between the receivers that have a live position" {
  (trouble, answer) = each(
    ("none", "anchor 50.154795,-5.062430, chain 40.0 m, circle 64.4 m, boat 45.0 m."),
    ("wild", "anchor 50.154795,-5.062430, chain 40.0 m, circle 64.4 m, boat 45.0 m."),
    ("dead", "anchor 50.154795,-5.062500, chain 40.0 m, circle 64.4 m, boat 45.0 m."),
  )
  Boat.set_gps2_east(10.0)
  come_to_rest()
  with_watch(unmarked, crew => {
    crew.wait_until(10s)
    if trouble == "dead" { Boat.set_health([:gps2], :closing) }
    crew.wait_until(19500ms)
    if trouble == "wild" { Boat.glitch(900.0) }
    expect crew.enter(20500ms, "anchor 45 at 180").starts_with(answer)
    wait(6s)
    expect track_rows()[3..].any(row => row[6] == "doubted") == (trouble == "wild")
  })
}

test "with the receivers dead or far apart, only an order that needs the boat is refused" {
  are_dead = each(true, false)
  if not are_dead { Boat.set_gps2_east(26.0) }
  come_to_rest()
  with_watch(unmarked, crew => {
    crew.wait_until(10s)
    if are_dead { Boat.set_health([:gps1, :gps2], :closing) }

    reason = if are_dead {
      "refused: neither receiver"
    } else {
      "refused: the receivers are too far"
    }

    for order in ["anchor 45 at 180", "drop"] { expect crew.enter(20s, order).starts_with(reason) }
    expect crew.enter(20s, "anchor 50 09.312N,5 03.750W")
      == "anchor 50.155200,-5.062500, chain 40.0 m, circle 64.4 m, boat unknown. Type yes to confirm"
    expect crew.enter(21s, "yes").starts_with("watching the anchor at 50.155200,-5.062500")
  })
}

test "an anchor that's left for later sounds the alarm in 15 minutes, and again until it's marked" {
  is_marked = each(false, true)
  with_watch(crew => {
    expect crew.enter(99s, "anchor later")
      == "anchor unmarked, chain 40.0 m, circle unknown, boat unknown. Type yes to confirm"
    expect crew.enter(100s, "yes") == "watching an unmarked anchor, on 40.0 m of chain"
    crew.move(249.0, from: 100, to: 300)
    crew.confirm(700s, "chain 50")
    expect crew.enter(800s, "anchor later").starts_with("refused: ")
    crew.wait_until(998s)
    expect sounds() == ""
    crew.wait_until(1000s)
    expect sounds() == "chime" and crew.was_told("ALARM: the anchor isn't marked")
    expect crew.enter(1010s, "").starts_with("silenced")
    if is_marked { crew.confirm(1100s, "anchor 45 at 180") }
    crew.wait_until(1309900ms)
    expect crew.times_told("ALARM") == 1
    crew.wait_until(if is_marked { 40m } else { 1310500ms })
    expect crew.times_told("ALARM") == if is_marked { 1 } else { 2 }
  })
}

const quick_commands = Setup { scripts: [quick; 3] }

// Each command that has been run, with its $ANCHOR_ALARM.
fn played() -> List<Text> {
  var all = List<Text>()
  for at, words in Exec.calls {
    all.push("{words[2]} {Exec.start_settings[at].env[0].value}")
  }

  all
}

// What has been said of tests and of the commands, each line after its second from the start.
fn Crew.test_lines(self) -> List<Text> {
  said = @app.stdout().replace("\u{7}", "")
  said.lines().filter(line => line.contains("Z test") or line.contains("command")).map(line => {
    stamp = time.parse("{time.date(@began)}T{line[..9]}") else panic("that's a time")
    "{stamp.seconds() - @began.seconds()} {line[10..]}"
  })
}

test "a test runs each command once in its turn, with no bell and no mark on the track" {
  anchor = each("50.1552,-5.0625", "later")
  (options, turn) = each(("", 5), ("--test-for 2s", 2))
  with_watch(Setup { ..quick_commands, anchor, options }, crew => {
    expect crew.enter(20s, " TEST ") == "testing alarm command 1 of 3"
    for done in 1..=3 {
      expect played().size == done
      crew.wait_until(20s + 1s * turn * done - 100ms)
      expect played().size == done
      wait(200ms)
    }

    crew.wait_until(75s)
    expect played() == ["chime test", "bell test", "horn test"]
    expect crew.test_lines() == [
      "20 testing alarm command 1 of 3",
      "{20 + turn} testing alarm command 2 of 3",
      "{20 + 2 * turn} testing alarm command 3 of 3",
      "{20 + 3 * turn} test over: 0 of 3 failed",
    ]
    expect not crew.was_told("\u{7}") and track_rows()[1..].all(row => row[10] == "")
    expect track_covers(65)
  })
}

test "a broken command is reported in every test, and nothing stands in for it" {
  with_watch(Setup { scripts: [quick, Script { code: 3 }, quick] }, crew => {
    for second in [20, 40] {
      _ = crew.enter(1s * second, "test")
      crew.wait_until(1s * second + 9900ms)
      expect played().last() == "bell test"
      crew.wait_until(1s * second + 16s)
      expect crew.test_lines().last_items(5) == [
        "{second} testing alarm command 1 of 3",
        "{second + 5} testing alarm command 2 of 3",
        "{second + 5} alarm command 2 failed: it exited with code 3",
        "{second + 10} testing alarm command 3 of 3",
        "{second + 15} test over: 1 of 3 failed",
      ]
    }

    expect Exec.calls.size == 6 and sounds() == "chime bell horn chime bell horn"
    expect not crew.was_told("\u{7}")
  })
}

test "a long horn is stopped when its turn ends, and hasn't failed" {
  with_watch(Setup { scripts: [quick, hanging, quick] }, crew => {
    _ = crew.enter(20s, "test")
    crew.wait_until(29900ms)
    expect sounds() == "chime bell" and Exec.signals == []
    expect becomes_true(200ms, () => sounds() == "chime bell horn") and Exec.signals.has(:term)
    crew.wait_until(36s)
    expect crew.test_lines()[3..] == ["35 test over: 0 of 3 failed"]
  })
}

test "whichever commands hang or fail, each has a whole turn, and only the failures are counted" {
  behaviours = [each(Behaviour.all), each(Behaviour.all), each(Behaviour.all)]
  scripts = arrays.map(behaviours, behaviour => behaviour.script())
  with_watch(Setup { scripts, options: "--test-for 1s" }, crew => {
    _ = crew.enter(1s, "test")
    for done, behaviour in behaviours {
      wait(800ms)
      expect played().size == done + 1
      wait(if behaviour is :hangs { 700ms } else { 200ms })
    }

    failed = behaviours.count(behaviour => behaviour is :fails_at_once)
    expect crew.was_told("Z test over: {failed} of 3 failed\n")
    expect stays_quiet_for(2s) and played() == ["chime test", "bell test", "horn test"]
  })
}

test "a command that can't be started, or fails late in the last turn, is counted" {
  horn = each(Script { runnable: false }, Script { steps: [:sleep(4900ms)], code: 1 })
  with_watch(Setup { scripts: [quick, quick, horn] }, crew => {
    _ = crew.enter(20s, "test")
    crew.wait_until(36s)
    expect crew.was_told("alarm command 3 failed")
    expect crew.test_lines().last() == "35 test over: 1 of 3 failed"
  })
}

test "a test drops the waiting order, and the report comes during it" {
  with_watch(quick_commands, crew => {
    expect crew.enter(3s, "chain 55").ends_with("Type yes to confirm")
    _ = crew.enter(5s, "test")
    crew.wait_until(11s)
    expect crew.was_told("Z circle 64.4 m, gps1 49.0 m, gps2 49.0 m")
    expect crew.enter(25s, "yes") == "refused: no order is waiting to be confirmed"
    expect crew.enter(26s, "test 2") == "refused: test takes nothing after it"
    expect crew.radii() == "64.4" and played().size == 3
  })
}

test "leaving the circle stops a test, and sounds the alarm from the quietest command" {
  with_watch(Setup { scripts: [quick, hanging, quick] }, crew => {
    _ = crew.enter(20s, "test")
    crew.move(70.0, from: 20, to: 25)
    crew.wait_until(27s)
    expect played().first_items(3) == ["chime test", "bell test", "chime outside the circle"]
    crew.wait_until(50s)
    expect crew.test_lines()[2..] == ["26 test stopped"] and sounds() == "chime bell chime"
    expect crew.was_told("ALARM: outside the circle") and crew.was_told("\u{7}")
    expect crew.enter(50s, "").starts_with("silenced")
    expect stays_quiet_for(1m)
  })
}

test "a test's command that won't stop doesn't make the alarm for lost feeds late" {
  limit = each(5000, 5100, 5200, 5600)
  options = "--test-for 30s --lost-after {limit}ms"
  with_watch(Setup { scripts: [stubborn; 3], options }, crew => {
    _ = crew.enter(20s, "test")
    Boat.set_health(Source.all, :hung)
    deadline = Boat.last_fix_at() + 1ms * limit
    expect becomes_true(deadline - Clock.now(), () => {
      played() == ["chime test", "chime no position from either receiver"]
    })
  })
}

test "any line or SIGUSR1 stops a test and its command, and does nothing else" {
  line: Text? = each("chain 55", "", "test", "yes", "hello", none)
  with_watch(Setup { scripts: [quick, hanging, quick] }, crew => {
    _ = crew.enter(20s, "test")
    crew.wait_until(27s)
    before = crew.app.stdout().size
    if line is some(text) { crew.app.type_text("{text}\n") } else { crew.app.signal(:usr1) }
    crew.wait_until(28s)
    expect crew.app.stdout()[before + 8..] == "Z test stopped\n" and Exec.signals.has(:term)
    expect crew.enter(29s, "yes").starts_with("refused: ")
    crew.wait_until(1m)
    expect played() == ["chime test", "bell test"] and crew.radii() == "64.4"
    expect crew.test_lines()[2..] == ["27 test stopped"]
  })
}

test "a test that's typed as the last is stopped starts from the beginning, with its own count" {
  with_watch(Setup { scripts: [broken, stubborn, quick] }, crew => {
    _ = crew.enter(20s, "test")
    crew.wait_until(26s)
    Exec.register("/bin/sh", quick, ["chime"])
    _ = crew.enter(27200ms, "\ntest")
    crew.wait_until(50s)
    expect sounds() == "chime bell chime bell horn"
    expect crew.test_lines()[3..] == [
      "27 test stopped",
      "27 testing alarm command 1 of 3",
      "32 testing alarm command 2 of 3",
      "38 testing alarm command 3 of 3",
      "43 test over: 0 of 3 failed",
    ]
  })
}

test "a test that's stopped twice just as a turn ends has one ending, and nothing after it" {
  turns = each(1, 3)
  with_watch(Setup { ..quick_commands, options: "--test-for 1s" }, crew => {
    _ = crew.enter(1s, "test")
    crew.wait_until(1s + 1s * turns - 1ms)
    _ = simulate(
      only: [],
      () => tasks.all(
        () => {
          _ = tasks.sleep(1ms)
          crew.app.type_text("\n")
        },
        () => {
          _ = tasks.sleep(1ms)
          crew.app.signal(:usr1)
        },
      ),
    )
    wait(5s)
    lines = crew.test_lines().map(line => line[2..])
    ending = lines.find_where(line => not line.starts_with("testing"))
    expect ending == lines.size - 1 and played().size <= lines.size - 1
    expect lines.last() == "test stopped" or (turns == 3 and played().size == 3)
  })
}

// She's 70 m out from 81 s on, and that alarm is silenced at 100 s.
fn Crew.silence_outside(self, line: Str = "") {
  @move(70.0, from: 60, to: 81)
  expect @enter(100s, line) == "silenced for 300s, with the circle still at 64.4 m"
}

test "a test leaves a silence as it was, and gives way when it ends" {
  (start, is_stopped, heard, ending) = each(
    (110s, false, "chime test, bell test, horn test", "125 test over: 0 of 3 failed"),
    (110s, true, "chime test, bell test", "117 test stopped"),
    (393s, false, "chime test, bell test", "400 test stopped"),
  )
  with_watch(quick_commands, crew => {
    crew.silence_outside()
    before = played().size
    _ = crew.enter(start, "test")
    if is_stopped { expect crew.enter(117s, "") == "test stopped" }
    crew.wait_until(399900ms)
    expect played()[before..].join(", ") == heard
    expect crew.times_told("ALARM") == 1
    crew.wait_until(401s)
    expect played().last() == "chime outside the circle" and crew.times_told("ALARM") == 2
    expect crew.test_lines().last() == ending
  })
}

test "while the alarm is sounding, test only silences it, as any line does" {
  with_watch(quick_commands, crew => {
    crew.silence_outside("test")
    expect stays_quiet_for(20s) and crew.test_lines() == []
  })
}

test "ending the watch during a test stops its command, and gives no count" {
  with_watch(Setup { scripts: [quick, quick, hanging] }, crew => {
    _ = crew.enter(1s, "test")
    crew.wait_until(12s)
    crew.app.signal(:int)
    expect crew.app.wait_for_exit(1s) == 0 and Exec.signals.has(:term)
    expect not crew.was_told("failed")
  })
}

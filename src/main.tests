// Tests of the command line. Those of a running watch are in scenes/.
import cli
import shlex
import system { FakeEnv }
import server/scenarios { becomes_true }
import ./geo { Position }
import ./scenes/boat { Boat, FakeBoat }
import ./scenes/crew { Setup, with_watch }

with scenarios, Boat = FakeBoat.new()

const no_folder = Setup { track: "missing/night.csv" }

// A command line that's accepted, but has `no_folder`'s track, ends with 1 and not with 2.
fn expect_exit(setup: Setup, exit_code: Int, message: Str) {
  with_watch(setup, crew => {
    expect crew.app.wait_for_exit(1s) == exit_code
    expect crew.app.stdout() == "" and crew.app.stderr().contains(message)
  })
}

test "settings that would make the watch unsafe are refused" {
  (setup, message) = each(
    (Setup { anchor: "50,-181" }, "LATITUDE,LONGITUDE"),
    (Setup { chain: "0" }, "--chain must be more than 0"),
    (Setup { options: "--margin -1" }, "from 0 to 11,000"),
    (Setup { options: "--fixes 1" }, "one wild fix could wake you"),
    (Setup { options: "--lost-after 1s" }, "at least 5s"),
    (Setup { options: "--frozen-after 59s" }, "must be at least 1m"),
    (Setup { options: "--frozen-after 0s" }, "must be at least 1m"),
    (Setup { options: "--frozen-after 10" }, "length of time"),
    (Setup { options: "--creep 0.9" }, "--creep"),
    (Setup { options: "--creep 11000.1" }, "--creep"),
    (Setup { gps2: none }, "--gps2"),
    (Setup { alarms: [] }, "give at least one command"),
    (Setup { gps2: "127.0.0.1:10110" }, "different receivers"),
  )
  expect_exit(setup, 2, message)
}

test "each option may be at its lower limit" {
  lengths = "--bow-height 0 --antenna 0 --margin 0 --creep 1"
  options = "{lengths} --fixes 2 --lost-after 5s --louder-after 1s --snooze 1s"
  expect_exit(Setup { ..no_folder, chain: "0.1", options }, 1, "track")
}

test "an option that's just under its limit is refused, before the track is tried" {
  (setup, message) = each(
    (Setup { ..no_folder, options: "--fixes 1" }, "one wild fix could wake you"),
    (Setup { ..no_folder, options: "--lost-after 4999ms" }, "at least 5s"),
    (Setup { ..no_folder, options: "--snooze 999ms" }, "at least 1s"),
    (Setup { ..no_folder, chain: "0" }, "--chain must be more than 0"),
    (Setup { ..no_folder, alarms: ["true", " "] }, "no blank ones"),
  )
  expect_exit(setup, 2, message)
}

test "--anchor takes the plotter's form, or later" {
  (anchor, exit_code, message) = each(
    ("later", 1, "track"),
    ("50 09.312N,5 03.750W", 1, "track"),
    ("16 48.000S,179 59.999E", 1, "track"),
    ("50 60.000N,5 03.750W", 2, "--anchor"),
    ("5 03.750W,50 09.312N", 2, "--anchor"),
    ("90 00.001N,5 03.750W", 2, "--anchor"),
  )
  expect_exit(Setup { ..no_folder, anchor }, exit_code, message)
}

test "--test-for is from 1s to 30s" {
  (turn, exit_code, message) = each(
    ("1s", 1, "track"),
    ("30s", 1, "track"),
    ("0s", 2, "--test-for"),
    ("999ms", 2, "--test-for"),
    ("31s", 2, "--test-for"),
  )
  expect_exit(Setup { ..no_folder, options: "--test-for {turn}" }, exit_code, message)
}

test "one receiver can't be given twice, however its address is spelled" {
  again = each("localhost", "LocalHost", "[::ffff:127.0.0.1]")
  expect_exit(Setup { gps2: "{again}:10110" }, 2, "different receivers")
}

test "the address that a server listens on is the same receiver as this machine's own" {
  (gps1, gps2, depth, exit_code, message) = each(
    ("127.0.0.1:10110", "0.0.0.0:10110", "127.0.0.1:10112", 2, "different"),
    ("0.0.0.0:10110", "localhost:10110", "127.0.0.1:10112", 2, "different"),
    ("[::]:10110", "[::1]:10110", "127.0.0.1:10112", 2, "different"),
    ("[::ffff:0.0.0.0]:10110", "127.0.0.1:10110", "127.0.0.1:10112", 2, "different"),
    ("[0:0:0:0:0:0:0:1]:10110", "[0::0]:10110", "127.0.0.1:10112", 2, "different"),
    ("127.0.0.1:10110", "0.0.0.0:10111", "127.0.0.1:10112", 1, "track"),
    ("0.0.0.0:10110", "127.0.0.2:10110", "127.0.0.1:10112", 1, "track"),
    ("0.0.0.0:10110", "[::]:10110", "127.0.0.1:10112", 1, "track"),
    ("127.0.0.1:10110", "127.0.0.1:10111", "0.0.0.0:10110", 1, "track"),
  )
  expect_exit(Setup { ..no_folder, gps1, gps2, depth }, exit_code, message)
}

test "two receivers may share a port, even if one's name can't be looked up" {
  other = each("mast", "nowhere.invalid", "127.0.0.2")
  with_watch(Setup { gps2: "{other}:10110" }, crew => {
    expect becomes_true(4s, () => crew.was_told("gps1 is up"))
  })
}

fn options_from(setup: Setup) -> Options {
  arguments = shlex.split(setup.command_line()) else panic("its quotes are closed")
  with Env = FakeEnv { arguments } { cli.read<Options>(name) }
}

test "the defaults are those in README.md" {
  options = options_from(Setup {})
  expect options.louder_after == 30s and options.test_for == 5s
  expect options.plan() == Plan {
    anchor: Position { latitude: 50.1552, longitude: -5.0625 },
    rig: Rig { chain: 40, bow_height: 1, antenna: 10, margin: 15 },
    fixes: 5,
    lost_after: 30s,
    frozen_after: 10m,
    creep: 10,
    snooze: 5m,
  }
}

test "each option sets its own part of the plan" {
  lengths = "--bow-height 1.5 --antenna 7 --margin 20 --creep 12"
  times = "--lost-after 45s --frozen-after 1m --snooze 2m"
  options = options_from(Setup { options: "{lengths} --fixes 8 {times}" })
  expect options.plan() == Plan {
    anchor: Position { latitude: 50.1552, longitude: -5.0625 },
    rig: Rig { chain: 40, bow_height: 1.5, antenna: 7, margin: 20 },
    fixes: 8,
    lost_after: 45s,
    frozen_after: 1m,
    creep: 12,
    snooze: 2m,
  }
}

// Feeds that drop, go quiet, are slow or carry each other's sentences.
import server/scenarios { becomes_true, wait }
import ../feeds { Source }
import ./boat { Boat, FakeBoat, Health, Recording, outside, true_fix }
import ./crew { Setup, sounds, stays_quiet_for, track_rows, with_watch }

with scenarios, Boat = FakeBoat.new()

test "a feed that drops is picked up again" {
  with_watch(crew => {
    crew.settle()
    source = each(Source.all)
    (fault, limit) = each((Health.closing, 8s), (Health.hung, 18s))
    Boat.set_health([source], fault)
    wait(40s)
    Boat.set_health([source], :working)
    expect becomes_true(limit, () => crew.times_told("{source.name} is up") == 2)
    expect crew.times_told("is down") == 1 and not crew.was_told("ALARM")
  })
}

test "a feed that's down is tried every second" {
  with_watch(crew => {
    crew.settle()
    Boat.set_health([:wind], :closing)
    wait(10s + 500ms * each(0..6))
    Boat.set_health([:wind], :working)

    // The instrument itself takes a second to speak.
    expect becomes_true(2200ms, () => crew.times_told("wind is up") == 2)
  })
}

fn falling_silent(source: Source, time: Duration) -> Text {
  if time <= 20s { true_fix(source, time) } else { "" }
}

test "a feed that stays connected is down after 15 s of silence" {
  with_watch(Setup { recording: Recording { output: falling_silent } }, crew => {
    crew.wait_until(34900ms)
    expect not crew.was_told("is down")
    crew.wait_until(35100ms)
    expect crew.was_told("gps1 is down")
  })
}

test "a feed that speaks every 14.5 seconds isn't dropped" {
  with_watch(crew => {
    crew.settle()
    Boat.set_health(Source.all, :slow)
    expect stays_quiet_for(2m) and not crew.was_told("is down")
  })
}

test "slow receivers stay connected, and the track has all of their fixes" {
  (interval, fixes) = each((6s, 40), (10s, 24))
  with_watch(Setup { recording: Recording { interval, output: true_fix } }, crew => {
    crew.wait_until(120s)
    crew.app.signal(:int)
    expect crew.app.wait_for_exit(1s) == 0
    expect sounds() == "" and not crew.was_told("is down") and track_rows().size == 1 + fixes
  })
}

type SlowInterval = Duration where 1s <= it <= 14900ms

test "no receiver loses a fix if it speaks within 15 s" (interval: SlowInterval) {
  recording = Recording { first: interval, interval, output: true_fix }
  with_watch(Setup { recording }, crew => {
    crew.wait_until(interval * 3 + 500ms)
    crew.app.signal(:int)
    expect crew.app.wait_for_exit(1s) == 0
    expect not crew.was_told("is down") and track_rows().size == 1 + 2 * 3
  })
}

test "an instrument that never answers is given up on, and the watch goes on" {
  with_watch(Setup { wind: "mast:10113" }, crew => {
    expect becomes_true(6s, () => crew.was_told("wind is down"))
    Boat.move_to(outside)
    expect becomes_true(4s, () => sounds() == "chime")
  })
}

test "each feed is heard only on its own subject, as it has to be on a multiplexer" {
  with_watch(Setup { options: "--fixes 2" }, crew => {
    crew.settle()
    Boat.set_health(Source.all, :crossed)
    wait(1m)
    expect crew.times_told("circle 64.4 m, gps1 49.0 m, gps2 49.0 m, depth 6.0 m, wind 20.0 kn")
      == 2
    expect sounds() == ""
    expect track_rows()[10..].all(row => row[4..].join(",") == "49.0,64.4,inside,6.0,180,20.0,")
  })
}

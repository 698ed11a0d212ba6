// Receivers that are dead, frozen, stale or jumping.
import server/scenarios { becomes_true, wait }
import ../feeds { Source }
import ../geo { Position }
import ../instruments { gga, rmc }
import ./boat { Boat, FakeBoat, Health, Recording, true_fix, yawing }
import ./crew { Setup, sounds, stays_quiet_for, track_rows, with_watch }

with scenarios, Boat = FakeBoat.new()

test "losing both receivers raises the alarm within the set time" {
  with_watch(Setup { options: "--lost-after 20s" }, crew => {
    crew.settle()
    fault: Health = each(:closing, :hung, :babbling)
    Boat.set_health([:gps1, :gps2], fault)
    expect stays_quiet_for(17s)
    expect becomes_true(3s, () => sounds() == "chime")
    expect crew.was_told("ALARM: no position from either receiver")
  })
}

// No reading comes to wake the watch, so it has to look at the time by itself.
test "losing every feed at once raises the alarm within the set time" {
  limit = each(5000, 5600, 6200, 6800)
  with_watch(Setup { options: "--lost-after {limit}ms" }, crew => {
    crew.settle()
    Boat.set_health(Source.all, :hung)
    deadline = Boat.last_fix_at() + 1ms * limit
    expect becomes_true(deadline - Clock.now(), () => sounds() == "chime")
  })
}

test "a frozen receiver is lost, if the other is dead or frozen too" {
  set_time_limit(120s)
  Boat.set_health([:gps2], each(:closing, :working))
  with_watch(crew => {
    wait(315s)
    Boat.set_yawing([])
    wait(600s)
    expect sounds() == "" and not crew.was_told("frozen")
    wait(30s)
    expect sounds() == "chime" and crew.was_told("ALARM: no position from either receiver")
    wait(15s)
    crew.app.type_text("\n")
    wait(299s)
    expect crew.times_told("ALARM") == 1 and crew.was_told("circle 64.4 m, gps1 frozen, gps2")
    expect becomes_true(2s, () => crew.times_told("ALARM: no position") == 2)
  })
}

test "a frozen receiver is reported, and wakes nobody while the other works" {
  set_time_limit(120s)
  with_watch(crew => {
    wait(315s)
    Boat.set_yawing([:gps2])
    wait(16m - 315s, jumps: 10_000)  // With fewer jumps, the feeds would skip seconds.
    expect not crew.was_told("frozen")
    wait(24m, jumps: 10_000)
    expect crew.times_told("gps1 frozen, gps2 49.0 m") == 24 and sounds() == ""
  })
}

test "a receiver is no longer reported as frozen once it moves, or dies" {
  Boat.set_yawing([])
  with_watch(Setup { options: "--frozen-after 1m" }, crew => {
    crew.settle()
    wait(1m)
    expect crew.was_told("gps1 frozen, gps2 frozen")
    Boat.set_yawing([:gps1])
    Boat.set_health([:gps2], :closing)
    wait(2m)
    expect crew.was_told("gps1 49.0 m, gps2 no fix") and sounds() == ""
  })
}

// From 120 s on, this is the first two minutes over and over.
fn looped(time: Duration) -> Duration { 1ms * ((time.ms() - 1) % 120_000 + 1) }

fn lone_replay(source: Source, now: Duration, replays: Bool, has_rmc: Bool) -> Text {
  if source is :gps2 { return "" }
  time = if replays { looped(now) } else { now }
  gga(time, yawing(time)) + if has_rmc { rmc(time, yawing(time), places: 4) } else { "" }
}

test "a feed that replays its first two minutes is lost, whatever its rate and its sentences" {
  set_time_limit(120s)
  (interval, has_rmc) = each((200ms, false), (500ms, false), (100ms, false), (1s, true))
  replays = each(true, false)
  recording = Recording { first: interval, interval, output: lone_replay(_, _, replays, has_rmc) }
  with_watch(Setup { recording }, crew => {
    crew.wait_until(148s)
    expect sounds() == ""
    crew.wait_until(151s)
    expect crew.was_told("ALARM: no position from either receiver") == replays
    expect sounds() == if replays { "chime" } else { "" }
  })
}

// She goes north at 3 m a minute from 60 s on, and leaves the circle at 368 s.
fn dragging(time: Duration) -> Position {
  yawing(time, 49.0 + max(time - 60s, 0s).float_seconds() / 20.0)
}

fn replay_beside_a_drag(source: Source, now: Duration) -> Text {
  if source is :gps1 { return true_fix(source, looped(now)) }
  if now.ms() % 1000 == 0 { gga(now, dragging(now)) } else { "" }
}

test "a feed that replays old fixes doesn't hide the other's drag" {
  set_time_limit(120s)
  recording = Recording { first: 200ms, interval: 200ms, output: replay_beside_a_drag }
  with_watch(Setup { recording }, crew => {
    crew.wait_until(366s)
    expect crew.was_told("ALARM: dragging downwind")
  })
}

// From 61 s up to `last`, one of gps1's fixes in `period` is 5,000 m out.
data Flips {
  period: Int = 2,
  last: Duration = forever,
  has_rmc: Bool = false,
  is_alone: Bool = true,
}

fn flipping(source: Source, time: Duration, flips: Flips) -> Text {
  if source is :gps2 {
    return if flips.is_alone { "" } else { true_fix(source, time) }
  }

  is_far = 61s <= time <= flips.last and time.seconds() % flips.period == 1
  position = yawing(time, if is_far { 5000.0 } else { 49.0 })
  gga(time, position) + if flips.has_rmc { rmc(time, position) } else { "" }
}

test "a receiver that flips between two places is lost, and doesn't cut that silence short" {
  flips = Flips { has_rmc: each(false, true) }
  with_watch(Setup { recording: Recording { output: flipping(_, _, flips) } }, crew => {
    crew.wait_until(90500ms)
    expect sounds() == ""
    crew.wait_until(92s)
    expect sounds() == "chime" and crew.was_told("ALARM: no position from either receiver")
    expect crew.enter(100s, "").starts_with("silenced")
    crew.wait_until(399900ms)
    expect crew.times_told("ALARM") == 1
    crew.wait_until(401s)
    expect crew.times_told("ALARM: no position") == 2
  })
}

test "far fixes wake nobody if the other receiver works, or they stop in time, or come singly" {
  flips = each(Flips { is_alone: false }, Flips { last: 79s }, Flips { period: 10 })
  with_watch(Setup { recording: Recording { output: flipping(_, _, flips) } }, crew => {
    crew.wait_until(200s)
    expect sounds() == ""
  })
}

// From 61 s on, gps1 puts her on the other side of the anchor at each odd second.
fn flipping_beside_a_drag(source: Source, time: Duration) -> Text {
  if source is :gps2 { return gga(time, dragging(time)) }
  gga(time, yawing(time, if time >= 61s and time.seconds() % 2 == 1 { -49.0 } else { 49.0 }))
}

test "a jumping receiver keeps its say on a drag" {
  with_watch(Setup { recording: Recording { output: flipping_beside_a_drag } }, crew => {
    crew.wait_until(371s)
    expect sounds() == "" and not crew.was_told("ALARM")
    crew.wait_until(375s)
    expect sounds() == "chime" and crew.was_told("ALARM: outside the circle")
    expect crew.times_told("ALARM") == 1
  })
}

// Half a second after each of gps1's true fixes, it sends one that's 5,000 m out.
fn flipping_within_each_second(source: Source, time: Duration, drags: Bool) -> Text {
  if source is :gps2 { return "" }
  if time.ms() % 1000 == 500 { return gga(time, yawing(time, 5000.0)) }
  gga(time, if drags { dragging(time) } else { yawing(time) })
}

test "only the first fix of a second is judged" {
  drags = each(false, true)
  recording = Recording { interval: 500ms, output: flipping_within_each_second(_, _, drags) }
  with_watch(Setup { recording }, crew => {
    crew.wait_until(366s)
    expect crew.was_told("ALARM: dragging downwind") == drags and (sounds() != "") == drags
    expect crew.times_told("ALARM") == if drags { 1 } else { 0 }
    rows = track_rows()[1..]
    expect rows.size >= 360 and rows.all(row => row[4].to_float() is some(metres) and metres < 65.0)
  })
}

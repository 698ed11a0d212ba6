import math { tau }
import random
import ./instruments { Places, anchor, fix_at, gga, position_at, rmc, yaw }
import ./nmea

// With no depth, the circle's radius is 50 m.
const plan = Plan {
  anchor,
  rig: Rig { chain: 40, bow_height: 0, antenna: 0, margin: 10 },
  fixes: 3,
  lost_after: 30s,
  frozen_after: 10m,
  creep: 10,
  snooze: 5m,
}

// In 6 m of water, the default settings make a circle of 64.4 m.
const defaults = Plan {
  ..plan,
  rig: Rig { chain: 40, bow_height: 1, antenna: 10, margin: 15 },
  fixes: 5,
}

const southerly: WindReport = :from_north(Wind { from: 180.0, knots: 20 })

type SecondOfMinute = Int where 0 <= it < 60

fn yawing(time: Int, north: F64 = 45.0) -> Position { position_at(yaw(1s * time), north) }

type Boat { watch: Watch, second: Int = 0 }

// A boat that has lain 45 m north of her anchor for a few seconds.
fn settled(fixes: FixCount = 3) -> Boat {
  var boat = Boat { watch: Watch.new(Plan { ..plan, fixes }) }
  boat.lie(45.0, seconds: 3)
  boat
}

// A second passes, in which each receiver reports this many metres north, or nothing.
fn Boat.report(edit self, gps1: F64?, gps2: F64?) {
  @second += 1
  for (gps, report) in [(Gps.gps1, gps1), (Gps.gps2, gps2)] {
    north = report else continue
    _ = @watch.take_fix(gps, fix_at(@second, position_at(0.0, north)), @now())
  }

  @watch.tick(@now())
}

fn Boat.lie(edit self, north: F64?, seconds: Int) {
  for _ in 0..seconds { @report(north, north) }
}

fn Boat.now(self) -> Duration { 1s * @second }

fn Boat.alarms(self) -> Text { @watch.alarm.dangers().map(danger => danger.name).join(" ") }

fn Boat.change(edit self, north: F64?, chain: Length) {
  @watch.change(north.map(metres => position_at(0.0, metres)), chain, @now())
}

// How far north of the anchor the watch takes the boat to be, or why it can't say.
fn Boat.whereabouts(self) -> Text {
  match @watch.boat(@now()) {
    :at(position) => "{position.seen_from(anchor).north}"
    :no_fix => "no fix"
    :too_far_apart => "too far apart"
  }
}

test "the set number of fixes outside sounds the alarm, whatever the other receiver says" {
  var boat = settled()
  other: F64? = each(none, 45.0)
  for _ in 0..2 { boat.report(55.0, other) }
  expect boat.alarms() == ""
  boat.report(55.0, other)
  expect boat.alarms() == "outside"
}

test "fixes from the two receivers add up" {
  var boat = settled()
  boat.report(55.0, 55.0)
  expect boat.alarms() == ""
  boat.report(none, 55.0)
  expect boat.alarms() == "outside"
}

test "a fix inside starts the count again, but a wild one doesn't" {
  var boat = settled()
  for north in [55.0, 55.0, 45.0, 55.0, 55.0, 0.0] { boat.report(north, none) }
  expect boat.alarms() == ""
  boat.report(55.0, none)
  expect boat.alarms() == "outside"
}

test "a boat that seems to jump out of the circle, and stays out, sounds the alarm" {
  var boat = settled()
  for _ in 0..4 { boat.report(900.0, none) }
  expect boat.alarms() == "outside"
}

test "one wild fix never wakes the crew, however many sentences carry it" (
  wild: Position,
  near: i8,
) {
  var boat = Boat { watch: Watch.new(Plan { ..plan, fixes: 2, lost_after: 5s }) }
  wild_second = each(0, 3, 6, 15)
  position = each(wild, position_at(0.0, F64(near)))

  // The only receiver is so slow that one missing fix would count as losing it.
  for second in 0..30 {
    fix = fix_at(second, if second == wild_second { position } else { position_at(0.0, 45.0) })

    if second % 3 == 0 or second < 3 {
      for _ in 0..3 { _ = boat.watch.take_fix(:gps1, fix, 1s * second) }
    }

    boat.watch.tick(1s * second)
    expect boat.alarms() == ""
  }
}

test "a wild fix wakes nobody, though its time is in the recent past or soon to come" {
  wild = fix_at(each(30, 90), position_at(0.0, 900.0))
  var watch = Watch.new(Plan { ..defaults, lost_after: 6s })
  for time in 0..120 {
    fix = if time == 60 { wild } else { fix_at(time, yawing(time)) }
    if time % 3 == 0 { _ = watch.take_fix(:gps1, fix, 1s * time) }
    watch.tick(1s * time)
  }

  expect not watch.alarm.is_sounding()
}

// How many milliseconds a fix's second sentence comes after its first.
type Lag = Int where 0 <= it < 900

test "one wild fix never wakes the crew, whatever its time" (far: Position, near: i8, lag: Lag) {
  wild = fix_at(
    each(0, 30, 54, 57, 58, 60, 63, 66, 90),
    each(far, position_at(0.0, F64(near)), position_at(0.0, 45.0)),
  )

  var watch = Watch.new(Plan { ..plan, fixes: 2, lost_after: 5s })
  for time in 0..100 by 3 {
    fix = if time == 60 { wild } else { fix_at(time, position_at(0.0, 45.0)) }
    for now in [1s * time, 1s * time + 1ms * lag] {
      watch.tick(now)
      _ = watch.take_fix(:gps1, fix, now)
    }
  }

  expect not watch.alarm.is_sounding()
}

test "a jump with a wrong time wakes nobody, though each fix is sent again until the next" {
  wild = fix_at(each(30, 57, 63, 90), position_at(0.0, 900.0))
  var watch = Watch.new(Plan { ..defaults, lost_after: 5s })
  for time in 0..120 {
    second = time - time % 3
    fix = if second == 60 { wild } else { fix_at(second, yawing(second)) }
    watch.tick(1s * time)
    _ = watch.take_fix(:gps1, fix, 1s * time)
  }

  expect not watch.alarm.is_sounding()
}

test "a receiver whose clock sticks is lost one fix later, whether it drifts or jumps about" {
  speed = each(2.0, 99.0)
  var watch = Watch.new(defaults)
  for time in 0..=89 {
    position = yawing(time, 45.0 + speed * F64(max(time - 59, 0)))
    _ = watch.take_fix(:gps1, fix_at(min(time, 59), position), 1s * time)
    watch.tick(1s * time)
  }

  expect watch.alarm.dangers() == [:lost]
}

// How many milliseconds early or late a fix comes.
type Jitter = Int where -100 <= it <= 100

test "only the first of a run of stale fixes puts off the alarm" (
  drawn: [SecondOfMinute; 3],
  jitter: Jitter,
) {
  stale = each(drawn, [57, 58, 59], [59, 57, 58], [59, 59, 59])
  var watch = Watch.new(defaults)
  for time in 0..=89 {
    second = if time < 60 { time } else { stale[time % 3] }
    now = 1s * time + if time < 60 { 0s } else { 1ms * jitter }
    _ = watch.take_fix(:gps1, fix_at(second, yawing(second)), now)
    watch.tick(now)
  }

  expect watch.alarm.dangers() == [:lost]
}

// Here rule 1 in NOTES.md comes before rule 2, since the alarm is the safer of the two.
test "a receiver counts as lost until two of its fixes agree, even if just one was wild" {
  var watch = Watch.new(Plan { ..plan, lost_after: 5s })
  wild_second: Int? = each(none, 0, 3)
  for second in [0, 3] {
    position = position_at(0.0, if second == wild_second { 900.0 } else { 45.0 })
    _ = watch.take_fix(:gps1, fix_at(second, position), 1s * second)
  }

  watch.tick(4s)
  expect watch.alarm.is_sounding_for(:lost) == (wild_second is not none)
}

test "one wild fix isn't taken for a drag, even if it's near enough to be credible" {
  var boat = settled()
  wild_second = each(0, 150, 299)
  wild = each(26.0, 64.0, 900.0)
  for second in 0..600 {
    boat.watch.take_wind(southerly, boat.now())
    boat.report(if second == wild_second { wild } else { 45.0 }, none)
  }

  expect boat.alarms() == ""
}

test "the alarm goes on after the boat swings back in" {
  var boat = settled()
  boat.lie(55.0, seconds: 2)
  boat.lie(45.0, seconds: 600)
  expect boat.alarms() == "outside"
}

test "after a silence the circle is where it was, and the alarm comes back" {
  var boat = settled()
  boat.lie(55.0, seconds: 5)
  boat.watch.silence(boat.now())
  boat.lie(55.0, seconds: 299)
  expect boat.alarms() == "" and boat.watch.radius == 50
  boat.lie(55.0, seconds: 1)
  expect boat.alarms() == "outside"
}

test "leaving the circle again sounds the alarm during a silence" {
  var boat = settled()
  boat.lie(55.0, seconds: 5)
  boat.watch.silence(boat.now())
  boat.lie(45.0, seconds: 1)
  boat.lie(55.0, seconds: 2)
  expect boat.alarms() == "outside"
}

test "a rising tide can leave the boat outside, and a dead sounder widens the circle" {
  var boat = settled()
  for _ in 0..3 { boat.watch.take_depth(24.0, boat.now()) }
  expect boat.watch.radius == 42
  boat.lie(45.0, seconds: 61)
  expect boat.alarms() == "outside" and boat.watch.radius == 50
}

test "one receiver is enough, and losing both sounds the alarm in time" {
  var boat = settled()
  for _ in 0..100 { boat.report(none, 45.0) }
  boat.lie(none, seconds: 28)
  expect boat.alarms() == ""
  boat.lie(none, seconds: 1)
  expect boat.alarms() == "lost"
}

test "receivers that never start, only jump about or repeat one fix are lost" {
  var watch = Watch.new(plan)
  kind = each("dead", "jumping", "stuck")
  for second in 0..=29 {
    if kind == "jumping" {
      _ = watch.take_fix(:gps1, fix_at(second, position_at(0.0, 99.0 * F64(second))), 1s * second)
    } else if kind == "stuck" {
      _ = watch.take_fix(:gps1, fix_at(7, anchor), 1s * second)
    }

    watch.tick(1s * second)
  }

  expect watch.alarm.dangers() == [:lost]
}

// How many steps a receiver takes round three places, which are a kilometre apart.
type Hop = Int where 0 <= it <= 2

test "however a receiver jumps about, only two jumps in a row can put off the alarm" (
  hops: [Hop; 40],
  lag: Lag?,
) {
  var watch = settled().watch, place = 0, steady_at = 3s
  for index, hop in hops {
    second = 4 + index
    place = (place + hop) % 3
    if hop == 0 { steady_at = 1s * second }
    fix = fix_at(second, position_at(0.0, 45.0 + 1000.0 * F64(place)))
    _ = watch.take_fix(:gps1, fix, 1s * second)
    if lag is some(ms) { _ = watch.take_fix(:gps1, fix, 1s * second + 1ms * ms) }
    expect steady_at <= watch.heard_at < steady_at + 3s
  }
}

// The receiver has died, and its gateway goes on sending the last sentence of each kind that it
// got.
test "a feed that repeats three stale sentences is lost" {
  var watch = Watch.new(plan)
  for time in 0..=30 {
    for second in [120000, 120003, 120004] {
      _ = watch.take_fix(:gps1, fix_at(second, position_at(0.0, 45.0)), 1s * time)
    }

    watch.tick(1s * time)
  }

  expect watch.alarm.dangers() == [:lost]
}

test "a feed that plays its last fixes over and over is lost, however many there are" {
  count = each(60, 61, 3600)
  var watch = Watch.new(plan)
  for time in 0..count + 30 {
    second = time % count
    _ = watch.take_fix(:gps1, fix_at(second, yawing(second)), 1s * time)
  }

  watch.tick(1s * (count + 29))
  expect watch.alarm.dangers() == [:lost]
}

type FixesASecond = Int where 1 <= it <= 10

test "a replay is stale, even in another sentence and to another number of places" (
  rate: FixesASecond,
  live: Places,
  replayed: Places,
) {
  var watch = Watch.new(plan)
  for is_replay in [false, true] {
    for count in 0..70 * rate {
      time = 1s * count / rate
      position = position_at(2.0 * (time.float_seconds() / 10.0).sin(), time.float_seconds() / 7.0)
      line = if is_replay { rmc(time, position, replayed) } else { gga(time, position, live) }
      some(:fix(fix)) = nmea.parse(line) else panic("it's a fix")
      standing = watch.take_fix(:gps1, fix, if is_replay { 70s + time } else { time })
      if is_replay { expect standing is :repeated }
    }
  }
}

test "a stale sentence from somewhere else doesn't keep a frozen receiver alive" {
  var watch = Watch.new(plan)
  for time in 0..=631 {
    _ = watch.take_fix(:gps1, fix_at(0, position_at(1.0, 45.0)), 1s * time)
    _ = watch.take_fix(:gps1, fix_at(time, position_at(0.0, 45.0)), 1s * time)
    watch.tick(1s * time)
  }

  expect watch.alarm.dangers() == [:lost]
}

test "a stale fix doesn't cut a silence short" {
  var boat = settled()
  boat.lie(none, seconds: 40)
  boat.watch.silence(boat.now())
  _ = boat.watch.take_fix(:gps1, fix_at(3, position_at(0.0, 45.0)), boat.now())
  boat.lie(none, seconds: 299)
  expect boat.alarms() == ""
  boat.lie(none, seconds: 1)
  expect boat.alarms() == "lost"
}

test "a second outage sounds the alarm, though the first was silenced" {
  var boat = settled()
  boat.lie(none, seconds: 40)
  boat.watch.silence(boat.now())
  boat.lie(none, seconds: 40)
  expect boat.alarms() == ""
  boat.lie(45.0, seconds: 1)
  boat.lie(none, seconds: 29)
  expect boat.alarms() == "lost"
}

test "a frozen receiver is heard again once it moves, by however little" {
  var boat = settled()
  boat.lie(45.0, seconds: 630)
  expect boat.alarms() == "lost"
  boat.watch.silence(boat.now())
  boat.report(45.001, 900.0)
  expect not boat.watch.is_frozen(:gps1) and boat.watch.is_frozen(:gps2)
  boat.lie(45.001, seconds: 627)
  expect boat.alarms() == ""
  boat.lie(45.001, seconds: 2)
  expect boat.alarms() == "lost"
}

test "a frozen receiver's fixes still count for the circle" {
  var boat = settled()
  boat.lie(45.0, seconds: 600)
  for _ in 0..3 { boat.watch.take_depth(24.0, boat.now()) }
  for _ in 0..3 { boat.report(45.0, none) }
  expect boat.watch.is_frozen(:gps1) and boat.alarms() == "outside"
}

test "with the anchor unmarked, no movement is a danger, and the alarm comes after 15 minutes" {
  var boat = Boat { watch: Watch.new(Plan { ..plan, anchor: none }) }
  for second in 0..898 {
    boat.watch.take_wind(southerly, boat.now())
    boat.lie(45.0 + F64(second) / 10.0, seconds: 1)
  }

  expect boat.alarms() == "" and boat.watch.radius is none
  boat.lie(135.0, seconds: 1)
  expect boat.alarms() == "unmarked"
  boat.watch.silence(boat.now())
  boat.lie(135.0, seconds: 299)
  expect boat.alarms() == ""
  boat.lie(135.0, seconds: 1)
  expect boat.alarms() == "unmarked"
}

test "a change moves the circle at once, and starts the counts again" {
  var boat = settled()
  other: F64? = each(none, 45.0)
  for _ in 0..2 { boat.report(55.0, other) }
  boat.change(0.0, 41)
  expect boat.watch.radius == 51
  for _ in 0..2 { boat.report(55.0, other) }
  expect boat.alarms() == ""
  boat.report(55.0, other)
  expect boat.alarms() == "outside"
}

test "a change starts the count of the two receivers together again" {
  var boat = settled()
  boat.report(55.0, 55.0)
  boat.change(0.0, 41)
  boat.report(55.0, 55.0)
  expect boat.alarms() == ""
}

test "a change ends the silence of the circle and of a drag, but not of lost feeds" {
  var boat = settled()
  for danger in [Danger.lost, :outside, :dragging] { boat.watch.alarm.raise(danger, boat.now()) }
  boat.watch.silence(boat.now())
  boat.change(0.0, 41)
  expect Danger.all.filter(danger => boat.watch.alarm.state(danger) is not :armed) == [:lost]
}

test "only marking the anchor ends its danger, and the next time has its own 15 minutes" {
  var boat = Boat { watch: Watch.new(Plan { ..plan, frozen_after: 24h, snooze: 2h }) }
  for _ in 0..2 {
    boat.lie(45.0, seconds: 100)
    boat.change(none, 40)
    boat.lie(45.0, seconds: 600)
    boat.change(none, 50)
    boat.lie(45.0, seconds: 298)
    expect boat.alarms() == ""
    boat.lie(45.0, seconds: 1)
    expect boat.alarms() == "unmarked"
    boat.watch.silence(boat.now())
    boat.change(none, 60)
    boat.lie(45.0, seconds: 10)
    expect boat.alarms() == ""
    boat.change(0.0, 40)
  }
}

// She falls back 15 m, and ends with her chain stretched out.
test "falling back is no drag if it's over within five minutes of a change, and a later one is" {
  (begins, is_drag) = each((0, false), (300, true))
  var boat = Boat { watch: Watch.new(Plan { ..plan, frozen_after: 24h }) }
  for second in -600..2700 {
    if second == 0 { boat.change(0.0, 55) }
    boat.watch.take_wind(southerly, boat.now())
    boat.lie(42.0 + F64((second - begins).clamp(0, 300)) / 20.0, seconds: 1)
  }

  expect boat.alarms() == if is_drag { "dragging" } else { "" }
}

test "moving the anchor makes no stale fix new, and no jump credible, even one as far as the move" {
  var boat = settled()
  boat.lie(45.0, seconds: 100)
  boat.change(each(none, 200.0), 40)
  (second, north, standing) = each((5, 45.0, Standing.repeated), (104, 245.0, Standing.doubted))
  fix = fix_at(second, position_at(0.0, north))
  expect boat.watch.take_fix(:gps1, fix, 104s) == standing
}

// A fix is `age` seconds behind its receiver's clock, and `north` of the first anchor.
type Happening =
  | fix(gps: Gps, age: SecondOfMinute?, north: i8)
  | pause(seconds: SecondOfMinute)
  | change(anchor: Position?, chain: Length)
  | silence

test "no change alters which fixes are believed, who is frozen, or when the feeds are lost" (
  happenings: List<Happening>,
) {
  var changed = settled().watch, unchanged = settled().watch, time = 3
  for happening in happenings {
    time += if happening is :pause(seconds) { seconds } else { 1 }
    now = 1s * time
    match happening {
      :fix(gps, age, north) => {
        fix = fix_at(time - (age else 0), position_at(0.0, F64(north)))
        (one, other) = (changed.take_fix(gps, fix, now), unchanged.take_fix(gps, fix, now))
        expect (one is :doubted, one is :repeated) == (other is :doubted, other is :repeated)
      }
      :pause(_) => {}
      :change(mark, chain) => changed.change(mark, chain, now)
      :silence => {
        changed.silence(now)
        unchanged.silence(now)
      }
    }

    changed.tick(now)
    unchanged.tick(now)
    expect changed.alarm.state(:lost) == unchanged.alarm.state(:lost)
    expect Gps.all.all(gps => changed.is_frozen(gps) == unchanged.is_frozen(gps))
  }
}

test "the boat is midway between the receivers, if they're within the antenna and the margin" {
  var boat = Boat { watch: Watch.new(defaults) }
  (north, expected) = each((30.0, "25.0"), (45.0, "32.5"), (45.1, "too far apart"))
  for _ in 0..2 { boat.report(20.0, north) }
  expect boat.whereabouts() == expected
}

test "a fix says where the boat is for five seconds, and a wild one never does" {
  var boat = settled()
  boat.report(900.0, 41.0)
  for _ in 0..4 { boat.report(none, 41.0) }
  expect boat.whereabouts() == "43.0"
  boat.report(none, 41.0)
  expect boat.whereabouts() == "41.0"
  boat.lie(none, seconds: 6)
  expect boat.whereabouts() == "no fix"
}

test "a frozen receiver doesn't say where the boat is" {
  var boat = settled()
  boat.lie(45.0, seconds: 600)
  expect boat.whereabouts() == "no fix"
  boat.report(45.0, 30.0)
  expect boat.whereabouts() == "30.0"
}

// The minutes at which the alarms first sounded.
data Wakings { dragging: F64? = none, outside: F64? = none }

// Plays some minutes in 20 knots from the south. `one` is a receiver's fix at each second, and
// `other` is the other's. It's tried with them both ways round.
fn play(
  one: fn(Int) -> Position?,
  other: fn(Int) -> Position?,
  wind_interval: Int = 1,
  minutes: Int = 40,
) -> Wakings {
  (one_gps, other_gps) = each((Gps.gps1, Gps.gps2), (Gps.gps2, Gps.gps1))
  var watch = Watch.new(defaults), wakings = Wakings {}
  for time in 0..minutes * 60 {
    now = 1s * time
    watch.take_depth(6.0, now)
    if time % wind_interval == 0 { watch.take_wind(southerly, now) }

    for (gps, report) in [(one_gps, one(time)), (other_gps, other(time))] {
      if report is some(position) { _ = watch.take_fix(gps, fix_at(time, position), now) }
    }

    watch.tick(now)
    minute = F64(time) / 60.0
    if watch.alarm.is_sounding_for(:dragging) { wakings.dragging = wakings.dragging else minute }
    if watch.alarm.is_sounding_for(:outside) { wakings.outside = wakings.outside else minute }
  }

  wakings
}

// Goes 14 m out between minutes 10 and 20, and is back by minute 30.
fn wandering(time: Int) -> Position {
  yawing(time, 45.0 + 1.4 * max(10.0 - (F64(time) / 60.0 - 20.0).abs(), 0.0))
}

// Goes north at 1 m a minute from minute 10 on.
fn going_north(time: Int, start: F64 = 45.0) -> Position {
  yawing(time, start + max(F64(time) / 60.0 - 10.0, 0.0))
}

test "a receiver that wanders out and back wakes nobody while the other holds" {
  expect play(time => wandering(time), time => yawing(time)) == Wakings {}
}

test "a receiver that leaves the circle alone sounds that alarm, and not the one for a drag" {
  wakings = play(time => going_north(time), time => yawing(time))
  expect wakings.dragging is none
  expect wakings.outside is some(minute) and 29.0 <= minute <= 30.0
}

// The anchor fell 8 m north of where the crew said. She lies south of it until minute 10, and then
// takes twenty minutes to swing round to the north as the tide turns.
fn swinging(time: Int) -> Position {
  turned = tau / 2.0 * ((F64(time) / 60.0 - 10.0) / 20.0).clamp(0.0, 1.0)
  position_at(48.0 * turned.sin(), 8.0 - 48.0 * turned.cos())
}

test "a swing wakes nobody, though the anchor isn't quite where the crew said" {
  expect play(time => swinging(time), time => swinging(time)) == Wakings {}
}

test "a drag is found as soon, though the anchor fell 15 m to one side of where the crew said" {
  east = each(-15.0, 15.0)
  wakings = play(time => position_at(east, 42.0 + max(F64(time) / 60.0 - 10.0, 0.0)), _ => none)

  expect is_drag_found_by(wakings, 26.0)
}

// How many metres a receiver's reading moves north in each five minutes.
type Stride = Int where -4 <= it <= 12
type Course = [Stride; 8]

fn north_on(course: Course, time: Int) -> F64 {
  var north = 45.0
  for index, stride in course {
    north += F64(stride) * (F64(time) / 300.0 - F64(index)).clamp(0.0, 1.0)
  }

  north
}

type FixInterval = Int where 1 <= it <= 15
type Sway = Int where 1 <= it <= 490

// The other receiver may be slow, and may sway by as little as a centimetre, but it never shows the
// boat as much as 10 m further out than it did before. It starts first, so that it always has
// enough fixes to judge. The wind may come so seldom that it's unknown for half of the time.
test "no wandering of one receiver is a drag while the other shows the boat holding" (
  course: Course,
  interval: FixInterval,
  sway_cm: Sway,
  is_wind_patchy: Bool,
) {
  wakings = play(
    time => if time < 60 { none } else { yawing(time, north_on(course, time)) },
    time => if time % interval == 0 {
      position_at(0.0, 45.0 + F64(sway_cm) / 100.0 * (F64(time) / 100.0).sin())
    } else {
      none
    },
    wind_interval: if is_wind_patchy { 60 } else { 1 },
  )

  expect wakings.dragging is none
}

fn is_drag_found_by(wakings: Wakings, deadline: F64) -> Bool {
  wakings.dragging is some(minute) and 10.0 < minute <= deadline
}

test "a drag that both receivers show sounds the alarm, though they read 6 m apart" {
  start = each(45.0, 39.0)
  expect is_drag_found_by(play(time => going_north(time, start), time => going_north(time)), 26.0)
}

test "the other receiver agrees to a drag by losing the set ground, and needs nothing else" {
  // It reads too near the anchor to show a drag itself, and loses its ground upwind and all at
  // once.
  (lost, agrees) = each((10.0, true), (9.9, false))
  wakings = play(
    time => going_north(time),
    time => position_at(0.01 * F64(time % 2), if time < 15 * 60 { -20.0 } else { -20.0 - lost }),
  )

  expect if agrees { is_drag_found_by(wakings, 26.0) } else { wakings.dragging is none }
}

test "the other receiver can't agree by ground that it lost at another time" {
  wakings = play(
    time => if time < 20 * 60 {
      yawing(time)
    } else {
      yawing(time, min(F64(time) / 20.0 - 15.0, 60.0))
    },
    time => yawing(time, if time < 10 * 60 { 33.0 } else { 45.0 }),
  )

  expect wakings.dragging is none
}

test "the other receiver has no say if it's silent for any one fifth of the time" {
  // The drag shows at minute 25, in fifths of four minutes.
  gap = 5 * 60 + 4 * 60 * each(0..5)
  wakings = play(
    time => going_north(time),
    time => if gap < time <= gap + 4 * 60 { none } else { yawing(time) },
  )

  expect is_drag_found_by(wakings, 26.0)
}

type Failure = dead | one_position | jumping | one_position_with_wild_fixes

// What a receiver says that goes north with the boat until it fails.
fn failing(time: Int, failure: Failure, failed_at: Int) -> Position? {
  if time < failed_at { return going_north(time) }
  wild = position_at(0.0, 99.0 * F64(time))
  last = position_at(0.0, 45.0 + max(F64(failed_at) / 60.0 - 10.0, 0.0))
  match failure {
    :dead => none
    :one_position => last
    :jumping => wild
    :one_position_with_wild_fixes => if time % 30 == 29 { wild } else { last }
  }
}

test "a receiver that fails from the start, or early in a drag, doesn't put off the alarm" {
  failure = each(Failure.all)
  failed_at = each(0, 15 * 60)
  wakings = play(time => going_north(time), time => failing(time, failure, failed_at))
  expect is_drag_found_by(wakings, 26.0)
}

type TimeOfFailure = Int where 0 <= it <= 26 * 60

test "a receiver that fails at any time doesn't hide a drag" (
  failure: Failure,
  failed_at: TimeOfFailure,
) {
  wakings = play(time => going_north(time), time => failing(time, failure, failed_at))
  expect is_drag_found_by(wakings, 26.0)
}

// What a broken receiver may send in one second. None of it is a live position.
type Junk = nothing | stale | same_position | jump

// It yaws with the boat up to `last_live`, and then sends its junk over and over.
data Breakdown { last_live: TimeOfFailure, junk: [Junk; 4] }

fn Breakdown.fix(self, time: Int) -> Fix? {
  if time <= @last_live { return fix_at(time, yawing(time)) }
  old_time = max(@last_live - time % 3, 0)
  match @junk[time % 4] {
    :nothing => none
    :stale => fix_at(old_time, yawing(old_time))
    :same_position => fix_at(time, yawing(@last_live))
    :jump => fix_at(time, position_at(0.0, 99.0 * F64(time)))
  }
}

test "the alarm goes if neither receiver gives a live position, whatever else they send" (
  breakdowns: [Breakdown; 2],
) {
  last_live = max(breakdowns[0].last_live, breakdowns[1].last_live)
  var watch = Watch.new(defaults)

  // That's the time to freeze, a round of junk in which a wild fix is forgiven, and the set time.
  // A stale fix is forgiven after the wild one too, and may be in the next round.
  may_freeze = breakdowns.any(breakdown => breakdown.junk.has(:same_position))
  has_both = breakdowns.any(breakdown => breakdown.junk.has(:jump) and breakdown.junk.has(:stale))
  deadline = last_live + (if may_freeze { 600 } else { 0 }) + (if has_both { 7 } else { 4 }) + 30
  for time in 0..=deadline {
    for gps in Gps.all {
      if breakdowns[Int(gps)].fix(time) is some(fix) { _ = watch.take_fix(gps, fix, 1s * time) }
    }

    watch.tick(1s * time)
    if time < last_live + 29 { expect watch.alarm.dangers() == [] }
  }

  expect watch.alarm.dangers() == [:lost]
}

// A receiver's error along one axis at each second. It has a standard deviation of 2.5 m, and
// changes over about 200 seconds.
fn errors(minutes: Int, edit rng: random.Rng) -> List<F64> {
  kept = (-1.0 / 200.0).exp()
  step = 2.5 * (12.0 * (1.0 - kept * kept)).sqrt()  // `float` has a variance of a twelfth.
  var all = List<F64>(), error = 0.0
  for _ in 0..minutes * 60 {
    error = error * kept + step * (rng.float() - 0.5)
    all.push(error)
  }

  all
}

// What a wandering receiver says each second, of a boat that yaws and is `north_at` that time.
fn with_errors(minutes: Int, edit rng: random.Rng, north_at: fn(Int) -> F64) -> List<Position> {
  easts = errors(minutes, edit rng)
  norths = errors(minutes, edit rng)
  List.filled_by(minutes * 60, time => {
    position_at(yaw(1s * time) + easts[time], north_at(time) + norths[time])
  })
}

fn play_with_errors(minutes: Int, seed: u64, north_at: fn(Int) -> F64) -> Wakings {
  var rng = random.new(seed)
  one = with_errors(minutes, edit rng, north_at)
  other = with_errors(minutes, edit rng, north_at)
  play(time => one[time], time => other[time], minutes: minutes)
}

// The seeds are fixed, since two receivers that wander together can look like a drag. On each of
// these nights, either receiver would wake the crew if it were alone.
test "a quiet night wakes nobody, though both receivers wander by 2.5 m" {
  set_time_limit(120s)
  expect play_with_errors(8 * 60, each(u64(19), 29), _ => 45.0) == Wakings {}
}

test "a drag of 1 m a minute is found within 25 m, though both receivers wander by 2.5 m" {
  wakings =
    play_with_errors(70, each(u64(1), 2, 3), time => 45.0 + max(F64(time) / 60.0 - 45.0, 0.0))
  expect wakings.dragging is some(minute) and minute > 45.0
}

// Orders that change the chain or the anchor, and an anchor that's unmarked.
import tasks
import server/scenarios { becomes_true, wait }
import ../feeds { Source }
import ./boat { Boat, FakeBoat }
import ./crew { Setup, sounds, stays_quiet_for, track_rows, with_watch }

with scenarios, Boat = FakeBoat.new()

test "more chain widens the circle at the yes, and falling back on it isn't a drag" {
  set_time_limit(120s)
  goes_on = each(false, true)
  with_watch(crew => {
    expect crew.enter(600s, "chain 55")
      == "anchor 50.155200,-5.062500, chain 55.0 m, circle 79.6 m, boat 49.0 m. Type yes to confirm"
    expect crew.enter(602s, "yes")
      == "watching the anchor at 50.155200,-5.062500, on 55.0 m of chain"
    crew.move(64.0, from: 610, to: 850)
    expect crew.circles() is [("64.4", _), ("79.6", 602 | 603)]
    if goes_on {
      crew.move(74.0, from: 1200, to: 1400)
      expect sounds() == ""
      crew.move(77.0, from: 1400, to: 1460)
      expect crew.was_told("ALARM: dragging downwind") and sounds().starts_with("chime")
    } else {
      crew.wait_until(1h)
      expect sounds() == ""
    }
  })
}

test "the watch reports ten seconds after a change, by the new anchor and the fixes since" {
  with_watch(crew => {
    crew.wait_until(15s)
    Boat.set_health([:gps2], :closing)
    crew.confirm(20s, "anchor 50 09.318N,5 03.750W")
    crew.wait_until(29900ms)
    expect crew.times_told("Z circle") == 1
    crew.wait_until(30500ms)
    expect crew.was_told("Z circle 64.4 m, gps1 37.9 m, gps2 no fix, depth 6.0 m, wind 20.0 kn")
  })
}

test "an order does nothing unless the next line is yes, within a minute" {
  with_watch(crew => {
    expect crew.enter(20s, "chain 400").contains("circle 425.0 m")
    match each("alone", "late", "empty", "unclear", "no change") {
      "alone" => crew.wait_until(2m)
      "late" => crew.wait_until(81s)
      "empty" => expect crew.enter(21s, "") == "there's no alarm to silence"
      "unclear" => expect crew.enter(21s, "hello").starts_with("refused: ")
      else => expect crew.enter(21s, "chain 40") == "refused: that would change nothing"
    }

    expect crew.enter(22s, "yes").starts_with("refused: ") and crew.radii() == "64.4"
  })
}

test "an order waits for a minute, through a SIGUSR1, and is confirmed only once" {
  with_watch(crew => {
    _ = crew.enter(20s, "chain 60")
    crew.app.signal(:usr1)
    expect crew.enter(79900ms, "yes").starts_with("watching")
    expect crew.enter(80s, "yes").starts_with("refused: ") and crew.radii() == "64.4 84.6"
  })
}

test "a line that's not understood, or would change nothing, is refused" {
  with_watch(crew => {
    mistakes = ["chain 0", "chain", "anchor 45 at 361", "hello", "yes"]
    repeats = ["chain 40", "anchor 50 09.312N,5 03.750W", "anchor 50.1552001,-5.0625"]
    for line in mistakes[..] + repeats {
      expect crew.enter(20s, line).starts_with("refused: ")
      expect crew.enter(20s, "yes").starts_with("refused: ")
    }

    expect crew.radii() == "64.4"
  })
}

test "a second order takes the place of the first, even if the lines all come at once" {
  with_watch(crew => {
    for text in each(["chain 400", " CHAIN  60 ", "yes"][..], ["chain 400\n CHAIN  60 \nyes"][..]) {
      _ = crew.enter(20s, text)
    }

    expect crew.radii() == "64.4 84.6"
  })
}

test "an order only silences an alarm, and the next can end that silence" {
  (chain, radius, sounds_again) = each((41, "65.4", true), (60, "84.6", false))
  with_watch(crew => {
    crew.move(70.0, from: 60, to: 81)
    expect crew.was_told("ALARM: outside the circle")
    expect crew.enter(100s, "chain 60") == "silenced for 300s, with the circle still at 64.4 m"
    expect crew.enter(101s, "yes").starts_with("refused: ")
    crew.confirm(111s, "chain {chain}")
    crew.wait_until(if sounds_again { 115s } else { 10m })
    expect crew.times_told("ALARM") == if sounds_again { 2 } else { 1 }
    expect crew.radii() == "64.4 {radius}"
  })
}

test "an alarm drops the waiting order, however it's silenced" {
  with_watch(crew => {
    _ = crew.enter(20s, "chain 400")
    crew.move(70.0, from: 20, to: 25)
    crew.wait_until(30s)
    match each("yes", "signal", "both at once") {
      "yes" => crew.app.type_text("yes\n")
      "signal" => crew.app.signal(:usr1)
      else => _ = simulate(
        only: [],
        () => tasks.all(() => crew.app.type_text("yes\n"), () => crew.app.signal(:usr1)),
      )
    }

    wait(1s)
    expect crew.enter(32s, "yes").starts_with("refused: ") and crew.radii() == "64.4"
    expect crew.was_told("silenced")
  })
}

test "a change doesn't put off the alarm for lost feeds" {
  with_watch(crew => {
    crew.wait_until(100s)
    Boat.set_health([:gps1, :gps2], :closing)
    crew.confirm(120s, "chain 55")
    crew.wait_until(130s)
    expect sounds() == "chime" and crew.was_told("ALARM: no position from either receiver")
  })
}

test "an anchor that's moved far away casts no doubt on the fixes, and its circle applies at once" {
  with_watch(crew => {
    crew.confirm(120s, "anchor 50.1534,-5.0625")
    crew.wait_until(124s)
    expect sounds() == "chime" and crew.was_told("ALARM: outside the circle")
    wait(6s)
    expect track_rows()[3..].all(row => {
      row[4..7].join(",") is "49.0,65.0,inside" | "49.0,64.4,inside" | "249.2,64.4,outside"
    })
  })
}

const unmarked = Setup { anchor: "later" }

test "an unmarked anchor has no circle, in the report or on the track, and feeds are still lost" {
  with_watch(unmarked, crew => {
    crew.settle()
    expect crew.was_told("Z watching an unmarked anchor, on 40.0 m of chain\n")
    expect crew.was_told("Z anchor unmarked, gps1 ok, gps2 ok, depth 6.0 m, wind 20.0 kn from 180°")
    expect track_rows()[1][4..7].join(",") == ",,doubted"
    expect track_rows().last() is some(row) and row[4..].join(",") == ",,unmarked,6.0,180,20.0,"

    Boat.set_health(Source.all, :closing)
    expect stays_quiet_for(28s)
    expect becomes_true(2s, () => crew.was_told("ALARM: no position from either receiver"))
    crew.app.type_text("\n")
    wait(90s)
    expect crew.was_told("silenced for 300s, with the anchor still unmarked")
    expect crew.was_told("anchor unmarked, gps1 no fix, gps2 no fix, depth unknown, wind unknown\n")
  })
}

test "an anchor that's unmarked from the start sounds the alarm within 15 minutes" {
  set_time_limit(120s)
  with_watch(unmarked, crew => {
    wait(898s, jumps: 10_000)
    expect sounds() == ""
    wait(2s)
    expect sounds() == "chime" and crew.was_told("ALARM: the anchor isn't marked")
    wait(70s)
    expect sounds() == "chime bell horn"
    expect track_rows().last() is some(row) and row[10] == "unmarked"
  })
}

test "an anchor that's left for later sounds the alarm in 15 minutes, and again until it's marked" {
  is_marked = each(false, true)
  with_watch(crew => {
    expect crew.enter(99s, "anchor later")
      == "anchor unmarked, chain 40.0 m, circle unknown, boat unknown. Type yes to confirm"
    expect crew.enter(100s, "yes") == "watching an unmarked anchor, on 40.0 m of chain"
    crew.move(249.0, from: 100, to: 300)
    crew.confirm(700s, "chain 50")
    expect crew.enter(800s, "anchor later").starts_with("refused: ")
    crew.wait_until(998s)
    expect sounds() == ""
    crew.wait_until(1000s)
    expect sounds() == "chime" and crew.was_told("ALARM: the anchor isn't marked")
    expect crew.enter(1010s, "").starts_with("silenced")
    if is_marked { crew.confirm(1100s, "anchor 45 at 180") }
    crew.wait_until(1309900ms)
    expect crew.times_told("ALARM") == 1
    crew.wait_until(if is_marked { 40m } else { 1310500ms })
    expect crew.times_told("ALARM") == if is_marked { 1 } else { 2 }
  })
}

// She lies still at 50.1552,-5.0625, ready to drop the anchor.
fn come_to_rest(heading: F64? = 180.0) {
  Boat.move_to(0.0)
  Boat.set_yawing([])
  Boat.set_heading(heading)
}

test "drop marks where the bow was when it was typed, though she falls back before the yes" {
  come_to_rest()
  with_watch(unmarked, crew => {
    expect crew.enter(20s, "drop")
      == "anchor 50.155110,-5.062500, chain 40.0 m, circle 64.4 m, boat 10.0 m. Type yes to confirm"
    expect crew.was_told("Z anchor unmarked, gps1 ok, gps2 ok")
    crew.move(19.0, from: 21, to: 40)
    expect crew.enter(40s, "yes")
      == "watching the anchor at 50.155110,-5.062500, on 40.0 m of chain"
    crew.move(34.0, from: 40, to: 55)
    crew.wait_until(2m)
    expect crew.was_told("Z circle 64.4 m, gps1 44.0 m, gps2 44.0 m") and sounds() == ""
    expect crew.circles() is [("", _), ("64.4", 40 | 41)]
  })
}

test "with no heading in the last five seconds, drop marks the boat and says so" {
  come_to_rest(each(none, 180.0))
  with_watch(unmarked, crew => {
    crew.wait_until(14500ms)
    Boat.set_heading(none)
    expect crew.enter(20s, "drop")
      .starts_with("no heading, so at the boat: anchor 50.155200,-5.062500, chain 40.0 m")
  })
}

test "a bearing is from midway between the receivers that have a live position" {
  (trouble, answer) = each(
    ("none", "anchor 50.154795,-5.062430, chain 40.0 m, circle 64.4 m, boat 45.0 m."),
    ("wild", "anchor 50.154795,-5.062430, chain 40.0 m, circle 64.4 m, boat 45.0 m."),
    ("dead", "anchor 50.154795,-5.062500, chain 40.0 m, circle 64.4 m, boat 45.0 m."),
  )
  Boat.set_gps2_east(10.0)
  come_to_rest()
  with_watch(unmarked, crew => {
    crew.wait_until(10s)
    if trouble == "dead" { Boat.set_health([:gps2], :closing) }
    crew.wait_until(19500ms)
    if trouble == "wild" { Boat.glitch(900.0) }
    expect crew.enter(20500ms, "anchor 45 at 180").starts_with(answer)
    wait(6s)
    expect track_rows()[3..].any(row => row[6] == "doubted") == (trouble == "wild")
  })
}

test "with the receivers dead or far apart, only an order that needs the boat is refused" {
  are_dead = each(true, false)
  if not are_dead { Boat.set_gps2_east(26.0) }
  come_to_rest()
  with_watch(unmarked, crew => {
    crew.wait_until(10s)
    if are_dead { Boat.set_health([:gps1, :gps2], :closing) }

    reason = if are_dead {
      "refused: neither receiver"
    } else {
      "refused: the receivers are too far"
    }

    for order in ["anchor 45 at 180", "drop"] { expect crew.enter(20s, order).starts_with(reason) }
    expect crew.enter(20s, "anchor 50 09.312N,5 03.750W")
      == "anchor 50.155200,-5.062500, chain 40.0 m, circle 64.4 m, boat unknown. Type yes to confirm"
    expect crew.enter(21s, "yes").starts_with("watching the anchor at 50.155200,-5.062500")
  })
}

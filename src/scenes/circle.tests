// The circle, the report and drags.
import server/scenarios { becomes_true, wait }
import ./boat { Boat, FakeBoat, outside }
import ./crew { Setup, sounds, stays_quiet_for, track_rows, with_watch }

with scenarios, Boat = FakeBoat.new()

test "the report follows the boat and the tide" {
  with_watch(crew => {
    crew.settle()
    expect crew.was_told(
      "circle 64.4 m, gps1 49.0 m, gps2 49.0 m, depth 6.0 m, wind 20.0 kn from 180°"
    )
    Boat.move_to(44.0)
    Boat.set_water(14.0)
    Boat.set_health([:gps2, :wind], :closing)
    wait(2m)
    expect crew.was_told("circle 62.1 m, gps1 44.0 m, gps2 no fix, depth 14.0 m, wind unknown")
    expect not crew.was_told("ALARM")
  })
}

test "a sounder's offset counts if it has a plus sign, and not if it has a minus" {
  (offset, circle, depth) = each(("+1.5", "64.1", "7.5"), ("-1.5", "64.4", "6.0"))
  Boat.set_offset(offset)
  with_watch(crew => {
    crew.settle()
    expect crew.was_told("circle {circle} m, gps1 49.0 m, gps2 49.0 m, depth {depth} m")
  })
}

test "a depth that the chain can't reach gets the widest circle, and is reported" {
  (water, circle, note) = each(
    (99.9, "65.0", "too deep for the chain, "),
    (39.0, "65.0", "too deep for the chain, "),
    (38.9, "27.9", ""),
  )
  with_watch(crew => {
    wait(60s)
    Boat.set_water(water)
    wait(71s)
    depth = water.to_fixed(1)
    expect crew.was_told("ALARM") == (water == 38.9)
    expect crew.was_told("circle {circle} m, gps1 49.0 m, gps2 49.0 m, depth {depth} m, {note}wind")
    expect track_rows().last() is some(row) and row[5] == circle and row[7] == depth
  })
}

test "leaving the widest circle sounds the alarm, though the sounder has lost the bottom" {
  Boat.set_water(99.9)
  with_watch(crew => {
    wait(120s)
    for second in 120..142 {
      if second <= 136 { expect not crew.was_told("ALARM") }
      Boat.move_to(49.0 + F64(second - 120))
      wait(1s)
    }

    expect crew.was_told("ALARM: outside the circle")
  })
}

test "a wild fix raises no alarm, and leaving the circle does" {
  with_watch(Setup { options: "--fixes 2" }, crew => {
    crew.settle()
    Boat.glitch(each(outside, 5000.0))
    expect stays_quiet_for(20s)
    Boat.move_to(outside)
    expect becomes_true(2s, () => sounds() == "chime")
    expect crew.was_told("ALARM: outside the circle")
  })
}

test "a slow drag sounds the alarm while the boat is still inside the circle" {
  Boat.set_yawing([])
  with_watch(crew => {
    crew.settle()
    for step in 1..=30 {
      Boat.move_to(49.0 + F64(step) / 2.0)
      wait(10s)
    }

    expect crew.was_told("ALARM: dragging downwind") and sounds().starts_with("chime")
    expect not crew.was_told("ALARM: outside")
  })
}

test "one receiver's drag only sounds the alarm if the other is dead or gives one position" {
  other = each("holding", "dead", "one position")
  Boat.set_yawing([])
  with_watch(crew => {
    crew.settle()
    if other == "dead" { Boat.set_health([:gps1], :closing) }
    for step in 1..=30 {
      if other == "holding" { Boat.move_to(49.0 + F64(step % 2) / 10.0) }
      Boat.set_gps2_error(F64(step) / 2.0)
      wait(10s)
    }

    expect sounds().starts_with("chime") == (other != "holding")
    expect crew.was_told("ALARM: dragging downwind") == (other != "holding")
  })
}

// What's saved on the track, and what happens when it can't be.
import server/scenarios {
  becomes_true, power_loss, run_command, set_disk_fault, start_command, wait,
}
import ./boat { Boat, FakeBoat, outside }
import ./crew { Setup, sounds, track_covers, track_rows, with_watch }

with scenarios, Boat = FakeBoat.new()

test "the track has each fix once, up to the moment that the watch is stopped" {
  Boat.set_yawing([])
  with_watch(crew => {
    crew.settle()
    Boat.glitch(500.0)
    wait(2s)
    Boat.move_to(outside)
    wait(4500ms)
    crew.app.signal(:int)
    expect crew.app.wait_for_exit(1s) == 0

    rows = track_rows()
    expect rows[0].join(",")
      == "time,receiver,latitude,longitude,distance_m,radius_m,fix,depth_m,wind_from,wind_kn,alarm"
    expect rows[rows.size - 1][2..].join(",")
      == "50.1557933,-5.0625000,66.0,64.4,outside,6.0,180,20.0,outside"
    expect rows.count(row => row[4] == "500.0" and row[6] == "doubted") == 1
    expect rows.size == 1 + 2 * 18 and track_covers(18)
  })
}

test "a power cut loses only the last few seconds, and the next run adds to the track" {
  with_watch(crew => {
    crew.settle()
    power_loss()
    expect track_covers(7)
    before = track_rows()
    _ = start_command(Setup {}.command_line())
    wait(12s)
    expect track_rows().size > before.size and track_rows()[..before.size] == before
    expect track_rows().count(row => row[0] == "time") == 1
  })
}

test "a bad disk doesn't hold up the alarm, and the track catches up afterward" {
  with_watch(crew => {
    crew.settle()
    set_disk_fault(each(:full, :error, :stalled("night.csv")))
    wait(20s)
    Boat.move_to(outside)
    expect becomes_true(4s, () => sounds() == "chime")
    set_disk_fault(:ok)
    wait(11s)  // That's two saves.
    expect track_covers(40)
    expect crew.times_told("can't be saved") == crew.times_told("is being saved again")
    crew.app.signal(:term)
    expect crew.app.wait_for_exit(1s) == 0
  })
}

test "a track that can't be saved is reported, at the start or at the end" {
  with_watch(crew => {
    crew.settle()
    refused = run_command(Setup { track: "missing/night.csv" }.command_line())
    expect refused.exit_code == 1 and refused.stderr.contains("the track can't be saved")

    set_disk_fault(each(:full, :stalled("night.csv")))
    crew.app.signal(:term)
    expect crew.app.wait_for_exit(11s) == 1 and crew.app.stderr().contains("the track wasn't saved")
    set_disk_fault(:ok)
  })
}

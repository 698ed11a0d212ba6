// A panic would end the watch while the crew sleep.
must only panic explicitly

import cli
import io
import settings
import ./alarm
import ./circle { Length, Rig }
import ./drift { Creep }
import ./feeds { Feed }
import ./geo { Mark }
import ./night
import ./siren
import ./track
import ./watch { FixCount, FrozenAfter, LostAfter, Plan }

const name = "anchor-watch"

// Watches over a yacht at anchor. Lengths are in metres, and each feed is NMEA 0183 over TCP.
data Options {
  anchor: Mark,  // where the anchor fell, as 50.1552,-5.0625 or "50 09.312N,5 03.750W", or later
  chain: Length,  // how much chain is out, from the bow roller
  gps1: settings.Peer,  // one position receiver
  gps2: settings.Peer,  // the other
  depth: settings.Peer,  // the depth sounder
  wind: settings.Peer,  // the wind instrument
  alarm: siren.Commands,  // a shell line that makes a noise. Give several, from the quietest up
  track: cli.File,  // the CSV file that the night's track is added to
  bow_height: Length = 1,  // the height of the bow roller above the water
  antenna: Length = 10,  // from the bow back to the further of the receivers' antennas
  margin: Length = 15,  // extra room, for errors in the fixes and in --anchor
  creep: Creep = 10,  // how far the boat has to move steadily downwind to count as dragging
  fixes: FixCount = 5,  // how many credible fixes in a row outside the circle raise the alarm
  lost_after: LostAfter = 30s,  // raise the alarm within this time of losing both receivers
  frozen_after: FrozenAfter = 10m,  // a receiver that gives one position for this long is frozen
  louder_after: alarm.Step = 30s,  // how long before the next alarm command takes over
  snooze: alarm.Step = 5m,  // how long a silence lasts
  test_for: siren.TestFor = 5s,  // how long each alarm command's turn lasts when you type test
} where chain > 0, "--chain must be more than 0"

Options is cli.Cli {
  anchor as "--anchor LAT,LON"
  chain as "--chain METRES"
  alarm as "--alarm COMMAND"
  bow_height as "--bow-height METRES"
  antenna as "--antenna METRES"
  creep as "--creep METRES"
  margin as "--margin METRES"
}

fn Options.plan(self) -> Plan {
  Plan {
    anchor: @anchor.position,
    rig: Rig { chain: @chain, bow_height: @bow_height, antenna: @antenna, margin: @margin },
    fixes: @fixes,
    lost_after: @lost_after,
    frozen_after: @frozen_after,
    creep: @creep,
    snooze: @snooze,
  }
}

fn Options.feeds(self) -> List<Feed> {
  [
    Feed { source: :gps1, peer: @gps1 },
    Feed { source: :gps2, peer: @gps2 },
    Feed { source: :depth, peer: @depth },
    Feed { source: :wind, peer: @wind },
  ]
}

fn main() -> u8 {
  options = cli.read<Options>(name) catch e { return cli.report(e) }

  // One receiver that's read twice would have each of its wild fixes counted twice.
  if feeds.is_same_peer(options.gps1, options.gps2) {
    return cli.report(cli.invalid(name, "--gps1 and --gps2 must be different receivers"))
  }

  file = options.track.path()
  track.begin(file) catch e { return io.report(1, "{name}: the track can't be saved: {e}") }

  setup = night.Setup {
    plan: options.plan(),
    feeds: options.feeds(),
    commands: options.alarm,
    louder_after: options.louder_after,
    test_for: options.test_for,
  }

  if night.run(setup, file) { 0 } else { io.report(1, "{name}: the end of the track wasn't saved") }
}

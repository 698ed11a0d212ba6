// Follows an instrument's feed, and reconnects whenever it drops.
import addr { Addr }
import net
import settings
import streams
import tasks
import ./nmea { Reading }
import ./screen

// An NMEA sentence is at most 82 bytes, though some instruments run over.
const max_line_bytes = 4096

// A peer that has lost power never closes its connection, so silence has to count as a drop.
const max_silence = 15s

const max_connect = 5s
const retry_delay = 1s

// This is short, since the watch doesn't start until names have been looked up.
const max_lookup = 2s

pub type Source = gps1 | gps2 | depth | wind
pub data Feed { source: Source, peer: settings.Peer }

type Link = untried | up | down

// Names that can't be looked up are taken to differ, so that a dead network can't stop the watch.
pub fn is_same_peer(one: settings.Peer, other: settings.Peer) -> Bool {
  if one.port != other.port { return false }
  if "{one.host}".equals_no_case_ascii("{other.host}") { return true }
  (ours, theirs) = tasks.all(() => addresses_of(one.host), () => addresses_of(other.host))
  ours.any(address => theirs.has(address))
}

fn addresses_of(host: net.Host) -> List<Addr> {
  :ok(found) = tasks.limit_waits(max_lookup, () => net.Dns.lookup(host)) else return []
  found.map(reached_by)
}

// A connection to 0.0.0.0 goes to 127.0.0.1, and one to :: goes to ::1.
fn reached_by(address: Addr) -> Addr {
  match address {
    :v4(0) => :v4(0x7f00_0001)
    :v6(0, 0) => :v6(0, 1)
    else => address
  }
}

// Returns only when the task is canceled.
pub fn follow(feed: Feed, deliver: fn(take Reading)) {
  var link = Link.untried
  loop {
    reason = read_until_dropped(feed, edit link, deliver) catch e { "{e}" }
    if tasks.is_canceled() { return }
    if link is not :down {
      screen.say("{feed.source.name} is down, and will be retried: {reason}")
    }

    link = :down
    if tasks.sleep(retry_delay) is not :woke { return }
  }
}

// Returns why it ended, unless that's a failure.
fn read_until_dropped(feed: Feed, edit link: Link, deliver: fn(take Reading)) -> Text {
  connection = tasks.limit_waits(max_connect, () => net.connect(feed.peer.host, feed.peer.port))
  var lines = streams.LineReader.new_fail_fast(max_line_bytes)
  while tasks.limit_waits(max_silence, () => connection.next_line(edit lines)) {
    if link is not :up { screen.say("{feed.source.name} is up") }
    link = :up
    if nmea.parse(lines.line()) is some(reading) { deliver(reading) }

    // Feeds take turns line by line. With `yield_now`, one that floods us would keep the inbox full
    // and shut the others out.
    if tasks.sleep(0s) is not :woke { break }
  }

  "it closed the connection"
}

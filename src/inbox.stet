// Brings what happens to the night's loop, one event at a time: readings, typed lines, signals and
// the counts of tests. Each of those is waited for by a task of its own.
import net
import queue
import sockets
import tasks
import ./feeds { Feed, Source }
import ./job
import ./nmea { Reading }
import ./order { Line }
import ./siren { Tally }
import ./typing { Typing }

const max_waiting = 64

pub type Event =
  | reading(Source, Reading)
  | line(Line)
  | silence
  | tested(began: Duration, Tally)
  | stop

pub shared port Inbox = queue.Queue<Event> { handle }

fn waiting(take request: queue.Request<Event>) -> queue.Response<Event> { Inbox.handle(request) }

pub fn new() -> queue.Queue<Event> { queue.Queue<Event>.new(max_waiting) }

// Returns none if nothing happens within `limit`.
pub fn next(limit: Duration) -> Event? {
  if tasks.limit_waits(limit, () => queue.pop(waiting)) is :ok(event) { event } else { none }
}

pub fn forward_signals(signals: sockets.SignalQueue) {
  while signals.next() is some(signal) {
    if signal is :int | :term { _ = queue.put(waiting, :stop) }
    if signal is :usr1 { _ = queue.put(waiting, :silence) }
  }
}

// The watch goes on without a keyboard, as it has to under a service manager.
pub fn forward_lines() {
  terminal = job.keyboard()
  var pending = Typing.new()
  while next_input(terminal) is some(typed) {
    for line in pending.add(typed) {
      _ = queue.put(waiting, :line(line))

      // It takes turns with the feeds, so that a flood of lines can't shut them out.
      if tasks.sleep(0s) is not :woke { return }
    }
  }
}

fn next_input(terminal: net.ConnId?) -> List<u8>? {
  if terminal is some(keyboard) { return job.read(keyboard) }
  if Stdin.read(4096) is :ok(piped) { piped } else { none }
}

pub fn forward_readings(feed: Feed) {
  feeds.follow(feed, reading => { _ = queue.put(waiting, :reading(feed.source, reading)) })
}

pub fn forward_tally(began: Duration, tally: Tally) {
  _ = queue.put(waiting, :tested(began, tally))
}

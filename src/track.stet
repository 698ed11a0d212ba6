// Saves the night's track as CSV, from a task of its own, since a bad disk mustn't stop the watch.
import cores
import csv
import io
import queue
import system
import tasks
import time
import ./geo { Distance, Metres, Position }
import ./nmea { Depth, Wind }
import ./screen
import ./watch { Gps, Standing, Watch }

// This is about the most that a power cut can lose.
const save_interval = 5s

pub data Row {
  time: Moment,
  receiver: Gps,
  position: Position,
  distance: Distance?,
  radius: Metres?,
  standing: Standing,
  depth: Depth?,
  wind: Wind?,
  alarms: Text,
}

// The row for a fix that the watch has just taken.
pub fn Row.of(
  watch: Watch,
  gps: Gps,
  position: Position,
  standing: Standing,
  now: Duration,
) -> Row {
  Row {
    time: Clock.now(),
    receiver: gps,
    position,
    distance: watch.plan.distance_to(position),
    radius: watch.radius,
    standing,
    depth: watch.depth,
    wind: watch.wind(now),
    alarms: watch.alarm.dangers().map(danger => danger.name).join(" "),
  }
}

const header =
  "time,receiver,latitude,longitude,distance_m,radius_m,fix,depth_m,wind_from,wind_kn,alarm\n"

fn Row.cells(self) -> List<Text> {
  [
    time.format(@time),
    @receiver.name,
    @position.latitude.to_fixed(7),
    @position.longitude.to_fixed(7),
    @distance.map(distance => "{distance}") else "",
    @radius.map(radius => "{radius}") else "",
    @standing.name,
    @depth.map(depth => "{depth}") else "",
    @wind.map(wind => wind.from.to_fixed(0)) else "",
    @wind.map(wind => "{wind.knots}") else "",
    @alarms,
  ]
}

pub shared port Track = queue.Queue<Row> { handle }

fn waiting(take request: queue.Request<Row>) -> queue.Response<Row> { Track.handle(request) }

// It has no limit, so that rows are kept for as long as the disk is out.
pub fn new() -> queue.Queue<Row> { queue.Queue<Row>.new(system.no_limit) }

pub fn add(take row: Row) {
  if not queue.try_put(waiting, row) { panic("nothing is added after the track is closed") }
}

pub fn close() { queue.close(waiting) }

// Finds out whether the file can be written, while the crew are still awake to hear that it can't.
pub fn begin(file: Path) {
  io.append_lines(file, [], header: header, wait: save_interval)
}

// Returns whether every row was saved.
pub fn save_until_closed(file: Path) -> Bool {
  var unsaved = "", was_failing = false
  while not tasks.is_canceled() {
    is_closed = tasks.limit_waits(save_interval, () => gather(edit unsaved))
    if not unsaved.is_empty() {
      problem = append(file, unsaved)
      if problem is some(reason) {
        if not was_failing {
          screen.say("the track can't be saved, and will be retried: {reason}")
        }
      } else {
        if was_failing { screen.say("the track is being saved again") }
        unsaved.clear()
      }

      was_failing = problem is not none
    }

    if is_closed { return unsaved.is_empty() }
  }

  false
}

// Adds rows to `lines` until the time runs out. Returns true if the track was closed first.
fn gather(edit lines: Text) -> Bool {
  var writer = csv.Writer.for_programs(',', :lf)
  loop {
    next = queue.pop(waiting)
    :ok(row) = next else return next is :done
    writer.write_row(row.cells())
    lines += writer.take_text()
  }
}

// Returns what went wrong, if anything did.
fn append(file: Path, lines: Str) -> Text? {
  // A plain file call would hold up every task for as long as the disk did.
  cores.without_blocking(
    () => io.append_lines(file, lines, header: header, wait: save_interval)
  ) catch e {
    return "{e}"
  }

  none
}

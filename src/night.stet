// Runs the watch. One loop owns its state, and never waits for anything but the next event. All
// that can be slow or get stuck has a task of its own.
import queue
import tasks
import ./alarm { Danger }
import ./feeds { Feed, Source }
import ./geo { Distance }
import ./nmea { Fix, Reading }
import ./screen { Screen }
import ./watch { Gps, Plan, Watch }

const tick_interval = 250ms
const max_waiting_events = 64

// The first report comes soon, so that the crew can see that all is well before they turn in.
const first_report = 10s
const report_interval = 1m

type Event = reading(Source, Reading)

shared port Inbox = queue.Queue<Event> { handle }

fn inbox(take request: queue.Request<Event>) -> queue.Response<Event> { Inbox.handle(request) }

// `ranges` has each receiver's last credible distance from the anchor since the last report.
type Night {
  watch: Watch,
  announced: List<Danger> = [],
  ranges: [Distance?; 2] = [none; 2],
  next_report: Duration = first_report,
}

pub fn run(plan: Plan, sources: [Feed]) {
  with Inbox = queue.Queue<Event>.new(max_waiting_events), Screen = screen.new() {
    _ = tasks.all(
      () => keep_watch(plan),
      () => tasks.map(sources, forward),
      screen.print_until_canceled,
    )
  }
}

fn forward(feed: Feed) {
  feeds.follow(feed, reading => { _ = queue.put(inbox, :reading(feed.source, reading)) })
}

fn keep_watch(plan: Plan) {
  began = Clock.monotonic()
  var night = Night { watch: Watch.new(plan) }
  screen.say("watching the anchor at {plan.anchor}, on {plan.rig.chain} m of chain")
  while not tasks.is_canceled() {
    next = tasks.limit_waits(tick_interval, () => queue.pop(inbox))
    now = Clock.monotonic() - began
    if next is :ok(event) { night.handle(event, now) }
    night.watch.tick(now)
    night.announce_dangers()
    if now >= night.next_report { night.report(now) }
  }
}

fn Night.handle(edit self, event: Event, now: Duration) {
  match event {
    :reading(:gps1, :fix(fix)) => @take_fix(:gps1, fix, now)
    :reading(:gps2, :fix(fix)) => @take_fix(:gps2, fix, now)
    :reading(:depth, :depth(depth)) => @watch.take_depth(depth, now)
    // A multiplexer repeats other instruments' sentences, which mustn't be counted twice.
    :reading(_, _) => {}
  }
}

fn Night.take_fix(edit self, gps: Gps, fix: Fix, now: Duration) {
  if @watch.take_fix(gps, fix, now) is :inside | :outside {
    @ranges[Int(gps)] = fix.position.seen_from(@watch.plan.anchor).range()
  }
}

fn Night.announce_dangers(edit self) {
  dangers = @watch.alarm.dangers()
  for danger in dangers {
    if not @announced.has(danger) { screen.say("ALARM: {danger.words}") }
  }

  @announced = dangers
}

fn Night.report(edit self, now: Duration) {
  var parts: List<Text> = ["circle {@watch.radius} m"]
  for gps in Gps.all {
    parts.push("{gps.name} {metres_or(@ranges[Int(gps)], "no fix")}")
  }

  parts.push("depth {metres_or(@watch.depth, "unknown")}")
  screen.say(parts.join(", "))

  @ranges = [none; 2]
  @next_report = now + report_interval
}

fn metres_or(length: geo.Metres?, missing: Str) -> Text {
  if length is some(metres) { "{metres} m" } else { missing }
}

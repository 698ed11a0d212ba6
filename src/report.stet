// Tells the crew how the watch stands: in a report each minute, and whenever the plan or the alarm
// changes.
import ./alarm { Alarm, Danger }
import ./geo { metres_or }
import ./screen
import ./watch { Gps, Plan, Watch }

// The first report comes soon, so that the crew can see that all is well before they turn in.
const first_report = 10s
const report_interval = 1m

// `has_fix` is whether each receiver has given a credible fix since the last report or change. The
// watch knows where that was. `announced` has the sounding dangers that the crew have been told of.
pub type Reporter {
  next_report: Duration = first_report,
  has_fix: [Bool; 2] = [false; 2],
  announced: List<Danger> = [],
}

pub fn Reporter.new() -> Reporter { Reporter {} }

// Call this at the start, and after each change.
pub fn Reporter.announce_plan(edit self, plan: Plan, now: Duration) {
  anchor = plan.anchor.map(position => "the anchor at {position}") else "an unmarked anchor"
  screen.say("watching {anchor}, on {plan.rig.chain} m of chain")
  @report_next_at(now + first_report)
}

pub fn Reporter.note_credible_fix(edit self, gps: Gps) { @has_fix[Int(gps)] = true }

pub fn Reporter.announce_dangers(edit self, state: Alarm) {
  dangers = state.dangers()
  for danger in dangers {
    if not @announced.has(danger) {
      screen.say("ALARM: {danger.words}. Press Enter to silence it")
    }
  }

  @announced = dangers
}

pub fn Reporter.report_if_due(edit self, watch: Watch, now: Duration) {
  if now < @next_report { return }
  screen.say(@report(watch, now))
  @report_next_at(now + report_interval)
}

fn Reporter.report_next_at(edit self, time: Duration) {
  @next_report = time
  @has_fix = [false; 2]
}

fn Reporter.report(self, watch: Watch, now: Duration) -> Text {
  var parts: List<Text> = [watch.radius.map(radius => "circle {radius} m") else "anchor unmarked"]
  for gps in Gps.all { parts.push("{gps.name} {@describe(watch, gps)}") }

  parts.push("depth {metres_or(watch.depth, "unknown")}")
  if watch.depth is some(depth) and watch.plan.rig.is_too_deep(depth) {
    parts.push("too deep for the chain")
  }

  parts.push(match watch.wind(now) {
    some(wind) => "wind {wind.knots} kn from {wind.from.to_fixed(0)}°"
    none if watch.radius is none => "wind unknown"
    none => "wind unknown, so a drag won't be noticed inside the circle"
  })

  parts.join(", ")
}

fn Reporter.describe(self, watch: Watch, gps: Gps) -> Text {
  (true, some(position)) = (@has_fix[Int(gps)], watch.last_position(gps)) else return "no fix"
  if watch.is_frozen(gps) { "frozen" } else { metres_or(watch.plan.distance_to(position), "ok") }
}

pub fn announce_silence(watch: Watch) {
  circle =
    watch.radius.map(radius => "the circle still at {radius} m") else "the anchor still unmarked"
  screen.say("silenced for {watch.plan.snooze}, with {circle}")
}

pub fn announce_no_alarm() { screen.say("there's no alarm to silence") }

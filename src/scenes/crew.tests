// Starts the real main aboard the simulated boat, and has what its crew can do, hear and read. The
// other files in this folder play their scenes with it.
import exec { Script }
import time
import server/scenarios {
  HostProcess, consistently, host, partition, read_file, start_command, wait,
}
import ../main
import ./boat { Boat, Recording, serve_feeds }

with scenarios

// What an alarm command may do.
pub const quick = Script {}
pub const ringing = Script { steps: [:sleep(2s)] }
pub const broken = Script { code: 1 }
pub const hanging = Script { steps: [:sleep(24h)] }
pub const stubborn = Script { ..hanging, ignores_signals: true }

pub type Behaviour = works | fails_at_once | hangs

fn Behaviour.script(self) -> Script {
  match self {
    :works => quick
    :fails_at_once => broken
    :hangs => stubborn
  }
}

pub fn scripts_for(behaviours: [Behaviour; 3]) -> [Script; 3] {
  [chime, bell, horn] = behaviours
  [chime.script(), bell.script(), horn.script()]
}

pub const commands: List<Text> = ["chime", "bell", "horn"]

// How the watch is started. In 6 m of water, these make a circle of 39.4 + 10 + 15 = 64.4 m.
// `scripts` has what each of the `commands` does.
pub data Setup {
  anchor: Text = "50.1552,-5.0625",
  chain: Text = "40",
  gps1: Text = "127.0.0.1:10110",
  gps2: Text? = "127.0.0.1:10111",
  depth: Text = "127.0.0.1:10112",
  wind: Text = "127.0.0.1:10113",
  alarms: List<Text> = commands,
  track: Text = "night.csv",
  options: Text = "",
  scripts: [Script; 3] = [ringing; 3],
  recording: Recording? = none,
}

pub fn Setup.command_line(self) -> Text {
  var words: List<Text> = ["--anchor '{@anchor}' --chain {@chain} --track {@track}"]
  words.push("--gps1 {@gps1} --depth {@depth} --wind {@wind}")
  if @gps2 is some(peer) { words.push("--gps2 {peer}") }
  for line in @alarms { words.push("--alarm '{line}'") }
  "{words.join(" ")} {@options}"
}

// The crew of a watch that began at `began`.
pub data Crew { app: HostProcess, began: Moment }

// Starts the watch aboard the boat, and plays the scene. The host `mast` never answers.
pub fn with_watch(setup: Setup = Setup {}, scene: fn(Crew)) {
  scenarios.run(main.main, autostart: false, beside: () => serve_feeds(setup.recording), () => {
    partition([host("mast")])
    for level, command in commands { Exec.register("/bin/sh", setup.scripts[level], [command]) }
    scene(Crew { app: start_command(setup.command_line()), began: Clock.now() })
  })
}

pub fn Crew.wait_until(self, time: Duration) {
  wait(max(@began + time - Clock.now(), 0s), jumps: 100_000)
}

// Waits until the first report has come.
pub fn Crew.settle(self) { @wait_until(12s) }

// She goes steadily to `north` between these seconds from the start.
pub fn Crew.move(self, north: F64, from: Int, to: Int) {
  start = Boat.north()
  for second in from + 1..=to {
    @wait_until(1s * second - 500ms)
    Boat.move_to(start + (north - start) * F64(second - from) / F64(to - from))
  }
}

// Types a line at this time from the start, and returns what's said at once, without its time.
pub fn Crew.enter(self, time: Duration, line: Str) -> Text {
  @wait_until(time)
  before = @app.stdout().size
  @app.type_text("{line}\n")
  wait(100ms)
  said = @app.stdout()[before..].lines().filter_map(text => text.cut_text("Z ").1)
  said.filter(text => not text.starts_with("circle") and not text.contains("gps")).join("\n")
}

pub fn Crew.confirm(self, time: Duration, order: Str) {
  expect @enter(time - 1s, order).ends_with("Type yes to confirm")
  expect @enter(time, "yes").starts_with("watching")
}

pub fn Crew.was_told(self, text: Str) -> Bool { @app.stdout().contains(text) }

pub fn Crew.times_told(self, text: Str) -> Int { @app.stdout().count(text) }

// The alarm commands that have been run, without their repeats.
pub fn sounds() -> Text {
  var lines = Exec.calls.map(words => words[2])
  lines.dedup()
  lines.join(" ")
}

pub fn stays_quiet_for(period: Duration) -> Bool {
  runs = Exec.calls.size
  consistently(period, () => Exec.calls.size == runs)
}

pub fn track_rows() -> List<List<Text>> {
  text = read_file("night.csv") else panic("the track is made at the start")
  text.lines().map(line => line.split(',').map(cell => copy cell))
}

// Whether the track has one row from the first receiver for each of these seconds, in order.
pub fn track_covers(seconds: Int) -> Bool {
  times = track_rows()
    .filter(row => row[1] == "gps1")
    .map(row => { time.parse(row[0]) else panic("that's a time") })
  times.size >= seconds and every i in 1..times.size { 500ms < times[i] - times[i - 1] < 1500ms }
}

// Each radius that the track has had since the depth was known, with the second that it began.
pub fn Crew.circles(self) -> List<(Text, Int)> {
  wait(6s)
  var circles = track_rows()[10..].map(row => {
    (row[5], ((time.parse(row[0]) else panic("that's a time")) - @began).seconds())
  })

  circles.dedup_by(circle => circle.0)
  circles
}

pub fn Crew.radii(self) -> Text { @circles().map(circle => circle.0).join(" ") }

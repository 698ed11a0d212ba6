// A simulated boat, whose instruments each report once a second.
import net
import tasks
import ../feeds { Source }
import ../geo { Position }
import ../instruments { fix_sentences, gga, position_at, sentence, yaw }

// A feed that's `slow` speaks every 14.5 s. One that's `hung` leaves its connections open and dead
// for good, as after a power cut. One that's `crossed` also carries every other kind of sentence,
// from instruments that are wrong.
pub type Health = working | slow | closing | hung | babbling | crossed

// This many metres north of the anchor is outside the circle, and near enough to be believed at
// once.
pub const outside = 66.0

// The boat lies due north of her anchor, in a southerly wind. A receiver that's `yawing` goes from
// 2 m east to 2 m west and back once a minute.
pub type FakeBoat {
  north: F64 = 49.0,
  water: F64 = 6.0,
  offset: Text = "0.0",
  wild_fix: F64? = none,
  gps2_error: F64 = 0.0,
  gps2_east: F64 = 0.0,
  heading: F64? = 170.0,
  yawing: List<Source> = [:gps1, :gps2],
  faults: Map<Source, Health> = Map(),
  last_fix_at: Moment = Moment.epoch(),
}

pub shared port Boat = FakeBoat {
  north,
  move_to,
  set_water,
  set_offset,
  glitch,
  set_gps2_error,
  set_gps2_east,
  set_heading,
  set_yawing,
  set_health,
  health,
  last_fix_at,
  output,
}

pub fn FakeBoat.new() -> FakeBoat { FakeBoat {} }

pub fn FakeBoat.north(self) -> F64 { @north }

pub fn FakeBoat.move_to(edit self, north: F64) { @north = north }

pub fn FakeBoat.set_water(edit self, metres: F64) { @water = metres }

pub fn FakeBoat.set_offset(edit self, offset: Str) { @offset = offset }

pub fn FakeBoat.glitch(edit self, north: F64) { @wild_fix = north }

pub fn FakeBoat.set_gps2_error(edit self, north: F64) { @gps2_error = north }

pub fn FakeBoat.set_gps2_east(edit self, east: F64) { @gps2_east = east }

pub fn FakeBoat.set_heading(edit self, degrees: F64?) { @heading = degrees }

pub fn FakeBoat.set_yawing(edit self, receivers: List<Source>) { @yawing = receivers }

pub fn FakeBoat.set_health(edit self, sources: [Source], health: Health) {
  for source in sources { @faults[source] = health }
}

pub fn FakeBoat.health(self, source: Source) -> Health { @faults.get(source) else :working }

pub fn FakeBoat.last_fix_at(self) -> Moment { @last_fix_at }

pub fn FakeBoat.output(edit self, source: Source, now: Moment) -> Text {
  second = now.seconds()
  if source is :gps1 | :gps2 { @last_fix_at = now }
  east = if @yawing.has(source) { yaw(1s * second) } else { 0.0 }
  match source {
    :gps1 => fix_sentences(second, @position(east, 0.0))
    :gps2 => fix_sentences(second, @position(east + @gps2_east, @gps2_error))
    :depth => sentence("SDDPT,{@water},{@offset}")
    :wind => match @heading {
      some(degrees) =>
        sentence("HEHDT,{degrees},T") + sentence("WIMWV,{180.0 - degrees},R,20.0,N,A")
      none => sentence("WIMWD,180.0,T,,M,20.0,N,,M")
    }
  }
}

fn FakeBoat.position(edit self, east: F64, error: F64) -> Position {
  position_at(east, (@wild_fix.take() else @north) + error)
}

fn talk(source: Source, client: net.Conn) {
  while tasks.sleep(1s) is :woke {
    match Boat.health(source) {
      :working => client.add(Boat.output(source, Clock.now()))
      :slow => {
        client.add(Boat.output(source, Clock.now()))
        _ = tasks.sleep(13500ms)
      }
      :crossed => client.add(strays(source) + Boat.output(source, Clock.now()))
      :closing => return
      :hung => _ = tasks.sleep(forever)
      :babbling => client.add("$GPGGA,nonsense*00\n{"x".repeat(3000)}")
    }
  }
}

fn strays(source: Source) -> Text {
  var text = ""
  if source is :depth | :wind {
    text += fix_sentences(Clock.now().seconds(), position_at(0.0, outside))
  }

  if source is not :depth { text += sentence("SDDPT,20.0,0.0") }
  if source is not :wind { text += sentence("WIMWD,90.0,T,,M,5.0,N,,M") }
  text
}

// What the receivers send in place of the boat's position. At `first` and every `interval` after
// it, each sends what `output` gives for that time from the start, to whoever is connected then.
pub data Recording {
  first: Duration = 1s,
  interval: Duration = 1s,
  output: fn(Source, Duration) -> Text,
}

fn Recording.play(self, source: Source, began: Moment, client: net.Conn) {
  var time = @first
  while began + time < Clock.now() { time += @interval }
  while tasks.sleep(began + time - Clock.now()) is :woke {
    client.add(@output(source, time))
    time += @interval
  }
}

pub fn yawing(time: Duration, north: F64 = 49.0) -> Position { position_at(yaw(time), north) }

pub fn true_fix(_source: Source, time: Duration) -> Text { gga(time, yawing(time)) }

fn port_of(source: Source) -> net.Port {
  net.Port.of(10110 + Int(source)) else panic("it's a port")
}

fn listen_as(source: Source) -> net.Conn {
  net.listen("127.0.0.1", port_of(source)) catch e { panic("can't listen: {e}") }
}

pub fn serve_feeds(recording: Recording?) {
  began = Clock.now()
  _ = tasks.map(Source.all, source => {
    listener = listen_as(source)
    tasks.workers(
      () => listener.next_client(),
      client => {
        if source is :gps1 | :gps2 and recording is some(recorded) {
          recorded.play(source, began, client) catch _ {}
        } else {
          talk(source, client) catch _ {}
        }
      },
    )
  })
}

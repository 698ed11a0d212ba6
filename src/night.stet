// Runs the watch. One loop owns its state, and never waits for anything but the next event. All
// that can be slow or get stuck has a task of its own.
import queue
import sockets
import tasks
import ./alarm { Danger, adds_no_silence, carries_on }
import ./alarm_test { AlarmTest }
import ./circle { Rig }
import ./feeds { Feed }
import ./inbox { Event, Inbox }
import ./nmea { Fix }
import ./order { Line }
import ./pending { Pending }
import ./proposal { propose }
import ./report { Reporter }
import ./screen { Screen }
import ./siren { Noise, Siren, Sound, Switch }
import ./track { Track }
import ./watch { Gps, Plan, Watch, keeps_receivers }

const tick_interval = 250ms
const last_save_limit = 10s

pub data Setup {
  plan: Plan,
  feeds: List<Feed>,
  commands: siren.Commands,
  louder_after: alarm.Step,
  test_for: siren.TestFor,
}

type Night {
  watch: Watch,
  pending: Pending = Pending.new(),
  test: AlarmTest = AlarmTest.new(),
  reporter: Reporter = Reporter.new(),
  is_over: Bool = false,
}
  claim every method except [handle, answer] { identical(@watch.plan, old @watch.plan) }
  claim every method except [handle, answer] { identical(@pending.order, old @pending.order) }
  // No order outlasts the start of a test.
  claim not @test.is_running() or @pending.order is none

// Runs until the crew stop the watch. Returns whether the whole track was saved.
pub fn run(setup: Setup, track_file: Path) -> Bool {
  with Inbox = inbox.new(), Screen = screen.new(), Siren = Switch.new(), Track = track.new() {
    // :hup and :tstp are caught so that neither a lost terminal nor Ctrl-Z can end the watch
    // unseen.
    sockets.receive_signals([:int, :term, :usr1, :hup, :tstp], signals => {
      tasks.cancel_when(
        () => track.save_until_closed(track_file),
        () => {
          tasks.cancel_when(() => keep_watch(setup), () => run_helpers(setup, signals))
          track.close()
          _ = tasks.sleep(last_save_limit)
        },
      )
    })
  }
}

fn run_helpers(setup: Setup, signals: sockets.SignalQueue) {
  // The count that's passed on is the one that the test came to.
  claim before inbox.forward_tally(began, tally) {
    last siren.try_each(_, _, began) returned counted and counted == tally
  }

  _ = tasks.all(
    () => tasks.map(setup.feeds, inbox.forward_readings),
    () => inbox.forward_signals(signals),
    inbox.forward_lines,
    () => siren.sound_until_canceled(setup.commands, setup.test_for, inbox.forward_tally),
    screen.print_until_canceled,
  )
}

fn keep_watch(setup: Setup) {
  // There's one watch all night, and it's silenced or changed only by an event.
  claim Watch.new.calls.size <= 1
  claim never uses Watch.silence except [Night.handle]
  claim never uses Watch.change except [Night.handle]

  // Only an event gives a test's count.
  claim never uses alarm_test.announce_count except [Night.handle]

  // It leaves to other tasks all that a dead feed, a bad disk or a stuck screen could hold up.
  claim never uses network
  claim never uses files
  claim never uses programs
  claim never uses Stdout
  claim never uses Log
  claim never uses queue.put

  // After each wait it checks the time, and asks for the sound that's due.
  claim before queue.pop(_) {
    Watch.tick.calls.size == queue.pop.calls.size and Siren.set.calls.size == queue.pop.calls.size
  }

  claim before Siren.set(noise) {
    last sound_for returned due and due == if noise is some(:alarm(sound)) { sound } else { none }
  }

  began = Clock.monotonic()
  var night = Night { watch: Watch.new(setup.plan) }
  night.reporter.announce_plan(setup.plan, 0s)
  while not night.is_over and not tasks.is_canceled() {
    next = inbox.next(tick_interval)
    now = Clock.monotonic() - began
    if next is some(event) { night.handle(event, now) }
    night.watch.tick(now)
    if night.watch.alarm.is_sounding() { night.stop_test() }
    Siren.set(night.noise(setup, now))
    night.reporter.announce_dangers(night.watch.alarm)
    night.reporter.report_if_due(night.watch, now)
  }
}

fn Night.noise(self, setup: Setup, now: Duration) -> Noise? {
  if sound_for(@watch.alarm, setup, now) is some(sound) { return :alarm(sound) }
  :test(try @test.began)
}

fn sound_for(state: alarm.Alarm, setup: Setup, now: Duration) -> Sound? {
  // A sound is asked for exactly when the alarm is sounding, and there's a command for it.
  claim (result is not none) == Danger.all.any(danger => state.is_sounding_for(danger))
  claim if result is some(sound) { sound.level < setup.commands.size }
  claim if result is some(sound) and state.since is some(began) {
    sound.level == alarm.loudness(now - began, setup.louder_after, setup.commands.size)
  }

  since = try state.since
  if now < since { panic("the monotonic clock never goes back") }
  Sound {
    level: alarm.loudness(now - since, setup.louder_after, setup.commands.size),
    reason: state.dangers().map(danger => danger.words).join(", "),
  }
}

fn Night.handle(edit self, event: Event, now: Duration) {
  // The crew's silence stops the alarm and leaves the circle alone, as any line does while the
  // alarm is sounding. No other event quiets it.
  spec was_sounding = (old @watch.alarm).is_sounding()
  claim if event is :silence or (event is :line(_) and was_sounding) {
    not @watch.alarm.is_sounding() and @watch.radius == old @watch.radius
  } else {
    carries_on(old @watch.alarm, @watch.alarm) and adds_no_silence(old @watch.alarm, @watch.alarm)
  }

  // The plan changes exactly when a `yes` confirms the waiting order within a minute, with no alarm
  // sounding. It then has that order's anchor and chain.
  spec before = old @watch.plan
  claim if event is :line(:yes)
      and not was_sounding
      and (old @pending.order) is some(order)
      and now - order.typed_at <= 1m {
    identical(@watch.plan, Plan {
      ..before,
      anchor: order.anchor,
      rig: Rig { ..before.rig, chain: order.chain },
    })
  } else {
    identical(@watch.plan, before) and Watch.change never called
  }

  // An order waits only once it has been shown, and until the next line or alarm.
  claim if was_sounding {
    @pending.order is none
  } else if event is :line(line) {
    if @pending.order is some(order) {
      line is :order(_) and order.typed_at == now and pending.ask(order) called
    }
  } else {
    identical(@pending.order, old @pending.order)
  }

  // What waits is what the order that was typed would give.
  spec was_testing = (old @test).is_running()
  claim if event is :line(:order(typed)) and not was_sounding and not was_testing {
    propose(typed, _, now) called
      and every propose(_, _, _) returned proposed { identical(@pending.order, proposed) }
  }

  claim if event is :line(_) and @pending.order is not none { propose returned _ }

  // A line that stops a test isn't taken as an order.
  claim if was_testing { @pending.order is none }

  // A test begins exactly when it's asked for with nothing playing. It ends at a line, at SIGUSR1,
  // or with its own count.
  spec is_from_crew = event is :line(_) | :silence
  spec is_own_count = event is :tested(began, _) and old @test.began == began
  claim if is_from_crew and not was_sounding {
    @test.began == if event is :line(:test) and not was_testing { now } else { none }
  } else {
    @test.began == if is_own_count { none } else { old @test.began }
  }

  claim before alarm_test.announce_count(tally) {
    is_own_count and event is :tested(_, given) and given == tally
  }

  // Starting, stopping or finishing a test leaves the anchor, the chain and every silence alone.
  claim if not was_sounding
      and (event is :line(:test) | :tested(_, _) or (was_testing and is_from_crew)) {
    identical(@watch, old @watch)
  }

  // No line changes what's known of the receivers, or when they were last heard.
  claim if event is :line(_) { keeps_receivers(old @watch, @watch) }

  // Each receiver's fixes go to the watch once, as its own, and no other feed's do.
  claim match event {
    :reading(:gps1, :fix(fix)) => Watch.take_fix(_, Gps.gps1, fix, now) called
    :reading(:gps2, :fix(fix)) => Watch.take_fix(_, Gps.gps2, fix, now) called
    else => Watch.take_fix never called
  }

  claim Watch.take_fix.calls.size <= 1

  // Only the crew end the watch.
  claim @is_over == (old @is_over or event is :stop)

  // Only an event can silence an alarm, so none can come and go without dropping the order here.
  is_sounding = @watch.alarm.is_sounding()
  if is_sounding { @pending.drop() }

  match event {
    :reading(:gps1, :fix(fix)) => @take_fix(:gps1, fix, now)
    :reading(:gps2, :fix(fix)) => @take_fix(:gps2, fix, now)
    :reading(:depth, :depth(depth)) => @watch.take_depth(depth, now)
    :reading(:wind, :wind(report)) => @watch.take_wind(report, now)
    // A multiplexer repeats other instruments' sentences, which mustn't be counted twice.
    :reading(_, _) => {}
    :line(_) | :silence if is_sounding => @silence(now)
    :line(_) | :silence if @test.is_running() => @stop_test()
    :line(line) => @answer(line, now)
    :silence => report.announce_no_alarm()
    :tested(began, tally) => @test.take_count(began, tally)
    :stop => @is_over = true
  }
}

// Answers a line that's typed with nothing playing. Any line ends the wait for a `yes`.
fn Night.answer(edit self, line: Line, now: Duration) {
  proved require not @test.is_running()

  if line is not :yes { @pending.drop() }
  match line {
    :empty => report.announce_no_alarm()
    :yes => if @pending.confirm(edit @watch, now) { @reporter.announce_plan(@watch.plan, now) }
    :test => @test.begin(now)
    :order(order) => @pending.offer(order, @watch, now)
    :unclear(reason) => pending.refuse(reason)
  }
}

fn Night.stop_test(edit self) {
  claim identical(self, Night { ..old self, test: @test }) and not @test.is_running()

  @test.stop()
}

fn Night.silence(edit self, now: Duration) {
  report.announce_silence(@watch)
  @watch.silence(now)
}

fn Night.take_fix(edit self, gps: Gps, fix: Fix, now: Duration) {
  standing = @watch.take_fix(gps, fix, now)
  if standing is :repeated { return }
  if standing is not :doubted { @reporter.note_credible_fix(gps) }
  track.add(track.Row.of(@watch, gps, fix.position, standing, now))
}

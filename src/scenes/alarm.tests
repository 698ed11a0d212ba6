// How the alarm gets louder, is silenced, and gets past commands that fail or hang.
import exec { Script }
import sim
import tasks
import server/scenarios { becomes_true, consistently, wait }
import ./boat { Boat, FakeBoat, outside }
import ./crew {
  Behaviour, Setup, broken, commands, hanging, quick, ringing, scripts_for, sounds, stays_quiet_for,
  stubborn, with_watch,
}

with scenarios, Boat = FakeBoat.new()

test "the alarm gets louder, and keeps on at its loudest" {
  with_watch(crew => {
    crew.settle()
    Boat.move_to(outside)
    wait(30s)
    expect sounds() == "chime"
    Boat.move_to(49.0)
    wait(30s)
    expect sounds() == "chime bell"
    wait(2m)
    expect sounds() == "chime bell horn" and not stays_quiet_for(4s)
    expect Exec.start_settings[0].env[0].value == "outside the circle"
  })
}

test "the next command takes over after the set time" {
  with_watch(Setup { options: "--louder-after 10s" }, crew => {
    crew.settle()
    Boat.move_to(outside)
    expect becomes_true(4s, () => sounds() == "chime")
    expect consistently(9s, () => sounds() == "chime")
    expect becomes_true(2s, () => sounds() == "chime bell")
  })
}

test "silencing stops the noise for a time, and leaves the circle alone" {
  with_watch(Setup { options: "--snooze 1m", scripts: [ringing, hanging, ringing] }, crew => {
    crew.settle()
    Boat.move_to(outside)
    wait(40s)
    if each(true, false) { crew.app.type_text("\n") } else { crew.app.signal(:usr1) }
    expect stays_quiet_for(59s) and Exec.signals.first() == :term
    expect crew.was_told("silenced for 60s, with the circle still at 64.4 m")
    expect becomes_true(3s, () => sounds() == "chime bell chime")
  })
}

test "nothing but Enter or SIGUSR1 silences the alarm" {
  with_watch(crew => {
    crew.settle()
    Boat.move_to(outside)
    wait(5s)
    crew.app.type_text("a cat on the keys")
    crew.app.signal(:hup)
    crew.app.signal(:tstp)
    wait(1s)
    crew.app.close_input()
    wait(1m)
    expect sounds() == "chime bell horn" and not crew.was_told("silenced")
  })
}

test "any line silences an alarm, and with no alarm one that isn't understood is refused" {
  line = each(copy "hello".bytes, [0xff, 0x1b, 0], List.filled(10_000, u8('x')))
  with_watch(crew => {
    crew.settle()
    crew.app.type_bytes(concat([line, "\n  \n"]))
    wait(1s)
    expect crew.times_told("Z refused: ") == 1
    expect crew.times_told("there's no alarm to silence") == 1
    Boat.move_to(outside)
    wait(5s)
    crew.app.type_bytes(line)
    expect not stays_quiet_for(4s)
    crew.app.type_text("\n")
    expect stays_quiet_for(1m) and crew.times_told("refused") == 1
  })
}

test "a command that's stopped by a silence hasn't failed, and the terminal's bell stops too" {
  with_watch(Setup { scripts: [hanging; 3] }, crew => {
    crew.settle()
    expect not crew.was_told("\u{7}")
    Boat.move_to(outside)
    wait(5s)
    crew.app.type_text("\n")
    wait(1m)
    expect sounds() == "chime" and not crew.was_told("failed")
    expect crew.times_told("\u{7}") == 1
  })
}

test "silencing twice as the receivers die doesn't hide their loss" {
  with_watch(Setup { options: "--lost-after 10s" }, crew => {
    crew.settle()
    Boat.move_to(outside)
    wait(5s)
    _ = simulate(
      only: [],
      () => tasks.all(
        () => crew.app.type_text("\n"),
        () => crew.app.signal(:usr1),
        () => Boat.set_health([:gps1], :closing),
        () => Boat.set_health([:gps2], :hung),
      ),
    )
    expect becomes_true(2s, () => crew.was_told("with the circle still at 64.4 m"))
    expect becomes_true(10s, () => {
      Exec.start_settings.any(start => start.env[0].value == "no position from either receiver")
    })
  })
}

test "the watch outlasts its terminal, and only stops when it's told to" {
  with_watch(crew => {
    crew.settle()
    crew.app.type_text("\n")
    crew.app.close_input()
    crew.app.close_output()
    crew.app.signal(:hup)
    crew.app.signal(:tstp)
    wait(1s)
    Boat.move_to(outside)
    expect becomes_true(4s, () => sounds() == "chime")
    crew.app.signal(each(:int, :term))
    expect crew.app.wait_for_exit(2s) == 0
  })
}

test "another command stands in for one that fails" {
  scripts = [Script { code: 127 }, Script { runnable: false }, ringing]
  with_watch(Setup { scripts }, crew => {
    crew.settle()
    Boat.move_to(outside)
    expect becomes_true(4s, () => sounds() == "chime bell horn")
    wait(20s)
    expect crew.times_told("alarm command 1 failed: it exited with code 127") == 1
  })
}

test "a command that hangs doesn't hold up the louder ones, and is tried again" {
  with_watch(Setup { scripts: [stubborn; 3] }, crew => {
    crew.settle()
    Boat.move_to(outside)
    wait(65s)
    expect sounds() == "chime bell horn" and not stays_quiet_for(65s)
  })
}

fn runs_of(command: Str) -> Int { Exec.calls.count(words => words[2] == command) }

// No receiver starts, so the alarm sounds at 4 s.
fn lost_at_once(scripts: [Script; 3], louder_after: Duration) -> Setup {
  Boat.set_health([:gps1, :gps2], :closing)
  Setup { scripts, options: "--lost-after 5s --louder-after {louder_after}" }
}

test "the bell stands in for a horn that has hung for a minute, until it's silenced" {
  sim.set_max_delay(0ms)  // The bells are counted exactly.
  with_watch(lost_at_once([quick, quick, hanging], 2s), crew => {
    wait(9s)
    chimes = runs_of("chime")
    bells = runs_of("bell")
    expect stays_quiet_for(58s) and not crew.was_told("hasn't ended")
    wait(7500ms)
    expect crew.was_told("alarm command 3 hasn't ended") and runs_of("bell") == bells + 7
    wait(2m)
    expect runs_of("chime") == chimes and runs_of("bell") == bells + 127 and runs_of("horn") == 4
    expect crew.times_told("alarm command") == 1
    crew.app.type_text("\n")
    expect stays_quiet_for(2m) and Exec.signals.count(signal => signal is :term) == 4
  })
}

test "a command that hangs as it stands in gives way to the next" {
  with_watch(lost_at_once([quick, hanging, broken], 2s), _ => {
    wait(67s)
    chimes = runs_of("chime")
    wait(11500ms)
    expect runs_of("chime") == chimes + 11
  })
}

test "whichever commands hang or fail, the first in line that works is heard and keeps on" {
  set_time_limit(120s)
  behaviours = [each(Behaviour.all), each(Behaviour.all), each(Behaviour.all)]
  (louder_after, due_at, line) =
    each((1h, 4s, [0, 1, 2]), (4m, 244s, [1, 2, 0]), (1s, 6s, [2, 1, 0]))
  first = line.first_where(level => behaviours[level] is :works) else return
  command = commands[first]
  scripts = scripts_for(behaviours)
  with_watch(lost_at_once(scripts, louder_after), crew => {
    // Each command that hangs has its minute, and half a second more to be killed.
    ahead = line[..line.find(first) else panic("it's in line")]
    wait(due_at + 61s * ahead.count(level => behaviours[level] is :hangs) + 1s)

    // A second danger mustn't send the watch back to waiting for them.
    Boat.move_to(outside)
    Boat.set_health([:gps1], :working)
    for _ in 0..35 {
      runs = runs_of(command)
      wait(2s)
      expect runs_of(command) > runs
    }

    expect Exec.start_settings.last() is some(start) and start.env[0].value.contains("outside")
    expect crew.times_told("alarm command {line[0] + 1} hasn't ended")
      == if behaviours[line[0]] is :hangs { 1 } else { 0 }
  })
}

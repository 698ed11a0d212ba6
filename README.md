# Overnight Anchor Watch

This is an anchor alarm for a crew who are asleep aboard a yacht. You tell it where the anchor fell
and how much chain is out, and it follows two position receivers, the wind and the depth through the
night. It tells an ordinary swing from a slow drag, and saves the night's track.

It wakes you by running commands of your own, each louder than the last, for any of four dangers:

- The boat is **outside** the circle that her chain allows at this state of the tide.
- She's **dragging** steadily downwind, even inside the circle.
- Both receivers are **lost**, because they're dead, stale, frozen or jumping.
- The anchor has been left **unmarked** for 15 minutes.

Read [Limits](#limits) before you rely on it.

## Try it ashore

This example needs no boat and no sound files. The first line builds the program, which takes a few
minutes. The rest starts a watch whose instruments don't answer, so it soon raises the alarm for lost
receivers. Its two alarm commands only write to a file. The example presses Enter for you after eight
seconds, and ends the watch after twelve.

```sh
stet release -o out/anchor-watch
(sleep 8; echo) | timeout --preserve-status 12 out/anchor-watch \
  --anchor 50.1552,-5.0625 --chain 40 \
  --gps1 127.0.0.1:10110 --gps2 127.0.0.1:10111 \
  --depth 127.0.0.1:10112 --wind 127.0.0.1:10113 \
  --alarm 'echo "chime: $ANCHOR_ALARM" >> out/sounds.txt' \
  --alarm 'echo "horn: $ANCHOR_ALARM" >> out/sounds.txt' \
  --lost-after 5s --louder-after 2s --track out/night.csv
uniq out/sounds.txt
```

It prints these lines, with your own times. The four feeds may come in another order.

```text
22:00:00Z watching the anchor at 50.155200,-5.062500, on 40.0 m of chain
22:00:00Z gps1 is down, and will be retried: connection refused
22:00:00Z gps2 is down, and will be retried: connection refused
22:00:00Z depth is down, and will be retried: connection refused
22:00:00Z wind is down, and will be retried: connection refused
22:00:04Z ALARM: no position from either receiver. Press Enter to silence it
22:00:08Z silenced for 300s, with the circle still at 65.0 m
22:00:10Z circle 65.0 m, gps1 no fix, gps2 no fix, depth unknown, wind unknown, so a drag won't be noticed inside the circle
chime: no position from either receiver
horn: no position from either receiver
```

## Keeping a night's watch

1. Let the anchor set, and let her fall back on her chain.
2. Start the watch, with your own anchor, chain, feeds and alarm commands in place of these.

       out/anchor-watch --anchor 50.1552,-5.0625 --chain 40 \
         --gps1 127.0.0.1:10110 --gps2 127.0.0.1:10111 \
         --depth 127.0.0.1:10112 --wind 127.0.0.1:10113 \
         --alarm 'aplay chime.wav' --alarm 'aplay bell.wav' --alarm 'aplay horn.wav' \
         --track night.csv

   `--anchor` also takes the plotter's form, as in `'50 09.312N,5 03.750W'`. Give it `later` if you'll
   mark the anchor by an [order](#changing-the-anchor-or-the-chain).
3. Check the first report, which comes after ten seconds. It gives the circle's radius, each
   receiver's distance from the anchor, the depth and the wind. Another comes every minute, and its
   time is in UTC.

       22:00:10Z circle 64.4 m, gps1 45.0 m, gps2 44.2 m, depth 6.0 m, wind 20.0 kn from 180°

4. Type `test` to [hear each alarm command](#testing-the-alarm-commands).
5. Keep the computer from sleeping, since nothing can sound while it does.
6. If the alarm sounds, the screen says why. Press **Enter**, or send SIGUSR1, to silence it for five
   minutes.
7. In the morning, press **Ctrl-C**, or send SIGTERM, to end the watch.

The program exits with 0 when you end it, with 1 if the track can't be saved, and with 2 for a wrong
option. It won't start if the track can't be written.

## Limits

Read these before you trust the watch with a night. Each can make an alarm late, keep it from coming,
or wake you for nothing.

- **A command that fails slowly leaves gaps in the alarm.** Nothing stands in for a command until it
  has failed or run for a whole minute. Two network horns that each took 50 s to give up left over
  two minutes without a sound.
- **Each receiver's feed must carry one source of position, and its own.** If a feed has two, as a
  multiplexer's may, the first in each second hides the other, so a frozen one can hide a live one.
  If two ports carry the same receiver, the watch can't tell, and counts each of its fixes twice.
- **A silence holds however far she goes.** Once you've silenced "outside the circle", going further
  out doesn't bring that alarm back before `--snooze` is over. Coming back in and leaving again does,
  and a different danger still sounds.
- **A restart forgets the orders.** The watch starts from its command line, so put the present anchor
  and chain there before you start it again.
- **With no known wind, or under 8 knots, a drag is left to the circle.** The report warns you of an
  unknown wind, but not of a light one, as on a strong tide or with a fouled anemometer.
- **A rising wind, or falling back at the start, can be called a drag.** If the anchor lies even 3 m
  downwind of its mark, a chain that stretches in a rising wind can sound the alarm, and `--margin`
  gives no room for that. Starting the watch gives her no time to fall back, as an order does, so let
  her settle first.
- **A receiver that keeps jumping keeps its say on a drag.** It counts as lost, but if it flips
  between two places, its fixes are still credible. It still shows in the report, and can hold back
  the other's drag alarm until she leaves the circle.
- **Only the first fix of each second is judged.** A receiver that sends several a second, and flips
  between two places within each second, is only ever seen at one of them and passes for live.

## Options

Lengths are in metres, to one decimal place.

| Option | Default | What it sets |
|-|-|-|
| `--bow-height` | 1 | The height of the bow roller above the water |
| `--antenna` | 10 | The distance from the bow back to the further antenna |
| `--margin` | 15 | Extra room, for errors in the fixes and in `--anchor` |
| `--creep` | 10 | How much steady movement downwind is a drag |
| `--fixes` | 5 | How many credible fixes in a row outside the circle raise the alarm (2 or more) |
| `--lost-after` | 30s | How soon losing both receivers raises the alarm (5s or more) |
| `--frozen-after` | 10m | How long a receiver gives exactly one position before it's frozen (1m or more) |
| `--louder-after` | 30s | How long before the next alarm command takes over |
| `--snooze` | 5m | How long a silence lasts |
| `--test-for` | 5s | How long each alarm command's turn lasts in a test (1s to 30s) |

### Feeds
Each feed is NMEA 0183 over TCP. Positions come from GGA, RMC or GLL, and the depth from DPT or DBT.
The wind comes from MWD, or from MWV if HDT or HDG is on the same feed. An HDG with no variation is
used only if there has been no true heading in the last 5 s.

Feeds may share an address, as on a multiplexer, except for the two receivers. A feed that's silent
for 15 s is reconnected. Losing one receiver, the wind or the depth is reported, but wakes nobody.

### Alarm commands
Give `--alarm` once for each command, from the quietest to the loudest. Each is a shell line, and
finds the reason for the alarm in `$ANCHOR_ALARM`. The one that's due is run over and over, and the
terminal's bell rings too. Don't end a command with `&`, or silencing can't stop it. Commands have no
terminal, so they can't use /dev/tty.

If a command fails, the others stand in for it. If it runs for a minute, that's reported, and they
stand in alongside it until you silence the alarm or a louder one is due. It's still restarted each
minute, since it may be a long horn.

To stop a command, the watch sends SIGTERM to everything that it's running, and kills what's left half
a second later. That happens even if the watch itself is killed. `timeout` passes the signal on, so a
horn that's run by it may get several.

### The track
The track is a CSV file with a row for each fix, including those that were doubted. Each row goes by
the anchor and the circle of its time.

## How the watch decides

### Which fixes it believes
A *fix* is one position from a receiver. It's *credible* if it's within 15 m, plus 5 m for each second
between them, of either of that receiver's last two. Otherwise it's *doubted*, so a first fix is
doubted, and a new place is believed once it's confirmed. A fix is *stale*, and is ignored, if it's for
a second that the receiver has just given, or repeats one from the last 12 hours.

### Outside the circle
The circle's radius is √(chain² − (depth + bow height)²) + antenna + margin. The alarm sounds when
`--fixes` credible fixes in a row are outside it, from one receiver or from the two together. So one
receiver is always enough for the circle, and one that stays wrong wakes you.

If the depth is unknown, the circle is the widest that the chain allows. So it is if the depth plus
the bow height is the chain's length or more, since the sounder may have lost the bottom. The report
then adds "too deep for the chain". An anchor that's really off the bottom gets that circle too.

### Dragging
The watch looks for steady movement downwind over the last 5, 10, 20 and 40 minutes. A drag that one
receiver shows sounds the alarm only if the other agrees, by having moved at least `--creep` further
from the anchor over the same time. If the other was dead or gave one position for the last fifth of
that time, one is enough, whatever `--frozen-after` is. So a lone receiver that wanders, or two that
wander together, can still look like a drag. The remedy is a larger `--creep`.

### Lost receivers
The alarm sounds if neither receiver has been heard from for `--lost-after`. Until there has been a
fix, that time runs from the start. A receiver that's connected counts as lost too if it has no fix,
sends only stale ones, is frozen or keeps jumping.

A receiver is *frozen* when its credible fixes have all given exactly the same position for
`--frozen-after`. It counts as lost until a credible fix gives another, and the report says
`gps1 frozen`. Its fixes still count for the circle and go on the track. A receiver that holds its
position whenever the boat is slow looks frozen, and needs a longer `--frozen-after`.

A *jump* is a fix that's over 15 m, plus 5 m for each second between them, from that receiver's fix
just before, leaving out the stale ones. From its third jump in a row, a receiver counts as lost until
it gives a fix that's no jump. Its credible fixes still count for the circle and for a drag. One that
pauses at each place still passes for live.

## Testing the alarm commands

Type `test` while the watch runs, whether or not the anchor is marked. It needs no `yes`, and it drops
any order that's waiting. Each command is run once, from the quietest to the loudest, with
`$ANCHOR_ALARM` set to `test`. Nothing stands in for a command, and the bell doesn't ring.

    22:00:20Z testing alarm command 1 of 3
    22:00:25Z testing alarm command 2 of 3
    22:00:25Z alarm command 2 failed: it exited with code 3
    22:00:30Z testing alarm command 3 of 3
    22:00:35Z test over: 1 of 3 failed

Each turn lasts for `--test-for`. A command that's still running is then stopped, and hasn't failed,
so only your ears can tell a long horn from one that hangs. Once you've heard enough, any line or
SIGUSR1 stops the test and does nothing else. The watch then says `test stopped`, with no count.

The watch goes on meanwhile, and a test leaves no mark on the track. A real alarm stops the test and
sounds as usual, from the quietest command, and so does one whose silence ends. While an alarm is
sounding, `test` only silences it, like any other line, even one that was meant to stop the test.

## Changing the anchor or the chain

Type these orders while the watch runs. Case and extra spaces don't matter.

| Order | What it does |
|-|-|
| `chain METRES` | It sets the chain, with the limits of `--chain`. |
| `anchor LAT,LON` | It sets the anchor, in degrees or in the plotter's form. |
| `anchor METRES at DEGREES` | It puts the anchor that far from the boat (0 to 11,000), on that true bearing (0 to 360). |
| `drop` | It puts the anchor at the bow, `--antenna` ahead of the boat. With no heading it puts it at the boat, and says so. |
| `anchor later` | It leaves the anchor unmarked while you move. |

At first, an order only says what it would give.

    anchor 50.155200,-5.062500, chain 55.0 m, circle 79.6 m, boat 49.0 m. Type yes to confirm

It takes effect if the next line is `yes`, within a minute. Any other line, or any alarm, drops it.
A line that's not understood, a stray `yes` and an order that would change nothing are refused. While
an alarm is sounding, any line silences it and does nothing else.

For an order, the boat is midway between the receivers' latest credible fixes when you type it,
leaving out any that's over 5 s old or from a frozen receiver. If none is left, or the two are more
than `--antenna` plus `--margin` apart, an order that needs her position is refused, and the others
show `boat unknown`.

After a change the new circle applies at once, the counts of fixes outside start again, and any
silence of "outside" or "dragging" ends. The watch reports ten seconds later. So that she can fall back
on her chain, a drag is judged only by fixes from five minutes or more after the change. It takes over
four minutes of those to show one, so **for at least nine minutes only the circle will catch a drag.**

While the anchor is unmarked there's no circle and no drag, but lost receivers still sound the alarm.
The report begins "anchor unmarked", and the track calls a credible fix `unmarked`, with no distance or
radius. After 15 minutes the alarm sounds, and it comes back after each silence until you mark the
anchor. A silence holds for all of `--snooze`, even if that's over 15 minutes.

## What's proved

In short, the watch's decisions are proved, and its dealings with the outside world are only tested.
It's proved that:

- The set number of credible fixes in a row outside the circle raises the alarm, and one fix can't.
- Losing both receivers raises the alarm once the set time is nearly up, and not before.
- A plain, steady drag raises the alarm if both receivers show it, or if one does and the other has
  failed. One receiver's wandering is no drag while the other shows her holding.
- Only a typed line or SIGUSR1 silences an alarm, and that never moves the circle.
- The anchor and the chain change only when you confirm an order.

Reading the instruments, checking the time often enough, starting and stopping your commands and
saving the track are [only tested](#whats-only-tested). So is finding a drag amid gusts and noise, and
the watch hasn't met a real boat's data.

The rest of this part gives the exact terms. The proofs hold for any readings in any order. They start
from fixes and typed lines that have already been read, and end at the command that's asked for.

### The circle
- The alarm is raised, even during a silence, when the count of credible fixes in a row outside the
  circle reaches `--fixes`, for one receiver or the two together. It never comes from fewer, so it
  takes at least two. A change of the anchor or the chain starts the count again.
- A fix is ignored if its time is that of one of its receiver's last 60, or if that receiver sent the
  same fix under 12 hours ago, even if it was ignored then. No fix makes one with another time stale.
  Which other places count as the same, for a second that had several fixes or to other decimal
  places, is only tested.
- A fix that isn't ignored is credible exactly if it's within 15 m, plus 5 m a second, of one of that
  receiver's last two. So a boat that's adrift at up to 5 m a second is believed, and a fix that's
  100 m from both, within 15 s, isn't. A wild fix is credible too if it's within that limit, which is
  wide after a gap in the feed.
- The depth is the median of the last 15 soundings in the last minute, or unknown with fewer than
  three. One wild sounding never takes it outside the range of the others.
- There's a circle exactly when the anchor is marked, and its radius depends only on the chain, the
  settings and the depth. It has room for any swing that the chain allows at that depth.
  A depth that's too deep for the chain leaves as much room as any other would.

### Orders
- The anchor and the chain change exactly when you type `yes` within a minute of an order that wasn't
  refused, with no other line or alarm since. They become what was worked out for that order's
  answer. No other setting ever changes.
- `chain` gives that length and leaves the anchor alone, and the other orders leave the chain alone.
  Only `anchor later` unmarks the anchor. Working out any other place for it is only tested.
- No line changes which fixes are credible or stale, who is frozen, or when a receiver was last
  heard. A change leaves the depth, the wind and a silence of lost receivers as they were, and ends
  any silence of "outside" or "dragging".
- Whenever the watch checks the time, it raises the alarm if the anchor has been unmarked for a second
  less than 15 minutes, unless you've just silenced that. It never does sooner. Only marking the anchor
  stops that time, and it ends the silence too.

### Lost receivers
- Whenever the watch checks the time, it raises the alarm if neither receiver has been heard from
  for a second less than the set time, unless you've just silenced that same outage. It never does
  sooner. Any credible fix counts as hearing from a receiver, unless it's frozen or jumping.
- From its third jump in a row, nothing from a receiver puts off the alarm or cuts its silence short,
  until it gives a fix that's no jump.
- A receiver is frozen exactly when its latest credible fixes have all given one position, over
  `--frozen-after` or more. While it's frozen, it can't put off the alarm or cut its silence short.
  But one credible fix anywhere else, even a wild one, starts `--frozen-after` again.
- A wild fix between two good ones counts as hearing from a receiver that isn't frozen, whatever its
  place and time. So does the good fix after it, which is believed unless the two give the same time.
  That leaves out a receiver's first two fixes, a wild fix that follows a repeated sentence (see
  NOTES.md) or another jump, and a stale one that the next fix repeats.
- Once a receiver has had a fix ignored, 0.9 s or more after its last new one, no more ignored ones put
  off the alarm, except for at most one that's an impossible jump from the fix that had that time.

### A drag
A drag is looked for whenever the watch checks the time and ten seconds have passed, over the
last 5, 10, 20 and 40 minutes, each cut into fifths. It goes by the credible fixes, which are kept
for 40 minutes, at most one in 2 s. A change forgets them, and none is kept from the next five
minutes, or while the anchor is unmarked.
- The drag alarm isn't raised in the nine minutes after a change, or while the anchor is unmarked.
- A plain, steady drag raises the alarm, unless you've just silenced a drag, if the other receiver
  shows her going out by `--creep` too, or has too few fixes, or was dead or gave one position for
  the last fifth. "Plain" means all of these, for one of those times:
  - Fixes come evenly, with three or more in each fifth, and each with a wind of 8 knots or more.
  - She starts three quarters of the way out, and goes on out at a pace that covers `--creep` in 70%
    of the time.
  - From anywhere in the box around her first fifth's fixes, to anywhere in her last's, is within
    45° of downwind, in each of the last fifth's winds. It's also half of `--creep` further along
    the line from the anchor, and not just round it.
  - The wind doesn't rise by over a quarter, or else she ends beyond the chain's reach.
- Any other drag that the watch finds in one receiver's fixes also raises the alarm, if the other
  was dead or gave one position for the last fifth.
- There's no drag if one receiver or the other shows her holding, over each time that either has
  enough fixes for. A receiver shows that if it has three fixes in every fifth, moved in the last,
  and its median distance grew by less than `--creep`, with and without the fixes in an unknown wind.
- One wild fix from each receiver isn't a drag, if none of its other kept fixes is `--creep` further
  out than an earlier one. That covers a swing at a steady distance from the mark too. A swing
  round an anchor that fell somewhere else is only tested.
- Nor is moving about when each of those times began less than three quarters of the way out, or
  ended in under 8 knots.

### The alarm
- Silencing changes nothing in the watch but the alarm, and silences only the dangers that were
  sounding, for no more than `--snooze`. Any line or SIGUSR1 silences an alarm that's sounding, and
  leaves the anchor, the chain and the circle alone. Nothing else stops one while the watch runs.
- The command that's due is the quietest at first, and the next after each `--louder-after`, up to
  the loudest. The order in which they stand in for each other leaves none out.

### A test of the alarm commands
- It begins exactly when you type `test` with no alarm sounding and no test running. Any line or
  SIGUSR1 then ends it, unless there's an alarm to silence, and leaves no order waiting.
- Starting, stopping or finishing one changes nothing in the watch, so the anchor, the chain and any
  silence stay as they were. While the alarm is sounding, its command is asked for, and never a test.
  That the alarm also ends the test for good is only tested.
- The commands are asked for in order, with `test` as the reason. There's a count of failures only
  once each has had its turn, and never for a test that you stopped. It's 0 exactly if each exited
  with 0 or ran until its time was up, whether or not it made a sound. Any other number, and the words
  that show it, are only tested.

### The program
- The loop that keeps the watch never touches the network, the disk, the screen or another program.
  After each wait for an event it checks the time, and then sets the siren.
- When the loop handles a fix from a receiver's feed, that goes to the watch once, as that
  receiver's. No other feed's fix does.
- No index, sum or conversion in the program's own code can fail, short of counting 2^56 fixes.
  `stet release` proves that, and `stet prove` doesn't.

## What's checked as it runs

The program checks seven assumptions as it runs, such as that the clock never goes back. The watch
would end if one were false.

## What's only tested

Tests check each of these, but nothing proves them.

- Your options reach the watch. The loop handles every event and passes on the right time and alarm,
  and only Enter and SIGUSR1 count as silencing.
- Orders are read rightly, the boat is found between the receivers, and the anchor is placed from her.
  The watch can tell that an anchor is where it already was, and an answer's words show what a `yes`
  would give.
- The watch checks the time often enough. Your commands then start, stand in for each other when they
  fail or hang, and stop. That's tested in simulated time, and with real sockets, shells and terminals.
- All of a command gets its half second, and none of it plays on, even under `timeout`.
- A test that has begun goes on to its turns, they last for `--test-for`, and nothing plays over them.
  Its command stops for a line or a real alarm, in time for that alarm.
- Any mix of silence, stale fixes, jumps to new places and one position ends in the alarm. A replay
  hides no drag, and a wild fix wakes nobody when each fix comes in several sentences.
- The watch reads sentences, turns degrees into metres, chooses a heading, and works out which way the
  wind blows and whether it's still known.
- The reports and the track say the right things.
- A drag is found amid gusts and noise, where it isn't plain, and other swings aren't taken for one.
  That includes swings 30 m or more from an anchor that's up to 15 m from `--anchor`, and two
  eight-hour nights with receivers that each wander by 2.5 m. The nights are made up.
- The watch reconnects, saves the track, and carries on through a flooding feed, a full or hung disk
  and a stuck terminal.
- Neither Ctrl-Z nor running in the background suspends the watch, and Enter goes on working.

## Working on the program

NOTES.md has the rules that must always hold, and the finer ones that aren't given here. The watch's
rules begin in src/watch.stet, and the loop that runs them is in src/night.stet. The tests in
src/scenes/ play the whole program aboard a simulated boat, and those in test/ run the built one.

To check a change, run `stet prove --thorough` and then `stet test --thorough --scripts`. slow/horn.py
tries a real command that hangs, and is run by hand.

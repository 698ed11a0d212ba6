# Overnight Anchor Watch

An anchor alarm for a yacht. It follows two position receivers, the wind and the depth, saves the
night's track, and runs louder and louder commands of yours if

- the boat is **outside** the circle that her chain allows at this state of the tide,
- she's **dragging** steadily downwind, even inside the circle, or
- both receivers are **lost**.

## Running it

Build it with `stet release -o out/anchor-watch`. Then, once the anchor has set:

    out/anchor-watch --anchor 50.1552,-5.0625 --chain 40 \
      --gps1 127.0.0.1:10110 --gps2 127.0.0.1:10111 \
      --depth 127.0.0.1:10112 --wind 127.0.0.1:10113 \
      --alarm 'aplay chime.wav' --alarm 'aplay bell.wav' --alarm 'aplay horn.wav' \
      --track night.csv

It reports after ten seconds and then every minute, with times in UTC. Check the first report before
you turn in.

    22:00:10Z circle 64.4 m, gps1 45.0 m, gps2 44.2 m, depth 6.0 m, wind 20.0 kn from 180°

**Enter** or SIGUSR1 silences an alarm. **Ctrl-C** or SIGTERM ends the watch. To try your alarm
commands, start it with the receivers switched off. Keep the computer from sleeping, since nothing
can sound while it does.

| Option | Default | What it sets |
|-|-|-|
| `--bow-height` | 1 | The height of the bow roller above the water |
| `--antenna` | 10 | The distance from the bow back to the further antenna |
| `--margin` | 15 | Extra room, for errors in the fixes and in `--anchor` |
| `--creep` | 10 | How much steady movement downwind is a drag |
| `--fixes` | 5 | How many credible fixes in a row outside the circle raise the alarm (2 or more) |
| `--lost-after` | 30s | How soon losing both receivers raises the alarm (5s or more) |
| `--louder-after` | 30s | How long before the next alarm command takes over |
| `--snooze` | 5m | How long a silence lasts |

Lengths are in metres, to one decimal place. The circle's radius is
√(chain² − (depth + bow height)²) + antenna + margin.

**A drag** that one receiver shows sounds the alarm only if the other agrees, by having moved at
least `--creep` further from the anchor over the same time. If the other is dead or frozen, one is
enough. So a lone receiver that wanders, or two that wander together, can still look like a drag. The
remedy is a larger `--creep`. One receiver is always enough for the circle.

**Feeds** are NMEA 0183 over TCP. Positions come from GGA, RMC or GLL, depth from DPT or DBT, and
wind from MWD, or from MWV if HDT or HDG is on the same feed. Feeds may share an address, as on a
multiplexer, except for the two receivers.

**Alarm commands** are shell lines, from the quietest to the loudest, and find the reason in
`$ANCHOR_ALARM`. Each is repeated while it's the one that's due. Don't end one with `&`, or
silencing can't stop it.

**The track** is CSV, with a row for each fix, including those that were doubted.

It exits with 0 when you end it, 1 if the track can't be saved, and 2 for a wrong option.

## What's proved

These are proved of the watch's rules, for any readings in any order:

- The credible fix that makes the set number in a row outside the circle raises the alarm, even
  during a silence. That alarm never comes from fewer, so it takes at least two.
- Whenever the watch checks the time, it raises the alarm if neither receiver has been heard from
  for a second less than the set time, unless you've just silenced that same outage.
- The drag alarm isn't raised while either receiver plainly shows you holding: it has moved in the
  last minute, has enough fixes in every fifth of the last 5, 10, 20 and 40 minutes, and none of the
  fixes that were kept is `--creep` further out than an earlier one.
- Whenever the watch looks for a drag and one receiver shows one, it raises the alarm if the other
  was dead or frozen for the last fifth of that time, unless you've just silenced a drag.
- Silencing changes nothing but the alarm, and silences only the dangers that were sounding. Nothing
  else stops an alarm, and the command that's due only gets louder until then.
- The anchor and the chain stay as you entered them, and the radius depends only on your settings
  and the depth. It has room for any swing that the chain allows at that depth.
- No index, sum or conversion in the program's own code can fail, short of counting 2^56 fixes. Five
  assumptions, such as that the clock never goes back, are checked as it runs.

## What's only tested

- That the watch checks the time often enough, and that your commands then start, stand in for each
  other and stop. That's tested in simulated time, and with real sockets, shells and terminals.
- Reading sentences, turning degrees into metres, choosing the depth, and the limit on a jump.
- That one wild fix isn't taken for a drag or a lost receiver.
- Telling a drag from a swing. That's tested on made-up nights, and hasn't met a real boat's data.
- Keeping each receiver's recent fixes, cutting them into fifths and noticing that it's frozen, and
  whether the other receiver agrees to a drag in cases less plain than those above.
- Reconnecting, saving the track, and carrying on through a flooding feed, a full or hung disk and a
  stuck terminal.

# Notes

## Rules that always hold
1. If neither receiver gives a live position, whether dead, stale or frozen, the alarm goes within
   the time that we set. One that only replays old fixes, or jumps at every fix, never keeps it from
   sounding.
2. One wild fix never wakes us, even if its time is wild too.
3. The set number of credible fixes in a row outside the circle always wakes us, whatever the other
   receiver says. The count starts again when we change the anchor or the chain.
4. Silencing an alarm never moves the circle, whatever is on the line.
5. An alarm goes on, and never gets quieter, until one of us silences it. That never hides a
   different danger.
6. Swinging around the anchor doesn't wake us, but dragging slowly downwind does. Falling back on new
   chain doesn't, so a drag is judged only by fixes from five minutes or more after a change.
7. A dead feed, a full disk or a stuck screen never stops the watch.
8. One receiver's wandering never sounds the drag alarm while the other shows us holding.
9. A receiver that's dead, or stuck at one position, never hides a drag that the other shows.
10. A command that hangs never keeps the others from being heard.
11. The anchor and the chain change only by an order that we've confirmed, and to just what it showed.
12. We're never left with the anchor unmarked for over 15 minutes without an alarm. A silence of that
    alarm holds for all of `--snooze`, even if that's longer, unless we mark the anchor.
13. No order puts off the alarm for lost feeds, or makes a wild or stale fix credible.
14. A test never changes the anchor or the chain, and never starts, ends or lengthens a silence.
15. We're told `0 of 3 failed` only if all three were started and none failed.
16. A command that we stop has its half second to switch off, and nothing of it is playing a second
    later.

## Other rules
These are the ones that neither SPEC.md nor README.md gives.

### Fixes
- A sentence with a bad checksum is no fix, and nor is an estimated or simulated position.
- A doubted fix neither adds to a count of fixes outside nor resets it.
- An old fix counts as sent again if its time is the same and its place is too, to 0.1 m. If several
  fixes came for that second, anywhere in the box around them is the same place. A fix that's written
  to other decimal places than the first of them may be out by the coarser one's last digit.
- Ignored fixes end no silence and don't go on the track, but some count as hearing from a receiver.
  Those are the ones within 0.9 s of a fix that was heard, and the first one after that. If that one
  only repeated the latest fix, one more counts, but only if it's an impossible jump from the fix
  that had its time. So a nearer wild fix with a wrong time can let a short `--lost-after` run out,
  and a far one puts off a stuck feed's alarm once.
- A receiver isn't heard from until one of its fixes is credible, so a wild fix among its first two
  isn't forgiven. If `--lost-after` runs out before its third, with nothing from the other receiver,
  the alarm sounds. There rule 1 comes before rule 2.
- `--frozen-after` runs from the first credible fix at a position to the latest, through any doubted
  fixes and gaps.

### Feeds
- The two receivers count as one if they have the same port and address, under any name that can be
  looked up within 2 s of the start. `0.0.0.0` counts as `127.0.0.1`, and `[::]` as `[::1]`.
- A feed that's down is tried every second. A try that gets no answer is given up after 5 s.
- The wind is unknown 30 s after its last report. An angle to the bow needs a heading from the last
  5 s.
- The depth is the one under the boat, so on a steep slope the margin has to cover the difference
  from the depth at the anchor.

### Drags
- A drag is `--creep` metres of ground lost, within 45° of downwind, over one of the times that are
  judged, with a tenth of that lost from each fifth of the time to the next. Every fifth needs a wind
  of 8 knots or more. The boat has to start at least three quarters of the way out. If the wind rose
  by over a quarter, she also has to end beyond the chain's reach. So a drag that's slower than about
  0.3 m a minute is left to the circle.
- She also has to go at least half of `--creep` further along the bearing that she started on, so
  that a swing doesn't count when `--anchor` is a few metres out. A drag that begins in a wide swing
  is found once she has settled, or by the circle.
- The other receiver agrees to a drag by its median distance from the anchor, in the first fifth and
  the last. It needn't meet the other conditions, and its fixes count even when the wind isn't known.
  It has no say if any fifth has fewer than three of its credible fixes, taken at least 2 s apart.
  One that dies or sticks at one position keeps its say for up to a fifth, or 8 minutes at most.

### Alarms
- If a danger is still there when its silence ends, the alarm starts again from the quietest command.
  A new outage sounds at once.
- For a command that fails, the louder ones are tried, and then the quieter ones. A stand-in that
  runs for a minute is stopped, and is passed over for as long as one after it works.
- A second danger starts the running commands again, with the new reason and a new minute. Those
  that were standing in for one that hung go on.
- The next command waits until all of the last has stopped. In a test, it still gets all of
  `--test-for`.

### Orders and reports
- An order's anchor is rounded to the six places that it shows. It changes nothing if the anchor
  already shows as that. One that would be beyond a pole is refused.
- The circle that an order shows is for the depth at the time, and goes on following the tide.
- A line counts once its Enter comes. One that's only spaces is empty. One of over 4,096 bytes, not
  counting extra spaces, isn't understood.
- SIGUSR1 isn't a line, so it leaves an order waiting if there's no alarm.
- A report goes only by the credible fixes since the last report or change. A receiver that has given
  none is reported as "no fix", even if it's frozen.

### The track and the terminal
- The track is added to, and saved every 5 s. If that fails, rows wait in memory until the disk is
  back.
- Ctrl-Z and a lost terminal don't stop the watch. If a script started it, Ctrl-Z stops the script
  and leaves the watch in the background. Enter only reaches it in the foreground, so type `fg` first.
- Messages that nobody reads may be dropped.

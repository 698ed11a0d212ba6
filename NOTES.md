# Notes

## Open questions
- **With two receivers, what does "consecutive" mean?** Both readings raise the alarm: the set
  number in a row from one receiver, whatever the other says, or in a row from the two together. So
  a stuck receiver can't hide a drag, but one that stays wrong will wake the crew.
- **What are the feeds?** The spec doesn't say. They're taken to be NMEA 0183 over TCP.
- **Which depth sets the circle?** The one under the boat, which is all that a sounder knows. On a
  steep slope that isn't the depth at the anchor, and the margin has to cover the difference.

## Rules that always hold
1. If we lose both position feeds, the alarm goes within the time that we set.
2. One wild fix never wakes us.
3. The set number of credible fixes in a row outside the circle always wakes us.
4. Silencing an alarm never moves the circle.
5. An alarm goes on, and never gets quieter, until one of us silences it. That never hides a
   different danger.
6. Swinging around the anchor doesn't wake us, but dragging slowly downwind does.
7. A dead feed, a full disk or a stuck screen never stops the watch.

## Other rules
- A fix is credible if it's within 15 m, plus 5 m for each second between them, of either of that
  receiver's last two fixes. So a first fix is doubted, and a jump is believed once it's confirmed.
  A doubted fix neither adds to a count of fixes outside nor resets it.
- A receiver gives at most one fix for each second of its own clock. Sentences with a bad checksum,
  and estimated or simulated positions, are ignored.
- A receiver that's connected counts as lost if it has no fix, repeats one time or only jumps about.
  The time runs from the start if there has never been a fix.
- Losing one receiver, the wind or the depth is reported, but wakes nobody.
- A feed that's silent for 5 s is reconnected, and one that's down is tried every second.
- The depth is the median of the last 15 soundings in the last minute. With fewer than three, the
  circle is the widest that the chain allows. If the chain can't reach the bottom, it's just the
  antenna and the margin.
- A drag is `--creep` metres of ground lost, within 45° of downwind, over the last 5, 10, 20 or 40
  minutes, with a tenth of that lost from each fifth of the time to the next. The wind has to be 8
  knots or more, and the boat has to start at least three quarters of the way out. If the wind rose
  by over a quarter, she also has to end beyond the chain's reach. So a drag that's slower than about
  0.3 m a minute, or comes when the wind isn't known, is left to the circle.
- An alarm goes on even if its danger passes. If the danger is still there when a silence ends, it
  starts again from the quietest command. Leaving the circle again, or a new outage, sounds at once.
- If an alarm command fails, the louder ones are tried, and then the quieter ones. One that runs for
  a minute is started again. The terminal's bell rings too.
- The track is added to, and saved every 5 s. The watch won't start if it can't be written. If it
  fails later, rows wait in memory until the disk is back.
- Ctrl-Z and a lost terminal don't stop the watch. Messages that nobody reads may be dropped.

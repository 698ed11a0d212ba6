# Notes

## Open questions
The first two are new. The owner lets the rest stand, with the cases that are left in REVIEWS.md.
- **Should a receiver that keeps jumping lose its say on a drag?** The rule on jumps only says that it
  isn't heard from, and leaves its fixes credible. So one that flips between two places still shows
  in the report, and can hold back the other's drag alarm until she leaves the circle.
- **Should a receiver that flips within each second count as jumping?** Ignored fixes are no jumps,
  and all but the first of each second are ignored. So at two or ten fixes a second, one that gives
  two places by turns is only ever seen at one of them, and passes for live.
- **What if a real alarm comes during a test?** Nothing should play over a test, but rules 1, 3, 6
  and 12 can't wait for one, and a test mustn't lengthen a silence. So the alarm stops the test, with
  `test stopped`, and sounds as it always does, from the quietest command. The next line then
  silences that alarm, even if it was meant for the test, and the watch says so.
- **What does `test` do while an alarm is sounding?** Any line silences an alarm and does nothing
  else, but a test never starts a silence. It's taken as any other line, so that whatever is typed in
  the dark still works. It silences the alarm, and no test runs until it's typed again.
- **Is a fix that's sent again, 0.9 s or more later, a stale one?** A slow receiver that does so looks
  just like a feed that has stuck, so rules 1 and 2 pull apart. It's taken as the one stale fix that's
  forgiven. A fix with an old time is still forgiven after it, once, but only if it's an impossible
  jump from the fix that had that time. So there, a nearer wild fix with a wrong time can still let a
  short `--lost-after` run out, and a far one puts off a stuck feed's alarm once, as any wild fix does.
- **How long must a receiver be frozen to lose its say on a drag?** "The same position throughout"
  could mean the whole time that's judged. But then one that froze five minutes into a drag would
  hide it until the boat left the circle, against rule 9. So the last fifth of that time is enough.
  The price is that a working receiver which holds exactly one position for that long, 1 to 8
  minutes, can't stop the other's wandering from waking the crew.
- **Should a wild fix be forgiven before a receiver has ever been believed?** Here rules 1 and 2 pull
  apart. If one of its first two fixes is wild, it isn't believed until its third. If `--lost-after`
  runs out in that gap, with nothing from the other receiver, the alarm sounds. Forgiving it would
  put off the alarm for a receiver that only jumps about, so the alarm stands, as the safer of the
  two. There has then been no position to trust for the whole of the set time.
- **Should a drag count while she's swinging through a wide angle?** If `--anchor` is a few metres
  out, her distance from it grows in a swing just as in a drag, so the two halves of rule 6 pull apart.
  A swing doesn't count, and such a drag is found once she has settled, or by the circle. In made-up
  nights with a veer of 90°, that's 2 to 9 m later on average than if a swing could count.

## Rules that always hold
1. If neither receiver gives a live position, whether dead, stale or frozen, the alarm goes within
   the time that we set. One that only replays old fixes, or jumps at every fix, never keeps it from
   sounding.
2. One wild fix never wakes us, even if its time is wild too.
3. The set number of credible fixes in a row outside the circle always wakes us, whatever the other
   receiver says. The count starts again when we change the anchor or the chain.
4. Silencing an alarm never moves the circle, whatever is on the line.
5. An alarm goes on, and never gets quieter, until one of us silences it. That never hides a
   different danger.
6. Swinging around the anchor doesn't wake us, but dragging slowly downwind does. Falling back on new
   chain doesn't, so a drag is judged only by fixes from five minutes or more after a change.
7. A dead feed, a full disk or a stuck screen never stops the watch.
8. One receiver's wandering never sounds the drag alarm while the other shows us holding.
9. A dead or frozen receiver never hides a drag that the other shows.
10. A command that hangs never keeps the others from being heard.
11. The anchor and the chain change only by an order that we've confirmed, and to just what it showed.
12. We're never left with the anchor unmarked for over 15 minutes without an alarm. A silence of that
    alarm holds for all of `--snooze`, even if that's longer, unless we mark the anchor.
13. No order puts off the alarm for lost feeds, or makes a wild or stale fix credible.
14. A test never changes the anchor or the chain, and never starts, ends or lengthens a silence.
15. We're told `0 of 3 failed` only if all three were started and none failed.
16. A command that we stop has its half second to switch off, and nothing of it is playing a second
    later.

## Other rules
- Fixes are in a row if they're from one receiver, or from the two together. So a receiver that stays
  wrong, outside the circle, wakes the crew.
- A fix is credible if it's within 15 m, plus 5 m for each second between them, of either of that
  receiver's last two fixes. So a first fix is doubted, and a jump is believed once it's confirmed.
  A doubted fix neither adds to a count of fixes outside nor resets it.
- A fix is ignored if it's for the same second, by its receiver's clock, as one of that receiver's
  last 60, or repeats both the time and the place, to 0.1 m, of one from the last 12 hours. So are
  sentences with a bad checksum, and estimated or simulated positions.
- Ignored fixes are remembered too, so a replay stays stale for as long as it goes on. If several
  fixes came for one second, anywhere in the box around them counts as the same place. A fix that's
  written to other decimal places than the first of them may be out by the coarser one's last digit.
- A receiver that's connected counts as lost if it has no fix, repeats old times or keeps jumping.
  The time runs from the start if there has never been a fix.
- The first ignored fix after one that was heard counts as hearing from its receiver too, as do any
  within 0.9 s of the one that was heard. They end no silence, and don't go on the track.
- `--frozen-after` runs from the first credible fix at a position to the latest, through any doubted
  fixes and gaps. A frozen receiver with no credible fix since the last report is reported as "no fix".
- The two receivers are refused if they have the same port and address, under any name that can be
  looked up within 2 s of the start. `0.0.0.0` counts as `127.0.0.1`, and `[::]` as `[::1]`.
- Losing one receiver, the wind or the depth is reported, but wakes nobody.
- The wind is unknown 30 s after its last report. An angle to the bow needs a heading from the last
  5 s.
- A feed that's silent for 15 s is reconnected, and one that's down is tried every second. A try that
  gets no answer is given up after 5 s.
- The depth is the one under the boat, so on a steep slope the margin has to cover the difference
  from the depth at the anchor. It's the median of the last 15 soundings in the last minute. With
  fewer than three, the circle is the widest that the chain allows.
- A drag is `--creep` metres of ground lost, within 45° of downwind, over the last 5, 10, 20 or 40
  minutes, with a tenth of that lost from each fifth of the time to the next. The wind has to be 8
  knots or more. The boat has to start at least three quarters of the way out, and go at least half
  of `--creep` further along the bearing that she started on. If the wind rose by over a quarter, she
  also has to end beyond the chain's reach. So a drag that's slower than about 0.3 m a minute, or
  comes when the wind isn't known, is left to the circle.
- The other receiver agrees to a drag if its own median distance from the anchor grew by `--creep`
  or more, from the first fifth of that same time to the last. It needn't meet the other conditions,
  and its fixes count even when the wind isn't known.
- The other receiver has no say if any fifth has fewer than three of its credible fixes, taken at
  least 2 s apart, or if its credible fixes in the last fifth all gave exactly the same position.
  So one that dies or freezes keeps its say for up to a fifth of the time, or 8 minutes at most.
- An alarm goes on even if its danger passes. If the danger is still there when a silence ends, it
  starts again from the quietest command. Leaving the circle again, or a new outage, sounds at once.
- If an alarm command fails, the louder ones are tried, and then the quieter ones. The terminal's
  bell rings too.
- A command that runs for a minute as it stands in is stopped, and is passed over for as long as one
  after it works.
- A second danger starts the running commands again, with the new reason and a new minute. Those
  that were standing in for one that hung go on.
- The next command waits until all of the last has stopped. In a test, it still gets all of
  `--test-for`.
- An order's anchor is rounded to the six places that it shows. It changes nothing if the anchor
  already shows as that. One that would be beyond a pole is refused.
- The circle that an order shows is for the depth at the time, and goes on following the tide.
- A line counts once its Enter comes. One that's only spaces is empty. One of over 4,096 bytes, not
  counting extra spaces, isn't understood.
- SIGUSR1 isn't a line, so it leaves an order waiting if there's no alarm.
- The report after a change goes only by fixes since the change, as the first does by those since the
  start.
- The alarm for an unmarked anchor is raised a second early, so that its command has started in time.
  Changing the chain neither starts its 15 minutes again nor ends its silence. Marking the anchor
  ends both, so the next time that it's left unmarked gets its own alarm after 15 minutes.
- The track is added to, and saved every 5 s. The watch won't start if it can't be written. If it
  fails later, rows wait in memory until the disk is back.
- Ctrl-Z and a lost terminal don't stop the watch. If a script started it, Ctrl-Z stops the script
  and leaves the watch in the background. Enter only reaches it in the foreground, so type `fg` first.
- Messages that nobody reads may be dropped.

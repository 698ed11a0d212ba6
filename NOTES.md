# Notes

## Open questions
- **With two receivers, what does "consecutive" mean?** Both readings raise the alarm: the set
  number in a row from one receiver, whatever the other says, or in a row from the two together. So
  a stuck receiver can't hide a drag, but one that stays wrong will wake the crew.
- **What are the feeds?** The spec doesn't say. They're taken to be NMEA 0183 over TCP.
- **Which depth sets the circle?** The one under the boat, which is all that a sounder knows. On a
  steep slope that isn't the depth at the anchor, and the margin has to cover the difference.

## Rules that always hold
1. If we lose both position feeds, the alarm goes within the time that we set.
2. One wild fix never wakes us.
3. The set number of credible fixes in a row outside the circle always wakes us.
4. Silencing an alarm never moves the circle.
5. An alarm goes on, and never gets quieter, until one of us silences it. That never hides a
   different danger.
6. Swinging around the anchor doesn't wake us, but dragging slowly downwind does.
7. A dead feed, a full disk or a stuck screen never stops the watch.

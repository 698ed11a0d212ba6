// A fix, with the time that it reached the watch.
import ./geo { Point, centre }
import ./nmea { Fix }

pub data Sighting { fix: Fix, at: Duration }

// Where this fix is on a chart that's centred on an earlier one.
pub fn Sighting.step_from(self, start: Sighting) -> Point {
  claim if identical(@fix.position, start.fix.position) { result == centre }

  // The sums would give this too, but the prover can't follow their trigonometry.
  if @fix.position == start.fix.position { return centre }
  @fix.position.seen_from(start.fix.position)
}

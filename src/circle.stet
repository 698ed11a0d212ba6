// How far from the anchor the boat is allowed to be.
import ./geo { Metres }
import ./nmea { Depth }

// No chain is longer than the deepest sea is deep, and this keeps the arithmetic in range.
pub type Length = Metres where 0 <= it <= 11_000, "must be from 0 to 11,000 metres"

pub data Rig {
  chain: Length,       // from the bow roller to the anchor
  bow_height: Length,  // of the roller, above the water
  antenna: Length,     // from the bow back to the further of the receivers' antennas
  margin: Length,      // for errors in the fixes, and in where the anchor fell
}

// Either the sounder has lost the bottom, or the anchor has.
pub fn Rig.is_too_deep(self, depth: Depth) -> Bool { depth + @bow_height >= @chain }

// How far the antenna is from the anchor when the chain is bar-taut. If the depth is unknown or too
// deep, this is the furthest that any depth allows, so that a lost sounder can't wake the crew.
pub fn Rig.reach(self, depth: Depth?) -> Metres {
  claim @antenna <= result <= @antenna + @chain

  // By Pythagoras, the chain spans this far and no further, to the next tenth of a metre.
  spec span = result.units - @antenna.units
  spec sounded = @bow_height.units + if depth is some(water) { water.units } else { 0 }
  spec fall = if sounded < @chain.units { sounded } else { @bow_height.units }
  claim span * span + fall * fall >= @chain.units * @chain.units
  claim span == 0 or (span - 1) * (span - 1) + fall * fall < @chain.units * @chain.units

  var drop = @bow_height.units
  if depth is some(water) and not @is_too_deep(water) { drop += water.units }
  if drop >= @chain.units { return @antenna }  // The chain doesn't even reach the water.
  squared = @chain.units * @chain.units - drop * drop
  @antenna + Metres.units((squared - 1).isqrt() + 1)
}

pub fn Rig.radius(self, depth: Depth?) -> Metres {
  claim result == @reach(depth) + @margin

  @reach(depth) + @margin
}

// A boat that's still on its chain is inside the circle, wherever it swings. `across` is the
// distance from the anchor to the bow, in tenths of a metre.
pub proof fn a_swing_stays_inside(rig: Rig, depth: Depth, across: u32) {
  spec fall = depth.units + rig.bow_height.units

  require across * across + fall * fall <= rig.chain.units * rig.chain.units

  claim across + rig.antenna.units + rig.margin.units <= rig.radius(depth).units
  claim across + rig.antenna.units + rig.margin.units <= rig.radius(none).units
}

// A sounder that has lost the bottom never leaves the boat less room than the true depth would.
pub proof fn a_lost_bottom_takes_no_room(rig: Rig, sounded: Depth, actual: Depth) {
  require sounded.units + rig.bow_height.units >= rig.chain.units

  claim rig.reach(sounded) >= rig.reach(actual) and rig.radius(sounded) >= rig.radius(actual)
}

// Decides which fixes with an old time still count as hearing from a receiver. A wild fix may have
// one, and so may a good fix whose time a wild one took. Neither must leave a gap that wakes the
// crew, but a stale feed has to be lost.
import ./judge { Repeat }

// Sentences that come this soon after a fix go with it. The next fix may come a little early.
const burst = 900ms

// It's `full` from when the receiver is heard with a new time. A slow one may echo each fix until
// the next, so echoes leave room for a clash.
pub type Leeway = full(since: Duration) | for_a_clash | spent

// Returns whether the repeat counts.
pub fn Leeway.forgive(edit self, repeat: Repeat, now: Duration) -> Bool {
  claim result == (old self).forgives(repeat) and @follows(old self, repeat, now)

  if self is :spent { return false }
  if self is :full(since) and now - since < burst { return true }
  is_forgiven = self is :full(_) or repeat is :clash
  self = if repeat is :echo { :for_a_clash } else { :spent }
  is_forgiven
}

pub spec fn Leeway.forgives(self, repeat: Repeat) -> Bool {
  self is :full(_) or (self is :for_a_clash and repeat is :clash)
}

// No repeat brings leeway back, and any that comes after 0.9 s is the last stale one to count.
pub spec fn Leeway.follows(self, before: Leeway, repeat: Repeat, now: Duration) -> Bool {
  match before {
    :full(since) if now - since < 900ms => self == before
    :full(_) | :for_a_clash if repeat is :echo => self is :for_a_clash
    else => self is :spent
  }
}

// Remembers where a receiver has said it was at each time of day, so that a replay can be told.
import ./geo { Distance, Offset, centre }
import ./sighting { Sighting }

// This is well under a day, when the same time comes round and she may be in the same place.
const memory = 12h

// The box around a fix and the others that came for the same second, on a chart that's centred on
// the first. A list of them would grow all night if the receiver's clock stuck.
//
// `heard_at` is when the latest of them came, which is what the patch expires by.
data Patch {
  first: Sighting,
  heard_at: Duration,
  west: Offset = 0,
  east: Offset = 0,
  south: Offset = 0,
  north: Offset = 0,
}

fn Patch.new(first: Sighting) -> Patch { Patch { first, heard_at: first.at } }

fn Patch.has(self, seen: Sighting) -> Bool {
  step = seen.step_from(@first)
  slack = rounding_between(seen.fix.decimals, @first.fix.decimals)
  not @has_expired(seen.at)
    and @west - slack <= step.east <= @east + slack
    and @south - slack <= step.north <= @north + slack
}

// How far apart one place can seem, when it's written to these two numbers of decimal places.
fn rounding_between(one: Size, other: Size) -> Distance {
  if one == other { 0 } else { last_digit(min(one, other)) }
}

// A minute of arc is at most 1,862 m. These are rounded up.
table last_digit(decimals: Size) -> Distance {
  0    => 1862
  1    => 186.2
  2    => 18.7
  3    => 1.9
  4    => 0.2
  else => 0.1
}

fn Patch.has_expired(self, now: Duration) -> Bool { now - @heard_at >= memory }

// The claims are for fixes in any order, so the time is never put back.
fn Patch.renew(edit self, now: Duration) { @heard_at = max(@heard_at, now) }

fn Patch.stretch_to(edit self, seen: Sighting) {
  @renew(seen.at)
  step = seen.step_from(@first)
  @west = min(@west, step.east)
  @east = max(@east, step.east)
  @south = min(@south, step.north)
  @north = max(@north, step.north)
}

// A second has several patches if the receiver's clock has been over it more than once.
pub type Archive { by_second: Map<Int, List<Patch>> = Map() }

pub fn Archive.new() -> Archive { Archive {} }

pub fn Archive.has(self, seen: Sighting) -> Bool {
  claim result == @is_stale(seen)

  @by_second.get(seen.fix.second) is some(patches) and patches.any(patch => patch.has(seen))
}

// The prover needs `has` in this form for the claims about every fix.
spec fn Archive.is_stale(self, seen: Sighting) -> Bool {
  opaque
  @by_second.get(seen.fix.second) is some(patches) and any patch in patches { patch.has(seen) }
}

// The last fix with this time that was new.
pub fn Archive.original(self, second: Int) -> Sighting? {
  (try @by_second.get(second)).last()?.first
}

// A fix that isn't a repeat starts a patch of its own. Stretching an older one to reach it would
// make all the places between them stale.
pub fn Archive.add_new(edit self, seen: Sighting) {
  claim @keeps(seen) and @loses_nothing(old self, seen.at)
  claim @differs_only_at(old self, seen.fix.second) and identical(@original(seen.fix.second), seen)

  // It makes only its own place stale, and only for 12 hours.
  claim every other: Sighting {
    if other.fix.decimals == seen.fix.decimals
        and @is_stale(other)
        and not (old self).is_stale(other) {
      other.step_from(seen) == centre and other.at - seen.at < 12h
    }
  }

  edit patches = @by_second.get_or_insert(seen.fix.second, [])
  patches.retain(patch => not patch.has_expired(seen.at))
  patches.push(Patch.new(seen))
}

// A fix that's ignored is remembered too, or it would be new when it's played again.
pub fn Archive.add_repeat(edit self, seen: Sighting) {
  claim @keeps(seen) and @loses_nothing(old self, seen.at)
  claim @differs_only_at(old self, seen.fix.second)

  edit patches = @by_second.get_or_insert(seen.fix.second, [])
  if patches.find_last_where(patch => patch.has(seen)) is some(index) {
    // It's a replay. The box mustn't grow, or it would creep out by the allowance for rounding.
    patches[index].renew(seen.at)
    prove every later: Duration {
      if later - seen.at < 12h { patches[index].has(Sighting { ..seen, at: later }) }
    }
  } else if edit patches.last() is some(latest) {
    // It's a further fix for a recent second, as from a fast receiver or a clock that has stuck.
    latest.stretch_to(seen)
  } else {
    // No real repeat comes here, since its second has a patch, but the claims hold for any fix.
    patches.push(Patch.new(seen))
  }
}

// This fix is stale for the next 12 hours.
pub spec fn Archive.keeps(self, seen: Sighting) -> Bool {
  opaque
  every later: Duration {
    if later - seen.at < 12h { @is_stale(Sighting { ..seen, at: later }) }
  }
}

// From `now` on, no fix is new that `before` would have called stale.
pub spec fn Archive.loses_nothing(self, before: Archive, now: Duration) -> Bool {
  opaque
  every seen: Sighting {
    if seen.at >= now and before.is_stale(seen) { @is_stale(seen) }
  }
}

pub spec fn Archive.differs_only_at(self, before: Archive, second: Int) -> Bool {
  every other: Int {
    other == second or identical(@by_second.get(other), before.by_second.get(other))
  }
}

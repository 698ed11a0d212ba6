// Remembers where a receiver has said it was at each time of day, so that a replay can be told.
import ./geo { Distance, Offset, Point, centre }
import ./sighting { Sighting }

// This is well under a day, when the same time comes round and she may be in the same place.
const memory = 12h

// The box around a fix and the others that came for the same second, on a chart that's centred on
// the first. A list of them would grow all night if the receiver's clock stuck.
data Patch {
  first: Sighting,
  heard_at: Duration,
  west: Offset,
  east: Offset,
  south: Offset,
  north: Offset,
}

fn Patch.new(seen: Sighting) -> Patch {
  Point { east, north } = seen.step_from(seen)
  Patch { first: seen, heard_at: seen.at, west: east, east, south: north, north }
}

fn Patch.has(self, seen: Sighting) -> Bool {
  step = seen.step_from(@first)
  slack = rounding_between(seen.fix.decimals, @first.fix.decimals)
  not @has_expired(seen.at)
    and @west - slack <= step.east <= @east + slack
    and @south - slack <= step.north <= @north + slack
}

// How far apart one place can seem, when it's written to these two numbers of decimal places.
fn rounding_between(one: Size, other: Size) -> Distance {
  if one == other { 0 } else { last_digit(min(one, other)) }
}

// A minute of arc is at most 1,862 m. These are rounded up.
table last_digit(decimals: Size) -> Distance {
  0    => 1862
  1    => 186.2
  2    => 18.7
  3    => 1.9
  4    => 0.2
  else => 0.1
}

fn Patch.has_expired(self, now: Duration) -> Bool { now - @heard_at >= memory }

fn Patch.renew(edit self, now: Duration) { @heard_at = max(@heard_at, now) }

fn Patch.add(edit self, seen: Sighting) {
  @renew(seen.at)
  step = seen.step_from(@first)
  @west = min(@west, step.east)
  @east = max(@east, step.east)
  @south = min(@south, step.north)
  @north = max(@north, step.north)
}

// A second has several patches if the receiver's clock has been over it more than once.
pub type Archive { by_second: Map<Int, List<Patch>> = Map() }

pub fn Archive.new() -> Archive { Archive {} }

pub fn Archive.has(self, seen: Sighting) -> Bool {
  claim result == @is_stale(seen)

  @by_second.get(seen.fix.second) is some(patches) and patches.any(patch => patch.has(seen))
}

// The prover needs `has` in this form for the claims about every fix.
spec fn Archive.is_stale(self, seen: Sighting) -> Bool {
  opaque
  @by_second.get(seen.fix.second) is some(patches) and any patch in patches { patch.has(seen) }
}

// The last fix with this time that was new.
pub fn Archive.original(self, second: Int) -> Sighting? {
  (try @by_second.get(second)).last()?.first
}

pub fn Archive.add(edit self, seen: Sighting, is_new: Bool) {
  claim @keeps(seen)
    and @loses_nothing(old self, seen.at)
    and @differs_only_at(old self, seen.fix.second)
  claim if is_new { identical(@original(seen.fix.second), seen) }

  // A new fix makes only its own place stale, and only for 12 hours. The prover can't follow the
  // trigonometry that puts it at the centre of its own chart.
  claim every other: Sighting {
    if is_new
        and seen.step_from(seen) == centre
        and other.fix.decimals == seen.fix.decimals
        and @is_stale(other)
        and not (old self).is_stale(other) {
      other.step_from(seen) == centre and other.at - seen.at < 12h
    }
  }

  edit patches = @by_second.get_or_insert(seen.fix.second, [])
  if is_new or patches.is_empty() {
    patches.retain(patch => not patch.has_expired(seen.at))
    patches.push(Patch.new(seen))
  } else if patches.find_last_where(patch => patch.has(seen)) is some(index) {
    patches[index].renew(seen.at)
    prove every later: Duration {
      if later - seen.at < 12h { patches[index].has(Sighting { ..seen, at: later }) }
    }
  } else {
    patches[patches.size - 1].add(seen)
  }
}

// This fix is stale for the next 12 hours.
pub spec fn Archive.keeps(self, seen: Sighting) -> Bool {
  opaque
  every later: Duration {
    if later - seen.at < 12h { @is_stale(Sighting { ..seen, at: later }) }
  }
}

// From `now` on, no fix is new that `before` would have called stale.
pub spec fn Archive.loses_nothing(self, before: Archive, now: Duration) -> Bool {
  opaque
  every seen: Sighting {
    if seen.at >= now and before.is_stale(seen) { @is_stale(seen) }
  }
}

pub spec fn Archive.differs_only_at(self, before: Archive, second: Int) -> Bool {
  every other: Int {
    other == second or identical(@by_second.get(other), before.by_second.get(other))
  }
}

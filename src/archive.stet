// Remembers where a receiver has said it was at each time of day, so that a replay can be told.
import ./geo { Distance, Offset, Point, centre }
import ./receiver { Sighting }

// This is well under a day, when the same time comes round and she may be in the same place.
const memory = 12h

// The box around a fix and the others that came for the same second, on a chart that's centred on
// the first. A list of them would grow all night if the receiver's clock stuck.
data Patch {
  first: Sighting,
  heard_at: Duration,
  west: Offset,
  east: Offset,
  south: Offset,
  north: Offset,
}

fn Patch.new(fix: Sighting) -> Patch {
  Point { east, north } = fix.step_from(fix)
  Patch { first: fix, heard_at: fix.at, west: east, east, south: north, north }
}

fn Patch.has(self, fix: Sighting) -> Bool {
  step = fix.step_from(@first)
  slack = rounding_between(fix.decimals, @first.decimals)
  not @has_expired(fix.at)
    and @west - slack <= step.east <= @east + slack
    and @south - slack <= step.north <= @north + slack
}

// How far apart one place can seem, when it's written to these two numbers of decimal places.
fn rounding_between(one: Size, other: Size) -> Distance {
  if one == other { 0 } else { last_digit(min(one, other)) }
}

// A minute of arc is at most 1,862 m. These are rounded up.
table last_digit(decimals: Size) -> Distance {
  0    => 1862
  1    => 186.2
  2    => 18.7
  3    => 1.9
  4    => 0.2
  else => 0.1
}

fn Patch.has_expired(self, now: Duration) -> Bool { now - @heard_at >= memory }

fn Patch.renew(edit self, now: Duration) { @heard_at = max(@heard_at, now) }

fn Patch.add(edit self, fix: Sighting) {
  @renew(fix.at)
  step = fix.step_from(@first)
  @west = min(@west, step.east)
  @east = max(@east, step.east)
  @south = min(@south, step.north)
  @north = max(@north, step.north)
}

// A second has several patches if the receiver's clock has been over it more than once.
pub type Archive { by_second: Map<Int, List<Patch>> = Map() }

pub fn Archive.new() -> Archive { Archive {} }

pub fn Archive.has(self, fix: Sighting) -> Bool {
  claim result == @is_stale(fix)

  @by_second.get(fix.second) is some(patches) and patches.any(patch => patch.has(fix))
}

// The prover needs `has` in this form for the claims about every fix.
spec fn Archive.is_stale(self, fix: Sighting) -> Bool {
  opaque
  @by_second.get(fix.second) is some(patches) and any patch in patches { patch.has(fix) }
}

// The last fix with this time that was new.
pub fn Archive.original(self, second: Int) -> Sighting? {
  (try @by_second.get(second)).last()?.first
}

pub fn Archive.add(edit self, fix: Sighting, is_new: Bool) {
  claim @keeps(fix) and @loses_nothing(old self, fix.at) and @differs_only_at(old self, fix.second)
  claim if is_new { identical(@original(fix.second), fix) }

  // A new fix makes only its own place stale, and only for 12 hours. The prover can't follow the
  // trigonometry that puts it at the centre of its own chart.
  claim every other: Sighting {
    if is_new
        and fix.step_from(fix) == centre
        and other.decimals == fix.decimals
        and @is_stale(other)
        and not (old self).is_stale(other) {
      other.step_from(fix) == centre and other.at - fix.at < 12h
    }
  }

  edit patches = @by_second.get_or_insert(fix.second, [])
  if is_new or patches.is_empty() {
    patches.retain(patch => not patch.has_expired(fix.at))
    patches.push(Patch.new(fix))
  } else if patches.find_last_where(patch => patch.has(fix)) is some(index) {
    patches[index].renew(fix.at)
    prove every later: Duration {
      if later - fix.at < 12h { patches[index].has(Sighting { ..fix, at: later }) }
    }
  } else {
    patches[patches.size - 1].add(fix)
  }
}

// This fix is stale for the next 12 hours.
pub spec fn Archive.keeps(self, fix: Sighting) -> Bool {
  opaque
  every later: Duration {
    if later - fix.at < 12h { @is_stale(Sighting { ..fix, at: later }) }
  }
}

// From `now` on, no fix is new that `before` would have called stale.
pub spec fn Archive.loses_nothing(self, before: Archive, now: Duration) -> Bool {
  opaque
  every fix: Sighting {
    if fix.at >= now and before.is_stale(fix) { @is_stale(fix) }
  }
}

pub spec fn Archive.differs_only_at(self, before: Archive, second: Int) -> Bool {
  every other: Int {
    other == second or identical(@by_second.get(other), before.by_second.get(other))
  }
}

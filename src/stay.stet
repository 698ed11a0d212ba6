// Times how long a receiver's credible fixes have all given exactly the same position.
import ./geo { Position }

pub data Visit { position: Position, at: Duration }

// `history` has every credible fix so far. It's only there for the claims.
pub type Stay {
  pub readonly latest: Visit? = none,
  since: Duration = 0s,
  pub readonly history: ProofOnly<List<Visit>> = proof_only([]),
}
  claim identical(@latest, @history.last())
  claim @history.is_empty() or @since == @history[start_of_stay(@history)].at

pub fn Stay.new() -> Stay { Stay {} }

pub fn Stay.add(edit self, position: Position, now: Duration) {
  claim identical(@history, old @history + [Visit { position, at: now }])

  if @latest?.position != position { @since = now }
  @latest = Visit { position, at: now }
  @history = proof_only(@history + [Visit { position, at: now }])
}

// It goes by the fixes and not by the clock, so a receiver that has died doesn't come to be frozen.
pub fn Stay.has_lasted(self, time: Duration) -> Bool {
  claim result == ends_in_stay(@history, time)

  @latest is some(latest) and latest.at - @since >= time
}

pub spec fn ends_in_stay(history: [Visit], time: Duration) -> Bool {
  history.last() is some(last) and last.at - history[start_of_stay(history)].at >= time
}

// From this fix on, the position never changes, and the fix before it gave another.
spec fn start_of_stay(history: [Visit]) -> Int {
  claim result == 0 or 0 < result < history.size
  claim result == 0 or history[result - 1].position != history[result].position
  claim every i in result + 1..history.size { history[i - 1].position == history[i].position }

  last = history.size - 1
  if last < 1 { return 0 }
  if history[last - 1].position != history[last].position { return last }
  start_of_stay(history[..last])
}

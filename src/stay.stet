// Follows where a run of credible fixes last put the boat, and how long they've all given exactly
// that position.
import ./geo { Position }

pub data Visit { position: Position, at: Duration }

// `since` is the time of the first fix at the latest position, and `elsewhere_at` is that of the
// fix before it. Both are needed, since a gap may lie between them, and that counts neither as
// staying nor as moving. `history` has every fix so far, and is only there for the claims.
pub type Stay {
  pub readonly latest: Visit? = none,
  since: Duration = 0s,
  elsewhere_at: Duration? = none,
  pub readonly history: ProofOnly<List<Visit>> = proof_only([]),
}
  claim identical(@latest, @history.last())
  claim @history.is_empty() or @since == @history[start_of_stay(@history)].at
  claim @elsewhere_at == last_move(@history)

pub fn Stay.new() -> Stay { Stay {} }

pub fn Stay.add(edit self, position: Position, now: Duration) {
  claim identical(@history, old @history + [Visit { position, at: now }])

  if @latest?.position != position {
    @since = now
    @elsewhere_at = @latest?.at
  }

  @latest = Visit { position, at: now }
  @history = proof_only(@history + [Visit { position, at: now }])
}

// It goes by the fixes and not by the clock, so a receiver that has died doesn't come to be frozen.
pub fn Stay.has_lasted(self, time: Duration) -> Bool {
  claim result == ends_in_stay(@history, time)

  @latest is some(latest) and latest.at - @since >= time
}

// Whether the fixes after `start` have given two positions.
pub fn Stay.has_moved_since(self, start: Duration) -> Bool {
  claim if moves_after(@history, start) { result }
  claim if gives_one_position(@history, start) { not result }

  @elsewhere_at is some(at) and at > start
}

pub spec fn ends_in_stay(history: [Visit], time: Duration) -> Bool {
  history.last() is some(last) and last.at - history[start_of_stay(history)].at >= time
}

// From this fix on, the position never changes, and the fix before it gave another.
spec fn start_of_stay(history: [Visit]) -> Int {
  claim result == 0 or 0 < result < history.size
  claim result == 0 or history[result - 1].position != history[result].position
  claim every i in result + 1..history.size { history[i - 1].position == history[i].position }

  last = history.size - 1
  if last < 1 { return 0 }
  if history[last - 1].position != history[last].position { return last }
  start_of_stay(history[..last])
}

// Each fix after `since` was followed by one in exactly the same position.
pub spec fn gives_one_position(history: [Visit], since: Duration) -> Bool {
  every i in 1..history.size { history[i - 1].at <= since or not moves_to(history, i) }
}

// The latest fixes, which all came after `since`, have two positions among them.
pub spec fn moves_after(history: [Visit], since: Duration) -> Bool {
  any i in 1..history.size {
    moves_to(history, i) and every j in i..history.size { history[j - 1].at > since }
  }
}

// The time of the last fix that was followed by one in a different position.
spec fn last_move(history: [Visit]) -> Duration? {
  claim if result is some(at) {
    any i in 1..history.size { moves_to(history, i) and history[i - 1].at == at }
  }

  claim every i in 1..history.size {
    if moves_to(history, i) {
      result is some(at) and any j in i..history.size { history[j - 1].at == at }
    }
  }

  last = history.size - 1
  if last < 1 { return none }
  if moves_to(history, last) { history[last - 1].at } else { last_move(history[..last]) }
}

spec fn moves_to(history: [Visit], index: Int) -> Bool {
  0 < index < history.size and history[index - 1].position != history[index].position
}

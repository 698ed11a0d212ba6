// Counts the credible fixes in a row that were outside the circle.

// `history` has whether each credible fix so far was outside. It's only there for the claims.
pub type Streak {
  pub readonly length: Size = 0,
  pub readonly history: ProofOnly<List<Bool>> = proof_only([]),
}
  claim @length <= @history.size
  claim every i in @history.size - @length..@history.size { @history[i] }
  claim @length == @history.size or not @history[@history.size - @length - 1]

pub fn Streak.new() -> Streak { Streak {} }

pub fn Streak.add(edit self, is_outside: Bool) {
  claim @history == old @history + [is_outside]
  claim @length == if is_outside { old @length + 1 } else { 0 }

  if is_outside { @length += 1 } else { @length = 0 }
  @history = proof_only(@history + [is_outside])
}

pub spec fn ends_outside(history: [Bool], count: Int) -> Bool {
  0 <= count <= history.size and every i in history.size - count..history.size { history[i] }
}

pub proof fn length_is_exact(streak: Streak, count: Size) {
  claim (streak.length >= count) == ends_outside(streak.history, count)
}

test "a fix inside the circle starts the count again" {
  var streak = Streak.new()
  for is_outside in [true, true, false, true] { streak.add(is_outside) }
  expect streak.length == 1
}

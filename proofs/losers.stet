// Why each rule that loses is beaten by a winner. None of this runs.

part of ranking

proof fn each_loser_has_a_winner(scopes: [Scope], precedence: [Size], point: [Size]) {
  require every dimension in precedence { dimension < point.size }
  claim every loser in 0..scopes.size {
    if loses_at(scopes, precedence, loser, point) {
      any rule in 0..scopes.size {
        wins_at(scopes, precedence, rule, point)
          and beats(scopes[rule].region, scopes[loser].region, precedence)
      }
    }
  } by {
    if scopes[loser].has_point(point) {
      some_winner_beats(scopes, precedence, point, scopes[loser].region)
    }
  }
}

// If a match beats the rival, a winner does too, since beating is transitive and has no cycles.
proof fn some_winner_beats(scopes: [Scope], precedence: [Size], point: [Size], rival: Region) {
  decreases scopes.size
  require every dimension in precedence { dimension < point.size }
  require rival.has_point(point)
  claim if any other in 0..scopes.size {
    scopes[other].has_point(point) and beats(scopes[other].region, rival, precedence)
  } {
    any rule in 0..scopes.size {
      wins_at(scopes, precedence, rule, point) and beats(scopes[rule].region, rival, precedence)
    }
  }

  if scopes.is_empty() { return }
  last = scopes.size - 1
  some_winner_beats(scopes[..last], precedence, point, rival)
  beating_is_an_order(precedence, point)
  prove every rule in 0..last {
    if wins_at(scopes[..last], precedence, rule, point)
        and not wins_at(scopes, precedence, rule, point) {
      wins_at(scopes, precedence, last, point)
        and beats(scopes[last].region, scopes[rule].region, precedence)
    }
  }
}

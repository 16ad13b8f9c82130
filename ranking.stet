// Which rules are the winners in one context, and why the others lose. A rule is a position in a
// list of scopes, and its value plays no part here.
//
// Most claims here begin `if in_one_space`, which is always so when a Setting calls. It can't be a
// `require`, since a running program doesn't keep a scope's space. It isn't a `proved require`
// because every importer's release would prove that again, and be slower for it.

part proofs/losers

import ./order { is_ascending, is_ascending_by }
import ./precedence { Advantage, advantage, beating_is_an_order, beats, is_reason }
import ./region { Point, Region }
import ./scope { Scope, share_a_space }

// A rule that matches but doesn't win, the first winner that beats it, and why that does.
pub data Defeat { loser: Size, winner: Size, reason: Advantage }

// Returns the rules that match the point and that no rule which matches it beats, in order.
pub fn winners(scopes: [Scope], precedence: [Size], point: Point) -> List<Size> {
  require scopes.all(scope => scope.dimension_count == point.size)
  require precedence.all(dimension => dimension < point.size)
  spec in_one_space = share_a_space_with(scopes, point)

  // A later claim implies this one, but is too long to prove an index in an importer's release.
  claim result.all(rule => rule < scopes.size)
  claim every rule in result { scopes[rule].admits(point) }
  claim if in_one_space {
    every rule in result { wins_at(scopes, precedence, rule, point) }
  }

  claim if in_one_space {
    every rule in 0..scopes.size {
      if wins_at(scopes, precedence, rule, point) { result.has(rule) }
    }
  }

  claim is_ascending(result)
  claim if in_one_space and any scope in scopes { scope.has_point(point) } {
    not result.is_empty()
  } by {
    each_loser_has_a_winner(scopes, precedence, point)
  }

  // Rules that don't match are never compared, so each costs a lookup only one test.
  claim before Scope.is_narrower_than(a, b) { a.admits(point) and b.admits(point) }
  claim before advantage(a, b, _) { a.admits(point) and b.admits(point) }

  // A precedence only chooses among these, so a setting that has none pays nothing more.
  candidates = most_specific(scopes, point)
  if precedence.is_empty() { return candidates }

  proof each_loser_has_a_winner(scopes, precedence, point)
  prove if in_one_space {
    every rule in 0..scopes.size {
      if wins_at(scopes, precedence, rule, point) { candidates.has(rule) }
    }
  }

  prove if in_one_space {
    every rule in candidates {
      if not wins_at(scopes, precedence, rule, point) {
        any other in candidates { beats(scopes[other].region, scopes[rule].region, precedence) }
      }
    }
  }

  prove if in_one_space {
    every rule in candidates { scopes[rule].region.is_inhabited() }
  }

  candidates.filter(rule => {
    candidates.all(other => advantage(scopes[other], scopes[rule], precedence) is none)
  })
}

// Returns the rules that match the point and have no narrower rule that matches it, in order.
fn most_specific(scopes: [Scope], point: Point) -> List<Size> {
  require scopes.all(scope => scope.dimension_count == point.size)
  spec in_one_space = share_a_space_with(scopes, point)

  claim result.all(rule => rule < scopes.size)
  claim every rule in result { scopes[rule].admits(point) }
  claim if in_one_space {
    every rule in result { is_most_specific_at(scopes, rule, point) }
  }

  claim if in_one_space {
    every rule in 0..scopes.size {
      if is_most_specific_at(scopes, rule, point) { result.has(rule) }
    }
  }

  claim is_ascending(result)

  var matching = List<Size>()
  for rule, scope in scopes {
    invariant every found in matching { found < rule and scopes[found].admits(point) }
    invariant if in_one_space {
      every found in matching { scopes[found].has_point(point) }
    }

    invariant if in_one_space {
      every done in 0..rule {
        if scopes[done].has_point(point) { matching.has(done) }
      }
    }

    invariant is_ascending(matching)

    if scope.contains(point) { matching.push(rule) }
  }

  matching.filter(rule => not matching.any(other => scopes[other].is_narrower_than(scopes[rule])))
}

// Returns the defeat of each rule that matches the point and isn't a winner, in order.
pub fn defeats(scopes: [Scope], precedence: [Size], point: Point) -> List<Defeat> {
  require scopes.all(scope => scope.dimension_count == point.size)
  require precedence.all(dimension => dimension < point.size)
  spec in_one_space = share_a_space_with(scopes, point)

  claim result.all(defeat => defeat.loser < scopes.size and defeat.winner < scopes.size)
  claim result.all(defeat => defeat.reason is not :dimension(dimension) or dimension < point.size)
  claim if in_one_space {
    every defeat in result { defeat.holds_at(scopes, precedence, point) }
  }

  claim if in_one_space {
    every rule in 0..scopes.size {
      if loses_at(scopes, precedence, rule, point) {
        any defeat in result { defeat.loser == rule }
      }
    }
  }

  claim is_ascending_by(result, defeat => defeat.loser)
  claim before advantage(a, b, _) { a.admits(point) and b.admits(point) }

  // Beating is transitive, so a rule that any match beats is beaten by one of the winners too.
  proof each_loser_has_a_winner(scopes, precedence, point)
  winning = winners(scopes, precedence, point)
  var found = List<Defeat>()
  for loser, scope in scopes {
    invariant every defeat in found { defeat.loser < loser }

    // The defeats so far are true, and are those of just the losers before this one.
    invariant if in_one_space {
      every defeat in found { defeat.holds_at(scopes, precedence, point) }
    }

    invariant if in_one_space {
      every done in 0..loser {
        if loses_at(scopes, precedence, done, point) {
          any defeat in found { defeat.loser == done }
        }
      }
    }

    if not scope.contains(point) { continue }
    for at, winner in winning {
      invariant if in_one_space {
        every earlier in winning[..at] {
          not beats(scopes[earlier].region, scope.region, precedence)
        }
      }

      reason = advantage(scopes[winner], scope, precedence) else continue
      found.push(Defeat { loser, winner, reason })
      break
    }
  }

  found
}

// The rest of this file defines the terms that claims use. None of it runs.

// The rule matches the point, and no rule that matches it beats the rule.
pub spec fn wins_at(scopes: [Scope], precedence: [Size], rule: Int, point: [Size]) -> Bool {
  0 <= rule < scopes.size and scopes[rule].has_point(point) and every other in 0..scopes.size {
    not (scopes[other].has_point(point)
      and beats(scopes[other].region, scopes[rule].region, precedence))
  }
}

// The rule matches the point, and no rule that matches it has a strict subset of the rule's points.
spec fn is_most_specific_at(scopes: [Scope], rule: Int, point: [Size]) -> Bool {
  0 <= rule < scopes.size and scopes[rule].has_point(point) and every other in 0..scopes.size {
    not (scopes[other].has_point(point)
      and scopes[other].region.is_strict_subset_of(scopes[rule].region))
  }
}

pub spec fn loses_at(scopes: [Scope], precedence: [Size], rule: Int, point: [Size]) -> Bool {
  0 <= rule < scopes.size
    and scopes[rule].has_point(point)
    and not wins_at(scopes, precedence, rule, point)
}

// All that the defeat says is so at the point.
pub spec fn Defeat.holds_at(self, scopes: [Scope], precedence: [Size], point: [Size]) -> Bool {
  loses_at(scopes, precedence, @loser, point)
    and wins_at(scopes, precedence, @winner, point)
    and beats(scopes[@winner].region, scopes[@loser].region, precedence)
    and is_reason(scopes[@winner].region, scopes[@loser].region, precedence, @reason)
    and every earlier in 0..@winner {
      not (wins_at(scopes, precedence, earlier, point)
        and beats(scopes[earlier].region, scopes[@loser].region, precedence))
    }
}

// The scopes all have the same space, and the point is in it.
spec fn share_a_space_with(scopes: [Scope], point: [Size]) -> Bool {
  share_a_space(scopes) and every scope in scopes { scope.space.has_point(point) }
}

// Where rules win, over all contexts. A rule is a position in a list of scopes, and its value plays
// no part here.
//
// A rule's *beaters* are the rules that beat it. It wins at just those of its points that none of
// its beaters has, so each question here becomes a search for such a point.

import bitset { BitSet }
import ./index { Index }
import ./precedence { advantage, beats, is_ahead_at }
import ./ranking { wins_at }
import ./region { Point, subset_is_within }
import ./scope { Scope, conditions_decide, conditions_give_the_points, mentions }
import ./search

// An audit asks about the same rule in many pairs, so this keeps each rule's beaters from the first
// pair that needs them. It doesn't hold the index and the precedence too, because an importer's
// release then needs a long search to prove that the audit's loops leave those alone.
pub type BeaterCache { by_rule: Map<Size, BitSet> }

pub fn BeaterCache.new() -> BeaterCache { BeaterCache { by_rule: Map() } }

// Returns a point where rules a and b are both winners, if there is one.
pub fn tied_point(
  index: Index,
  precedence: [Size],
  edit cache: BeaterCache,
  a: Size,
  b: Size,
) -> Point? {
  proved require a < index.scopes.size and b < index.scopes.size
  proved require precedence.all(dimension => dimension < index.dimension_count())
  proved require cache.is_right_for(index.scopes, precedence)
  claim cache.is_right_for(index.scopes, precedence)
  claim if result is some(point) {
    wins_at(index.scopes, precedence, a, point) and wins_at(index.scopes, precedence, b, point)
  } else {
    every point: Point {
      not (wins_at(index.scopes, precedence, a, point)
        and wins_at(index.scopes, precedence, b, point))
    }
  }

  // The search would find this too, but only after listing all of a broad rule's beaters.
  if advantage(index.scopes[a], index.scopes[b], precedence) is not none { return none }
  if advantage(index.scopes[b], index.scopes[a], precedence) is not none { return none }

  if not cache.by_rule.has(a) { cache.by_rule[a] = beaters_of(index, precedence, a) }
  if not cache.by_rule.has(b) { cache.by_rule[b] = beaters_of(index, precedence, b) }

  // A broad rule may have thousands of beaters, of which only those near the overlap can matter.
  overlap = index.scopes[a].intersection(index.region_of(b))
  var near = copy cache.by_rule[a]
  near.add_all(cache.by_rule[b])
  near.retain_all(index.near(overlap))
  beaters = near.list()
  prove every point: Point {
    overlap.has_point(point)
      == (index.scopes[a].has_point(point) and index.scopes[b].has_point(point))
  }

  prove every scope in index.scopes {
    every point: Point {
      if overlap.has_point(point) { scope.admits(point) == scope.has_point(point) }
    }
  } by {
    conditions_give_the_points(scope)
  }

  prove are_beaters_of(cache.by_rule[a], index.scopes[a], index.scopes, precedence)
  prove are_beaters_of(cache.by_rule[b], index.scopes[b], index.scopes, precedence)
  prove every point: Point {
    if overlap.has_point(point) {
      search.is_covered(index.scopes, beaters, point)
        == not (wins_at(index.scopes, precedence, a, point)
          and wins_at(index.scopes, precedence, b, point))
    }
  }

  search.uncovered_point(overlap, index.scopes, beaters)
}

// Whether the rule is a winner anywhere.
pub fn ever_wins(index: Index, precedence: [Size], rule: Size) -> Bool {
  require rule < index.scopes.size
  proved require precedence.all(dimension => dimension < index.dimension_count())
  claim result == any point: Point { wins_at(index.scopes, precedence, rule, point) }

  beaters = beaters_of(index, precedence, rule).list()
  prove every scope in index.scopes {
    every point: Point {
      scope.has_point(point) == (index.space.has_point(point) and scope.admits(point))
    }
  }

  search.uncovered_point(index.region_of(rule), index.scopes, beaters) is not none
}

fn beaters_of(index: Index, precedence: [Size], rule: Size) -> BitSet {
  require rule < index.scopes.size
  proved require precedence.all(dimension => dimension < index.dimension_count())
  claim are_beaters_of(result, index.scopes[rule], index.scopes, precedence)

  scope = index.scopes[rule]
  others = possible_beaters(index, precedence, rule).list()
  var beaters = BitSet.new()
  for at, other in others {
    invariant every listed: Size {
      if beaters.has(listed) { listed < index.scopes.size }
    }

    invariant every done in 0..index.scopes.size {
      if scope.region.is_inhabited() and index.scopes[done].region.is_inhabited() {
        beaters.has(done)
          == (others[..at].has(done) and beats(index.scopes[done].region, scope.region, precedence))
      }
    }

    if advantage(index.scopes[other], scope, precedence) is not none { beaters.add(other) }
  }

  beaters
}

// Returns every rule that overlaps this one and beats it, and perhaps some others. It goes by the
// dimensions that they mention, so two long lists of rules that merely cross aren't compared.
fn possible_beaters(index: Index, precedence: [Size], rule: Size) -> BitSet {
  proved require rule < index.scopes.size
  proved require precedence.all(dimension => dimension < index.dimension_count())
  claim every other: Size {
    if result.has(other) { other < index.scopes.size }
  }

  claim every other in 0..index.scopes.size {
    every point: Point {
      if index.scopes[rule].has_point(point)
          and index.scopes[other].has_point(point)
          and beats(index.scopes[other].region, index.scopes[rule].region, precedence) {
        result.has(other)
      }
    }
  }

  near = index.near(index.region_of(rule))
  var found = may_be_ahead(index, precedence, rule)
  found.add_all(may_be_narrower(index, rule))
  found.retain_all(near)
  found
}

// A more specific rule mentions every dimension that this one does.
fn may_be_narrower(index: Index, rule: Size) -> BitSet {
  proved require rule < index.scopes.size
  spec own = index.scopes[rule]

  claim every other in 0..index.scopes.size {
    if index.scopes[other].region.is_inhabited()
        and index.scopes[other].region.is_subset_of(own.region) {
      result.has(other)
    }
  } by {
    subset_is_within(index.scopes[other].region, own.region)
    conditions_decide(index.scopes[other], own)
  }

  var found = BitSet.new().complement(index.scopes.size)
  for condition in index.scopes[rule].conditions {
    invariant every other in 0..index.scopes.size {
      if every needed in own.conditions {
        mentions(index.scopes[other].conditions, needed.dimension)
      } {
        found.has(other)
      }
    }

    found.retain_all(index.mentioning(condition.dimension))
  }

  found
}

// A rule that's ahead of this one in the precedence mentions the dimension that decides, and each
// weightier one in which this one lacks a value.
fn may_be_ahead(index: Index, precedence: [Size], rule: Size) -> BitSet {
  proved require rule < index.scopes.size
  proved require precedence.all(dimension => dimension < index.dimension_count())
  spec own = index.scopes[rule].region

  claim every other in 0..index.scopes.size {
    every place in 0..precedence.size {
      if is_ahead_at(index.scopes[other].region, own, precedence, place) { result.has(other) }
    }
  }

  var found = BitSet.new()
  for at, dimension in precedence {
    invariant every other in 0..index.scopes.size {
      every place in 0..at {
        if is_ahead_at(index.scopes[other].region, own, precedence, place) { found.has(other) }
      }
    }

    found.add_all(index.mentioning(dimension))
    prove every other in 0..index.scopes.size {
      found.has(other) or index.space.is_within_in(index.scopes[other].region, dimension)
    }

    if index.scopes[rule].condition_on(dimension) is some(condition) and not condition.lists_all {
      prove not index.space.has_values_within(own, dimension)
      prove every other in 0..index.scopes.size {
        found.has(other) or not index.scopes[other].region.has_values_within(own, dimension)
      }

      break
    }
  }

  found
}

// The rest of this file defines the terms that claims use. None of it runs.

pub spec fn BeaterCache.is_right_for(self, scopes: [Scope], precedence: [Size]) -> Bool {
  every rule, beaters in @by_rule {
    rule < scopes.size and are_beaters_of(beaters, scopes[rule], scopes, precedence)
  }
}

// Of the rules that share a point with the scope, the set has just those that beat it.
spec fn are_beaters_of(rules: BitSet, scope: Scope, scopes: [Scope], precedence: [Size]) -> Bool {
  (every listed: Size {
    if rules.has(listed) { listed < scopes.size }
  })
    and every other in 0..scopes.size {
      every point: Point {
        if scope.has_point(point) and scopes[other].has_point(point) {
          rules.has(other) == beats(scopes[other].region, scope.region, precedence)
        }
      }
    }
}

// Where rules win, over all contexts. A rule is a position in a list of scopes, and its value plays
// no part here.

import bitset { BitSet }
import ./index { Index }
import ./precedence { advantage, beats, is_ahead_at }
import ./ranking { is_ascending, wins_at }
import ./region { Point, subset_is_within }
import ./scope { Scope, conditions_decide, conditions_give_the_points, mentions }
import ./search

// Returns the rules after this one that match any point in common with it, in order.
pub fn later_overlapping(index: Index, rule: Size) -> List<Size> {
  require rule < index.scopes.size
  claim result.all(other => rule < other < index.scopes.size)
  claim is_ascending(result)
  claim every other in rule + 1..index.scopes.size {
    every point: Point {
      if index.scopes[rule].has_point(point) and index.scopes[other].has_point(point) {
        result.has(other)
      }
    }
  }

  // The filter drops nothing, but makes the first claim quick enough for an importer's release.
  index.later_overlapping(rule).list().filter(other => rule < other < index.scopes.size)
}

// Returns a point where rules a and b are both winners, if there is one. That's a point in both
// their scopes, and in none that beats either. `stronger` keeps the rules that beat each one, from
// the first pair that needs them.
pub fn tied_point(
  index: Index,
  precedence: [Size],
  edit stronger: Map<Size, BitSet>,
  a: Size,
  b: Size,
) -> Point? {
  proved require a < index.scopes.size and b < index.scopes.size
  proved require precedence.all(dimension => dimension < index.dimension_count())
  proved require lists_stronger(index.scopes, precedence, stronger)
  claim lists_stronger(index.scopes, precedence, stronger)
  claim if result is some(point) {
    wins_at(index.scopes, precedence, a, point) and wins_at(index.scopes, precedence, b, point)
  } else {
    every point: Point {
      not (wins_at(index.scopes, precedence, a, point)
        and wins_at(index.scopes, precedence, b, point))
    }
  }

  // The search would find this too, but only after listing all that a broad rule gives way to.
  if advantage(index.scopes[a], index.scopes[b], precedence) is not none { return none }
  if advantage(index.scopes[b], index.scopes[a], precedence) is not none { return none }

  if not stronger.has(a) { stronger[a] = rules_that_beat(index, precedence, a) }
  if not stronger.has(b) { stronger[b] = rules_that_beat(index, precedence, b) }

  // A broad rule may give way to thousands, of which only those near the overlap can matter.
  overlap = index.scopes[a].part_of(index.region_of(b))
  var overriding = copy stronger[a]
  overriding.add_all(stronger[b])
  overriding.retain_all(index.near(overlap))
  covers = overriding.list()
  prove every point: Point {
    overlap.has_point(point)
      == (index.scopes[a].has_point(point) and index.scopes[b].has_point(point))
  }

  prove every scope in index.scopes {
    every point: Point {
      if overlap.has_point(point) { scope.admits(point) == scope.has_point(point) }
    }
  } by {
    conditions_give_the_points(scope)
  }

  prove has_stronger(index.scopes, precedence, index.scopes[a], stronger[a])
  prove has_stronger(index.scopes, precedence, index.scopes[b], stronger[b])
  prove every point: Point {
    if overlap.has_point(point) {
      search.is_covered(index.scopes, covers, point)
        == not (wins_at(index.scopes, precedence, a, point)
          and wins_at(index.scopes, precedence, b, point))
    }
  }

  search.uncovered_point(overlap, index.scopes, covers)
}

// Whether the rule is a winner anywhere, which is at a point of its scope that's in none that
// beats it.
pub fn ever_wins(index: Index, precedence: [Size], rule: Size) -> Bool {
  require rule < index.scopes.size
  proved require precedence.all(dimension => dimension < index.dimension_count())
  claim result == any point: Point { wins_at(index.scopes, precedence, rule, point) }

  stronger = rules_that_beat(index, precedence, rule).list()
  prove every scope in index.scopes {
    every point: Point {
      scope.has_point(point) == (index.space.has_point(point) and scope.admits(point))
    }
  }

  search.uncovered_point(index.region_of(rule), index.scopes, stronger) is not none
}

fn rules_that_beat(index: Index, precedence: [Size], rule: Size) -> BitSet {
  require rule < index.scopes.size
  proved require precedence.all(dimension => dimension < index.dimension_count())
  claim has_stronger(index.scopes, precedence, index.scopes[rule], result)

  scope = index.scopes[rule]
  others = challengers(index, precedence, rule).list()
  var stronger = BitSet.new()
  for at, other in others {
    invariant every listed: Size {
      if stronger.has(listed) { listed < index.scopes.size }
    }

    invariant every done in 0..index.scopes.size {
      if scope.region.is_inhabited() and index.scopes[done].region.is_inhabited() {
        stronger.has(done)
          == (others[..at].has(done) and beats(index.scopes[done].region, scope.region, precedence))
      }
    }

    if advantage(index.scopes[other], scope, precedence) is not none { stronger.add(other) }
  }

  stronger
}

// Returns every rule that overlaps this one and beats it, and perhaps some others. It goes by the
// dimensions that they mention, so two long lists of rules that merely cross aren't compared.
fn challengers(index: Index, precedence: [Size], rule: Size) -> BitSet {
  proved require rule < index.scopes.size
  proved require precedence.all(dimension => dimension < index.dimension_count())
  claim every other: Size {
    if result.has(other) { other < index.scopes.size }
  }

  claim every other in 0..index.scopes.size {
    every point: Point {
      if index.scopes[rule].has_point(point)
          and index.scopes[other].has_point(point)
          and beats(index.scopes[other].region, index.scopes[rule].region, precedence) {
        result.has(other)
      }
    }
  }

  near = index.near(index.region_of(rule))
  var found = may_be_ahead(index, precedence, rule)
  found.add_all(may_be_narrower(index, rule))
  found.retain_all(near)
  found
}

// A more specific rule mentions every dimension that this one does.
fn may_be_narrower(index: Index, rule: Size) -> BitSet {
  proved require rule < index.scopes.size
  spec own = index.scopes[rule]

  claim every other in 0..index.scopes.size {
    if index.scopes[other].region.is_inhabited()
        and index.scopes[other].region.is_subset_of(own.region) {
      result.has(other)
    }
  } by {
    subset_is_within(index.scopes[other].region, own.region)
    conditions_decide(index.scopes[other], own)
  }

  var found = BitSet.new().complement(index.scopes.size)
  for condition in index.scopes[rule].conditions {
    invariant every other in 0..index.scopes.size {
      if every needed in own.conditions {
        mentions(index.scopes[other].conditions, needed.dimension)
      } {
        found.has(other)
      }
    }

    found.retain_all(index.mentioning(condition.dimension))
  }

  found
}

// A rule that's ahead of this one in the precedence mentions the dimension that decides, and each
// weightier one in which this one lacks a value.
fn may_be_ahead(index: Index, precedence: [Size], rule: Size) -> BitSet {
  proved require rule < index.scopes.size
  proved require precedence.all(dimension => dimension < index.dimension_count())
  spec own = index.scopes[rule].region

  claim every other in 0..index.scopes.size {
    every place in 0..precedence.size {
      if is_ahead_at(index.scopes[other].region, own, precedence, place) { result.has(other) }
    }
  }

  var found = BitSet.new()
  for at, dimension in precedence {
    invariant every other in 0..index.scopes.size {
      every place in 0..at {
        if is_ahead_at(index.scopes[other].region, own, precedence, place) { found.has(other) }
      }
    }

    found.add_all(index.mentioning(dimension))
    prove every other in 0..index.scopes.size {
      found.has(other) or index.space.is_within_in(index.scopes[other].region, dimension)
    }

    if index.scopes[rule].condition_on(dimension) is some(condition) and not condition.lists_all {
      prove not index.space.has_values_within(own, dimension)
      prove every other in 0..index.scopes.size {
        found.has(other) or not index.scopes[other].region.has_values_within(own, dimension)
      }

      break
    }
  }

  found
}

// Each set has the rules that beat its key, as far as they match any point in common.
pub spec fn lists_stronger(
  scopes: [Scope],
  precedence: [Size],
  stronger: Map<Size, BitSet>,
) -> Bool {
  every rule, others in stronger {
    rule < scopes.size and has_stronger(scopes, precedence, scopes[rule], others)
  }
}

spec fn has_stronger(scopes: [Scope], precedence: [Size], scope: Scope, stronger: BitSet) -> Bool {
  (every listed: Size {
    if stronger.has(listed) { listed < scopes.size }
  })
    and every other in 0..scopes.size {
      every point: Point {
        if scope.has_point(point) and scopes[other].has_point(point) {
          stronger.has(other) == beats(scopes[other].region, scope.region, precedence)
        }
      }
    }
}

// Which rules are the winners, and where. A rule is a position in a list of scopes, and its value
// plays no part here.

import bitset { BitSet }
import ./index { Index }
import ./precedence { Advantage, advantage, beating_is_an_order, beats, is_ahead_at, is_reason }
import ./region { Point, Region, subset_is_within }
import ./scope { Scope, conditions_decide, conditions_give_the_points, mentions, share_a_space }
import ./search

// A rule that matches but doesn't win, the first winner that beats it, and why that does.
pub data Defeat { loser: Size, winner: Size, reason: Advantage }

// The rule matches the point, and no rule that matches it beats the rule.
pub spec fn wins_at(scopes: [Scope], precedence: [Size], rule: Int, point: [Size]) -> Bool {
  0 <= rule < scopes.size and scopes[rule].has_point(point) and every other in 0..scopes.size {
    not (scopes[other].has_point(point)
      and beats(scopes[other].region, scopes[rule].region, precedence))
  }
}

// The rule matches the point, and no rule that matches it has a strict subset of the rule's points.
spec fn is_most_specific_at(scopes: [Scope], rule: Int, point: [Size]) -> Bool {
  0 <= rule < scopes.size and scopes[rule].has_point(point) and every other in 0..scopes.size {
    not (scopes[other].has_point(point)
      and scopes[other].region.is_strict_subset_of(scopes[rule].region))
  }
}

pub spec fn loses_at(scopes: [Scope], precedence: [Size], rule: Int, point: [Size]) -> Bool {
  0 <= rule < scopes.size
    and scopes[rule].has_point(point)
    and not wins_at(scopes, precedence, rule, point)
}

// All that the defeat says is so at the point.
pub spec fn Defeat.holds_at(self, scopes: [Scope], precedence: [Size], point: [Size]) -> Bool {
  loses_at(scopes, precedence, @loser, point)
    and wins_at(scopes, precedence, @winner, point)
    and beats(scopes[@winner].region, scopes[@loser].region, precedence)
    and is_reason(scopes[@winner].region, scopes[@loser].region, precedence, @reason)
    and every earlier in 0..@winner {
      not (wins_at(scopes, precedence, earlier, point)
        and beats(scopes[earlier].region, scopes[@loser].region, precedence))
    }
}

// This is always so of a setting's scopes and a context that it accepts.
spec fn share_a_space_with(scopes: [Scope], point: [Size]) -> Bool {
  share_a_space(scopes) and every scope in scopes { scope.space.has_point(point) }
}

pub spec fn is_ascending(rules: [Size]) -> Bool {
  every later in 0..rules.size {
    every earlier in 0..later { rules[earlier] < rules[later] }
  }
}

// Each set has the rules that beat its key, as far as they match any point in common.
pub spec fn lists_stronger(
  scopes: [Scope],
  precedence: [Size],
  stronger: Map<Size, BitSet>,
) -> Bool {
  every rule, others in stronger {
    rule < scopes.size and has_stronger(scopes, precedence, scopes[rule], others)
  }
}

spec fn has_stronger(scopes: [Scope], precedence: [Size], scope: Scope, stronger: BitSet) -> Bool {
  (every listed: Size {
    if stronger.has(listed) { listed < scopes.size }
  })
    and every other in 0..scopes.size {
      every point: Point {
        if scope.has_point(point) and scopes[other].has_point(point) {
          stronger.has(other) == beats(scopes[other].region, scope.region, precedence)
        }
      }
    }
}

// Returns the rules that match the point and that no rule which matches it beats, in order.
pub fn winners(scopes: [Scope], precedence: [Size], point: Point) -> List<Size> {
  require scopes.all(scope => scope.dimension_count == point.size)
  require precedence.all(dimension => dimension < point.size)
  spec fits = share_a_space_with(scopes, point)

  // A later claim implies this one, but is too long to prove an index in an importer's release.
  claim result.all(rule => rule < scopes.size)
  claim every rule in result { scopes[rule].admits(point) }
  claim if fits {
    every rule in result { wins_at(scopes, precedence, rule, point) }
  }

  claim if fits {
    every rule in 0..scopes.size {
      if wins_at(scopes, precedence, rule, point) { result.has(rule) }
    }
  }

  claim is_ascending(result)
  claim if fits and any scope in scopes { scope.has_point(point) } { not result.is_empty() } by {
    each_loser_has_a_winner(scopes, precedence, point)
  }

  // Rules that don't match are never compared, so each costs a lookup only one test.
  claim before Scope.is_narrower_than(a, b) { a.admits(point) and b.admits(point) }
  claim before advantage(a, b, _) { a.admits(point) and b.admits(point) }

  // A precedence only chooses among these, so a setting that has none pays nothing more.
  candidates = most_specific(scopes, point)
  if precedence.is_empty() { return candidates }

  proof each_loser_has_a_winner(scopes, precedence, point)
  prove if fits {
    every rule in 0..scopes.size {
      if wins_at(scopes, precedence, rule, point) { candidates.has(rule) }
    }
  }

  prove if fits {
    every rule in candidates {
      if not wins_at(scopes, precedence, rule, point) {
        any other in candidates { beats(scopes[other].region, scopes[rule].region, precedence) }
      }
    }
  }

  prove if fits {
    every rule in candidates { scopes[rule].region.is_inhabited() }
  }

  candidates.filter(rule => {
    candidates.all(other => advantage(scopes[other], scopes[rule], precedence) is none)
  })
}

// Returns the rules that match the point and have no narrower rule that matches it, in order.
fn most_specific(scopes: [Scope], point: Point) -> List<Size> {
  require scopes.all(scope => scope.dimension_count == point.size)
  spec fits = share_a_space_with(scopes, point)

  claim result.all(rule => rule < scopes.size)
  claim every rule in result { scopes[rule].admits(point) }
  claim if fits {
    every rule in result { is_most_specific_at(scopes, rule, point) }
  }

  claim if fits {
    every rule in 0..scopes.size {
      if is_most_specific_at(scopes, rule, point) { result.has(rule) }
    }
  }

  claim is_ascending(result)

  var matching = List<Size>()
  for rule, scope in scopes {
    invariant every found in matching { found < rule and scopes[found].admits(point) }
    invariant if fits {
      every found in matching { scopes[found].has_point(point) }
    }

    invariant if fits {
      every done in 0..rule {
        if scopes[done].has_point(point) { matching.has(done) }
      }
    }

    invariant is_ascending(matching)

    if scope.contains(point) { matching.push(rule) }
  }

  matching.filter(rule => not matching.any(other => scopes[other].is_narrower_than(scopes[rule])))
}

// Returns the defeat of each rule that matches the point and isn't a winner, in order.
pub fn defeats(scopes: [Scope], precedence: [Size], point: Point) -> List<Defeat> {
  require scopes.all(scope => scope.dimension_count == point.size)
  require precedence.all(dimension => dimension < point.size)
  spec fits = share_a_space_with(scopes, point)

  claim result.all(defeat => defeat.loser < scopes.size and defeat.winner < scopes.size)
  claim result.all(defeat => defeat.reason is not :dimension(dimension) or dimension < point.size)
  claim if fits {
    every defeat in result { defeat.holds_at(scopes, precedence, point) }
  }

  claim if fits {
    every rule in 0..scopes.size {
      if loses_at(scopes, precedence, rule, point) {
        any defeat in result { defeat.loser == rule }
      }
    }
  }

  claim every later in 0..result.size {
    every earlier in 0..later { result[earlier].loser < result[later].loser }
  }

  claim before advantage(a, b, _) { a.admits(point) and b.admits(point) }

  // Beating is transitive, so a rule that any match beats is beaten by one of the winners too.
  proof each_loser_has_a_winner(scopes, precedence, point)
  winning = winners(scopes, precedence, point)
  var found = List<Defeat>()
  for loser, scope in scopes {
    // The defeats so far are true, and are those of just the losers before this one.
    invariant every defeat in found { defeat.loser < loser }
    invariant if fits {
      every defeat in found { defeat.holds_at(scopes, precedence, point) }
    }

    invariant if fits {
      every done in 0..loser {
        if loses_at(scopes, precedence, done, point) {
          any defeat in found { defeat.loser == done }
        }
      }
    }

    if not scope.contains(point) { continue }
    for at, winner in winning {
      invariant if fits {
        every earlier in winning[..at] {
          not beats(scopes[earlier].region, scope.region, precedence)
        }
      }

      reason = advantage(scopes[winner], scope, precedence) else continue
      found.push(Defeat { loser, winner, reason })
      break
    }
  }

  found
}

fn rules_that_beat(index: Index, precedence: [Size], rule: Size) -> BitSet {
  require rule < index.scopes.size
  proved require precedence.all(dimension => dimension < index.dimension_count())
  claim has_stronger(index.scopes, precedence, index.scopes[rule], result)

  scope = index.scopes[rule]
  others = challengers(index, precedence, rule).list()
  var stronger = BitSet.new()
  for at, other in others {
    invariant every listed: Size {
      if stronger.has(listed) { listed < index.scopes.size }
    }

    invariant every done in 0..index.scopes.size {
      if scope.region.is_inhabited() and index.scopes[done].region.is_inhabited() {
        stronger.has(done)
          == (others[..at].has(done) and beats(index.scopes[done].region, scope.region, precedence))
      }
    }

    if advantage(index.scopes[other], scope, precedence) is not none { stronger.add(other) }
  }

  stronger
}

// Returns every rule that overlaps this one and beats it, and perhaps some others. It goes by the
// dimensions that they mention, so two long lists of rules that merely cross aren't compared.
fn challengers(index: Index, precedence: [Size], rule: Size) -> BitSet {
  proved require rule < index.scopes.size
  proved require precedence.all(dimension => dimension < index.dimension_count())
  claim every other: Size {
    if result.has(other) { other < index.scopes.size }
  }

  claim every other in 0..index.scopes.size {
    every point: Point {
      if index.scopes[rule].has_point(point)
          and index.scopes[other].has_point(point)
          and beats(index.scopes[other].region, index.scopes[rule].region, precedence) {
        result.has(other)
      }
    }
  }

  near = index.near(index.region_of(rule))
  var found = may_be_ahead(index, precedence, rule)
  found.add_all(may_be_narrower(index, rule))
  found.retain_all(near)
  found
}

// A more specific rule mentions every dimension that this one does.
fn may_be_narrower(index: Index, rule: Size) -> BitSet {
  proved require rule < index.scopes.size
  spec own = index.scopes[rule]

  claim every other in 0..index.scopes.size {
    if index.scopes[other].region.is_inhabited()
        and index.scopes[other].region.is_subset_of(own.region) {
      result.has(other)
    }
  } by {
    subset_is_within(index.scopes[other].region, own.region)
    conditions_decide(index.scopes[other], own)
  }

  var found = BitSet.new().complement(index.scopes.size)
  for condition in index.scopes[rule].conditions {
    invariant every other in 0..index.scopes.size {
      if every needed in own.conditions {
        mentions(index.scopes[other].conditions, needed.dimension)
      } {
        found.has(other)
      }
    }

    found.retain_all(index.mentioning(condition.dimension))
  }

  found
}

// A rule that's ahead of this one in the precedence mentions the dimension that decides, and each
// weightier one in which this one lacks a value.
fn may_be_ahead(index: Index, precedence: [Size], rule: Size) -> BitSet {
  proved require rule < index.scopes.size
  proved require precedence.all(dimension => dimension < index.dimension_count())
  spec own = index.scopes[rule].region

  claim every other in 0..index.scopes.size {
    every place in 0..precedence.size {
      if is_ahead_at(index.scopes[other].region, own, precedence, place) { result.has(other) }
    }
  }

  var found = BitSet.new()
  for at, dimension in precedence {
    invariant every other in 0..index.scopes.size {
      every place in 0..at {
        if is_ahead_at(index.scopes[other].region, own, precedence, place) { found.has(other) }
      }
    }

    found.add_all(index.mentioning(dimension))
    prove every other in 0..index.scopes.size {
      found.has(other) or index.space.is_within_in(index.scopes[other].region, dimension)
    }

    if index.scopes[rule].condition_on(dimension) is some(condition) and not condition.lists_all {
      prove not index.space.has_values_within(own, dimension)
      prove every other in 0..index.scopes.size {
        found.has(other) or not index.scopes[other].region.has_values_within(own, dimension)
      }

      break
    }
  }

  found
}

// Returns the rules after this one that match any point in common with it, in order.
pub fn later_overlapping(index: Index, rule: Size) -> List<Size> {
  require rule < index.scopes.size
  claim result.all(other => rule < other < index.scopes.size)
  claim is_ascending(result)
  claim every other in rule + 1..index.scopes.size {
    every point: Point {
      if index.scopes[rule].has_point(point) and index.scopes[other].has_point(point) {
        result.has(other)
      }
    }
  }

  // The filter drops nothing, but makes the first claim quick enough for an importer's release.
  index.later_overlapping(rule).list().filter(other => rule < other < index.scopes.size)
}

// Returns a point where rules a and b are both winners, if there is one. That's a point in both
// their scopes, and in none that beats either. `stronger` keeps the rules that beat each one, from
// the first pair that needs them.
pub fn tied_point(
  index: Index,
  precedence: [Size],
  edit stronger: Map<Size, BitSet>,
  a: Size,
  b: Size,
) -> Point? {
  proved require a < index.scopes.size and b < index.scopes.size
  proved require precedence.all(dimension => dimension < index.dimension_count())
  proved require lists_stronger(index.scopes, precedence, stronger)
  claim lists_stronger(index.scopes, precedence, stronger)
  claim if result is some(point) {
    wins_at(index.scopes, precedence, a, point) and wins_at(index.scopes, precedence, b, point)
  } else {
    every point: Point {
      not (wins_at(index.scopes, precedence, a, point)
        and wins_at(index.scopes, precedence, b, point))
    }
  }

  // The search would find this too, but only after listing all that a broad rule gives way to.
  if advantage(index.scopes[a], index.scopes[b], precedence) is not none { return none }
  if advantage(index.scopes[b], index.scopes[a], precedence) is not none { return none }

  if not stronger.has(a) { stronger[a] = rules_that_beat(index, precedence, a) }
  if not stronger.has(b) { stronger[b] = rules_that_beat(index, precedence, b) }

  // A broad rule may give way to thousands, of which only those near the overlap can matter.
  overlap = index.scopes[a].part_of(index.region_of(b))
  var overriding = copy stronger[a]
  overriding.add_all(stronger[b])
  overriding.retain_all(index.near(overlap))
  covers = overriding.list()
  prove every point: Point {
    overlap.has_point(point)
      == (index.scopes[a].has_point(point) and index.scopes[b].has_point(point))
  }

  prove every scope in index.scopes {
    every point: Point {
      if overlap.has_point(point) { scope.admits(point) == scope.has_point(point) }
    }
  } by {
    conditions_give_the_points(scope)
  }

  prove has_stronger(index.scopes, precedence, index.scopes[a], stronger[a])
  prove has_stronger(index.scopes, precedence, index.scopes[b], stronger[b])
  prove every point: Point {
    if overlap.has_point(point) {
      search.is_covered(index.scopes, covers, point)
        == not (wins_at(index.scopes, precedence, a, point)
          and wins_at(index.scopes, precedence, b, point))
    }
  }

  search.uncovered_point(overlap, index.scopes, covers)
}

// Whether the rule is a winner anywhere, which is at a point of its scope that's in none that
// beats it.
pub fn ever_wins(index: Index, precedence: [Size], rule: Size) -> Bool {
  require rule < index.scopes.size
  proved require precedence.all(dimension => dimension < index.dimension_count())
  claim result == any point: Point { wins_at(index.scopes, precedence, rule, point) }

  stronger = rules_that_beat(index, precedence, rule).list()
  prove every scope in index.scopes {
    every point: Point {
      scope.has_point(point) == (index.space.has_point(point) and scope.admits(point))
    }
  }

  search.uncovered_point(index.region_of(rule), index.scopes, stronger) is not none
}

// If a match beats the rival, a winner does too, since beating is transitive and has no cycles.
proof fn some_winner_beats(scopes: [Scope], precedence: [Size], point: [Size], rival: Region) {
  decreases scopes.size
  require every dimension in precedence { dimension < point.size }
  require rival.has_point(point)
  claim if any other in 0..scopes.size {
    scopes[other].has_point(point) and beats(scopes[other].region, rival, precedence)
  } {
    any rule in 0..scopes.size {
      wins_at(scopes, precedence, rule, point) and beats(scopes[rule].region, rival, precedence)
    }
  }

  if scopes.is_empty() { return }
  last = scopes.size - 1
  some_winner_beats(scopes[..last], precedence, point, rival)
  beating_is_an_order(precedence, point)
  prove every rule in 0..last {
    if wins_at(scopes[..last], precedence, rule, point)
        and not wins_at(scopes, precedence, rule, point) {
      wins_at(scopes, precedence, last, point)
        and beats(scopes[last].region, scopes[rule].region, precedence)
    }
  }
}

proof fn each_loser_has_a_winner(scopes: [Scope], precedence: [Size], point: [Size]) {
  require every dimension in precedence { dimension < point.size }
  claim every loser in 0..scopes.size {
    if loses_at(scopes, precedence, loser, point) {
      any rule in 0..scopes.size {
        wins_at(scopes, precedence, rule, point)
          and beats(scopes[rule].region, scopes[loser].region, precedence)
      }
    }
  } by {
    if scopes[loser].has_point(point) {
      some_winner_beats(scopes, precedence, point, scopes[loser].region)
    }
  }
}

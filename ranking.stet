// Which rules are the winners, and where. A rule is a position in a list of regions, and its value
// plays no part here.

import bitset { BitSet }
import ./index { Index }
import ./precedence { Advantage, advantage, beating_is_an_order, beats, is_reason }
import ./region { Point, Region, have_dimensions }
import ./search

// A rule that matches but doesn't win, the first winner that beats it, and why that does.
pub data Defeat { loser: Size, winner: Size, reason: Advantage }

// The rule matches the point, and no rule that matches it beats the rule.
pub spec fn wins_at(regions: [Region], precedence: [Size], rule: Int, point: [Size]) -> Bool {
  0 <= rule < regions.size and regions[rule].has_point(point) and every other in 0..regions.size {
    not (regions[other].has_point(point) and beats(regions[other], regions[rule], precedence))
  }
}

// The rule matches the point, and no rule that matches it has a strict subset of the rule's points.
spec fn is_most_specific_at(regions: [Region], rule: Int, point: [Size]) -> Bool {
  0 <= rule < regions.size and regions[rule].has_point(point) and every other in 0..regions.size {
    not (regions[other].has_point(point) and regions[other].is_strict_subset_of(regions[rule]))
  }
}

pub spec fn loses_at(regions: [Region], precedence: [Size], rule: Int, point: [Size]) -> Bool {
  0 <= rule < regions.size
    and regions[rule].has_point(point)
    and not wins_at(regions, precedence, rule, point)
}

// All that the defeat says is so at the point.
pub spec fn Defeat.holds_at(self, regions: [Region], precedence: [Size], point: [Size]) -> Bool {
  loses_at(regions, precedence, @loser, point)
    and wins_at(regions, precedence, @winner, point)
    and beats(regions[@winner], regions[@loser], precedence)
    and is_reason(regions[@winner], regions[@loser], precedence, @reason)
    and every earlier in 0..@winner {
      not (wins_at(regions, precedence, earlier, point)
        and beats(regions[earlier], regions[@loser], precedence))
    }
}

pub spec fn is_ascending(rules: [Size]) -> Bool {
  every later in 0..rules.size {
    every earlier in 0..later { rules[earlier] < rules[later] }
  }
}

// `stronger[rule]` has the rules that beat that rule, as far as they match any point in common.
pub spec fn lists_stronger(regions: [Region], precedence: [Size], stronger: [BitSet]) -> Bool {
  stronger.size == regions.size and every rule in 0..regions.size {
    has_stronger(regions, precedence, regions[rule], stronger[rule])
  }
}

spec fn has_stronger(
  regions: [Region],
  precedence: [Size],
  region: Region,
  stronger: BitSet,
) -> Bool {
  (every listed: Size {
    if stronger.has(listed) { listed < regions.size }
  })
    and every other in 0..regions.size {
      every point: Point {
        if region.has_point(point) and regions[other].has_point(point) {
          stronger.has(other) == beats(regions[other], region, precedence)
        }
      }
    }
}

// Returns the rules that match the point and that no rule which matches it beats, in order.
pub fn winners(regions: [Region], precedence: [Size], point: Point) -> List<Size> {
  require regions.all(region => region.allowed.size == point.size)
  require precedence.all(dimension => dimension < point.size)

  // The next claim implies this one, but is too long to prove an index in an importer's release.
  claim result.all(rule => rule < regions.size)
  claim every rule in result { wins_at(regions, precedence, rule, point) }
  claim every rule in 0..regions.size {
    if wins_at(regions, precedence, rule, point) { result.has(rule) }
  }

  claim is_ascending(result)
  claim if any region in regions { region.has_point(point) } { not result.is_empty() } by {
    each_loser_has_a_winner(regions, precedence, point)
  }

  // Rules that don't match are never compared, so each costs a lookup only one test.
  claim before Region.is_narrower_than(a, b) { a.has_point(point) and b.has_point(point) }
  claim before advantage(a, b, _) { a.has_point(point) and b.has_point(point) }

  // A precedence only chooses among these, so a setting that has none pays nothing more.
  candidates = most_specific(regions, point)
  if precedence.is_empty() { return candidates }

  proof each_loser_has_a_winner(regions, precedence, point)
  prove every rule in 0..regions.size {
    if wins_at(regions, precedence, rule, point) { candidates.has(rule) }
  }

  prove every rule in candidates {
    if not wins_at(regions, precedence, rule, point) {
      any other in candidates { beats(regions[other], regions[rule], precedence) }
    }
  }

  prove every rule in candidates { regions[rule].is_inhabited() }
  candidates.filter(rule => {
    candidates.all(other => advantage(regions[other], regions[rule], precedence) is none)
  })
}

// Returns the rules that match the point and have no narrower rule that matches it, in order.
fn most_specific(regions: [Region], point: Point) -> List<Size> {
  require regions.all(region => region.allowed.size == point.size)
  claim result.all(rule => rule < regions.size)
  claim every rule in result { is_most_specific_at(regions, rule, point) }
  claim every rule in 0..regions.size {
    if is_most_specific_at(regions, rule, point) { result.has(rule) }
  }

  claim is_ascending(result)

  var matching = List<Size>()
  for rule, region in regions {
    invariant every found in matching { found < rule and regions[found].has_point(point) }
    invariant every done in 0..rule {
      if regions[done].has_point(point) { matching.has(done) }
    }

    invariant is_ascending(matching)

    if region.contains(point) { matching.push(rule) }
  }

  matching.filter(rule => not matching.any(other => regions[other].is_narrower_than(regions[rule])))
}

// Returns the defeat of each rule that matches the point and isn't a winner, in order.
pub fn defeats(regions: [Region], precedence: [Size], point: Point) -> List<Defeat> {
  require regions.all(region => region.allowed.size == point.size)
  require precedence.all(dimension => dimension < point.size)
  claim result.all(defeat => defeat.loser < regions.size and defeat.winner < regions.size)
  claim result.all(defeat => defeat.reason is not :dimension(dimension) or dimension < point.size)
  claim every defeat in result { defeat.holds_at(regions, precedence, point) }
  claim every rule in 0..regions.size {
    if loses_at(regions, precedence, rule, point) {
      any defeat in result { defeat.loser == rule }
    }
  }

  claim every later in 0..result.size {
    every earlier in 0..later { result[earlier].loser < result[later].loser }
  }

  claim before advantage(a, b, _) { a.has_point(point) and b.has_point(point) }

  // Beating is transitive, so a rule that any match beats is beaten by one of the winners too.
  proof each_loser_has_a_winner(regions, precedence, point)
  winning = winners(regions, precedence, point)
  var found = List<Defeat>()
  for loser, region in regions {
    invariant every defeat in found {
      defeat.loser < loser and defeat.holds_at(regions, precedence, point)
    }

    invariant every done in 0..loser {
      if loses_at(regions, precedence, done, point) {
        any defeat in found { defeat.loser == done }
      }
    }

    if not region.contains(point) { continue }
    for at, winner in winning {
      invariant every earlier in winning[..at] { not beats(regions[earlier], region, precedence) }

      reason = advantage(regions[winner], region, precedence) else continue
      found.push(Defeat { loser, winner, reason })
      break
    }
  }

  found
}

// Returns, for each rule, the rules that beat it. An audit works this out once for all pairs.
pub fn stronger_rules(index: Index, precedence: [Size]) -> List<BitSet> {
  require precedence.all(dimension => dimension < index.dimension_count())
  claim lists_stronger(index.regions, precedence, result)

  List.filled_by(index.regions.size, rule => rules_that_beat(index, precedence, rule))
}

fn rules_that_beat(index: Index, precedence: [Size], rule: Size) -> BitSet {
  require rule < index.regions.size
  require precedence.all(dimension => dimension < index.dimension_count())
  claim has_stronger(index.regions, precedence, index.regions[rule], result)

  region = index.regions[rule]
  near = index.near(region).list()
  BitSet.of(near.filter(other => advantage(index.regions[other], region, precedence) is not none))
}

// Returns the rules after this one that match any point in common with it, in order.
pub fn later_overlapping(index: Index, rule: Size) -> List<Size> {
  require rule < index.regions.size
  claim result.all(other => rule < other < index.regions.size)
  claim is_ascending(result)
  claim every other in rule + 1..index.regions.size {
    every point: Point {
      if index.regions[rule].has_point(point) and index.regions[other].has_point(point) {
        result.has(other)
      }
    }
  }

  region = index.regions[rule]
  index.near(region).list().filter(other => other > rule and index.regions[other].overlaps(region))
}

// Returns a point where rules a and b are both winners, if there is one. That's a point in both
// their regions, and in none that beats either.
pub fn tied_point(
  index: Index,
  precedence: [Size],
  stronger: [BitSet],
  a: Size,
  b: Size,
) -> Point? {
  proved require a < index.regions.size and b < index.regions.size
  proved require lists_stronger(index.regions, precedence, stronger)
  claim if result is some(point) {
    wins_at(index.regions, precedence, a, point) and wins_at(index.regions, precedence, b, point)
  } else {
    every point: Point {
      not (wins_at(index.regions, precedence, a, point)
        and wins_at(index.regions, precedence, b, point))
    }
  }

  // The search would find this too, but only after listing all that a broad rule gives way to.
  if stronger[a].has(b) or stronger[b].has(a) { return none }

  // A broad rule may give way to thousands, of which only those near the overlap can matter.
  overlap = index.regions[a].intersection(index.regions[b])
  var overriding = copy stronger[a]
  overriding.add_all(stronger[b])
  overriding.retain_all(index.near(overlap))
  search.uncovered_point(overlap, index.regions, overriding.list())
}

// Whether the rule is a winner anywhere, which is at a point of its region that's in none that
// beats it.
pub fn ever_wins(index: Index, precedence: [Size], rule: Size) -> Bool {
  require rule < index.regions.size
  require precedence.all(dimension => dimension < index.dimension_count())
  claim result == any point: Point { wins_at(index.regions, precedence, rule, point) }

  stronger = rules_that_beat(index, precedence, rule).list()
  search.uncovered_point(index.regions[rule], index.regions, stronger) is not none
}

// If a match beats the rival, a winner does too, since beating is transitive and has no cycles.
proof fn some_winner_beats(regions: [Region], precedence: [Size], point: [Size], rival: Region) {
  decreases regions.size
  require every dimension in precedence { dimension < point.size }
  require rival.has_point(point)
  claim if any other in 0..regions.size {
    regions[other].has_point(point) and beats(regions[other], rival, precedence)
  } {
    any rule in 0..regions.size {
      wins_at(regions, precedence, rule, point) and beats(regions[rule], rival, precedence)
    }
  }

  if regions.is_empty() { return }
  last = regions.size - 1
  some_winner_beats(regions[..last], precedence, point, rival)
  beating_is_an_order(precedence, point)
  prove every rule in 0..last {
    if wins_at(regions[..last], precedence, rule, point)
        and not wins_at(regions, precedence, rule, point) {
      wins_at(regions, precedence, last, point) and beats(regions[last], regions[rule], precedence)
    }
  }
}

proof fn each_loser_has_a_winner(regions: [Region], precedence: [Size], point: [Size]) {
  require every dimension in precedence { dimension < point.size }
  claim every loser in 0..regions.size {
    if loses_at(regions, precedence, loser, point) {
      any rule in 0..regions.size {
        wins_at(regions, precedence, rule, point)
          and beats(regions[rule], regions[loser], precedence)
      }
    }
  } by {
    if regions[loser].has_point(point) {
      some_winner_beats(regions, precedence, point, regions[loser])
    }
  }
}

// Which rules are the most specific, and where. A rule is a position in a list of regions, and its
// value plays no part here.

import bitset { BitSet }
import ./index { Index }
import ./region { Point, Region, have_dimensions }
import ./search

// The rule matches the point, and no rule that matches it has a strict subset of the rule's points.
pub spec fn wins_at(regions: [Region], rule: Int, point: [Size]) -> Bool {
  0 <= rule < regions.size and regions[rule].has_point(point) and every other in 0..regions.size {
    not (regions[other].has_point(point) and regions[other].is_strict_subset_of(regions[rule]))
  }
}

pub spec fn is_ascending(rules: [Size]) -> Bool {
  every later in 0..rules.size {
    every earlier in 0..later { rules[earlier] < rules[later] }
  }
}

// `narrower[rule]` has the rules that override that rule, as far as they both match anything.
pub spec fn lists_narrower(regions: [Region], narrower: [BitSet]) -> Bool {
  narrower.size == regions.size
    and every rule in 0..regions.size { has_narrower(regions, regions[rule], narrower[rule]) }
}

spec fn has_narrower(regions: [Region], region: Region, narrower: BitSet) -> Bool {
  (every listed: Size {
    if narrower.has(listed) { listed < regions.size }
  })
    and every other in 0..regions.size {
      if region.is_inhabited() and regions[other].is_inhabited() {
        narrower.has(other) == regions[other].is_strict_subset_of(region)
      }
    }
}

// Returns the rules that match the point and have no narrower rule that matches it, in order.
pub fn most_specific(regions: [Region], point: Point) -> List<Size> {
  require regions.all(region => region.allowed.size == point.size)

  // The next claim implies this one, but is too long to prove an index in an importer's release.
  claim result.all(rule => rule < regions.size)
  claim every rule in result { wins_at(regions, rule, point) }
  claim every rule in 0..regions.size {
    if wins_at(regions, rule, point) { result.has(rule) }
  }

  claim is_ascending(result)
  claim if any region in regions { region.has_point(point) } { not result.is_empty() } by {
    some_rule_wins(regions, point)
  }

  // Rules that don't match are never compared, so each costs a lookup only one test.
  claim before Region.is_narrower_than(a, b) { a.has_point(point) and b.has_point(point) }

  var matching = List<Size>()
  for rule, region in regions {
    invariant every found in matching { found < rule and regions[found].has_point(point) }
    invariant every done in 0..rule {
      if regions[done].has_point(point) { matching.has(done) }
    }

    invariant is_ascending(matching)

    if region.contains(point) { matching.push(rule) }
  }

  matching.filter(rule => not matching.any(other => regions[other].is_narrower_than(regions[rule])))
}

// Returns, for each rule, the rules that are narrower. An audit works this out once for all pairs.
pub fn narrower_rules(index: Index) -> List<BitSet> {
  claim lists_narrower(index.regions, result)

  List.filled_by(index.regions.size, rule => rules_narrower_than(index, rule))
}

fn rules_narrower_than(index: Index, rule: Size) -> BitSet {
  require rule < index.regions.size
  claim has_narrower(index.regions, index.regions[rule], result)

  region = index.regions[rule]
  BitSet.of(
    index.near(region).list().filter(other => index.regions[other].is_narrower_than(region))
  )
}

// Returns the rules after this one that match any point in common with it, in order.
pub fn later_overlapping(index: Index, rule: Size) -> List<Size> {
  require rule < index.regions.size
  claim result.all(other => rule < other < index.regions.size)
  claim is_ascending(result)
  claim every other in rule + 1..index.regions.size {
    every point: Point {
      if index.regions[rule].has_point(point) and index.regions[other].has_point(point) {
        result.has(other)
      }
    }
  }

  region = index.regions[rule]
  index.near(region).list().filter(other => other > rule and index.regions[other].overlaps(region))
}

// Returns a point where rules a and b are both among the most specific, if there is one. That's a
// point in both their regions, and in none that's narrower than either.
pub fn tied_point(index: Index, narrower: [BitSet], a: Size, b: Size) -> Point? {
  proved require a < index.regions.size and b < index.regions.size
  proved require lists_narrower(index.regions, narrower)
  claim if result is some(point) {
    wins_at(index.regions, a, point) and wins_at(index.regions, b, point)
  } else {
    every point: Point {
      not (wins_at(index.regions, a, point) and wins_at(index.regions, b, point))
    }
  }

  // The search would find this too, but only after listing all that a broad rule gives way to.
  if narrower[a].has(b) or narrower[b].has(a) { return none }

  // A broad rule may give way to thousands, of which only those near the overlap can matter.
  overlap = index.regions[a].intersection(index.regions[b])
  var overriding = copy narrower[a]
  overriding.add_all(narrower[b])
  overriding.retain_all(index.near(overlap))
  search.uncovered_point(overlap, index.regions, overriding.list())
}

// If any rule matches, one of those that match has none narrower, as strict subsets have no cycles.
proof fn some_rule_wins(regions: [Region], point: [Size]) {
  decreases regions.size
  claim if any region in regions { region.has_point(point) } {
    any rule in 0..regions.size { wins_at(regions, rule, point) }
  }

  if regions.is_empty() { return }
  last = regions.size - 1
  some_rule_wins(regions[..last], point)
  prove every rule in 0..last {
    if wins_at(regions[..last], rule, point) {
      wins_at(regions, rule, point) or wins_at(regions, last, point)
    }
  }
}

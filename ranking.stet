// Which rules are the most specific, and where. A rule is a position in a list of regions, and its
// value plays no part here.

import bitset { BitSet }
import ./region { Point, Region }
import ./search

// Returns the rules that match the point and have no narrower rule that matches it, in order.
pub fn most_specific(regions: [Region], point: Point) -> List<Size> {
  var matching = List<Size>()
  for rule, region in regions {
    if region.contains(point) { matching.push(rule) }
  }

  matching.filter(rule => not matching.any(other => regions[other].is_narrower_than(regions[rule])))
}

// Returns, for each rule, the rules that are narrower. An audit works this out once for all pairs.
pub fn narrower_rules(regions: [Region]) -> List<BitSet> {
  regions.map(region => {
    var narrower = BitSet.new()
    for rule, other in regions {
      if other.is_narrower_than(region) { narrower.add(rule) }
    }

    narrower
  })
}

// Returns a point where rules a and b are both among the most specific, if there is one. That's a
// point in both their regions, and in none that's narrower than either.
pub fn tied_point(regions: [Region], narrower: [BitSet], a: Size, b: Size) -> Point? {
  // The search would find this too, but only after listing all that a broad rule gives way to.
  if narrower[a].has(b) or narrower[b].has(a) { return none }

  var overriding = copy narrower[a]
  overriding.add_all(narrower[b])
  search.uncovered_point(regions[a].intersection(regions[b]), regions, overriding.list())
}

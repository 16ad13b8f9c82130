// Which rules are the most specific, and where. A rule is a position in a list of regions, and its
// value plays no part here.

import ./region { Point, Region }

// Returns the rules that match the point and have no narrower rule that matches it, in order.
pub fn most_specific(regions: [Region], point: Point) -> List<Size> {
  var matching = List<Size>()
  for rule, region in regions {
    if region.contains(point) { matching.push(rule) }
  }

  matching.filter(rule => not matching.any(other => regions[other].is_narrower_than(regions[rule])))
}

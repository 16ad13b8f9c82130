// Why the search ends. None of this runs.

part of search

// How many of the covers' edges run through the region. Taking values away never adds one, and a
// split takes one away from both halves.
spec fn cuts(region: Region, regions: [Region]) -> Int {
  claim result >= 0

  regions.sum(cover => cuts_by(region, cover))
}

spec fn cuts_by(region: Region, cover: Region) -> Int {
  claim result >= 0

  range_list(0, region.allowed.size).sum(dimension => Int(is_cut(region, cover, dimension)))
}

// A piece's two halves each weigh at most a third as much as it does, so each pass of the search
// makes the stack lighter.
spec fn Piece.weight(self, regions: [Region]) -> Int {
  claim result >= 1

  Int(3).power(cuts(@region, regions))
}

// The part has only values that the whole has. Unlike a subset of the points, this says something
// of an empty region too.
spec fn is_part_of(part: Region, whole: Region) -> Bool {
  part.allowed.size == whole.allowed.size and every dimension in 0..part.allowed.size {
    every value: Size {
      if part.allowed[dimension].has(value) { whole.allowed[dimension].has(value) }
    }
  }
}

proof fn part_is_no_heavier(part: Piece, whole: Piece, regions: [Region]) {
  require is_part_of(part.region, whole.region)
  claim part.weight(regions) <= whole.weight(regions)

  prove every cover in regions { cuts_by(part.region, cover) <= cuts_by(whole.region, cover) } by {
    part_has_no_more_cuts(part.region, whole.region, cover)
  }

  power_grows_with_exponent(3, cuts(part.region, regions), cuts(whole.region, regions))
}

proof fn half_is_lighter(
  half: Piece,
  whole: Piece,
  regions: [Region],
  cover: Size,
  dimension: Size,
) {
  require is_part_of(half.region, whole.region) and cover < regions.size
  require is_cut(whole.region, regions[cover], dimension)
  require not is_cut(half.region, regions[cover], dimension)
  claim 3 * half.weight(regions) <= whole.weight(regions)

  prove every other in regions { cuts_by(half.region, other) <= cuts_by(whole.region, other) } by {
    part_has_no_more_cuts(half.region, whole.region, other)
  }

  sum_is_less(
    range_list(0, whole.region.allowed.size),
    dimension,
    each => Int(is_cut(half.region, regions[cover], each)),
    each => Int(is_cut(whole.region, regions[cover], each)),
  )
  sum_is_less(
    regions,
    cover,
    each => cuts_by(half.region, each),
    each => cuts_by(whole.region, each),
  )
  power_grows_with_exponent(3, cuts(half.region, regions), cuts(whole.region, regions))
}

proof fn part_has_no_more_cuts(part: Region, whole: Region, cover: Region) {
  require is_part_of(part, whole)
  claim cuts_by(part, cover) <= cuts_by(whole, cover)
}

proof fn sum_is_less<T: Exact>(items: [T], at: Int, low: fn(T) -> Int, high: fn(T) -> Int) {
  require every item in items { low(item) <= high(item) }
  require 0 <= at < items.size and low(items[at]) < high(items[at])
  claim items.sum(low) < items.sum(high)
}

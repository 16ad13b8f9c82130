// Why the search ends. None of this runs.

part of search

// How many of the covers' edges run through the region. Taking values away never adds one, and a
// split takes one away from both halves.
spec fn cuts(region: Region, scopes: [Scope]) -> Int {
  claim result >= 0

  scopes.sum(cover => cuts_by(region, cover))
}

spec fn cuts_by(region: Region, cover: Scope) -> Int {
  claim result >= 0

  cover.conditions.sum(condition => Int(is_cut(region, condition)))
}

// A piece's two halves each weigh at most a third as much as it does, so each pass of the search
// makes the stack lighter.
spec fn Piece.weight(self, scopes: [Scope]) -> Int {
  claim result >= 1

  Int(3).power(cuts(@region, scopes))
}

proof fn part_is_no_heavier(part: Piece, whole: Piece, scopes: [Scope]) {
  require part.region.is_part_of(whole.region)
  claim part.weight(scopes) <= whole.weight(scopes)

  prove every cover in scopes { cuts_by(part.region, cover) <= cuts_by(whole.region, cover) } by {
    part_has_no_more_cuts(part.region, whole.region, cover)
  }

  power_grows_with_exponent(3, cuts(part.region, scopes), cuts(whole.region, scopes))
}

proof fn half_is_lighter(half: Piece, whole: Piece, scopes: [Scope], cover: Size) {
  require half.region.is_part_of(whole.region) and cover < scopes.size
  require any condition in scopes[cover].conditions {
    is_cut(whole.region, condition) and not is_cut(half.region, condition)
  }

  claim 3 * half.weight(scopes) <= whole.weight(scopes)

  prove every other in scopes { cuts_by(half.region, other) <= cuts_by(whole.region, other) } by {
    part_has_no_more_cuts(half.region, whole.region, other)
  }

  conditions = scopes[cover].conditions
  if conditions.find_where(each => is_cut(whole.region, each) and not is_cut(half.region, each))
      is some(at) {
    sum_is_less(
      conditions,
      at,
      each => Int(is_cut(half.region, each)),
      each => Int(is_cut(whole.region, each)),
    )
  }

  sum_is_less(
    scopes,
    cover,
    each => cuts_by(half.region, each),
    each => cuts_by(whole.region, each),
  )
  power_grows_with_exponent(3, cuts(half.region, scopes), cuts(whole.region, scopes))
}

proof fn part_has_no_more_cuts(part: Region, whole: Region, cover: Scope) {
  require part.is_part_of(whole)
  claim cuts_by(part, cover) <= cuts_by(whole, cover)
}

proof fn sum_is_less<T: Exact>(items: [T], at: Int, low: fn(T) -> Int, high: fn(T) -> Int) {
  require every item in items { low(item) <= high(item) }
  require 0 <= at < items.size and low(items[at]) < high(items[at])
  claim items.sum(low) < items.sum(high)
}

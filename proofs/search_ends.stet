// Why the search ends. None of this runs.

part of search

// How many values the region allows, in all of its dimensions together.
spec fn value_count(region: Region) -> Int {
  claim result >= 0

  range_list(0, region.allowed.size).sum(dimension => value_count_in(region, dimension))
}

spec fn value_count_in(region: Region, dimension: Int) -> Int {
  claim result >= 0

  all_sizes().sum(value => Int(allows(region, dimension, value)))
}

spec fn all_sizes() -> [Int] { range_list(0, (1 << 56) + 1) }

spec fn allows(region: Region, dimension: Int, value: Int) -> Bool {
  0 <= dimension < region.allowed.size
    and 0 <= value <= 1 << 56
    and region.allowed[dimension].has(value)
}

// A limit on how many passes of the search a piece can take. Each of its two halves has at most a
// third of its bound, so every pass lowers the stack's total.
spec fn Piece.work_bound(self) -> Int {
  claim result >= 1

  Int(3).power(value_count(@region))
}

proof fn part_is_no_more_work(part: Piece, whole: Piece) {
  require part.region.is_within(whole.region)
  claim part.work_bound() <= whole.work_bound()

  part_has_no_more_values(part.region, whole.region)
  power_grows_with_exponent(3, value_count(part.region), value_count(whole.region))
}

proof fn half_is_less_work(half: Piece, whole: Piece, dimension: Size) {
  require half.region.is_within(whole.region) and dimension < whole.region.allowed.size
  require not whole.region.is_within_in(half.region, dimension)
  claim 3 * half.work_bound() <= whole.work_bound()

  prove every lost: Size {
    if allows(whole.region, dimension, lost) and not allows(half.region, dimension, lost) {
      value_count_in(half.region, dimension) < value_count_in(whole.region, dimension)
    }
  } by {
    sum_is_less(
      all_sizes(),
      lost,
      value => Int(allows(half.region, dimension, value)),
      value => Int(allows(whole.region, dimension, value)),
    )
  }

  sum_is_less(
    range_list(0, whole.region.allowed.size),
    dimension,
    each => value_count_in(half.region, each),
    each => value_count_in(whole.region, each),
  )
  power_grows_with_exponent(3, value_count(half.region), value_count(whole.region))
}

proof fn part_has_no_more_values(part: Region, whole: Region) {
  require part.is_within(whole)
  claim every dimension in 0..whole.allowed.size {
    value_count_in(part, dimension) <= value_count_in(whole, dimension)
  }
}

proof fn sum_is_less<T: Exact>(items: [T], at: Int, low: fn(T) -> Int, high: fn(T) -> Int) {
  require every item in items { low(item) <= high(item) }
  require 0 <= at < items.size and low(items[at]) < high(items[at])
  claim items.sum(low) < items.sum(high)
}

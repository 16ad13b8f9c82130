// Why two regions can be compared one dimension at a time. None of this runs.

part of region

// Any value that a allows can be swapped into one of its points, which is then in b too.
pub proof fn subset_is_within(a: Region, b: Region) {
  require a.allowed.size == b.allowed.size
  claim if a.is_inhabited() and a.is_subset_of(b) { a.is_within(b) }

  prove every point: Point {
    every dimension in 0..a.allowed.size {
      every value: Size {
        if a.has_point(point) and a.allowed[dimension].has(value) {
          a.has_point(point.with_item_at(dimension, value))
        }
      }
    }
  }
}

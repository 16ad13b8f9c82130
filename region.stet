// Sets of contexts, with dimensions numbered from 0 and their values from 1.

part proofs/subsets

import bitset { BitSet }

// The number that no declared value has. It's kept for a dimension that a context leaves out.
pub const left_out: Size = 0

// A context: the value that it has in each dimension.
pub type Point = List<Size>

// The points whose value in each dimension is one of that dimension's allowed values.
pub data Region { allowed: List<BitSet> }

// Returns the point that has the first allowed value of each dimension, unless the region is empty.
pub fn Region.first_point(self) -> Point? {
  claim if result is some(point) { @has_point(point) } else { not @is_inhabited() }

  var point = Point()
  for values in @allowed { point.push(try values.first_from(0)) }
  point
}

// The rest of this file defines the terms that claims use. None of it runs.

pub spec fn Region.has_point(self, point: [Size]) -> Bool {
  point.size == @allowed.size
    and every dimension in 0..@allowed.size { @allowed[dimension].has(point[dimension]) }
}

// The spec's meaning of "more specific".
pub spec fn Region.is_strict_subset_of(self, other: Region) -> Bool {
  @is_subset_of(other) and not other.is_subset_of(self)
}

pub spec fn Region.is_subset_of(self, other: Region) -> Bool {
  every point: Point {
    if @has_point(point) { other.has_point(point) }
  }
}

pub spec fn Region.is_inhabited(self) -> Bool {
  any point: Point { @has_point(point) }
}

// This region has only values that the other has. Unlike a subset of the points, that says
// something of an empty region too.
pub spec fn Region.is_within(self, other: Region) -> Bool {
  @allowed.size == other.allowed.size
    and every dimension in 0..@allowed.size { @is_within_in(other, dimension) }
}

// In this dimension, the other allows all that this region does.
pub spec fn Region.is_within_in(self, other: Region, dimension: Int) -> Bool {
  0 <= dimension < @allowed.size and dimension < other.allowed.size and every value: Size {
    if @allowed[dimension].has(value) { other.allowed[dimension].has(value) }
  }
}

// The same, for just the declared values. Being left out isn't a value.
pub spec fn Region.has_values_within(self, other: Region, dimension: Int) -> Bool {
  0 <= dimension < @allowed.size and dimension < other.allowed.size and every value: Size {
    if value != left_out and @allowed[dimension].has(value) { other.allowed[dimension].has(value) }
  }
}

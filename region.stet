// Sets of contexts, with dimensions and their values numbered from 0.

import bitset { BitSet }

// A context: the value that it has in each dimension.
pub type Point = List<Size>

// The points whose value in each dimension is one of that dimension's allowed values.
pub data Region { allowed: List<BitSet> }

pub fn Region.contains(self, point: Point) -> Bool {
  require point.size == @allowed.size

  every dimension in 0..@allowed.size { @allowed[dimension].has(point[dimension]) }
}

// Returns the point that has the first allowed value of each dimension, unless the region is empty.
pub fn Region.first_point(self) -> Point? {
  var point = Point()
  for values in @allowed { point.push(try values.first_from(0)) }
  point
}

pub fn Region.overlaps(self, other: Region) -> Bool {
  require other.allowed.size == @allowed.size

  every dimension in 0..@allowed.size { @allowed[dimension].has_any(other.allowed[dimension]) }
}

pub fn Region.intersection(self, other: Region) -> Region {
  require other.allowed.size == @allowed.size

  var allowed = copy @allowed
  for dimension in 0..allowed.size { allowed[dimension].retain_all(other.allowed[dimension]) }
  Region { allowed }
}

// Whether this region's points are a strict subset of the other's. Comparing a dimension at a time
// is only exact if neither is empty. That's enough, since an empty one matches no context.
pub fn Region.is_narrower_than(self, other: Region) -> Bool {
  require other.allowed.size == @allowed.size

  @is_within(other) and not other.is_within(self)
}

fn Region.is_within(self, other: Region) -> Bool {
  require other.allowed.size == @allowed.size

  every dimension in 0..@allowed.size { other.allowed[dimension].has_all(@allowed[dimension]) }
}

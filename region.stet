// Sets of contexts, with dimensions numbered from 0 and their values from 1.

import bitset { BitSet }

// The number that no declared value has. It's kept for a dimension that a context leaves out.
pub const left_out: Size = 0

// A context: the value that it has in each dimension.
pub type Point = List<Size>

// The points whose value in each dimension is one of that dimension's allowed values.
pub data Region { allowed: List<BitSet> }

pub spec fn Region.has_point(self, point: [Size]) -> Bool {
  point.size == @allowed.size
    and every dimension in 0..@allowed.size { @allowed[dimension].has(point[dimension]) }
}

// The spec's meaning of "more specific".
pub spec fn Region.is_strict_subset_of(self, other: Region) -> Bool {
  @is_subset_of(other) and not other.is_subset_of(self)
}

pub spec fn Region.is_subset_of(self, other: Region) -> Bool {
  every point: Point {
    if @has_point(point) { other.has_point(point) }
  }
}

pub spec fn Region.is_inhabited(self) -> Bool {
  any point: Point { @has_point(point) }
}

pub spec fn Region.shares_a_value(self, other: Region, dimension: Int) -> Bool {
  0 <= dimension < @allowed.size and dimension < other.allowed.size and any value: Size {
    @allowed[dimension].has(value) and other.allowed[dimension].has(value)
  }
}

pub spec fn have_dimensions(regions: [Region], count: Int) -> Bool {
  every region in regions { region.allowed.size == count }
}

pub fn Region.contains(self, point: Point) -> Bool {
  require point.size == @allowed.size
  claim result == @has_point(point)

  every dimension in 0..@allowed.size { @allowed[dimension].has(point[dimension]) }
}

// Returns the point that has the first allowed value of each dimension, unless the region is empty.
pub fn Region.first_point(self) -> Point? {
  claim if result is some(point) { @has_point(point) } else { not @is_inhabited() }

  var point = Point()
  for values in @allowed { point.push(try values.first_from(0)) }
  point
}

pub fn Region.overlaps(self, other: Region) -> Bool {
  require other.allowed.size == @allowed.size
  claim every point: Point {
    if @has_point(point) and other.has_point(point) { result }
  }

  claim result == every dimension in 0..@allowed.size { @shares_a_value(other, dimension) }

  every dimension in 0..@allowed.size { @allowed[dimension].has_any(other.allowed[dimension]) }
}

pub fn Region.intersection(self, other: Region) -> Region {
  require other.allowed.size == @allowed.size
  claim result.allowed.size == @allowed.size
  claim every point: Point {
    result.has_point(point) == (@has_point(point) and other.has_point(point))
  }

  var allowed = copy @allowed
  for dimension in 0..allowed.size { allowed[dimension].retain_all(other.allowed[dimension]) }
  Region { allowed }
}

// Whether this region's points are a strict subset of the other's. Comparing a dimension at a time
// is only exact if neither is empty. That's enough, since an empty one matches no context.
pub fn Region.is_narrower_than(self, other: Region) -> Bool {
  require other.allowed.size == @allowed.size
  claim if @is_inhabited() and other.is_inhabited() { result == @is_strict_subset_of(other) }

  @is_within(other) and not other.is_within(self)
}

fn Region.is_within(self, other: Region) -> Bool {
  require other.allowed.size == @allowed.size
  claim if result { @is_subset_of(other) }
  claim if @is_inhabited() and @is_subset_of(other) { result }

  proof subset_is_within(self, other)
  every dimension in 0..@allowed.size { other.allowed[dimension].has_all(@allowed[dimension]) }
}

// Any value that a allows can be swapped into one of its points, which is then in b too.
pub proof fn subset_is_within(a: Region, b: Region) {
  require a.allowed.size == b.allowed.size
  claim every point: Point {
    if a.has_point(point) and a.is_subset_of(b) {
      every dimension in 0..a.allowed.size {
        every value: Size {
          if a.allowed[dimension].has(value) { b.allowed[dimension].has(value) }
        }
      }
    }
  } by {
    prove every dimension in 0..a.allowed.size {
      every value: Size {
        if a.allowed[dimension].has(value) { b.allowed[dimension].has(value) }
      }
    } by {
      prove a.has_point(point.with_item_at(dimension, value))
    }
  }
}

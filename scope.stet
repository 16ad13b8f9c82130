// The contexts that a rule matches, kept as just its conditions. So a dimension that the rule
// doesn't mention takes no memory here, and no time when a lookup tests or compares the rule. It
// does take time whenever the rule's whole region is built, as it is to make a scope and for each
// search.

part proofs/conditions

import bitset { BitSet }
import ./order { is_ascending_by }
import ./region { Point, Region, left_out, subset_is_within }

// The values that a rule allows in one dimension. If it lists them all, it only rules out leaving
// the dimension out.
pub data Condition { dimension: Size, values: BitSet, lists_all: Bool }

// `region` has the points that the rule matches, and `space` has all the points that there are.
pub type Scope {
  pub readonly conditions: List<Condition>,
  pub readonly dimension_count: Size,
  pub readonly region: ProofOnly<Region>,
  pub readonly space: ProofOnly<Region>,
} where conditions.all(condition => condition.dimension < dimension_count)
  claim @region.allowed.size == @dimension_count and @region.is_within(@space)
  claim every condition in @conditions { condition.describes(@region, @space) }
  claim every dimension in 0..@dimension_count {
    mentions(@conditions, dimension) or @space.is_within_in(@region, dimension)
  }
  claim is_ascending_by(@conditions, condition => condition.dimension)

pub fn Scope.new(region: Region, space: Region) -> Scope {
  require region.allowed.size == space.allowed.size
  proved require region.is_within(space)
  claim result.dimension_count == space.allowed.size
  claim identical(result.region, region) and identical(result.space, space)

  var conditions = List<Condition>()
  for dimension, values in region.allowed {
    invariant conditions.all(condition => condition.dimension < dimension)

    all = space.allowed[dimension]
    if values.has_all(all) { continue }
    conditions.push(Condition { dimension, values, lists_all: has_values(values, all) })
  }

  Scope {
    conditions,
    dimension_count: region.allowed.size,
    region: proof_only(region),
    space: proof_only(space),
  }
}

pub fn Scope.contains(self, point: Point) -> Bool {
  require point.size == @dimension_count
  claim result == @admits(point)
  claim if @space.has_point(point) { result == @has_point(point) }

  @conditions.all(condition => condition.values.has(point[condition.dimension]))
}

pub fn Scope.condition_on(self, dimension: Size) -> read Condition? {
  claim if result is some(found) {
    found.dimension == dimension and any condition in @conditions { identical(condition, found) }
  } else {
    not mentions(@conditions, dimension)
  }

  found = try @conditions.get(@conditions.partition_point(each => each.dimension < dimension))
  if found.dimension == dimension { found } else { none }
}

// Whether each condition allows one of the region's values.
pub fn Scope.reaches(self, region: Region) -> Bool {
  require region.allowed.size == @dimension_count
  claim every point: Point {
    if region.has_point(point) and @admits(point) { result }
  }

  @conditions.all(condition => condition.values.has_any(region.allowed[condition.dimension]))
}

// Returns the points of the region that meet every condition.
pub fn Scope.intersection(self, take region: Region) -> Region {
  require region.allowed.size == @dimension_count
  claim result.allowed.size == @dimension_count
  claim every point: Point {
    result.has_point(point) == ((old region).has_point(point) and @admits(point))
  }

  var allowed = take region.allowed
  for at, condition in @conditions {
    invariant every dimension in 0..allowed.size {
      every value: Size {
        allowed[dimension].has(value)
          == ((old region).allowed[dimension].has(value) and every done in 0..at {
            @conditions[done].dimension != dimension or @conditions[done].values.has(value)
          })
      }
    }

    allowed[condition.dimension].retain_all(condition.values)
  }

  Region { allowed }
}

// Whether this scope's points are a strict subset of the other's. Comparing a dimension at a time
// is only exact if neither is empty. That's enough, since an empty one matches no context.
pub fn Scope.is_narrower_than(self, other: Scope) -> Bool {
  claim if identical(@space, other.space)
      and @region.is_inhabited()
      and other.region.is_inhabited() {
    result == @region.is_strict_subset_of(other.region)
  } by {
    subset_is_within(@region, other.region)
  }

  @is_within(other) and not other.is_within(self)
}

fn Scope.is_within(self, other: Scope) -> Bool {
  claim if identical(@space, other.space) { result == @region.is_within(other.region) }

  proof conditions_decide(self, other)

  // Both lists are in order, so one pass finds each of the other's conditions among these.
  var met = Size(0)
  for at, own in @conditions {
    invariant met <= other.conditions.size
    invariant every done in 0..met {
      @region.is_within_in(other.region, other.conditions[done].dimension)
    }

    invariant met == other.conditions.size or every done in 0..at {
      @conditions[done].dimension < other.conditions[met].dimension
    }

    needed = other.conditions.get(met) else return true
    if own.dimension < needed.dimension { continue }
    if own.dimension > needed.dimension or not needed.values.has_all(own.values) { return false }
    met += 1
  }

  met == other.conditions.size
}

// Whether the other allows each declared value that this scope does, in one dimension.
pub fn Scope.has_values_within(self, other: Scope, dimension: Size) -> Bool {
  claim if identical(@space, other.space) and dimension < @dimension_count {
    result == @region.has_values_within(other.region, dimension)
  }

  needed = other.condition_on(dimension) else return true
  own = @condition_on(dimension) else return needed.lists_all
  has_values(needed.values, own.values)
}

fn has_values(whole: BitSet, part: BitSet) -> Bool {
  claim result == every value: Size {
    if value != left_out and part.has(value) { whole.has(value) }
  }

  if whole.has(left_out) or not part.has(left_out) { return whole.has_all(part) }
  var values = copy part
  values.remove(left_out)
  whole.has_all(values)
}

// The rest of this file defines the terms that claims use. None of it runs.

// The condition has the region's values in its dimension, which are fewer than the space's.
spec fn Condition.describes(self, region: Region, space: Region) -> Bool {
  @dimension < region.allowed.size
    and identical(@values, region.allowed[@dimension])
    and not space.is_within_in(region, @dimension)
    and @lists_all == space.has_values_within(region, @dimension)
}

pub spec fn mentions(conditions: [Condition], dimension: Int) -> Bool {
  any condition in conditions { condition.dimension == dimension }
}

pub spec fn share_a_space(scopes: [Scope]) -> Bool {
  every scope in scopes { identical(scope.space, scopes[0].space) }
}

pub spec fn Scope.has_point(self, point: [Size]) -> Bool { @region.has_point(point) }

// The point meets every condition. For a point of the space, that's the same as `has_point`.
pub spec fn Scope.admits(self, point: [Size]) -> Bool {
  every condition in @conditions { condition.admits(point) }
}

pub spec fn Condition.admits(self, point: [Size]) -> Bool {
  @dimension < point.size and @values.has(point[@dimension])
}

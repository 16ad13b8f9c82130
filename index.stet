// Finds the rules that may overlap a region, without comparing each one with it. A rule is a
// position in a list of scopes.

import bitset { BitSet }
import ./order { is_ascending }
import ./region { Point, Region }
import ./scope { Condition, Scope, mentions }

// Each value costs a pass over a set of rules. So a dimension in which a region allows more values
// than this isn't used to narrow the rules down. That only affects the time.
const most_values = 16

// A large dimension raises that limit to one in this many of its values, or else thousands of rules
// could be too broad to index and yet not overlap.
const values_per_listed = 64

pub type Index {
  pub readonly scopes: [Scope],
  pub readonly space: Region,
  inhabited: BitSet,
  columns: List<Column>,
}
  claim @columns.size == @space.allowed.size
  claim every scope in @scopes { identical(scope.space, @space) }
  claim every rule: Size {
    if @inhabited.has(rule) { rule < @scopes.size }
  }
  claim every rule in 0..@scopes.size {
    if @scopes[rule].region.is_inhabited() { @inhabited.has(rule) }
  }
  claim every dimension in 0..@columns.size {
    every rule in 0..@scopes.size {
      @columns[dimension].lists(rule, @scopes[rule].region.allowed[dimension])
        and @columns[dimension].mentioning.has(rule)
          == mentions(@scopes[rule].conditions, dimension)
    }
  }

// For one dimension, the rules that allow each value. One that allows too many is just `broad`, and
// so is one that doesn't mention the dimension.
data Column { limit: Size, mentioning: BitSet, broad: BitSet, by_value: Map<Size, BitSet> }

pub fn Index.new(scopes: [Scope], take space: Region) -> Index {
  proved require every scope in scopes { identical(scope.space, space) }
  claim identical(result.scopes, scopes) and identical(result.space, old space)

  columns = List.filled_by(space.allowed.size, dimension => column_of(scopes, space, dimension))
  var inhabited = BitSet.new()
  for rule, scope in scopes {
    if scope.reaches(space) { inhabited.add(rule) }
  }

  Index { scopes, space, inhabited, columns }
}

pub fn Index.dimension_count(self) -> Size { @columns.size }

fn column_of(scopes: [Scope], space: Region, dimension: Size) -> Column {
  proved require dimension < space.allowed.size
  proved require every scope in scopes { identical(scope.space, space) }
  claim every rule in 0..scopes.size { result.lists(rule, scopes[rule].region.allowed[dimension]) }
  claim every rule in 0..scopes.size {
    result.mentioning.has(rule) == mentions(scopes[rule].conditions, dimension)
  }

  limit = max(most_values, space.allowed[dimension].count() / values_per_listed)
  var column = Column { limit, mentioning: BitSet.new(), broad: BitSet.new(), by_value: Map() }
  for rule, scope in scopes {
    invariant every done in 0..rule { column.lists(done, scopes[done].region.allowed[dimension]) }
    invariant every other in 0..scopes.size {
      column.mentioning.has(other)
        == (other < rule and mentions(scopes[other].conditions, dimension))
    }

    if scope.condition_on(dimension) is some(condition) {
      column.mentioning.add(rule)
      column.add(rule, condition.values)
    } else {
      column.broad.add(rule)
    }
  }

  column
}

fn Column.add(edit self, rule: Size, values: BitSet) {
  claim @lists(rule, values)
  claim identical(@mentioning, old @mentioning)
  claim every other: Size {
    every value: Size {
      if (old self).lists_under(other, value) { @lists_under(other, value) }
    }
  }

  if values.count() > @limit {
    @broad.add(rule)
  } else {
    listed = values.list()
    for at, value in listed {
      invariant every done in listed[..at] { @lists_under(rule, done) }
      invariant every other: Size {
        every any_value: Size {
          if (old self).lists_under(other, any_value) { @lists_under(other, any_value) }
        }
      }

      @by_value.get_or_insert(value, BitSet.new()).add(rule)
    }
  }
}

// Returns every rule that has a point of the region, and perhaps some others.
pub fn Index.near(self, region: Region) -> BitSet {
  require region.allowed.size == @dimension_count()
  claim every rule: Size {
    if result.has(rule) { rule < @scopes.size }
  }

  claim every rule in 0..@scopes.size {
    every point: Point {
      if region.has_point(point) and @scopes[rule].has_point(point) { result.has(rule) }
    }
  }

  var near = copy @inhabited
  for dimension, column in @columns {
    values = region.allowed[dimension]
    if values.is_empty() { return BitSet.new() }
    if values.count() <= column.limit { near.retain_all(column.under_any(values)) }
  }

  near
}

// Returns the rules after this one that match any point in common with it, in order.
pub fn Index.later_overlapping(self, rule: Size) -> List<Size> {
  require rule < @scopes.size
  claim result.all(other => rule < other < @scopes.size)
  claim is_ascending(result)
  claim every other in rule + 1..@scopes.size {
    every point: Point {
      if @scopes[rule].has_point(point) and @scopes[other].has_point(point) { result.has(other) }
    }
  }

  // An importer's release proves the first two claims again, and that's only quick with the loop in
  // another function and with this filter, which drops nothing.
  @overlapping(rule, start: rule + 1).list().filter(other => rule < other < @scopes.size)
}

// Returns the rules from `start` on that match any point in common with this one.
fn Index.overlapping(self, rule: Size, start: Size) -> BitSet {
  require rule < @scopes.size
  claim every other: Size {
    if result.has(other) { start <= other < @scopes.size }
  }

  claim every other in start..@scopes.size {
    every point: Point {
      if @scopes[rule].has_point(point) and @scopes[other].has_point(point) { result.has(other) }
    }
  }

  var found = @near(@region_of(rule))
  found.remove_all(BitSet.new().complement(start))
  for condition in @scopes[rule].conditions {
    // `near` has already compared two conditions, unless one of them allows too many values.
    column = @columns[condition.dimension]
    var unsure = copy found
    unsure.retain_all(column.mentioning)
    if not column.broad.has(rule) { unsure.retain_all(column.broad) }
    found.remove_all(@excluding(condition, unsure))
  }

  found
}

// Returns those of the rules that allow none of the condition's values.
fn Index.excluding(self, condition: Condition, rules: BitSet) -> BitSet {
  proved require every rule: Size {
    if rules.has(rule) { rule < @scopes.size }
  }

  claim every rule in 0..@scopes.size {
    every point: Point {
      if result.has(rule) and @scopes[rule].has_point(point) { not condition.admits(point) }
    }
  }

  var found = BitSet.new()
  for rule in rules.iter() {
    own = @scopes[rule].condition_on(condition.dimension) else continue
    if not own.values.has_any(condition.values) { found.add(rule) }
  }

  found
}

// Returns the rules that have a condition on the dimension.
pub fn Index.mentioning(self, dimension: Size) -> read BitSet {
  require dimension < @dimension_count()
  claim every rule in 0..@scopes.size {
    result.has(rule) == mentions(@scopes[rule].conditions, dimension)
  }

  @columns[dimension].mentioning
}

pub fn Index.region_of(self, rule: Size) -> Region {
  require rule < @scopes.size
  claim result.allowed.size == @dimension_count()
  claim every point: Point { result.has_point(point) == @scopes[rule].has_point(point) }

  @scopes[rule].intersection(@space)
}

fn Column.under_any(self, values: BitSet) -> BitSet {
  claim every rule: Size {
    every value: Size {
      if values.has(value) and @lists_under(rule, value) { result.has(rule) }
    }
  }

  var found = copy @broad
  listed = values.list()
  for at, value in listed {
    invariant every rule: Size {
      if @broad.has(rule) or any done in listed[..at] { @lists_under(rule, done) } {
        found.has(rule)
      }
    }

    if @by_value.get(value) is some(rules) { found.add_all(rules) }
  }

  found
}

// The rest of this file defines the terms that claims use. None of it runs.

spec fn Column.lists(self, rule: Int, values: BitSet) -> Bool {
  every value: Size {
    if values.has(value) { @lists_under(rule, value) }
  }
}

spec fn Column.lists_under(self, rule: Int, value: Size) -> Bool {
  @broad.has(rule) or (@by_value.get(value) is some(rules) and rules.has(rule))
}

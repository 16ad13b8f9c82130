// Finds the rules that may overlap a region, without comparing each one with it. A rule is a
// position in a list of regions.

import bitset { BitSet }
import ./region { Point, Region, have_dimensions }

// Each value costs a pass over a set of rules. So a dimension in which a region allows more values
// than this isn't used to narrow the rules down. That only affects the time.
const most_values = 16

// A large dimension raises that limit to one in this many of its values, or else thousands of rules
// could be too broad to index and yet not overlap.
const values_per_listed = 64

pub type Index { pub readonly regions: [Region], columns: List<Column> }
  claim have_dimensions(@regions, @columns.size)
  claim every dimension in 0..@columns.size {
    every rule in 0..@regions.size {
      @columns[dimension].lists(rule, @regions[rule].allowed[dimension])
    }
  }

// For one dimension, the rules that allow each value. One that allows too many is just `broad`.
data Column { limit: Size, broad: BitSet, by_value: Map<Size, BitSet> }

spec fn Column.lists(self, rule: Int, values: BitSet) -> Bool {
  every value: Size {
    if values.has(value) { @lists_under(rule, value) }
  }
}

spec fn Column.lists_under(self, rule: Int, value: Size) -> Bool {
  @broad.has(rule) or (@by_value.get(value) is some(rules) and rules.has(rule))
}

pub fn Index.new(regions: [Region], dimension_count: Size) -> Index {
  proved require have_dimensions(regions, dimension_count)
  claim identical(result.regions, regions)
  claim result.dimension_count() == dimension_count

  columns = List.filled_by(dimension_count, dimension => column_of(regions, dimension))
  Index { regions, columns }
}

pub fn Index.dimension_count(self) -> Size { @columns.size }

fn column_of(regions: [Region], dimension: Size) -> Column {
  proved require every region in regions { dimension < region.allowed.size }
  claim every rule in 0..regions.size { result.lists(rule, regions[rule].allowed[dimension]) }

  highest = regions.filter_map(region => region.allowed[dimension].last()).max() else 0
  limit = max(most_values, highest / values_per_listed)
  var column = Column { limit, broad: BitSet.new(), by_value: Map() }
  for rule, region in regions { column.add(rule, region.allowed[dimension]) }
  column
}

fn Column.add(edit self, rule: Size, values: BitSet) {
  claim @lists(rule, values)
  claim every other: Size {
    every value: Size {
      if (old self).lists_under(other, value) { @lists_under(other, value) }
    }
  }

  if values.count() > @limit {
    @broad.add(rule)
  } else {
    listed = values.list()
    for at, value in listed {
      invariant every done in listed[..at] { @lists_under(rule, done) }
      invariant every other: Size {
        every any_value: Size {
          if (old self).lists_under(other, any_value) { @lists_under(other, any_value) }
        }
      }

      @by_value.get_or_insert(value, BitSet.new()).add(rule)
    }
  }
}

// Returns every rule that has a point of the region, and perhaps some others.
pub fn Index.near(self, region: Region) -> BitSet {
  require region.allowed.size == @dimension_count()
  claim every rule: Size {
    if result.has(rule) { rule < @regions.size }
  }

  claim every rule in 0..@regions.size {
    every point: Point {
      if region.has_point(point) and @regions[rule].has_point(point) { result.has(rule) }
    }
  }

  var near = BitSet.new().complement(@regions.size)
  for dimension, column in @columns {
    values = region.allowed[dimension]
    if values.count() <= column.limit { near.retain_all(column.under_any(values)) }
  }

  near
}

fn Column.under_any(self, values: BitSet) -> BitSet {
  claim every rule: Size {
    every value: Size {
      if values.has(value) and @lists_under(rule, value) { result.has(rule) }
    }
  }

  var found = copy @broad
  listed = values.list()
  for at, value in listed {
    invariant every rule: Size {
      if @broad.has(rule) or any done in listed[..at] { @lists_under(rule, done) } {
        found.has(rule)
      }
    }

    if @by_value.get(value) is some(rules) { found.add_all(rules) }
  }

  found
}

// The user's dimensions, and the translation between their names and the numbers in a Region.

import bitset { BitSet }
import ./region { Point, Region }

// A dimension's name and some of its values, such as `("region", ["eu", "uk"])`.
pub type Subset = (Text, List<Text>)

// One value for each dimension, in any order, such as `[("region", "eu"), ("tier", "pro")]`.
pub type Context = List<(Text, Text)>

// A name's position in its Set is its number.
pub type Dimensions { names: Set<Text>, values: List<Set<Text>> }

pub type DimensionError = repeated_dimension(Text) | no_values(Text)

// What's wrong with a context or with a rule's conditions. Each case starts with the dimension.
pub type NameError =
  | unknown_dimension(Text)
  | unknown_value(Text, Text)
  | repeated_dimension(Text)
  | missing_dimension(Text)

DimensionError is Shown {
  fn text(self) -> Text {
    match self {
      :repeated_dimension(name) => "the dimension \"{name}\" is declared twice"
      :no_values(name) => "the dimension \"{name}\" has no values"
    }
  }
}

NameError is Shown {
  fn text(self) -> Text {
    match self {
      :unknown_dimension(name) => "there's no dimension \"{name}\""
      :unknown_value(name, value) => "the dimension \"{name}\" has no value \"{value}\""
      :repeated_dimension(name) => "the dimension \"{name}\" is given twice"
      :missing_dimension(name) => "the dimension \"{name}\" needs a value"
    }
  }
}

// Declares each dimension with all of its values.
pub fn Dimensions.new(declared: [Subset]) -> Dimensions fails DimensionError {
  var names = Set<Text>(), values = List<Set<Text>>()
  for (name, listed) in declared {
    if not names.add(name) { fail :repeated_dimension(name) }

    // There would be no contexts at all, so every audit would be clean and every lookup would fail.
    if listed.is_empty() { fail :no_values(name) }
    values.push(Set.of(listed))
  }

  Dimensions { names, values }
}

// Returns the points that meet all the conditions. A dimension with no condition allows any value.
internal fn Dimensions.region_of(self, conditions: [Subset]) -> Region fails NameError {
  var allowed = @values.map(values => BitSet.new().complement(values.size))
  var is_given = List.filled(@names.size, false)
  for (name, values) in conditions {
    dimension = @dimension_number(name)

    // Two conditions on one dimension could be meant as "both" or as "either".
    if is_given[dimension] { fail :repeated_dimension(name) }
    is_given[dimension] = true
    allowed[dimension] = @value_numbers(dimension, values)
  }

  Region { allowed }
}

internal fn Dimensions.point_of(self, context: Context) -> Point fails NameError {
  var point = List.filled(@names.size, Size(0)), is_given = List.filled(@names.size, false)
  for (name, value) in context {
    dimension = @dimension_number(name)
    if is_given[dimension] { fail :repeated_dimension(name) }
    is_given[dimension] = true
    point[dimension] = @value_number(dimension, value)
  }

  if is_given.find(false) is some(dimension) { fail :missing_dimension(@names.key_at(dimension)) }
  point
}

// Returns the point's context, with the dimensions in the order that they were declared.
internal fn Dimensions.context_of(self, point: Point) -> Context {
  List.filled_by(@names.size, dimension => {
    (@names.key_at(dimension), @values[dimension].key_at(point[dimension]))
  })
}

fn Dimensions.dimension_number(self, name: Str) -> Size fails NameError {
  @names.position(name) else fail :unknown_dimension(name)
}

fn Dimensions.value_number(self, dimension: Size, value: Str) -> Size fails NameError {
  @values[dimension].position(value) else fail :unknown_value(@names.key_at(dimension), value)
}

fn Dimensions.value_numbers(self, dimension: Size, values: [Text]) -> BitSet fails NameError {
  var numbers = BitSet.new()
  for value in values { numbers.add(@value_number(dimension, value)) }
  numbers
}

// The user's dimensions, and the translation between their names and the numbers in a Region.

import bitset { BitSet }
import ./order { is_ascending_by }
import ./precedence { Precedence }
import ./quoting { quoted }
import ./region { Point, Region, left_out }

// A dimension's name and some of its values, such as `("region", ["eu", "uk"])`.
pub type Subset = (Text, List<Text>)

// One value for each dimension, in any order, such as `[("region", "eu"), ("tier", "pro")]`. It may
// leave out those that are optional.
pub type Context = List<(Text, Text)>

// A dimension's number is its position in its Set, and a value's is one more than that.
pub type Dimensions { names: Set<Text>, values: List<Set<Text>>, optional: BitSet }
  where names.size == values.size

pub type DimensionError = repeated_dimension(Text) | no_values(Text)

// What's wrong with a context or with a rule's conditions. Each case starts with the dimension.
pub type NameError =
  | unknown_dimension(Text)
  | unknown_value(Text, Text)
  | repeated_dimension(Text)
  | missing_dimension(Text)

// The first entry of a precedence that's wrong.
pub type PrecedenceError = unknown_dimension(Text) | repeated_dimension(Text)

// The first name that was to be marked as optional and isn't declared.
pub type OptionalError = unknown_dimension(Text)

DimensionError is Shown {
  fn text(self) -> Text {
    match self {
      :repeated_dimension(name) => "the dimension {quoted(name)} is declared twice"
      :no_values(name) => "the dimension {quoted(name)} has no values"
    }
  }
}

NameError is Shown {
  fn text(self) -> Text {
    match self {
      :unknown_dimension(name) => "there's no dimension {quoted(name)}"
      :unknown_value(name, value) => "the dimension {quoted(name)} has no value {quoted(value)}"
      :repeated_dimension(name) => "the dimension {quoted(name)} is given twice"
      :missing_dimension(name) => "the dimension {quoted(name)} needs a value"
    }
  }
}

PrecedenceError is Shown {
  fn text(self) -> Text {
    match self {
      :unknown_dimension(name) => "the precedence names {quoted(name)}, which isn't a dimension"
      :repeated_dimension(name) => "the precedence names {quoted(name)} twice"
    }
  }
}

OptionalError is Shown {
  fn text(self) -> Text {
    match self {
      :unknown_dimension(name) => "{quoted(name)} is marked as optional, but isn't a dimension"
    }
  }
}

// Declares each dimension with all of its values.
pub fn Dimensions.new(declared: [Subset]) -> Dimensions fails DimensionError {
  claim succeeds
    == (declared.all_distinct(each => each.0) and every each in declared { not each.1.is_empty() })
  claim if succeeds { result.is_declared_by(declared) }
  claim if succeeds {
    every name: Text { not result.is_optional(name) }
  }

  var names = Set<Text>(), values = List<Set<Text>>()
  for at, (name, listed) in declared {
    invariant every done in 0..at {
      names.position(declared[done].0) == done and not declared[done].1.is_empty()
    }

    invariant every other: Text {
      if names.has(other) {
        any done in 0..at { declared[done].0 == other }
      }
    }

    if not names.add(name) { fail :repeated_dimension(name) }

    // There would be no contexts at all, so every audit would be clean and every lookup would fail.
    if listed.is_empty() { fail :no_values(name) }
    values.push(Set.of(listed))
  }

  Dimensions { names, values, optional: BitSet.new() }
}

// Returns the dimensions with these marked as optional, besides any that already were. A context
// may leave those out, and then no rule that has a condition on one of them matches it.
pub fn Dimensions.with_optional(take self, names: [Text]) -> Dimensions fails OptionalError {
  claim succeeds == every name in names { (old @names).has(name) }
  claim if succeeds {
    identical(result, Dimensions { ..old self, optional: result.optional })
  }

  claim if succeeds {
    every name: Text {
      result.is_optional(name) == ((old self).is_optional(name) or names.has(name))
    }
  }

  claim if fails :unknown_dimension(name) {
    names.find_where(each => not (old @names).has(each)) is some(at) and names[at] == name
  }

  var optional = copy @optional
  for name in names {
    optional.add(@names.position(name) else fail :unknown_dimension(name))
  }

  Dimensions { ..self, optional }
}

internal fn Dimensions.count(self) -> Size { @names.size }

internal fn Dimensions.name_of(self, dimension: Size) -> Text {
  require dimension < @count()
  claim @is_named(dimension, result)

  @names.key_at(dimension)
}

// Returns all the points that there are.
internal fn Dimensions.space(self) -> Region {
  claim result.allowed.size == @count()
  claim every point: Point { result.has_point(point) == @has_point(point) }

  Region { allowed: List.filled_by(@names.size, dimension => @all_numbers(dimension)) }
}

// Returns the points that meet all the conditions. A dimension with no condition allows any value,
// and if it's optional, may be left out.
internal fn Dimensions.region_of(self, conditions: [Subset]) -> Region fails NameError {
  claim succeeds == @accepts_conditions(conditions)
  claim if succeeds { result.allowed.size == @count() }
  claim if succeeds { result.is_within(@space()) }
  claim if succeeds {
    every point: Point { result.has_point(point) == @matches(conditions, point) }
  }

  var allowed = @space().allowed
  var is_given = List.filled(@names.size, false)
  for at, (name, values) in conditions {
    invariant every dimension in 0..@names.size {
      is_given[dimension] == any done in 0..at { @names.position(conditions[done].0) == dimension }
    }

    invariant every dimension in 0..@names.size {
      every number: Size {
        allowed[dimension].has(number)
          == (@has_number(dimension, number) and every done in 0..at {
            if @names.position(conditions[done].0) == dimension {
              any value in conditions[done].1 { @is_number_of(dimension, value, number) }
            }
          })
      }
    }

    dimension = @dimension_number(name)

    // Two conditions on one dimension could be meant as "both" or as "either".
    if is_given[dimension] { fail :repeated_dimension(name) }
    is_given[dimension] = true
    allowed[dimension] = @value_numbers(dimension, values)
  }

  Region { allowed }
}

internal fn Dimensions.point_of(self, context: Context) -> Point fails NameError {
  claim succeeds == @accepts_context(context)
  claim if succeeds { result.size == @count() }
  claim if succeeds { @spells(context, result) }
  claim if succeeds {
    every other: Point {
      if @spells(context, other) { other == result }
    }
  }

  var point = List.filled(@names.size, left_out)
  for at, (name, value) in context {
    invariant every dimension in 0..@names.size {
      (point[dimension] != left_out)
        == any done in 0..at { @names.position(context[done].0) == dimension }
    }

    dimension = @dimension_number(name)
    if point[dimension] != left_out { fail :repeated_dimension(name) }
    point[dimension] = @value_number(dimension, value)
  }

  for dimension, number in point {
    if number == left_out and not @optional.has(dimension) {
      fail :missing_dimension(@names.key_at(dimension))
    }
  }

  point
}

// Returns the point's context, with its dimensions in the order that they were declared.
internal fn Dimensions.context_of(self, point: Point) -> Context {
  proved require @has_point(point)
  claim @spells(result, point) and @is_in_declared_order(result)

  var context = Context()
  for dimension, number in point {
    if number == left_out { continue }
    context.push((@names.key_at(dimension), @values[dimension].key_at(number - 1)))
  }

  context
}

internal fn Dimensions.precedence_of(self, names: [Text]) -> Precedence fails PrecedenceError {
  claim succeeds == @accepts_precedence(names)
  claim if succeeds { result.all(dimension => dimension < @count()) }
  claim if succeeds { @spells_precedence(names, result) }
  claim if fails error { @is_first_bad_entry(names, error) }

  var precedence = Precedence()
  for name in names {
    dimension = @names.position(name) else fail :unknown_dimension(name)
    if precedence.has(dimension) { fail :repeated_dimension(name) }
    precedence.push(dimension)
  }

  precedence
}

fn Dimensions.dimension_number(self, name: Str) -> Size fails NameError {
  @names.position(name) else fail :unknown_dimension(name)
}

fn Dimensions.value_number(self, dimension: Size, value: Str) -> Size fails NameError {
  require dimension < @values.size

  at = @values[dimension].position(value) else fail :unknown_value(@names.key_at(dimension), value)
  at + 1
}

// Returns what a rule allows in a dimension that it has no condition on.
fn Dimensions.all_numbers(self, dimension: Size) -> BitSet {
  require dimension < @values.size
  claim every number: Size { result.has(number) == @has_number(dimension, number) }

  var numbers = BitSet.new().complement(@values[dimension].size + 1)
  if not @optional.has(dimension) { numbers.remove(left_out) }
  numbers
}

fn Dimensions.value_numbers(self, dimension: Size, values: [Text]) -> BitSet fails NameError {
  require dimension < @values.size
  claim succeeds == every value in values { @values[dimension].has(value) }
  claim if succeeds {
    every number: Size {
      result.has(number) == any value in values { @is_number_of(dimension, value, number) }
    }
  }

  var numbers = BitSet.new()
  for value in values { numbers.add(@value_number(dimension, value)) }
  numbers
}

// The rest of this file defines the terms that claims use. None of it runs.

// These are the declared dimensions, each with its declared values, and there are no others.
internal spec fn Dimensions.is_declared_by(self, declared: [Subset]) -> Bool {
  @values.size == declared.size and every at in 0..declared.size {
    @names.position(declared[at].0) == at
      and every value: Text { @values[at].has(value) == declared[at].1.has(value) }
  }
}

internal spec fn Dimensions.is_optional(self, name: Str) -> Bool {
  @names.position(name) is some(dimension) and @optional.has(dimension)
}

// A context may have this number in this dimension.
spec fn Dimensions.has_number(self, dimension: Int, number: Int) -> Bool {
  0 <= dimension < @values.size
    and (1 <= number <= @values[dimension].size
      or (number == left_out and @optional.has(dimension)))
}

spec fn Dimensions.is_number_of(self, dimension: Int, value: Str, number: Int) -> Bool {
  0 <= dimension < @values.size
    and @values[dimension].position(value) is some(at)
    and number == at + 1
}

// The point has a declared value for each dimension, or leaves out one that's optional.
internal spec fn Dimensions.has_point(self, point: [Size]) -> Bool {
  point.size == @values.size
    and every dimension in 0..point.size { @has_number(dimension, point[dimension]) }
}

// The point's value in the dimension with this name is the value with that name.
internal spec fn Dimensions.is_chosen(self, point: [Size], name: Str, value: Str) -> Bool {
  @names.position(name) is some(dimension)
    and dimension < point.size
    and @is_number_of(dimension, value, point[dimension])
}

// The spec's meaning of "matches".
internal spec fn Dimensions.matches(self, conditions: [Subset], point: [Size]) -> Bool {
  @has_point(point) and every condition in conditions {
    any value in condition.1 { @is_chosen(point, condition.0, value) }
  }
}

internal spec fn Dimensions.declares(self, name: Str, value: Str) -> Bool {
  @names.position(name) is some(dimension)
    and dimension < @values.size
    and @values[dimension].has(value)
}

// Each condition is on a different declared dimension, and lists only its declared values.
internal spec fn Dimensions.accepts_conditions(self, conditions: [Subset]) -> Bool {
  conditions.all_distinct(condition => condition.0) and every condition in conditions {
    @names.has(condition.0) and every value in condition.1 { @declares(condition.0, value) }
  }
}

spec fn Dimensions.is_given(self, context: [(Text, Text)], dimension: Int) -> Bool {
  any choice in context { @names.position(choice.0) == dimension }
}

// The context gives dimensions one declared value each, and lacks only those that are optional.
internal spec fn Dimensions.accepts_context(self, context: [(Text, Text)]) -> Bool {
  context.all_distinct(choice => choice.0)
    and (every choice in context { @declares(choice.0, choice.1) })
    and every dimension in 0..@names.size {
      @optional.has(dimension) or @is_given(context, dimension)
    }
}

// The context is this point, written with names.
internal spec fn Dimensions.spells(self, context: [(Text, Text)], point: [Size]) -> Bool {
  @accepts_context(context)
    and @has_point(point)
    and (every choice in context { @is_chosen(point, choice.0, choice.1) })
    and every dimension in 0..point.size {
      point[dimension] == left_out or @is_given(context, dimension)
    }
}

internal spec fn Dimensions.is_in_declared_order(self, context: [(Text, Text)]) -> Bool {
  (every choice in context { @names.has(choice.0) })
    and is_ascending_by(context, choice => @names.position(choice.0) else 0)
}

internal spec fn Dimensions.accepts_precedence(self, names: [Text]) -> Bool {
  every at in 0..names.size { @accepts_entry(names, at) }
}

spec fn Dimensions.accepts_entry(self, names: [Text], at: Int) -> Bool {
  0 <= at < names.size
    and @names.has(names[at])
    and every earlier in 0..at { names[earlier] != names[at] }
}

// The error gives the first entry that's wrong, and says what's wrong with it.
internal spec fn Dimensions.is_first_bad_entry(
  self,
  names: [Text],
  error: PrecedenceError,
) -> Bool {
  any at in 0..names.size {
    (every earlier in 0..at { @accepts_entry(names, earlier) }) and match error {
      :unknown_dimension(name) => name == names[at] and not @names.has(name)
      :repeated_dimension(name) => name == names[at] and names[..at].has(name)
    }
  }
}

internal spec fn Dimensions.is_named(self, dimension: Int, name: Str) -> Bool {
  @names.position(name) is some(number) and number == dimension
}

// The names are this precedence's dimensions, in its order.
internal spec fn Dimensions.spells_precedence(self, names: [Text], precedence: [Size]) -> Bool {
  precedence.size == names.size
    and every at in 0..names.size { @is_named(precedence[at], names[at]) }
}

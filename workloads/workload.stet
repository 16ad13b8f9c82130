// Describes a large setting for the benchmarks and the tests, with ways to vary and to check it.

import random
import specificity { Conflict, Dimensions, Rule, Setting, Subset, equal }

pub data Workload {
  title: Text,
  dimensions: List<Subset>,
  rules: List<Rule<Int>>,
  precedence: List<Text> = [],
  optional: List<Text> = [],

  // The pairs that its audit has to report, each with a context that's within `gap`.
  pairs: List<(Text, Text)> = [],
  gap: List<Subset> = [],

  // Its rules that never win.
  silent: List<Text> = [],
}

pub fn rule(name: Str, value: Int, when: [Subset]) -> Rule<Int> { Rule { name, when, value } }

pub fn numbered(count: Size, prefix: Str = "") -> List<Text> {
  List.filled_by(count, number => "{prefix}{number}")
}

pub fn Workload.setting(self) -> Setting<Int> {
  dimensions = Dimensions(@dimensions).with_optional(@optional)
  Setting(dimensions, @rules, equal).with_precedence(@precedence)
}

// Panics unless these are the right results of the setting's `audit` and `never_winning`.
pub fn Workload.check_findings(
  self,
  setting: Setting<Int>,
  conflicts: [Conflict<Int>],
  silent: [Text],
) {
  pairs = conflicts.map(conflict => (conflict.first.rule, conflict.second.rule))
  if pairs != @pairs { panic("{@title}: the audit reported the wrong pairs") }
  for conflict in conflicts {
    if setting.lookup(conflict.context) is not :ambiguous(_) {
      panic("{@title}: a conflict's context doesn't show it")
    }

    if not @gap.all(((name, values)) => values.any(value => conflict.context.has((name, value)))) {
      panic("{@title}: a conflict's context is outside the gap")
    }
  }

  if silent != @silent { panic("{@title}: the wrong rules never win") }
}

// Takes away a rule without which the two defaults conflict.
pub fn Workload.without(self, name: Str) -> Workload {
  gap = (@rules.first_where(each => each.name == name) else panic("there's no such rule")).when
  rules = @rules.filter(each => each.name != name)
  Workload {
    ..self,
    title: "{@title}, without {name}",
    rules,
    pairs: [("a", "b")],
    silent: [],
    gap,
  }
}

// Declares a dimension, and gives some of its values a rule that has one other condition.
pub fn Workload.with_crowd(
  self,
  name: Str,
  values: [Text],
  count: Size,
  other: fn(Size) -> Subset,
) -> Workload {
  var workload = Workload { ..copy self, title: "{@title}, {count} by {name}" }
  workload.dimensions.push((name, values))
  for at, value in values[..count] {
    workload.rules.push(rule("{name} {value}", 3, [(name, [value]), other(at)]))
  }

  workload
}

// Adds up to three crowds, each of which may or may not have a rule for every one of its values.
pub fn Workload.with_random_crowds(self, edit rng: random.Rng, shared: [Subset]) -> Workload {
  var workload = copy self
  for name in ["user", "device", "app"][..1 + rng.below(3)] {
    count = 50 + rng.below(500)
    workload = workload.with_crowd(name, numbered(count + 500 * rng.below(2)), count, _ => {
      (dimension, values) = shared[rng.below(shared.size)]
      (dimension, [values[rng.below(values.size)]])
    })
  }

  workload
}

pub fn Workload.with_silent_default(self) -> Workload {
  rules = @rules + [rule("default", 0, [])]
  Workload { ..self, title: "{@title} and a default", rules, silent: ["default"] }
}

// Adds a dimension, in which every rule allows the same values.
pub fn Workload.limited_to(self, name: Str, allowed: Size, declared: Size) -> Workload {
  var limited = Workload { ..self, title: "{@title}, for {allowed} of {declared} values of {name}" }
  limited.dimensions.push((name, numbered(declared)))
  for edit each in limited.rules { each.when.push((name, numbered(allowed))) }
  limited
}

// Shuffles the dimensions and their values, and renames the rules that the answers don't name.
pub fn Workload.disguised(self, edit rng: random.Rng) -> Workload {
  var workload = Workload { ..self, title: "{@title}, disguised" }
  rng.shuffle(edit workload.dimensions)
  for edit dimension in workload.dimensions { rng.shuffle(edit dimension.1) }
  named = @silent + @pairs.flat_map(((first, second)) => [first, second])
  for edit each in workload.rules {
    if not named.has(each.name) { each.name = "{rng.below(1_000_000)} {each.name}" }
  }

  workload
}

// Declares more dimensions at random places. Some are optional, and all lead any precedence.
pub fn Workload.padded(self, edit rng: random.Rng, count: Size, size: Size) -> Workload {
  var padded = Workload { ..self, title: "{@title}, with {count} more of {size} values" }
  for name in numbered(count, "unmentioned ") {
    padded.dimensions.insert(rng.below(padded.dimensions.size + 1), (name, numbered(size)))
    if rng.below(2) == 0 { padded.optional.push(name) }
    if not @precedence.is_empty() { padded.precedence.insert(0, name) }
  }

  padded
}

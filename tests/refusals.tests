// Which error is given for rules and contexts, even those that have several mistakes at once.

import random
import specificity { Context, Dimensions, NameError, Rule, RuleError, Setting, Subset, equal }
import ./service { context, limit_of, service }

test "a wrong context is refused, even if a rule would match anything" {
  limit = Setting(service(), [Rule { name: "default", value: 1 }], equal)
  expect limit.lookup(context("mars", "pro", "acme")) fails :unknown_value("region", "mars")
  expect limit.lookup([("region", "us")]) fails :missing_dimension("tier")
}

test "the same mistake is reported in either order" {
  var rules: List<Rule<Int>> = [
    Rule { name: "a", when: [("tier", ["gold"])], value: 1 },
    Rule { name: "b", when: [("os", ["ios"])], value: 1 },
  ]

  if each(false, true) { rules.reverse() }
  expect Setting(service(), rules, equal) fails :bad_condition("a", :unknown_value("tier", "gold"))
  rules.push(Rule { name: "a", value: 2 })
  expect Setting(service(), rules, equal) fails :repeated_name("a")
}

const declared: List<Subset> = [("x", ["0", "1"]), ("y", ["1", "2"])]

// Returns everything that's wrong with these conditions, judged from the declaration alone.
fn mistakes_in(conditions: [Subset]) -> List<NameError> {
  var mistakes = List<NameError>()
  for (name, values) in conditions {
    if conditions.count(other => other.0 == name) > 1 { mistakes.push(:repeated_dimension(name)) }
    if declared.first_where(dimension => dimension.0 == name) is some((_, known)) {
      for value in values {
        if not known.has(value) { mistakes.push(:unknown_value(name, value)) }
      }
    } else {
      mistakes.push(:unknown_dimension(name))
    }
  }

  mistakes
}

// Returns the errors that README.md allows, which is none if the rules have to be accepted.
fn allowed_errors(rules: [Rule<Int>]) -> List<RuleError> {
  names = rules.map(rule => rule.name)
  if names.filter(name => names.count(other => other == name) > 1).min() is some(name) {
    return [:repeated_name(name)]
  }

  wrong = rules.filter(rule => not mistakes_in(rule.when).is_empty())
  first = wrong.min_by(rule => rule.name) else return []
  mistakes_in(first.when).map(mistake => RuleError.bad_condition(first.name, mistake))
}

fn error_for(rules: [Rule<Int>]) -> RuleError? {
  dimensions = Dimensions(declared) catch e { panic("{e}") }
  _ = Setting(dimensions, rules, equal) catch error { return error }
  none
}

// With so few names, rules often share one, and a dimension or a value is often wrong.
fn careless_rules(edit rng: random.Rng) -> List<Rule<Int>> {
  names = ["", "B", "a", "a ", "aa", "b", "10", "9", "é"]
  List.filled_by(rng.below(7), value => {
    when: List<Subset> = List.filled_by(rng.below(3), _ => {
      (["x", "y", "x", "y", "X"][rng.below(5)], List.filled_by(rng.below(3), _ => "{rng.below(3)}"))
    })

    Rule { name: names[rng.below(names.size)], when, value }
  })
}

test "rules are refused for their first mistake, however they're shuffled" (seed: u64) {
  var rng = random.new(seed)
  for _ in 0..20 {
    var rules = careless_rules(edit rng)
    error = error_for(rules)
    allowed = allowed_errors(rules)
    expect if error is some(given) { allowed.has(given) } else { allowed.is_empty() }
    rng.shuffle(edit rules)
    expect error_for(rules) == error
  }
}

test "a context is refused for a mistake that it really has" {
  choices: Context = [("x", "0"), ("x", "2"), ("y", "0"), ("y", "2"), ("X", "0")]
  var context = Context()
  for _ in 0..each(0..=3) { context.push(choices[each(0..5)]) }

  var mistakes = mistakes_in(context.map(((name, value)) => (name, [value])))
  optional = each<List<Text>>([], ["x"], ["y"], ["x", "y"])
  for (name, _) in declared {
    if optional.has(name) { continue }
    if not context.any(choice => choice.0 == name) { mistakes.push(:missing_dimension(name)) }
  }

  dimensions = Dimensions(declared).with_optional(optional)
  setting = Setting(dimensions, [Rule { name: "default", value: 1 }], equal)
  if mistakes.is_empty() {
    expect setting.lookup(context) == :found(1, ["default"])
  } else {
    expect setting.lookup(context) fails mistake
      and mistakes.has(mistake)
      and setting.explain(context) fails same
      and same == mistake
  }
}

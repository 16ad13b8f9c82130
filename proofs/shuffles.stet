// Why the order of the rules makes no difference to a setting or to an error. None of this runs.

part of specificity

// Names are distinct, so the same rules have only one sorted order.
internal proof fn same_rules_make_same_setting(a: Setting<Int>, b: Setting<Int>) {
  require is_permutation(a.rules, b.rules)
  require identical(a.dimensions, b.dimensions) and identical(a.are_equal, b.are_equal)
  require identical(a.precedence, b.precedence)
  claim identical(a, b)

  permutation_sorted(a.rules, b.rules, (x, y) => x.name < y.name)
}

// Only one error meets the claims of `Setting.new`, and it does so for any shuffle of the rules.
internal proof fn same_rules_have_same_mistake(
  dimensions: Dimensions,
  a: List<Rule<Int>>,
  b: List<Rule<Int>>,
  in_a: RuleError,
  in_b: RuleError,
) {
  require is_permutation(a, b)
  require is_first_mistake(dimensions, a, in_a) and is_first_mistake(dimensions, b, in_b)
  claim in_a == in_b

  if in_a is :repeated_name(name) { repeat_is_a_rule(a, name) }
  if in_b is :repeated_name(name) { repeat_is_a_rule(b, name) }
}

// The first two neighbors that share a name, in the sorted rules, have the first repeated name.
proof fn first_tie_is_first_repeat<Value: Owned>(
  rules: List<Rule<Value>>,
  sorted: List<Rule<Value>>,
  at: Size,
) {
  require is_permutation(sorted, rules)
  require 1 <= at < sorted.size and sorted[at - 1].name == sorted[at].name
  require every later in 0..sorted.size {
    every earlier in 0..later {
      sorted[earlier].name <= sorted[later].name
        and (later >= at or sorted[earlier].name != sorted[later].name)
    }
  }

  claim is_first_repeated_name(rules, sorted[at].name)

  shuffle_keeps_repeats(sorted, rules)
  prove every earlier in 0..at - 1 { not is_repeated(sorted, sorted[earlier].name) }
}

proof fn shuffle_keeps_repeats<Value: Owned>(a: List<Rule<Value>>, b: List<Rule<Value>>) {
  require is_permutation(a, b)
  claim every name: Text { is_repeated(a, name) == is_repeated(b, name) }
}

proof fn repeat_is_a_rule(rules: List<Rule<Int>>, name: Text) {
  require is_repeated(rules, name)
  claim any rule in rules { rule.name == name }
  claim not rules.all_distinct(rule => rule.name)
}

// Laws about several calls. This file is only here for its proofs, and users can't import it.

import ./region { Point }
import ./specificity { Answer, Context, Dimensions, Rule, Setting, Subset, names }

// If the audit is clean, no lookup is ambiguous.
pub fn clean_audit_rules_out_ambiguity(setting: Setting<Int>, context: Context) -> Bool {
  claim if succeeds { result }

  not setting.audit().is_empty() or setting.lookup(context) is not :ambiguous(_)
}

// A reported context is accepted, and its lookup is ambiguous between both of the reported rules.
pub fn conflict_reproduces(setting: Setting<Int>, at: Size) -> Bool {
  claim succeeds and result

  conflicts = setting.audit()
  conflict = conflicts.get(at) else return true
  setting.lookup(conflict.context) is :ambiguous(candidates)
    and candidates.has(conflict.first)
    and candidates.has(conflict.second)
}

// Shuffled rules are accepted too, and build the very same setting. So no lookup or audit differs.
pub fn order_is_ignored(
  dimensions: Dimensions,
  rules: List<Rule<Int>>,
  shuffled: List<Rule<Int>>,
  take are_equal: fn(Int, Int) -> Bool,
) -> ProofOnly<Bool> {
  proved require is_permutation(rules, shuffled)
  claim succeeds and result

  first = Setting(dimensions, rules, are_equal) catch _ { return proof_only(true) }
  second = Setting(dimensions, shuffled, are_equal)
  proof specificity.same_rules_make_same_setting(first, second)
  proof_only(identical(first, second))
}

// Shuffled rules accept the same precedence, and still build the very same setting.
pub fn order_is_ignored_under_precedence(
  dimensions: Dimensions,
  rules: List<Rule<Int>>,
  shuffled: List<Rule<Int>>,
  take are_equal: fn(Int, Int) -> Bool,
  precedence: [Text],
) -> ProofOnly<Bool> {
  proved require is_permutation(rules, shuffled)
  claim succeeds and result

  first = Setting(dimensions, rules, are_equal) catch _ { return proof_only(true) }
  second = Setting(dimensions, shuffled, are_equal)
  proof specificity.same_rules_make_same_setting(first, second)
  first_ranked = first.with_precedence(precedence) catch _ { return proof_only(true) }
  proof_only(identical(first_ranked, second.with_precedence(precedence)))
}

// If some rules are refused, any shuffle of them is refused with the very same error.
pub fn order_is_ignored_in_errors(
  dimensions: Dimensions,
  rules: List<Rule<Int>>,
  shuffled: List<Rule<Int>>,
  take are_equal: fn(Int, Int) -> Bool,
) -> Bool {
  proved require is_permutation(rules, shuffled)
  claim result

  _ = Setting(dimensions, rules, are_equal) catch first {
    _ = Setting(dimensions, shuffled, are_equal) catch second {
      proof specificity.same_rules_have_same_mistake(dimensions, rules, shuffled, first, second)
      return first == second
    }

    return false
  }

  true
}

// An empty precedence is accepted, and is the same as none.
pub fn empty_precedence_is_none(
  dimensions: Dimensions,
  rules: List<Rule<Int>>,
  take are_equal: fn(Int, Int) -> Bool,
) -> ProofOnly<Bool> {
  claim succeeds and result

  plain = Setting(dimensions, rules, are_equal) catch _ { return proof_only(true) }
  proof_only(identical(plain.with_precedence([]), plain))
}

// Returns a lookup's answers with no precedence and with one. A precedence only chooses among the
// rules that were named, leaves at least one, and never takes a value away.
pub fn precedence_only_chooses(
  setting: Setting<Int>,
  precedence: [Text],
  context: Context,
) -> (Answer<Int>, Answer<Int>) {
  claim if succeeds {
    every rule: Text {
      if names(result.1, rule) { names(result.0, rule) }
    }
  }

  claim if succeeds { (result.1 is :no_match) == (result.0 is :no_match) }
  claim if succeeds and result.0 is :found(_, _) { result.1 is :found(_, _) }

  plain = setting.with_precedence([])
  ranked = setting.with_precedence(precedence)
  before = plain.lookup(context)
  after = ranked.lookup(context)
  proof specificity.winners_are_most_specific(plain, ranked, context, before, after)
  (before, after)
}

// An explanation has the lookup's answer, or is refused with the lookup's error.
pub fn explanation_follows_lookup(setting: Setting<Int>, context: Context) -> ProofOnly<Bool> {
  claim succeeds and result

  answer = setting.lookup(context) catch first {
    _ = setting.explain(context) catch second { return proof_only(first == second) }
    return proof_only(false)
  }

  explanation = setting.explain(context)
  proof_only(identical(explanation.answer, answer))
}

// No lookup names a rule that's reported as never winning.
pub fn silent_rule_is_never_named(
  setting: Setting<Int>,
  rule: Text,
  context: Context,
) -> ProofOnly<Bool> {
  claim if succeeds { result }

  if not setting.never_winning().has(rule) { return proof_only(true) }
  answer = setting.lookup(context)
  proof_only(not names(answer, rule))
}

// Some lookup names each rule that isn't reported as never winning.
pub proof fn other_rule_is_named(setting: Setting<Int>, rule: Text) {
  require setting.has_rule(rule)
  claim if setting.never_winning() returns silent {
    silent.has(rule) or any point: Point {
      setting.has_point(point) and names(setting.lookup_at(point), rule)
    }
  }
}

// A rule with a condition on a dimension that's left out is neither a winner nor a loser.
pub fn rule_is_set_aside(setting: Setting<Int>, rule: Text, context: Context) -> ProofOnly<Bool> {
  proved require setting.sets_aside(rule, context)
  claim if succeeds { result }

  answer = setting.lookup(context)
  losers = setting.explain(context).losers
  proof specificity.set_aside_rule_misses(setting, rule, context)
  proof_only(not names(answer, rule) and every loser in losers { loser.rule != rule })
}

// A context that's accepted gives each declared dimension that wasn't marked.
pub fn only_marked_is_left_out(
  declared: [Subset],
  marked: [Text],
  rules: List<Rule<Int>>,
  take are_equal: fn(Int, Int) -> Bool,
  precedence: [Text],
  context: Context,
) -> Answer<Int> {
  claim if succeeds {
    every dimension in declared {
      marked.has(dimension.0) or any choice in context { choice.0 == dimension.0 }
    }
  }

  dimensions = Dimensions(declared).with_optional(marked)
  Setting(dimensions, rules, are_equal).with_precedence(precedence).lookup(context)
}

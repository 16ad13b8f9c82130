// Laws about several calls. This file is only here for its proofs, and users can't import it.

import ./specificity { Context, Dimensions, Rule, Setting }

// If the audit is clean, no lookup is ambiguous.
pub fn clean_audit_rules_out_ambiguity(setting: Setting<Int>, context: Context) -> Bool {
  claim if succeeds { result }

  not setting.audit().is_empty() or setting.lookup(context) is not :ambiguous(_)
}

// A reported context is accepted, and its lookup is ambiguous between both of the reported rules.
pub fn conflict_reproduces(setting: Setting<Int>, at: Size) -> Bool {
  claim succeeds and result

  conflicts = setting.audit()
  conflict = conflicts.get(at) else return true
  setting.lookup(conflict.context) is :ambiguous(candidates)
    and candidates.has(conflict.first)
    and candidates.has(conflict.second)
}

// Shuffled rules are accepted too, and build the very same setting. So no lookup or audit differs.
pub fn order_is_ignored(
  dimensions: Dimensions,
  rules: List<Rule<Int>>,
  shuffled: List<Rule<Int>>,
  take are_equal: fn(Int, Int) -> Bool,
) -> ProofOnly<Bool> {
  proved require is_permutation(rules, shuffled)
  claim succeeds and result

  first = Setting(dimensions, rules, are_equal) catch _ { return proof_only(true) }
  second = Setting(dimensions, shuffled, are_equal)
  proof specificity.same_rules_make_same_setting(first, second)
  proof_only(identical(first, second))
}

// If some rules are refused, any shuffle of them is refused with the very same error.
pub fn order_is_ignored_in_errors(
  dimensions: Dimensions,
  rules: List<Rule<Int>>,
  shuffled: List<Rule<Int>>,
  take are_equal: fn(Int, Int) -> Bool,
) -> Bool {
  proved require is_permutation(rules, shuffled)
  claim result

  _ = Setting(dimensions, rules, are_equal) catch first {
    _ = Setting(dimensions, shuffled, are_equal) catch second {
      proof specificity.same_rules_have_same_mistake(dimensions, rules, shuffled, first, second)
      return first == second
    }

    return false
  }

  true
}

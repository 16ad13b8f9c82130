// Thousands of rules, of which few overlap. Each test takes a moment, and would run out of time if
// a call compared each rule with every other, or listed contexts.

import specificity { Dimensions, Rule, Setting, Subset, equal }
import ./service { context, limit_of, rule, usual_rules }

fn tenants(count: Size) -> List<Text> { List.filled_by(count, number => "t{number}") }

fn shared_rules() -> List<Rule<Int>> { usual_rules().filter(each => each.name != "acme") }

test "a rule for each of 20,000 tenants silences the others, unless one tenant has none" {
  all = tenants(20_000)
  is_complete = each(true, false)
  var rules = shared_rules()
  for at, tenant in all {
    if is_complete or tenant != "t19999" {
      rules.push(rule(tenant, 1000 + at, [("tenant", [tenant])]))
    }
  }

  limit = limit_of(rules, all).with_precedence(["tenant", "tier", "region"])
  expect limit.audit().is_empty()
  expect limit.never_winning() == if is_complete { ["default", "europe", "pro"] } else { [] }
  expect limit.explain(context("eu", "pro", "t7")).losers.map(loser => (loser.rule, loser.winner))
    == [("default", "t7"), ("europe", "t7"), ("pro", "t7")]
}

test "5,000 rules for 20 tenants each aren't compared with one another" {
  all = tenants(100_000)
  var rules = shared_rules()
  for group in 0..5000 {
    rules.push(rule("group {group}", group, [("tenant", all[20 * group..20 * group + 20])]))
  }

  limit = limit_of(rules, all).with_precedence(["tenant"])
  expect limit.audit().is_empty()
  expect limit.never_winning() == ["default", "europe", "pro"]
}

// A search that split on the flags before the tenants would try all 2^30 of their combinations.
test "each tenant may have rules for a flag's two values, among rules that all tenants share" {
  all = tenants(1000)
  regions = ["us", "eu", "uk"] + List.filled_by(30, number => "region {number}")
  var declared: List<Subset> = List.filled_by(30, flag => ("flag {flag}", ["off", "on"]))
  declared.extend([("region", regions), ("tier", ["free", "pro", "ent"]), ("tenant", all)])

  var rules = shared_rules()
  for region in regions[3..] {
    rules.push(rule("free in {region}", 1, [("region", [region]), ("tier", ["free"])]))
  }

  for at, tenant in all {
    for state in ["off", "on"] {
      rules.push(rule("{state} for {tenant}", 2, [
        ("tenant", [tenant]),
        ("flag {at % 30}", [state]),
      ]))
    }
  }

  has_gap = each(false, true)
  if has_gap { rules.retain(each => each.name != "on for t700") }
  plain = Setting(Dimensions(declared), rules, equal)
  expect plain.never_winning() == if has_gap { [] } else { ["default"] }

  limit = plain.with_precedence(["tenant"])
  expect limit.never_winning().size == if has_gap { 0 } else { 33 }
  expect limit.audit().map(conflict => conflict.context.last())
    == if has_gap { [("tenant", "t700")] } else { [] }
}

// Two defaults disagree, and each of 2,000 tenants overrides them for both values of one flag.
fn flag_rules() -> List<Rule<Int>> {
  var rules: List<Rule<Int>> = [rule("a", 1, []), rule("b", 2, [])]
  for at, tenant in tenants(2000) {
    for state in ["on", "off"] {
      rules.push(rule("{state} for {tenant}", 3, [("f{at % 20}", [state]), ("tenant", [tenant])]))
    }
  }

  rules
}

fn flags_and_tenant() -> Dimensions {
  var declared: List<Subset> = List.filled_by(20, flag => ("f{flag}", ["on", "off"]))
  declared.push(("tenant", tenants(2000)))
  Dimensions(declared)
}

test "an audit with no precedence doesn't try each combination of the tenants' flags either" {
  var rules = flag_rules()
  expect Setting(flags_and_tenant(), rules, equal).audit().is_empty()

  rules.retain(each => each.name != "off for t1234")
  expect Setting(flags_and_tenant(), rules, equal).audit() is [conflict]
    and conflict.context.has(("tenant", "t1234"))
    and conflict.context.has(("f14", "off"))
}

test "optional flags don't multiply a search's time, with an optional tenant or without" {
  var optional = List.filled_by(20, flag => "f{flag}"), rules = flag_rules()
  for tenant in tenants(2000) { rules.push(rule(tenant, 3, [("tenant", [tenant])])) }
  is_tenant_optional = each(false, true)
  if is_tenant_optional { optional.push("tenant") }

  limit = Setting(flags_and_tenant().with_optional(optional), rules, equal)
  expect limit.audit().map(conflict => conflict.context.any(choice => choice.0 == "tenant"))
    == if is_tenant_optional { [false] } else { [] }
  expect limit.never_winning() == if is_tenant_optional { [] } else { ["a", "b"] }
}

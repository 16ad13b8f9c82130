// Settings that have far too many contexts to list. Each test takes a moment, and would run out of
// time if a call began to list them.

import specificity { Candidate, Context, Dimensions, Rule, Setting, Subset, equal }
import /workloads/shapes { flagged_tenants }
import /workloads/workload { Workload, numbered, rule }
import ./service { shared_rules }

const flag_count = 200

// There are 2^200 contexts. The two defaults disagree wherever the other rules leave a gap.
fn flags_with(rules: List<Rule<Int>>) -> Setting<Int> {
  flags: List<Subset> = numbered(flag_count).map(flag => (flag, ["off", "on"]))
  defaults: List<Rule<Int>> = [Rule { name: "a", value: 1 }, Rule { name: "b", value: 2 }]
  Setting(Dimensions(flags), defaults + rules, equal)
}

fn only_on(flags: [Int]) -> Context {
  List.filled_by(flag_count, flag => ("{flag}", if flags.has(flag) { "on" } else { "off" }))
}

fn exactly(name: Str, choices: [(Text, Text)]) -> Rule<Int> {
  Rule { name, when: choices.map(((dimension, value)) => (dimension, [value])), value: 3 }
}

test "a lookup doesn't list contexts" {
  setting = flags_with([
    exactly("first", [("0", "on")]),
    exactly("last", [("199", "on")]),
    exactly("last two", [("198", "on"), ("199", "on")]),
  ])

  expect setting.lookup(only_on([199])) == :found(3, ["last"])
  expect setting.lookup(only_on([0, 198, 199])) == :found(3, ["first", "last two"])
  expect setting.lookup(only_on([198]))
    == :ambiguous([Candidate { rule: "a", value: 1 }, Candidate { rule: "b", value: 2 }])
}

test "an audit finds the only ambiguous context without listing the others" {
  // Rule n has the contexts that first differ from the gap in flag n.
  gap = only_on([3, 64, 128, 199])
  var rules = List<Rule<Int>>()
  for at, (flag, value) in gap {
    rules.push(exactly(flag, gap[..at] + [(flag, if value == "on" { "off" } else { "on" })]))
  }

  expect flags_with(rules).audit().map(conflict => conflict.context) == [gap]
  expect flags_with(rules).never_winning().is_empty()
  rules.push(exactly("gap", gap))
  expect flags_with(rules).audit().is_empty()
  expect flags_with(rules).never_winning() == ["a", "b"]
}

// No rule here can be cut away at first, so the search has to pick the right flags to split on.
test "an audit doesn't try the values of dimensions that no rule mentions" {
  var rules = List<Rule<Int>>()
  for x in ["off", "on"] {
    for y in ["off", "on"] { rules.push(exactly("{x} {y}", [("100", x), ("101", y)])) }
  }

  expect flags_with(rules).audit().is_empty()
  _ = rules.pop()
  expect flags_with(rules).audit() is [conflict]
    and conflict.context.has(("100", "on"))
    and conflict.context.has(("101", "on"))
}

test "neither call lists the contexts of a few dimensions that have many values" {
  values = numbered(2000)
  declared: List<Subset> = numbered(4).map(name => (name, values))
  var rules: List<Rule<Int>> = [Rule { name: "a", value: 1 }, Rule { name: "b", value: 2 }]
  for name in numbered(4) {
    rules.push(Rule { name, when: [(name, values[..1999])], value: 3 })
  }

  setting = Setting(Dimensions(declared), rules, equal)
  corner: Context = numbered(4).map(name => (name, "1999"))
  expect setting.audit().map(conflict => conflict.context) == [corner]
  expect setting.lookup(corner) is :ambiguous([_, _])
}

// A search that split on the flags before the tenants would try all 2^30 of their combinations.
test "each tenant may have rules for a flag's two values, among rules that all tenants share" {
  var tenants = flagged_tenants(1000, 30, :state_first)
  tenants.rules = tenants.rules.filter(each => not each.when.is_empty()) + shared_rules()
  regions = ["us", "eu", "uk"] + numbered(30, "region ")
  tenants.dimensions.insert(30, ("region", regions))
  tenants.dimensions.insert(31, ("tier", ["free", "pro", "ent"]))
  for region in regions[3..] {
    tenants.rules.push(rule("free in {region}", 1, [("region", [region]), ("tier", ["free"])]))
  }

  has_gap = each(false, true)
  if has_gap { tenants.rules.retain(each => each.name != "on for t700") }
  plain = tenants.setting()
  expect plain.never_winning() == if has_gap { [] } else { ["default"] }

  limit = plain.with_precedence(["tenant"])
  expect limit.never_winning().size == if has_gap { 0 } else { 33 }
  expect limit.audit().map(conflict => conflict.context.last())
    == if has_gap { [("tenant", "t700")] } else { [] }
}

test "an audit with no precedence doesn't try each combination of the tenants' flags either" {
  tenants = flagged_tenants(2000, 20, :state_first)
  expect tenants.setting().audit().is_empty()
  expect tenants.without("off for t1234").setting().audit() is [conflict]
    and conflict.context.has(("tenant", "t1234"))
    and conflict.context.has(("f14", "off"))
}

test "optional flags don't multiply a search's time, with an optional tenant or without" {
  var tenants = Workload { ..flagged_tenants(2000, 20, :state_first), optional: numbered(20, "f") }
  for tenant in numbered(2000, "t") { tenants.rules.push(rule(tenant, 3, [("tenant", [tenant])])) }
  is_tenant_optional = each(false, true)
  if is_tenant_optional { tenants.optional.push("tenant") }

  limit = tenants.setting()
  expect limit.audit().map(conflict => conflict.context.any(choice => choice.0 == "tenant"))
    == if is_tenant_optional { [false] } else { [] }
  expect limit.never_winning() == if is_tenant_optional { [] } else { ["a", "b"] }
}

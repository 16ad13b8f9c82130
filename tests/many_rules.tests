// Thousands of rules, of which few overlap. Each test takes a moment, and would run out of time if
// a call compared each rule with every other, or if an audit went through all of a broad rule's
// overrides for each of its pairs.

import random
import specificity { Dimensions, Rule, Setting, Subset, equal }
import /workloads/workload { numbered, rule }
import ./service { context, limit_of, shared_rules }

test "a lookup doesn't compare the rules that don't match" {
  values = numbered(40)
  var rules: List<Rule<Int>> = [Rule { name: "default", value: 0 }]
  for x in values {
    for y in values {
      for z in values {
        rules.push(rule("{x} {y} {z}", 3, [("x", [x]), ("y", [y]), ("z", [z])]))
      }
    }
  }

  setting = Setting(Dimensions([("x", values), ("y", values), ("z", values)]), rules, equal)
  for x in values {
    expect setting.lookup([("x", x), ("y", "7"), ("z", "39")]) == :found(3, ["{x} 7 39"])
  }

  ranked = setting.with_precedence(["z", "x"])
  for x in values {
    expect ranked.explain([("x", x), ("y", "7"), ("z", "39")]).losers is [loser]
      and loser.winner == "{x} 7 39"
  }
}

test "an audit of an override for each of 20,000 tenants takes a moment" {
  tenants = numbered(20_000)
  var rules = tenants.map(tenant => rule(tenant, 3, [("tenant", [tenant])]))
  rules.push(Rule { name: "default", value: 0 })
  expect Setting(Dimensions([("tenant", tenants)]), rules, equal).audit().is_empty()
}

test "a rule for each of 20,000 tenants silences the others, unless one tenant has none" {
  all = numbered(20_000, "t")
  is_complete = each(true, false)
  var rules = shared_rules()
  for at, tenant in all {
    if is_complete or tenant != "t19999" {
      rules.push(rule(tenant, 1000 + at, [("tenant", [tenant])]))
    }
  }

  limit = limit_of(rules, all).with_precedence(["tenant", "tier", "region"])
  expect limit.audit().is_empty()
  expect limit.never_winning() == if is_complete { ["default", "europe", "pro"] } else { [] }
  expect limit.explain(context("eu", "pro", "t7")).losers.map(loser => (loser.rule, loser.winner))
    == [("default", "t7"), ("europe", "t7"), ("pro", "t7")]
}

test "5,000 rules for 20 tenants each aren't compared with one another" {
  all = numbered(100_000, "t")
  var rules = shared_rules()
  for group in 0..5000 {
    rules.push(rule("group {group}", group, [("tenant", all[20 * group..20 * group + 20])]))
  }

  limit = limit_of(rules, all).with_precedence(["tenant"])
  expect limit.audit().is_empty()
  expect limit.never_winning() == ["default", "europe", "pro"]
}

const tenant_count = 16_000

// Returns the tenants in small groups, each scattered over the whole dimension.
fn random_groups(edit rng: random.Rng, tenants: [Text]) -> List<List<Text>> {
  var shuffled = copy tenants, groups = List<List<Text>>()
  rng.shuffle(edit shuffled)
  while not shuffled.is_empty() {
    groups.push(shuffled.split_off(max(0, shuffled.size - 1 - rng.below(3))))
  }

  groups
}

// Each group's rule ties with each tier's, and a third rule settles all but a few of those pairs.
fn check_audit_of_groups(seed: u64) {
  var rng = random.new(seed)
  tenants = numbered(tenant_count)
  tiers = numbered(2 + rng.below(2), "tier ")
  var declared: List<Subset> = [("tenant", tenants), ("tier", tiers), ("region", ["us", "eu"])]
  rng.shuffle(edit declared)

  var rules: List<Rule<Int>> = [Rule { name: "default", value: 0 }]
  for tier in tiers {
    rules.push(Rule { name: tier, when: [("tier", [tier])], value: 1 })
  }

  var unsettled = List<(Text, Text)>()
  for number, group in random_groups(edit rng, tenants) {
    name = "group {number}"
    rules.push(Rule { name, when: [("tenant", group)], value: 2 })
    for tier in tiers {
      if rng.below(2000) == 0 {
        unsettled.push((name, tier))
      } else {
        when: List<Subset> = [("tenant", group), ("tier", [tier])]
        rules.push(Rule { name: "{rng.below(100)} {name} {tier}", when, value: 3 })
      }
    }
  }

  conflicts = Setting(Dimensions(declared), rules, equal).audit()
  expect conflicts.map(found => (found.first.rule, found.second.rule)) == unsettled.sorted()
}

test "an audit spends its time on the rules that overlap" { check_audit_of_groups(u64(each(0..3))) }

// The small service that hand-written tests share. Its limits vary by region, tier and tenant.

import specificity { Context, Dimensions, Rule, Setting, equal }
import /workloads/workload { rule }

pub fn usual_rules() -> List<Rule<Int>> {
  [
    rule("default", 60, []),
    rule("pro", 600, [("tier", ["pro"])]),
    rule("europe", 30, [("region", ["eu", "uk"])]),
    rule("acme", 5000, [("tenant", ["acme"])]),
  ]
}

// The usual rules that hold for every tenant.
pub fn shared_rules() -> List<Rule<Int>> { usual_rules().filter(each => each.name != "acme") }

pub fn eu_pro() -> Rule<Int> { rule("eu-pro", 300, [("region", ["eu"]), ("tier", ["pro"])]) }

// Their tiers differ, but neither has a subset of the other's.
pub fn paid_and_small() -> List<Rule<Int>> {
  [
    rule("paid", 1, [("tier", ["pro", "ent"])]),
    rule("small", 2, [("tier", ["free", "pro"]), ("region", ["eu"])]),
  ]
}

// One lists all of the tenants, and the other doesn't mention them.
pub fn pro_and_anyone() -> List<Rule<Int>> {
  [
    rule("pro", 600, [("tier", ["pro"])]),
    rule("anyone", 600, [("tenant", ["acme", "bolt", "core"]), ("region", ["eu"])]),
  ]
}

pub fn service(
  tenants: [Text] = ["acme", "bolt", "core"],
  regions: [Text] = ["us", "eu", "uk"],
  tiers: [Text] = ["free", "pro", "ent"],
) -> Dimensions {
  Dimensions([("region", regions), ("tier", tiers), ("tenant", tenants)])
}

pub fn two_of_each() -> Dimensions {
  service(tenants: ["acme", "bolt"], regions: ["us", "eu"], tiers: ["free", "pro"])
}

pub fn limit_of(rules: [Rule<Int>], tenants: [Text] = ["acme", "bolt", "core"]) -> Setting<Int> {
  Setting(service(tenants), rules, equal)
}

pub fn context(region: Str, tier: Str, tenant: Str) -> Context {
  [("region", region), ("tier", tier), ("tenant", tenant)]
}

pub fn reported_pairs(limit: Setting<Int>) -> List<(Text, Text)> {
  limit.audit().map(conflict => (conflict.first.rule, conflict.second.rule))
}

// An equality that isn't transitive.
pub fn is_close(a: Int, b: Int, tolerance: Int) -> Bool { (a - b).abs() <= tolerance }

// Many rules, of which few overlap. An audit that compared each rule with every other, or that went
// through all of a broad rule's overrides for each of its pairs, would run out of time.

import random
import specificity { Dimensions, Rule, Setting, Subset, equal }

const tenant_count = 16_000

// Returns the tenants in small groups, each scattered over the whole dimension.
fn random_groups(edit rng: random.Rng, tenants: [Text]) -> List<List<Text>> {
  var shuffled = copy tenants, groups = List<List<Text>>()
  rng.shuffle(edit shuffled)
  while not shuffled.is_empty() {
    groups.push(shuffled.split_off(max(0, shuffled.size - 1 - rng.below(3))))
  }

  groups
}

// Each group's rule ties with each tier's, and a third rule settles all but a few of those pairs.
fn check_audit_of_groups(seed: u64) {
  var rng = random.new(seed)
  tenants = List.filled_by(tenant_count, number => "{number}")
  tiers = List.filled_by(2 + rng.below(2), number => "tier {number}")
  var declared: List<Subset> = [("tenant", tenants), ("tier", tiers), ("region", ["us", "eu"])]
  rng.shuffle(edit declared)

  var rules: List<Rule<Int>> = [Rule { name: "default", value: 0 }]
  for tier in tiers {
    rules.push(Rule { name: tier, when: [("tier", [tier])], value: 1 })
  }

  var unsettled = List<(Text, Text)>()
  for number, group in random_groups(edit rng, tenants) {
    name = "group {number}"
    rules.push(Rule { name, when: [("tenant", group)], value: 2 })
    for tier in tiers {
      if rng.below(2000) == 0 {
        unsettled.push((name, tier))
      } else {
        when: List<Subset> = [("tenant", group), ("tier", [tier])]
        rules.push(Rule { name: "{rng.below(100)} {name} {tier}", when, value: 3 })
      }
    }
  }

  conflicts = Setting(Dimensions(declared), rules, equal).audit()
  expect conflicts.map(found => (found.first.rule, found.second.rule)) == unsettled.sorted()
}

test "an audit spends its time on the rules that overlap" { check_audit_of_groups(u64(each(0..3))) }

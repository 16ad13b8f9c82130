// The workloads that several benchmarks or tests use. Each of the others is beside its one user.

import specificity { Rule, Subset }
import ./workload { Workload, numbered, rule }

// Two defaults disagree, but the other rules override them everywhere.
pub fn settled(title: Str, dimensions: [Subset], rules: List<Rule<Int>>) -> Workload {
  Workload {
    title,
    dimensions,
    rules: rules + [rule("a", 1, []), rule("b", 2, [])],
    silent: ["a", "b"],
  }
}

pub fn flags(count: Size) -> List<Subset> {
  numbered(count, "f").map(flag => (flag, ["on", "off"]))
}

// A search meets the rules in order of name, so this says whether a tenant's two come together.
pub type Naming = tenant_first | state_first

// Each tenant overrides two defaults for both values of one flag.
pub fn flagged_tenants(count: Size, flag_count: Size, naming: Naming = :tenant_first) -> Workload {
  var rules = List<Rule<Int>>()
  for at, tenant in numbered(count, "t") {
    for state in ["on", "off"] {
      name = if naming is :tenant_first { "{tenant} {state}" } else { "{state} for {tenant}" }
      rules.push(rule(name, 3, [("tenant", [tenant]), ("f{at % flag_count}", [state])]))
    }
  }

  dimensions = flags(flag_count) + [("tenant", numbered(count, "t"))]
  settled("{count} tenants with flags", dimensions, rules)
}

// Two defaults disagree, but only where every pigeon has a hole to itself, and there's one pigeon
// too many. That's a known bad case for this kind of search.
pub fn pigeons(holes: Size) -> Workload {
  var rules = List<Rule<Int>>()
  for second in 0..=holes {
    for first in 0..second {
      for hole in numbered(holes) {
        rules.push(rule("{first} {second} {hole}", 3, [("{first}", [hole]), ("{second}", [hole])]))
      }
    }
  }

  dimensions = numbered(holes + 1).map(pigeon => (pigeon, numbered(holes)))
  settled("{holes + 1} pigeons", dimensions, rules)
}

// Every rule matches the last level and difficulty, and only one wins there.
pub fn thresholds() -> Workload {
  steps = numbered(50)
  var rules = List<Rule<Int>>()
  for x in 0..50 {
    for y in 0..50 {
      when: List<Subset> = [("level", steps[x..]), ("difficulty", steps[y..])]
      rules.push(Rule { name: "{x} {y}", when, value: 50 * x + y })
    }
  }

  Workload { title: "thresholds", dimensions: [("level", steps), ("difficulty", steps)], rules }
}

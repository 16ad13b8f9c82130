// Times each call on large sets of rules, and checks the conflicts and silent rules that it finds.

import random
import specificity { Context, Rule, Subset }
import /workloads/shapes { flagged_tenants, pigeons }
import /workloads/workload { Workload, numbered }

// Each tenant overrides a default, and again for its pro tier.
fn tenants(count: Size) -> Workload {
  var rules: List<Rule<Int>> = [Rule { name: "default", value: 0 }]
  for tenant in numbered(count) {
    rules.push(Rule { name: tenant, when: [("tenant", [tenant])], value: 1 })
    rules.push(Rule { name: "{tenant}+", when: [("tenant", [tenant]), ("tier", ["1"])], value: 2 })
  }

  dimensions: List<Subset> = [
    ("region", numbered(30)),
    ("tier", numbered(4)),
    ("tenant", numbered(count)),
  ]
  Workload { title: "{count} tenants", dimensions, rules, silent: ["default"] }
}

// Each tenant's rule takes precedence over a tier's and a region's, which therefore never win.
fn ranked_tenants(count: Size) -> Workload {
  var rules: List<Rule<Int>> = [
    Rule { name: "default", value: -1 },
    Rule { name: "pro", when: [("tier", ["1"])], value: -2 },
    Rule { name: "europe", when: [("region", ["1", "2"])], value: -3 },
  ]

  for at, tenant in numbered(count) {
    rules.push(Rule { name: tenant, when: [("tenant", [tenant])], value: at })
  }

  Workload {
    title: "{count} tenants with a precedence",
    dimensions: [("region", numbered(3)), ("tier", numbered(3)), ("tenant", numbered(count))],
    rules,
    silent: ["default", "europe", "pro"],
    precedence: ["tenant", "tier", "region"],
  }
}

// The same three rules win again, but only where the tenant is left out.
fn optional_tenants(count: Size) -> Workload {
  Workload {
    ..ranked_tenants(count),
    title: "{count} tenants with a precedence, which may be left out",
    silent: [],
    optional: ["tenant"],
  }
}

// Each level's rule ties with each region's, and a rule for their cell settles all but the
// diagonal.
fn grid(side: Size) -> Workload {
  var rules = List<Rule<Int>>()
  for x in numbered(side) {
    rules.push(Rule { name: "level {x}", when: [("level", [x])], value: 1 })
    rules.push(Rule { name: "region {x}", when: [("region", [x])], value: 2 })
    for y in numbered(side).filter(y => y != x) {
      rules.push(Rule { name: "{x} {y}", when: [("level", [x]), ("region", [y])], value: 3 })
    }
  }

  dimensions: List<Subset> = [("level", numbered(side)), ("region", numbered(side))]
  pairs = numbered(side).sorted().map(x => ("level {x}", "region {x}"))
  Workload { title: "a grid of side {side}", dimensions, rules, pairs }
}

// Two defaults disagree, except where the sender is the receiver. The search has to split here on a
// dimension that has many values.
fn diagonal(side: Size) -> Workload {
  var rules: List<Rule<Int>> = [Rule { name: "a", value: 1 }, Rule { name: "b", value: 2 }]
  for x in numbered(side) {
    rules.push(Rule { name: x, when: [("sender", [x]), ("receiver", [x])], value: 3 })
  }

  dimensions: List<Subset> = [("sender", numbered(side)), ("receiver", numbered(side))]
  Workload { title: "a diagonal of {side}", dimensions, rules, pairs: [("a", "b")] }
}

// Each rule is inside the one before, so many of them match at once.
fn nested(count: Size) -> Workload {
  levels = numbered(count)
  rules = List.filled_by(count, at => {
    Rule { name: at.zero_pad(6), when: [("level", levels[at..])], value: at }
  })

  Workload { title: "{count} nested ranges", dimensions: [("level", levels)], rules }
}

fn measure(workload: Workload) {
  var rng = random.new(1)
  contexts: List<Context> = List.filled_by(1000, _ => {
    workload.dimensions.map(((name, values)) => (name, values[rng.below(values.size)]))
  })

  started = Clock.monotonic()
  setting = workload.setting()
  built = Clock.monotonic()
  found = contexts.count(context => setting.lookup(context) is :found(_, _))
  looked_up = Clock.monotonic()
  conflicts = setting.audit()
  audited = Clock.monotonic()
  losers = contexts.sum(context => setting.explain(context).losers.size)
  explained = Clock.monotonic()
  silent = setting.never_winning()
  finished = Clock.monotonic()

  workload.check_findings(setting, conflicts, silent)
  Console.print(
    "{workload.title}, {workload.rules.size} rules: built in {(built - started).ms()} ms"
  )
  Console.print("  {contexts.size} lookups in {(looked_up - built).ms()} ms, {found} with a value")
  Console.print("  audited in {(audited - looked_up).ms()} ms, with {conflicts.size} conflicts")
  Console.print("  explained in {(explained - audited).ms()} ms, with {losers} losers")
  Console.print("  found in {(finished - explained).ms()} ms that {silent.size} rules never win")
}

fn main() {
  measure(tenants(5000))
  measure(ranked_tenants(20_000))
  measure(optional_tenants(20_000))
  measure(flagged_tenants(2000, 20))
  measure(grid(100))
  measure(diagonal(10_000))
  measure(nested(1000))
  measure(pigeons(9))
}

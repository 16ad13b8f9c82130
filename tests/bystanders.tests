// A few rules or dimensions decide an answer, among many bystanders that have no bearing on it. A
// call that went through the bystanders' combinations would run out of time.

import random
import specificity { Context, Dimensions, Rule, Setting, Subset, equal }
import /workloads/shapes { pigeons, thresholds }
import /workloads/workload { numbered, rule }

const bystander_groups = 40

fn random_dimensions(edit rng: random.Rng, prefix: Str, count: Size) -> List<Subset> {
  List.filled_by(count, at => ("{prefix} {at}", List.filled_by(2 + rng.below(2), n => "{n}")))
}

fn one_value_of(edit rng: random.Rng, dimension: Subset) -> Subset {
  (dimension.0, [dimension.1[rng.below(dimension.1.size)]])
}

// Returns conditions of which every context meets exactly one, and which each name several
// dimensions.
fn random_table(edit rng: random.Rng, dimensions: [Subset]) -> List<List<Subset>> {
  var cells: List<List<Subset>> = [[]]
  for _ in 0..2 + rng.below(dimensions.size - 1) {
    var finer = List<List<Subset>>()
    for cell in cells {
      unused = dimensions.filter(dimension => not cell.any(given => given.0 == dimension.0))
      (name, values) = unused[rng.below(unused.size)]
      for value in values { finer.push(cell + [(name, [value])]) }
    }

    cells = finer
  }

  cells
}

// Returns some cells of a table over a group's own dimensions, but never all of them. So whatever
// the other dimensions are, some context meets none. A few also name one of the shared dimensions.
fn random_bystanders(edit rng: random.Rng, own: [Subset], shared: [Subset]) -> List<List<Subset>> {
  var cells = random_table(edit rng, own)
  rng.shuffle(edit cells)
  cells.truncate(1 + rng.below(3))
  for edit cell in cells {
    if rng.below(4) == 0 {
      cell.push(one_value_of(edit rng, shared[rng.below(shared.size)]))
    }
  }

  cells
}

fn check_audit_among_bystanders(seed: u64) {
  var rng = random.new(seed)
  shared = random_dimensions(edit rng, "shared", 2 + rng.below(3))
  var declared = copy shared, conditions = random_table(edit rng, shared)
  has_gap = rng.below(3) == 0
  if has_gap { _ = conditions.swap_remove(rng.below(conditions.size)) }

  for group in 0..bystander_groups {
    own = random_dimensions(edit rng, "group {group}", 2 + rng.below(2))
    conditions.extend(random_bystanders(edit rng, own, shared))
    declared.extend(own)
  }

  // Neither the rules' names nor the dimensions' order says which ones matter.
  rng.shuffle(edit conditions)
  rng.shuffle(edit declared)
  var rules: List<Rule<Int>> = [Rule { name: "a", value: 1 }, Rule { name: "b", value: 2 }]
  for at, when in conditions { rules.push(Rule { name: "{at}", when, value: 3 }) }

  plain = Setting(Dimensions(declared), rules, equal)
  for setting in [plain, plain.with_precedence(declared[..10].map(((name, _)) => name))] {
    if has_gap {
      expect setting.audit() is [conflict]
        and setting.lookup(conflict.context) == :ambiguous([conflict.first, conflict.second])
    } else {
      expect setting.audit().is_empty()
    }

    expect setting.never_winning().has("a") == not has_gap
  }
}

test "rules that have no bearing on a conflict don't multiply a search's time" {
  check_audit_among_bystanders(u64(each(0..40)))
}

// It would take hours to find that 15 pigeons don't fit in 14 holes.
test "a search leaves a hard puzzle if a few other rules settle the defaults" {
  var puzzle = pigeons(14)
  puzzle.dimensions.extend([("region", ["us", "eu", "uk"]), ("tier", ["free", "pro"])])
  for region in ["us", "eu", "uk"] {
    for tier in ["free", "pro"] {
      puzzle.rules.push(rule("{tier} in {region}", 3, [("region", [region]), ("tier", [tier])]))
    }
  }

  expect puzzle.setting().audit().is_empty()
}

// The four rules for pros in Europe settle "europe" and "pro", whatever the experiments are.
test "an audit isn't held up by experiments that settle nothing, whatever they're named" {
  prefix = each("beta", "trial")
  var declared: List<Subset> = [
    ("region", ["us", "eu", "uk"]),
    ("tier", ["free", "pro"]),
    ("platform", ["web", "mobile"]),
  ]

  var rules: List<Rule<Int>> = [
    Rule { name: "europe", when: [("region", ["eu", "uk"])], value: 1 },
    Rule { name: "pro", when: [("tier", ["pro"])], value: 3 },
  ]

  for region in ["eu", "uk"] {
    for platform in ["web", "mobile"] {
      name = "pro-{region}-{platform}"
      rules.push(rule(name, 3, [("tier", ["pro"]), ("region", [region]), ("platform", [platform])]))
    }
  }

  for n in 0..30 {
    declared.extend([("offer {n}", ["off", "on"]), ("consent {n}", ["off", "on"])])
    rules.push(rule("{prefix}-{n}", 3, [
      ("tier", ["pro"]),
      ("offer {n}", ["on"]),
      ("consent {n}", ["on"]),
    ]))
  }

  expect Setting(Dimensions(declared), rules, equal).audit().is_empty()
}

test "2,500 rules that all match have one winner, wherever 20,000 tenants are declared" {
  var workload = thresholds()
  workload.dimensions.insert(each(0..=2), ("tenant", numbered(20_000, "t")))
  setting = workload.setting()
  context: Context = [("tenant", "t7"), ("level", "49"), ("difficulty", "49")]
  expect setting.lookup(context) == :found(2499, ["49 49"])
  expect setting.explain(context).losers.size == 2499
}

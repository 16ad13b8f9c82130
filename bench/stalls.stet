// Checks that both searches give the right answer within ten seconds, for kinds of setting that are
// large but not hard.

import random
import specificity { Rule, Subset }
import tasks
import /workloads/shapes { flagged_tenants, flags, settled }
import /workloads/workload { Workload, numbered, rule }

// Each value of each dimension has a rule of its own, and they all agree.
fn allow_lists(dimensions: [Subset]) -> Workload {
  rules = dimensions.flat_map(((name, values)) => values.map(one => rule(one, 1, [(name, [one])])))
  Workload { title: "{dimensions.size} allow lists", dimensions, rules }
}

// A cell of a decision tree, as the values that it allows in each dimension that it has a condition
// on.
type Cell = Map<Text, List<Text>>

fn narrowed(take cell: Cell, dimension: Str, values: [Text]) -> Cell {
  var narrower = take cell
  narrower[dimension] = values
  narrower
}

fn leaf(number: Int, cell: Cell) -> Rule<Int> {
  rule("r{number}", 3, cell.map((dimension, values) => (dimension, values)))
}

fn decision_tree() -> Workload {
  all = numbered(30, "v")
  var cells = Map.of_pairs([(1, Cell())])
  for n in 1..=1023 {
    cell = cells.get(n) else continue
    values = cell.get("d{n % 30}") else all
    if values.size < 2 { continue }
    cut = 1 + n % (values.size - 1)
    cells[2 * n] = narrowed(cell, "d{n % 30}", values[..cut])
    cells[2 * n + 1] = narrowed(cell, "d{n % 30}", values[cut..])
    _ = cells.swap_remove(n)
  }

  settled("a decision tree", numbered(30, "d").map(name => (name, all)), cells.map(leaf))
}

// The tree may be even or lopsided, and may branch on ranges or on any subsets.
fn random_tree(edit rng: random.Rng, dimension_count: Size, value_count: Size) -> Workload {
  all = numbered(value_count, "v")
  (is_even, has_ranges) = (rng.below(2) == 0, rng.below(2) == 0)
  var cells: List<Cell> = [Cell()]
  for _ in 0..2000 {
    cell = cells.remove(if is_even { 0 } else { rng.below(cells.size) })
    dimension = "d{rng.below(dimension_count)}"
    var values = copy (cell.get(dimension) else all)
    if values.size < 2 {
      cells.push(cell)
      continue
    }

    if not has_ranges { rng.shuffle(edit values) }
    cut = 1 + rng.below(values.size - 1)
    cells.push(narrowed(cell, dimension, values[..cut]))
    cells.push(narrowed(cell, dimension, values[cut..]))
  }

  settled(
    "a tree over {dimension_count} dimensions of {value_count} values",
    numbered(dimension_count, "d").map(name => (name, all)),
    List.filled_by(cells.size, at => leaf(at, cells[at])),
  )
}

fn check(workload: Workload) {
  setting = workload.setting()
  limits = tasks.Limits { cpu: :total(10s) }
  Console.print("{workload.title}, {workload.rules.size} rules")
  started = Clock.monotonic()
  conflicts = tasks.isolated(limits: limits, () => setting.audit())
  audited = Clock.monotonic()
  silent = tasks.isolated(limits: limits, () => setting.never_winning())
  Console.print("  {(audited - started).ms()} ms and {(Clock.monotonic() - audited).ms()} ms")
  workload.check_findings(setting, conflicts, silent)
}

fn check_allow_lists(edit rng: random.Rng) {
  lists = allow_lists([("tenant", numbered(20_000, "t")), ("user", numbered(20_000, "u"))])
  check(lists)
  check(lists.with_silent_default())

  for count in 2..=4 {
    names = numbered(count, "list ")
    drawn =
      allow_lists(names.map(name => (name, numbered(21_000 / count + rng.below(1000), "{name}/"))))
    check(drawn.with_silent_default().disguised(edit rng))
    check(drawn.limited_to("region", 1 + rng.below(49), 50).disguised(edit rng))

    var ranked = Workload { ..drawn, title: "{drawn.title} under a ban", precedence: ["status"] }
    ranked.dimensions.push(("status", ["good", "banned"]))
    ranked.rules.push(rule("banned", 0, [("status", ["banned"])]))
    check(ranked.disguised(edit rng))
  }
}

fn check_single_users() {
  for count in [250, 300, 400, 1000] {
    workload = flagged_tenants(100, 30)
      .with_crowd("user", numbered(1000, "u"), count, at => ("f{at % 30}", ["on"]))
    check(workload)
    check(workload.without("t7 off"))
  }

  var tiered = flagged_tenants(2000, 20)
  tiered.dimensions.push(("tier", ["free", "pro"]))
  check(tiered.with_crowd("user", numbered(5000, "u"), 4000, _ => ("tier", ["pro"])))
}

fn check_random_crowds(edit rng: random.Rng) {
  for _ in 0..20 {
    flag_count = 20 + rng.below(20)
    tenants = flagged_tenants(50 + rng.below(300), flag_count)
    check(tenants.with_random_crowds(edit rng, flags(flag_count)).disguised(edit rng))
  }
}

fn check_decision_tree() {
  check(decision_tree())
  check(decision_tree().without("r2047"))
}

fn check_random_trees(edit rng: random.Rng) {
  for _ in 0..3 {
    for (dimension_count, value_count) in [(30, 30), (5, 200), (30, 2)] {
      tree = random_tree(edit rng, dimension_count, value_count)
      check(tree.disguised(edit rng))
      check(tree.without("r{rng.below(1000)}").disguised(edit rng))
    }

    tree = decision_tree()
    check(tree.disguised(edit rng))
    check(tree.with_random_crowds(edit rng, tree.dimensions).disguised(edit rng))
  }
}

fn main() {
  var rng = random.new(1)
  check_allow_lists(edit rng)
  check_single_users()
  check_random_crowds(edit rng)
  check_decision_tree()
  check_random_trees(edit rng)
}

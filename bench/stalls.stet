// Checks that both searches give the right answer within ten seconds, for kinds of setting that are
// large but not hard.

import random
import specificity { Dimensions, Rule, Setting, Subset, equal }
import tasks

// A setting, the pairs that its audit has to report, and its rules that never win. Each pair's
// context has to be within `gap`.
data Case {
  title: Text,
  dimensions: List<Subset>,
  rules: List<Rule<Int>>,
  pairs: List<(Text, Text)> = [],
  silent: List<Text> = [],
  precedence: List<Text> = [],
  gap: List<Subset> = [],
}

fn numbered(prefix: Str, count: Size) -> List<Text> {
  List.filled_by(count, number => "{prefix}{number}")
}

fn rule(name: Str, value: Int, when: [Subset]) -> Rule<Int> { Rule { name, when, value } }

// Each value of each dimension has a rule of its own, and they all agree.
fn allow_lists(dimensions: [Subset]) -> Case {
  rules = dimensions.flat_map(((name, values)) => values.map(one => rule(one, 1, [(name, [one])])))
  Case { title: "{dimensions.size} allow lists", dimensions, rules }
}

// Two defaults disagree, but the other rules override them everywhere.
fn settled(title: Str, dimensions: [Subset], rules: List<Rule<Int>>) -> Case {
  Case {
    title,
    dimensions,
    rules: rules + [rule("a", 1, []), rule("b", 2, [])],
    silent: ["a", "b"],
  }
}

// Takes away a rule without which the two defaults conflict.
fn Case.without(self, name: Str) -> Case {
  gap = (@rules.first_where(each => each.name == name) else panic("there's no such rule")).when
  rules = @rules.filter(each => each.name != name)
  Case { ..self, title: "{@title}, without {name}", rules, pairs: [("a", "b")], silent: [], gap }
}

fn flags(count: Size) -> List<Subset> { numbered("f", count).map(flag => (flag, ["on", "off"])) }

fn flagged_tenants(count: Size, flag_count: Size) -> Case {
  var rules = List<Rule<Int>>()
  for at, tenant in numbered("t", count) {
    for state in ["on", "off"] {
      when: List<Subset> = [("tenant", [tenant]), ("f{at % flag_count}", [state])]
      rules.push(rule("{tenant} {state}", 3, when))
    }
  }

  settled("{count} tenants", flags(flag_count) + [("tenant", numbered("t", count))], rules)
}

// Declares a dimension, and gives some of its values a rule that has one other condition.
fn Case.with_crowd(
  self,
  name: Str,
  values: [Text],
  count: Size,
  other: fn(Size) -> Subset,
) -> Case {
  var case = Case { ..copy self, title: "{@title}, {count} by {name}" }
  case.dimensions.push((name, values))
  for at, value in values[..count] {
    case.rules.push(rule("{name} {value}", 3, [(name, [value]), other(at)]))
  }

  case
}

// Adds up to three crowds, each of which may or may not have a rule for every one of its values.
fn Case.with_random_crowds(self, edit rng: random.Rng, shared: [Subset]) -> Case {
  var case = copy self
  for name in ["user", "device", "app"][..1 + rng.below(3)] {
    count = 50 + rng.below(500)
    case = case.with_crowd(name, numbered("", count + 500 * rng.below(2)), count, _ => {
      (dimension, values) = shared[rng.below(shared.size)]
      (dimension, [values[rng.below(values.size)]])
    })
  }

  case
}

// A cell of a decision tree, as the values that it allows in each dimension that it has a condition
// on.
type Cell = Map<Text, List<Text>>

fn narrowed(take cell: Cell, dimension: Str, values: [Text]) -> Cell {
  var narrower = take cell
  narrower[dimension] = values
  narrower
}

fn leaf(number: Int, cell: Cell) -> Rule<Int> {
  rule("r{number}", 3, cell.map((dimension, values) => (dimension, values)))
}

fn decision_tree() -> Case {
  all = numbered("v", 30)
  var cells = Map.of_pairs([(1, Cell())])
  for n in 1..=1023 {
    cell = cells.get(n) else continue
    values = cell.get("d{n % 30}") else all
    if values.size < 2 { continue }
    cut = 1 + n % (values.size - 1)
    cells[2 * n] = narrowed(cell, "d{n % 30}", values[..cut])
    cells[2 * n + 1] = narrowed(cell, "d{n % 30}", values[cut..])
    _ = cells.swap_remove(n)
  }

  settled("a decision tree", numbered("d", 30).map(name => (name, all)), cells.map(leaf))
}

// The tree may be even or lopsided, and may branch on ranges or on any subsets.
fn random_tree(edit rng: random.Rng, dimension_count: Size, value_count: Size) -> Case {
  all = numbered("v", value_count)
  (is_even, has_ranges) = (rng.below(2) == 0, rng.below(2) == 0)
  var cells: List<Cell> = [Cell()]
  for _ in 0..2000 {
    cell = cells.remove(if is_even { 0 } else { rng.below(cells.size) })
    dimension = "d{rng.below(dimension_count)}"
    var values = copy (cell.get(dimension) else all)
    if values.size < 2 {
      cells.push(cell)
      continue
    }

    if not has_ranges { rng.shuffle(edit values) }
    cut = 1 + rng.below(values.size - 1)
    cells.push(narrowed(cell, dimension, values[..cut]))
    cells.push(narrowed(cell, dimension, values[cut..]))
  }

  settled(
    "a tree over {dimension_count} dimensions of {value_count} values",
    numbered("d", dimension_count).map(name => (name, all)),
    List.filled_by(cells.size, at => leaf(at, cells[at])),
  )
}

fn Case.with_silent_default(self) -> Case {
  rules = @rules + [rule("default", 0, [])]
  Case { ..self, title: "{@title} and a default", rules, silent: ["default"] }
}

// Adds a dimension, in which every rule allows the same values.
fn Case.limited_to(self, name: Str, allowed: Size, declared: Size) -> Case {
  var limited = Case { ..self, title: "{@title}, for {allowed} of {declared} values of {name}" }
  limited.dimensions.push((name, numbered("", declared)))
  for edit each in limited.rules { each.when.push((name, numbered("", allowed))) }
  limited
}

// Shuffles the dimensions and their values, and renames the rules that the answers don't name.
fn Case.disguised(self, edit rng: random.Rng) -> Case {
  var case = Case { ..self, title: "{@title}, disguised" }
  rng.shuffle(edit case.dimensions)
  for edit dimension in case.dimensions { rng.shuffle(edit dimension.1) }
  named = @silent + @pairs.flat_map(((first, second)) => [first, second])
  for edit each in case.rules {
    if not named.has(each.name) { each.name = "{rng.below(1_000_000)} {each.name}" }
  }

  case
}

fn Case.check(self) {
  setting = Setting(Dimensions(@dimensions), @rules, equal).with_precedence(@precedence)
  limits = tasks.Limits { cpu: :total(10s) }
  Console.print("{@title}, {@rules.size} rules")
  started = Clock.monotonic()
  conflicts = tasks.isolated(limits: limits, () => setting.audit())
  audited = Clock.monotonic()
  silent = tasks.isolated(limits: limits, () => setting.never_winning())
  Console.print("  {(audited - started).ms()} ms and {(Clock.monotonic() - audited).ms()} ms")

  pairs = conflicts.map(conflict => (conflict.first.rule, conflict.second.rule))
  if pairs != @pairs { panic("the audit reported the wrong pairs") }
  if conflicts.any(conflict => setting.lookup(conflict.context) is not :ambiguous(_)) {
    panic("a conflict's context doesn't show it")
  }

  for conflict in conflicts {
    if not @gap.all(((name, values)) => values.any(value => conflict.context.has((name, value)))) {
      panic("a conflict's context is outside the gap")
    }
  }

  if silent != @silent { panic("the wrong rules never win") }
}

fn check_allow_lists(edit rng: random.Rng) {
  lists = allow_lists([("tenant", numbered("t", 20_000)), ("user", numbered("u", 20_000))])
  lists.check()
  lists.with_silent_default().check()

  for count in 2..=4 {
    names = numbered("list ", count)
    drawn =
      allow_lists(names.map(name => (name, numbered("{name}/", 21_000 / count + rng.below(1000)))))
    drawn.with_silent_default().disguised(edit rng).check()
    drawn.limited_to("region", 1 + rng.below(49), 50).disguised(edit rng).check()

    var ranked = Case { ..drawn, title: "{drawn.title} under a ban", precedence: ["status"] }
    ranked.dimensions.push(("status", ["good", "banned"]))
    ranked.rules.push(rule("banned", 0, [("status", ["banned"])]))
    ranked.disguised(edit rng).check()
  }
}

fn check_single_users() {
  for count in [250, 300, 400, 1000] {
    case = flagged_tenants(100, 30)
      .with_crowd("user", numbered("u", 1000), count, at => ("f{at % 30}", ["on"]))
    case.check()
    case.without("t7 off").check()
  }

  var tiered = flagged_tenants(2000, 20)
  tiered.dimensions.push(("tier", ["free", "pro"]))
  tiered.with_crowd("user", numbered("u", 5000), 4000, _ => ("tier", ["pro"])).check()
}

fn check_random_crowds(edit rng: random.Rng) {
  for _ in 0..20 {
    flag_count = 20 + rng.below(20)
    tenants = flagged_tenants(50 + rng.below(300), flag_count)
    tenants.with_random_crowds(edit rng, flags(flag_count)).disguised(edit rng).check()
  }
}

fn check_decision_tree() {
  decision_tree().check()
  decision_tree().without("r2047").check()
}

fn check_random_trees(edit rng: random.Rng) {
  for _ in 0..3 {
    for (dimension_count, value_count) in [(30, 30), (5, 200), (30, 2)] {
      tree = random_tree(edit rng, dimension_count, value_count)
      tree.disguised(edit rng).check()
      tree.without("r{rng.below(1000)}").disguised(edit rng).check()
    }

    tree = decision_tree()
    tree.disguised(edit rng).check()
    tree.with_random_crowds(edit rng, tree.dimensions).disguised(edit rng).check()
  }
}

fn main() {
  var rng = random.new(1)
  check_allow_lists(edit rng)
  check_single_users()
  check_random_crowds(edit rng)
  check_decision_tree()
  check_random_trees(edit rng)
}

// Checks that both searches give the right answer within ten seconds, for kinds of setting that are
// large but not hard.

import random
import specificity { Dimensions, Rule, Setting, Subset, equal }
import tasks

// A setting, the pairs that its audit has to report, and its rules that never win.
data Case {
  title: Text,
  dimensions: List<Subset>,
  rules: List<Rule<Int>>,
  pairs: List<(Text, Text)> = [],
  silent: List<Text> = [],
  precedence: List<Text> = [],
}

fn numbered(prefix: Str, count: Size) -> List<Text> {
  List.filled_by(count, number => "{prefix}{number}")
}

fn rule(name: Str, value: Int, when: [Subset]) -> Rule<Int> { Rule { name, when, value } }

// Each value of each dimension has a rule of its own, and they all agree.
fn allow_lists(dimensions: [Subset]) -> Case {
  rules = dimensions.flat_map(((name, values)) => values.map(one => rule(one, 1, [(name, [one])])))
  Case { title: "{dimensions.size} allow lists", dimensions, rules }
}

fn Case.with_silent_default(self) -> Case {
  rules = @rules + [rule("default", 0, [])]
  Case { ..self, title: "{@title} and a default", rules, silent: ["default"] }
}

// Adds a dimension, in which every rule allows the same values.
fn Case.limited_to(self, name: Str, allowed: Size, declared: Size) -> Case {
  var limited = Case { ..self, title: "{@title}, for {allowed} of {declared} values of {name}" }
  limited.dimensions.push((name, numbered("", declared)))
  for edit each in limited.rules { each.when.push((name, numbered("", allowed))) }
  limited
}

// Shuffles the dimensions and their values, and renames the rules that the answers don't name.
fn Case.disguised(self, edit rng: random.Rng) -> Case {
  var case = Case { ..self, title: "{@title}, disguised" }
  rng.shuffle(edit case.dimensions)
  for edit dimension in case.dimensions { rng.shuffle(edit dimension.1) }
  named = @silent + @pairs.flat_map(((first, second)) => [first, second])
  for edit each in case.rules {
    if not named.has(each.name) { each.name = "{rng.below(1_000_000)} {each.name}" }
  }

  case
}

fn Case.check(self) {
  setting = Setting(Dimensions(@dimensions), @rules, equal).with_precedence(@precedence)
  limits = tasks.Limits { cpu: :total(10s) }
  Console.print("{@title}, {@rules.size} rules")
  started = Clock.monotonic()
  conflicts = tasks.isolated(limits: limits, () => setting.audit())
  audited = Clock.monotonic()
  silent = tasks.isolated(limits: limits, () => setting.never_winning())
  Console.print("  {(audited - started).ms()} ms and {(Clock.monotonic() - audited).ms()} ms")

  pairs = conflicts.map(conflict => (conflict.first.rule, conflict.second.rule))
  if pairs != @pairs { panic("the audit reported the wrong pairs") }
  if conflicts.any(conflict => setting.lookup(conflict.context) is not :ambiguous(_)) {
    panic("a conflict's context doesn't show it")
  }

  if silent != @silent { panic("the wrong rules never win") }
}

fn check_allow_lists(edit rng: random.Rng) {
  lists = allow_lists([("tenant", numbered("t", 20_000)), ("user", numbered("u", 20_000))])
  lists.check()
  lists.with_silent_default().check()

  for count in 2..=4 {
    names = numbered("list ", count)
    drawn =
      allow_lists(names.map(name => (name, numbered("{name}/", 21_000 / count + rng.below(1000)))))
    drawn.with_silent_default().disguised(edit rng).check()
    drawn.limited_to("region", 1 + rng.below(49), 50).disguised(edit rng).check()

    var ranked = Case { ..drawn, title: "{drawn.title} under a ban", precedence: ["status"] }
    ranked.dimensions.push(("status", ["good", "banned"]))
    ranked.rules.push(rule("banned", 0, [("status", ["banned"])]))
    ranked.disguised(edit rng).check()
  }
}

fn main() {
  var rng = random.new(1)
  check_allow_lists(edit rng)
}

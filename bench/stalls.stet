// Checks that both searches give the right answer within ten seconds, for kinds of setting that are
// large but not hard.

import specificity { Dimensions, Rule, Setting, Subset, equal }
import tasks

// A setting, the pairs that its audit has to report, and its rules that never win.
data Case {
  title: Text,
  dimensions: List<Subset>,
  rules: List<Rule<Int>>,
  pairs: List<(Text, Text)> = [],
  silent: List<Text> = [],
}

fn numbered(prefix: Str, count: Size) -> List<Text> {
  List.filled_by(count, number => "{prefix}{number}")
}

fn rule(name: Str, value: Int, when: [Subset]) -> Rule<Int> { Rule { name, when, value } }

// Each value of each dimension has a rule of its own, and they all agree.
fn allow_lists(dimensions: [Subset]) -> Case {
  rules = dimensions.flat_map(((name, values)) => values.map(one => rule(one, 1, [(name, [one])])))
  Case { title: "{dimensions.size} allow lists", dimensions, rules }
}

fn Case.with_silent_default(self) -> Case {
  rules = @rules + [rule("default", 0, [])]
  Case { ..self, title: "{@title} and a default", rules, silent: ["default"] }
}

fn Case.check(self) {
  setting = Setting(Dimensions(@dimensions), @rules, equal)
  limits = tasks.Limits { cpu: :total(10s) }
  Console.print("{@title}, {@rules.size} rules")
  started = Clock.monotonic()
  conflicts = tasks.isolated(limits: limits, () => setting.audit())
  audited = Clock.monotonic()
  silent = tasks.isolated(limits: limits, () => setting.never_winning())
  Console.print("  {(audited - started).ms()} ms and {(Clock.monotonic() - audited).ms()} ms")

  pairs = conflicts.map(conflict => (conflict.first.rule, conflict.second.rule))
  if pairs != @pairs { panic("the audit reported the wrong pairs") }
  if conflicts.any(conflict => setting.lookup(conflict.context) is not :ambiguous(_)) {
    panic("a conflict's context doesn't show it")
  }

  if silent != @silent { panic("the wrong rules never win") }
}

fn main() {
  lists = allow_lists([("tenant", numbered("t", 20_000)), ("user", numbered("u", 20_000))])
  lists.check()
  lists.with_silent_default().check()
}

// Checks that dimensions which no rule mentions don't double the time of a lookup or an
// explanation, or change its answer.

import specificity { Context, Dimensions, NameError, Rule, Setting, Subset, equal }

data Workload { title: Text, dimensions: List<Subset>, rules: List<Rule<Int>> }

fn numbered(prefix: Str, count: Size) -> List<Text> {
  List.filled_by(count, number => "{prefix}{number}")
}

// Every rule matches the last level and difficulty, and only one wins there.
fn thresholds() -> Workload {
  steps = numbered("", 50)
  var rules = List<Rule<Int>>()
  for x in 0..50 {
    for y in 0..50 {
      when: List<Subset> = [("level", steps[x..]), ("difficulty", steps[y..])]
      rules.push(Rule { name: "{x} {y}", when, value: 50 * x + y })
    }
  }

  Workload { title: "thresholds", dimensions: [("level", steps), ("difficulty", steps)], rules }
}

fn Workload.setting(self) -> Setting<Int> { Setting(Dimensions(@dimensions), @rules, equal) }

fn Workload.last_context(self) -> Context {
  @dimensions.map(((name, values)) => (name, values[values.size - 1]))
}

fn time_of(is_right: fn() -> Bool fails NameError) -> Duration {
  started = Clock.monotonic()
  if not is_right() { panic("an answer has changed") }
  Clock.monotonic() - started
}

// The two take turns, and the best time of each counts, so a busy machine doesn't skew the ratio.
fn compare(title: Str, plain: fn() -> Bool fails NameError, padded: fn() -> Bool fails NameError) {
  var without = time_of(plain), with_them = time_of(padded)
  for _ in 0..15 {
    without = min(without, time_of(plain))
    with_them = min(with_them, time_of(padded))
  }

  Console.print("{title}: {with_them}, against {without}")
  if with_them > without * 2 { panic("that took over twice as long") }
}

fn check(plain: Workload, padded: Workload) {
  (small, short) = (plain.setting(), plain.last_context())
  (large, long) = (padded.setting(), padded.last_context())
  expected = small.explain(short)
  compare(
    "a lookup of {padded.title}",
    () => small.lookup(short) == expected.answer,
    () => large.lookup(long) == expected.answer,
  )
  compare(
    "an explanation of {padded.title}",
    () => small.explain(short) == expected,
    () => large.explain(long) == expected,
  )
}

fn main() {
  plain = thresholds()
  for place in 0..=2 {
    var padded = Workload { ..plain, title: "{plain.title}, with tenants at {place}" }
    padded.dimensions.insert(place, ("tenant", numbered("t", 20_000)))
    check(plain, padded)
  }
}

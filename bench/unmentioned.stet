// Checks that dimensions which no rule mentions don't double the time of a lookup or an
// explanation, or change its answer.

import random
import specificity { Context, NameError, Rule }
import /workloads/shapes { thresholds }
import /workloads/workload { Workload, numbered }

// Just one of these many rules matches.
fn cells() -> Workload {
  side = numbered(150)
  rules = List.filled_by(150 * 150, at => {
    Rule { name: "{at}", when: [("x", [side[at / 150]]), ("y", [side[at % 150]])], value: at }
  })

  Workload { title: "cells", dimensions: [("x", side), ("y", side)], rules }
}

// These all match and none is more specific than another, so the precedence has to decide.
fn staircase() -> Workload {
  steps = numbered(200)
  rules = List.filled_by(200, at => {
    Rule { name: at.zero_pad(3), when: [("x", steps[at..]), ("y", steps[199 - at..])], value: at }
  })

  Workload {
    title: "a staircase",
    dimensions: [("x", steps), ("y", steps)],
    rules,
    precedence: ["x"],
  }
}

fn last_context(workload: Workload) -> Context {
  workload.dimensions.map(((name, values)) => (name, values[values.size - 1]))
}

fn time_of(is_right: fn() -> Bool fails NameError) -> Duration {
  started = Clock.monotonic()
  if not is_right() { panic("an answer has changed") }
  Clock.monotonic() - started
}

// The two take turns, and the best time of each counts, so a busy machine doesn't skew the ratio.
fn compare(title: Str, plain: fn() -> Bool fails NameError, padded: fn() -> Bool fails NameError) {
  var without = time_of(plain), with_them = time_of(padded)
  for _ in 0..15 {
    without = min(without, time_of(plain))
    with_them = min(with_them, time_of(padded))
  }

  Console.print("{title}: {with_them}, against {without}")
  if with_them > without * 2 { panic("that took over twice as long") }
}

fn check(plain: Workload, padded: Workload) {
  (small, short) = (plain.setting(), last_context(plain))
  (large, long) = (padded.setting(), last_context(padded))
  expected = small.explain(short)
  compare(
    "a lookup of {padded.title}",
    () => small.lookup(short) == expected.answer,
    () => large.lookup(long) == expected.answer,
  )
  compare(
    "an explanation of {padded.title}",
    () => small.explain(short) == expected,
    () => large.explain(long) == expected,
  )
}

fn main() {
  plain = thresholds()
  for place in 0..=2 {
    var padded = Workload { ..plain, title: "{plain.title}, with tenants at {place}" }
    padded.dimensions.insert(place, ("tenant", numbered(20_000, "t")))
    check(plain, padded)
  }

  var rng = random.new(1)
  for workload in [thresholds(), cells(), staircase()] {
    for (count, size) in [(1, 20_000), (5, 5000), (200, 2)] {
      check(workload, workload.padded(edit rng, count, size))
    }
  }
}

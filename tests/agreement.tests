// Compares the package with the model, in every context of many small worlds.

import specificity
import ./model { Equality, World, random_world }

// The test that calls this runs once with nothing optional, and once with some dimensions that are.
fn each_unranked_world(seed: u64, equality: Equality) -> World {
  world = random_world(seed, equality)
  if each(false, true) { world.with_random_optional(seed +% 1) } else { world }
}

// Each of those runs once with no precedence, and once with one.
fn each_world(seed: u64, equality: Equality) -> World {
  world = each_unranked_world(seed, equality)
  if each(false, true) { world.with_random_precedence(~seed) } else { world }
}

test "lookups give the model's answers" (seed: u64, equality: Equality) {
  world = each_world(seed, equality)
  setting = world.setting()
  for (context, winners) in world.winners() {
    expect setting.lookup(context) == world.answer(winners)
    expect setting.lookup(context.reversed()) == world.answer(winners)
  }
}

test "explanations give the model's answers and losers" (seed: u64, equality: Equality) {
  world = each_world(seed, equality)
  setting = world.setting()
  for (context, winners) in world.winners() {
    explanation = setting.explain(context)
    expect explanation.answer == world.answer(winners)
    expect explanation.losers == world.losers(context, winners)
  }
}

test "shuffling the rules changes nothing" (seed: u64, shuffle_seed: u64, equality: Equality) {
  world = each_world(seed, equality)
  setting = world.setting()
  shuffled = world.shuffled(shuffle_seed).setting()
  expect shuffled.audit() == setting.audit()
  expect shuffled.never_winning() == setting.never_winning()
  for context in world.contexts() {
    expect shuffled.lookup(context) == setting.lookup(context)
    expect shuffled.explain(context) == setting.explain(context)
  }
}

test "a precedence only chooses among the most specific matches" (seed: u64, equality: Equality) {
  world = each_unranked_world(seed, equality)
  plain = world.setting()
  ranked = world.with_random_precedence(~seed).setting()
  for context in world.contexts() {
    before = plain.lookup(context)
    after = ranked.lookup(context)
    expect names_in(after).all(name => names_in(before).has(name))
    expect names_in(after).is_empty() == names_in(before).is_empty()
    if before is :found(_, _) { expect after is :found(_, _) }
  }
}

fn lists_all_of_an_optional_dimension(world: World) -> Bool {
  world.dimensions.any(((name, values)) => {
    world.optional.has(name)
      and world.rules.any(rule => rule.when.any(given => given.0 == name and given.1 == values))
  })
}

test "marking dimensions never swaps a complete context's value for another" (seed: u64) {
  var world = random_world(seed, :exact)
  if each(false, true) { world = world.with_random_precedence(~seed) }
  marked = world.with_random_optional(seed +% 1)
  before = world.setting()
  after = marked.setting()
  for context in world.contexts() {
    if before.lookup(context) is :found(value, _) and after.lookup(context) is not :ambiguous(_) {
      expect after.lookup(context) is :found(same, _) and same == value
    }

    if not lists_all_of_an_optional_dimension(marked) {
      expect after.explain(context) == before.explain(context)
    }
  }
}

test "the rules that never win are the model's, which no lookup names" (
  seed: u64,
  equality: Equality,
) {
  world = each_world(seed, equality)
  setting = world.setting()
  silent = setting.never_winning()
  expect silent == world.never_winning()
  named = world.contexts().flat_map(context => names_in(setting.lookup(context)))
  for rule in world.rules { expect silent.has(rule.name) != named.has(rule.name) }
}

fn names_in(answer: specificity.Answer<Int>) -> List<Text> {
  match answer {
    :found(_, names) => names
    :no_match => []
    :ambiguous(candidates) => candidates.map(candidate => candidate.rule)
  }
}

fn check_audit(world: World) {
  setting = world.setting()
  conflicts = setting.audit()
  expect conflicts.map(found => (found.first.rule, found.second.rule)) == world.conflicting_pairs()
  for conflict in conflicts {
    expect setting.lookup(conflict.context) is :ambiguous(candidates)
      and candidates.has(conflict.first)
      and candidates.has(conflict.second)
  }

  expect conflicts.is_empty() == world.contexts().all(c => setting.lookup(c) is not :ambiguous(_))
}

test "an audit reports the model's pairs, with contexts that show them" (
  seed: u64,
  equality: Equality,
) {
  check_audit(each_world(seed, equality))
}

test "an audit is right for every three rules over two small dimensions" {
  subsets: List<List<Text>> = [[], ["0"], ["1"], ["0", "1"]]
  var shapes = List<List<specificity.Subset>>()
  for x in subsets {
    for y in subsets { shapes.push([("x", x), ("y", y)]) }
  }

  precedence = each<List<Text>>([], ["x"], ["y", "x"])
  for number in 0..shapes.size.pow(3) {
    rules = List.filled_by(3, at => {
      specificity.Rule { name: "{at}", when: shapes[number / 16.pow(at) % 16], value: at % 2 }
    })

    check_audit(World { dimensions: shapes[15], rules, equality: :exact, precedence })
  }
}

test "an audit is right for every three rules over an optional dimension and another" {
  var shapes = List<List<specificity.Subset>>()
  on_x: List<List<specificity.Subset>> = [[], [("x", ["0"])], [("x", ["1"])], [("x", ["0", "1"])]]
  for x in on_x {
    shapes.extend([x, x + [("y", ["0"])], x + [("y", ["0", "1"])]])
  }

  precedence = each<List<Text>>([], ["x"], ["y", "x"])
  optional = each<List<Text>>(["x"], ["x", "y"])
  for number in 0..shapes.size.pow(3) {
    rules = List.filled_by(3, at => {
      specificity.Rule { name: "{at}", when: shapes[number / 12.pow(at) % 12], value: at % 2 }
    })

    check_audit(World { dimensions: shapes[11], rules, equality: :exact, precedence, optional })
  }
}

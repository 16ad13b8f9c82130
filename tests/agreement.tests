// Compares the package with the model, in every context of many small worlds.

import specificity
import ./model { Equality, World, random_world }

// The test that calls this runs once with no precedence, and once with one.
fn each_world(seed: u64, equality: Equality) -> World {
  world = random_world(seed, equality)
  if each(false, true) { world.with_random_precedence(~seed) } else { world }
}

test "lookups give the model's answers" (seed: u64, equality: Equality) {
  world = each_world(seed, equality)
  setting = world.setting()
  for (context, winners) in world.winners() {
    expect setting.lookup(context) == world.answer(winners)
    expect setting.lookup(context.reversed()) == world.answer(winners)
  }
}

test "explanations give the model's answers and losers" (seed: u64, equality: Equality) {
  world = each_world(seed, equality)
  setting = world.setting()
  for (context, winners) in world.winners() {
    explanation = setting.explain(context)
    expect explanation.answer == world.answer(winners)
    expect explanation.losers == world.losers(context, winners)
  }
}

test "shuffling the rules changes nothing" (seed: u64, shuffle_seed: u64, equality: Equality) {
  world = each_world(seed, equality)
  setting = world.setting()
  shuffled = world.shuffled(shuffle_seed).setting()
  expect shuffled.audit() == setting.audit()
  expect shuffled.never_winning() == setting.never_winning()
  for context in world.contexts() {
    expect shuffled.lookup(context) == setting.lookup(context)
    expect shuffled.explain(context) == setting.explain(context)
  }
}

test "a precedence only chooses among the most specific matches" (seed: u64, equality: Equality) {
  world = random_world(seed, equality)
  plain = world.setting()
  ranked = world.with_random_precedence(~seed).setting()
  for context in world.contexts() {
    before = plain.lookup(context)
    after = ranked.lookup(context)
    expect names_in(after).all(name => names_in(before).has(name))
    expect names_in(after).is_empty() == names_in(before).is_empty()
    if before is :found(_, _) { expect after is :found(_, _) }
  }
}

test "the rules that never win are the model's, which no lookup names" (
  seed: u64,
  equality: Equality,
) {
  world = each_world(seed, equality)
  setting = world.setting()
  silent = setting.never_winning()
  expect silent == world.never_winning()
  named = world.contexts().flat_map(context => names_in(setting.lookup(context)))
  for rule in world.rules { expect silent.has(rule.name) != named.has(rule.name) }
}

fn names_in(answer: specificity.Answer<Int>) -> List<Text> {
  match answer {
    :found(_, names) => names
    :no_match => []
    :ambiguous(candidates) => candidates.map(candidate => candidate.rule)
  }
}

fn check_audit(world: World) {
  setting = world.setting()
  conflicts = setting.audit()
  expect conflicts.map(found => (found.first.rule, found.second.rule)) == world.conflicting_pairs()
  for conflict in conflicts {
    expect setting.lookup(conflict.context) is :ambiguous(candidates)
      and candidates.has(conflict.first)
      and candidates.has(conflict.second)
  }

  expect conflicts.is_empty() == world.contexts().all(c => setting.lookup(c) is not :ambiguous(_))
}

test "an audit reports the model's pairs, with contexts that show them" (
  seed: u64,
  equality: Equality,
) {
  check_audit(each_world(seed, equality))
}

test "an audit is right for every three rules over two small dimensions" {
  subsets: List<List<Text>> = [[], ["0"], ["1"], ["0", "1"]]
  var shapes = List<List<specificity.Subset>>()
  for x in subsets {
    for y in subsets { shapes.push([("x", x), ("y", y)]) }
  }

  precedence = each<List<Text>>([], ["x"], ["y", "x"])
  for number in 0..shapes.size.pow(3) {
    rules = List.filled_by(3, at => {
      specificity.Rule { name: "{at}", when: shapes[number / 16.pow(at) % 16], value: at % 2 }
    })

    check_audit(World { dimensions: shapes[15], rules, equality: :exact, precedence })
  }
}

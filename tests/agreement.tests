// Compares the package with the model, in every context of many small worlds.

import ./model { Equality, random_world }

test "lookups give the model's answers" (seed: u64, equality: Equality) {
  world = random_world(seed, equality)
  setting = world.setting()
  for (context, winners) in world.winners() {
    expect setting.lookup(context) == world.answer(winners)
    expect setting.lookup(context.reversed()) == world.answer(winners)
  }
}

test "shuffling the rules changes nothing" (seed: u64, shuffle_seed: u64, equality: Equality) {
  world = random_world(seed, equality)
  setting = world.setting()
  shuffled = world.shuffled(shuffle_seed).setting()
  for context in world.contexts() { expect shuffled.lookup(context) == setting.lookup(context) }
}

// A slow model, written from the words of the spec and its tickets. It lists every context, and
// shares no code with the package.

import random
import specificity { Answer, Candidate, Context, Dimensions, Loser, Reason, Rule, Setting, Subset }

// Only the first is an equivalence.
pub type Equality = exact | within_one | at_most | nothing_equal

pub data World {
  dimensions: List<Subset>,
  rules: List<Rule<Int>>,
  equality: Equality,
  precedence: List<Text> = [],
  optional: List<Text> = [],
}

fn are_equal(a: Int, b: Int, equality: Equality) -> Bool {
  match equality {
    :exact => a == b
    :within_one => (a - b).abs() <= 1
    :at_most => a <= b
    :nothing_equal => false
  }
}

pub fn World.setting(self) -> Setting<Int> {
  var dimensions = Dimensions(@dimensions)
  if not @optional.is_empty() { dimensions = dimensions.with_optional(@optional) }
  plain = Setting(dimensions, @rules, are_equal(_, _, @equality))
  if @precedence.is_empty() { plain } else { plain.with_precedence(@precedence) }
}

pub fn World.contexts(self) -> List<Context> {
  var contexts: List<Context> = [[]]
  for (dimension, values) in @dimensions {
    given = contexts.flat_map(start => values.map(value => start + [(dimension, value)]))
    contexts = if @optional.has(dimension) { given + contexts } else { given }
  }

  contexts
}

fn is_set_aside(rule: Rule<Int>, context: Context) -> Bool {
  rule.when.any(((dimension, _)) => not context.any(choice => choice.0 == dimension))
}

fn matches(rule: Rule<Int>, context: Context) -> Bool {
  if is_set_aside(rule, context) { return false }
  rule.when.all(((dimension, values)) => values.any(value => context.has((dimension, value))))
}

pub fn World.disagree(self, a: Rule<Int>, b: Rule<Int>) -> Bool {
  a.name != b.name
    and not (are_equal(a.value, b.value, @equality) and are_equal(b.value, a.value, @equality))
}

// Returns each context with its winners, in order of name.
pub fn World.winners(self) -> List<(Context, List<Rule<Int>>)> {
  matched = @matched()
  @contexts().map(context => {
    matching = @rules.filter(rule => matches(rule, context)).sorted_by(rule => rule.name)
    winners = matching.filter(rule => { not matching.any(other => @beats(other, rule, matched)) })

    (context, winners)
  })
}

// Returns the rules that match the context and aren't among its winners, in order of name.
pub fn World.losers(self, context: Context, winners: [Rule<Int>]) -> List<Loser<Int>> {
  matched = @matched()
  beaten = @rules.filter(rule => matches(rule, context) and not winners.has(rule))
  beaten.sorted_by(rule => rule.name).map(rule => {
    winner = winners.first_where(other => @beats(other, rule, matched))
      else panic("no winner beats {rule.name}")
    reason: Reason = if is_strict_subset(matched[winner.name], matched[rule.name]) {
      :more_specific
    } else {
      :dimension(@first_difference(winner, rule) else panic("no dimension decided"))
    }

    Loser { rule: rule.name, value: rule.value, winner: winner.name, reason }
  })
}

// Returns the contexts that each rule matches, by its name.
fn World.matched(self) -> Map<Text, Set<Context>> {
  contexts = @contexts()
  Map.of(@rules, rule => (rule.name, Set.of(contexts.filter(c => matches(rule, c)))))
}

fn World.beats(self, a: Rule<Int>, b: Rule<Int>, matched: Map<Text, Set<Context>>) -> Bool {
  if is_strict_subset(matched[a.name], matched[b.name]) { return true }
  if is_strict_subset(matched[b.name], matched[a.name]) { return false }
  dimension = @first_difference(a, b) else return false
  is_strict_subset(@allowed(a, dimension), @allowed(b, dimension))
}

fn World.first_difference(self, a: Rule<Int>, b: Rule<Int>) -> Text? {
  @precedence.first_where(dimension => @allowed(a, dimension) != @allowed(b, dimension))
}

// A rule that doesn't mention a dimension allows all of its values.
fn World.allowed(self, rule: Rule<Int>, dimension: Str) -> Set<Text> {
  subset = (rule.when + @dimensions).first_where(each => each.0 == dimension)
  Set.of((subset else panic("{dimension} isn't declared")).1)
}

fn is_strict_subset<Item: Key>(a: Set<Item>, b: Set<Item>) -> Bool {
  a.size < b.size and b.has_all(a)
}

pub fn World.answer(self, winners: [Rule<Int>]) -> Answer<Int> {
  if winners.is_empty() {
    :no_match
  } else if winners.any(a => winners.any(b => @disagree(a, b))) {
    :ambiguous(winners.map(rule => Candidate { rule: rule.name, value: rule.value }))
  } else {
    :found(winners[0].value, winners.map(rule => rule.name))
  }
}

// Returns the names of each two rules that disagree in a context where both win, in order.
pub fn World.conflicting_pairs(self) -> List<(Text, Text)> {
  var pairs = Set<(Text, Text)>()
  for (_, winners) in @winners() {
    for a in winners {
      for b in winners {
        if a.name < b.name and @disagree(a, b) { pairs.add((a.name, b.name)) }
      }
    }
  }

  pairs.keys().sorted()
}

pub fn World.never_winning(self) -> List<Text> {
  winning = @winners().flat_map(((_, winners)) => winners)
  @rules.filter(rule => not winning.has(rule)).map(rule => rule.name).sorted()
}

// Returns up to 14 rules over up to four dimensions. Many rules narrow an earlier one, since
// independent rules would seldom override each other.
pub fn random_world(seed: u64, equality: Equality) -> World {
  var rng = random.new(seed), dimensions = List<Subset>(), rules = List<Rule<Int>>()
  for number in 0..rng.below(5) {
    dimensions.push(("d{number}", List.filled_by(1 + rng.below(3), value => "v{value}")))
  }

  for number in 0..rng.below(15) {
    var when = Map<Text, List<Text>>()
    if rng.below(3) > 0 and rng.choice(rules) is some(parent) { when = Map.of_pairs(parent.when) }
    for (dimension, values) in dimensions {
      if rng.below(3) > 0 { continue }
      var chosen = (when.get(dimension) else values).filter(_ => rng.below(2) == 0)
      if chosen.is_empty() and rng.below(8) > 0 { chosen.push(values[rng.below(values.size)]) }
      when[dimension] = chosen
    }

    conditions = when.map((dimension, values) => (dimension, values))
    rules.push(Rule { name: "{rng.below(10)}-{number}", when: conditions, value: rng.below(3) })
  }

  World { dimensions, rules, equality }
}

// Returns this world with some or all of its dimensions as the precedence, in a random order.
pub fn World.with_random_precedence(self, seed: u64) -> World {
  var rng = random.new(seed), precedence = @dimensions.map(((name, _)) => name)
  rng.shuffle(edit precedence)
  precedence.truncate(1 + rng.below(4))
  World { ..self, precedence }
}

// Returns this world with some or all of its dimensions as optional. One may be marked twice.
pub fn World.with_random_optional(self, seed: u64) -> World {
  var rng = random.new(seed), optional = List<Text>()
  for _ in 0..1 + rng.below(6) {
    if rng.choice(@dimensions) is some((name, _)) { optional.push(name) }
  }

  World { ..self, optional }
}

pub fn World.shuffled(self, seed: u64) -> World {
  var rng = random.new(seed), rules = copy @rules
  rng.shuffle(edit rules)
  for edit rule in rules { rng.shuffle(edit rule.when) }
  World { ..self, rules }
}

// Resolves settings from rules over your own dimensions. The most specific rule wins, whatever
// order the rules are in. One rule is more specific than another if it matches a strict subset of
// the other's contexts. Where neither is, a precedence among the dimensions may decide. The winners
// in a context are the matching rules that no matching rule beats in either way.

pub module

// People audit at startup, where a panic or an endless loop would stop their service.
must not panic
must terminate

part proofs/shuffles, proofs/winners

import ./dimensions as naming
import ./index { Index }
import ./order { is_ascending, is_ascending_by }
import ./precedence { Precedence, rank_alike, without_unmentioned }
import ./quoting { quoted }
import ./ranking { Defeat }
import ./region { Point }
import ./scope { Scope }
import ./survey { BeaterCache }

// Your dimensions, each with its values. Any number of settings can use the same ones.
pub type Dimensions = naming.Dimensions

// A dimension's name and some of its values, such as `("region", ["eu", "uk"])`.
pub type Subset = naming.Subset

// One value for each dimension, in any order, such as `[("region", "eu"), ("tier", "pro")]`. It may
// leave out those that are optional.
pub type Context = naming.Context

pub type DimensionError = naming.DimensionError
pub type NameError = naming.NameError
pub type OptionalError = naming.OptionalError
pub type PrecedenceError = naming.PrecedenceError

// Gives a setting a value in the contexts that are within every subset of `when`. So it never
// matches one that leaves out a dimension which `when` names.
pub data Rule<Value: Owned> { name: Text, when: List<Subset> = [], value: Value }

// Each case starts with the rule's name.
pub type RuleError = repeated_name(Text) | bad_condition(Text, NameError)

RuleError is Shown {
  fn text(self) -> Text {
    match self {
      :repeated_name(rule) => "two rules are named {quoted(rule)}"
      :bad_condition(rule, problem) => "in the rule {quoted(rule)}, {problem}"
    }
  }
}

// A rule's name, and the value that it gives.
pub data Candidate<Value: Owned> { rule: Text, value: Value }

// Each list has all of the winners, in order of name.
pub type Answer<Value: Owned> =
  | found(Value, List<Text>)
  | no_match
  | ambiguous(List<Candidate<Value>>)

// Why a winner beats a rule: it's more specific, or else this dimension of the precedence decided.
pub type Reason = more_specific | dimension(Text)

// A rule that matches but isn't a winner, its value, and the first winner by name that beats it.
pub data Loser<Value: Owned> { rule: Text, value: Value, winner: Text, reason: Reason }

Loser<Value: Owned + Shown> is Shown {
  fn text(self) -> Text {
    why = match @reason {
      :more_specific => "which is more specific"
      :dimension(name) => "which is narrower in {name}, and {name} takes precedence"
    }

    "\"{@rule}\" would give {@value} but loses to \"{@winner}\", {why}"
  }
}

// A lookup's answer, and every other rule that matches, in order of name.
pub data Explanation<Value: Owned> { answer: Answer<Value>, losers: List<Loser<Value>> }

// Two rules that disagree, and a context in which both are winners. The first is the one whose name
// comes first.
pub data Conflict<Value: Owned> {
  first: Candidate<Value>,
  second: Candidate<Value>,
  context: Context,
}

Conflict<Value: Owned + Shown> is Shown {
  fn text(self) -> Text {
    choices = @context.map(((dimension, value)) => "{dimension}={value}")
    place = if choices.is_empty() { "" } else { " when {choices.join(", ")}" }
    "\"{@first.rule}\" gives {@first.value} but \"{@second.rule}\" gives {@second.value}{place}"
  }
}

// One setting's rules. They're kept in order of name, so that nothing can depend on the order in
// which they were declared. Each has its scope at the same position. The precedence lacks any
// dimension that no rule mentions.
pub type Setting<Value: Owned + Copy> {
  dimensions: Dimensions,
  rules: List<Rule<Value>>,
  scopes: List<Scope>,
  precedence: Precedence,
  are_equal: fn(Value, Value) -> Bool,
} where scopes.size == rules.size and have_dimensions(scopes, precedence, dimensions.count())
  claim every rule in 0..@rules.size {
    @dimensions.region_of(@rules[rule].when) returns region
      and region.is_within(@dimensions.space())
      and identical(@scopes[rule], Scope(region, @dimensions.space()))
  }
  claim every scope in @scopes { identical(scope.space, @dimensions.space()) }
  claim every rule in 0..@rules.size {
    every point: Point {
      @scopes[rule].has_point(point) == @dimensions.matches(@rules[rule].when, point)
    }
  }
  // With `is_ascending_by` here, an importer's release needs a long search to prove the audit.
  claim every later in 0..@rules.size {
    every earlier in 0..later { @rules[earlier].name < @rules[later].name }
  }

// With these loops in the `where` itself, Stet can't release a program that has a `const` setting.
fn have_dimensions(scopes: [Scope], precedence: [Size], count: Size) -> Bool {
  scopes.all(scope => scope.dimension_count == count)
    and precedence.all(dimension => dimension < count)
}

// The equality function to pass to `Setting.new` if `==` suits your values.
pub fn equal<Value: Equal>(a: Value, b: Value) -> Bool { a == b }

// Every rule needs a name of its own. `are_equal` says whether two rules' values agree.
pub fn Setting.new(
  take dimensions: Dimensions,
  take rules: List<Rule<Value>>,
  take are_equal: fn(Value, Value) -> Bool,
) -> Setting<Value> fails RuleError {
  claim succeeds
    == ((old rules).all_distinct(rule => rule.name)
      and every rule in old rules { (old dimensions).accepts_conditions(rule.when) })
  claim if succeeds {
    is_permutation(result.rules, old rules)
      and identical(result.dimensions, old dimensions)
      and identical(result.are_equal, old are_equal)
      and result.precedence.is_empty()
  }

  claim if fails error { is_first_mistake(old dimensions, old rules, error) }

  // Sorting comes before the checks, so that a shuffle can't change which mistake is reported.
  var sorted = take rules
  sorted.sort_by(rule => rule.name[..])
  for at in 1..sorted.size {
    if sorted[at - 1].name == sorted[at].name {
      proof first_tie_is_first_repeat(old rules, sorted, at)
      fail :repeated_name(sorted[at].name)
    }
  }

  space = dimensions.space()
  var scopes = List<Scope>()
  for rule in sorted {
    region = dimensions.region_of(rule.when) catch e { fail :bad_condition(rule.name, e) }
    scopes.push(Scope(region, space))
  }

  Setting { dimensions, rules: sorted, scopes, precedence: [], are_equal }
}

// Returns the setting with these dimensions as its precedence, weightiest first, in place of any
// that it had. If neither of two rules is more specific, the first of these in which they allow
// different values decides: one beats the other if it allows a strict subset of the other's there.
pub fn Setting.with_precedence(take self, names: [Text]) -> Setting<Value> fails PrecedenceError {
  claim succeeds == (old @dimensions).accepts_precedence(names)
  claim if succeeds {
    (any given: Precedence {
      result.dimensions.spells_precedence(names, given)
        and rank_alike(result.scopes, given, result.precedence)
    })
      and result.precedence.size <= names.size
      and identical(result, Setting { ..old self, precedence: result.precedence })
  }

  claim if fails error { (old @dimensions).is_first_bad_entry(names, error) }

  precedence = without_unmentioned(@dimensions.precedence_of(names), @scopes)
  Setting { ..self, precedence }
}

// Finds the setting's value in a context. If there are several winners and they all agree, the
// value is the first one's.
pub fn Setting.lookup(self, context: Context) -> Answer<Value> fails NameError {
  claim succeeds == @dimensions.accepts_context(context)
  claim if succeeds {
    every point: Point {
      if @dimensions.spells(context, point) { @is_answer_at(result, point) }
    }
  }

  claim if succeeds { @goes_by_name(result) }

  @answer_at(@dimensions.point_of(context))
}

fn Setting.answer_at(self, point: Point) -> Answer<Value> {
  require point.size == @dimensions.count()
  proved require @dimensions.has_point(point)
  claim @is_answer_at(result, point)
  claim @goes_by_name(result)

  winners = ranking.winners(@scopes, @precedence, point)
  if winners.is_empty() { return :no_match }

  // Every pair is compared, since an equality with a tolerance isn't transitive.
  if winners.any(a => winners.any(b => a < b and @disagree(a, b))) {
    prove @is_ambiguous_at(point)
    candidates = winners.map(rule => @candidate(rule))

    // Without this step, the proof is only found by a long search.
    prove every rule in 0..@rules.size {
      if winners.find(rule) is some(at) { @is_from(candidates[at], rule) }
    }

    return :ambiguous(candidates)
  }

  :found(@rules[winners[0]].value, winners.map(rule => @rules[rule].name))
}

// Looks a context up, and says why each rule that matches it but isn't a winner has lost.
pub fn Setting.explain(self, context: Context) -> Explanation<Value> fails NameError {
  claim succeeds == @dimensions.accepts_context(context)
  claim if succeeds {
    every point: Point {
      if @dimensions.spells(context, point) { @are_losers_at(result.losers, point) }
    }
  }

  point = @dimensions.point_of(context)
  losers = ranking.defeats(@scopes, @precedence, point).map(defeat => @loser(defeat))
  Explanation { answer: @answer_at(point), losers }
}

fn Setting.loser(self, defeat: Defeat) -> Loser<Value> {
  require defeat.loser < @rules.size and defeat.winner < @rules.size
  require defeat.reason is not :dimension(dimension) or dimension < @dimensions.count()
  claim @tells_of(result, defeat)

  reason: Reason = match defeat.reason {
    :more_specific => :more_specific
    :dimension(dimension) => :dimension(@dimensions.name_of(dimension))
  }

  beaten = @rules[defeat.loser]
  Loser { rule: beaten.name, value: beaten.value, winner: @rules[defeat.winner].name, reason }
}

// Returns each pair of rules that makes some lookup ambiguous, once and in order of their names. It
// can take time that's exponential in the number of dimensions.
pub fn Setting.audit(self) -> List<Conflict<Value>> {
  claim every conflict in result { @is_shown_by_its_context(conflict) }
  claim every a in 0..@rules.size {
    every b in 0..@rules.size { @is_reported_if_it_clashes(result, a, b) }
  }

  claim every conflict in result { @is_written_in_order(conflict) }
  claim are_in_order_of_name(result)

  index = Index(@scopes, @dimensions.space())
  var conflicts = List<Conflict<Value>>(), beaters = BeaterCache()
  for a in 0..@rules.size {
    invariant every conflict in conflicts {
      every later in a..@rules.size { conflict.first.rule < @rules[later].name }
    }

    rivals = index.later_overlapping(a)
    for at, b in rivals {
      invariant every conflict in conflicts { @is_shown_by_its_context(conflict) }
      invariant every done in 0..a {
        every other in 0..@rules.size { @is_reported_if_it_clashes(conflicts, done, other) }
      }

      invariant every other in rivals[..at] { @is_reported_if_it_clashes(conflicts, a, other) }
      invariant every conflict in conflicts {
        conflict.first.rule <= @rules[a].name and every later in rivals[at..] {
          comes_before(conflict, @rules[a].name, @rules[later].name)
        }
      }

      if not @disagree(a, b) { continue }
      point = survey.tied_point(index, @precedence, edit beaters, a, b) else continue
      context = @dimensions.context_of(point)
      conflicts.push(Conflict { first: @candidate(a), second: @candidate(b), context })
    }
  }

  conflicts
}

// Returns the names of the rules that are a winner in no context, in order. A winner in an
// ambiguous context counts. Like an audit, it can take time that's exponential in the number of
// dimensions.
pub fn Setting.never_winning(self) -> List<Text> {
  claim every name in result {
    any rule in @rules { rule.name == name }
  }

  claim every rule in 0..@rules.size {
    result.has(@rules[rule].name) == every point: Point { not @wins_at(rule, point) }
  }

  claim is_ascending(result)

  index = Index(@scopes, @dimensions.space())
  var names = List<Text>()
  for rule in 0..@rules.size {
    invariant every other in 0..@rules.size {
      names.has(@rules[other].name)
        == (other < rule and every point: Point { not @wins_at(other, point) })
    }

    if not survey.ever_wins(index, @precedence, rule) { names.push(@rules[rule].name) }
  }

  names
}

// It asks both ways round, so that a lopsided function can't make the rules' names matter.
fn Setting.disagree(self, a: Size, b: Size) -> Bool {
  require a < @rules.size and b < @rules.size

  not (@are_equal(@rules[a].value, @rules[b].value)
    and @are_equal(@rules[b].value, @rules[a].value))
}

fn Setting.candidate(self, rule: Size) -> Candidate<Value> {
  require rule < @rules.size

  Candidate { rule: @rules[rule].name, value: @rules[rule].value }
}

// The rest of this file defines the terms that claims use. None of it runs.

spec fn is_repeated<Value: Owned>(rules: [Rule<Value>], name: Str) -> Bool {
  rules.count(rule => rule.name == name) > 1
}

spec fn is_first_repeated_name<Value: Owned>(rules: [Rule<Value>], name: Str) -> Bool {
  is_repeated(rules, name) and every rule in rules {
    if rule.name < name { not is_repeated(rules, rule.name) }
  }
}

// The error that the rules have to be refused with. A repeated name comes before a bad condition,
// and of two mistakes of one kind, the one with the earlier name comes first.
spec fn is_first_mistake<Value: Owned>(
  dimensions: Dimensions,
  rules: [Rule<Value>],
  error: RuleError,
) -> Bool {
  match error {
    :repeated_name(name) => is_first_repeated_name(rules, name)
    :bad_condition(name, problem) => rules.all_distinct(rule => rule.name)
      and (any rule in rules {
        rule.name == name and dimensions.region_of(rule.when) fails own and own == problem
      })
      and every rule in rules {
        if rule.name < name { dimensions.accepts_conditions(rule.when) }
      }
  }
}

spec fn Setting.wins_at(self, rule: Int, point: [Size]) -> Bool {
  ranking.wins_at(@scopes, @precedence, rule, point)
}

// Rules a and b are both winners at the point, and they disagree.
spec fn Setting.clash_at(self, a: Int, b: Int, point: [Size]) -> Bool {
  0 <= a < b < @rules.size
    and @wins_at(a, point)
    and @wins_at(b, point)
    and not (@are_equal(@rules[a].value, @rules[b].value)
      and @are_equal(@rules[b].value, @rules[a].value))
}

spec fn Setting.is_ambiguous_at(self, point: [Size]) -> Bool {
  any a in 0..@rules.size {
    any b in 0..@rules.size { @clash_at(a, b, point) }
  }
}

spec fn Setting.is_from(self, candidate: Candidate<Value>, rule: Int) -> Bool {
  0 <= rule < @rules.size
    and candidate.rule == @rules[rule].name
    and identical(candidate.value, @rules[rule].value)
}

// What a lookup has to say at the point.
spec fn Setting.is_answer_at(self, answer: Answer<Value>, point: [Size]) -> Bool {
  match answer {
    :no_match => every rule in @rules { not @dimensions.matches(rule.when, point) }
    :found(value, names) => not @is_ambiguous_at(point)
      and (any rule in 0..@rules.size {
        @wins_at(rule, point) and identical(value, @rules[rule].value)
      })
      and (every name in names {
        any rule in 0..@rules.size { @wins_at(rule, point) and name == @rules[rule].name }
      })
      and every rule in 0..@rules.size {
        if @wins_at(rule, point) { names.has(@rules[rule].name) }
      }
    :ambiguous(candidates) => @is_ambiguous_at(point)
      and (every candidate in candidates {
        any rule in 0..@rules.size { @wins_at(rule, point) and @is_from(candidate, rule) }
      })
      and every rule in 0..@rules.size {
        if @wins_at(rule, point) {
          any candidate in candidates { @is_from(candidate, rule) }
        }
      }
  }
}

// The answer lists its rules in order of name, each once, and a value comes from the first of them.
spec fn Setting.goes_by_name(self, answer: Answer<Value>) -> Bool {
  match answer {
    :no_match => true
    :found(value, names) => not names.is_empty()
      and is_ascending(names)
      and any rule in @rules { rule.name == names[0] and identical(value, rule.value) }
    :ambiguous(candidates) => is_ascending_by(candidates, candidate => candidate.rule)
  }
}

// The loser is the defeat, written with names.
spec fn Setting.tells_of(self, loser: Loser<Value>, defeat: Defeat) -> Bool {
  defeat.loser < @rules.size
    and defeat.winner < @rules.size
    and loser.rule == @rules[defeat.loser].name
    and identical(loser.value, @rules[defeat.loser].value)
    and loser.winner == @rules[defeat.winner].name
    and match defeat.reason {
      :more_specific => loser.reason is :more_specific
      :dimension(number) => loser.reason is :dimension(name) and @dimensions.is_named(number, name)
    }
}

// These are the rules that match the point and don't win, in order of name, and each is told truly.
spec fn Setting.are_losers_at(self, losers: [Loser<Value>], point: [Size]) -> Bool {
  (every loser in losers {
    any defeat: Defeat {
      @tells_of(loser, defeat) and defeat.holds_at(@scopes, @precedence, point)
    }
  })
    and (every rule in 0..@rules.size {
      if ranking.loses_at(@scopes, @precedence, rule, point) {
        any loser in losers { loser.rule == @rules[rule].name }
      }
    })
    and is_ascending_by(losers, loser => loser.rule)
}

// The conflict's two rules clash in the context that it gives.
spec fn Setting.is_shown_by_its_context(self, conflict: Conflict<Value>) -> Bool {
  any a in 0..@rules.size {
    any b in 0..@rules.size {
      @is_from(conflict.first, a) and @is_from(conflict.second, b) and any point: Point {
        @dimensions.spells(conflict.context, point) and @clash_at(a, b, point)
      }
    }
  }
}

spec fn Setting.is_reported_if_it_clashes(
  self,
  conflicts: [Conflict<Value>],
  a: Int,
  b: Int,
) -> Bool {
  (every point: Point { not @clash_at(a, b, point) })
    or any conflict in conflicts { @is_from(conflict.first, a) and @is_from(conflict.second, b) }
}

// The conflict's two rules are in order of name, and its dimensions are in their declared order.
spec fn Setting.is_written_in_order(self, conflict: Conflict<Value>) -> Bool {
  conflict.first.rule < conflict.second.rule and @dimensions.is_in_declared_order(conflict.context)
}

// The order is strict, so no pair is there twice. Like the order of a setting's rules, it's spelled
// out because `is_ascending_by` would slow an importer's release.
spec fn are_in_order_of_name<Value: Owned>(conflicts: [Conflict<Value>]) -> Bool {
  every later in 0..conflicts.size {
    every earlier in 0..later {
      comes_before(conflicts[earlier], conflicts[later].first.rule, conflicts[later].second.rule)
    }
  }
}

spec fn comes_before<Value: Owned>(conflict: Conflict<Value>, first: Str, second: Str) -> Bool {
  conflict.first.rule < first or (conflict.first.rule == first and conflict.second.rule < second)
}

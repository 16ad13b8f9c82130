// How the winners at a point relate to lookups, for the laws in proved.stet. None of this runs.

part of specificity

internal spec fn names(answer: Answer<Int>, rule: Str) -> Bool {
  match answer {
    :found(_, winners) => any winner in winners { winner == rule }
    :no_match => false
    :ambiguous(candidates) => any candidate in candidates { candidate.rule == rule }
  }
}

internal spec fn Setting.has_rule(self, name: Str) -> Bool {
  any rule in @rules { rule.name == name }
}

// The rule with this name has a condition on a dimension that the context leaves out.
internal spec fn Setting.sets_aside(self, name: Str, context: [(Text, Text)]) -> Bool {
  any rule in @rules {
    rule.name == name and any condition in rule.when {
      every choice in context { choice.0 != condition.0 }
    }
  }
}

internal proof fn set_aside_rule_misses(setting: Setting<Int>, name: Text, context: Context) {
  require setting.sets_aside(name, context)
  claim every point: Point {
    every rule in 0..setting.rules.size {
      if setting.dimensions.spells(context, point) and setting.rules[rule].name == name {
        not setting.scopes[rule].has_point(point)
      }
    }
  }
}

// A rule that no match beats has no match that's more specific.
internal proof fn winners_are_most_specific(
  plain: Setting<Int>,
  ranked: Setting<Int>,
  context: Context,
  before: Answer<Int>,
  after: Answer<Int>,
) {
  require plain.precedence.is_empty()
  require identical(ranked, Setting { ..plain, precedence: ranked.precedence })
  require any point: Point {
    plain.dimensions.spells(context, point)
      and plain.is_answer_at(before, point)
      and ranked.is_answer_at(after, point)
  }

  claim every rule: Text {
    if names(after, rule) { names(before, rule) }
  }

  claim if before is :found(_, _) { after is :found(_, _) }

  prove every point: Point {
    every rule in 0..plain.rules.size {
      if ranked.wins_at(rule, point) { plain.wins_at(rule, point) }
    }
  }
}

internal spec fn Setting.has_point(self, point: [Size]) -> Bool { @dimensions.has_point(point) }

// Looks up the point's context, which is always accepted.
internal fn Setting.lookup_at(self, point: Point) -> Answer<Value> {
  proved require @has_point(point)
  claim @is_answer_at(result, point)

  @lookup(@dimensions.context_of(point)) catch _ { panic("a point's context is accepted") }
}

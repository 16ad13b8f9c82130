// How the winners at a point relate to lookups, for the laws in proved.stet. None of this runs.

part of specificity

internal spec fn names(answer: Answer<Int>, rule: Str) -> Bool {
  match answer {
    :found(_, winners) => any winner in winners { winner == rule }
    :no_match => false
    :ambiguous(candidates) => any candidate in candidates { candidate.rule == rule }
  }
}

internal spec fn Setting.has_rule(self, name: Str) -> Bool {
  any rule in @rules { rule.name == name }
}

// A rule that no match beats has no match that's more specific.
internal proof fn winners_are_most_specific(
  plain: Setting<Int>,
  ranked: Setting<Int>,
  context: Context,
  before: Answer<Int>,
  after: Answer<Int>,
) {
  require plain.precedence.is_empty()
  require identical(ranked, Setting { ..plain, precedence: ranked.precedence })
  require any point: Point {
    plain.dimensions.spells(context, point)
      and plain.is_answer_at(before, point)
      and ranked.is_answer_at(after, point)
  }

  claim every rule: Text {
    if names(after, rule) { names(before, rule) }
  }

  claim if before is :found(_, _) { after is :found(_, _) }

  prove every point: Point {
    every rule in 0..plain.rules.size {
      if ranked.wins_at(rule, point) { plain.wins_at(rule, point) }
    }
  }
}

// Each point has a context, whose lookup names the point's winners.
internal proof fn winner_is_named(setting: Setting<Int>, name: Text) {
  require any rule in 0..setting.rules.size {
    setting.rules[rule].name == name and any point: Point { setting.wins_at(rule, point) }
  }

  claim any context: Context {
    setting.lookup(context) returns answer and names(answer, name)
  }

  prove every point: Point {
    every rule in 0..setting.rules.size {
      if setting.rules[rule].name == name and setting.wins_at(rule, point) {
        setting.lookup(setting.dimensions.context_of(point)) returns answer and names(answer, name)
      }
    }
  }
}

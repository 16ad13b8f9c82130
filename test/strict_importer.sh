#!/bin/sh
# Adds the package to programs that limit how they may panic, and releases those.
set -eu
. test/shared/new_importer.sh

# A program that says it can't panic or loop forever can still look its settings up. The lookup is
# given any setting and any context, so nothing here rests on what they are.
cat > src/main.stet <<'END'
must not panic
must terminate

import local/specificity { Context, Dimensions, Rule, Setting, equal }

fn print_lookup(limit: Setting<Int>, context: Context) {
  answer = limit.lookup(context) catch e { return Console.print("{e}") }
  if answer is :found(value, _) { Console.print("{value}") }
}

fn main() {
  rules: List<Rule<Int>> = [Rule { name: "pro", when: [("tier", ["pro"])], value: 600 }]
  limit = Setting(Dimensions([("tier", ["free", "pro"])]), rules, equal)
  print_lookup(limit, [("tier", "pro")])
  print_lookup(limit, [])
  print_lookup(limit, [("tier", "x\"\n")])
}
END
cat > expected <<'END'
600
the dimension "tier" needs a value
the dimension "tier" has no value "x\"\n"
END
release_and_compare

# It can also use any precedence, and explain any context.
cat > src/main.stet <<'END'
must not panic
must terminate

import local/specificity { Context, Dimensions, Rule, Setting, equal }

fn print_losers(plain: Setting<Int>, precedence: [Text], context: Context) {
  limit = plain.with_precedence(precedence) catch e { return Console.print("{e}") }
  explanation = limit.explain(context) catch e { return Console.print("{e}") }
  answer = limit.lookup(context) catch e { return Console.print("{e}") }
  if answer is :found(value, _) { Console.print("{value}") }
  for loser in explanation.losers { Console.print("{loser}") }
}

fn main() {
  rules: List<Rule<Int>> = [
    Rule { name: "pro", when: [("tier", ["pro"])], value: 600 },
    Rule { name: "eu", when: [("region", ["eu"])], value: 30 },
  ]

  limit = Setting(Dimensions([("region", ["us", "eu"]), ("tier", ["free", "pro"])]), rules, equal)
  print_losers(limit, ["tier"], [("region", "eu"), ("tier", "pro")])
  print_losers(limit, ["tier"], [])
  print_losers(limit, ["teir"], [])
}
END
cat > expected <<'END'
600
"eu" would give 30 but loses to "pro", which is narrower in tier, and tier takes precedence
the dimension "region" needs a value
the precedence names "teir", which isn't a dimension
END
release_and_compare

# It can mark any dimensions as optional, and then look up and explain any context.
cat > src/main.stet <<'END'
must not panic
must terminate

import local/specificity { Context, Dimensions, Rule, Setting, equal }

fn print_answer(declared: Dimensions, optional: [Text], context: Context) {
  rules: List<Rule<Int>> = [
    Rule { name: "default", value: 60 },
    Rule { name: "acme", when: [("tenant", ["acme"])], value: 5000 },
  ]

  dimensions = declared.with_optional(optional) catch e { return Console.print("{e}") }
  limit = Setting(dimensions, rules, equal) catch e { return Console.print("{e}") }
  answer = limit.lookup(context) catch e { return Console.print("{e}") }
  explanation = limit.explain(context) catch e { return Console.print("{e}") }
  if answer is :found(value, _) { Console.print("{value}, over {explanation.losers.size}") }
}

fn main() {
  declared = Dimensions([("tenant", ["acme", "bolt"])])
  print_answer(declared, ["tenant"], [("tenant", "acme")])
  print_answer(declared, ["tenant"], [])
  print_answer(declared, [], [])
  print_answer(declared, ["tenat"], [])
}
END
cat > expected <<'END'
5000, over 1
60, over 0
the dimension "tenant" needs a value
"tenat" is marked as optional, but isn't a dimension
END
release_and_compare

# A program that searches can't say `must not panic`, but it can say this.
cat > src/main.stet <<'END'
must only panic explicitly

import local/specificity { Dimensions, Rule, Setting, equal }

fn print_findings(limit: Setting<Int>) {
  Console.print("{limit.audit().size} {limit.never_winning().size}")
}

fn main() {
  rules: List<Rule<Int>> = [Rule { name: "trial", when: [("tier", [])], value: 1 }]
  print_findings(Setting(Dimensions([("tier", ["free"])]), rules, equal).with_precedence(["tier"]))
}
END
echo 0 1 > expected
release_and_compare

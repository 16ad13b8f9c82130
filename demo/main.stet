// A service chooses its rate limit by region, tier and platform. The first draft of its rules has
// an ambiguity, which the audit finds and one more rule settles.

import specificity { Context, Dimensions, Rule, Setting }

data Limit { per_minute: Int }

Limit is Shown {
  fn text(self) -> Text { "{@per_minute} a minute" }
}

fn same_limit(a: Limit, b: Limit) -> Bool { a.per_minute == b.per_minute }

fn print_lookup(limit: Setting<Limit>, context: Context) {
  outcome = match limit.lookup(context) {
    :found(value, rules) => "{value}, by {rules.join(" and ")}"
    :no_match => "no rule matches"
    :ambiguous(candidates) => "ambiguous between {candidates.map(c => c.rule).join(" and ")}"
  }

  Console.print("{context.map(((_, value)) => value).join("/")}: {outcome}")
}

fn print_audit(limit: Setting<Limit>) {
  conflicts = limit.audit()
  Console.print("The audit found {conflicts.size.with_noun("conflict", "conflicts")}.")
  for conflict in conflicts {
    Console.print("{conflict}")
    print_lookup(limit, conflict.context)
  }
}

fn main() {
  dimensions = Dimensions([
    ("region", ["us", "eu", "uk"]),
    ("tier", ["trial", "free", "pro"]),
    ("platform", ["web", "mobile"]),
  ])

  var rules: List<Rule<Limit>> = [
    Rule { name: "members", when: [("tier", ["free", "pro"])], value: Limit { per_minute: 60 } },
    Rule { name: "pro", when: [("tier", ["pro"])], value: Limit { per_minute: 600 } },
    Rule {
      name: "europe-mobile",
      when: [("region", ["eu", "uk"]), ("tier", ["free", "pro"]), ("platform", ["mobile"])],
      value: Limit { per_minute: 30 },
    },
  ]

  draft = Setting(dimensions, rules, same_limit)
  print_lookup(draft, [("region", "us"), ("tier", "pro"), ("platform", "web")])
  print_lookup(draft, [("region", "uk"), ("tier", "free"), ("platform", "mobile")])
  print_lookup(draft, [("region", "us"), ("tier", "trial"), ("platform", "web")])
  print_audit(draft)

  Console.print("\nWith a rule for the overlap:")
  rules.push(Rule {
    name: "europe-mobile-pro",
    when: [("region", ["eu", "uk"]), ("tier", ["pro"]), ("platform", ["mobile"])],
    value: Limit { per_minute: 300 },
  })

  settled = Setting(dimensions, rules, same_limit)
  print_lookup(settled, [("region", "eu"), ("tier", "pro"), ("platform", "mobile")])
  print_audit(settled)
}

// Settings that are far too large to list their contexts, or to compare all their rules in a
// lookup. Each test takes a moment, and would run out of time if the package began to do either.

import specificity { Candidate, Context, Dimensions, Rule, Setting, Subset, equal }

const flag_count = 200

fn numbered(count: Size) -> List<Text> { List.filled_by(count, number => "{number}") }

// There are 2^200 contexts. The two defaults disagree wherever the other rules leave a gap.
fn flags_with(rules: List<Rule<Int>>) -> Setting<Int> {
  flags: List<Subset> = numbered(flag_count).map(flag => (flag, ["off", "on"]))
  defaults: List<Rule<Int>> = [Rule { name: "a", value: 1 }, Rule { name: "b", value: 2 }]
  Setting(Dimensions(flags), defaults + rules, equal)
}

fn only_on(flags: [Int]) -> Context {
  List.filled_by(flag_count, flag => ("{flag}", if flags.has(flag) { "on" } else { "off" }))
}

fn exactly(name: Str, choices: [(Text, Text)]) -> Rule<Int> {
  Rule { name, when: choices.map(((dimension, value)) => (dimension, [value])), value: 3 }
}

test "a lookup doesn't compare the rules that don't match" {
  values = numbered(40)
  var rules: List<Rule<Int>> = [Rule { name: "default", value: 0 }]
  for x in values {
    for y in values {
      for z in values {
        rules.push(exactly("{x} {y} {z}", [("x", x), ("y", y), ("z", z)]))
      }
    }
  }

  setting = Setting(Dimensions([("x", values), ("y", values), ("z", values)]), rules, equal)
  for x in values {
    expect setting.lookup([("x", x), ("y", "7"), ("z", "39")]) == :found(3, ["{x} 7 39"])
  }

  ranked = setting.with_precedence(["z", "x"])
  for x in values {
    expect ranked.explain([("x", x), ("y", "7"), ("z", "39")]).losers is [loser]
      and loser.winner == "{x} 7 39"
  }
}

test "a lookup doesn't list contexts" {
  setting = flags_with([
    exactly("first", [("0", "on")]),
    exactly("last", [("199", "on")]),
    exactly("last two", [("198", "on"), ("199", "on")]),
  ])

  expect setting.lookup(only_on([199])) == :found(3, ["last"])
  expect setting.lookup(only_on([0, 198, 199])) == :found(3, ["first", "last two"])
  expect setting.lookup(only_on([198]))
    == :ambiguous([Candidate { rule: "a", value: 1 }, Candidate { rule: "b", value: 2 }])
}

test "an audit finds the only ambiguous context without listing the others" {
  // Rule n has the contexts that first differ from the gap in flag n.
  gap = only_on([3, 64, 128, 199])
  var rules = List<Rule<Int>>()
  for at, (flag, value) in gap {
    rules.push(exactly(flag, gap[..at] + [(flag, if value == "on" { "off" } else { "on" })]))
  }

  expect flags_with(rules).audit().map(conflict => conflict.context) == [gap]
  expect flags_with(rules).never_winning().is_empty()
  rules.push(exactly("gap", gap))
  expect flags_with(rules).audit().is_empty()
  expect flags_with(rules).never_winning() == ["a", "b"]
}

// No rule here can be cut away at first, so the search has to pick the right flags to split on.
test "an audit doesn't try the values of dimensions that no rule mentions" {
  var rules = List<Rule<Int>>()
  for x in ["off", "on"] {
    for y in ["off", "on"] { rules.push(exactly("{x} {y}", [("100", x), ("101", y)])) }
  }

  expect flags_with(rules).audit().is_empty()
  _ = rules.pop()
  expect flags_with(rules).audit() is [conflict]
    and conflict.context.has(("100", "on"))
    and conflict.context.has(("101", "on"))
}

test "neither call lists the contexts of a few dimensions that have many values" {
  values = numbered(2000)
  declared: List<Subset> = numbered(4).map(name => (name, values))
  var rules: List<Rule<Int>> = [Rule { name: "a", value: 1 }, Rule { name: "b", value: 2 }]
  for name in numbered(4) {
    rules.push(Rule { name, when: [(name, values[..1999])], value: 3 })
  }

  setting = Setting(Dimensions(declared), rules, equal)
  corner: Context = numbered(4).map(name => (name, "1999"))
  expect setting.audit().map(conflict => conflict.context) == [corner]
  expect setting.lookup(corner) is :ambiguous([_, _])
}

// The four rules for pros in Europe settle "europe" and "pro", whatever the experiments are.
test "an audit isn't held up by experiments that settle nothing, whatever they're named" {
  prefix = each("beta", "trial")
  var declared: List<Subset> = [
    ("region", ["us", "eu", "uk"]),
    ("tier", ["free", "pro"]),
    ("platform", ["web", "mobile"]),
  ]

  var rules: List<Rule<Int>> = [
    Rule { name: "europe", when: [("region", ["eu", "uk"])], value: 1 },
    Rule { name: "pro", when: [("tier", ["pro"])], value: 3 },
  ]

  for region in ["eu", "uk"] {
    for platform in ["web", "mobile"] {
      name = "pro-{region}-{platform}"
      rules.push(exactly(name, [("tier", "pro"), ("region", region), ("platform", platform)]))
    }
  }

  for n in 0..30 {
    declared.extend([("offer {n}", ["off", "on"]), ("consent {n}", ["off", "on"])])
    rules.push(exactly("{prefix}-{n}", [
      ("tier", "pro"),
      ("offer {n}", "on"),
      ("consent {n}", "on"),
    ]))
  }

  expect Setting(Dimensions(declared), rules, equal).audit().is_empty()
}

test "an audit of an override for each of 20,000 tenants takes a moment" {
  tenants = numbered(20_000)
  var rules = tenants.map(tenant => exactly(tenant, [("tenant", tenant)]))
  rules.push(Rule { name: "default", value: 0 })
  expect Setting(Dimensions([("tenant", tenants)]), rules, equal).audit().is_empty()
}

test "2,500 rules that all match have one winner, wherever 20,000 tenants are declared" {
  steps = numbered(50)
  rules = List.filled_by(2500, value => {
    when: List<Subset> = [("level", steps[value / 50..]), ("difficulty", steps[value % 50..])]
    Rule { name: "{value / 50} {value % 50}", when, value }
  })

  var declared: List<Subset> = [("level", steps), ("difficulty", steps)]
  declared.insert(each(0..=2), ("tenant", numbered(20_000).map(number => "t{number}")))
  setting = Setting(Dimensions(declared), rules, equal)
  context: Context = [("tenant", "t7"), ("level", "49"), ("difficulty", "49")]
  expect setting.lookup(context) == :found(2499, ["49 49"])
  expect setting.explain(context).losers.size == 2499
}

import specificity { Dimensions, Rule, Setting, equal }
import /workloads/workload { rule }
import ./service { is_close }

// Audits these rules along with two that disagree for a pro in the EU or the UK.
fn report_with(more: [Rule<Int>]) -> List<Text> {
  dimensions = Dimensions([("region", ["us", "eu", "uk"]), ("tier", ["free", "pro"])])
  var rules: List<Rule<Int>> = [
    rule("pro", 2, [("tier", ["pro"])]),
    rule("europe", 1, [("region", ["eu", "uk"])]),
  ]

  rules.extend(more)
  Setting(dimensions, rules, equal).audit().map(conflict => "{conflict}")
}

test "a pair is reported once, with one of its contexts" {
  expect report_with([]) == [`"europe" gives 1 but "pro" gives 2 when region=eu, tier=pro`]
}

test "a rule for the whole overlap settles a pair" {
  expect report_with([rule("both", 3, [("region", ["eu", "uk"]), ("tier", ["pro"])])]).is_empty()
}

test "a rule for part of the overlap moves the context to the rest" {
  expect report_with([rule("eu pro", 3, [("region", ["eu"]), ("tier", ["pro"])])])
    == [`"europe" gives 1 but "pro" gives 2 when region=uk, tier=pro`]
}

test "several rules can settle a pair together, each by overriding only one of the two" {
  narrows_europe = rule("eu", 2, [("region", ["eu"])])
  narrows_pro = rule("english pro", 1, [("region", ["us", "uk"]), ("tier", ["pro"])])
  expect report_with([narrows_europe, narrows_pro]).is_empty()
}

test "a rule that overrides neither doesn't settle a pair" {
  expect report_with([rule("default", 3, [])]).size == 1
}

test "rules with the same contexts conflict if their values differ" {
  rules: List<Rule<Int>> = [rule("c", 1, []), rule("b", 2, []), rule("a", 1, [])]
  expect Setting(Dimensions([]), rules, equal).audit().map(conflict => "{conflict}")
    == [`"a" gives 1 but "b" gives 2`, `"b" gives 2 but "c" gives 1`]
}

test "a conflict is found among values past the first 64" {
  tenants = List.filled_by(200, number => "t{number}")
  var rules: List<Rule<Int>> = [rule("a", 1, []), rule("b", 2, [])]
  for tenant in tenants {
    if tenant != "t150" { rules.push(rule(tenant, 3, [("tenant", [tenant])])) }
  }

  conflicts = Setting(Dimensions([("tenant", tenants)]), rules, equal).audit()
  expect conflicts.map(conflict => conflict.context) == [[("tenant", "t150")]]
}

test "two rules that each agree with a third are still compared with each other" {
  dimensions = Dimensions([("tenant", ["acme", "bolt"]), ("user", ["ann", "bob"])])
  rules: List<Rule<Int>> = [
    rule("acme", 2, [("tenant", ["acme"])]),
    rule("bolt", 1, [("tenant", ["bolt"])]),
    rule("ann", 2, [("user", ["ann"])]),
    rule("bob", 3, [("user", ["bob"])]),
  ]

  expect Setting(dimensions, rules, is_close(_, _, 1)).audit().map(conflict => "{conflict}")
    == [`"bob" gives 3 but "bolt" gives 1 when tenant=bolt, user=bob`]
}

// Subtracting these two values would overflow.
test "the values of rules that don't overlap aren't compared, however broad the rules are" {
  levels = List.filled_by(100, number => "{number}")
  edge = each(0, 1, 50, 99, 100)
  rules: List<Rule<Int>> = [
    rule("low", Int.min_value(), [("level", levels[..edge])]),
    rule("high", Int.max_value(), [("level", levels[edge..])]),
  ]

  expect Setting(Dimensions([("level", levels)]), rules, is_close(_, _, 1)).audit().is_empty()
}

test "a conflict's line has no escapes, and gives a value once even if it's listed twice" {
  rules = [rule(`a"b`, 1, [("tier", ["pro"])]), rule(`c\d`, 2, [("tier", ["pro", "pro"])])]
  conflicts = Setting(Dimensions([("tier", ["free", "pro"])]), rules, equal).audit()
  expect conflicts.map(conflict => "{conflict}")
    == [`"a"b" gives 1 but "c\d" gives 2 when tier=pro`]
}

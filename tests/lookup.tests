import specificity { Candidate, Dimensions, Rule, Setting, equal }
import ./service { context, is_close, limit_of, service }

// These all match a pro in the EU, and none is more specific than another.
fn rivals<Value: Owned>(take a: Value, take b: Value, take c: Value) -> List<Rule<Value>> {
  [
    Rule { name: "c", when: [("tier", ["pro"])], value: c },
    Rule { name: "a", when: [("region", ["eu", "uk"])], value: a },
    Rule { name: "b", when: [("region", ["eu", "us"])], value: b },
  ]
}

fn same_word(a: Text, b: Text) -> Bool { a.equals_no_case_ascii(b) }

test "the most specific match wins" {
  rules: List<Rule<Int>> = [
    Rule { name: "uk", when: [("region", ["uk"])], value: 3 },
    Rule { name: "default", value: 1 },
    Rule { name: "europe", when: [("region", ["eu", "uk"])], value: 2 },
  ]

  limit = limit_of(rules)
  expect limit.lookup(context("us", "free", "acme")) == :found(1, ["default"])
  expect limit.lookup(context("eu", "free", "acme")) == :found(2, ["europe"])
  expect limit.lookup(context("uk", "free", "acme")) == :found(3, ["uk"])
}

test "nothing matches outside the rules, or a rule with an empty subset" {
  rules: List<Rule<Int>> = [
    Rule { name: "pro", when: [("tier", ["pro"])], value: 1 },
    Rule { name: "trial", when: [("region", [])], value: 2 },
  ]

  limit = limit_of(rules)
  expect limit.lookup(context("us", "free", "acme")) == :no_match
  expect limit.lookup(context("us", "pro", "acme")) == :found(1, ["pro"])
  expect limit_of([]).lookup(context("us", "pro", "acme")) == :no_match
}

test "a condition that allows every value doesn't make a rule more specific" {
  rules: List<Rule<Int>> = [
    Rule { name: "default", value: 1 },
    Rule {
      name: "wordy",
      when: [("tier", ["pro", "ent", "free"]), ("tenant", ["acme"])],
      value: 2,
    },
  ]

  expect limit_of(rules, tenants: ["acme"]).lookup(context("us", "pro", "acme"))
    == :ambiguous([Candidate { rule: "default", value: 1 }, Candidate { rule: "wordy", value: 2 }])
}

test "matching fewer contexts isn't enough to win" {
  rules: List<Rule<Int>> = [
    Rule { name: "europe", when: [("region", ["eu", "uk"])], value: 1 },
    Rule { name: "few", when: [("region", ["eu", "us"]), ("tier", ["pro"])], value: 2 },
  ]

  expect limit_of(rules).lookup(context("eu", "pro", "acme")) is :ambiguous(_)
}

test "rules that agree are all named, and the first name gives the value" {
  word = Setting<Text>.new(service(), rivals<Text>("On", "ON", "on"), same_word)
  expect word.lookup(context("eu", "pro", "acme")) == :found("On", ["a", "b", "c"])
}

test "two values that are each close to a third can still disagree" {
  limit = Setting(service(), rivals(10, 9, 11), is_close(_, _, 1))
  expect limit.lookup(context("eu", "free", "acme")) == :found(10, ["a", "b"])
  expect limit.lookup(context("eu", "pro", "acme")) is :ambiguous([_, _, _])
}

test "a rule never disagrees with itself" {
  ratio = Setting(service(), [Rule { name: "unknown", value: 0.0 / 0.0 }], equal)
  expect ratio.lookup(context("us", "pro", "acme")) is :found(_, ["unknown"])
}

test "with no dimensions, there's one context" {
  limit = Setting(Dimensions([]), [Rule { name: "only", value: 1 }], equal)
  expect limit.lookup([]) == :found(1, ["only"])
}

fn same_unless_negative(a: Int, b: Int) -> Bool {
  if a < 0 or b < 0 {
    panic("a lookup compared the value of a rule that didn't win")
  }

  a == b
}

test "a lookup compares only the values of the most specific matches" {
  rules: List<Rule<Int>> = [
    Rule { name: "overridden", value: -1 },
    Rule { name: "elsewhere", when: [("x", ["1"])], value: -1 },
    Rule { name: "x", when: [("x", ["0"])], value: 1 },
    Rule { name: "y", when: [("y", ["0"])], value: 1 },
  ]

  dimensions = Dimensions([("x", ["0", "1"]), ("y", ["0", "1"])])
  setting = Setting(dimensions, rules, same_unless_negative)
  expect setting.lookup([("x", "0"), ("y", "0")]) == :found(1, ["x", "y"])
}

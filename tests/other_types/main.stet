// A caller whose values aren't Ints. The package's claims are proved for each type that's used
// here, and test/importer.sh releases this as a program of its own.

import specificity { Context, Dimensions, Rule, Setting, equal }

data Limit { per_minute: Int, note: Text }
type Mode = off | sampled(Int)

fn same_limit(a: Limit, b: Limit) -> Bool { a.per_minute == b.per_minute }

fn print_outcome<Value: Owned + Copy>(
  take a: Value,
  take b: Value,
  take are_equal: fn(Value, Value) -> Bool,
) {
  rules: List<Rule<Value>> = [
    Rule { name: "a", when: [("x", ["0"])], value: a },
    Rule { name: "b", when: [("x", ["0"])], value: b },
    Rule { name: "beaten", when: [("y", ["0"])], value: b },
    Rule { name: "silent", when: [("y", [])], value: b },
  ]

  dimensions = Dimensions([("x", ["0", "1"]), ("y", ["0", "1"])])
  setting = Setting(dimensions, rules, are_equal).with_precedence(["x"])
  context: Context = [("x", "0"), ("y", "0")]
  answer = if setting.lookup(context) is :found(_, _) { "found" } else { "not found" }
  conflicts = setting.audit().size.with_noun("conflict", "conflicts")
  beaten = setting.explain(context).losers.size
  Console.print("{answer}, {conflicts}, {beaten} beaten, {setting.never_winning().size} silent")
}

fn main() {
  print_outcome<Text>("on", "on", equal)
  print_outcome<F64>(0.5, 1.5, equal)
  print_outcome<Mode>(:off, :sampled(10), equal)
  print_outcome(
    Limit { per_minute: 60, note: "old" },
    Limit { per_minute: 60, note: "new" },
    same_limit,
  )
}

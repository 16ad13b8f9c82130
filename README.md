# specificity

This Stet package chooses a setting's value from rules that you write. A service might use it to vary a rate limit by region and tier, and a game to vary its tuning by level and difficulty. The most specific rule wins, whatever order the rules are in. An audit finds the rules that contradict each other, before a user runs into them.

These are the words that the package uses:

- A **dimension** is something that a setting can depend on, such as the region. You declare it with all of its values, such as us, eu and uk.
- A **context** is one situation, with a value for each dimension. A pro customer in the US is the context region=us, tier=pro.
- A **rule** has a name, a value for the setting, and conditions such as "the region is eu or uk". It **matches** the contexts that meet all of its conditions, so a rule with none matches them all.
- One rule is **more specific** than another if the other matches every context that it does, and more. It then **beats** the other.
- The **winners** in a context are the matching rules that no matching rule beats. If they agree, their value is the answer. If they disagree, the context is **ambiguous**.

This page shows [how to look up and audit a setting](#looking-up-and-auditing-a-setting), and then covers [precedences](#a-precedence), [optional dimensions](#optional-dimensions) and [each call](#the-calls). It ends with [what's proved](#whats-proved), [what's only tested](#whats-only-tested), and [the package's speed and limits](#speed).

## Looking up and auditing a setting

Add the package to a program with `stet add PATH/TO/THIS/FOLDER local/specificity`. Then put this in src/main.stet, and run it with `stet run`.

```stet
import local/specificity { Dimensions, Rule, Setting, equal }

fn main() {
  dimensions = Dimensions([("region", ["us", "eu", "uk"]), ("tier", ["free", "pro"])])
  rules: List<Rule<Int>> = [
    Rule { name: "default", value: 60 },
    Rule { name: "pro", when: [("tier", ["pro"])], value: 600 },
    Rule { name: "europe", when: [("region", ["eu", "uk"])], value: 30 },
  ]

  limit = Setting(dimensions, rules, equal)
  for conflict in limit.audit() { Console.print("{conflict}") }

  match limit.lookup([("region", "us"), ("tier", "pro")]) {
    :found(value, names) => Console.print("{value}, by {names.join(" and ")}")
    :no_match => Console.print("no rule matches")
    :ambiguous(candidates) => Console.print("{candidates.size} rules compete")
  }
}
```
```text
"europe" gives 30 but "pro" gives 600 when region=eu, tier=pro
600, by pro
```

The first line comes from the audit. A pro customer in the EU matches both "europe" and "pro", and neither is more specific, so that context is ambiguous. The second comes from the lookup. A pro customer in the US matches "default" and "pro", and "pro" is the more specific.

Look a setting up whenever you need its value. Audit it once, in a test or at startup, since an audit [can be slow](#speed). If the audit returns no conflicts, no lookup is ambiguous. To settle a conflict, add a rule for the overlap, as [demo/main.stet](demo/main.stet) does. Build the demo with `stet build demo/main.stet -o tmp/demo`, and run `tmp/demo`.

## A precedence

If many rules overlap, give the setting a **precedence**, which lists the dimensions that count for most, weightiest first. It decides between two rules when neither is more specific. You can also ask why a rule lost in some context, and which rules can't win in any.

```stet
import local/specificity { Dimensions, Rule, Setting, equal }

fn main() {
  dimensions = Dimensions([
    ("region", ["us", "eu", "uk"]),
    ("tier", ["free", "pro"]),
    ("tenant", ["acme", "bolt"]),
  ])

  rules: List<Rule<Int>> = [
    Rule { name: "default", value: 60 },
    Rule { name: "free", when: [("tier", ["free"])], value: 20 },
    Rule { name: "pro", when: [("tier", ["pro"])], value: 600 },
    Rule { name: "europe", when: [("region", ["eu", "uk"])], value: 30 },
    Rule { name: "acme", when: [("tenant", ["acme"])], value: 5000 },
  ]

  limit = Setting(dimensions, rules, equal).with_precedence(["tenant", "tier"])
  Console.print("{limit.audit().size} conflicts")

  explanation = limit.explain([("region", "eu"), ("tier", "pro"), ("tenant", "acme")])
  if explanation.answer is :found(value, names) {
    Console.print("{value}, by {names.join(" and ")}")
  }

  for loser in explanation.losers { Console.print("{loser}") }
  Console.print("These never win: {limit.never_winning().join(", ")}")
}
```
```text
0 conflicts
5000, by acme
"default" would give 60 but loses to "acme", which is more specific
"europe" would give 30 but loses to "acme", which is narrower in tenant, and tenant takes precedence
"pro" would give 600 but loses to "acme", which is narrower in tenant, and tenant takes precedence
These never win: default, europe
```

A more specific rule always beats a broader one. If neither of two rules is more specific, go down the precedence to the first dimension in which they allow different values. If one allows a strict subset of the other's values there, it beats the other. If not, or if they differ in no listed dimension, neither does. A rule that doesn't mention a dimension allows all of its values.

The winners are still the matching rules that no matching rule beats, now in either way. A precedence can silence a rule while the audit stays clean, as it does "europe" here, so check `never_winning` when you audit.

## Optional dimensions

A request that arrives before sign-in has no tenant. Mark that dimension as optional, and a context may leave it out.

```stet
import local/specificity { Context, Dimensions, Rule, Setting, equal }

fn print_limit(limit: Setting<Int>, context: Context) {
  answer = limit.lookup(context) catch e { return Console.print("refused: {e}") }
  if answer is :found(value, names) { Console.print("{value}, by {names.join(" and ")}") }
}

fn main() {
  dimensions = Dimensions([("tier", ["free", "pro"]), ("tenant", ["acme", "bolt"])])
    .with_optional(["tenant"])

  rules: List<Rule<Int>> = [
    Rule { name: "default", value: 60 },
    Rule { name: "pro", when: [("tier", ["pro"])], value: 600 },
    Rule { name: "acme", when: [("tenant", ["acme"])], value: 5000 },
  ]

  limit = Setting(dimensions, rules, equal).with_precedence(["tenant"])
  print_limit(limit, [("tier", "pro"), ("tenant", "acme")])
  print_limit(limit, [("tier", "pro")])
  print_limit(limit, [("tenant", "acme")])
}
```
```text
5000, by acme
600, by pro
refused: the dimension "tier" needs a value
```

The rules that have a condition on a dimension that's left out are set aside, and the answer is chosen from the rest as usual. An empty text is a value like any other, and doesn't leave a dimension out.

These contexts count like all the others. So an audit reports a conflict that only shows before sign-in, with a context that has no tenant, and a rule that only wins there isn't in `never_winning`. **A dimension that a conflict's line doesn't name is left out, and doesn't stand for any value.** So `"a" gives 1 but "b" gives 2 when tier=free` is about a context with no tenant, and may not hold for any tenant.

They count for "more specific" too, which matters only if a rule lists every value of an optional dimension. A rule that lists every tenant means "anyone who's signed in". It's more specific than a default, and "pro" is no longer more specific than it, so audit again after you mark a dimension. Under a precedence, it's still level in tenant with a rule that doesn't mention tenants.

## The calls

| Call | What it does |
|-|-|
| `Dimensions(declared)` | It declares each dimension with its values. It fails with a `DimensionError` if one is repeated or has no values. |
| `dimensions.with_optional(names)` | It returns the dimensions with these marked as optional, besides any that already were. A name that's repeated counts once. It fails with an `OptionalError`, `:unknown_dimension(name)`, for the first name that isn't declared. |
| `Rule { name, when, value }` | It gives a value wherever every dimension in `when` is given and within its subset. The other dimensions may be anything, or left out if they're optional. |
| `Setting(dimensions, rules, are_equal)` | It holds one setting's rules. It fails with a `RuleError` if two share a name, or if a `when` repeats a dimension or has an undeclared dimension or value. |
| `setting.with_precedence(names)` | It returns the setting with these dimensions as its precedence, weightiest first, in place of any that it had. An empty list is the same as none. It fails with a `PrecedenceError`, `:unknown_dimension(name)` or `:repeated_dimension(name)`, for the first entry that's wrong. |
| `setting.lookup(context)` | It returns `:found(value, names)`, `:no_match` or `:ambiguous(candidates)`. Both lists have all the winners, in order of name, and a candidate has a `rule` and its `value`. It fails with a `NameError` unless the context gives each dimension exactly one declared value, or none if it's optional, and has nothing else. |
| `setting.explain(context)` | It returns an `Explanation { answer, losers }`, with the lookup's answer and a `Loser { rule, value, winner, reason }` for each other rule that matches, in order of name. `winner` is the first winner by name that beats it. `reason` is `:more_specific` if that winner is, and otherwise `:dimension(name)`, for the one that decided. A loser prints as a line if its value can be printed. It fails as `lookup` does. |
| `setting.audit()` | It returns a `Conflict { first, second, context }` for each pair of rules that disagree somewhere that both are winners. Pairs come once each, in order of name. You can pass `context` straight to `lookup`. |
| `setting.never_winning()` | It returns the names of the rules that are a winner in no context, in order. That includes those that match nothing. A winner in an ambiguous context counts as a winner. |

Make a `Setting` for each of your settings, from the same `Dimensions`. Its values can be of any type that can be copied and holds no borrows. `are_equal` is a named function of yours, or `equal` to use `==`. A setting never changes, so its audit stays true. Contexts that no rule matches aren't conflicts.

An error's message is always one line, so it's safe to print even if the context came from a request. Where it quotes a name or a value, it writes a quote as `\"`, a backslash as `\\`, a line feed as `\n`, and any other control character as in `\u{1b}`. The error itself holds the exact text.

Your own program can say `must not panic` and `must terminate`, and still mark optional dimensions, build settings, give them a precedence, and look up and explain contexts. Stet doesn't carry the search's longer proofs over, so a program that calls `audit` or `never_winning` can say neither. Call them in a test instead, or say `must only panic explicitly`.

## What's proved

Stet's compiler proves the statements below, so they hold for any dimensions, rules, precedence and equality function. The contexts include those that leave optional dimensions out, and the winners take any precedence into account. Two rules disagree unless your function calls their values equal both ways round.

The proofs are checked with `Int`, `F64`, `Text`, record and variant values, except that those marked † are checked only with `Int`. Other types run the same code.

**Lookups and explanations**

- A lookup names exactly the winners, once each and in order of name. It gives the first one's value if they all agree, and is ambiguous if any two disagree. It says that nothing matched only if nothing did.
- A precedence only chooses among the rules that a lookup would name without it, and never drops them all. A lookup that had a value still has one. An empty precedence is the same as none. †
- An explanation lists exactly the matching rules that aren't winners, once each and in order of name. Each comes with its own value, the first winner by name that beats it, and the true reason.
- An explanation has the same answer as the lookup, or fails with the same error. †
- If a context leaves a dimension out, a rule with a condition on that dimension is neither a winner nor a loser. †
- Lookups and explanations only ask whether one rule beats another if both match.

**Audits, and rules that never win**

- The audit reports a pair exactly when they disagree in some context where both are winners. Pairs come once each, in order of name, and each example context lists its dimensions in the order that you declared them.
- If you look an example context up, the answer is ambiguous, and both rules are among its candidates. †
- If the audit is clean, no lookup is ambiguous. †
- `never_winning` lists exactly the rules that are a winner in no context, once each and in order of name.
- So a rule is on that list exactly when no lookup names it. †

**Mistakes**

- Dimensions, optional names, rules, precedences and contexts are refused in just the cases that [the table of calls](#the-calls) gives.
- A context can leave out only the dimensions that you marked as optional. †
- A `RuleError` gives a repeated name if there is one, and otherwise a rule that has a bad condition. If there are several, it gives the first by name.
- A `PrecedenceError` gives the first wrong entry, and what's wrong with it. An `OptionalError` gives the first name that isn't declared.

**Every call**

- Shuffling your rules changes nothing. You get an identical setting, with a precedence or without, or else the same error. †
- Every call ends, and none panics, as long as that's true of your equality function and memory doesn't run out.

The proofs stop there. They take the claims of Stet's own libraries as given, and don't say how long a call takes, so a search that's proved to end may still be too slow to wait for.

## What's only tested

Tests check these statements on many inputs, but nothing proves them.

- A lookup or an explanation does no other work on pairs of rules that don't match, and no call lists contexts. The tests use 64,000 rules, or 200 dimensions.
- Dimensions that no rule mentions don't double the time of a lookup or an explanation, on settings of 200 to 22,500 rules.
- An audit and `never_winning` are quick on the settings in [the tables below](#speed), and on drawn trees, allow lists and crowds of rules with no bearing on the answer, however they're named and declared.
- An error's message is one line with no control characters, and the texts that it quotes can be read back from it.
- Marking dimensions as optional changes no answer in a context that gives them all, unless a rule lists every value of one. Even then, a value can only give way to an ambiguity or to an equal value.
- A `NameError` or a `DimensionError` describes a real mistake. Messages, a conflict's line and a loser's line have the expected wording.
- A program that adds this package can be released, even under `must not panic` if it calls neither `audit` nor `never_winning`. The examples above print what they show.

The tests also compare lookups, explanations, audits and the rules that never win with a slow model that lists every context.

## Speed

A lookup tests each rule once, and then compares only those that match. A dimension that no rule mentions only has to be read from the context, wherever it's declared. An explanation costs two to five lookups. An audit finds the pairs of rules that overlap. For each pair that disagrees, it searches the overlap for a context where no rule beats either, as a SAT solver would. `never_winning` makes the same search for each rule. That can take time that's exponential in the number of dimensions, and it has no time limit, so call those two in a test or at startup, and not on each request. To set a limit, call them inside `tasks.isolated` with a `cpu` limit.

These times are from [bench/main.stet](bench/main.stet), which peaks at 67 MB.

| Rules | Lookup | Audit | Never winning |
|-|-:|-:|-:|
| 10,100, on a grid of 100 by 100 | 0.03 ms | 0.02 s | 0.01 s |
| 10,001, over 5,000 tenants | 0.06 ms | 0.02 s | 0.01 s |
| 20,003, over 20,000 tenants, with a precedence | 0.2 ms | 0.1 s | 0.1 s |
| The same, with tenant optional | 0.2 ms | 0.1 s | 0.1 s |
| 4,002, over 2,000 tenants and 20 flags | 0.02 ms | 0.02 s | 0.03 s |
| 10,002, over two dimensions of 10,000 values | 0.05 ms | 0.04 s | 0.04 s |
| 1,000 nested ranges | 1 ms | 0.02 s | 0.02 s |
| 407, in a hard puzzle of 10 dimensions | 0.002 ms | 1 s | 2 s |

These times are from [bench/stalls.stet](bench/stalls.stet).

| Rules | Audit | Never winning |
|-|-:|-:|
| 1,202, for 100 tenants and 1,000 single users | 0.01 s | 0.02 s |
| 8,002, for 2,000 tenants and 4,000 single users | 0.07 s | 0.05 s |
| 984, in a decision tree over 30 dimensions | 0.01 s | 0.01 s |
| 40,000, in two allow lists that agree | 2 s | 0.2 s |

### Limits

No search is quick on every setting. These kinds are known to cost much more than their size suggests:

- **A hard puzzle, and more so beside thousands of unrelated rules.** With 2,000 rules for tenants beside it, the puzzle above takes up to 3 s to audit, and 5 s in `never_winning`. By itself, the next size up has 552 rules and takes 11 s and 23 s.
- **20,000 rules over many flags each.** If each sets 18 of 30 flags at random, either call takes under a second. But the nearer that such rules come to covering two defaults, the more they make a hard puzzle. With 10 flags each they took 5 s and 10 s for one draw, and another draw took 25 s to audit. With 9 they take over a minute together. The decision tree above also takes over a minute to audit beside 2,000 random rules over 9 of its dimensions each.
- **A very long report.** Each conflict holds a whole context. A rule for each of 200 flags, all disagreeing, gives 19,900 conflicts in 0.5 s and 430 MB. For 500 flags it's 124,750 conflicts, 8 s and 5.8 GB.
- **Thousands of rules that all overlap and disagree.** With a rule for each "level at least x and difficulty at least y", an audit takes 0.08 s for 500 rules and 30 s for 5,000.
- **Long lists of rules that cross.** Your equality function needn't be transitive, so an audit calls it twice for each pair that overlaps. Two allow lists of 50,000 take 17 s. If a precedence names one of their dimensions, `never_winning` compares each pair too, which takes 2 s for two lists of 5,000 and about a minute or more for two of 20,000.
- **Many rules over a dimension that has many values.** A rule for each tenant takes 65 MB to audit for 20,000 tenants, and 1.3 GB for 100,000.
- **A default that thousands of rules cover between them, over many dimensions.** If each of 2,000 tenants has a rule for both values of one of 30 flags, it takes about 0.02 s to find that a rule which they cover never wins, and that adds up over such rules. An audit takes about as long for each two of them that disagree.

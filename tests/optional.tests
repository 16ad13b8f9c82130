import specificity { Candidate, Context, Dimensions, Loser, Rule, Setting, equal }
import /workloads/workload { rule }
import ./service { context, reported_pairs, service, usual_rules }

fn limit_with(optional: [Text], rules: [Rule<Int>]) -> Setting<Int> {
  Setting(service().with_optional(optional), rules, equal)
}

// A dash is a dimension that's left out.
fn place(region: Str, tier: Str, tenant: Str) -> Context {
  context(region, tier, tenant).filter(choice => choice.1 != "-")
}

test "a context may leave out an optional tenant, and marking it twice counts once" {
  limit = limit_with(each<List<Text>>(["tenant"], ["tenant", "tenant"]), usual_rules())
  expect limit.lookup(place("us", "pro", "-")) == :found(600, ["pro"])
  expect limit.lookup(place("us", "free", "-")) == :found(60, ["default"])
  expect limit.lookup(place("us", "free", "acme")) == :found(5000, ["acme"])
}

test "a precedence chooses among the rest, and the rules that were set aside aren't losers" {
  plain = limit_with(["tenant"], usual_rules())
  expect plain.lookup(place("eu", "pro", "-"))
    == :ambiguous([Candidate { rule: "europe", value: 30 }, Candidate { rule: "pro", value: 600 }])

  ranked = plain.with_precedence(["tenant", "tier"])
  expect ranked.lookup(place("eu", "pro", "-")) == :found(600, ["pro"])
  expect ranked.explain(place("eu", "pro", "-")).losers == [
    Loser { rule: "default", value: 60, winner: "pro", reason: :more_specific },
    Loser { rule: "europe", value: 30, winner: "pro", reason: :dimension("tier") },
  ]
}

test "a context may leave out any number of optional dimensions" {
  limit = limit_with(["region", "tier", "tenant"], usual_rules())
  expect limit.lookup(place("eu", "-", "-")) == :found(30, ["europe"])
  expect limit.lookup(place("us", "-", "acme")) == :found(5000, ["acme"])
  expect limit.lookup([]) == :found(60, ["default"])
}

test "nothing matches if every rule is set aside" {
  limit = limit_with(
    ["tenant"],
    [
      rule("acme", 5000, [("tenant", ["acme"])]),
      rule("eu-bolt", 7, [("region", ["eu"]), ("tenant", ["bolt"])]),
    ],
  )

  expect limit.lookup(place("eu", "pro", "-")) == :no_match
  explanation = limit.explain(place("eu", "pro", "-"))
  expect explanation.answer == :no_match and explanation.losers.is_empty()
}

test "only a dimension that's marked can be left out" {
  limit = limit_with(["region"], usual_rules())
  expect limit.lookup(place("-", "-", "acme")) fails :missing_dimension("tier")
  expect limit.explain(place("-", "-", "acme")) fails :missing_dimension("tier")
  plain = limit_with([], usual_rules())
  expect plain.lookup(place("us", "pro", "-")) fails :missing_dimension("tenant")
}

test "an empty text is a value like any other" {
  regional = limit_with(["region"], usual_rules())
  expect regional.lookup(place("", "pro", "acme")) fails :unknown_value("region", "")

  dimensions = Dimensions([("tenant", ["", "acme"])]).with_optional(["tenant"])
  limit = Setting(dimensions, [rule("blank", 1, [("tenant", [""])])], equal)
  expect limit.lookup([("tenant", "")]) == :found(1, ["blank"])
  expect limit.lookup([]) == :no_match
}

test "an optional dimension still can't be given twice" {
  limit = limit_with(["tenant"], usual_rules())
  twice = place("us", "pro", "acme") + [("tenant", "acme")]
  expect limit.lookup(twice) fails :repeated_dimension("tenant")
}

test "marking is refused for the first name that isn't declared" {
  expect service().with_optional(["tenant", "teir", "regoin"]) fails :unknown_dimension("teir")
}

test "marking adds to the earlier marks, and leaves the original dimensions as they were" {
  first = service().with_optional(["tenant"])
  both = first.with_optional(["tier"])
  expect Setting(both, usual_rules(), equal).lookup([("region", "eu")]) == :found(30, ["europe"])
  limit = Setting(first, usual_rules(), equal)
  expect limit.lookup([("region", "eu")]) fails :missing_dimension("tier")
}

// Each tenant has a rule that beats both of the others.
fn rules_for_every_tenant() -> List<Rule<Int>> {
  [rule("a", 1, []), rule("b", 2, [])]
    + ["acme", "bolt", "core"].map(tenant => rule(tenant, 3, [("tenant", [tenant])]))
}

test "an audit finds a conflict that only shows when a dimension is left out" {
  expect limit_with([], rules_for_every_tenant()).audit().is_empty()
  limit = limit_with(["tenant"], rules_for_every_tenant())
  expect limit.audit() is [conflict]
    and "{conflict}" == `"a" gives 1 but "b" gives 2 when region=us, tier=free`
    and limit.lookup(conflict.context) == :ambiguous([conflict.first, conflict.second])
}

test "a rule that only wins when a dimension is left out isn't reported as never winning" {
  expect limit_with([], rules_for_every_tenant()).never_winning() == ["a", "b"]
  expect limit_with(["tenant"], rules_for_every_tenant()).never_winning().is_empty()
}

fn signed_in() -> Rule<Int> {
  rule("signed in", 100, [("tenant", ["acme", "bolt", "core"])])
}

test "a rule that lists every tenant is set aside too, so it's more specific than a default" {
  limit = limit_with(["tenant"], [rule("default", 60, []), signed_in()])
  expect limit.lookup(place("us", "pro", "-")) == :found(60, ["default"])
  expect limit.lookup(place("us", "pro", "bolt")) == :found(100, ["signed in"])
  expect limit.audit().is_empty()
}

test "a tier's rule isn't more specific than that one, which gains nothing by a precedence" {
  plain = limit_with(["tenant"], [rule("pro", 600, [("tier", ["pro"])]), signed_in()])
  expect reported_pairs(plain) == [("pro", "signed in")]
  expect plain.with_precedence(["tenant", "tier"]).explain(place("us", "pro", "bolt")).losers
    == [Loser { rule: "signed in", value: 100, winner: "pro", reason: :dimension("tier") }]
}

fn one_tenant() -> Dimensions { Dimensions([("tenant", ["acme"])]) }

fn default_and_acme() -> List<Rule<Int>> {
  [rule("default", 1, []), rule("acme", 2, [("tenant", ["acme"])])]
}

test "a rule for the only tenant ties with a default, until the tenant is optional" {
  required = Setting(one_tenant(), default_and_acme(), equal)
  expect required.lookup([("tenant", "acme")])
    == :ambiguous([Candidate { rule: "acme", value: 2 }, Candidate { rule: "default", value: 1 }])
  expect reported_pairs(required) == [("acme", "default")]

  marked = Setting(one_tenant().with_optional(["tenant"]), default_and_acme(), equal)
  expect marked.lookup([("tenant", "acme")]) == :found(2, ["acme"])
  expect marked.lookup([]) == :found(1, ["default"])
  expect marked.audit().is_empty() and marked.never_winning().is_empty()
}

test "a conflict's context is empty if it leaves every dimension out" {
  rules = default_and_acme() + [rule("fallback", 3, [])]
  limit = Setting(one_tenant().with_optional(["tenant"]), rules, equal)
  expect limit.audit() is [conflict]
    and conflict.context.is_empty()
    and "{conflict}" == `"default" gives 1 but "fallback" gives 3`
    and limit.lookup(conflict.context) == :ambiguous([conflict.first, conflict.second])
}

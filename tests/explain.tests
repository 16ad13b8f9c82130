import specificity { Loser, Reason }
import /workloads/workload { rule }
import ./service { context, eu_pro, limit_of, paid_and_small, pro_and_anyone, usual_rules }

fn loses(name: Str, value: Int, winner: Str, reason: Reason) -> Loser<Int> {
  Loser { rule: name, value, winner, reason }
}

test "each loser is given in order of name, with its value, its winner and the reason" {
  limit = limit_of(usual_rules() + [eu_pro()]).with_precedence(["tenant", "tier"])
  explanation = limit.explain(context("eu", "pro", "acme"))
  expect explanation.answer == :found(5000, ["acme"])
  expect explanation.losers == [
    loses("default", 60, "acme", :more_specific),
    loses("eu-pro", 300, "acme", :dimension("tenant")),
    loses("europe", 30, "acme", :dimension("tenant")),
    loses("pro", 600, "acme", :dimension("tenant")),
  ]
}

test "in an ambiguous context, a rule loses to the first winner by name" {
  limit = limit_of(usual_rules()).with_precedence(["tenant"])
  explanation = limit.explain(context("eu", "pro", "bolt"))
  expect explanation.answer == limit.lookup(context("eu", "pro", "bolt"))
  expect explanation.losers == [loses("default", 60, "europe", :more_specific)]
}

test "a winner that doesn't beat the rule is passed over, and so is a loser that does" {
  limit = limit_of([
    rule("a", 1, [("tier", ["pro"])]),
    rule("b", 2, [("region", ["eu", "uk"])]),
    rule("c", 3, [("region", ["eu"])]),
    rule("d", 4, [("region", ["eu"]), ("tenant", ["acme"])]),
  ])

  expect limit.explain(context("eu", "pro", "acme")).losers
    == [loses("b", 2, "d", :more_specific), loses("c", 3, "d", :more_specific)]
}

test "the reason is the dimension that decided, which needn't be the weightiest" {
  place = context("eu", "pro", "acme")
  expect limit_of(paid_and_small()).with_precedence(["region", "tier"]).explain(place).losers
    == [loses("paid", 1, "small", :dimension("region"))]
  expect limit_of(pro_and_anyone()).with_precedence(["tenant", "tier"]).explain(place).losers
    == [loses("anyone", 600, "pro", :dimension("tier"))]
}

test "a rule that doesn't match isn't a loser" {
  explanation = limit_of(paid_and_small()).explain(context("us", "free", "acme"))
  expect explanation.answer == :no_match and explanation.losers.is_empty()
}

test "a wrong context is refused as a lookup refuses it" {
  limit = limit_of(usual_rules())
  expect limit.lookup(context("EU", "pro", "acme")) fails :unknown_value("region", "EU")
  expect limit.explain(context("EU", "pro", "acme")) fails :unknown_value("region", "EU")
}

test "a loser prints as a line" {
  expect "{loses("default", 60, "acme", :more_specific)}"
    == `"default" would give 60 but loses to "acme", which is more specific`
  expect "{loses("pro", 600, "acme", :dimension("tenant"))}"
    == `"pro" would give 600 but loses to "acme", which is narrower in tenant, and tenant takes precedence`
}

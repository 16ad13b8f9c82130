import specificity { Candidate, Loser, Rule, Setting, equal }
import /workloads/workload { rule }
import ./service {
  context, eu_pro, is_close, limit_of, paid_and_small, pro_and_anyone, reported_pairs, two_of_each,
  usual_rules,
}

test "a tenant's rule beats its tier's, which beats its region's" {
  limit = limit_of(usual_rules()).with_precedence(["tenant", "tier", "region"])
  expect limit.lookup(context("eu", "pro", "acme")) == :found(5000, ["acme"])
  expect limit.lookup(context("eu", "pro", "bolt")) == :found(600, ["pro"])
  expect limit.lookup(context("eu", "free", "bolt")) == :found(30, ["europe"])
  expect limit.audit().is_empty()
}

test "an empty precedence is the same as none, even in place of another" {
  plain = limit_of(usual_rules())
  expect reported_pairs(plain.with_precedence([]))
    == [("acme", "europe"), ("acme", "pro"), ("europe", "pro")]
  expect plain.with_precedence([]).audit() == plain.audit()
  expect plain.with_precedence(["tenant"]).with_precedence([]).audit() == plain.audit()
}

test "rules that differ in no listed dimension still conflict, where no third rule beats them" {
  limit = limit_of(usual_rules()).with_precedence(["tenant"])
  expect reported_pairs(limit) == [("europe", "pro")]
  expect not limit.audit()[0].context.has(("tenant", "acme"))
  expect limit.lookup(context("eu", "pro", "bolt"))
    == :ambiguous([Candidate { rule: "europe", value: 30 }, Candidate { rule: "pro", value: 600 }])
}

test "a more specific rule still wins, until one that takes precedence matches" {
  limit = limit_of(usual_rules() + [eu_pro()]).with_precedence(["tenant", "tier"])
  expect limit.lookup(context("eu", "pro", "bolt")) == :found(300, ["eu-pro"])
  expect limit.lookup(context("eu", "pro", "acme")) == :found(5000, ["acme"])
}

test "only the first dimension in which two rules differ is consulted" {
  by_tier = limit_of(paid_and_small()).with_precedence(["tier", "region"])
  expect by_tier.lookup(context("eu", "pro", "acme"))
    == :ambiguous([Candidate { rule: "paid", value: 1 }, Candidate { rule: "small", value: 2 }])
  expect reported_pairs(by_tier) == [("paid", "small")]

  by_region = limit_of(paid_and_small()).with_precedence(["region", "tier"])
  expect by_region.lookup(context("eu", "pro", "acme")) == :found(2, ["small"])
  expect by_region.audit().is_empty()
}

test "listing every value gains nothing, and a beaten rule isn't named even if it agrees" {
  plain = limit_of(pro_and_anyone())
  place = context("eu", "pro", "acme")
  expect plain.lookup(place) == :found(600, ["anyone", "pro"])
  expect plain.with_precedence(["tenant", "tier"]).lookup(place) == :found(600, ["pro"])
}

test "a precedence is refused for its first wrong entry" {
  plain = limit_of(usual_rules())
  expect plain.with_precedence(["tenant", "teir", "tenant"]) fails :unknown_dimension("teir")
  expect plain.with_precedence(["tenant", "tenant", "teir"]) fails :repeated_dimension("tenant")
}

fn europe_and_pro() -> List<Rule<Int>> {
  [rule("europe", 10, [("region", ["eu"])]), rule("pro", 11, [("tier", ["pro"])])]
}

test "a precedence can change which of two equal values comes back" {
  plain = Setting(two_of_each(), europe_and_pro(), is_close(_, _, 1))
  ranked = plain.with_precedence(["tier"])
  expect plain.lookup(context("eu", "pro", "acme")) == :found(10, ["europe", "pro"])
  expect ranked.lookup(context("eu", "pro", "acme")) == :found(11, ["pro"])
  expect plain.audit().is_empty() and ranked.audit().is_empty()
}

test "a dimension that no rule mentions decides nothing, but still can't be named twice" {
  plain = Setting(two_of_each(), europe_and_pro(), equal)
  place = context("eu", "pro", "acme")
  expect plain.with_precedence(["tenant"]).lookup(place)
    == :ambiguous([Candidate { rule: "europe", value: 10 }, Candidate { rule: "pro", value: 11 }])

  ranked = plain.with_precedence(["tenant", "region"])
  expect ranked.lookup(place) == :found(10, ["europe"])
  expect ranked.explain(place).losers
    == [Loser { rule: "pro", value: 11, winner: "europe", reason: :dimension("region") }]
  expect plain.with_precedence(["tenant", "region", "tenant"]) fails :repeated_dimension("tenant")
}

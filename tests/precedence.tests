import specificity { Candidate }
import ./service {
  context, eu_pro, limit_of, paid_and_small, pro_and_anyone, reported_pairs, usual_rules,
}

test "a tenant's rule beats its tier's, which beats its region's" {
  limit = limit_of(usual_rules()).with_precedence(["tenant", "tier", "region"])
  expect limit.lookup(context("eu", "pro", "acme")) == :found(5000, ["acme"])
  expect limit.lookup(context("eu", "pro", "bolt")) == :found(600, ["pro"])
  expect limit.lookup(context("eu", "free", "bolt")) == :found(30, ["europe"])
  expect limit.audit().is_empty()
}

test "an empty precedence is the same as none, even in place of another" {
  plain = limit_of(usual_rules())
  expect reported_pairs(plain.with_precedence([]))
    == [("acme", "europe"), ("acme", "pro"), ("europe", "pro")]
  expect plain.with_precedence([]).audit() == plain.audit()
  expect plain.with_precedence(["tenant"]).with_precedence([]).audit() == plain.audit()
}

test "rules that differ in no listed dimension still conflict, where no third rule beats them" {
  limit = limit_of(usual_rules()).with_precedence(["tenant"])
  expect reported_pairs(limit) == [("europe", "pro")]
  expect not limit.audit()[0].context.has(("tenant", "acme"))
  expect limit.lookup(context("eu", "pro", "bolt"))
    == :ambiguous([Candidate { rule: "europe", value: 30 }, Candidate { rule: "pro", value: 600 }])
}

test "a more specific rule still wins, until one that takes precedence matches" {
  limit = limit_of(usual_rules() + [eu_pro()]).with_precedence(["tenant", "tier"])
  expect limit.lookup(context("eu", "pro", "bolt")) == :found(300, ["eu-pro"])
  expect limit.lookup(context("eu", "pro", "acme")) == :found(5000, ["acme"])
}

test "only the first dimension in which two rules differ is consulted" {
  by_tier = limit_of(paid_and_small()).with_precedence(["tier", "region"])
  expect by_tier.lookup(context("eu", "pro", "acme"))
    == :ambiguous([Candidate { rule: "paid", value: 1 }, Candidate { rule: "small", value: 2 }])
  expect reported_pairs(by_tier) == [("paid", "small")]

  by_region = limit_of(paid_and_small()).with_precedence(["region", "tier"])
  expect by_region.lookup(context("eu", "pro", "acme")) == :found(2, ["small"])
  expect by_region.audit().is_empty()
}

test "listing every value gains nothing, and a beaten rule isn't named even if it agrees" {
  plain = limit_of(pro_and_anyone())
  place = context("eu", "pro", "acme")
  expect plain.lookup(place) == :found(600, ["anyone", "pro"])
  expect plain.with_precedence(["tenant", "tier"]).lookup(place) == :found(600, ["pro"])
}

test "a precedence is refused for its first wrong entry" {
  plain = limit_of(usual_rules())
  expect plain.with_precedence(["tenant", "teir", "tenant"]) fails :unknown_dimension("teir")
  expect plain.with_precedence(["tenant", "tenant", "teir"]) fails :repeated_dimension("tenant")
}

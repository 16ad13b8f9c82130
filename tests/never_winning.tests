import specificity { Setting, equal }
import /workloads/workload { rule }
import ./service { context, limit_of, two_of_each, usual_rules }

test "a rule that's beaten only in some contexts isn't reported" {
  limit = limit_of(usual_rules()).with_precedence(["tenant", "tier", "region"])
  expect limit.never_winning().is_empty()
}

test "a precedence can silence a rule while the audit is clean" {
  more = [rule("rest", 20, [("tier", ["free", "ent"])]), rule("trial", 1, [("region", [])])]
  plain = limit_of(usual_rules() + more)
  expect plain.never_winning() == ["default", "trial"]

  ranked = plain.with_precedence(["tenant", "tier"])
  expect ranked.audit().is_empty()
  expect ranked.never_winning() == ["default", "europe", "trial"]
}

test "a rule that only wins in ambiguous contexts isn't reported" {
  expect limit_of([rule("a", 1, []), rule("b", 2, [])]).never_winning().is_empty()
}

test "a rule that matches nothing is reported even if it's alone, and silences no other" {
  nothing = rule("nothing", 1, [("tenant", [])])
  expect limit_of([]).never_winning().is_empty()
  expect limit_of([nothing]).never_winning() == ["nothing"]
  expect limit_of([nothing, rule("all", 2, [])]).with_precedence(["tenant"]).never_winning()
    == ["nothing"]
}

test "winners and rules that never win are both listed in byte order" {
  everywhere = ["é", "a", "B", "9", "10"].map(name => rule(name, 1, []))
  in_order: List<Text> = ["10", "9", "B", "a", "é"]
  expect Setting(two_of_each(), everywhere, equal).lookup(context("eu", "pro", "acme"))
    == :found(1, in_order)

  regional = ["us", "eu"].map(region => rule(region, 2, [("region", [region])]))
  expect Setting(two_of_each(), everywhere + regional, equal).never_winning() == in_order
}

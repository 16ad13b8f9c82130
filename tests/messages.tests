// An error's message quotes text that may come from a request, which mustn't forge a line.

import specificity { Dimensions, Setting, equal }

fn tiers() -> Setting<Int> {
  Setting<Int>(Dimensions([("tier", ["free", "pro"])]), [], equal)
}

test "a value with a quote and a line feed stays inside its quotes" {
  forged = "x\"\n600, by pro"
  expect tiers().lookup([("tier", forged)]) fails error
    and error == :unknown_value("tier", forged)
    and "{error}" == `the dimension "tier" has no value "x\"\n600, by pro"`
}

test "ordinary text is printed as it is" {
  tier = each("é", "", "日本", "it's 50% off", "👩‍💻")
  expect tiers().lookup([("tier", tier)]) fails error
    and "{error}" == "the dimension \"tier\" has no value \"{tier}\""
}

test "a terminal escape doesn't get through" {
  expect tiers().lookup([("\u{1b}[2J", "pro")]) fails error
    and "{error}" == `there's no dimension "\u{1b}[2J"`
}

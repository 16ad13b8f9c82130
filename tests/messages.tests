// The wording of every error. A message quotes text that may come from a request, which mustn't
// forge a line.

import specificity {
  DimensionError, Dimensions, NameError, OptionalError, PrecedenceError, RuleError, Setting, equal,
}
import ./service { context, two_of_each }

test "errors name what's wrong" {
  expect "{DimensionError.repeated_dimension("tier")}" == `the dimension "tier" is declared twice`
  expect "{DimensionError.no_values("tier")}" == `the dimension "tier" has no values`
  expect "{NameError.unknown_dimension("teir")}" == `there's no dimension "teir"`
  expect "{NameError.unknown_value("tier", "eu")}" == `the dimension "tier" has no value "eu"`
  expect "{NameError.repeated_dimension("tier")}" == `the dimension "tier" is given twice`
  expect "{NameError.missing_dimension("tier")}" == `the dimension "tier" needs a value`
  expect "{PrecedenceError.unknown_dimension("teir")}"
    == `the precedence names "teir", which isn't a dimension`
  expect "{OptionalError.unknown_dimension("teir")}"
    == `"teir" is marked as optional, but isn't a dimension`
  expect "{PrecedenceError.repeated_dimension("tier")}" == `the precedence names "tier" twice`
}

test "errors name the rule" {
  expect "{RuleError.repeated_name("a")}" == `two rules are named "a"`
  expect "{RuleError.bad_condition("a", :unknown_dimension("os"))}"
    == `in the rule "a", there's no dimension "os"`
}

fn tiers() -> Setting<Int> {
  Setting<Int>(Dimensions([("tier", ["free", "pro"])]), [], equal)
}

test "a value with a quote and a line feed stays inside its quotes" {
  forged = "x\"\n600, by pro"
  expect tiers().lookup([("tier", forged)]) fails error
    and error == :unknown_value("tier", forged)
    and "{error}" == `the dimension "tier" has no value "x\"\n600, by pro"`
}

test "ordinary text is printed as it is" {
  tier = each("é", "", "日本", "it's 50% off", "👩‍💻")
  expect tiers().lookup([("tier", tier)]) fails error
    and "{error}" == "the dimension \"tier\" has no value \"{tier}\""
}

test "a terminal escape doesn't get through" {
  expect tiers().lookup([("\u{1b}[2J", "pro")]) fails error
    and "{error}" == `there's no dimension "\u{1b}[2J"`
}

test "a tab, a carriage return, a change of direction and a backslash are each escaped" {
  limit = Setting<Int>(two_of_each(), [], equal)
  expect limit.lookup(context("eu", "a\t\r\u{202e}\\b", "acme")) fails error
    and "{error}" == `the dimension "tier" has no value "a\u{9}\u{d}\u{202e}\\b"`
}

// Returns the message of each case of each error, with the texts that it has to quote.
fn messages(a: Str, b: Str, c: Str) -> List<(Text, List<Text>)> {
  [
    ("{DimensionError.repeated_dimension(a)}", [a]),
    ("{DimensionError.no_values(a)}", [a]),
    ("{NameError.unknown_dimension(a)}", [a]),
    ("{NameError.unknown_value(a, b)}", [a, b]),
    ("{NameError.repeated_dimension(a)}", [a]),
    ("{NameError.missing_dimension(a)}", [a]),
    ("{PrecedenceError.unknown_dimension(a)}", [a]),
    ("{PrecedenceError.repeated_dimension(a)}", [a]),
    ("{OptionalError.unknown_dimension(a)}", [a]),
    ("{RuleError.repeated_name(a)}", [a]),
    ("{RuleError.bad_condition(a, :unknown_value(b, c))}", [a, b, c]),
  ]
}

// Reads back what's between each pair of quotes, or returns none if an escape or a pair is broken.
fn quoted_in(message: Str) -> List<Text>? {
  var texts = List<Text>(), rest = message.char_list().reversed()
  while rest.pop() is some(outside) {
    if outside != '"' { continue }
    var text = ""
    loop {
      inside = try rest.pop()
      if inside == '"' { break }
      text.push_char(if inside == '\\' { try pop_escape(edit rest) } else { inside })
    }

    texts.push(text)
  }

  texts
}

fn pop_escape(edit rest: List<Char>) -> Char? {
  kind = try rest.pop()
  if kind is '"' | '\\' { return kind }
  if kind == 'n' { return '\n' }
  if kind != 'u' or rest.pop() != '{' { return none }
  var code = u32(0)
  loop {
    digit = try rest.pop()
    if digit == '}' { return Char.of(code) }
    code = 16 * code + u32(try digit.to_digit(16))
  }
}

// These are Unicode's control characters, and its separators of lines and paragraphs.
fn is_control(c: Char) -> Bool { Int(c) is 0..=0x1f | 0x7f..=0x9f | 0x2028 | 0x2029 }

fn check_messages(a: Str, b: Str, c: Str) {
  for (message, texts) in messages(a, b, c) {
    expect not message.chars.any(is_control)
    expect quoted_in(message) == texts
  }
}

test "every message is one line, from which its texts can be read back" (
  a: Text,
  b: Text,
  c: Text,
) {
  check_messages(a, b, c)
}

test "that holds for each control character, and for text that looks like an escape" {
  for code in 0..0x2030 {
    c = Char.of(u32(code)) else continue
    if code < 0x100 or is_control(c) { check_messages("{c}", "\\{c}\"", "{c}" + `\u{a}\`) }
  }
}

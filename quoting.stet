// How an error's message writes a name or a value, which may have come from a request.

// Returns the text in quotes, with an escape for each character that could end the quotes or the
// line, or steer a terminal.
pub fn quoted(text: Str) -> Text {
  var escaped = ""
  for c in text.chars {
    match c {
      '"' | '\\' => escaped.add("\\{c}")
      '\n' => escaped.add(`\n`)
      _ if c.is_unsafe_to_print() => escaped.add("\\u\{{Int(c).hex(1)}\}")
      else => escaped.push_char(c)
    }
  }

  "\"{escaped}\""
}

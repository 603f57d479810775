// Helpers for laying out English text.
import unicode/wrapping

const line_width = 78

// Wraps the text into lines, each of which ends with a newline.
pub fn paragraph(text: Str, indent: Str = "") -> Text {
  rows = wrapping.at_spaces(text, F64(line_width - indent.size), word => F64(word.char_count()))
  rows.map(row => "{indent}{row}\n").join("")
}

// Joins items as in "a, b and c".
pub fn listing(items: [Text], conjunction: Str = "and") -> Text {
  if items.size < 2 { return items.join("") }
  "{items[..items.size - 1].join(", ")} {conjunction} {items[items.size - 1]}"
}

expect listing([]) == "" and listing(["a"]) == "a"
expect listing(["a", "b", "c"], "or") == "a, b or c"
expect paragraph("word ".repeat(16), "  ") == "  {"word ".repeat(14)}word\n  word\n"

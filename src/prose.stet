// Small tools for writing sentences.
import unicode
import unicode/wrapping

const page_width = 78

// Joins items as in "a, b and c".
pub fn listed(items: [Text]) -> Text {
  last = items.last() else return ""
  if items.size == 1 { last } else { "{items[..items.size - 1].join(", ")} and {last}" }
}

pub fn quoted(text: Str) -> Text { "\"{text}\"" }

// Wraps a paragraph to the page, with each row indented.
pub fn wrapped(text: Str, indent: Size = 0) -> Text {
  rows =
    wrapping.at_spaces(text, F64(page_width - indent), word => F64(unicode.display_width(word)))
  rows.map(row => " ".repeat(indent) + row).join("\n")
}

// Sets a limerick out with its short lines indented.
pub fn verse(lines: [Text]) -> Text {
  var rows = List<Text>()
  for number, line in lines {
    rows.push(if number is 2 | 3 { "      {line}" } else { "    {line}" })
  }

  rows.join("\n")
}

expect listed([]) == "" and listed(["a"]) == "a" and listed(["a", "b", "c"]) == "a, b and c"
expect wrapped("ab ".repeat(26), 2) == "  {"ab ".repeat(24)}ab\n  ab"

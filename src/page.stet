// Lays out text for a terminal. Every block of text ends with a line feed.
import unicode/wrapping

pub const width = 78

// Wraps a paragraph. Its first line begins with `lead`, and the others with `indent`.
pub fn hanging(lead: Str, indent: Str, text: Str) -> Text {
  room = width - max(lead.size, indent.size)
  var block = ""
  for at, row in wrapping.at_spaces(text, F64(room), word => F64(word.size)) {
    block.add("{if at == 0 { lead } else { indent }}{row}".trim_end())
    block.add("\n")
  }

  block
}

pub fn indented(indent: Str, text: Str) -> Text { hanging(indent, indent, text) }

pub fn paragraph(text: Str) -> Text { indented("", text) }

pub fn heading(title: Str) -> Text { "== {title} ".pad_end(width, '=') + "\n" }

// Puts a blank line between blocks.
pub fn spaced(blocks: [Text]) -> Text { blocks.join("\n") }

pub fn capitalized(text: Str) -> Text {
  first = text.first_bytes(1)
  first.upper_ascii() + text[first.size..]
}

test "a paragraph wraps under its lead" {
  block = hanging("1. ", "   ", "ladder ".repeat(11))
  expect block == "1. " + "ladder ".repeat(9) + "ladder\n   ladder\n"
}

expect heading("WEEK 1").size == width + 1
expect capitalized("let it go") == "Let it go"

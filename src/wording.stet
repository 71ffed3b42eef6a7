// The words on a box. The font is monospaced, so they're measured in columns.
import unicode
import ./frames { Card, Line, Lines, Remains }

pub const max_columns = 40
const end_bytes = 1000

// All the words on an object's box, whether it's live or gray.
pub data Face { id: Str, type_name: Str, status: Text, lines: read Lines }

pub fn Face.of_card(id: Str, card: Card) -> Face {
  Face { id, type_name: card.type_name, status: status(card), lines: card.lines }
}

pub fn Face.of_remains(id: Str, remains: Remains) -> Face {
  Face { id, type_name: remains.type_name, status: "freed", lines: remains.lines }
}

// Text that fits on one line of a box. A long one loses its middle, since ids differ at their ends.
pub fn brief(text: Str, columns: Int = max_columns) -> Text {
  if text.size <= columns and text.bytes.all(byte => byte is ' '..='~') { return text }

  // Only the ends of a huge string are worth reading.
  ends = if text.size > 2 * end_bytes {
    "{text.first_bytes(end_bytes)}…{text.last_bytes(end_bytes)}"
  } else {
    text
  }

  pieces = unicode.graphemes(ends).map(piece => visible(piece))
  if pieces.sum(piece => width(piece)) <= columns { return pieces.join("") }

  half = (columns - 1) / 2
  "{leading(pieces, half).join("")}…{leading(pieces.reversed(), half).reversed().join("")}"
}

fn visible(piece: Str) -> Text {
  if piece.char_list().any(c => c.is_unsafe_to_print()) { "\u{FFFD}" } else { piece }
}

fn leading(pieces: [Text], columns: Int) -> [Text] {
  var used = 0
  for count, piece in pieces {
    used += width(piece)
    if used > columns { return pieces[..count] }
  }

  pieces
}

pub fn width(text: Str) -> Int { unicode.display_width(text) }

// `key` is what the line goes by in its frame.
pub fn name(key: Str, line: Line) -> Text {
  if line.folded is some(:tally(tally)) { tally.name } else { key }
}

pub fn value(line: Line) -> Text {
  match line.value {
    none => "removed"
    some(:null) => "null"
    some(:literal(text)) => text
    some(:pointer(id)) => if line.is_dangling { "dangling → {id}" } else { "→ {id}" }
    some(:parts) => panic("only the parts of an array or a record have lines")
  }
}

pub fn status(card: Card) -> Text {
  var parts = List<Text>()
  if card.is_new { parts.push("new") }
  if card.former_type is some(former) { parts.push("was {former}") }
  if not card.is_reachable { parts.push("unreachable") }

  parts.join(", ")
}

test "long text keeps both of its ends" {
  expect brief("0123456789", 10) == "0123456789"
  expect brief("0123456789", 9) == "0123…6789"
  expect brief("日本語のテキスト", 9) == "日本…スト"
  expect brief("<" + "x".repeat(5000) + ">", 5) == "<x…x>"
  expect brief("a\nb") == "a\u{FFFD}b"
}

// Draws a row as a line of text.
import ./layout { Row }

// These are all the characters at which Unicode says that a line has to end.
const line_breaks: List<Text> = ["\n", "\u{b}", "\u{c}", "\r", "\u{85}", "\u{2028}", "\u{2029}"]

// Returns a row as a line of text, with no line break in it or after it.
pub fn line(row: Row, label: Str, is_current: Bool) -> Text {
  proved require row.lane >= 0

  // Only the caller's own label can put a control character in the drawing.
  claim label.has_controls() or not result.has_controls()

  proof lanes_have_no_controls(max(row.lane - 1, 0))
  proof lanes_have_no_controls(row.lane)
  proof printable_has_no_controls("{row.id}")
  var text = if row.starts_side_branch {
    "│ ".repeat(row.lane - 1) + "├─"
  } else {
    "│ ".repeat(row.lane)
  }

  prove not text.has_controls()
  text.add("{if is_current { "●" } else { "○" }} {row.id}")
  prove not text.has_controls()
  if not label.is_empty() { text.add(" {clean_label(label)}") }
  for name in row.bookmarks {
    invariant label.has_controls() or not text.has_controls()

    text.add(" [{clean_name(name)}]")
  }

  text
}

// A label only loses its line breaks, so that the caller can color it.
fn clean_label(label: Str) -> Text {
  claim label.has_controls() or not result.has_controls()

  var text: Text = label
  for line_break in line_breaks {
    proof replacing_adds_no_controls(text, line_break)
    if text.contains(line_break) { text = text.replace(line_break, " ") }
  }

  text
}

// A name may come from someone else's save, so each control character becomes a space. So do the
// only two line breaks that aren't controls, U+2028 and U+2029.
fn clean_name(name: Str) -> Text {
  claim not result.has_controls()

  var text = ""
  for char in name.chars {
    is_blanked = char is '\u{0}'..='\u{1f}' | '\u{7f}'..='\u{9f}' | '\u{2028}' | '\u{2029}'
    text.push_char(if is_blanked { ' ' } else { char })
  }

  text
}

// The claims above are proved with these definitions and lemmas, which are never compiled.

spec fn is_control(code: Int) -> Bool { code <= 0x1f or 0x7f <= code <= 0x9f }

spec fn has_no_controls(text: [u8]) -> Bool {
  every code in utf8_chars(text) { not is_control(code) }
}

proof fn lanes_have_no_controls(count: Int) {
  require count >= 0
  claim has_no_controls("│ ".repeat(count))
  decreases count

  if count > 0 {
    lanes_have_no_controls(count - 1)
    repeats_join_("│ ", 1, count - 1)
  }
}

proof fn printable_has_no_controls(text: [u8]) {
  require every byte in text { ' ' <= byte <= '~' }
  claim has_no_controls(text)
  decreases text.size

  if text.size > 0 { printable_has_no_controls(text[1..]) }
}

// A part either has no controls, like the space that replaces it, or can't be in such a text.
proof fn replacing_adds_no_controls(text: Str, part: Str) {
  claim if has_no_controls(text) { has_no_controls(text.replace(part, " ")) }

  if has_no_controls(part) {
    utf8_chars_replaced(text, part, " ", code => is_control(code))
  } else if text.find_bytes(part) is some(at) {
    utf8_chars_cut(text, at)
    prove text.bytes[at..] == part.bytes + text.bytes[at + part.size..]
    utf8_chars_join(part, text.bytes[at + part.size..])
  } else {
    prove text.replace(part, " ") == text
  }
}

// Splits a file's text into numbered lines.

import ./problem { BadLog }

pub data Line { number: Int, text: Str }

// Leaves out blank lines and comments.
pub fn content_lines(log: [u8]) -> List<Line> fails BadLog {
  byte_order_mark = "\u{feff}"
  var lines = List<Line>()
  for index, bytes in (log.strip_prefix(byte_order_mark) else log).split('\n').list() {
    text = bytes.trim().utf8() else fail BadLog { line: index + 1, problem: :not_utf8 }

    // An editor shows a new line there, which would vanish into this one's remark or comment.
    if text.chars.any(char => is_line_break(char)) {
      fail BadLog { line: index + 1, problem: :bad_line_ending }
    }

    if text.is_empty() or text.starts_with("#") { continue }
    lines.push(Line { number: index + 1, text })
  }

  lines
}

// CR, a vertical tab, a form feed, NEL, and the line and paragraph separators.
fn is_line_break(char: Char) -> Bool {
  char is '\r' | '\u{b}' | '\u{c}' | '\u{85}' | '\u{2028}' | '\u{2029}'
}

pub fn Line.is_header(self) -> Bool { @text.get(0) is some(first) and first.is_letter() }

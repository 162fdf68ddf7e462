// What graphs and step files have in common: their lines, comments, names and numbers.

must not panic

import ./graph { is_name }

pub table Problem      | message: Str {
  not_utf8             | "the line isn't UTF-8"
  lone_carriage_return | "a line has to end in LF or CR LF, and not in CR alone"
  bad_name             | "a name is made of ASCII letters, digits, _ and ."
}

pub Problem is Shown {
  fn text(self) -> Text { @message }
}

pub data Mistake { line_number: Size, reason: Text }

pub Mistake is Shown {
  fn text(self) -> Text { "line {@line_number}: {@reason}" }
}

pub fn mistake_at<P: Shown>(line_number: Size, problem: P) -> Mistake {
  Mistake { line_number, reason: "{problem}" }
}

pub data Line {
  number: Size,
  text: Str,     // All of the line, but for its ending.
  keyword: Str,  // The first word, which is empty if there are only blanks or a comment.
  value: Str,    // The other words, as far as any #.
}

pub type Reader {
  unread: [u8],
  text_keyword: Str?,  // The one keyword that quoted text can follow, if there is one.
  line_number: Size = 0,
}
  // Each line takes at least a byte, so its number always fits in a Size.
  claim @line_number + @unread.size <= 1 << 56

const blanks = ascii_set(" \t")
const byte_order_mark = "\u{feff}"

pub fn Reader.new(input: [u8], text_keyword: Str? = none) -> Reader {
  Reader { unread: input.strip_prefix(byte_order_mark) else input, text_keyword }
}

pub spec fn Reader.bytes_left(self) -> Int { @unread.size }

// This is inline because a call for each line makes parsing measurably slower.
pub inline fn Reader.next(edit self) -> Line? {
  claim if succeeds and result is not none { @bytes_left() < (old self).bytes_left() }

  if @unread.is_empty() { return none }
  (bytes, unread) = cut_line(@unread)
  @unread = unread
  @line_number += 1
  text = bytes.utf8() else fail mistake_at(@line_number, Problem.not_utf8)
  (keyword, rest) = text.trim().cut('#').0.cut_in(blanks)
  line = Line { number: @line_number, text, keyword, value: (rest else "").trim() }
  if @has_stray_return(line) { fail mistake_at(line.number, Problem.lone_carriage_return) }
  line
}

// Returns the first line without its LF or CR LF, and what follows it. Any other CR is left in.
fn cut_line(text: [u8]) -> ([u8], [u8]) {
  claim result.1.size < text.size or text.is_empty()

  (line, some(rest)) = text.cut('\n') else return (text, [])
  (line.strip_suffix("\r") else line, rest)
}

// An editor may show a carriage return as a line break, so what follows one mustn't be taken for
// more of a comment. Only quoted text may have one.
fn Reader.has_stray_return(self, line: Line) -> Bool {
  if not line.text.has('\r') { return false }
  line.keyword != @text_keyword or count_returns(line.quoted_text()) < count_returns(line.text)
}

fn count_returns(text: [u8]) -> Size { text.count(byte => byte == '\r') }

// The rest of the line after the quote that follows its keyword, if one does.
pub fn Line.after_opening_quote(self) -> [u8]? {
  @text.trim_start().trim_prefix(@keyword).trim_start().bytes.strip_prefix(`"`)
}

// Text whose quote isn't closed runs to the end of its line.
fn Line.quoted_text(self) -> [u8] {
  inside = @after_opening_quote() else return []
  var is_escaped = false
  for at, byte in inside {
    if byte == '"' and not is_escaped { return inside[..at] }
    is_escaped = not is_escaped and byte == '\\'
  }

  inside
}

pub fn parse_name(word: Str) -> Str {
  claim if succeeds { is_name(result) }

  if not is_name(word) { fail Problem.bad_name }
  word
}

// Reads a decimal number, or a hexadecimal one after 0x.
pub fn parse_number(text: Str) -> u64? {
  if text.strip_prefix("0x") is some(digits) {
    digits.bytes.parse_digits_u64(16)
  } else {
    text.to_u64()
  }
}

// Where a carriage return is refused is tested with each parser, on its own kinds of line.

fn quoted_in(line: Str) -> Text {
  var reader = Reader(line, text_keyword: "text")
  (reader.next() else panic("there's a line")).quoted_text().utf8_lossy()
}

test quoted_in {
  `text "a # b"  # a "comment"` => "a # b"
  `text "a\"b\\" "c"`           => `a\"b\\`
  `text "a\" # b`               => `a\" # b`
  "text \"one\rtwo"             => "one\rtwo"
  `text a "b"`                  => ""
  `text # "a"`                  => ""
}

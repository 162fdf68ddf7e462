import ./baker
import ./image_file
import ./loader { Loader }
import ./readback
import ./samples { Edit, damaged, television }

fn bytes_of(fields: Str) -> Text { codec.hex(parse("readonly a\n{fields}").objects[0].bytes) }

test bytes_of {
  "u8 1 0xff"                     => "01ff"
  "u8 1\nu16 2\nu8 3\nu32 4"      => "010002000300000004000000"
  "u64 18446744073709551615"      => "ffffffffffffffff"
  "u8 1\nnull"                    => "01000000000000000000000000000000"
  "hex 0aFF 10 # a comment"       => "0aff10"
  "\tzeros\t2\r\nzeros 0\n\n#"    => "0000"
  `text "é#\"\\\n" # a "comment"` => "c3a923225c0a00"
  "text \"a\rb\"\r\n"             => "610d6200"
  `text ""`                       => "00"
}

test "pointers can lead forward, back, and into an object" {
  parsed = parse("writable a align 32\nu8 1\nptr b+9\nptr a\nreadonly b\nptr a + 0x10\ntext \"x\"")
  [a, b] = parsed.objects else panic("there are two objects")
  expect (a.name, a.is_writable, a.alignment, a.bytes.size) == ("a", true, 32, 24)
  expect (b.name, b.is_writable, b.alignment, b.bytes.size) == ("b", false, 8, 10)
  expect a.pointers == [
    Pointer { offset: 8, target: 1, target_offset: 9 },
    Pointer { offset: 16, target: 0, target_offset: 0 },
  ]
  expect b.pointers == [Pointer { offset: 0, target: 0, target_offset: 16 }]
}

fn mistake_in(input: [u8]) -> (Int, Text)? {
  _ = parse(input) catch mistake { return (mistake.line_number, mistake.reason) }
  none
}

test mistake_in {
  ""                                     => none
  ['\n', 0xff]                           => (2, lines.Problem.not_utf8.message)
  "object a"                             => (1, Problem.unknown_keyword.message)
  "readonly"                             => (1, Problem.bad_heading.message)
  "readonly a align"                     => (1, Problem.bad_heading.message)
  "readonly a+b"                         => (1, lines.Problem.bad_name.message)
  "readonly a align 0"                   => (1, Problem.bad_alignment.message)
  "readonly a align 24"                  => (1, Problem.bad_alignment.message)
  "readonly a\nu8 1\nwritable a"         => (3, Problem.duplicate_name.message)
  "\nreadonly a\nzeros 0"                => (2, Problem.empty_object.message)
  "u8 1"                                 => (1, Problem.field_outside_object.message)
  "readonly a\nu8"                       => (2, Problem.bad_number.message)
  "readonly a\nu8 256"                   => (2, Problem.bad_number.message)
  "readonly a\nu32 -1"                   => (2, Problem.bad_number.message)
  "readonly a\nu64 0x10000000000000000"  => (2, Problem.bad_number.message)
  "readonly a\nhex abc"                  => (2, Problem.bad_hex.message)
  "readonly a\nhex"                      => (2, Problem.bad_hex.message)
  "readonly a\ntext \"open"              => (2, Problem.bad_text.message)
  "readonly a\ntext \"a\" b"             => (2, Problem.bad_text.message)
  "readonly a\ntext \"\\q\""             => (2, Problem.bad_text.message)
  "readonly a\nnull 0"                   => (2, Problem.bad_null.message)
  "readonly a\nptr"                      => (2, lines.Problem.bad_name.message)
  "readonly a\nptr a+"                   => (2, Problem.bad_number.message)
  "readonly a\nptr b"                    => (2, Problem.unknown_target.message)
  "readonly a\nptr a+7"                  => none
  "readonly a\nptr a+8"                  => none
  "readonly a\nptr a+9"                  => (2, Problem.outside_target.message)
  "readonly a\nptr a+10\ntext \"x\""     => none
  "readonly a\nptr a+11\ntext \"x\""     => (2, Problem.outside_target.message)
  "readonly a\nptr a+0xffffffffffffffff" => (2, Problem.outside_target.message)
  "readonly a\nu8 1\nzeros 0x100000000"  => (3, Problem.too_large.message)
  "readonly a\nzeros 0xffffffffffffffff" => (2, Problem.too_large.message)
}

// Any text gives either a mistake on one of its lines, or a graph that comes back from its image.
fn check_text(text: [u8]) {
  parsed = parse(text) catch mistake {
    expect 1 <= mistake.line_number <= text.count(byte => byte == '\n') + 1
    return
  }

  page_size = max(parsed.objects.map(object => object.alignment).max() else 1, 64)
  loaded = image_file.decode(image_file.encode(baker.bake(parsed, page_size)))
  var loader = Loader(loaded, 1 << 16)
  expect readback.read_graph(edit loader) == parsed
}

const keywords = [
  "readonly", "writable", "ptr", "null", "u8", "u16", "u32", "u64", "text", "hex", "zeros", "",
]

// A size that's allowed but huge is left to test/largest.sh, since it takes gigabytes.
const operands = [
  " a",
  " b",
  " align",
  "+",
  " 0",
  " 1",
  " 8",
  " 0x",
  " ff",
  " -1",
  " 256",
  " 65536",
  " 0x100000001",
  " 0xffffffffffffffff",
  " 18446744073709551616",
  ` "`,
  `"`,
  `\`,
  `\n`,
  "#",
  "é",
  "\t",
  "\r",
  "\0",
]

// A later line can put these mistakes right.
const mendable = [Problem.empty_object.message, Problem.unknown_target.message]

test "lines of keywords and odd operands never crash the parser" (drawn: List<(u8, List<u8>)>) {
  // The parser stops at its first mistake, so each line is only kept if it was accepted.
  var text = "readonly a\nu8 1\n"
  for (keyword, choices) in drawn {
    rest = choices.first_items(4).map(choice => operands[Int(choice) % operands.size]).join("")
    longer = "{text}{keywords[Int(keyword) % keywords.size]}{rest}\n"
    check_text(longer)
    if mistake_in(longer) is some((_, reason)) and not mendable.has(reason) { continue }
    text = longer
  }
}

test "a damaged graph never crashes the parser" (edits: List<Edit>) {
  var text = copy television.bytes
  for change in edits {
    check_text(damaged(television, change))
    text = damaged(text, change)
    check_text(text)
  }
}

test "bytes that aren't a graph never crash the parser" (bytes: List<u8>) { check_text(bytes) }

type Plain = byte(u8) | half(u16) | word(u32) | long(u64) | null | zeros(u8) | quoted(Text)

test "fields are laid out as in a C struct" (fields: List<Plain>) {
  var text = "readonly a\nhex 01\n", bytes: List<u8> = [1], alignment = 1
  for field in fields {
    (line, stored, width): (Text, List<u8>, Int) = match field {
      :byte(n) => ("u8 {n}", [n], 1)
      :half(n) => ("u16 0x{n.hex(1)}", copy n.le_bytes()[..], 2)
      :word(n) => ("u32 {n}", copy n.le_bytes()[..], 4)
      :long(n) => ("u64 {n}", copy n.le_bytes()[..], 8)
      :null => ("null", List.filled(8, u8(0)), 8)
      :zeros(n) => ("zeros {n}", List.filled(Int(n), u8(0)), 1)
      :quoted(words) => {
        escaped = words.replace(`\`, `\\`).replace(`"`, `\"`).replace("\n", `\n`)
        ("text \"{escaped}\"", concat([words, [0]]), 1)
      }
    }

    text.add("  {line} # a comment\n")
    while bytes.size % width != 0 { bytes.push(0) }
    bytes.extend(stored)
    alignment = max(alignment, width)
  }

  expect parse(text).objects
    == [Object { name: "a", is_writable: false, alignment, bytes, pointers: [] }]
}

test "a file whose lines end in a carriage return alone isn't read as one long comment" {
  expect parse("# The menus\rreadonly a\r  u8 1\r") fails lines.Mistake { line_number: 1, .. }
  expect parse("readonly a\n  u8 1  # rows\r  u8 2\n") fails lines.Mistake { line_number: 2, .. }
}

table Ending | text: Str {
  lf         | "\n"
  cr_lf      | "\r\n"
  cr         | "\r"
}

test "no line ending changes the graph, and only a lone carriage return is refused" (
  changes: List<(u8, Ending, Bool)>,
) {
  filled = television.lines().filter(line => not line.is_blank()).map(line => Text(line))
  var endings = List.filled(filled.size, (Ending.lf, false)), text = ""
  for (index, ending, has_comment) in changes {
    endings[Int(index) % (filled.size - 1)] = (ending, has_comment)
  }

  for i, (ending, has_comment) in endings {
    text.add("{filled[i]}{if has_comment { " # a comment" } else { "" }}{ending.text}")
  }

  if endings.find_where(((ending, _)) => ending == :cr) is some(first) {
    expect mistake_in(text) == (first + 1, lines.Problem.lone_carriage_return.message)
  } else {
    expect parse(text) == parse(television)
  }
}

test "a byte-order mark at the start of a graph is skipped" {
  expect parse(concat([[0xef, 0xbb, 0xbf], television])) == parse(television)
}

test "a carriage return isn't taken for a blank" {
  line = each("text \r\"Hi\"\n", "\rnull\n", " \r \n", "u8 1\r\r\n", "  u8 1\r")
  expect mistake_in("readonly a\r\n{line}") == (2, lines.Problem.lone_carriage_return.message)
}

// Lines of every kind, right and wrong. The second part is what's inside a text's quotes.
const sample_lines: [(Str, Str?, Str)] = [
  ("", none, ""),
  (" \t", none, ""),
  (` # a "comment" `, none, ""),
  ("writable b align 8", none, ""),
  ("  ptr a + 1 # its end", none, ""),
  ("null", none, ""),
  ("\tu16 1 0x2 ", none, ""),
  ("hex 0a ff", none, ""),
  ("zeros 3", none, ""),
  ("u8 256", none, ""),
  (`title "Hi"`, none, ""),
  ("text", none, ""),
  ("text Hi", none, ""),
  (`text # "Hi"`, none, ""),
  (`text "`, "", `"`),
  (`  text  "`, " a # b ", `"  # a "comment" `),
  (`text "`, `a\"b\\`, `" `),
  (`text "`, `\q`, `" # no such escape`),
  (`text "`, "a", `" "b"`),
]

test "a carriage return is refused anywhere but in quoted text or before a line feed" {
  for (before, quoted, after) in sample_lines {
    line = "{before}{quoted else ""}{after}"
    for at in 0..=line.size {
      for ending in ["", "\n", "\r\n"] {
        found = mistake_in("readonly a\nu8 1\r\n{line[..at]}\r{line[at..]}{ending}")
        if at == line.size and ending == "\n" {
          expect found == mistake_in("readonly a\nu8 1\n{line}")
        } else if quoted is some(inside) and before.size <= at <= before.size + inside.size {
          expect found != (3, lines.Problem.lone_carriage_return.message)
        } else {
          expect found == (3, lines.Problem.lone_carriage_return.message)
        }
      }
    }
  }
}

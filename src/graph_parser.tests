fn bytes_of(fields: Str) -> Text { codec.hex(parse("readonly a\n{fields}").objects[0].bytes) }

test bytes_of {
  "u8 1 0xff"                     => "01ff"
  "u8 1\nu16 2\nu8 3\nu32 4"      => "010002000300000004000000"
  "u64 18446744073709551615"      => "ffffffffffffffff"
  "u8 1\nnull"                    => "01000000000000000000000000000000"
  "hex 0aFF 10 # a comment"       => "0aff10"
  "\tzeros\t2\r\nzeros 0\n\n#"    => "0000"
  `text "é#\"\\\n" # a "comment"` => "c3a923225c0a00"
  `text ""`                       => "00"
}

test "pointers can lead forward, back, and into an object" {
  parsed = parse("writable a align 32\nu8 1\nptr b+9\nptr a\nreadonly b\nptr a + 0x10\ntext \"x\"")
  [a, b] = parsed.objects else panic("there are two objects")
  expect (a.name, a.is_writable, a.alignment, a.bytes.size) == ("a", true, 32, 24)
  expect (b.name, b.is_writable, b.alignment, b.bytes.size) == ("b", false, 8, 10)
  expect a.pointers == [
    Pointer { offset: 8, target: 1, target_offset: 9 },
    Pointer { offset: 16, target: 0, target_offset: 0 },
  ]
  expect b.pointers == [Pointer { offset: 0, target: 0, target_offset: 16 }]
}

fn mistake_in(input: [u8]) -> (Int, Problem)? {
  _ = parse(input) catch mistake { return (mistake.line_number, mistake.problem) }
  none
}

test mistake_in {
  ""                                     => none
  ['\n', 0xff]                           => (2, :not_utf8)
  "object a"                             => (1, :unknown_keyword)
  "readonly"                             => (1, :bad_heading)
  "readonly a align"                     => (1, :bad_heading)
  "readonly a+b"                         => (1, :bad_name)
  "readonly a align 0"                   => (1, :bad_alignment)
  "readonly a align 24"                  => (1, :bad_alignment)
  "readonly a\nu8 1\nwritable a"         => (3, :duplicate_name)
  "\nreadonly a\nzeros 0"                => (2, :empty_object)
  "u8 1"                                 => (1, :field_outside_object)
  "readonly a\nu8"                       => (2, :bad_number)
  "readonly a\nu8 256"                   => (2, :bad_number)
  "readonly a\nu32 -1"                   => (2, :bad_number)
  "readonly a\nu64 0x10000000000000000"  => (2, :bad_number)
  "readonly a\nhex abc"                  => (2, :bad_hex)
  "readonly a\nhex"                      => (2, :bad_hex)
  "readonly a\ntext \"open"              => (2, :bad_text)
  "readonly a\ntext \"a\" b"             => (2, :bad_text)
  "readonly a\ntext \"\\q\""             => (2, :bad_text)
  "readonly a\nnull 0"                   => (2, :bad_null)
  "readonly a\nptr"                      => (2, :bad_name)
  "readonly a\nptr a+"                   => (2, :bad_number)
  "readonly a\nptr b"                    => (2, :unknown_target)
  "readonly a\nptr a+7"                  => none
  "readonly a\nptr a+8"                  => (2, :outside_target)
  "readonly a\nptr a+0xffffffffffffffff" => (2, :outside_target)
  "readonly a\nu8 1\nzeros 0x100000000"  => (3, :too_large)
  "readonly a\nzeros 0xffffffffffffffff" => (2, :too_large)
}

import ./samples { Edit, damaged }

fn actions_in(input: [u8]) -> List<Action> { parse("boot", input).map(step => step.action) }

fn refusal_of(input: [u8]) -> Text {
  _ = parse("boot", input) catch e { return "{e}" }
  "accepted"
}

test "each kind of step is read, in order" {
  expect actions_in("write b\nread a.1\nwalk walk\nwalk 7 0x10\nwalk a 0")
    == [:write("b"), :read("a.1"), :walk("walk", unlimited), :walk("7", 16), :read("a")]
}

test "a depth is any unsigned 64-bit number" {
  expect actions_in("walk a 4294967295") == [:walk("a", 4294967295)]
  for depth in ["4294967296", "0x8000000000000000", "18446744073709551615"] {
    expect actions_in("walk a {depth}") == [:walk("a", unlimited)]
  }

  for depth in ["18446744073709551616", "-1", "+1", "0x", "1.5", "b"] {
    expect refusal_of("walk a {depth}") == `"boot": line 1: a depth is an unsigned 64-bit number`
  }
}

test "blanks, comments, line ends and a byte-order mark are as in a graph" {
  expect parse("boot", "\u{feff}# first\r\n\t read \t a#b\r\n\n walk  a\t2  # near\n") == [
    Step { action: :read("a"), source: Source { file: "boot", line_number: 2 } },
    Step { action: :walk("a", 2), source: Source { file: "boot", line_number: 4 } },
  ]
}

test "any other line is malformed" {
  for line in ["page 0", "all", "read", "walk", "read a 1", "write a b", "walk a 1 2", "Read a"] {
    expect refusal_of("read a\n{line}\nall") == "\"boot\": line 2: {Problem.bad_step.message}"
  }

  expect refusal_of("read a+8")
    == `"boot": line 1: a name is made of ASCII letters, digits, _ and .`
  expect refusal_of(['#', 0xff]) == `"boot": line 1: the line isn't UTF-8`
  expect refusal_of("read a # first\rread b")
    == `"boot": line 1: a line has to end in LF or CR LF, and not in CR alone`
}

test "a file without steps is refused" {
  expect refusal_of(each("", "\u{feff}", " \r\n\n", "# read a\n"))
    == `"boot": the file has no steps`
}

test "a damaged file gives steps or a message that names it" (change: Edit) {
  answer = refusal_of(damaged("read a # first\r\nwalk b 0x12\nwrite c\n", change))
  expect answer == "accepted" or answer.starts_with(`"boot": `)
}

test "a carriage return isn't taken for a blank" {
  line = each("\rread font\n", "\r\r\nread title\r\n", "read font\r")
  expect refusal_of("read menu\r\n{line}")
    == `"boot": line 2: a line has to end in LF or CR LF, and not in CR alone`
}

test "a carriage return is refused anywhere but before a line feed" {
  for line in [
    "",
    " \t",
    `# "a"`,
    "read a",
    " write a ",
    "walk a 1 # near",
    "walk a b",
    `text "a"`,
  ] {
    for at in 0..=line.size {
      for ending in ["", "\n", "\r\n"] {
        found = refusal_of("read a\r\n{line[..at]}\r{line[at..]}{ending}")
        if at == line.size and ending == "\n" {
          expect found == refusal_of("read a\n{line}")
        } else {
          expect found == `"boot": line 2: a line has to end in LF or CR LF, and not in CR alone`
        }
      }
    }
  }
}

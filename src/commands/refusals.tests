// Inputs that have one mistake.

import server/scenarios { read_file, read_file_bytes, run_command, write_file }
import ../main { baked_file, prints, refuses, with_tool }
import ./fixtures { with_image }

table Filler    | text: Str {
  nothing       | ""
  blanks        | " \t "
  comment       | "# generated"
  hidden_object | "  # readonly menu"
}

test "an empty graph is refused, and the old image keeps its bytes" with scenarios {
  with_image(() => {
    baked = baked_file("tv.img")
    write_file("empty.graph", "")
    expect run_command("bake empty.graph -o tv.img") == refuses("the graph has no objects")
    expect baked_file("tv.img") == baked
  })
}

test "text without an object is refused, and no output is touched" (
  has_mark: Bool,
  lines: List<(Filler, Bool)>,
  last: Filler,
) with scenarios {
  var text: Text = if has_mark { "\u{feff}" } else { "" }
  for (line, has_cr) in lines { text.add("{line.text}{if has_cr { "\r\n" } else { "\n" }}") }
  text.add(last.text)

  with_tool(() => {
    write_file("none.graph", text)
    write_file("old.img", "the old image")
    for out in ["old.img", "new.img", "/dev/stdout"] {
      expect run_command("bake none.graph -o {out}") == refuses("the graph has no objects")
    }

    expect read_file("old.img") == "the old image"
    expect read_file_bytes("new.img") is none

    // One object of one byte is enough.
    write_file("one.graph", "{text}\nreadonly a\n  u8 0\n")
    expect run_command("bake one.graph -o one.img")
      == prints("1 object in 1 page of 4096 bytes, 0 with pointers")
  })
}

test "a pointer past its target's end is refused" with scenarios {
  with_tool(() => {
    write_file(
      "far.graph",
      "readonly channels\n  ptr numbers+6\n  ptr numbers+7\nreadonly numbers\n  u16 1 2 3\n",
    )
    expect run_command("bake far.graph -o far.img")
      == refuses("line 3: this points past its target's end")
    expect read_file_bytes("far.img") is none
  })
}

test "load refuses a bad base, step or file" with scenarios {
  with_image(() => {
    expect run_command("load tv.img --base 0x1008")
      == refuses("the base isn't a multiple of the page size")
    expect run_command("load tv.img --base 4096 --page 7") == refuses("the image has no page 7")
    expect run_command("load tv.img --base 4096 --read x")
      == refuses("the image has no object named x")
    expect run_command("load tv.img --base 4096 --write main_menu")
      == refuses("object main_menu is read-only")
    expect run_command("load tv.graph --base 4096")
      == refuses("the file isn't an image, or its end is missing")
    expect run_command("load tv.img --base 0x10000000000000000").exit_code == 2
  })
}

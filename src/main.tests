// These tests run the real main on a simulated machine.

import server/scenarios {
  CommandResult, check_all_or_nothing, read_file, read_file_bytes, run_command, write_file,
}

const television: Str = embed "../examples/tv.graph"

fn with_tool(scene: fn()) {
  scenarios.run(main, autostart: false, files: [("tv.graph", television)], scene)
}

fn prints(lines: Str) -> CommandResult { CommandResult { stdout: "{lines}\n" } }

fn refuses(message: Str) -> CommandResult {
  CommandResult { exit_code: 1, stderr: "objimage: {message}\n" }
}

test "bake says what it made" with scenarios {
  with_tool(() => {
    expect run_command("bake tv.graph -o tv.img")
      == prints("13 objects in 7 pages of 4096 bytes, 2 with pointers")
    expect run_command("bake tv.graph -o tv.img --page-size 16384")
      == prints("13 objects in 3 pages of 16384 bytes, 1 with pointers")
  })
}

test "a bake that's refused changes no file" with scenarios {
  with_tool(() => {
    write_file("bad.graph", "readonly a\n  ptr b\n")
    write_file("wide.graph", "readonly a align 8192\n  u8 1\n")
    expect run_command("bake bad.graph -o tv.img")
      == refuses("line 2: no object has the name that this points to")
    expect run_command("bake wide.graph -o tv.img")
      == refuses("object a is aligned to more than a page")
    expect run_command("bake missing -o tv.img") == refuses(`"missing": no such file or folder`)
    expect run_command("bake tv.graph -o ./tv.graph")
      == refuses("the image would replace its own graph")
    expect run_command("bake tv.graph -o tv.img --page-size 100").exit_code == 2
    expect read_file_bytes("tv.img") is none
    expect read_file("tv.graph") == television
  })
}

test "whatever fails, the image is the old one or the new one" with scenarios {
  with_tool(() => {
    write_file("tv.img", "the old image")
    check_all_or_nothing("bake tv.graph -o tv.img")
  })
}

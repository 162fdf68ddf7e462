// What becomes of the files when a bake fails. test/saving.sh tries real descriptors.

import server/scenarios {
  check_all_or_nothing, read_file, read_file_bytes, run_command, write_file,
}
import ../main { refuses, with_tool }
import ../samples { television }

test "a bake that's refused changes no file" with scenarios {
  with_tool(() => {
    write_file("bad.graph", "readonly a\n  ptr b\n")
    write_file("wide.graph", "readonly a align 8192\n  u8 1\n")
    expect run_command("bake bad.graph -o tv.img")
      == refuses("line 2: no object has the name that this points to")
    expect run_command("bake wide.graph -o tv.img")
      == refuses("object a is aligned to more than a page")
    expect run_command("bake missing -o tv.img") == refuses(`"missing": no such file or folder`)
    expect run_command("bake tv.graph -o ./tv.graph")
      == refuses("the image would replace its own graph")
    expect run_command("bake tv.graph -o tv.img --page-size 100").exit_code == 2
    expect read_file_bytes("tv.img") is none
    expect read_file("tv.graph") == television
  })
}

test "whatever fails, the image is the old one or the new one" with scenarios {
  with_tool(() => {
    write_file("tv.img", "the old image")
    check_all_or_nothing("bake tv.graph -o tv.img")
  })
}

test "whichever file call fails, the image doesn't replace an input" with scenarios {
  out = each("./tv.graph", "./boot.steps")
  call = each(0..16)
  with_tool(() => {
    write_file("boot.steps", "walk screen\n")
    scenarios.main_host().edit_disk(disk => { disk.failing_calls = [call] })
    expect run_command("bake tv.graph --startup boot.steps -o {out}").exit_code == 1
    expect read_file("tv.graph") == television
    expect read_file("boot.steps") == "walk screen\n"
  })
}

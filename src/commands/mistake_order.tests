// Which of several mistakes is reported. test/mistakes.sh tries real links, pipes and devices.

import server/scenarios { read_file, read_file_bytes, run_command, write_file }
import ../main { refuses, with_tool }
import ../step_file
import ./fixtures { load_small, with_small_image }

test "other mistakes are reported ahead of a lack of objects" with scenarios {
  with_tool(() => {
    write_file("field.graph", "# generated\n  u8 1\n")
    write_file("cr.graph", "# generated\rreadonly a\r  u8 1\r")
    write_file("binary.graph", ['#', 0xff])
    write_file("empty.graph", "")
    expect run_command("bake field.graph -o tv.img")
      == refuses("line 2: a field has to follow a `readonly` or `writable` line")
    expect run_command("bake cr.graph -o tv.img")
      == refuses("line 1: a line has to end in LF or CR LF, and not in CR alone")
    expect run_command("bake binary.graph -o tv.img") == refuses("line 1: the line isn't UTF-8")
    expect run_command("bake empty.graph -o empty.graph")
      == refuses("the image would replace its own graph")
  })
}

test "a stray carriage return comes before bad text, unless it's in that text" with scenarios {
  with_tool(() => {
    write_file("cr.graph", "readonly a\n  text \"\\q\" # one\rtwo\n")
    write_file("open.graph", "readonly a\n  text \"one\rtwo\n")
    expect run_command("bake cr.graph -o cr.img")
      == refuses("line 2: a line has to end in LF or CR LF, and not in CR alone")
    expect run_command("bake open.graph -o open.img")
      == refuses(`line 2: expected text in double quotes, whose only escapes are \", \\ and \n`)
  })
}

test "bake reports the graph's mistakes, then the files' in order, then the steps'" with scenarios {
  with_tool(() => {
    write_file("one.graph", "readonly title\n  text \"Home\"\n")
    write_file("wide.graph", "readonly title align 8192\n  u8 1\n")
    write_file("none", "# generated\n")
    write_file("good", "read title\n")
    write_file("logo", "read title\n\nwalk logo 2\n")
    write_file("write", "write title\nread logo\n")
    write_file("page", "write title\npage 0\n")
    write_file("out", "read title\n")
    for (arguments, message) in [
      ("none --startup out --startup missing", "the graph has no objects"),
      ("one.graph --startup logo --startup missing", `"missing": no such file or folder`),
      ("one.graph --startup none --startup good", `"none": the file has no steps`),
      ("one.graph --startup good --startup none --startup out", `"none": the file has no steps`),
      ("one.graph --startup good --startup ./out", "the image would replace its own startup file"),
      ("one.graph --startup logo", `"logo": line 3: the image has no object named logo`),
      ("one.graph --startup write --startup logo", `"write": line 1: object title is read-only`),
      ("wide.graph --startup write", `"write": line 1: object title is read-only`),
      ("wide.graph --startup good", "object title is aligned to more than a page"),
    ] {
      expect run_command("bake {arguments} -o out") == refuses(message)
    }

    for out in ["new.img", "missing/new.img", "/dev/stdout"] {
      expect run_command("bake one.graph --startup logo --startup page -o {out}")
        == refuses("\"page\": line 2: {step_file.Problem.bad_step.message}")
    }

    expect read_file("out") == "read title\n"
    expect read_file_bytes("new.img") is none
  })
}

test "replacing a startup file comes before that file's other mistakes" with scenarios {
  with_tool(() => {
    write_file("boot.steps", "read nope\n")
    expect run_command("bake tv.graph -o ./boot.steps --startup boot.steps")
      == refuses("the image would replace its own startup file")
    expect read_file("boot.steps") == "read nope\n"
  })
}

test "a missing folder for the image doesn't hide a mistake in the layout" with scenarios {
  with_tool(() => {
    write_file("wide.graph", "readonly icon align 128\n  u8 1\n")
    expect run_command("bake wide.graph -o missing/tv.img --page-size 64")
      == refuses("object icon is aligned to more than a page")
  })
}

test "a name that's too long for the image doesn't hide an input's mistake" with scenarios {
  with_tool(() => {
    out = "x".repeat(256)
    write_file("empty.graph", "")
    write_file("bad.steps", "walk screen\nread nope\n")
    write_file("good.steps", "walk screen\n")
    expect run_command("bake empty.graph -o {out}") == refuses("the graph has no objects")
    expect run_command("bake tv.graph -o {out} --startup bad.steps")
      == refuses(`"bad.steps": line 2: the image has no object named nope`)
    expect run_command("bake tv.graph -o {out} --startup good.steps")
      == refuses("\"{out}\": the path or the operation is invalid")
  })
}

test "load reports the image's mistakes, then the files' in order, then the steps'" with scenarios {
  with_small_image(() => {
    write_file("bad.steps", "read menu\nwrite font\nread logo\n")
    write_file("logo.steps", "read menu\n\nwalk logo 2\n")
    write_file("page.steps", "write font\npage 0\n")
    write_file("none.steps", "# generated\n")
    expect run_command("load small.graph --base 0x1000 --steps missing")
      == refuses("the file isn't an image, or its end is missing")
    expect run_command("load small.img --base 1 --steps missing")
      == refuses("the base isn't a multiple of the page size")
    expect run_command("load small.img --base 0xfffffffffffffe40 --steps missing")
      == refuses("the image doesn't fit between the base and the end of the address space")
    expect load_small("--read logo --steps bad.steps --steps missing --steps none.steps")
      == refuses(`"missing": no such file or folder`)
    expect load_small("--steps bad.steps --steps none.steps --steps missing")
      == refuses(`"none.steps": the file has no steps`)
    expect load_small("--steps page.steps --steps none.steps")
      == refuses("\"page.steps\": line 2: {step_file.Problem.bad_step.message}")
    expect load_small("--all --steps bad.steps --steps logo.steps --trace")
      == refuses(`"bad.steps": line 2: object font is read-only`)
    expect load_small("--steps logo.steps --page 8")
      == refuses(`"logo.steps": line 3: the image has no object named logo`)
    expect load_small("--page 8 --steps logo.steps") == refuses("the image has no page 8")
  })
}

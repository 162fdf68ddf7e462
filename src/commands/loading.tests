// What `load` counts, traces and dumps.

import server/scenarios { CommandResult, run_command, write_file }
import ../main { baked_file, prints, with_tool }
import ./fixtures { load_small, private_pages, with_image, with_small_image }

// Steps on the small image, each with the pages that it uses, in order.
table SmallStep | option: Str      | pages: [Int] {
  read_font     | "--read font"    | [1, 2, 3]
  read_menu     | "--read menu"    | [4]
  read_volume   | "--read volume"  | [5]
  write_guide   | "--write guide"  | [6, 7]
  write_volume  | "--write volume" | [5]
  walk_guide    | "--walk guide"   | [6, 7]
  walk_menu     | "--walk menu"    | [4, 0, 5]
  walk_title    | "--walk title"   | [0]
  page_2        | "--page 2"       | [2]
  page_7        | "--page 7"       | [7]
  all_pages     | "--all"          | [0, 1, 2, 3, 4, 5, 6, 7]
}

fn expected_trace(given: [SmallStep]) -> Text {
  var used = List<Int>(), text = ""
  for step in given {
    for page in step.pages { used.push_unique(page) }
  }

  for page in used {
    is_written = given.any(step => step.option.starts_with("--write") and step.pages.has(page))
    state = if page == 4 or is_written { "private" } else { "shared" }
    text.add("page {page} at 0x{(0x1000 + 64 * page).hex(1)} is {state}\n")
    if page == 4 { text.add("  0x1100 -> 0x1000\n  0x1108 -> 0x1140\n") }
  }

  text
}

test "load counts the pages that became private" with scenarios {
  with_image(() => {
    expect private_pages("") == "0 of 7 (0 fixed up, 0 only written)"
    expect private_pages("--read font --read settings --page 4")
      == "0 of 7 (0 fixed up, 0 only written)"
    expect private_pages("--walk screen") == "1 of 7 (1 fixed up, 0 only written)"
    expect private_pages("--read guide") == "2 of 7 (2 fixed up, 0 only written)"
    expect private_pages("--write guide") == "3 of 7 (2 fixed up, 1 only written)"
    expect private_pages("--all --all") == "2 of 7 (2 fixed up, 0 only written)"
  })
}

test "a trace lists the pages in the order of their first use" with scenarios {
  with_image(() => {
    expect run_command(
      "load tv.img --base 0x40000000 --write settings --walk channels --page 5 --trace"
    )
      == prints("""
        page 6 at 0x40006000 is private
        page 5 at 0x40005000 is private
          0x40005390 -> 0x40005398
          0x400053a0 -> 0x40002760
          0x400053b0 -> 0x40002765
        page 2 at 0x40002000 is shared
        base            0x40000000
        private pages   2 of 7 (1 fixed up, 1 only written)
        shared pages    5 (1 read, 4 unused)
        pointers fixed  3
        """)
  })
}

test "steps of every kind run in the order given" with scenarios {
  with_small_image(() => {
    expect load_small("--page 3 --write guide --page 2 --read volume --walk menu --all --trace")
      == prints("""
        page 3 at 0x10c0 is shared
        page 6 at 0x1180 is private
        page 7 at 0x11c0 is private
        page 2 at 0x1080 is shared
        page 5 at 0x1140 is shared
        page 4 at 0x1100 is private
          0x1100 -> 0x1000
          0x1108 -> 0x1140
        page 0 at 0x1000 is shared
        page 1 at 0x1040 is shared
        base            0x1000
        private pages   3 of 8 (1 fixed up, 2 only written)
        shared pages    5 (5 read, 0 unused)
        pointers fixed  2
        """)
  })
}

test "a trace follows any steps on the command line, with or without a dump" (
  given: List<SmallStep>,
) with scenarios {
  with_small_image(() => {
    step_options = given.map(step => step.option).join(" ")
    for options in [step_options, "{step_options} --dump"] {
      expect load_small("{options} --trace")
        == CommandResult { stdout: expected_trace(given) + load_small(options).stdout }
    }
  })
}

test "a file's steps run at its place, just as options would" (runs: List<(Bool, List<SmallStep>)>)
    with scenarios {
  with_small_image(() => {
    var given = List<SmallStep>(), options = ""
    for number, (is_in_file, drawn) in runs {
      given.extend(drawn)
      if is_in_file
          and drawn.size > 0
          and drawn.all(step => step is not :page_2 | :page_7 | :all_pages) {
        write_file("{number}.steps", drawn.map(step => step.option.trim_prefix("--")).join("\n"))
        options.add(" --steps {number}.steps")
      } else {
        for step in drawn { options.add(" {step.option}") }
      }
    }

    summary = load_small(given.map(step => step.option).join(" ")).stdout
    expect load_small("{options} --trace")
      == CommandResult { stdout: expected_trace(given) + summary }
  })
}

test "with a dump, a trace lists just the steps' pages, before the graph" with scenarios {
  with_small_image(() => {
    expect load_small("--page 2 --read menu --trace --dump") == prints("""
      page 2 at 0x1080 is shared
      page 4 at 0x1100 is private
        0x1100 -> 0x1000
        0x1108 -> 0x1140
      readonly menu align 8
        ptr title
        ptr volume
      readonly title align 1
        text "Menu"
      readonly font align 64
        zeros 192
      writable volume align 1
        hex 14
      writable guide align 64
        zeros 128
      """)
  })
}

test "a dump is the same at any base, and bakes into the same image" with scenarios {
  with_image(() => {
    dump = run_command("load tv.img --base 4096 --dump")
    expect dump.stdout.starts_with("writable screen align 8\n  ptr main_menu\n  ptr main_menu+16\n")
    expect run_command("load tv.img --base 0xffffffffffff9000 --page 5 --write guide --dump")
      == dump

    write_file("dump.graph", dump.stdout)
    expect run_command("bake dump.graph -o again.img").exit_code == 0
    expect baked_file("again.img") == baked_file("tv.img")
  })
}

test "deeper walks go on from earlier ones, at the highest base" with scenarios {
  with_tool(() => {
    write_file(
      "tv.graph",
      """
        writable guide
          ptr slots
          zeros 120
          ptr menu
        readonly slots
          null
          null
        readonly menu
          ptr row
        readonly row align 64
          ptr volume
          text "a\\"b"
        writable volume
          u8 20
        """,
    )
    write_file("deep.steps", "walk guide 1\nwalk guide 1\nwalk guide 2\nwalk guide 0x100000000\n")
    expect run_command("bake tv.graph -o tv.img --page-size 64")
      == prints("5 objects in 6 pages of 64 bytes, 3 with pointers")
    expect run_command("load tv.img --base 0xfffffffffffffe80 --steps deep.steps --trace")
      == prints("""
        page 1 at 0xfffffffffffffec0 is private
          0xfffffffffffffec0 -> 0xfffffffffffffe80
        page 2 at 0xffffffffffffff00 is shared
        page 3 at 0xffffffffffffff40 is private
          0xffffffffffffff40 -> 0xffffffffffffff48
          0xffffffffffffff48 -> 0xffffffffffffff80
        page 0 at 0xfffffffffffffe80 is shared
        page 4 at 0xffffffffffffff80 is private
          0xffffffffffffff80 -> 0xffffffffffffffc0
        page 5 at 0xffffffffffffffc0 is shared
        base            0xfffffffffffffe80
        private pages   3 of 6 (3 fixed up, 0 only written)
        shared pages    3 (3 read, 0 unused)
        pointers fixed  4
        """)
    expect run_command("load tv.img --base 64 --write guide --dump") == prints("""
      writable guide align 8
        ptr slots
        zeros 120
        ptr menu
      readonly slots align 8
        zeros 16
      readonly menu align 8
        ptr row
      readonly row align 64
        ptr volume
        hex 61226200
      writable volume align 1
        hex 14
      """)
  })
}

test "an image without pages, which older versions baked, still loads" with scenarios {
  with_tool(() => {
    write_file("old.img", concat([[0, 0x10, 0, 0, 0, 0, 0, 0], "OBJIMG01"]))
    expect run_command("load old.img --base 4096 --all --dump") == CommandResult {}
    expect run_command("load old.img --base 0x1000 --all") == prints("""
      base            0x1000
      private pages   0 of 0 (0 fixed up, 0 only written)
      shared pages    0 (0 read, 0 unused)
      pointers fixed  0
      """)
  })
}

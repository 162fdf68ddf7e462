// These tests run the real main on a simulated machine.

import codec
import sha256
import server/scenarios {
  CommandResult, check_all_or_nothing, read_file, read_file_bytes, run_command, write_file,
}
import ./samples { television }

fn with_tool(scene: fn()) {
  scenarios.run(main, autostart: false, files: [("tv.graph", television)], scene)
}

fn prints(lines: Str) -> CommandResult { CommandResult { stdout: "{lines}\n" } }

fn refuses(message: Str) -> CommandResult {
  CommandResult { exit_code: 1, stderr: "objimage: {message}\n" }
}

test "bake says what it made" with scenarios {
  with_tool(() => {
    expect run_command("bake tv.graph -o tv.img")
      == prints("13 objects in 7 pages of 4096 bytes, 2 with pointers")
    expect run_command("bake tv.graph -o tv.img --page-size 16384")
      == prints("13 objects in 3 pages of 16384 bytes, 1 with pointers")
  })
}

test "a bake that's refused changes no file" with scenarios {
  with_tool(() => {
    write_file("bad.graph", "readonly a\n  ptr b\n")
    write_file("wide.graph", "readonly a align 8192\n  u8 1\n")
    expect run_command("bake bad.graph -o tv.img")
      == refuses("line 2: no object has the name that this points to")
    expect run_command("bake wide.graph -o tv.img")
      == refuses("object a is aligned to more than a page")
    expect run_command("bake missing -o tv.img") == refuses(`"missing": no such file or folder`)
    expect run_command("bake tv.graph -o ./tv.graph")
      == refuses("the image would replace its own graph")
    expect run_command("bake tv.graph -o tv.img --page-size 100").exit_code == 2
    expect read_file_bytes("tv.img") is none
    expect read_file("tv.graph") == television
  })
}

test "whatever fails, the image is the old one or the new one" with scenarios {
  with_tool(() => {
    write_file("tv.img", "the old image")
    check_all_or_nothing("bake tv.graph -o tv.img")
  })
}

// Pages 0 to 2 have the titles and the font. The menus are on page 3, and the guide runs from there
// to the channels on page 5, with no pointer on page 4. The settings are on page 6.
fn with_image(scene: fn()) {
  with_tool(() => {
    expect run_command("bake tv.graph -o tv.img").exit_code == 0
    scene()
  })
}

fn private_pages(steps: Str) -> Text {
  run_command("load tv.img --base 4096 {steps}").stdout.lines()[1].trim_prefix("private pages   ")
}

test "load counts the pages that became private" with scenarios {
  with_image(() => {
    expect private_pages("") == "0 of 7 (0 fixed up, 0 only written)"
    expect private_pages("--read font --read settings --page 4")
      == "0 of 7 (0 fixed up, 0 only written)"
    expect private_pages("--walk screen") == "1 of 7 (1 fixed up, 0 only written)"
    expect private_pages("--read guide") == "2 of 7 (2 fixed up, 0 only written)"
    expect private_pages("--write guide") == "3 of 7 (2 fixed up, 1 only written)"
    expect private_pages("--all --all") == "2 of 7 (2 fixed up, 0 only written)"
  })
}

test "a trace lists the pages in the order of their first use" with scenarios {
  with_image(() => {
    expect run_command(
      "load tv.img --base 0x40000000 --write settings --walk channels --page 5 --trace"
    )
      == prints("""
        page 6 at 0x40006000 is private
        page 5 at 0x40005000 is private
          0x40005390 -> 0x40005398
          0x400053a0 -> 0x40002760
          0x400053b0 -> 0x40002765
        page 2 at 0x40002000 is shared
        base            0x40000000
        private pages   2 of 7 (1 fixed up, 1 only written)
        shared pages    5 (1 read, 4 unused)
        pointers fixed  3
        """)
  })
}

// The title is on page 0, the font on 1 to 3, the menu on 4, the volume on 5, and the guide on the
// last two.
fn with_small_image(scene: fn()) {
  with_tool(() => {
    write_file(
      "small.graph",
      """
        readonly menu
          ptr title
          ptr volume
        readonly title
          text "Menu"
        readonly font align 64
          zeros 192
        writable volume
          u8 20
        writable guide align 64
          zeros 128
        """,
    )
    expect run_command("bake small.graph -o small.img --page-size 64")
      == prints("5 objects in 8 pages of 64 bytes, 1 with pointers")
    scene()
  })
}

fn load_small(options: Str) -> CommandResult {
  run_command("load small.img --base 0x1000 {options}")
}

test "steps of every kind run in the order given" with scenarios {
  with_small_image(() => {
    expect load_small("--page 3 --write guide --page 2 --read volume --walk menu --all --trace")
      == prints("""
        page 3 at 0x10c0 is shared
        page 6 at 0x1180 is private
        page 7 at 0x11c0 is private
        page 2 at 0x1080 is shared
        page 5 at 0x1140 is shared
        page 4 at 0x1100 is private
          0x1100 -> 0x1000
          0x1108 -> 0x1140
        page 0 at 0x1000 is shared
        page 1 at 0x1040 is shared
        base            0x1000
        private pages   3 of 8 (1 fixed up, 2 only written)
        shared pages    5 (5 read, 0 unused)
        pointers fixed  2
        """)
  })
}

test "with a dump, a trace lists just the steps' pages, before the graph" with scenarios {
  with_small_image(() => {
    expect load_small("--page 2 --read menu --trace --dump") == prints("""
      page 2 at 0x1080 is shared
      page 4 at 0x1100 is private
        0x1100 -> 0x1000
        0x1108 -> 0x1140
      readonly menu align 8
        ptr title
        ptr volume
      readonly title align 1
        text "Menu"
      readonly font align 64
        zeros 192
      writable volume align 1
        hex 14
      writable guide align 64
        zeros 128
      """)
  })
}

// Steps on the small image, each with the pages that it uses, in order.
table SmallStep | option: Str      | pages: [Int] {
  read_font     | "--read font"    | [1, 2, 3]
  read_menu     | "--read menu"    | [4]
  read_volume   | "--read volume"  | [5]
  write_guide   | "--write guide"  | [6, 7]
  write_volume  | "--write volume" | [5]
  walk_guide    | "--walk guide"   | [6, 7]
  walk_menu     | "--walk menu"    | [4, 0, 5]
  walk_title    | "--walk title"   | [0]
  page_2        | "--page 2"       | [2]
  page_7        | "--page 7"       | [7]
  all_pages     | "--all"          | [0, 1, 2, 3, 4, 5, 6, 7]
}

fn expected_trace(given: [SmallStep]) -> Text {
  var used = List<Int>(), text = ""
  for step in given {
    for page in step.pages { used.push_unique(page) }
  }

  for page in used {
    is_written = given.any(step => step.option.starts_with("--write") and step.pages.has(page))
    state = if page == 4 or is_written { "private" } else { "shared" }
    text.add("page {page} at 0x{(0x1000 + 64 * page).hex(1)} is {state}\n")
    if page == 4 { text.add("  0x1100 -> 0x1000\n  0x1108 -> 0x1140\n") }
  }

  text
}

test "a trace follows any steps on the command line, with or without a dump" (
  given: List<SmallStep>,
) with scenarios {
  with_small_image(() => {
    step_options = given.map(step => step.option).join(" ")
    for options in [step_options, "{step_options} --dump"] {
      expect load_small("{options} --trace")
        == CommandResult { stdout: expected_trace(given) + load_small(options).stdout }
    }
  })
}

test "load refuses a bad base, step or file" with scenarios {
  with_image(() => {
    expect run_command("load tv.img --base 0x1008")
      == refuses("the base isn't a multiple of the page size")
    expect run_command("load tv.img --base 4096 --page 7") == refuses("the image has no page 7")
    expect run_command("load tv.img --base 4096 --read x")
      == refuses("the image has no object named x")
    expect run_command("load tv.img --base 4096 --write main_menu")
      == refuses("object main_menu is read-only")
    expect run_command("load tv.graph --base 4096")
      == refuses("the file isn't an image, or its end is missing")
    expect run_command("load tv.img --base 0x10000000000000000").exit_code == 2
  })
}

test "a damaged page is reported when it's used" with scenarios {
  with_image(() => {
    var file = read_file_bytes("tv.img") else panic("it was baked")
    file[0x5397] = 0xff
    write_file("tv.img", file)
    expect private_pages("--walk screen") == "1 of 7 (1 fixed up, 0 only written)"
    expect run_command("load tv.img --base 4096 --all")
      == refuses("page 5 is damaged: its chain runs off the end of the page")
  })
}

test "a dump refuses a pointer that the directory leaves out" with scenarios {
  with_image(() => {
    // One flipped bit makes the screen end 16 bytes sooner, before its second pointer.
    var file = read_file_bytes("tv.img") else panic("it was baked")
    file[0x7012] ^= 0x10
    write_file("tv.img", file)
    expect run_command("load tv.img --base 4096 --dump")
      == refuses("page 3 is damaged: it has a pointer that isn't in any object")
  })
}

test "damaged tables get a message" with scenarios {
  with_image(() => {
    // The chain starts follow the seven pages, and the directory follows them.
    file = read_file_bytes("tv.img") else panic("it was baked")
    for (at, message) in [
      (0x7007, "page 3 is damaged: its chain starts outside it"),
      (0x700e + 9, "entry 0 of the image's directory is damaged"),
      (file.size - 17, "the image's tables are incomplete"),
      (file.size - 16, "the image's page size or number of pages is impossible"),
    ] {
      var damaged = copy file
      damaged[at] = 'x'
      write_file("damaged.img", damaged)
      expect run_command("load damaged.img --base 4096") == refuses(message)
    }
  })
}

test "a dump is the same at any base, and bakes into the same image" with scenarios {
  with_image(() => {
    dump = run_command("load tv.img --base 4096 --dump")
    expect dump.stdout.starts_with("writable screen align 8\n  ptr main_menu\n  ptr main_menu+16\n")
    expect run_command("load tv.img --base 0xffffffffffff9000 --page 5 --write guide --dump")
      == dump

    write_file("dump.graph", dump.stdout)
    expect run_command("bake dump.graph -o again.img").exit_code == 0
    expect read_file_bytes("again.img") == read_file_bytes("tv.img")
  })
}

test "an empty graph is refused, and the old image keeps its bytes" with scenarios {
  with_image(() => {
    baked = read_file_bytes("tv.img")
    write_file("empty.graph", "")
    expect run_command("bake empty.graph -o tv.img") == refuses("the graph has no objects")
    expect read_file_bytes("tv.img") == baked
  })
}

table Filler    | text: Str {
  nothing       | ""
  blanks        | " \t "
  comment       | "# generated"
  hidden_object | "  # readonly menu"
}

test "text without an object is refused, and no output is touched" (
  has_mark: Bool,
  lines: List<(Filler, Bool)>,
  last: Filler,
) with scenarios {
  var text: Text = if has_mark { "\u{feff}" } else { "" }
  for (line, has_cr) in lines { text.add("{line.text}{if has_cr { "\r\n" } else { "\n" }}") }
  text.add(last.text)

  with_tool(() => {
    write_file("none.graph", text)
    write_file("old.img", "the old image")
    for out in ["old.img", "new.img", "/dev/stdout"] {
      expect run_command("bake none.graph -o {out}") == refuses("the graph has no objects")
    }

    expect read_file("old.img") == "the old image"
    expect read_file_bytes("new.img") is none

    // One object of one byte is enough.
    write_file("one.graph", "{text}\nreadonly a\n  u8 0\n")
    expect run_command("bake one.graph -o one.img")
      == prints("1 object in 1 page of 4096 bytes, 0 with pointers")
  })
}

test "other mistakes are reported ahead of a lack of objects" with scenarios {
  with_tool(() => {
    write_file("field.graph", "# generated\n  u8 1\n")
    write_file("cr.graph", "# generated\rreadonly a\r  u8 1\r")
    write_file("binary.graph", ['#', 0xff])
    write_file("empty.graph", "")
    expect run_command("bake field.graph -o tv.img")
      == refuses("line 2: a field has to follow a `readonly` or `writable` line")
    expect run_command("bake cr.graph -o tv.img")
      == refuses("line 1: a line has to end in LF or CR LF, and not in CR alone")
    expect run_command("bake binary.graph -o tv.img") == refuses("line 1: the line isn't UTF-8")
    expect run_command("bake empty.graph -o empty.graph")
      == refuses("the image would replace its own graph")
  })
}

test "lines may end in CR LF, the last in nothing, and quoted text may hold a CR" with scenarios {
  with_tool(() => {
    write_file(
      "tv.graph",
      "readonly menu\r\n\r\n  ptr title+4  # its end\r\nreadonly title\r\n  text \"a\rb\"",
    )
    write_file("boot.steps", "# boot\r\n \t\r\nwalk menu 1")
    expect run_command("bake tv.graph -o tv.img --startup boot.steps") == prints("""
      2 objects in 2 pages of 4096 bytes, 1 with pointers
      startup uses 2 objects in 2 pages, 1 private
      """)
  })
}

test "an image without pages, which older versions baked, still loads" with scenarios {
  with_tool(() => {
    write_file("old.img", concat([[0, 0x10, 0, 0, 0, 0, 0, 0], "OBJIMG01"]))
    expect run_command("load old.img --base 4096 --all --dump") == CommandResult {}
    expect run_command("load old.img --base 0x1000 --all") == prints("""
      base            0x1000
      private pages   0 of 0 (0 fixed up, 0 only written)
      shared pages    0 (0 read, 0 unused)
      pointers fixed  0
      """)
  })
}

test "a file's steps run at its place, just as options would" (runs: List<(Bool, List<SmallStep>)>)
    with scenarios {
  with_small_image(() => {
    var given = List<SmallStep>(), options = ""
    for number, (is_in_file, drawn) in runs {
      given.extend(drawn)
      if is_in_file
          and drawn.size > 0
          and drawn.all(step => step is not :page_2 | :page_7 | :all_pages) {
        write_file("{number}.steps", drawn.map(step => step.option.trim_prefix("--")).join("\n"))
        options.add(" --steps {number}.steps")
      } else {
        for step in drawn { options.add(" {step.option}") }
      }
    }

    summary = load_small(given.map(step => step.option).join(" ")).stdout
    expect load_small("{options} --trace")
      == CommandResult { stdout: expected_trace(given) + summary }
  })
}

test "load reports the image's mistakes, then the files' in order, then the steps'" with scenarios {
  with_small_image(() => {
    write_file("bad.steps", "read menu\nwrite font\nread logo\n")
    write_file("logo.steps", "read menu\n\nwalk logo 2\n")
    write_file("page.steps", "write font\npage 0\n")
    write_file("none.steps", "# generated\n")
    expect run_command("load small.graph --base 0x1000 --steps missing")
      == refuses("the file isn't an image, or its end is missing")
    expect run_command("load small.img --base 1 --steps missing")
      == refuses("the base isn't a multiple of the page size")
    expect load_small("--read logo --steps bad.steps --steps missing --steps none.steps")
      == refuses(`"missing": no such file or folder`)
    expect load_small("--steps bad.steps --steps none.steps --steps missing")
      == refuses(`"none.steps": the file has no steps`)
    expect load_small("--steps page.steps --steps none.steps")
      == refuses("\"page.steps\": line 2: {step_file.Problem.bad_step.message}")
    expect load_small("--all --steps bad.steps --steps logo.steps --trace")
      == refuses(`"bad.steps": line 2: object font is read-only`)
    expect load_small("--steps logo.steps --page 8")
      == refuses(`"logo.steps": line 3: the image has no object named logo`)
    expect load_small("--page 8 --steps logo.steps") == refuses("the image has no page 8")
  })
}

test "damage is reported without a step's line, and a walk of depth 0 is a read" with scenarios {
  with_small_image(() => {
    // The menu's first pointer now leads to the padding after the title.
    var file = read_file_bytes("small.img") else panic("it was baked")
    file[0x100] = 0x20
    write_file("small.img", file)
    write_file("0.steps", "walk menu 0")
    write_file("1.steps", "walk menu 1")
    expect load_small("--steps 0.steps")
      == CommandResult { stdout: load_small("--read menu").stdout }
    expect load_small("--steps 1.steps")
      == refuses("object menu is damaged: a pointer's target isn't in any object")
  })
}

const menus = """
  readonly home
    ptr title
    ptr cursor
  readonly setup
    ptr help
    ptr home
    zeros 96
  writable cursor
    ptr setup+8
    u32 0
  readonly help
    zeros 100
  readonly title
    text "Home"
  writable guide
    zeros 128
  writable log
    zeros 70
  writable volume
    u8 20
  writable channel
    u16 1
  """

const boot = "# the first screen\nwrite channel\nwalk home 1\n\nread log\nread volume\n"
  + "write volume  # as it was left\n"

fn bake_menus(options: Str) -> CommandResult {
  run_command("bake menus.graph --page-size 64 {options}")
}

fn with_startup_image(scene: fn()) {
  with_tool(() => {
    write_file("menus.graph", menus)
    write_file("boot.steps", boot)
    expect bake_menus("-o tv.img --startup boot.steps") == prints("""
      9 objects in 9 pages of 64 bytes, 1 with pointers
      startup uses 6 objects in 4 pages, 2 private
      """)
    scene()
  })
}

test "a startup is replayed on the image that was baked for it" with scenarios {
  with_startup_image(() => {
    expect run_command("load tv.img --base 0x1000 --steps boot.steps --trace") == prints("""
      page 5 at 0x1140 is private
      page 2 at 0x1080 is private
        0x1080 -> 0x1000
        0x1088 -> 0x1090
        0x1090 -> 0x10a8
        0x10a0 -> 0x1005
        0x10a8 -> 0x1080
      page 0 at 0x1000 is shared
      page 6 at 0x1180 is shared
      base            0x1000
      private pages   2 of 9 (1 fixed up, 1 only written)
      shared pages    7 (2 read, 5 unused)
      pointers fixed  5
      """)
  })
}

test "other steps run on it too, and its dump keeps the declared order" with scenarios {
  with_startup_image(() => {
    write_file("near.steps", "\u{feff}walk home 0\r\nwalk home 2\r\n")
    write_file("far.steps", "walk home 0x3")
    options = "--page 8 --steps near.steps --read volume --steps far.steps --trace --dump"
    expect run_command("load tv.img --base 0x2000 {options}") == prints("""
      page 8 at 0x2200 is shared
      page 2 at 0x2080 is private
        0x2080 -> 0x2000
        0x2088 -> 0x2090
        0x2090 -> 0x20a8
        0x20a0 -> 0x2005
        0x20a8 -> 0x2080
      page 0 at 0x2000 is shared
      page 3 at 0x20c0 is shared
      page 4 at 0x2100 is shared
      page 5 at 0x2140 is shared
      page 1 at 0x2040 is shared
      readonly home align 8
        ptr title
        ptr cursor
      readonly setup align 8
        ptr help
        ptr home
        zeros 96
      writable cursor align 8
        ptr setup+8
        zeros 4
      readonly help align 1
        zeros 100
      readonly title align 1
        text "Home"
      writable guide align 1
        zeros 128
      writable log align 1
        zeros 70
      writable volume align 1
        hex 14
      writable channel align 2
        hex 0100
      """)
  })
}

test "the dump bakes into the same image, however the steps are split or ordered" with scenarios {
  with_startup_image(() => {
    write_file("menus.graph", run_command("load tv.img --base 64 --dump").stdout)
    write_file("a.steps", "write volume\nread volume\nread log\nread title")
    write_file("b.steps", "walk home 1\nwrite channel\nread channel")
    expect bake_menus(
      "-o again.img --startup a.steps --startup b.steps --startup a.steps"
    ).exit_code == 0
    expect read_file_bytes("again.img") == read_file_bytes("tv.img")
  })
}

test "bake reports the graph's mistakes, then the files' in order, then the steps'" with scenarios {
  with_tool(() => {
    write_file("one.graph", "readonly title\n  text \"Home\"\n")
    write_file("wide.graph", "readonly title align 8192\n  u8 1\n")
    write_file("none", "# generated\n")
    write_file("good", "read title\n")
    write_file("logo", "read title\n\nwalk logo 2\n")
    write_file("write", "write title\nread logo\n")
    write_file("page", "write title\npage 0\n")
    write_file("out", "read title\n")
    for (arguments, message) in [
      ("none --startup out --startup missing", "the graph has no objects"),
      ("one.graph --startup logo --startup missing", `"missing": no such file or folder`),
      ("one.graph --startup none --startup good", `"none": the file has no steps`),
      ("one.graph --startup good --startup none --startup out", `"none": the file has no steps`),
      ("one.graph --startup good --startup ./out", "the image would replace its own startup file"),
      ("one.graph --startup logo", `"logo": line 3: the image has no object named logo`),
      ("one.graph --startup write --startup logo", `"write": line 1: object title is read-only`),
      ("wide.graph --startup write", `"write": line 1: object title is read-only`),
      ("wide.graph --startup good", "object title is aligned to more than a page"),
    ] {
      expect run_command("bake {arguments} -o out") == refuses(message)
    }

    for out in ["new.img", "missing/new.img", "/dev/stdout"] {
      expect run_command("bake one.graph --startup logo --startup page -o {out}")
        == refuses("\"page\": line 2: {step_file.Problem.bad_step.message}")
    }

    expect read_file("out") == "read title\n"
    expect read_file_bytes("new.img") is none
  })
}

const tables = """
  readonly channels
    ptr numbers
    ptr numbers+6
  writable limit
    ptr buffer+0x14
  readonly numbers
    u16 1 2 3
  readonly logo align 64
    zeros 70
  writable buffer
    zeros 20
  """

test "end pointers are fixed, counted, traced, walked and dumped" with scenarios {
  with_tool(() => {
    write_file("tv.graph", tables)
    expect run_command("bake tv.graph -o tv.img --page-size 64")
      == prints("5 objects in 5 pages of 64 bytes, 1 with pointers")
    expect run_command("load tv.img --base 0x1000 --walk channels --walk limit --trace")
      == prints("""
        page 3 at 0x10c0 is private
          0x10c0 -> 0x1000
          0x10c8 -> 0x1006
          0x10d0 -> 0x1114
        page 0 at 0x1000 is shared
        page 4 at 0x1100 is shared
        base            0x1000
        private pages   1 of 5 (1 fixed up, 0 only written)
        shared pages    4 (2 read, 2 unused)
        pointers fixed  3
        """)
    expect run_command("load tv.img --base 0x7f0000000000 --dump") == prints("""
      readonly channels align 8
        ptr numbers
        ptr numbers+6
      writable limit align 8
        ptr buffer+20
      readonly numbers align 2
        hex 010002000300
      readonly logo align 64
        zeros 70
      writable buffer align 1
        zeros 20
      """)
  })
}

test "a startup follows an end pointer" with scenarios {
  with_tool(() => {
    write_file("tv.graph", tables)
    write_file("boot.steps", "walk limit 1\n")
    expect run_command("bake tv.graph -o tv.img --page-size 64 --startup boot.steps") == prints("""
      5 objects in 5 pages of 64 bytes, 1 with pointers
      startup uses 2 objects in 2 pages, 1 private
      """)
  })
}

test "a pointer can mark the end of a text, or of its own object" with scenarios {
  with_tool(() => {
    write_file(
      "ring.graph",
      """
        readonly title
          text "Menu"
        writable ring
          ptr ring+27
          ptr ring+26
          ptr title+5
          u8 1 2 3
        """,
    )
    expect run_command("bake ring.graph -o ring.img")
      == prints("2 objects in 2 pages of 4096 bytes, 1 with pointers")
    expect run_command("load ring.img --base 0x40000000 --walk ring --trace --dump") == prints("""
      page 1 at 0x40001000 is private
        0x40001000 -> 0x4000101b
        0x40001008 -> 0x4000101a
        0x40001010 -> 0x40000005
      page 0 at 0x40000000 is shared
      readonly title align 1
        text "Menu"
      writable ring align 8
        ptr ring+27
        ptr ring+26
        ptr title+5
        hex 010203
      """)
  })
}

test "a pointer past its target's end is refused" with scenarios {
  with_tool(() => {
    write_file(
      "far.graph",
      "readonly channels\n  ptr numbers+6\n  ptr numbers+7\nreadonly numbers\n  u16 1 2 3\n",
    )
    expect run_command("bake far.graph -o far.img")
      == refuses("line 3: this points past its target's end")
    expect read_file_bytes("far.img") is none
  })
}

test "an end on a page's edge leads to no other page, and fits at the highest base" with scenarios {
  with_tool(() => {
    dump = """
      readonly ends align 8
        ptr font+64
        ptr guide+64
      readonly font align 1
        zeros 64
      writable guide align 1
        zeros 64
      """
    write_file("edge.graph", dump)
    expect run_command("bake edge.graph -o edge.img --page-size 64")
      == prints("3 objects in 5 pages of 64 bytes, 1 with pointers")
    expect run_command("load edge.img --base 0xfffffffffffffec0 --walk ends --trace --dump")
      == prints("""
        page 2 at 0xffffffffffffff40 is private
          0xffffffffffffff40 -> 0xffffffffffffff00
          0xffffffffffffff48 -> 0xffffffffffffffc0
        page 0 at 0xfffffffffffffec0 is shared
        page 3 at 0xffffffffffffff80 is shared
        {dump}
        """)
    expect run_command("load edge.img --base 0xffffffffffffff00")
      == refuses("the image doesn't fit between the base and the end of the address space")
  })
}

test "end pointers cost the pages that README.md says" with scenarios {
  (offset, pages, private) = each((4095, 101, 2), (4096, 201, 3))
  var index = "readonly index\n", aligned = ""
  for i in 0..100 {
    index.add("ptr t{i}\nptr t{i}+{offset}\n")
    aligned.add("readonly t{i} align 4096\nzeros 4096\n")
  }

  with_tool(() => {
    write_file("tables.graph", index + aligned)
    expect run_command("bake tables.graph -o tv.img")
      == prints("101 objects in {pages} pages of 4096 bytes, 1 with pointers")

    write_file(
      "two.graph",
      "readonly index\nptr a+{offset}\nwritable a\nzeros 4096\nwritable b\nzeros 4096\n",
    )
    expect run_command("bake two.graph -o tv.img").exit_code == 0
    expect private_pages("--write a --write b")
      == "{private} of {private + 1} (0 fixed up, {private} only written)"
  })
}

fn digest_of(name: Str) -> Text {
  codec.hex(sha256.sha256(read_file_bytes(name) else panic("it was baked")))
}

// These digests are of images that were baked before there were end pointers.
test "a graph without end pointers bakes into the same bytes as it always has" with scenarios {
  if each(false, true) {
    with_startup_image(() => {
      expect digest_of("tv.img")
        == "1e88a12353c5619016ff3cebf2047f420fe1e266fe670b9a7a36ed43f5c3b774"
    })
  } else {
    with_image(() => {
      expect digest_of("tv.img")
        == "13ae96309386ddc4cd8330315c1bda55033c0859636751cc4da0602e55d84657"
    })
  }
}

test "a name that's too long for the image doesn't hide an input's mistake" with scenarios {
  with_tool(() => {
    out = "x".repeat(256)
    write_file("empty.graph", "")
    write_file("bad.steps", "walk screen\nread nope\n")
    write_file("good.steps", "walk screen\n")
    expect run_command("bake empty.graph -o {out}") == refuses("the graph has no objects")
    expect run_command("bake tv.graph -o {out} --startup bad.steps")
      == refuses(`"bad.steps": line 2: the image has no object named nope`)
    expect run_command("bake tv.graph -o {out} --startup good.steps")
      == refuses("\"{out}\": the path or the operation is invalid")
  })
}

test "whichever file call fails, the image doesn't replace an input" with scenarios {
  out = each("./tv.graph", "./boot.steps")
  call = each(0..16)
  with_tool(() => {
    write_file("boot.steps", "walk screen\n")
    scenarios.main_host().edit_disk(disk => { disk.failing_calls = [call] })
    expect run_command("bake tv.graph --startup boot.steps -o {out}").exit_code == 1
    expect read_file("tv.graph") == television
    expect read_file("boot.steps") == "walk screen\n"
  })
}

// Pointers to the end of an object.

import server/scenarios { run_command, write_file }
import ../main { prints, refuses, with_tool }
import ./fixtures { private_pages }

const tables = """
  readonly channels
    ptr numbers
    ptr numbers+6
  writable limit
    ptr buffer+0x14
  readonly numbers
    u16 1 2 3
  readonly logo align 64
    zeros 70
  writable buffer
    zeros 20
  """

test "end pointers are fixed, counted, traced, walked and dumped" with scenarios {
  with_tool(() => {
    write_file("tv.graph", tables)
    expect run_command("bake tv.graph -o tv.img --page-size 64")
      == prints("5 objects in 5 pages of 64 bytes, 1 with pointers")
    expect run_command("load tv.img --base 0x1000 --walk channels --walk limit --trace")
      == prints("""
        page 3 at 0x10c0 is private
          0x10c0 -> 0x1000
          0x10c8 -> 0x1006
          0x10d0 -> 0x1114
        page 0 at 0x1000 is shared
        page 4 at 0x1100 is shared
        base            0x1000
        private pages   1 of 5 (1 fixed up, 0 only written)
        shared pages    4 (2 read, 2 unused)
        pointers fixed  3
        """)
    expect run_command("load tv.img --base 0x7f0000000000 --dump") == prints("""
      readonly channels align 8
        ptr numbers
        ptr numbers+6
      writable limit align 8
        ptr buffer+20
      readonly numbers align 2
        hex 010002000300
      readonly logo align 64
        zeros 70
      writable buffer align 1
        zeros 20
      """)
  })
}

test "a startup follows an end pointer" with scenarios {
  with_tool(() => {
    write_file("tv.graph", tables)
    write_file("boot.steps", "walk limit 1\n")
    expect run_command("bake tv.graph -o tv.img --page-size 64 --startup boot.steps") == prints("""
      5 objects in 5 pages of 64 bytes, 1 with pointers
      startup uses 2 objects in 2 pages, 1 private
      """)
  })
}

test "a pointer can mark the end of a text, or of its own object" with scenarios {
  with_tool(() => {
    write_file(
      "ring.graph",
      """
        readonly title
          text "Menu"
        writable ring
          ptr ring+27
          ptr ring+26
          ptr title+5
          u8 1 2 3
        """,
    )
    expect run_command("bake ring.graph -o ring.img")
      == prints("2 objects in 2 pages of 4096 bytes, 1 with pointers")
    expect run_command("load ring.img --base 0x40000000 --walk ring --trace --dump") == prints("""
      page 1 at 0x40001000 is private
        0x40001000 -> 0x4000101b
        0x40001008 -> 0x4000101a
        0x40001010 -> 0x40000005
      page 0 at 0x40000000 is shared
      readonly title align 1
        text "Menu"
      writable ring align 8
        ptr ring+27
        ptr ring+26
        ptr title+5
        hex 010203
      """)
  })
}

test "an end on a page's edge leads to no other page, and fits at the highest base" with scenarios {
  with_tool(() => {
    dump = """
      readonly ends align 8
        ptr font+64
        ptr guide+64
      readonly font align 1
        zeros 64
      writable guide align 1
        zeros 64
      """
    write_file("edge.graph", dump)
    expect run_command("bake edge.graph -o edge.img --page-size 64")
      == prints("3 objects in 5 pages of 64 bytes, 1 with pointers")
    expect run_command("load edge.img --base 0xfffffffffffffec0 --walk ends --trace --dump")
      == prints("""
        page 2 at 0xffffffffffffff40 is private
          0xffffffffffffff40 -> 0xffffffffffffff00
          0xffffffffffffff48 -> 0xffffffffffffffc0
        page 0 at 0xfffffffffffffec0 is shared
        page 3 at 0xffffffffffffff80 is shared
        {dump}
        """)
    expect run_command("load edge.img --base 0xffffffffffffff00")
      == refuses("the image doesn't fit between the base and the end of the address space")
  })
}

test "end pointers cost the pages that README.md says" with scenarios {
  (offset, pages, private) = each((4095, 101, 2), (4096, 201, 3))
  var index = "readonly index\n", aligned = ""
  for i in 0..100 {
    index.add("ptr t{i}\nptr t{i}+{offset}\n")
    aligned.add("readonly t{i} align 4096\nzeros 4096\n")
  }

  with_tool(() => {
    write_file("tables.graph", index + aligned)
    expect run_command("bake tables.graph -o tv.img")
      == prints("101 objects in {pages} pages of 4096 bytes, 1 with pointers")

    write_file(
      "two.graph",
      "readonly index\nptr a+{offset}\nwritable a\nzeros 4096\nwritable b\nzeros 4096\n",
    )
    expect run_command("bake two.graph -o tv.img").exit_code == 0
    expect private_pages("--write a --write b")
      == "{private} of {private + 1} (0 fixed up, {private} only written)"
  })
}

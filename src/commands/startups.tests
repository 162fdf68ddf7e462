// Baking for a startup, and loading that image.

import server/scenarios { run_command, write_file }
import ../main { baked_file, prints }
import ./fixtures { bake_menus, with_startup_image }

test "a startup is replayed on the image that was baked for it" with scenarios {
  with_startup_image(() => {
    expect run_command("load tv.img --base 0x1000 --steps boot.steps --trace") == prints("""
      page 5 at 0x1140 is private
      page 2 at 0x1080 is private
        0x1080 -> 0x1000
        0x1088 -> 0x1090
        0x1090 -> 0x10a8
        0x10a0 -> 0x1005
        0x10a8 -> 0x1080
      page 0 at 0x1000 is shared
      page 6 at 0x1180 is shared
      base            0x1000
      private pages   2 of 9 (1 fixed up, 1 only written)
      shared pages    7 (2 read, 5 unused)
      pointers fixed  5
      """)
  })
}

test "other steps run on it too, and its dump keeps the declared order" with scenarios {
  with_startup_image(() => {
    write_file("near.steps", "\u{feff}walk home 0\r\nwalk home 2\r\n")
    write_file("far.steps", "walk home 0x3")
    options = "--page 8 --steps near.steps --read volume --steps far.steps --trace --dump"
    expect run_command("load tv.img --base 0x2000 {options}") == prints("""
      page 8 at 0x2200 is shared
      page 2 at 0x2080 is private
        0x2080 -> 0x2000
        0x2088 -> 0x2090
        0x2090 -> 0x20a8
        0x20a0 -> 0x2005
        0x20a8 -> 0x2080
      page 0 at 0x2000 is shared
      page 3 at 0x20c0 is shared
      page 4 at 0x2100 is shared
      page 5 at 0x2140 is shared
      page 1 at 0x2040 is shared
      readonly home align 8
        ptr title
        ptr cursor
      readonly setup align 8
        ptr help
        ptr home
        zeros 96
      writable cursor align 8
        ptr setup+8
        zeros 4
      readonly help align 1
        zeros 100
      readonly title align 1
        text "Home"
      writable guide align 1
        zeros 128
      writable log align 1
        zeros 70
      writable volume align 1
        hex 14
      writable channel align 2
        hex 0100
      """)
  })
}

test "the dump bakes into the same image, however the steps are split or ordered" with scenarios {
  with_startup_image(() => {
    write_file("menus.graph", run_command("load tv.img --base 64 --dump").stdout)
    write_file("a.steps", "write volume\nread volume\nread log\nread title")
    write_file("b.steps", "walk home 1\nwrite channel\nread channel")
    expect bake_menus(
      "-o again.img --startup a.steps --startup b.steps --startup a.steps"
    ).exit_code == 0
    expect baked_file("again.img") == baked_file("tv.img")
  })
}

// The images that tests on several subjects start from.

import server/scenarios { CommandResult, run_command, write_file }
import ../main { prints, with_tool }

// Pages 0 to 2 have the titles and the font. The menus are on page 3, and the guide runs from there
// to the channels on page 5, with no pointer on page 4. The settings are on page 6.
pub fn with_image(scene: fn()) {
  with_tool(() => {
    expect run_command("bake tv.graph -o tv.img").exit_code == 0
    scene()
  })
}

pub fn private_pages(steps: Str) -> Text {
  run_command("load tv.img --base 4096 {steps}").stdout.lines()[1].trim_prefix("private pages   ")
}

// The title is on page 0, the font on 1 to 3, the menu on 4, the volume on 5, and the guide on the
// last two.
pub fn with_small_image(scene: fn()) {
  with_tool(() => {
    write_file(
      "small.graph",
      """
        readonly menu
          ptr title
          ptr volume
        readonly title
          text "Menu"
        readonly font align 64
          zeros 192
        writable volume
          u8 20
        writable guide align 64
          zeros 128
        """,
    )
    expect run_command("bake small.graph -o small.img --page-size 64")
      == prints("5 objects in 8 pages of 64 bytes, 1 with pointers")
    scene()
  })
}

pub fn load_small(options: Str) -> CommandResult {
  run_command("load small.img --base 0x1000 {options}")
}

const menus = """
  readonly home
    ptr title
    ptr cursor
  readonly setup
    ptr help
    ptr home
    zeros 96
  writable cursor
    ptr setup+8
    u32 0
  readonly help
    zeros 100
  readonly title
    text "Home"
  writable guide
    zeros 128
  writable log
    zeros 70
  writable volume
    u8 20
  writable channel
    u16 1
  """

const boot = "# the first screen\nwrite channel\nwalk home 1\n\nread log\nread volume\n"
  + "write volume  # as it was left\n"

pub fn bake_menus(options: Str) -> CommandResult {
  run_command("bake menus.graph --page-size 64 {options}")
}

pub fn with_startup_image(scene: fn()) {
  with_tool(() => {
    write_file("menus.graph", menus)
    write_file("boot.steps", boot)
    expect bake_menus("-o tv.img --startup boot.steps") == prints("""
      9 objects in 9 pages of 64 bytes, 1 with pointers
      startup uses 6 objects in 4 pages, 2 private
      """)
    scene()
  })
}

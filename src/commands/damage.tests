// Loading an image whose bytes have been changed.

import server/scenarios { CommandResult, run_command, write_file }
import ../main { baked_file, refuses }
import ./fixtures { load_small, private_pages, with_image, with_small_image }

test "a damaged page is reported when it's used" with scenarios {
  with_image(() => {
    var file = baked_file("tv.img")
    file[0x5397] = 0xff
    write_file("tv.img", file)
    expect private_pages("--walk screen") == "1 of 7 (1 fixed up, 0 only written)"
    expect run_command("load tv.img --base 4096 --all")
      == refuses("page 5 is damaged: its chain runs off the end of the page")
  })
}

test "damaged tables get a message" with scenarios {
  with_image(() => {
    // The chain starts follow the seven pages, and the directory follows them.
    file = baked_file("tv.img")
    for (at, message) in [
      (0x7007, "page 3 is damaged: its chain starts outside it"),
      (0x700e + 9, "entry 0 of the image's directory is damaged"),
      (file.size - 17, "the image's tables are incomplete"),
      (file.size - 16, "the image's page size or number of pages is impossible"),
    ] {
      var damaged = copy file
      damaged[at] = 'x'
      write_file("damaged.img", damaged)
      expect run_command("load damaged.img --base 4096") == refuses(message)
    }
  })
}

test "a dump refuses a pointer that the directory leaves out" with scenarios {
  with_image(() => {
    // One flipped bit makes the screen end 16 bytes sooner, before its second pointer.
    var file = baked_file("tv.img")
    file[0x7012] ^= 0x10
    write_file("tv.img", file)
    expect run_command("load tv.img --base 4096 --dump")
      == refuses("page 3 is damaged: it has a pointer that isn't in any object")
  })
}

test "damage is reported without a step's line, and a walk of depth 0 is a read" with scenarios {
  with_small_image(() => {
    // The menu's first pointer now leads to the padding after the title.
    var file = baked_file("small.img")
    file[0x100] = 0x20
    write_file("small.img", file)
    write_file("0.steps", "walk menu 0")
    write_file("1.steps", "walk menu 1")
    expect load_small("--steps 0.steps")
      == CommandResult { stdout: load_small("--read menu").stdout }
    expect load_small("--steps 1.steps")
      == refuses("object menu is damaged: a pointer's target isn't in any object")
  })
}

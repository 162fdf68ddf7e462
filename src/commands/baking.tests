// What `bake` accepts, prints and makes.

import codec
import sha256
import server/scenarios { run_command, write_file }
import ../main { baked_file, prints, with_tool }
import ./fixtures { with_image, with_startup_image }

fn digest_of(name: Str) -> Text { codec.hex(sha256.sha256(baked_file(name))) }

test "bake says what it made" with scenarios {
  with_tool(() => {
    expect run_command("bake tv.graph -o tv.img")
      == prints("13 objects in 7 pages of 4096 bytes, 2 with pointers")
    expect run_command("bake tv.graph -o tv.img --page-size 16384")
      == prints("13 objects in 3 pages of 16384 bytes, 1 with pointers")
  })
}

test "lines may end in CR LF, the last in nothing, and quoted text may hold a CR" with scenarios {
  with_tool(() => {
    write_file(
      "tv.graph",
      "readonly menu\r\n\r\n  ptr title+4  # its end\r\nreadonly title\r\n  text \"a\rb\"",
    )
    write_file("boot.steps", "# boot\r\n \t\r\nwalk menu 1")
    expect run_command("bake tv.graph -o tv.img --startup boot.steps") == prints("""
      2 objects in 2 pages of 4096 bytes, 1 with pointers
      startup uses 2 objects in 2 pages, 1 private
      """)
  })
}

// These digests are of images that were baked before there were end pointers.
test "a graph without end pointers bakes into the same bytes as it always has" with scenarios {
  if each(false, true) {
    with_startup_image(() => {
      expect digest_of("tv.img")
        == "1e88a12353c5619016ff3cebf2047f420fe1e266fe670b9a7a36ed43f5c3b774"
    })
  } else {
    with_image(() => {
      expect digest_of("tv.img")
        == "13ae96309386ddc4cd8330315c1bda55033c0859636751cc4da0602e55d84657"
    })
  }
}

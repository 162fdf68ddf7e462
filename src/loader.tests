import ./baker
import ./samples { Sketch, graph_of }

// Page 0 is constant, pages 1 and 3 have a pointer each, page 2 is between them, and 4 is writable.
fn sample_image() -> Image {
  menu = Sketch {
    is_writable: false,
    alignment_bits: 0,
    fields: [:pointer(1, 2), :filler(120, 0), :pointer(2, 0)],
  }

  title = Sketch { is_writable: false, alignment_bits: 0, fields: [:filler(3, 'a')] }
  volume = Sketch { is_writable: true, alignment_bits: 0, fields: [:filler(1, 20)] }
  baker.bake(graph_of([menu, title, volume]), 64)
}

fn states(loader: Loader) -> Text {
  loader.pages
    .map(page => match page {
      :unused => "."
      :shared => "s"
      :private(_) => "P"
    })
    .join("")
}

test "only a page that's used and has pointers becomes private" {
  baked = sample_image()
  var loader = Loader(baked, 0x1000)
  expect states(loader) == "....."
  loader.touch(3)
  expect states(loader) == "...P."
  for number in 0..5 { loader.touch(number) }
  expect states(loader) == "sPsPs"
  expect loader.used_pages == [3, 0, 1, 2, 4]
}

test "a pointer is fixed once, however often its page is used" {
  baked = sample_image()
  var loader = Loader(baked, 0x1000)
  for _ in 0..3 {
    if each(false, true) { loader.touch_to_write(1) } else { loader.touch(1) }
    expect loader.contents(1).load_le64(0) == 0x1002
    expect loader.fixups(1) == [Fixup { slot: 0, target: 2 }]
  }
}

test "a write makes a page private, and keeps its bytes" {
  baked = sample_image()
  var loader = Loader(baked, 0x1000)
  if each(false, true) { loader.touch(4) }
  loader.touch_to_write(4)
  expect states(loader) == "....P"
  expect loader.contents(4) == baked.page(4)
}

test "the bases that are permitted" {
  baked = sample_image()
  expect Loader(baked, 0) fails :zero
  expect Loader(baked, 0x1008) fails :unaligned
  expect Loader(baked, 0xffff_ffff_ffff_ff00) fails :too_high
  expect Loader(baked, 64) succeeds

  var highest = Loader(baked, 0xffff_ffff_ffff_fec0)
  highest.touch(3)
  expect highest.contents(3).load_le64(0) == 0xffff_ffff_ffff_ffc0
}

test "damage is only found when its page is used" {
  baked = Image { ..sample_image(), chain_starts: [none, 0, none, 8, none] }
  var loader = Loader(baked, 0x1000)
  loader.touch(1)
  expect loader.touch(3) fails DamagedPage { number: 3, damage: :leaves_page }
  expect states(loader) == ".P..."
}

import ./loader { Loader }
import ./readback
import ./samples { Field, Pages, Sketch, graph_of }

test "an object that spans pages has a chain in each page that has its pointers" {
  menu = Sketch {
    is_writable: false,
    alignment_bits: 0,
    fields: [:pointer(1, 2), :filler(8, 1), :pointer(0, 0), :filler(112, 0), :pointer(1, 0)],
  }

  title = Sketch { is_writable: false, alignment_bits: 0, fields: [:filler(3, 'a')] }
  baked = bake(graph_of([menu, title]), 64)
  expect baked.symbols.map(symbol => symbol.offset) == [64, 0]
  expect baked.chain_starts == [none, 0, none, 1]
  expect baked.bytes.starts_with("abc")
  expect baked.bytes.load_le64(64) == 0x2_0000_0002
  expect baked.bytes.load_le64(72) == 0x0807_0605_0403_0201
  expect baked.bytes.load_le64(80) == 64
  expect baked.bytes.load_le64(200) == 0
}

test "a constant shares no page with a pointer or a writable object" (
  sketches: List<Sketch>,
  pages: Pages,
) {
  source = graph_of(sketches)
  baked = bake(source, pages.size)
  var constant_pages = Set<Int>(), other_pages = Set<Int>()
  for i, object in source.objects {
    for at in 0..object.bytes.size {
      page = (baked.symbols[i].offset + at) / pages.size
      is_constant = object.pointers.is_empty() and not object.is_writable
      if is_constant { constant_pages.add(page) } else { other_pages.add(page) }
    }
  }

  expect not constant_pages.has_any(other_pages)
  expect constant_pages.all(page => baked.chain_starts[page] is none)
}

test "an object can be aligned to a page, and no further" {
  icon = Object { name: "icon", is_writable: false, alignment: 128, bytes: [1], pointers: [] }
  expect bake(Graph { objects: [icon] }, 128).page_count() == 1
  expect bake(Graph { objects: [icon] }, 64) fails AlignedBeyondPage { name: "icon" }
}

// The offsets and the image's size, for constants of these sizes and then an object with pointers.
fn layout_with(sizes: [u8], pointers: [Field]) -> (List<Int>, Int) {
  objects = sizes.map(size => List.filled(1, Field.filler(size, 1))) + [copy pointers]
  sketches = objects.map(fields => Sketch { is_writable: false, alignment_bits: 0, fields })
  baked = bake(graph_of(sketches), 64)
  (baked.symbols.map(symbol => Int(symbol.offset)), baked.bytes.size)
}

test "only an end pointer's target gets a spare byte, and just one" {
  expect layout_with([6, 2, 1], [:pointer(0, 5)]) == ([0, 6, 8, 64], 128)
  expect layout_with([6, 2, 1], [:end_pointer(0), :end_pointer(0)]) == ([0, 7, 9, 64], 128)
}

test "a spare byte takes another page if its group or its image would end there" {
  expect layout_with([63], [:end_pointer(0)]) == ([0, 64], 128)
  expect layout_with([64], [:end_pointer(0)]) == ([0, 128], 192)
  expect layout_with([], [:end_pointer(0), :filler(55, 1)]) == ([0], 64)
  expect layout_with([], [:end_pointer(0), :filler(56, 1)]) == ([0], 128)
}

// What a startup does with an object.
type Role = written | only_read | unused

test "objects are where a plain model puts them for any usage, and come back" (
  drawn: List<(Sketch, Role)>,
  pages: Pages,
) {
  source = graph_of(drawn.map(((sketch, _)) => sketch))
  var usage = Usage {}, keys = List<(Int, Int, Int)>()
  for i, (_, role) in drawn {
    if role != :unused { usage.used.add(i) }
    if role == :written { usage.written.add(i) }
    object = source.objects[i]
    group = if object.pointers.size > 0 { 1 } else if object.is_writable { 2 } else { 0 }
    keys.push((group, if role == :only_read and group != 2 { 0 } else { Int(role) }, i))
  }

  baked = bake(source, pages.size, usage)
  pointers = source.objects.flat_map(object => object.pointers)
  var end = 0, last_group = 0
  for (group, _, i) in keys.sorted() {
    offset =
      end.round_up(if group == last_group { source.objects[i].alignment } else { pages.size })
    expect baked.symbols[i].offset == offset
    size = source.objects[i].bytes.size
    has_spare_byte = pointers.any(pointer => pointer.target == i and pointer.target_offset == size)
    end = offset + size + Int(has_spare_byte)
    if has_spare_byte { expect baked.bytes[end - 1] == 0 }
    last_group = group
  }

  expect baked.bytes.size == end.round_up(pages.size)

  var loader = Loader(baked, 1 << 20)
  expect readback.read_graph(edit loader) == source
}

import random
import ./baker
import ./image { Symbol }
import ./samples { Field, Pages, Sketch, graph_of, one_per_page }

type Region = bottom | top | anywhere(u64)

fn permitted_base(baked: Image, region: Region) -> u64 {
  page_size = u64(baked.page_size)
  highest_page = u64.max_value() / page_size - u64(max(baked.page_count() - 1, 0))
  page_size * match region {
    :bottom => 1
    :top => highest_page
    :anywhere(number) => 1 + number % highest_page
  }
}

test "the graph comes back at any base, whatever order its pages are used in" (
  sketches: List<Sketch>,
  pages: Pages,
  region: Region,
  seed: u32,
) {
  source = graph_of(sketches)
  baked = baker.bake(source, pages.size)
  var loader = Loader(baked, permitted_base(baked, region)), rng = random.new(seed)
  for _ in 0..baked.page_count() {
    number = rng.below(baked.page_count())
    if rng.chance(0.25) { loader.touch_to_write(number) } else { loader.touch(number) }
  }

  expect read_graph(edit loader) == source
  expect loader.used_pages.sum(number => loader.fixups(number).size)
    == source.objects.sum(object => object.pointers.size)
}

// Reads an image that has a byte at offset 0 and a pointer to it at 64, with another directory.
fn read_with_directory(entries: [(Int, Int, Int)]) -> Graph {
  symbols = entries.map(((offset, size, alignment)) => Symbol {
    name: "at{offset}",
    is_writable: false,
    alignment,
    offset,
    size,
  })

  baked = Image { ..one_per_page([[:filler(1, 0)], [:pointer(0, 0)]]), symbols }
  var loader = Loader(baked, 64)
  read_graph(edit loader)
}

test "a directory that disagrees with the chains is refused" {
  expect read_with_directory([(0, 1, 1), (64, 8, 8)]) succeeds
  expect read_with_directory([(0, 65, 1), (64, 8, 8)]) fails DamagedObject {
    name: "at64",
    mismatch: :overlap,
  }

  expect read_with_directory([(1, 1, 1), (64, 8, 8)]) fails DamagedObject {
    name: "at64",
    mismatch: :stray_pointer,
  }

  expect read_with_directory([
    (0, 1, 1),
    each((64, 7, 8), (64, 8, 4), (68, 12, 4)),
  ]) fails DamagedObject { mismatch: :misplaced_pointer, .. }
}

// Reads back a pointer to this offset, in an image with objects at 0..3 and 3..5, and then padding.
fn target_of_link(offset: u8) -> (Int, Int)? {
  var objects = List<Sketch>()
  for field in [Field.filler(3, 1), Field.filler(2, 1), Field.pointer(0, 0)] {
    objects.push(Sketch { is_writable: false, alignment_bits: 0, fields: [field] })
  }

  baked = baker.bake(graph_of(objects), 64)
  var bytes = copy baked.bytes
  bytes[64] = offset
  forged = Image { ..baked, bytes }
  var loader = Loader(forged, 64)
  found = read_graph(edit loader) catch DamagedObject { mismatch: :stray_pointer, .. } {
    return none
  }

  pointer = found.objects[2].pointers[0]
  (pointer.target, pointer.target_offset)
}

test target_of_link {
  2  => (0, 2)
  3  => (1, 0)
  5  => (1, 2)
  6  => none
  63 => none
  72 => (2, 8)
  73 => none
}

test "a pointer that's stored just past an object's end isn't in that object" {
  expect read_with_directory([(0, 64, 1)]) fails OrphanPointer { number: 1 }
}

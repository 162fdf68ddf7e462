// Bakes a graph into an image.

import ./chain { Fixup, are_in_order, is_chain }
import ./graph { Graph, Object, Usage }
import ./image { Image, Symbol }
import ./image_file { has_valid_tables }
import ./layout { Group, Layout, Room, Shape, Tier }
import ./layout_rules {
  fits, is_packed, is_placement, keeps_constants_apart, keeps_groups, marks_end, puts_used_first,
  room_of,
}
import ./rules {
  chains_hold_pointers, holds, is_in_fixup, is_listed, is_well_formed, keeps_data,
  lists_every_pointer, lists_only_pointers,
}
import ./units { Offset, PageSize, Slot, pointer_size }

// A base is only aligned to a page, so no stricter alignment can be promised.
pub data AlignedBeyondPage { name: Text }

pub AlignedBeyondPage is Shown {
  fn text(self) -> Text { "object {@name} is aligned to more than a page" }
}

pub fn bake(graph: Graph, page_size: PageSize, usage: Usage = Usage {}) -> Image {
  claim succeeds
    == (fits(graph, usage, page_size)
      and every object in graph.objects { object.alignment <= page_size })
  claim if succeeds { holds(result, graph) and result.page_size == page_size }
  claim if succeeds { keeps_constants_apart(graph, result.offsets(), page_size) }
  claim if succeeds { is_packed(graph, usage, result.offsets(), page_size) }
  claim if succeeds { puts_used_first(graph, usage, result.offsets()) }
  claim if succeeds and is_well_formed(graph) { has_valid_tables(result) }

  if graph.objects.first_where(object => object.alignment > page_size) is some(object) {
    fail AlignedBeyondPage { name: object.name }
  }

  placed = place_objects(graph, usage, page_size)
  var bytes = copy_contents(graph, placed)
  fixups = fixups_by_page(graph, placed, page_size)
  chain_starts = thread_pages(edit bytes, fixups, page_size)
  symbols = List.filled_by(graph.objects.size, i => symbol_of(graph.objects[i], placed.offsets[i]))
  baked = Image { page_size, bytes, chain_starts, symbols }
  prove baked.offsets() == placed.offsets
  prove chains_hold_pointers(baked, graph, fixups)
  prove keeps_data(baked, graph, fixups)
  baked
}

fn place_objects(graph: Graph, usage: Usage, page_size: PageSize) -> Layout {
  claim succeeds == fits(graph, usage, page_size)
  claim if succeeds {
    is_placement(graph, result.offsets, result.size) and result.size % page_size == 0
  }

  claim if succeeds { keeps_constants_apart(graph, result.offsets, page_size) }
  claim if succeeds { is_packed(graph, usage, result.offsets, page_size) }

  rooms = rooms_of(graph)
  shapes = List.filled_by(graph.objects.size, i => shape_of(graph.objects[i], i, rooms[i], usage))
  placed = layout.place(shapes, page_size)

  // These offsets are what shows that the graph fits.
  prove is_placement(graph, placed.offsets, 1 << 32)
    and keeps_groups(graph, usage, placed.offsets, page_size)
  placed
}

// An end pointer's target takes a spare byte after its own. Otherwise the pointer could be the next
// object's address too, or be past the image, where a loader refuses it.
fn rooms_of(graph: Graph) -> List<Room> {
  claim result.size == graph.objects.size and every i, room in result { room == room_of(graph, i) }

  var rooms = graph.objects.map(object => Room(object.bytes.size))
  for count, object in graph.objects {
    for k, pointer in object.pointers {
      invariant are_rooms_up_to(rooms, graph, count, k)

      rooms[pointer.target] = max(rooms[pointer.target], pointer.target_offset + 1)
    }
  }

  rooms
}

// Whether the rooms allow for just the pointers that come before pointer k of object `count`.
spec fn are_rooms_up_to(rooms: [Room], graph: Graph, count: Int, k: Int) -> Bool {
  rooms.size == graph.objects.size and every i, room in rooms {
    is_marked = any j, object in graph.objects {
      any n, pointer in object.pointers {
        (j < count or (j == count and n < k)) and marks_end(graph, pointer, i)
      }
    }

    room == graph.objects[i].bytes.size + if is_marked { 1 } else { 0 }
  }
}

table group_of(has_pointers: Bool, is_writable: Bool) -> Group {
  true  | _     => :relocated
  false | true  => :variable
  false | false => :constant
}

table tier_of(group: Group, is_used: Bool, is_written: Bool) -> Tier {
  _         | false | _    => :unused
  :variable | true  | true => :written_variable
  _         | true  | _    => :used
}

fn shape_of(object: Object, index: Size, room: Room, usage: Usage) -> Shape {
  group = group_of(not object.pointers.is_empty(), object.is_writable)
  tier = tier_of(group, usage.used.has(index), usage.written.has(index))
  Shape { group, tier, room, alignment: object.alignment }
}

fn symbol_of(object: Object, offset: Offset) -> Symbol {
  Symbol {
    name: object.name,
    is_writable: object.is_writable,
    alignment: object.alignment,
    offset,
    size: object.bytes.size,
  }
}

// Whether the first `count` objects' bytes are at their offsets.
spec fn has_contents(bytes: [u8], graph: Graph, offsets: [Offset], count: Int) -> Bool {
  every i in 0..count {
    every at, byte in graph.objects[i].bytes { bytes[offsets[i] + at] == byte }
  }
}

fn copy_contents(graph: Graph, placed: Layout) -> List<u8> {
  proved require is_placement(graph, placed.offsets, placed.size)
  claim result.size == placed.size
    and has_contents(result, graph, placed.offsets, graph.objects.size)

  var bytes = List.filled(placed.size, u8(0))
  for i, object in graph.objects {
    offset = placed.offsets[i]
    bytes[offset..offset + object.bytes.size].copy_from(object.bytes)
  }

  bytes
}

// The indexes of the objects that have pointers, from the lowest offset to the highest.
fn relocated_in_order(graph: Graph, placed: Layout) -> List<Size> {
  proved require is_placement(graph, placed.offsets, placed.size)
  claim every i, object in graph.objects { object.pointers.is_empty() or result.has(i) }
  claim every i in result { i < graph.objects.size }
  claim every count, i in result {
    every j in result[..count] {
      placed.offsets[j] + graph.objects[j].bytes.size <= placed.offsets[i]
    }
  }

  var order = List<Size>()
  for i, object in graph.objects {
    invariant every k, j in order {
      j < i and every earlier in 0..k { order[earlier] < j }
    }

    if not object.pointers.is_empty() { order.push(i) }
  }

  order.sort_by_int(i => placed.offsets[i])
  order
}

fn fixups_by_page(graph: Graph, placed: Layout, page_size: PageSize) -> List<List<Fixup>> {
  proved require is_placement(graph, placed.offsets, placed.size) and placed.size % page_size == 0
  claim every fixups in result { are_in_order(fixups, page_size) }
  claim result.size == placed.size / page_size
  claim lists_every_pointer(result, page_size, graph, placed.offsets)
  claim lists_only_pointers(result, page_size, graph, placed.offsets)

  var pages = List.filled(placed.size / page_size, List<Fixup>())
  order = relocated_in_order(graph, placed)
  spec var done = 0
  for count, i in order {
    invariant are_in_order_below(pages, page_size, done)
    invariant lists_pointers_of(pages, page_size, graph, placed.offsets, order[..count])
    invariant lists_only_pointers(pages, page_size, graph, placed.offsets)
    invariant every j in count..order.size { done <= placed.offsets[order[j]] }

    object = graph.objects[i]
    for k, pointer in object.pointers {
      invariant are_in_order_below(pages, page_size, done)
      invariant lists_pointers_of(pages, page_size, graph, placed.offsets, order[..count])
      invariant lists_only_pointers(pages, page_size, graph, placed.offsets)
      invariant every j in count + 1..order.size { done <= placed.offsets[order[j]] }
      invariant every j in 0..k {
        is_listed(pages, page_size, placed.offsets, i, object.pointers[j])
      }

      invariant k == object.pointers.size or done <= placed.offsets[i] + object.pointers[k].offset

      at = placed.offsets[i] + pointer.offset
      target = placed.offsets[pointer.target] + pointer.target_offset
      pages[at / page_size].push(Fixup { slot: at % page_size / pointer_size, target })
      prove is_listed(pages, page_size, placed.offsets, i, pointer)
      spec done = at + 8
    }
  }

  pages
}

spec fn lists_pointers_of(
  pages: [List<Fixup>],
  page_size: PageSize,
  graph: Graph,
  offsets: [Offset],
  indexes: [Size],
) -> Bool {
  every i in indexes {
    every pointer in graph.objects[i].pointers { is_listed(pages, page_size, offsets, i, pointer) }
  }
}

spec fn are_in_order_below(pages: [List<Fixup>], page_size: PageSize, end: Int) -> Bool {
  every number, fixups in pages {
    are_in_order(fixups, page_size)
      and every fixup in fixups { number * page_size + 8 * fixup.slot + 8 <= end }
  }
}

fn thread_pages(edit bytes: [u8], fixups: [List<Fixup>], page_size: PageSize) -> List<Slot?> {
  proved require every page_fixups in fixups { are_in_order(page_fixups, page_size) }
  proved require bytes.size == fixups.size * page_size
  claim result.size == fixups.size
  claim every at in 0..bytes.size {
    bytes[at] == (old bytes)[at] or is_in_fixup(fixups, page_size, at)
  }

  claim every number, first in result {
    is_chain(bytes.chunk(number, page_size), first, fixups[number])
  }

  var chain_starts = List<Slot?>()
  for number, page_fixups in fixups {
    invariant chain_starts.size == number

    chain_starts.push(chain.thread(edit bytes.chunk(number, page_size), page_fixups))
  }

  chain_starts
}

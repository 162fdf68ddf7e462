// What it means for an image to hold a graph. Nothing here runs: it's for claims.

import ./baker { bake }
import ./chain { Fixup, word_at }
import ./graph { Graph, Object, Pointer, Usage, is_name }
import ./graph_parser { parse }
import ./image { Image, Symbol }
import ./image_file { decode, encode, has_valid_tables }
import ./layout { ends_on_earlier_page }
import ./loader { Loader, used_page_is_fixed }
import ./units { Offset, PageSize }

pub spec fn is_constant(object: Object) -> Bool {
  not object.is_writable and object.pointers.is_empty()
}

// Whether any pointer marks the end of object i.
pub spec fn is_end_marked(graph: Graph, i: Int) -> Bool {
  any object in graph.objects {
    any pointer in object.pointers { marks_end(graph, pointer, i) }
  }
}

pub spec fn marks_end(graph: Graph, pointer: Pointer, i: Int) -> Bool {
  pointer.target == i and pointer.target_offset == graph.objects[i].bytes.size
}

// The bytes that object i takes in an image: its own, and a spare one if its end is marked.
pub spec fn room_of(graph: Graph, i: Int) -> Int {
  graph.objects[i].bytes.size + if is_end_marked(graph, i) { 1 } else { 0 }
}

// Whether each object is aligned, and its room is in an image of this size and clear of the others.
pub spec fn is_placement(graph: Graph, offsets: [Offset], size: Int) -> Bool {
  offsets.size == graph.objects.size and every i, object in graph.objects {
    offsets[i] % object.alignment == 0
      and offsets[i] + room_of(graph, i) <= size
      and every j in 0..i {
        offsets[j] + room_of(graph, j) <= offsets[i] or offsets[i] + room_of(graph, i) <= offsets[j]
      }
  }
}

// Whether no read-only object without pointers shares a page with any other kind of object.
pub spec fn keeps_constants_apart(graph: Graph, offsets: [Offset], page_size: PageSize) -> Bool {
  every i, constant in graph.objects {
    every j, other in graph.objects {
      if is_constant(constant) and not is_constant(other) {
        ends_on_earlier_page(offsets[i], constant.bytes.size, offsets[j], page_size)
      }
    }
  }
}

// Where an object's group comes in an image.
pub spec fn rank_of(object: Object) -> Int {
  if is_constant(object) { 0 } else if object.pointers.size > 0 { 1 } else { 2 }
}

// Whether object i has to come before object j, if they're in the same group.
pub spec fn comes_before(graph: Graph, usage: Usage, i: Size, j: Size) -> Bool {
  if usage.used.has(i) != usage.used.has(j) {
    usage.used.has(i)
  } else if rank_of(graph.objects[i]) == 2
      and usage.used.has(i)
      and usage.written.has(i) != usage.written.has(j) {
    usage.written.has(i)
  } else {
    i < j
  }
}

// Whether no object that's left unused lies before a used one of its group.
pub spec fn puts_used_first(graph: Graph, usage: Usage, offsets: [Offset]) -> Bool {
  every i, object in graph.objects {
    every j, other in graph.objects {
      if rank_of(object) == rank_of(other) and usage.used.has(i) and not usage.used.has(j) {
        offsets[i] + object.bytes.size <= offsets[j]
      }
    }
  }
}

// Whether each group begins on a page after the last one's, and keeps its objects in order.
pub spec fn keeps_groups(
  graph: Graph,
  usage: Usage,
  offsets: [Offset],
  page_size: PageSize,
) -> Bool {
  every i, object in graph.objects {
    every j, other in graph.objects {
      if rank_of(object) < rank_of(other) {
        ends_on_earlier_page(offsets[i], room_of(graph, i), offsets[j], page_size)
      } else {
        rank_of(object) > rank_of(other)
          or not comes_before(graph, usage, i, j)
          or offsets[i] + room_of(graph, i) <= offsets[j]
      }
    }
  }
}

// Whether there's any way to lay the graph out in its groups, within 4 GiB.
pub spec fn fits(graph: Graph, usage: Usage, page_size: PageSize) -> Bool {
  any offsets: [Offset] {
    is_placement(graph, offsets, 1 << 32) and keeps_groups(graph, usage, offsets, page_size)
  }
}

// Whether the objects are in their groups, and no such layout has any of them at a lower offset.
pub spec fn is_packed(graph: Graph, usage: Usage, offsets: [Offset], page_size: PageSize) -> Bool {
  keeps_groups(graph, usage, offsets, page_size) and every other: [Offset] {
    if is_placement(graph, other, 1 << 32) and keeps_groups(graph, usage, other, page_size) {
      every i in 0..graph.objects.size { offsets[i] <= other[i] }
    }
  }
}

// Whether a fix-up in the page that begins at `page_start` stands for this pointer of object i.
pub spec fn stands_for(
  fixup: Fixup,
  page_start: Int,
  offsets: [Offset],
  i: Int,
  pointer: Pointer,
) -> Bool {
  page_start + 8 * fixup.slot == offsets[i] + pointer.offset
    and fixup.target == offsets[pointer.target] + pointer.target_offset
}

// Whether this pointer of object i is among the fix-ups of its page.
pub spec fn is_listed(
  pages: [List<Fixup>],
  page_size: PageSize,
  offsets: [Offset],
  i: Int,
  pointer: Pointer,
) -> Bool {
  number = (offsets[i] + pointer.offset) / page_size
  any fixup in pages[number] { stands_for(fixup, number * page_size, offsets, i, pointer) }
}

// Whether each pointer has a fix-up.
pub spec fn lists_every_pointer(
  pages: [List<Fixup>],
  page_size: PageSize,
  graph: Graph,
  offsets: [Offset],
) -> Bool {
  every i in 0..graph.objects.size {
    every pointer in graph.objects[i].pointers { is_listed(pages, page_size, offsets, i, pointer) }
  }
}

// Whether each fix-up stands for one of the graph's pointers.
pub spec fn lists_only_pointers(
  pages: [List<Fixup>],
  page_size: PageSize,
  graph: Graph,
  offsets: [Offset],
) -> Bool {
  every number, fixups in pages {
    every fixup in fixups {
      any i, object in graph.objects {
        any pointer in object.pointers {
          stands_for(fixup, number * page_size, offsets, i, pointer)
        }
      }
    }
  }
}

// Whether the first `count` objects' bytes are at their offsets.
pub spec fn has_contents(bytes: [u8], graph: Graph, offsets: [Offset], count: Int) -> Bool {
  every i in 0..count {
    every at, byte in graph.objects[i].bytes { bytes[offsets[i] + at] == byte }
  }
}

// Whether the image's chains are `pages`, and those are exactly the graph's pointers.
pub spec fn chains_hold_pointers(image: Image, graph: Graph, pages: [List<Fixup>]) -> Bool {
  pages.size == image.page_count()
    and every number, fixups in pages { image.has_chain(number, fixups) }
    and lists_every_pointer(pages, image.page_size, graph, image.offsets())
    and lists_only_pointers(pages, image.page_size, graph, image.offsets())
}

pub spec fn is_in_pointer(object: Object, at: Int) -> Bool {
  any pointer in object.pointers { pointer.offset <= at < pointer.offset + 8 }
}

// Whether the image's byte at this offset is part of a fix-up's slot.
pub spec fn is_in_fixup(pages: [List<Fixup>], page_size: PageSize, at: Int) -> Bool {
  any fixup in pages[at / page_size] { fixup.slot == at % page_size / 8 }
}

// Whether each byte that isn't part of a pointer is in its place, where no fix-up will change it.
pub spec fn keeps_data(image: Image, graph: Graph, pages: [List<Fixup>]) -> Bool {
  every i, object in graph.objects {
    every k, byte in object.bytes {
      at = image.offsets()[i] + k
      is_in_pointer(object, k)
        or (image.bytes[at] == byte and not is_in_fixup(pages, image.page_size, at))
    }
  }
}

// Whether the directory lists the graph's objects, in order. The steps and a dump go by it.
pub spec fn describes_objects(symbols: [Symbol], graph: Graph) -> Bool {
  symbols.size == graph.objects.size and every i, object in graph.objects {
    symbols[i].name == object.name
      and symbols[i].size == object.bytes.size
      and symbols[i].alignment == object.alignment
      and symbols[i].is_writable == object.is_writable
  }
}

pub spec fn holds(image: Image, graph: Graph) -> Bool {
  describes_objects(image.symbols, graph)
    and is_placement(graph, image.offsets(), image.bytes.size)
    and any pages: [List<Fixup>] {
      chains_hold_pointers(image, graph, pages) and keeps_data(image, graph, pages)
    }
}

// Whether each object's bytes are zero where its pointers are.
pub spec fn has_blank_pointers(graph: Graph) -> Bool {
  every object in graph.objects {
    every at, byte in object.bytes { byte == 0 or not is_in_pointer(object, at) }
  }
}

pub spec fn has_distinct_names(graph: Graph) -> Bool {
  every j, object in graph.objects {
    every i in 0..j { graph.objects[i].name != object.name }
  }
}

// What a graph needs beyond its type's rules, to come back from a file just as it was.
pub spec fn is_well_formed(graph: Graph) -> Bool {
  has_distinct_names(graph)
    and has_blank_pointers(graph)
    and every object in graph.objects { is_name(object.name) }
}

// Whether any of the graph's pointers is in this page.
pub spec fn has_pointer_in(image: Image, graph: Graph, number: Int) -> Bool {
  any i, object in graph.objects {
    any pointer in object.pointers {
      (image.symbols[i].offset + pointer.offset) / image.page_size == number
    }
  }
}

pub proof fn chains_are_where_pointers_are(image: Image, graph: Graph) {
  require holds(image, graph)
  claim every number, first in image.chain_starts {
    (first is not none) == has_pointer_in(image, graph, number)
  }
}

// Whether the offset is in object i, or is at its end and in no other.
pub spec fn points_to(image: Image, offset: Int, i: Int) -> Bool {
  symbol = image.symbols[i]
  symbol.offset <= offset < symbol.offset + symbol.size
    or (offset == symbol.offset + symbol.size
      and every other in image.symbols { not other.offset <= offset < other.offset + other.size })
}

// Whether the address alone tells what each of this object's pointers points to.
pub spec fn has_clear_targets(image: Image, object: Object) -> Bool {
  every pointer in object.pointers {
    points_to(image, image.symbols[pointer.target].offset + pointer.target_offset, pointer.target)
  }
}

pub proof fn targets_are_clear(image: Image, graph: Graph, i: Size) {
  require holds(image, graph) and i < graph.objects.size
  claim has_clear_targets(image, graph.objects[i])
}

// All that the claims about decoding, loading, the steps and reading back ask of an image.
pub spec fn is_baked_from(image: Image, graph: Graph) -> Bool {
  is_well_formed(graph)
    and holds(image, graph)
    and keeps_constants_apart(graph, image.offsets(), image.page_size)
    and has_valid_tables(image)
}

// Whatever is baked from text comes back from its file unchanged, so those claims apply to it.
pub proof fn image_survives_its_file(text: [u8], page_size: PageSize, usage: Usage) {
  claim if parse(text) returns graph and bake(graph, page_size, usage) returns baked {
    decode(encode(baked)) == baked and is_baked_from(baked, graph)
  }
}

// A Loader can have any permitted base and any history, so these three cover every order of
// touches. In each, `at` is an offset in the image that belongs to object i.
pub proof fn pointers_reach_their_targets(
  loader: Loader,
  graph: Graph,
  i: Size,
  pointer: Pointer,
  at: Offset,
) {
  spec page_size = loader.image.page_size
  spec offsets = loader.image.offsets()

  require holds(loader.image, graph) and i < graph.objects.size
  require graph.objects[i].pointers.has(pointer) and at == offsets[i] + pointer.offset
  require loader.pages[at / page_size] is not :unused

  claim word_at(loader.contents(at / page_size), at % page_size / 8)
    == loader.base + offsets[pointer.target] + pointer.target_offset

  used_page_is_fixed(loader, at / page_size)
}

pub proof fn end_pointers_mark_ends(
  loader: Loader,
  graph: Graph,
  i: Size,
  pointer: Pointer,
  at: Offset,
) {
  spec image = loader.image
  spec target = image.symbols[pointer.target]
  spec address = word_at(loader.contents(at / image.page_size), at % image.page_size / 8)

  require holds(image, graph) and i < graph.objects.size
  require graph.objects[i].pointers.has(pointer) and at == image.offsets()[i] + pointer.offset
  require marks_end(graph, pointer, pointer.target) and loader.has_used(at / image.page_size)

  claim address == loader.base + target.offset + target.size

  // It can't be taken for a pointer to anything else, in the image or beyond it.
  claim address < loader.base + image.bytes.size
  claim every symbol in image.symbols {
    not symbol.offset <= address - loader.base < symbol.offset + symbol.size
  }

  pointers_reach_their_targets(loader, graph, i, pointer, at)
}

pub proof fn data_is_unchanged(loader: Loader, graph: Graph, i: Size, k: Size, at: Offset) {
  spec page_size = loader.image.page_size

  require holds(loader.image, graph) and i < graph.objects.size
  require k < graph.objects[i].bytes.size and at == loader.image.offsets()[i] + k
  require not is_in_pointer(graph.objects[i], k)
  require loader.pages[at / page_size] is not :unused

  claim loader.contents(at / page_size)[at % page_size] == graph.objects[i].bytes[k]

  used_page_is_fixed(loader, at / page_size)
}

// Whether the pointers that were fixed in object i's part of a page are exactly those that it has.
pub spec fn matches_fixups(loader: Loader, graph: Graph, i: Size, number: Size) -> Bool {
  offsets = loader.image.offsets()
  page_start = number * loader.image.page_size
  every pointer in graph.objects[i].pointers {
    if page_start <= offsets[i] + pointer.offset < page_start + loader.image.page_size {
      any fixup in loader.fixups(number) { stands_for(fixup, page_start, offsets, i, pointer) }
    }
  }
    and every fixup in loader.fixups(number) {
      at = page_start + 8 * fixup.slot
      if offsets[i] < at + 8 and at < offsets[i] + graph.objects[i].bytes.size {
        any pointer in graph.objects[i].pointers {
          stands_for(fixup, page_start, offsets, i, pointer)
        }
      }
    }
}

pub proof fn fixups_are_pointers(loader: Loader, graph: Graph, i: Size, number: Size) {
  require holds(loader.image, graph) and i < graph.objects.size
  require number < loader.pages.size and loader.has_used(number)
  claim matches_fixups(loader, graph, i, number)

  fixups_are_the_chain(loader, number)

  spec offsets = loader.image.offsets()

  // A fix-up that stands for another object's pointer is inside that object, and so not in this
  // one.
  prove every j, other in graph.objects {
    every pointer in other.pointers {
      at = offsets[j] + pointer.offset
      j == i or at + 8 <= offsets[i] or offsets[i] + graph.objects[i].bytes.size <= at
    }
  }

  prove every fixup in loader.fixups(number) {
    any j, other in graph.objects {
      any pointer in other.pointers {
        stands_for(fixup, number * loader.image.page_size, offsets, j, pointer)
      }
    }
  }
}

// Whether each pointer that was fixed in this page begins inside some object.
pub spec fn are_fixups_in_objects(loader: Loader, number: Size) -> Bool {
  every fixup in loader.fixups(number) {
    at = number * loader.image.page_size + 8 * fixup.slot
    any symbol in loader.image.symbols { symbol.offset <= at < symbol.offset + symbol.size }
  }
}

pub proof fn fixups_are_in_objects(loader: Loader, graph: Graph, number: Size) {
  require holds(loader.image, graph) and number < loader.pages.size and loader.has_used(number)
  claim are_fixups_in_objects(loader, number)

  fixups_are_the_chain(loader, number)
  spec offsets = loader.image.offsets()
  prove every fixup in loader.fixups(number) {
    any j, other in graph.objects {
      any pointer in other.pointers {
        stands_for(fixup, number * loader.image.page_size, offsets, j, pointer)
      }
    }
  }
}

proof fn fixups_are_the_chain(loader: Loader, number: Size) {
  require number < loader.pages.size and loader.has_used(number)

  claim every fixups: [Fixup] {
    if loader.image.has_chain(number, fixups) { fixups == loader.fixups(number) }
  } by {
    chain.chain_is_unique(
      loader.image.page(number),
      loader.image.chain_starts[number],
      fixups,
      loader.fixups(number),
    )
  }
}

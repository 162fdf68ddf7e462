// The main statements about a baked image, and then the terms that they use. Those about where its
// objects lie are in layout_rules.stet. Nothing here runs: it's for claims.

import ./baker { bake }
import ./chain { Fixup, word_at }
import ./graph { Graph, Object, Pointer, Usage, is_name }
import ./graph_parser { parse }
import ./image { Image, Symbol }
import ./image_file { decode, encode, has_valid_tables }
import ./layout_rules { is_placement, keeps_constants_apart, marks_end }
import ./loader { Loader, used_page_is_fixed }
import ./units { Offset, PageSize }

// Whatever is baked from text comes back from its file unchanged, and holds the parsed graph.
pub proof fn image_survives_its_file(text: [u8], page_size: PageSize, usage: Usage) {
  claim if parse(text) returns graph and bake(graph, page_size, usage) returns baked {
    decode(encode(baked)) == baked and is_baked_from(baked, graph)
  }
}

// A Loader can have any permitted base and any history, so these three cover every order of
// touches. In each, `at` is an offset in the image that belongs to object i.
pub proof fn pointers_reach_their_targets(
  loader: Loader,
  graph: Graph,
  i: Size,
  pointer: Pointer,
  at: Offset,
) {
  spec page_size = loader.image.page_size
  spec offsets = loader.image.offsets()

  require holds(loader.image, graph) and i < graph.objects.size
  require graph.objects[i].pointers.has(pointer) and at == offsets[i] + pointer.offset
  require loader.pages[at / page_size] is not :unused

  claim word_at(loader.contents(at / page_size), at % page_size / 8)
    == loader.base + offsets[pointer.target] + pointer.target_offset

  used_page_is_fixed(loader, at / page_size)
}

pub proof fn end_pointers_mark_ends(
  loader: Loader,
  graph: Graph,
  i: Size,
  pointer: Pointer,
  at: Offset,
) {
  spec image = loader.image
  spec target = image.symbols[pointer.target]
  spec address = word_at(loader.contents(at / image.page_size), at % image.page_size / 8)

  require holds(image, graph) and i < graph.objects.size
  require graph.objects[i].pointers.has(pointer) and at == image.offsets()[i] + pointer.offset
  require marks_end(graph, pointer, pointer.target) and loader.has_used(at / image.page_size)

  claim address == loader.base + target.offset + target.size

  // It can't be taken for a pointer to anything else, in the image or beyond it.
  claim address < loader.base + image.bytes.size
  claim every symbol in image.symbols {
    not symbol.offset <= address - loader.base < symbol.offset + symbol.size
  }

  pointers_reach_their_targets(loader, graph, i, pointer, at)
}

pub proof fn data_is_unchanged(loader: Loader, graph: Graph, i: Size, k: Size, at: Offset) {
  spec page_size = loader.image.page_size

  require holds(loader.image, graph) and i < graph.objects.size
  require k < graph.objects[i].bytes.size and at == loader.image.offsets()[i] + k
  require not is_in_pointer(graph.objects[i], k)
  require loader.pages[at / page_size] is not :unused

  claim loader.contents(at / page_size)[at % page_size] == graph.objects[i].bytes[k]

  used_page_is_fixed(loader, at / page_size)
}

// All that the claims about decoding, loading, the steps and reading back ask of an image.
pub spec fn is_baked_from(image: Image, graph: Graph) -> Bool {
  is_well_formed(graph)
    and holds(image, graph)
    and keeps_constants_apart(graph, image.offsets(), image.page_size)
    and has_valid_tables(image)
}

// Whether the image has each of the graph's objects, with its data and its pointers.
pub spec fn holds(image: Image, graph: Graph) -> Bool {
  describes_objects(image.symbols, graph)
    and is_placement(graph, image.offsets(), image.bytes.size)
    and any pages: [List<Fixup>] {
      chains_hold_pointers(image, graph, pages) and keeps_data(image, graph, pages)
    }
}

// Whether the directory lists the graph's objects, in order. The steps and a dump go by it.
pub spec fn describes_objects(symbols: [Symbol], graph: Graph) -> Bool {
  symbols.size == graph.objects.size and every i, object in graph.objects {
    symbols[i].name == object.name
      and symbols[i].size == object.bytes.size
      and symbols[i].alignment == object.alignment
      and symbols[i].is_writable == object.is_writable
  }
}

// Whether the image's chains are `pages`, and those are exactly the graph's pointers.
pub spec fn chains_hold_pointers(image: Image, graph: Graph, pages: [List<Fixup>]) -> Bool {
  pages.size == image.page_count()
    and every number, fixups in pages { image.has_chain(number, fixups) }
    and lists_every_pointer(pages, image.page_size, graph, image.offsets())
    and lists_only_pointers(pages, image.page_size, graph, image.offsets())
}

// Whether each pointer has a fix-up.
pub spec fn lists_every_pointer(
  pages: [List<Fixup>],
  page_size: PageSize,
  graph: Graph,
  offsets: [Offset],
) -> Bool {
  every i in 0..graph.objects.size {
    every pointer in graph.objects[i].pointers { is_listed(pages, page_size, offsets, i, pointer) }
  }
}

// Whether each fix-up is for one of the graph's pointers.
pub spec fn lists_only_pointers(
  pages: [List<Fixup>],
  page_size: PageSize,
  graph: Graph,
  offsets: [Offset],
) -> Bool {
  every number, fixups in pages {
    every fixup in fixups {
      any i, object in graph.objects {
        any pointer in object.pointers {
          is_fixup_for(fixup, number * page_size, offsets, i, pointer)
        }
      }
    }
  }
}

// Whether this pointer of object i is among the fix-ups of its page.
pub spec fn is_listed(
  pages: [List<Fixup>],
  page_size: PageSize,
  offsets: [Offset],
  i: Int,
  pointer: Pointer,
) -> Bool {
  number = (offsets[i] + pointer.offset) / page_size
  any fixup in pages[number] { is_fixup_for(fixup, number * page_size, offsets, i, pointer) }
}

// Whether a fix-up in the page that begins at `page_start` is for this pointer of object i.
pub spec fn is_fixup_for(
  fixup: Fixup,
  page_start: Int,
  offsets: [Offset],
  i: Int,
  pointer: Pointer,
) -> Bool {
  page_start + 8 * fixup.slot == offsets[i] + pointer.offset
    and fixup.target == offsets[pointer.target] + pointer.target_offset
}

// Whether each byte that isn't part of a pointer is in its place, where no fix-up will change it.
pub spec fn keeps_data(image: Image, graph: Graph, pages: [List<Fixup>]) -> Bool {
  every i, object in graph.objects {
    every k, byte in object.bytes {
      at = image.offsets()[i] + k
      is_in_pointer(object, k)
        or (image.bytes[at] == byte and not is_in_fixup(pages, image.page_size, at))
    }
  }
}

pub spec fn is_in_pointer(object: Object, at: Int) -> Bool {
  any pointer in object.pointers { pointer.offset <= at < pointer.offset + 8 }
}

// Whether the image's byte at this offset is part of a fix-up's slot.
pub spec fn is_in_fixup(pages: [List<Fixup>], page_size: PageSize, at: Int) -> Bool {
  any fixup in pages[at / page_size] { fixup.slot == at % page_size / 8 }
}

// Whether any of the graph's pointers is in this page.
pub spec fn has_pointer_in(image: Image, graph: Graph, number: Int) -> Bool {
  any i, object in graph.objects {
    any pointer in object.pointers {
      (image.symbols[i].offset + pointer.offset) / image.page_size == number
    }
  }
}

// What a graph needs beyond its type's rules, to come back from a file just as it was.
pub spec fn is_well_formed(graph: Graph) -> Bool {
  has_distinct_names(graph)
    and has_blank_pointers(graph)
    and every object in graph.objects { is_name(object.name) }
}

pub spec fn has_distinct_names(graph: Graph) -> Bool {
  every j, object in graph.objects {
    every i in 0..j { graph.objects[i].name != object.name }
  }
}

// Whether each object's bytes are zero where its pointers are.
pub spec fn has_blank_pointers(graph: Graph) -> Bool {
  every object in graph.objects {
    every at, byte in object.bytes { byte == 0 or not is_in_pointer(object, at) }
  }
}

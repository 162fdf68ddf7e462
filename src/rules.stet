// What it means for an image to hold a graph. Nothing here runs: it's for claims.

import ./chain { Fixup }
import ./graph { Graph, Object, Pointer }
import ./image { Image }
import ./layout { ends_on_earlier_page }
import ./units { Offset, PageSize }

pub spec fn is_constant(object: Object) -> Bool {
  not object.is_writable and object.pointers.is_empty()
}

// Whether each object is aligned, inside an image of this size, and clear of the others.
pub spec fn is_placement(graph: Graph, offsets: [Offset], size: Int) -> Bool {
  offsets.size == graph.objects.size and every i, object in graph.objects {
    offsets[i] % object.alignment == 0
      and offsets[i] + object.bytes.size <= size
      and every j in 0..i {
        offsets[j] + graph.objects[j].bytes.size <= offsets[i]
          or offsets[i] + object.bytes.size <= offsets[j]
      }
  }
}

// Whether no read-only object without pointers shares a page with any other kind of object.
pub spec fn keeps_constants_apart(graph: Graph, offsets: [Offset], page_size: PageSize) -> Bool {
  every i, constant in graph.objects {
    every j, other in graph.objects {
      if is_constant(constant) and not is_constant(other) {
        ends_on_earlier_page(offsets[i], constant.bytes.size, offsets[j], page_size)
      }
    }
  }
}

// Whether the objects with pointers are in the graph's order.
pub spec fn keeps_pointers_in_order(graph: Graph, offsets: [Offset]) -> Bool {
  every i, object in graph.objects {
    every j in 0..i {
      if object.pointers.size > 0 and graph.objects[j].pointers.size > 0 {
        offsets[j] + graph.objects[j].bytes.size <= offsets[i]
      }
    }
  }
}

// Whether a fix-up in the page that begins at `page_start` stands for this pointer of object i.
pub spec fn stands_for(
  fixup: Fixup,
  page_start: Int,
  offsets: [Offset],
  i: Int,
  pointer: Pointer,
) -> Bool {
  page_start + 8 * fixup.slot == offsets[i] + pointer.offset
    and fixup.target == offsets[pointer.target] + pointer.target_offset
}

// Whether this pointer of object i is among the fix-ups of its page.
pub spec fn is_listed(
  pages: [List<Fixup>],
  page_size: PageSize,
  offsets: [Offset],
  i: Int,
  pointer: Pointer,
) -> Bool {
  number = (offsets[i] + pointer.offset) / page_size
  any fixup in pages[number] { stands_for(fixup, number * page_size, offsets, i, pointer) }
}

// Whether each pointer of the first `count` objects has a fix-up.
pub spec fn lists_every_pointer(
  pages: [List<Fixup>],
  page_size: PageSize,
  graph: Graph,
  offsets: [Offset],
  count: Int,
) -> Bool {
  every i in 0..count {
    every pointer in graph.objects[i].pointers { is_listed(pages, page_size, offsets, i, pointer) }
  }
}

// Whether each fix-up stands for one of the graph's pointers.
pub spec fn lists_only_pointers(
  pages: [List<Fixup>],
  page_size: PageSize,
  graph: Graph,
  offsets: [Offset],
) -> Bool {
  every number, fixups in pages {
    every fixup in fixups {
      any i, object in graph.objects {
        any pointer in object.pointers {
          stands_for(fixup, number * page_size, offsets, i, pointer)
        }
      }
    }
  }
}

// Whether the first `count` objects' bytes are at their offsets.
pub spec fn has_contents(bytes: [u8], graph: Graph, offsets: [Offset], count: Int) -> Bool {
  every i in 0..count {
    every at, byte in graph.objects[i].bytes { bytes[offsets[i] + at] == byte }
  }
}

// Whether the image's chains are `pages`, and those are exactly the graph's pointers.
pub spec fn chains_hold_pointers(image: Image, graph: Graph, pages: [List<Fixup>]) -> Bool {
  pages.size == image.page_count()
    and every number, fixups in pages { image.has_chain(number, fixups) }
    and lists_every_pointer(pages, image.page_size, graph, image.offsets(), graph.objects.size)
    and lists_only_pointers(pages, image.page_size, graph, image.offsets())
}

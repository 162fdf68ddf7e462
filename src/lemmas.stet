// What follows from `rules.holds`, in the forms that the proofs about a loaded image need.

import ./chain { Fixup }
import ./graph { Graph, Object }
import ./image { Image }
import ./loader { Loader }
import ./rules { has_pointer_in, holds, is_fixup_for }

pub proof fn chains_are_where_pointers_are(image: Image, graph: Graph) {
  require holds(image, graph)
  claim every number, first in image.chain_starts {
    (first is not none) == has_pointer_in(image, graph, number)
  }
}

// Whether the offset is in object i, or is at its end and in no other.
pub spec fn points_to(image: Image, offset: Int, i: Int) -> Bool {
  symbol = image.symbols[i]
  symbol.offset <= offset < symbol.offset + symbol.size
    or (offset == symbol.offset + symbol.size
      and every other in image.symbols { not other.offset <= offset < other.offset + other.size })
}

// Whether the address alone tells what each of this object's pointers points to.
pub spec fn has_clear_targets(image: Image, object: Object) -> Bool {
  every pointer in object.pointers {
    points_to(image, image.symbols[pointer.target].offset + pointer.target_offset, pointer.target)
  }
}

pub proof fn targets_are_clear(image: Image, graph: Graph, i: Size) {
  require holds(image, graph) and i < graph.objects.size
  claim has_clear_targets(image, graph.objects[i])
}

// Whether the pointers that were fixed in object i's part of a page are exactly those that it has.
pub spec fn matches_fixups(loader: Loader, graph: Graph, i: Size, number: Size) -> Bool {
  offsets = loader.image.offsets()
  page_start = number * loader.image.page_size
  every pointer in graph.objects[i].pointers {
    if page_start <= offsets[i] + pointer.offset < page_start + loader.image.page_size {
      any fixup in loader.fixups(number) { is_fixup_for(fixup, page_start, offsets, i, pointer) }
    }
  }
    and every fixup in loader.fixups(number) {
      at = page_start + 8 * fixup.slot
      if offsets[i] < at + 8 and at < offsets[i] + graph.objects[i].bytes.size {
        any pointer in graph.objects[i].pointers {
          is_fixup_for(fixup, page_start, offsets, i, pointer)
        }
      }
    }
}

pub proof fn fixups_are_pointers(loader: Loader, graph: Graph, i: Size, number: Size) {
  require holds(loader.image, graph) and i < graph.objects.size
  require number < loader.pages.size and loader.has_used(number)
  claim matches_fixups(loader, graph, i, number)

  fixups_are_the_chain(loader, number)
  fixups_come_from_graph(loader, graph, number)

  spec offsets = loader.image.offsets()

  // A fix-up for another object's pointer is inside that object, and so not in this one.
  prove every j, other in graph.objects {
    every pointer in other.pointers {
      at = offsets[j] + pointer.offset
      j == i or at + 8 <= offsets[i] or offsets[i] + graph.objects[i].bytes.size <= at
    }
  }
}

// Whether each pointer that was fixed in this page begins inside some object.
pub spec fn are_fixups_in_objects(loader: Loader, number: Size) -> Bool {
  every fixup in loader.fixups(number) {
    at = number * loader.image.page_size + 8 * fixup.slot
    any symbol in loader.image.symbols { symbol.offset <= at < symbol.offset + symbol.size }
  }
}

pub proof fn fixups_are_in_objects(loader: Loader, graph: Graph, number: Size) {
  require holds(loader.image, graph) and number < loader.pages.size and loader.has_used(number)
  claim are_fixups_in_objects(loader, number)

  fixups_come_from_graph(loader, graph, number)
}

// Each pointer that was fixed in a page is one of the graph's.
proof fn fixups_come_from_graph(loader: Loader, graph: Graph, number: Size) {
  spec offsets = loader.image.offsets()

  require holds(loader.image, graph) and number < loader.pages.size and loader.has_used(number)

  claim every fixup in loader.fixups(number) {
    any j, other in graph.objects {
      any pointer in other.pointers {
        is_fixup_for(fixup, number * loader.image.page_size, offsets, j, pointer)
      }
    }
  }

  fixups_are_the_chain(loader, number)
}

proof fn fixups_are_the_chain(loader: Loader, number: Size) {
  require number < loader.pages.size and loader.has_used(number)

  claim every fixups: [Fixup] {
    if loader.image.has_chain(number, fixups) { fixups == loader.fixups(number) }
  } by {
    chain.chain_is_unique(
      loader.image.page(number),
      loader.image.chain_starts[number],
      fixups,
      loader.fixups(number),
    )
  }
}

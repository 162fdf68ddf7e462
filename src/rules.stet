// What it means for an image to hold a graph. Nothing here runs: it's for claims.

import ./chain { Fixup }
import ./graph { Graph, Object, Pointer }
import ./layout { ends_on_earlier_page }
import ./units { Offset, PageSize }

pub spec fn is_constant(object: Object) -> Bool {
  not object.is_writable and object.pointers.is_empty()
}

// Whether each object is aligned, inside an image of this size, and clear of the others.
pub spec fn is_placement(graph: Graph, offsets: [Offset], size: Int) -> Bool {
  offsets.size == graph.objects.size and every i, object in graph.objects {
    offsets[i] % object.alignment == 0
      and offsets[i] + object.bytes.size <= size
      and every j in 0..i {
        offsets[j] + graph.objects[j].bytes.size <= offsets[i]
          or offsets[i] + object.bytes.size <= offsets[j]
      }
  }
}

// Whether no read-only object without pointers shares a page with any other kind of object.
pub spec fn keeps_constants_apart(graph: Graph, offsets: [Offset], page_size: PageSize) -> Bool {
  every i, constant in graph.objects {
    every j, other in graph.objects {
      if is_constant(constant) and not is_constant(other) {
        ends_on_earlier_page(offsets[i], constant.bytes.size, offsets[j], page_size)
      }
    }
  }
}

// Whether the objects with pointers are in the graph's order.
pub spec fn keeps_pointers_in_order(graph: Graph, offsets: [Offset]) -> Bool {
  every i, object in graph.objects {
    every j in 0..i {
      if object.pointers.size > 0 and graph.objects[j].pointers.size > 0 {
        offsets[j] + graph.objects[j].bytes.size <= offsets[i]
      }
    }
  }
}

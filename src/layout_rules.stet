// Where a graph's objects have to lie in its image. Nothing here runs: it's for claims.

import ./graph { Graph, Object, Pointer, Usage }
import ./layout { ends_on_earlier_page }
import ./units { Offset, PageSize }

// Whether no read-only object without pointers shares a page with any other kind of object.
pub spec fn keeps_constants_apart(graph: Graph, offsets: [Offset], page_size: PageSize) -> Bool {
  every i, constant in graph.objects {
    every j, other in graph.objects {
      if is_constant(constant) and not is_constant(other) {
        ends_on_earlier_page(offsets[i], constant.bytes.size, offsets[j], page_size)
      }
    }
  }
}

// Whether no object that's left unused lies before a used one of its group.
pub spec fn puts_used_first(graph: Graph, usage: Usage, offsets: [Offset]) -> Bool {
  every i, object in graph.objects {
    every j, other in graph.objects {
      if rank_of(object) == rank_of(other) and usage.used.has(i) and not usage.used.has(j) {
        offsets[i] + object.bytes.size <= offsets[j]
      }
    }
  }
}

// Whether the objects are in their groups, and no such layout has any of them at a lower offset.
pub spec fn is_packed(graph: Graph, usage: Usage, offsets: [Offset], page_size: PageSize) -> Bool {
  keeps_groups(graph, usage, offsets, page_size) and every other: [Offset] {
    if is_placement(graph, other, 1 << 32) and keeps_groups(graph, usage, other, page_size) {
      every i in 0..graph.objects.size { offsets[i] <= other[i] }
    }
  }
}

// Whether there's any way to lay the graph out in its groups, within 4 GiB.
pub spec fn fits(graph: Graph, usage: Usage, page_size: PageSize) -> Bool {
  any offsets: [Offset] {
    is_placement(graph, offsets, 1 << 32) and keeps_groups(graph, usage, offsets, page_size)
  }
}

// Whether each object is aligned, and its room is in an image of this size and clear of the others.
pub spec fn is_placement(graph: Graph, offsets: [Offset], size: Int) -> Bool {
  offsets.size == graph.objects.size and every i, object in graph.objects {
    offsets[i] % object.alignment == 0
      and offsets[i] + room_of(graph, i) <= size
      and every j in 0..i {
        offsets[j] + room_of(graph, j) <= offsets[i] or offsets[i] + room_of(graph, i) <= offsets[j]
      }
  }
}

// Whether each group begins on a page after the last one's, and keeps its objects in order.
pub spec fn keeps_groups(
  graph: Graph,
  usage: Usage,
  offsets: [Offset],
  page_size: PageSize,
) -> Bool {
  every i, object in graph.objects {
    every j, other in graph.objects {
      if rank_of(object) < rank_of(other) {
        ends_on_earlier_page(offsets[i], room_of(graph, i), offsets[j], page_size)
      } else {
        rank_of(object) > rank_of(other)
          or not comes_before(graph, usage, i, j)
          or offsets[i] + room_of(graph, i) <= offsets[j]
      }
    }
  }
}

pub spec fn is_constant(object: Object) -> Bool {
  not object.is_writable and object.pointers.is_empty()
}

// Where an object's group comes in an image.
pub spec fn rank_of(object: Object) -> Int {
  if is_constant(object) { 0 } else if object.pointers.size > 0 { 1 } else { 2 }
}

// Whether object i has to come before object j, if they're in the same group.
pub spec fn comes_before(graph: Graph, usage: Usage, i: Size, j: Size) -> Bool {
  if usage.used.has(i) != usage.used.has(j) {
    usage.used.has(i)
  } else if rank_of(graph.objects[i]) == 2
      and usage.used.has(i)
      and usage.written.has(i) != usage.written.has(j) {
    usage.written.has(i)
  } else {
    i < j
  }
}

// The bytes that object i takes in an image: its own, and a spare one if its end is marked.
pub spec fn room_of(graph: Graph, i: Int) -> Int {
  graph.objects[i].bytes.size + if is_end_marked(graph, i) { 1 } else { 0 }
}

// Whether any pointer marks the end of object i.
pub spec fn is_end_marked(graph: Graph, i: Int) -> Bool {
  any object in graph.objects {
    any pointer in object.pointers { marks_end(graph, pointer, i) }
  }
}

pub spec fn marks_end(graph: Graph, pointer: Pointer, i: Int) -> Bool {
  pointer.target == i and pointer.target_offset == graph.objects[i].bytes.size
}

// How far walks get along a graph's pointers.

must not panic

import ./graph { Graph, Object }
import ./units { max_image_size }

// An image has no more objects than bytes, so no shortest route has this many pointers.
pub const unlimited = max_image_size
pub const unreached = -1

// How many pointers a walk may follow from its root.
pub type Depth = Int where 0 <= it <= unlimited

// The greatest depth that any walk had left when it came to an object.
pub type Reach = Int where unreached <= it <= unlimited

// What's left of a depth after one more pointer.
pub fn after_pointer(depth: Depth) -> Reach {
  if depth == unlimited { unlimited } else { depth - 1 }
}

// Whether there's a route of at most `depth` pointers from one object to another.
pub spec fn is_within(graph: Graph, root: Int, depth: Int, index: Int) -> Bool {
  decreases max(depth + 1, 0)

  if depth < 0 or not 0 <= root < graph.objects.size or not 0 <= index < graph.objects.size {
    return false
  }

  if depth >= unlimited { return graph.leads_to(root, index) }
  root == index or any pointer in graph.objects[root].pointers {
    is_within(graph, pointer.target, depth - 1, index)
  }
}

// Whether an object is within the reach of any other, or its own.
pub spec fn covers(graph: Graph, reaches: [Reach], index: Int) -> Bool {
  any root, reach in reaches { is_within(graph, root, reach, index) }
}

pub spec fn are_targets_of(targets: [Size], object: Object) -> Bool {
  targets.size == object.pointers.size
    and every k, pointer in object.pointers { targets[k] == pointer.target }
}

pub spec fn are_in_range(targets: [List<Size>]) -> Bool {
  every next in targets {
    every target in next { target < targets.size }
  }
}

spec fn is_passed_on(reach: Reach, to: Reach) -> Bool {
  to >= reach - 1 and (reach < unlimited or to == unlimited)
}

// Whether each object has passed its reach on to its targets, apart from those that are waiting to.
pub spec fn is_settled(targets: [List<Size>], reaches: [Reach], waiting: [Size]) -> Bool {
  targets.size == reaches.size
    and are_in_range(targets)
    and every index in waiting { index < reaches.size and reaches[index] != unreached }
    and every index, next in targets {
      waiting.has(index) or every target in next { is_passed_on(reaches[index], reaches[target]) }
    }
}

// The same for a graph's pointers, with nothing waiting.
pub spec fn is_spread(graph: Graph, reaches: [Reach]) -> Bool {
  reaches.size == graph.objects.size and every index, object in graph.objects {
    every pointer in object.pointers { is_passed_on(reaches[index], reaches[pointer.target]) }
  }
}

// An object is only queued when its reach grows, so this limits how often that can happen.
pub spec fn room_to_grow(reaches: [Reach]) -> Int { reaches.sum(reach => unlimited - reach) }

// Gives each target at least this reach, and queues those that had less.
pub fn queue_targets(
  targets: [Size],
  reach: Reach,
  edit reaches: [Reach],
  edit waiting: Deque<Size>,
) {
  proved require every target in targets { target < reaches.size }
  claim every index, before in old reaches {
    reaches[index] == if targets.has(index) { max(before, reach) } else { before }
  }

  claim every index: Size {
    waiting.items().has(index)
      == ((old waiting).items().has(index)
        or (index < reaches.size and reaches[index] != (old reaches)[index]))
  }

  claim waiting.size + room_to_grow(reaches) <= old waiting.size + room_to_grow(old reaches)

  for target in targets {
    if reaches[target] >= reach { continue }
    reaches[target] = reach
    waiting.push_back(target)
  }
}

// Passes the reach of an object that has just left the queue on to its targets.
pub fn pass_on(
  targets: [List<Size>],
  index: Size,
  edit reaches: [Reach],
  edit waiting: Deque<Size>,
) {
  proved require targets.size == reaches.size and are_in_range(targets)
  proved require index < reaches.size and reaches[index] != unreached
  claim every target in targets[index] { is_passed_on(reaches[index], reaches[target]) }
  claim waiting.size + room_to_grow(reaches) <= old waiting.size + room_to_grow(old reaches)
  claim every other, before in old reaches {
    reaches[other] >= before
      and waiting.items().has(other)
        == ((old waiting).items().has(other) or reaches[other] != before)
  }

  claim every graph: Graph {
    if graph.objects.size == targets.size and are_targets_of(targets[index], graph.objects[index]) {
      every other in 0..reaches.size {
        covers(graph, old reaches, other) or not covers(graph, reaches, other)
      }
    }
  } by {
    routes_go_through_pointers(graph, index, (old reaches)[index])
  }

  queue_targets(targets[index], after_pointer(reaches[index]), edit reaches, edit waiting)
}

// Carries every object's reach along its pointers, as far as it goes. The greatest reach always
// goes first, so no object is visited more than twice, however many walks overlap.
pub fn spread(targets: [List<Size>], edit reaches: [Reach]) {
  proved require targets.size == reaches.size and are_in_range(targets)
  claim terminates
  claim is_settled(targets, reaches, []) and grows_from(targets, old reaches, reaches)

  var roots = List<Size>(), waiting = Deque<Size>()
  for index, reach in reaches {
    if reach != unreached { roots.push(index) }
  }

  roots.sort_by_int(root => reaches[root])
  while take_next(reaches, edit roots, edit waiting) is some(index) {
    decreases roots.size + waiting.size + room_to_grow(reaches)
    invariant is_settled(targets, reaches, roots + waiting.items())

    pass_on(targets, index, edit reaches, edit waiting)
  }
}

// Takes the last root or the first object that's waiting, whichever has more reach.
fn take_next(reaches: [Reach], edit roots: List<Size>, edit waiting: Deque<Size>) -> Size? {
  proved require every index in roots + waiting.items() { index < reaches.size }

  root = roots.last() else return waiting.pop_front()
  if waiting.first() is some(first) and reaches[first] > reaches[root] {
    waiting.pop_front()
  } else {
    roots.pop()
  }
}

// Whether no reach has shrunk, and yet nothing is covered that wasn't before.
spec fn grows_from(targets: [List<Size>], before: [Reach], after: [Reach]) -> Bool {
  every index, reach in before { after[index] >= reach } and every graph: Graph {
    if graph.objects.size == targets.size
        and every i, object in graph.objects { are_targets_of(targets[i], object) } {
      every index in 0..after.size {
        covers(graph, before, index) or not covers(graph, after, index)
      }
    }
  }
}

// Raises each object's reach until it stops just short of the nearest object that's unreached.
pub fn widen(targets: [List<Size>], edit reaches: [Reach]) {
  proved require is_settled(targets, reaches, [])
  claim is_settled(targets, reaches, [])
  claim every index, before in old reaches {
    (reaches[index] == unreached) == (before == unreached)
  }

  // This spreads backward from the unreached objects, and so falls by one with each pointer.
  var nearness =
    reaches.map(reach => Reach(if reach == unreached { unlimited - 1 } else { unreached }))
  spread(sources_of(targets), edit nearness)
  prove every index, next in targets {
    every target in next { nearness[index] >= nearness[target] - 1 }
  }

  for index, near in nearness {
    distance = unlimited - 1 - near
    reaches[index] = max(reaches[index], distance - 1)
  }
}

// For each object, those that point to it.
fn sources_of(targets: [List<Size>]) -> List<List<Size>> {
  proved require are_in_range(targets)
  claim result.size == targets.size and are_in_range(result)
  claim every index, next in targets {
    every target in next { result[target].has(index) }
  }

  var sources = List.filled(targets.size, List<Size>())
  for index, next in targets {
    for target in next { sources[target].push(index) }
  }

  sources
}

proof fn routes_go_through_pointers(graph: Graph, root: Size, depth: Depth) {
  require root < graph.objects.size
  claim every pointer in graph.objects[root].pointers {
    every index in 0..graph.objects.size {
      is_within(graph, root, depth, index)
        or not is_within(graph, pointer.target, after_pointer(depth), index)
    }
  }
}

pub proof fn deeper_covers_more(graph: Graph, root: Size, depth: Reach, deeper: Reach) {
  require root < graph.objects.size and depth <= deeper
  decreases depth + 1
  claim every index in 0..graph.objects.size {
    is_within(graph, root, deeper, index) or not is_within(graph, root, depth, index)
  }

  if unreached < depth < deeper {
    prove every pointer in graph.objects[root].pointers {
      every index in 0..graph.objects.size {
        is_within(graph, root, deeper, index)
          or not is_within(graph, pointer.target, depth - 1, index)
      }
    } by {
      deeper_covers_more(graph, pointer.target, depth - 1, after_pointer(deeper))
    }
  }
}

// Once the reaches have spread, all that's within an object's reach has been reached.
pub proof fn all_within_is_reached(graph: Graph, reaches: [Reach], root: Size, depth: Reach) {
  require is_spread(graph, reaches) and root < reaches.size and depth <= reaches[root]
  decreases depth + 1
  claim every index, reach in reaches {
    reach != unreached or not is_within(graph, root, depth, index)
  }

  if depth == unlimited {
    prove graph.is_closed(reaches.map(reach => reach == unlimited))
  } else if depth != unreached {
    prove every pointer in graph.objects[root].pointers {
      every index, reach in reaches {
        reach != unreached or not is_within(graph, pointer.target, depth - 1, index)
      }
    } by {
      all_within_is_reached(graph, reaches, pointer.target, depth - 1)
    }
  }
}

pub proof fn covered_is_reached(graph: Graph, reaches: [Reach]) {
  require is_spread(graph, reaches)
  claim every index, reach in reaches { (reach != unreached) == covers(graph, reaches, index) }

  prove every root, depth in reaches {
    every index, reach in reaches {
      reach != unreached or not is_within(graph, root, depth, index)
    }
  } by {
    all_within_is_reached(graph, reaches, root, depth)
  }
}

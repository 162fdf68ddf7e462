// How far walks get along a graph's pointers.

must not panic

import ./graph { Graph }
import ./units { max_image_size }

// An image has no more objects than bytes, so no shortest route has this many pointers.
pub const unlimited = max_image_size
pub const unreached = -1

// How many pointers a walk may follow from its root.
pub type Depth = Int where 0 <= it <= unlimited

// The greatest depth that any walk had left when it came to an object.
pub type Reach = Int where unreached <= it <= unlimited

// What's left of a depth after one more pointer.
pub fn after_pointer(depth: Depth) -> Reach {
  if depth == unlimited { unlimited } else { depth - 1 }
}

// Whether there's a route of at most `depth` pointers from one object to another.
pub spec fn is_within(graph: Graph, root: Int, depth: Int, index: Int) -> Bool {
  decreases max(depth + 1, 0)

  if depth < 0 or not 0 <= root < graph.objects.size or not 0 <= index < graph.objects.size {
    return false
  }

  if depth >= unlimited { return graph.leads_to(root, index) }
  root == index or any pointer in graph.objects[root].pointers {
    is_within(graph, pointer.target, depth - 1, index)
  }
}

// An object is only queued when its reach grows, so this limits how often that can happen.
pub spec fn room_to_grow(reaches: [Reach]) -> Int { reaches.sum(reach => unlimited - reach) }

// Gives each target at least this reach, and queues those that had less.
pub fn queue_targets(
  targets: [Size],
  reach: Reach,
  edit reaches: [Reach],
  edit waiting: Deque<Size>,
) {
  proved require every target in targets { target < reaches.size }
  claim every index, before in old reaches {
    reaches[index] == if targets.has(index) { max(before, reach) } else { before }
  }

  claim every index: Size {
    waiting.items().has(index)
      == ((old waiting).items().has(index)
        or (index < reaches.size and reaches[index] != (old reaches)[index]))
  }

  claim waiting.size + room_to_grow(reaches) <= old waiting.size + room_to_grow(old reaches)

  for target in targets {
    if reaches[target] >= reach { continue }
    reaches[target] = reach
    waiting.push_back(target)
  }
}

// Carries every object's reach along its pointers, as far as it goes. The greatest reach always
// goes first, so no object is visited more than twice, however many walks overlap.
pub fn spread(targets: [List<Size>], edit reaches: [Reach]) {
  proved require targets.size == reaches.size
  proved require every next in targets {
    every target in next { target < targets.size }
  }

  claim terminates

  var roots = List<Size>(), waiting = Deque<Size>()
  for index, reach in reaches {
    if reach != unreached { roots.push(index) }
  }

  roots.sort_by_int(root => reaches[root])
  loop {
    if roots.last() is some(root) and (waiting.is_empty() or reaches[waiting[0]] <= reaches[root]) {
      waiting.push_front(root)
      roots.pop()
    }

    index = waiting.pop_front() else break
    queue_targets(targets[index], after_pointer(reaches[index]), edit reaches, edit waiting)
  }
}

// Raises each object's reach until it stops just short of the nearest object that's unreached.
pub fn widen(targets: [List<Size>?], edit reaches: [Reach]) {
  proved require targets.size == reaches.size

  var nearness =
    reaches.map(reach => Reach(if reach == unreached { unlimited - 1 } else { unreached }))
  spread(sources_of(targets), edit nearness)
  for index, near in nearness {
    distance = unlimited - 1 - near
    reaches[index] = max(reaches[index], distance - 1)
  }
}

// For each object, those that are known to point to it.
fn sources_of(targets: [List<Size>?]) -> List<List<Size>> {
  var sources = List.filled(targets.size, List<Size>())
  for index, known in targets {
    next = known else continue
    for target in next { sources[target].push(index) }
  }

  sources
}

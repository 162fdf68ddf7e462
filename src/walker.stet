// Follows the pointers of a loaded image from one object to the next, and remembers how far it got.

must not panic

import ./graph { Graph }
import ./image { Image }
import ./loader { Loader, only_reads }
import ./reach {
  Depth, Reach, are_targets_of, covers, is_settled, is_within, pass_on, queue_targets, room_to_grow,
  unlimited, unreached, widen,
}
import ./readback { ObjectFinder, has_used_object, pointers_of }
import ./rules { holds }

// Whether the page has part of an object that's at most `depth` pointers from the root.
pub spec fn is_on_walk(image: Image, graph: Graph, root: Int, depth: Depth, number: Int) -> Bool {
  any index in 0..graph.objects.size {
    is_within(graph, root, depth, index) and image.is_on_page(index, number)
  }
}

// What the walks of one load have found so far, so that the next needn't find it again.
pub type Walks {
  finder: ObjectFinder,
  reaches: List<Reach>,

  // An object gets its reach when it's queued, but isn't read until it leaves the queue, which it
  // may join again. So this only agrees with `reaches` between walks.
  is_read: List<Bool>,
  targets: List<List<Size>>,  // What each object points to, once a walk has read it.
  allowance: Int,  // How many more objects and pointers may be visited before reaches are widened.
}

// Widening costs about as much as this many visits to every object and pointer.
const widening_cost = 16

// What holds between walks: each object that was reached has been read, and so has all that's
// within its reach.
pub spec fn Walks.is_for(self, loader: Loader) -> Bool {
  @finder.is_for(loader.image)
    and @reaches.size == loader.image.symbols.size
    and @is_read.size == @reaches.size
    and is_settled(@targets, @reaches, [])
    and every index, is_read in @is_read {
      is_read == (@reaches[index] != unreached) and (not is_read or has_used_object(loader, index))
    }
    and knows_targets(loader.image, @is_read, @targets)
}

spec fn knows_targets(image: Image, is_read: [Bool], targets: [List<Size>]) -> Bool {
  every graph: Graph {
    if holds(image, graph) {
      every index, object in graph.objects {
        not is_read[index] or are_targets_of(targets[index], object)
      }
    }
  }
}

fn Walks.new(image: Image) -> Walks {
  Walks {
    finder: ObjectFinder(image),
    reaches: List.filled(image.symbols.size, Reach(unreached)),
    is_read: List.filled(image.symbols.size, false),
    targets: List.filled(image.symbols.size, List<Size>()),
    allowance: widening_cost * image.symbols.size,
  }
}

// Ever deeper walks would go over the same objects again and again, even with nothing left to read.
// Widening stops that, and waits until they've done as much work as it will.
fn Walks.widen_if_due(edit self) {
  proved require is_settled(@targets, @reaches, [])
  claim is_settled(@targets, @reaches, [])
  claim identical(self, Walks { ..old self, reaches: @reaches, allowance: @allowance })
  claim every index, before in old @reaches {
    (@reaches[index] == unreached) == (before == unreached)
  }

  if @allowance > 0 { return }
  widen(@targets, edit @reaches)
  for next in @targets {
    @allowance = @allowance.saturating_add(widening_cost * (1 + next.size))
  }
}

// Reads one object, and returns those that it points to.
fn read_targets(edit loader: Loader, finder: ObjectFinder, index: Size) -> List<Size> {
  proved require index < loader.image.symbols.size and finder.is_for(loader.image)
  claim terminates
  claim only_reads(old loader, loader)
  claim if succeeds {
    every target in result { target < loader.image.symbols.size }
  }

  claim if succeeds {
    every number in 0..loader.pages.size {
      loader.has_used(number)
        == ((old loader).has_used(number) or loader.image.is_on_page(index, number))
    }
  }

  claim every graph: Graph {
    if holds(loader.image, graph) { succeeds and are_targets_of(result, graph.objects[index]) }
  }

  loader.touch_object(index)
  pointers_of(loader, finder, index).map(pointer => pointer.target)
}

// Reads an object, and each one that's at most `depth` pointers from it, nearest first. It stops
// wherever an earlier walk had as much depth left, as all that it could come to from there has been
// read. If it fails halfway, those walks are forgotten.
pub fn walk(edit loader: Loader, edit walks: Walks?, root: Size, depth: Depth) {
  require root < loader.image.symbols.size
  proved require if walks is some(found) { found.is_for(loader) }
  claim if walks is some(found) { found.is_for(loader) }
  claim terminates
  claim only_reads(old loader, loader)
  claim every graph: Graph {
    if holds(loader.image, graph) {
      succeeds and every number in 0..loader.pages.size {
        loader.has_used(number)
          == ((old loader).has_used(number) or is_on_walk(loader.image, graph, root, depth, number))
      }
    }
  }

  var known = walks.take() else Walks(loader.image)
  if depth != unlimited { known.widen_if_due() }

  var waiting = Deque<Size>()
  spec was_reached = known.reaches
  prove every graph: Graph {
    if holds(loader.image, graph) {
      every other in 0..known.reaches.size {
        known.is_read[other] == covers(graph, known.reaches, other)
      }
    }
  } by {
    reach.covered_is_reached(graph, known.reaches)
  }

  queue_targets([root], depth, edit known.reaches, edit waiting)
  while waiting.pop_front() is some(index) {
    decreases waiting.size + room_to_grow(known.reaches)
    invariant only_reads(old loader, loader) and known.reaches.size == loader.image.symbols.size
    invariant known.is_read.size == known.reaches.size and known.reaches[root] >= depth
    invariant is_settled(known.targets, known.reaches, waiting.items())
    invariant knows_targets(loader.image, known.is_read, known.targets)
    invariant every other in 0..known.reaches.size {
      (known.reaches[other] != unreached) == (known.is_read[other] or waiting.items().has(other))
    }

    invariant every number in 0..loader.pages.size {
      loader.has_used(number)
        == ((old loader).has_used(number) or any other in 0..known.is_read.size {
          known.is_read[other] and loader.image.is_on_page(other, number)
        })
    }

    invariant every graph: Graph {
      if holds(loader.image, graph) {
        every other in 0..known.reaches.size {
          not covers(graph, known.reaches, other)
            or was_reached[other] != unreached
            or is_within(graph, root, depth, other)
        }
      }
    }

    if not known.is_read[index] {
      known.targets[index] = read_targets(edit loader, known.finder, index)
      known.is_read[index] = true
    }

    pass_on(known.targets, index, edit known.reaches, edit waiting)
    known.allowance = known.allowance.saturating_sub(1 + known.targets[index].size)
  }

  prove every graph: Graph {
    if holds(loader.image, graph) {
      every other in 0..known.reaches.size {
        known.is_read[other] == covers(graph, known.reaches, other)
          and (known.is_read[other] or not is_within(graph, root, depth, other))
      }
    }
  } by {
    reach.covered_is_reached(graph, known.reaches)
    reach.all_within_is_reached(graph, known.reaches, root, depth)
  }

  walks = known
}

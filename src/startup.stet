// Finds the objects that a startup uses. It goes by the graph, since there's no image to load until
// that's known.

must not panic

import ./graph { Graph, Usage }
import ./image { Image }
import ./reach { Reach, covers, is_within, spread, unreached }
import ./rules { has_distinct_names }
import ./steps { Action, RefusedStep, Step }

spec fn is_valid(action: Action, graph: Graph) -> Bool {
  match action {
    :read(name) | :walk(name, _) => any object in graph.objects { object.name == name }
    :write(name) => any object in graph.objects { object.name == name and object.is_writable }
    :page(_) | :all_pages => true
  }
}

spec fn uses_object(action: Action, graph: Graph, index: Int) -> Bool {
  match action {
    :read(name) | :write(name) => graph.objects[index].name == name
    :walk(name, depth) => any root, object in graph.objects {
      object.name == name and is_within(graph, root, depth, index)
    }
    :page(_) | :all_pages => false
  }
}

spec fn writes_object(action: Action, graph: Graph, index: Int) -> Bool {
  action is :write(name) and graph.objects[index].name == name
}

// Whether the usage has exactly the objects that the steps use, and exactly those that they write.
pub spec fn is_usage_of(usage: Usage, graph: Graph, startup: [Step]) -> Bool {
  every index in usage.used { index < graph.objects.size }
    and every index in 0..graph.objects.size {
      is_used = any step in startup { uses_object(step.action, graph, index) }
      is_written = any step in startup { writes_object(step.action, graph, index) }
      usage.used.has(index) == is_used and usage.written.has(index) == is_written
    }
}

pub fn usage_of(graph: Graph, startup: [Step]) -> Usage {
  claim terminates
  claim if has_distinct_names(graph) {
    succeeds == every step in startup { is_valid(step.action, graph) }
  }

  claim if succeeds and has_distinct_names(graph) { is_usage_of(result, graph, startup) }

  var usage = Usage {}
  if startup.is_empty() { return usage }

  var indexes_by_name = Map<Str, Size>()
  for index, object in graph.objects {
    invariant every i in 0..index { indexes_by_name.has(graph.objects[i].name) }
    invariant every name, i in indexes_by_name { i < index and graph.objects[i].name == name }

    indexes_by_name.put(object.name, index)
  }

  var reaches = List.filled(graph.objects.size, Reach(unreached))
  for count, step in startup {
    invariant if has_distinct_names(graph) {
      every done in startup[..count] { is_valid(done.action, graph) }
    }

    invariant if has_distinct_names(graph) {
      every index in 0..graph.objects.size {
        is_used = any done in startup[..count] { uses_object(done.action, graph, index) }
        is_written = any done in startup[..count] { writes_object(done.action, graph, index) }
        covers(graph, reaches, index) == is_used and usage.written.has(index) == is_written
      }
    }

    (name, depth) = step.action.root() else continue
    root = indexes_by_name.get(name)
      else fail RefusedStep { source: step.source, reason: :no_object(name) }
    proof reach.deeper_covers_more(
      graph,
      root,
      min(reaches[root], depth),
      max(reaches[root], depth),
    )
    reaches[root] = max(reaches[root], depth)
    if step.action is :write(_) {
      if not graph.objects[root].is_writable {
        fail RefusedStep { source: step.source, reason: :read_only(name) }
      }

      usage.written.add(root)
    }
  }

  usage.used = covered_by(graph, reaches)
  usage
}

fn covered_by(graph: Graph, take reaches: List<Reach>) -> Set<Size> {
  proved require reaches.size == graph.objects.size
  claim terminates
  claim every index in result { index < graph.objects.size }
  claim every index in 0..graph.objects.size {
    result.has(index) == covers(graph, old reaches, index)
  }

  targets = graph.objects.map(object => object.pointers.map(pointer => pointer.target))
  spread(targets, edit reaches)
  proof reach.covered_is_reached(graph, reaches)
  prove every root, depth in old reaches {
    every index, found in reaches {
      found != unreached or not is_within(graph, root, depth, index)
    }
  } by {
    reach.all_within_is_reached(graph, reaches, root, depth)
  }

  var covered = Set<Size>()
  for index, found in reaches {
    invariant every other: Size {
      covered.has(other) == (other < index and reaches[other] != unreached)
    }

    if found != unreached { covered.add(index) }
  }

  covered
}

// Whether the page has part of any of these objects.
pub spec fn has_any_on_page(image: Image, indexes: Set<Size>, number: Int) -> Bool {
  any index in 0..image.symbols.size { indexes.has(index) and image.is_on_page(index, number) }
}

// Whether the steps are all of the kinds that a file can have.
pub spec fn are_object_steps(startup: [Step]) -> Bool {
  every step in startup { step.action is not :page(_) | :all_pages }
}

pub proof fn steps_use_the_pages_of_their_objects(
  image: Image,
  graph: Graph,
  startup: [Step],
  usage: Usage,
  number: Size,
) {
  require image.symbols.size == graph.objects.size
  require are_object_steps(startup) and is_usage_of(usage, graph, startup)
  claim has_any_on_page(image, usage.used, number)
    == any step in startup { step.action.uses_page(image, graph, number) }
  claim has_any_on_page(image, usage.written, number)
    == any step in startup { step.action.writes_page(image, graph, number) }
}

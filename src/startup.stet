// Finds the objects that a startup uses. It goes by the graph, since there's no image to load until
// that's known.

must not panic

import ./graph { Graph, Usage }
import ./reach { Reach, spread, unreached }
import ./steps { RefusedStep, Step }

pub fn usage_of(graph: Graph, startup: [Step]) -> Usage {
  var usage = Usage {}
  if startup.is_empty() { return usage }

  var indexes_by_name = Map<Str, Size>()
  for index, object in graph.objects { indexes_by_name.put(object.name, index) }

  var reaches = List.filled(graph.objects.size, Reach(unreached))
  for step in startup {
    (name, depth) = step.action.root() else continue
    root = indexes_by_name.get(name)
      else fail RefusedStep { source: step.source, reason: :no_object(name) }
    reaches[root] = max(reaches[root], depth)
    if step.action is :write(_) {
      if not graph.objects[root].is_writable {
        fail RefusedStep { source: step.source, reason: :read_only(name) }
      }

      usage.written.add(root)
    }
  }

  spread(graph.objects.map(object => object.pointers.map(pointer => pointer.target)), edit reaches)
  for index, found in reaches {
    if found != unreached { usage.used.add(index) }
  }

  usage
}

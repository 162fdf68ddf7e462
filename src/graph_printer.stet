// Writes a graph in the text form that graph_parser reads. An image doesn't keep the types of
// fields, so whatever isn't a pointer comes out as text, zeros or hex.

import codec
import ./graph { Graph }
import ./units { pointer_size }

const bytes_per_line = 32
const unescaped = ascii_set_where(c => c is ' '..='~' and c is not '"' | '\\')

pub fn each_line<E>(graph: Graph, add_line: fn(Str) fails E) {
  for object in graph.objects {
    access = if object.is_writable { "writable" } else { "readonly" }
    add_line("{access} {object.name} align {object.alignment}")
    var done = 0
    for pointer in object.pointers {
      each_data_line(object.bytes[done..pointer.offset], add_line)
      target = graph.objects[pointer.target].name
      add_line(
        if pointer.target_offset == 0 {
          "  ptr {target}"
        } else {
          "  ptr {target}+{pointer.target_offset}"
        }
      )
      done = pointer.offset + pointer_size
    }

    each_data_line(object.bytes[done..], add_line)
  }
}

fn each_data_line<E>(bytes: [u8], add_line: fn(Str) fails E) {
  letters = bytes.span(unescaped)
  if letters.size > 1 and bytes[letters.size..] == [0] {
    add_line("  text \"{letters.as_str()}\"")
    return
  }

  var rest = bytes
  while not rest.is_empty() {
    zeros = rest.find_where(byte => byte != 0) else rest.size
    line = rest.first_items(bytes_per_line)
    add_line(if zeros >= line.size { "  zeros {zeros}" } else { "  hex {codec.hex(line)}" })
    rest = rest[max(zeros, line.size)..]
  }
}

import ./graph_parser { parse }
import ./samples { Sketch, graph_of }

fn text_of(source: Graph) -> Text {
  var text = ""
  each_line(source, line => text.add("{line}\n"))
  text
}

fn reprinted(fields: Str) -> Text {
  text_of(parse("readonly a\n{fields}")).trim_prefix("readonly a ")
}

test reprinted {
  `text "a # b"`         => "align 1\n  text \"a # b\"\n"
  `text "ab\""`          => "align 1\n  hex 61622200\n"
  "zeros 100\nu8 1"      => "align 1\n  zeros 100\n  hex 01\n"
  "ptr a\nnull\nptr a+3" => "align 8\n  ptr a\n  zeros 8\n  ptr a+3\n"
}

test "parsing undoes printing" (sketches: List<Sketch>) {
  expect parse(text_of(graph_of(sketches))) == graph_of(sketches)
}

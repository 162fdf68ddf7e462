// The command line. This is the only module that touches files or prints.

import cli
import io
import system
import ./baker
import ./graph_parser
import ./image_file
import ./report
import ./units { PageSize }

// Bakes startup objects into an image that loads at any address, and simulates loading it.
type Command =
  | bake(graph: cli.File, BakeOptions)  // bake a graph into an image

data BakeOptions {
  out: cli.File,               // where to save the image
  page_size: PageSize = 4096,  // bytes in a page
}

Command is cli.Cli
BakeOptions is cli.Cli { out as "-o --out IMAGE" }

data OutputIsInput {}

OutputIsInput is Shown {
  fn text(self) -> Text { "the image would replace its own graph" }
}

fn bake(graph_path: Path, image_path: Path, page_size: PageSize) {
  if io.is_same_file(graph_path, image_path) { fail OutputIsInput {} }
  baked = baker.bake(graph_parser.parse(io.read(graph_path)), page_size)
  summary = report.image_summary(baked)
  io.save(image_path, image_file.encode(baked))
  Console.print(summary)
}

fn run(command: Command) {
  match command {
    :bake(graph, options) => bake(graph.path(), options.out.path(), options.page_size)
  }
}

fn main() -> u8 {
  command = cli.read<Command>("objimage") catch e { return cli.report(e) }
  run(command) catch e {
    return io.report(1, "objimage: {system.unquoted_line("{e}")}")
  }

  0
}

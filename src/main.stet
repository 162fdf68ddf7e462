// The command line. This is the only module that prints, or reads or saves a file.

must not panic

import cli
import io
import system
import ./baker
import ./graph_parser
import ./graph_printer
import ./image { Image }
import ./image_file
import ./lines
import ./loader { Loader, check_base }
import ./output { Output }
import ./reach { unlimited }
import ./readback
import ./report
import ./rules
import ./startup { are_object_steps, is_usage_of, usage_of }
import ./step_file
import ./steps { Action, Step }
import ./units { PageSize }

// Bakes startup objects into an image that loads at any address, and simulates loading it.
type Command =
  | bake(graph: cli.File, BakeOptions)  // bake a graph into an image
  | load(image: cli.File, LoadOptions)  // load an image, use it, and count the private pages

data BakeOptions {
  out: cli.File,               // where to save the image
  page_size: PageSize = 4096,  // bytes in a page
  startup: List<cli.File>,     // lay the image out for the steps in a file
}

data LoadOptions {
  base: Address,  // where to load the image, such as 0x40000000
  steps: List<StepOption>,
  trace: Bool,  // list each page that was used, and each pointer that was fixed
  dump: Bool,   // then read every object, and print the graph instead of the counts
}

type StepOption =
  | read(Text)      // read an object
  | write(Text)     // write to an object
  | walk(Text)      // read an object, and all that its pointers lead to
  | page(Size)      // read a page, counting from 0
  | all_pages       // read every page
  | file(cli.File)  // run the steps in a file

data Address { value: u64 }

Address is Shown {
  fn text(self) -> Text { "0x{@value.hex(1)}" }
}

Address is FromText {
  misfit = "must be a 64-bit address, in decimal or after 0x"
  fn read(text: Str) -> Address? { Address { value: try lines.parse_number(text) } }
}

Command is cli.Cli
BakeOptions is cli.Cli { out as "-o --out IMAGE", startup as "--startup FILE" }
LoadOptions is cli.Cli { base as "--base ADDRESS" }

StepOption is cli.Cli {
  read as "--read NAME",
  write as "--write NAME",
  walk as "--walk NAME",
  page as "--page N",
  all_pages as "--all",
  file as "--steps FILE"
}

data OutputIsInput { input: Text }

OutputIsInput is Shown {
  fn text(self) -> Text { "the image would replace its own {@input}" }
}

data NoObjects {}

NoObjects is Shown {
  fn text(self) -> Text { "the graph has no objects" }
}

claim never uses files except [files.read, bake]

fn bake(graph_path: Path, out: cli.File, page_size: PageSize, startup_files: [cli.File]) {
  // What's saved is the file of an image that holds the graph that was read, which has an object.
  claim before io.save(_, contents, _) {
    any graph_parser.parse(_) returned graph {
      graph.objects.size > 0 and any baked: Image {
        rules.is_baked_from(baked, graph)
          and baked.page_size == page_size
          and contents == image_file.file_of(baked)
      }
    }
  }

  // It's laid out for the steps of the startup files, and the summary counts those steps' pages.
  claim before baker.bake(graph, _, usage) {
    any read_startup(_, _) returned given {
      are_object_steps(given) and is_usage_of(usage, graph, given)
    }
  }

  claim baker.bake.calls.size <= 1
  claim before io.save(_, contents, _) {
    any baker.bake(_, _, _) returned baked { contents == image_file.file_of(baked) }
  }

  claim before report.startup_summary(counted, counted_usage) {
    any baker.bake(_, _, usage) returned baked {
      counted == baked and identical(counted_usage, usage)
    }
  }

  // A bake that's refused has saved no image, and has printed nothing.
  claim if fails { io.save never returned _ and Console.print never called }
  claim if succeeds { io.save returned _ }

  // Only that save changes a file, and it waits for the check of the output.
  claim never uses files except [files.read, io.save, Output.check]
  claim before io.save(_, _, _) {
    any Output.check(checked) returned _ { checked.file == out }
  }

  output = Output(out)
  if output.would_replace(graph_path) { fail OutputIsInput { input: "graph" } }
  graph = graph_parser.parse(io.read(graph_path))

  // This is what a generator leaves if it fails before it prints anything.
  if graph.objects.is_empty() { fail NoObjects {} }
  usage = usage_of(graph, read_startup(startup_files, output))
  baked = baker.bake(graph, page_size, usage)
  output.check()

  var summary = report.image_summary(baked)
  if not startup_files.is_empty() { summary.add("\n{report.startup_summary(baked, usage)}") }

  // The summary would spoil an image that goes to standard output.
  is_printed = io.is_same_file(out.path(), "/dev/stdout")
  io.save(out.path(), image_file.encode(baked))
  if not is_printed { Console.print(summary) }
}

fn read_steps(file: cli.File) -> List<Step> { step_file.parse(file.text(), io.read(file.path())) }

fn read_startup(files: [cli.File], output: Output) -> List<Step> {
  claim if succeeds { are_object_steps(result) }

  var gathered = List<Step>()
  for file in files {
    if output.would_replace(file.path()) { fail OutputIsInput { input: "startup file" } }
    gathered.append(read_steps(file))
  }

  gathered
}

spec fn is_option_for(option: StepOption, action: Action) -> Bool {
  match action {
    :read(name) => option is :read(given) and given == name
    :write(name) => option is :write(given) and given == name
    :walk(name, depth) => option is :walk(given) and given == name and depth == unlimited
    :page(number) => option is :page(given) and given == number
    :all_pages => option is :all_pages
  }
}

fn steps_of(option: StepOption) -> List<Step> {
  claim if option is :file(named) {
    fails or any read_steps(file) returned found { identical(file, named) and result == found }
  } else {
    succeeds and result is [step] and is_option_for(option, step.action)
  }

  action: Action = match option {
    :read(name) => :read(name)
    :write(name) => :write(name)
    :walk(name) => :walk(name, unlimited)
    :page(number) => :page(number)
    :all_pages => :all_pages
    :file(file) => return read_steps(file)
  }

  [Step { action }]
}

fn gather_steps(options: [StepOption]) -> List<Step> {
  // Each option's steps are there once, at that option's place.
  claim before steps_of(option) {
    steps_of.calls.size < options.size and identical(options[steps_of.calls.size], option)
  }

  claim if succeeds {
    steps_of.calls.size == options.size
      and result == steps_of.calls.flat_map(call => call.result else [])
  }

  var gathered = List<Step>()
  for option in options { gathered.append(steps_of(option)) }
  gathered
}

fn load(image_path: Path, options: LoadOptions) {
  // Nothing but a step can write to a page.
  claim never uses Loader.touch_to_write except [steps.load_and_run]

  // The steps are handed over just as they were given.
  claim before steps.load_and_run(_, base, given) {
    base == options.base.value and any gather_steps(listed) returned gathered {
      listed == options.steps and given == gathered
    }
  }

  // A trace is printed whenever it's asked for. It shows the loader as the steps left it, and comes
  // before the graph.
  claim if succeeds {
    report.trace_lines.calls.size == if options.trace { 1 } else { 0 }
  }

  claim before report.trace_lines(traced, _) {
    any steps.load_and_run(_, _, _) returned loaded { identical(traced, loaded) }
      and graph_printer.each_line never called
  }

  image = image_file.decode(io.read(image_path))
  check_base(image, options.base.value)
  var loader = steps.load_and_run(image, options.base.value, gather_steps(options.steps))
  if options.trace { report.trace_lines(loader, line => Console.print(line)) }
  if options.dump {
    graph_printer.each_line(readback.read_graph(edit loader), line => Console.print(line))
  } else {
    Console.print(report.load_summary(loader))
  }
}

fn run(command: Command) {
  match command {
    :bake(graph, options) => bake(graph.path(), options.out, options.page_size, options.startup)
    :load(image, options) => load(image.path(), options)
  }
}

fn main() -> u8 {
  command = cli.read<Command>("objimage") catch e { return cli.report(e) }
  run(command) catch e {
    return io.report(1, "objimage: {system.unquoted_line("{e}")}")
  }

  0
}

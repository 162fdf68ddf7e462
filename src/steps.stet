// What a simulated program does with an image once it's loaded.

must not panic

import ./graph { Graph }
import ./image { Image }
import ./layout_rules { is_constant, keeps_constants_apart }
import ./lemmas
import ./loader { Loader, continues, is_permitted }
import ./reach { Depth }
import ./rules { has_distinct_names, has_pointer_in, holds }
import ./walker { Walks, is_on_walk }

pub type Action = read(Text) | write(Text) | walk(Text, Depth) | page(Size) | all_pages

// The object that's named, if any, and how many pointers are followed from it.
pub fn Action.root(self) -> (Str, Depth)? {
  match self {
    :read(name) | :write(name) => (name, 0)
    :walk(name, depth) => (name, depth)
    :page(_) | :all_pages => none
  }
}

// A line of a step file.
pub data Source { file: Text, line_number: Size }

pub Source is Shown {
  fn text(self) -> Text { "{quoted_line(@file)}: line {@line_number}" }
}

// A step on the command line has no source.
pub data Step { action: Action, source: Source? = none }

pub type BadStep = no_object(Text) | no_page(Size) | read_only(Text)

pub BadStep is Shown {
  fn text(self) -> Text {
    match self {
      :no_object(name) => "the image has no object named {name}"
      :no_page(number) => "the image has no page {number}"
      :read_only(name) => "object {name} is read-only"
    }
  }
}

pub data RefusedStep { source: Source?, reason: BadStep }

pub RefusedStep is Shown {
  fn text(self) -> Text {
    if @source is some(line) { "{line}: {@reason}" } else { "{@reason}" }
  }
}

// Whether the step names an object or a page that exists, and only writes to what's writable.
pub spec fn Action.is_allowed(self, image: Image, graph: Graph) -> Bool {
  match self {
    :read(name) | :walk(name, _) => any object in graph.objects { object.name == name }
    :write(name) => any object in graph.objects { object.name == name and object.is_writable }
    :page(number) => number < image.page_count()
    :all_pages => true
  }
}

pub spec fn Action.uses_page(self, image: Image, graph: Graph, number: Int) -> Bool {
  match self {
    :read(name) | :write(name) => any i, object in graph.objects {
      object.name == name and image.is_on_page(i, number)
    }
    :walk(name, depth) => any i, object in graph.objects {
      object.name == name and is_on_walk(image, graph, i, depth, number)
    }
    :page(chosen) => chosen == number
    :all_pages => true
  }
}

pub spec fn Action.writes_page(self, image: Image, graph: Graph, number: Int) -> Bool {
  self is :write(_) and @uses_page(image, graph, number)
}

// Whether the pages that have been used are exactly those that the steps use, and the private ones
// are exactly those of them that have pointers or are written.
pub spec fn is_after(loader: Loader, graph: Graph, steps: [Step]) -> Bool {
  image = loader.image
  every number in 0..loader.pages.size {
    is_used = any step in steps { step.action.uses_page(image, graph, number) }
    is_written = any step in steps { step.action.writes_page(image, graph, number) }
    loader.has_used(number) == is_used
      and loader.is_private(number)
        == (is_written or (is_used and has_pointer_in(image, graph, number)))
  }
}

// Whether every page that has part of a read-only object without pointers is still shared.
pub spec fn shares_constants(loader: Loader, graph: Graph) -> Bool {
  every i, object in graph.objects {
    every number in 0..loader.pages.size {
      if is_constant(object) and loader.image.is_on_page(i, number) {
        not loader.is_private(number)
      }
    }
  }
}

// What the steps of one load remember, so that none of them has to go through the whole image.
pub type Cache {
  indexes_by_name: Map<Str, Size>,
  walks: Walks? = none,
  already_read: Set<Size> = Set(),
  already_written: Set<Size> = Set(),
}

pub fn Cache.new(image: Image) -> Cache {
  claim indexes_names(result.indexes_by_name, image)

  var indexes_by_name = Map<Str, Size>()
  for index, symbol in image.symbols { indexes_by_name.put(symbol.name, index) }
  Cache { indexes_by_name }
}

spec fn Cache.is_for(self, loader: Loader) -> Bool {
  indexes_names(@indexes_by_name, loader.image)
    and every index in 0..loader.image.symbols.size {
      every number in 0..loader.pages.size {
        if loader.image.is_on_page(index, number) {
          (loader.has_used(number) or not @already_read.has(index))
            and (loader.is_private(number) or not @already_written.has(index))
        }
      }
    }
    and if @walks is some(found) { found.is_for(loader) }
}

spec fn indexes_names(indexes_by_name: Map<Str, Size>, image: Image) -> Bool {
  every symbol in image.symbols { indexes_by_name.has(symbol.name) }
    and every name, index in indexes_by_name {
      index < image.symbols.size and image.symbols[index].name == name
    }
}

fn Cache.find(self, name: Str) -> Size {
  @indexes_by_name.get(name) else fail BadStep.no_object(name)
}

// Loads an image, and runs the steps in order.
pub fn load_and_run(image: Image, base: u64, steps: [Step]) -> Loader {
  claim if succeeds { identical(result.image, image) and result.base == base }
  claim every graph: Graph {
    if holds(image, graph) and has_distinct_names(graph) {
      succeeds
        == (is_permitted(image, base)
          and every step in steps { step.action.is_allowed(image, graph) })
    }
  }

  claim every graph: Graph {
    if succeeds and holds(image, graph) and has_distinct_names(graph) {
      is_after(result, graph, steps)
    }
  }

  // No steps can make a process pay for its own copy of a constant.
  claim every graph: Graph {
    if succeeds
        and holds(image, graph)
        and has_distinct_names(graph)
        and keeps_constants_apart(graph, image.offsets(), image.page_size) {
      shares_constants(result, graph)
    }
  } by {
    constants_stay_shared(result, graph, steps)
  }

  // Each step runs once, in the order given.
  claim before run(_, _, action) { steps.get(run.calls.size)?.action == action }
  claim if succeeds { run.calls.size == steps.size }

  var loader = Loader(image, base), cache = Cache(image)
  for count, step in steps {
    invariant cache.is_for(loader) and run.calls.size == count

    // The claims above hold for the steps so far.
    invariant every graph: Graph {
      if holds(image, graph) and has_distinct_names(graph) {
        is_after(loader, graph, steps[..count])
          and every done in steps[..count] { done.action.is_allowed(image, graph) }
      }
    }

    run(edit loader, edit cache, step.action) catch BadStep(reason) {
      fail RefusedStep { source: step.source, reason }
    }
  }

  loader
}

pub fn run(edit loader: Loader, edit cache: Cache, action: Action) {
  spec image = (old loader).image

  proved require cache.is_for(loader)
  claim cache.is_for(loader)
  claim continues(old loader, loader)
  claim every graph: Graph {
    if holds(image, graph) and has_distinct_names(graph) {
      succeeds == action.is_allowed(image, graph)
    }
  }

  claim every graph: Graph {
    if succeeds and holds(image, graph) and has_distinct_names(graph) {
      every number in 0..loader.pages.size {
        is_used = action.uses_page(image, graph, number)
        loader.has_used(number) == ((old loader).has_used(number) or is_used)
          and loader.is_private(number)
            == ((old loader).is_private(number)
              or action.writes_page(image, graph, number)
              or (is_used and has_pointer_in(image, graph, number)))
      }
    }
  }

  prove every graph: Graph {
    if holds(image, graph) {
      every number, first in image.chain_starts {
        (first is not none) == has_pointer_in(image, graph, number)
      }
    }
  } by {
    lemmas.chains_are_where_pointers_are(image, graph)
  }

  match action {
    :read(name) => {
      index = cache.find(name)
      if not cache.already_read.has(index) { loader.touch_object(index) }
      cache.already_read.add(index)
    }
    :write(name) => {
      index = cache.find(name)
      if not loader.image.symbols[index].is_writable { fail BadStep.read_only(name) }
      if not cache.already_written.has(index) { write_object(edit loader, index) }
      cache.already_written.add(index)
    }
    :walk(name, depth) => {
      root = cache.find(name)
      walker.walk(edit loader, edit cache.walks, root, depth)
    }
    :page(number) => {
      if number >= loader.pages.size { fail BadStep.no_page(number) }
      loader.touch(number)
    }
    :all_pages => loader.touch_all()
  }
}

fn write_object(edit loader: Loader, index: Size) {
  require index < loader.image.symbols.size
  claim continues(old loader, loader)
  claim if loader.image.is_undamaged() { succeeds }
  claim if succeeds {
    every number, page in loader.pages {
      if loader.image.is_on_page(index, number) {
        page is :private(_)
      } else {
        identical(page, (old loader).pages[number])
      }
    }
  }

  (first, last) = loader.image.pages_of(index)
  for number in first..last + 1 {
    invariant every other, page in loader.pages {
      if first <= other < number {
        page is :private(_)
      } else {
        identical(page, (old loader).pages[other])
      }
    }

    loader.touch_to_write(number)
  }
}

proof fn constants_stay_shared(loader: Loader, graph: Graph, steps: [Step]) {
  spec image = loader.image

  require holds(image, graph) and has_distinct_names(graph)
  require keeps_constants_apart(graph, image.offsets(), image.page_size)
  require is_after(loader, graph, steps)
    and every step in steps { step.action.is_allowed(image, graph) }

  claim shares_constants(loader, graph)

  // Whatever makes a page private belongs to some other kind of object, which is on a later page.
  prove every i, object in graph.objects {
    every number in 0..loader.pages.size {
      if is_constant(object) and image.is_on_page(i, number) {
        every j, other in graph.objects {
          is_constant(other) or (number + 1) * image.page_size <= image.symbols[j].offset
        }
      }
    }
  }
}

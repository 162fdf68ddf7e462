// What the commands say about an image and its pages.

must not panic

import ./chain
import ./graph { Graph, Usage }
import ./image { Image }
import ./lemmas
import ./loader { Loader }
import ./rules { holds }
import ./startup { are_object_steps, has_any_on_page, is_usage_of }
import ./steps { Step, is_after }
import ./units { pointer_size }

pub fn image_summary(image: Image) -> Text {
  objects = image.symbols.size.with_noun("object", "objects")
  pages = image.page_count().with_noun("page", "pages")
  chained = image.chain_starts.count(first => first is not none)
  "{objects} in {pages} of {image.page_size} bytes, {chained.with_commas()} with pointers"
}

pub fn startup_summary(image: Image, usage: Usage) -> Text {
  (used, private) = startup_pages(image, usage)
  objects = usage.used.size.with_noun("object", "objects")
  "startup uses {objects} in {used.with_noun("page", "pages")}, {private.with_commas()} private"
}

spec fn makes_private(image: Image, usage: Usage, number: Int) -> Bool {
  has_any_on_page(image, usage.written, number)
    or (has_any_on_page(image, usage.used, number) and image.chain_starts[number] is not none)
}

// How many pages a startup uses, and how many of them it makes private.
fn startup_pages(image: Image, usage: Usage) -> (Size, Size) {
  spec numbers = range_list(0, image.page_count())

  claim result.0 == numbers.count(number => has_any_on_page(image, usage.used, number))
  claim result.1 == numbers.count(number => makes_private(image, usage, number))

  is_used = pages_holding(image, usage.used)
  is_written = pages_holding(image, usage.written)
  var used = 0, private = 0
  for number, first in image.chain_starts {
    spec done = range_list(0, number)

    // Both claims hold for the pages so far.
    invariant used == done.count(other => has_any_on_page(image, usage.used, other))
    invariant private == done.count(other => makes_private(image, usage, other))

    if is_used[number] { used += 1 }
    if is_written[number] or (is_used[number] and first is not none) { private += 1 }
  }

  (used, private)
}

// Whether each page has part of any of these objects.
fn pages_holding(image: Image, indexes: Set<Size>) -> List<Bool> {
  claim result.size == image.page_count()
  claim every number, is_held in result { is_held == has_any_on_page(image, indexes, number) }

  var marks = List.filled(image.page_count(), false)
  for index in 0..image.symbols.size {
    if not indexes.has(index) { continue }
    (first, last) = image.pages_of(index)
    marks[first..last + 1].fill(true)
  }

  marks
}

// Each number that the summary prints.
data Counts {
  private: Size,
  fixed_up: Size,
  only_written: Size,
  shared: Size,
  only_read: Size,
  unused: Size,
  pointers: Size,
}

fn counts_of(loader: Loader) -> Counts {
  spec numbers = range_list(0, loader.pages.size)
  spec chain_starts = loader.image.chain_starts

  claim result.private == numbers.count(number => loader.is_private(number))
  claim result.fixed_up
    == numbers.count(number => loader.has_used(number) and chain_starts[number] is not none)
  claim result.unused == numbers.count(number => not loader.has_used(number))
  claim result.pointers == numbers.sum(number => loader.fixups(number).size)
  claim result.private + result.shared == loader.image.page_count()
    and result.private == result.fixed_up + result.only_written
    and result.shared == result.only_read + result.unused

  var unused = 0, only_read = 0, fixed_up = 0, only_written = 0, pointers = 0
  for at, page in loader.pages {
    spec done = range_list(0, at)

    invariant 0 <= unused and 0 <= only_read and 0 <= fixed_up and 0 <= only_written
    invariant unused + only_read + fixed_up + only_written == at and 0 <= pointers <= at * 8192
    invariant fixed_up + only_written == done.count(number => loader.is_private(number))
    invariant fixed_up
      == done.count(number => loader.has_used(number) and chain_starts[number] is not none)
    invariant unused == done.count(number => not loader.has_used(number))
    invariant pointers == done.sum(number => loader.fixups(number).size)

    match page {
      :unused => unused += 1
      :shared => only_read += 1
      :private(own) if own.fixups.is_empty() => only_written += 1
      :private(own) => {
        prove every i, fixup in own.fixups { i <= fixup.slot }
        prove own.fixups.size - 1 <= own.fixups[own.fixups.size - 1].slot
        fixed_up += 1
        pointers += own.fixups.size
      }
    }
  }

  Counts {
    private: fixed_up + only_written,
    fixed_up,
    only_written,
    shared: only_read + unused,
    only_read,
    unused,
    pointers,
  }
}

// The loader is any that `load_and_run` could return for these steps, so it has any permitted base.
pub proof fn bake_counts_what_load_does(loader: Loader, graph: Graph, given: [Step], usage: Usage) {
  require holds(loader.image, graph) and is_after(loader, graph, given)
  require are_object_steps(given) and is_usage_of(usage, graph, given)
  claim startup_pages(loader.image, usage).0 == loader.pages.size - counts_of(loader).unused
  claim startup_pages(loader.image, usage).1 == counts_of(loader).private

  lemmas.chains_are_where_pointers_are(loader.image, graph)
  prove every number in 0..loader.pages.size {
    loader.has_used(number) == has_any_on_page(loader.image, usage.used, number)
      and loader.is_private(number) == makes_private(loader.image, usage, number)
  } by {
    startup.steps_use_the_pages_of_their_objects(loader.image, graph, given, usage, number)
  }
}

pub fn load_summary(loader: Loader) -> Text {
  Counts { private, fixed_up, only_written, shared, only_read, unused, pointers } =
    counts_of(loader)
  """
    base            0x{loader.base.hex(1)}
    private pages   {private} of {loader.pages.size} ({fixed_up} fixed up, {only_written} only written)
    shared pages    {shared} ({only_read} read, {unused} unused)
    pointers fixed  {pointers}
    """
}

// Describes each page that was used, in the order of first use, with each pointer that was fixed.
pub fn trace_lines<E>(loader: Loader, add_line: fn(Str) fails E) {
  for number in loader.used_pages {
    address = loader.base + u64(number * loader.image.page_size)
    state = if loader.pages[number] is :shared { "shared" } else { "private" }
    add_line("page {number} at 0x{address.hex(1)} is {state}")
    for fixup in loader.fixups(number) {
      field = address + u64(fixup.slot * pointer_size)
      add_line(
        "  0x{field.hex(1)} -> 0x{chain.word_at(loader.contents(number), fixup.slot).hex(1)}"
      )
    }
  }
}

// What the commands say about an image and its pages.

import ./chain
import ./image { Image }
import ./loader { Loader }
import ./units { pointer_size }

pub fn image_summary(image: Image) -> Text {
  objects = image.symbols.size.with_noun("object", "objects")
  pages = image.page_count().with_noun("page", "pages")
  chained = image.chain_starts.count(first => first is not none)
  "{objects} in {pages} of {image.page_size} bytes, {chained.with_commas()} with pointers"
}

pub fn load_summary(loader: Loader) -> Text {
  var unused = 0, still_shared = 0, fixed = 0, written = 0, pointers = 0
  for page in loader.pages {
    match page {
      :unused => unused += 1
      :shared => still_shared += 1
      :private(own) if own.fixups.is_empty() => written += 1
      :private(own) => {
        fixed += 1
        pointers += own.fixups.size
      }
    }
  }

  """
    base            0x{loader.base.hex(1)}
    private pages   {fixed + written} of {loader.pages.size} ({fixed} fixed up, {written} only written)
    shared pages    {still_shared + unused} ({still_shared} read, {unused} unused)
    pointers fixed  {pointers}
    """
}

// Describes each page that was used, in the order of first use, with each pointer that was fixed.
pub fn trace_lines<E>(loader: Loader, add_line: fn(Str) fails E) {
  for number in loader.used_pages {
    address = loader.base + u64(number * loader.image.page_size)
    state = if loader.pages[number] is :shared { "shared" } else { "private" }
    add_line("page {number} at 0x{address.hex(1)} is {state}")
    for fixup in loader.fixups(number) {
      field = address + u64(fixup.slot * pointer_size)
      add_line(
        "  0x{field.hex(1)} -> 0x{chain.word_at(loader.contents(number), fixup.slot).hex(1)}"
      )
    }
  }
}

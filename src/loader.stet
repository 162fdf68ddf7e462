// A simulated loader. The image stands for the pages that all processes share. This process gets
// its own copy of a page only when it has to change it.

must not panic

import ./chain { Fixup, is_fixed }
import ./image { Image }

pub type Page = unused | shared | private(PrivateCopy)

pub data PrivateCopy { bytes: List<u8>, fixups: List<Fixup> }

pub type Loader {
  pub readonly image: read Image,
  pub readonly base: u64,
  pub readonly pages: List<Page>,
  pub readonly used_pages: List<Size> = [],  // These are in the order of their first use.
}
  claim is_permitted(@image, @base) and @pages.size == @image.page_count()
  claim every number, page in @pages { is_right(@image, @base, number, page) }

  // The list has each page that has been used, once, and no other.
  claim every number, page in @pages { page is :unused or @used_pages.has(number) }
  claim every i, number in @used_pages {
    number < @pages.size
      and @pages[number] is not :unused
      and every j in 0..i { @used_pages[j] != number }
  }

// What a page may hold. That depends on the image and the base alone, and not on any other page.
pub spec fn is_right(image: Image, base: u64, number: Size, page: Page) -> Bool {
  match page {
    :unused => true
    :shared => image.chain_starts[number] is none
    :private(own) => image.has_chain(number, own.fixups)
      and is_fixed(image.page(number), own.bytes, own.fixups, base)
  }
}

pub spec fn is_permitted(image: Image, base: u64) -> Bool {
  base != 0 and base % u64(image.page_size) == 0 and base + image.bytes.size - 1 <= u64.max_value()
}

pub table BadBase | message: Str {
  zero            | "the base can't be 0, where a pointer would look like null"
  unaligned       | "the base isn't a multiple of the page size"
  too_high        | "the image doesn't fit between the base and the end of the address space"
}

pub BadBase is Shown {
  fn text(self) -> Text { @message }
}

pub data DamagedPage { number: Size, damage: chain.Damage }

pub DamagedPage is Shown {
  fn text(self) -> Text { "page {@number} is damaged: {@damage.message}" }
}

pub fn check_base(image: Image, base: u64) {
  if base == 0 { fail BadBase.zero }
  if base % u64(image.page_size) != 0 { fail BadBase.unaligned }
  if u64(image.bytes.size) > u64.max_value() - base + 1 { fail BadBase.too_high }
}

// Maps the image without looking at any of its pages.
pub fn Loader.new(image: Image, base: u64) -> Loader {
  claim succeeds == is_permitted(image, base)
  claim if succeeds { identical(result.image, image) and result.base == base }
  claim if succeeds {
    every page in result.pages { page is :unused }
  }

  check_base(image, base)
  Loader { image, base, pages: List.filled(image.page_count(), Page.unused) }
}

// Uses a page. The first use is a page fault, which follows the page's chain if it has one.
pub fn Loader.touch(edit self, number: Size) {
  require number < @pages.size
  claim if succeeds { @pages[number] is not :unused }
  claim changes_only(old self, self, number) and lists_first_use(old self, self, number)

  // Only a damaged page is refused.
  claim every fixups: [Fixup] {
    if @image.has_chain(number, fixups) { succeeds }
  }

  // A page is never fixed twice, and a damaged one isn't fixed in part.
  claim if fails or old @pages[number] is not :unused { identical(self, old self) }
  claim if succeeds and old @pages[number] is :unused {
    (@pages[number] is :shared) == (@image.chain_starts[number] is none)
  }

  if @pages[number] is not :unused { return }
  @pages[number] = if @image.chain_starts[number] is none {
    :shared
  } else {
    :private(fixed_copy(@image, @base, number))
  }

  @used_pages.push(number)
}

// Uses a page as a write does, which makes it private. No new value is stored.
pub fn Loader.touch_to_write(edit self, number: Size) {
  require number < @pages.size
  claim if succeeds { @pages[number] is :private(_) }
  claim changes_only(old self, self, number) and lists_first_use(old self, self, number)

  // Only a damaged page is refused, and it's left as it was.
  claim every fixups: [Fixup] {
    if @image.has_chain(number, fixups) { succeeds }
  }

  claim if fails or old @pages[number] is :private(_) { identical(self, old self) }

  @touch(number)
  if @pages[number] is :shared {
    @pages[number] = :private(PrivateCopy { bytes: copy @image.page(number), fixups: [] })
  }
}

// Reads all of an object, which uses its pages and no others.
pub fn Loader.touch_object(edit self, index: Size) {
  require index < @image.symbols.size
  claim only_reads(old self, self)
  claim if @image.is_undamaged() { succeeds }
  claim if succeeds {
    every number in 0..@pages.size {
      @has_used(number) == ((old self).has_used(number) or @image.is_on_page(index, number))
    }
  }

  (first, last) = @image.pages_of(index)
  for number in first..=last { @touch(number) }
}

pub fn Loader.touch_all(edit self) {
  claim only_reads(old self, self)
  claim if @image.is_undamaged() { succeeds }
  claim if succeeds {
    every number in 0..@pages.size { @has_used(number) }
  }

  for number in 0..@pages.size { @touch(number) }
}

pub spec fn Loader.has_used(self, number: Int) -> Bool { @pages[number] is not :unused }
pub spec fn Loader.is_private(self, number: Int) -> Bool { @pages[number] is :private(_) }

// Whether `after` is the same load as `before`, at the same point or a later one.
pub spec fn continues(before: Loader, after: Loader) -> Bool {
  identical(after.image, before.image)
    and after.base == before.base
    and before.used_pages.is_prefix_of(after.used_pages)
    and every number in 0..before.pages.size {
      after.has_used(number) or not before.has_used(number)
    }
}

// Whether the pages that have become private are just those with pointers that have been used.
pub spec fn only_reads(before: Loader, after: Loader) -> Bool {
  continues(before, after) and every number in 0..before.pages.size {
    after.is_private(number)
      == (before.is_private(number)
        or (after.has_used(number) and after.image.chain_starts[number] is not none))
  }
}

pub spec fn changes_only(before: Loader, after: Loader, number: Size) -> Bool {
  identical(after.image, before.image)
    and after.base == before.base
    and every other in 0..before.pages.size {
      other == number or identical(after.pages[other], before.pages[other])
    }
}

// Whether the page went to the end of the list if this was its first use.
pub spec fn lists_first_use(before: Loader, after: Loader, number: Size) -> Bool {
  is_first_use = before.pages[number] is :unused and after.pages[number] is not :unused
  after.used_pages == if is_first_use { before.used_pages + [number] } else { before.used_pages }
}

fn fixed_copy(image: Image, base: u64, number: Size) -> PrivateCopy {
  require number < image.page_count()
  proved require is_permitted(image, base)

  var bytes = copy image.page(number)
  fixups = chain.follow(bytes, image.chain_starts[number], image.bytes.size) catch damage {
    fail DamagedPage { number, damage }
  }

  chain.fix(edit bytes, fixups, base)
  PrivateCopy { bytes, fixups }
}

// What the process sees in a page that it has touched.
pub fn Loader.contents(self, number: Size) -> [u8] {
  require number < @pages.size and @pages[number] is not :unused

  if @pages[number] is :private(own) { own.bytes } else { @image.page(number) }
}

// The pointers that have been fixed in a page.
pub fn Loader.fixups(self, number: Size) -> [Fixup] {
  require number < @pages.size

  if @pages[number] is :private(own) { own.fixups } else { [] }
}

// In a page that has been used, the base has been added once to each pointer of its chain.
pub proof fn used_page_is_fixed(loader: Loader, number: Size) {
  spec stored = loader.image.page(number)

  require number < loader.pages.size and loader.pages[number] is not :unused

  claim every fixups: [Fixup] {
    if loader.image.has_chain(number, fixups) {
      is_fixed(stored, loader.contents(number), fixups, loader.base)
    }
  } by {
    chain.chain_is_unique(stored, loader.image.chain_starts[number], fixups, loader.fixups(number))
  }
}

// However two loaders of an image came to use a page, they see the same bytes in it.
pub proof fn order_is_ignored(one: Loader, other: Loader, number: Size) {
  require identical(one.image, other.image) and one.base == other.base
  require number < one.pages.size
  require one.pages[number] is not :unused and other.pages[number] is not :unused
  claim one.contents(number) == other.contents(number)

  stored = one.image.page(number)
  fixups = one.fixups(number)
  chain.chain_is_unique(stored, one.image.chain_starts[number], fixups, other.fixups(number))
  chain.fixed_page_is_unique(stored, one.contents(number), other.contents(number), fixups, one.base)
}

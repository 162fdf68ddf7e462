// A baked image: its pages, where each one's chain starts, and a directory of its objects.

import ./chain { Fixup, is_sound_chain }
import ./units { Alignment, ObjectSize, Offset, PageSize, Slot, max_image_size }

// An entry in the directory. It doesn't say where the object's pointers are: only the chains do.
pub data Symbol {
  name: Text,
  is_writable: Bool,
  alignment: Alignment,
  offset: Offset,
  size: ObjectSize,
}

pub data Image {
  page_size: PageSize,
  bytes: List<u8>,
  chain_starts: List<Slot?>,  // There's one for each page, which is none if it has no pointers.
  symbols: List<Symbol>,
}
  where bytes.size <= max_image_size
    and bytes.size % page_size == 0
    and chain_starts.size == bytes.size / page_size
    and every symbol in symbols { symbol.offset + symbol.size <= bytes.size }

pub fn Image.page_count(self) -> Size { @chain_starts.size }

pub fn Image.page(self, number: Size) -> [u8] {
  require number < @page_count()
  claim result == @bytes[number * @page_size..(number + 1) * @page_size]

  @bytes.chunk(number, @page_size)
}

// Whether a page's chain is undamaged, and consists of exactly these fix-ups.
pub spec fn Image.has_chain(self, number: Size, fixups: [Fixup]) -> Bool {
  is_sound_chain(@page(number), @chain_starts[number], fixups, @bytes.size)
}

pub spec fn Image.is_undamaged(self) -> Bool {
  every number in 0..@page_count() {
    any fixups: [Fixup] { @has_chain(number, fixups) }
  }
}

// Whether any byte of an object is in this page.
pub spec fn Image.is_on_page(self, index: Int, number: Int) -> Bool {
  symbol = @symbols[index]
  symbol.offset < (number + 1) * @page_size and number * @page_size < symbol.offset + symbol.size
}

// The first and last pages that an object is on.
pub fn Image.pages_of(self, index: Size) -> (Size, Size) {
  require index < @symbols.size
  claim result.0 <= result.1 < @page_count()
  claim every number in 0..@page_count() {
    @is_on_page(index, number) == (result.0 <= number <= result.1)
  }

  symbol = @symbols[index]
  (symbol.offset / @page_size, (symbol.offset + symbol.size - 1) / @page_size)
}

pub spec fn Image.offsets(self) -> [Offset] { @symbols.map(symbol => symbol.offset) }

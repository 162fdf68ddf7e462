// An image as a file. The pages come first, so that they can be mapped just as they are, and the
// tables follow them. Numbers are little-endian.
//
//   the pages
//   for each page     2 bytes   the slot where its chain starts, or 0xffff if it has no pointers
//   for each object   4 bytes   the offset of its first byte
//                     4 bytes   the offset of its last byte
//                     1 byte    the base-2 logarithm of its alignment
//                     1 byte    1 if it's writable, or else 0
//                     its name, and a zero byte
//   the footer        4 bytes   the page size
//                     4 bytes   the number of pages
//                     8 bytes   "OBJIMG01"

must not panic

import cursor { Cursor }
import ./graph { is_name }
import ./image { Image, Symbol }
import ./units { ImageSize, PageSize, Slot, max_image_size, pointer_size }

const signature = "OBJIMG01"
const footer_size = 16
const no_chain = 0xffff

pub type Malformed =
  | not_an_image
  | bad_footer
  | cut_short
  | bad_chain_start(Size)
  | bad_symbol(Size)

Malformed is Shown {
  fn text(self) -> Text {
    match self {
      :not_an_image => "the file isn't an image, or its end is missing"
      :bad_footer => "the image's page size or number of pages is impossible"
      :cut_short => "the image's tables are incomplete"
      :bad_chain_start(number) => "page {number} is damaged: its chain starts outside it"
      :bad_symbol(index) => "entry {index} of the image's directory is damaged"
    }
  }
}

// The same format, for claims.
pub spec fn file_of(image: Image) -> [u8] { image.bytes + tables_of(image) + footer_of(image) }

spec fn tables_of(image: Image) -> [u8] {
  image.chain_starts.flat_map(chain_start_bytes) + image.symbols.flat_map(symbol_bytes)
}

spec fn footer_of(image: Image) -> [u8] {
  four_bytes(image.page_size) + four_bytes(image.chain_starts.size) + "OBJIMG01".bytes
}

spec fn chain_start_bytes(first: Slot?) -> [u8] {
  u16.wrap(if first is some(slot) { Int(slot) } else { 0xffff }).le_bytes()
}

spec fn symbol_bytes(symbol: Symbol) -> [u8] {
  four_bytes(symbol.offset)
    + four_bytes(symbol.offset + symbol.size - 1)
    + [u8(u64(symbol.alignment).trailing_zeros()), if symbol.is_writable { 1 } else { 0 }]
    + symbol.name.bytes
    + [0]
}

spec fn four_bytes(number: Int) -> [u8] { u32.wrap(number).le_bytes() }

// Whether `decode` would accept the image's tables.
pub spec fn has_valid_tables(image: Image) -> Bool {
  are_valid_starts(image.chain_starts, image.page_size)
    and are_valid_symbols(image.symbols, image.bytes.size, image.page_size)
}

spec fn are_valid_starts(chain_starts: [Slot?], page_size: PageSize) -> Bool {
  every first in chain_starts {
    if first is some(slot) { slot < page_size / 8 }
  }
}

spec fn are_valid_symbols(symbols: [Symbol], image_size: Int, page_size: PageSize) -> Bool {
  every j, symbol in symbols {
    is_valid_symbol(symbol, image_size, page_size)
      and every i in 0..j { symbols[i].name != symbol.name }
  }
}

spec fn is_valid_symbol(symbol: Symbol, image_size: Int, page_size: PageSize) -> Bool {
  symbol.offset + symbol.size <= image_size
    and symbol.alignment <= page_size
    and symbol.offset % symbol.alignment == 0
    and is_name(symbol.name)
}

pub fn encode(take image: Image) -> List<u8> {
  claim result == file_of(old image)

  Image { page_size, bytes, chain_starts, symbols } = take image
  var file = bytes
  put_chain_starts(edit file, chain_starts)
  put_symbols(edit file, symbols)
  file.put_le32(u32(page_size))
  file.put_le32(u32(chain_starts.size))
  file.extend(signature)
  file
}

fn put_chain_starts(edit file: List<u8>, chain_starts: [Slot?]) {
  claim file == old file + chain_starts.flat_map(chain_start_bytes)

  for first in chain_starts {
    file.put_le16(if first is some(slot) { u16(slot) } else { no_chain })
  }
}

fn put_symbols(edit file: List<u8>, symbols: [Symbol]) {
  proved require every symbol in symbols { symbol.offset + symbol.size <= max_image_size }
  claim file == old file + symbols.flat_map(symbol_bytes)

  for symbol in symbols { put_symbol(edit file, symbol) }
}

fn put_symbol(edit file: List<u8>, symbol: Symbol) {
  proved require symbol.offset + symbol.size <= max_image_size
  claim file == old file + symbol_bytes(symbol)

  file.put_le32(u32(symbol.offset))
  file.put_le32(u32(symbol.offset + symbol.size - 1))
  file.extend([u8(u64(symbol.alignment).trailing_zeros()), u8(Int(symbol.is_writable))])
  file.extend(symbol.name)
  file.push(0)
}

// Checks the tables, but looks at no page. The loader checks each chain when it follows it.
pub fn decode(take file: List<u8>) -> Image {
  claim terminates
  claim every image: Image {
    if old file == file_of(image) and has_valid_tables(image) { succeeds and result == image }
  }

  if file.size < footer_size or not file.ends_with(signature) { fail Malformed.not_an_image }
  footer = file.size - footer_size
  prove every image: Image {
    if file == file_of(image) {
      file.load_le32(footer) == image.page_size
        and file.load_le32(footer + 4) == image.chain_starts.size
        and image.bytes.size == image.chain_starts.size * image.page_size
        and image.bytes.size <= footer
        and file[..image.bytes.size] == image.bytes
        and file[image.bytes.size..footer] == tables_of(image)
    }
  }

  page_size = PageSize.of(file.load_le32(footer)) else fail Malformed.bad_footer
  page_count = Int(file.load_le32(footer + 4))
  size = page_count * page_size
  if size > min(footer, max_image_size) { fail Malformed.bad_footer }

  var tables = cursor.new(file[size..footer])
  (chain_starts, symbols) = (
    decode_chain_starts(edit tables, page_count, page_size),
    decode_symbols(edit tables, size, page_size),
  ) catch cursor.Error(_) {
    fail Malformed.cut_short
  }

  file.truncate(size)

  // allow(slow-guard): it's one pass for a whole image.
  Image { page_size, bytes: file, chain_starts, symbols }
}

fn decode_chain_starts(edit tables: Cursor, page_count: Size, page_size: PageSize) -> List<Slot?> {
  claim if succeeds { result.size == page_count }
  claim every saved: List<Slot?> {
    if saved.size == page_count
        and are_valid_starts(saved, page_size)
        and (old tables.rest).starts_with(saved.flat_map(chain_start_bytes)) {
      succeeds
        and result == saved
        and old tables.rest == saved.flat_map(chain_start_bytes) + tables.rest
    }
  }

  var chain_starts = List<Slot?>()
  for number in 0..page_count {
    invariant every saved: List<Slot?> {
      if saved.size == page_count
          and are_valid_starts(saved, page_size)
          and (old tables.rest).starts_with(saved.flat_map(chain_start_bytes)) {
        chain_starts == saved[..number]
          and old tables.rest == saved[..number].flat_map(chain_start_bytes) + tables.rest
      }
    }

    chain_starts.push(decode_chain_start(edit tables, number, page_size))
  }

  chain_starts
}

fn decode_chain_start(edit tables: Cursor, number: Size, page_size: PageSize) -> Slot? {
  claim every saved: Slot? {
    if (saved else 0) < page_size / 8 and (old tables.rest).starts_with(chain_start_bytes(saved)) {
      succeeds and result == saved and old tables.rest == chain_start_bytes(saved) + tables.rest
    }
  }

  slot = Int(tables.le16())
  if slot == no_chain { return none }
  if slot >= page_size / pointer_size { fail Malformed.bad_chain_start(number) }
  slot
}

fn decode_symbols(edit tables: Cursor, image_size: ImageSize, page_size: PageSize) -> List<Symbol> {
  claim if succeeds {
    every symbol in result { symbol.offset + symbol.size <= image_size }
  }

  claim every saved: List<Symbol> {
    if are_valid_symbols(saved, image_size, page_size)
        and old tables.rest == saved.flat_map(symbol_bytes) {
      succeeds and result == saved
    }
  }

  var symbols = List<Symbol>(), names = Set<Str>()
  while not tables.is_at_end() {
    invariant every symbol in symbols { symbol.offset + symbol.size <= image_size }
    invariant every name in names {
      any symbol in symbols { symbol.name == name }
    }

    invariant every saved: List<Symbol> {
      if are_valid_symbols(saved, image_size, page_size)
          and old tables.rest == saved.flat_map(symbol_bytes) {
        symbols.is_prefix_of(saved) and tables.rest == saved[symbols.size..].flat_map(symbol_bytes)
      }
    }

    (symbol, name) = decode_symbol(edit tables, symbols.size, image_size, page_size)
    if not names.add(name) { fail Malformed.bad_symbol(symbols.size) }
    symbols.push(symbol)
  }

  symbols
}

// Returns the name as a borrow too, so that the caller can remember it without another copy.
fn decode_symbol(
  edit tables: Cursor,
  index: Size,
  image_size: ImageSize,
  page_size: PageSize,
) -> (Symbol, Str) {
  claim if succeeds {
    result.0.name == result.1
      and result.0.offset + result.0.size <= image_size
      and tables.rest.size < old tables.rest.size
  }

  claim every saved: Symbol {
    if is_valid_symbol(saved, image_size, page_size)
        and (old tables.rest).starts_with(symbol_bytes(saved)) {
      succeeds and result.0 == saved and old tables.rest == symbol_bytes(saved) + tables.rest
    }
  }

  spec entry = tables.rest
  prove every saved: Symbol {
    if is_valid_symbol(saved, image_size, page_size) and entry.starts_with(symbol_bytes(saved)) {
      has_fields(entry, saved)
    }
  }

  bad_symbol = Malformed.bad_symbol(index)
  offset = Int(tables.le32())
  last = Int(tables.le32())
  alignment_bits = Int(tables.u8())
  writable = tables.u8()
  name = tables.bytes_until(0).utf8() else fail bad_symbol

  if not offset <= last < image_size or writable > 1 { fail bad_symbol }
  if alignment_bits > u64(page_size).trailing_zeros() { fail bad_symbol }
  alignment = 1 << alignment_bits
  if offset % alignment != 0 or not is_name(name) { fail bad_symbol }
  (Symbol { name, is_writable: writable == 1, alignment, offset, size: last - offset + 1 }, name)
}

// Whether the directory entry at the start of these bytes has this symbol's fields.
spec fn has_fields(entry: [u8], symbol: Symbol) -> Bool {
  entry.size > 10 + symbol.name.size
    and entry.load_le32(0) == symbol.offset
    and entry.load_le32(4) == symbol.offset + symbol.size - 1
    and entry[8] <= 16
    and 1 << entry[8] == symbol.alignment
    and entry[9] == (if symbol.is_writable { 1 } else { 0 })
    and entry[10..10 + symbol.name.size] == symbol.name.bytes
    and entry[10 + symbol.name.size] == 0
    and every at in 10..10 + symbol.name.size { entry[at] != 0 }
}

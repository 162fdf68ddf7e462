// An image as a file. The pages come first, so that they can be mapped just as they are, and the
// tables follow them. Numbers are little-endian.
//
//   the pages
//   for each page     2 bytes   the slot where its chain starts, or 0xffff if it has no pointers
//   for each object   4 bytes   the offset of its first byte
//                     4 bytes   the offset of its last byte
//                     1 byte    the base-2 logarithm of its alignment
//                     1 byte    1 if it's writable, or else 0
//                     its name, and a zero byte
//   the footer        4 bytes   the page size
//                     4 bytes   the number of pages
//                     8 bytes   "OBJIMG01"

must not panic

import cursor { Cursor }
import ./graph { is_name }
import ./image { Image, Symbol }
import ./units { PageSize, Slot, max_image_size, pointer_size }

const signature = "OBJIMG01"
const footer_size = 16
const no_chain = 0xffff

pub type Malformed =
  | not_an_image
  | bad_footer
  | cut_short
  | bad_chain_start(Size)
  | bad_symbol(Size)

Malformed is Shown {
  fn text(self) -> Text {
    match self {
      :not_an_image => "the file isn't an image, or its end is missing"
      :bad_footer => "the image's page size or number of pages is impossible"
      :cut_short => "the image's tables are incomplete"
      :bad_chain_start(number) => "page {number} is damaged: its chain starts outside it"
      :bad_symbol(index) => "entry {index} of the image's directory is damaged"
    }
  }
}

pub fn encode(take image: Image) -> List<u8> {
  Image { page_size, bytes, chain_starts, symbols } = take image
  var file = bytes
  for first in chain_starts {
    file.put_le16(if first is some(slot) { u16(slot) } else { no_chain })
  }

  for symbol in symbols {
    file.put_le32(u32(symbol.offset))
    file.put_le32(u32(symbol.offset + symbol.size - 1))
    file.extend([u8(u64(symbol.alignment).trailing_zeros()), u8(Int(symbol.is_writable))])
    file.extend(symbol.name)
    file.push(0)
  }

  file.put_le32(u32(page_size))
  file.put_le32(u32(chain_starts.size))
  file.extend(signature)
  file
}

// Checks the tables, but looks at no page. The loader checks each chain when it follows it.
pub fn decode(take file: List<u8>) -> Image {
  claim terminates

  if file.size < footer_size or not file.ends_with(signature) { fail Malformed.not_an_image }
  footer = file.size - footer_size
  page_size = PageSize.of(file.load_le32(footer)) else fail Malformed.bad_footer
  page_count = Int(file.load_le32(footer + 4))
  size = page_count * page_size
  if size > min(footer, max_image_size) { fail Malformed.bad_footer }

  var tables = cursor.new(file[size..footer])
  (chain_starts, symbols) = (
    decode_chain_starts(edit tables, page_count, page_size),
    decode_symbols(edit tables, size, page_size),
  ) catch cursor.Error(_) {
    fail Malformed.cut_short
  }

  file.truncate(size)

  // allow(slow-guard): it's one pass for a whole image.
  Image { page_size, bytes: file, chain_starts, symbols }
}

fn decode_chain_starts(edit tables: Cursor, page_count: Size, page_size: PageSize) -> List<Slot?> {
  var chain_starts = List<Slot?>()
  for number in 0..page_count {
    slot = Int(tables.le16())
    if slot != no_chain and slot >= page_size / pointer_size {
      fail Malformed.bad_chain_start(number)
    }

    chain_starts.push(if slot == no_chain { none } else { slot })
  }

  chain_starts
}

fn decode_symbols(edit tables: Cursor, image_size: Size, page_size: PageSize) -> List<Symbol> {
  var symbols = List<Symbol>(), names = Set<Str>()
  while not tables.is_at_end() {
    bad_symbol = Malformed.bad_symbol(symbols.size)
    offset = Int(tables.le32())
    last = Int(tables.le32())
    alignment_bits = Int(tables.u8())
    writable = tables.u8()
    name = tables.bytes_until(0).utf8() else fail bad_symbol

    if not offset <= last < image_size or writable > 1 { fail bad_symbol }
    if alignment_bits > u64(page_size).trailing_zeros() { fail bad_symbol }
    alignment = 1 << alignment_bits
    if offset % alignment != 0 or not is_name(name) or not names.add(name) { fail bad_symbol }
    symbols.push(Symbol {
      name,
      is_writable: writable == 1,
      alignment,
      offset,
      size: last - offset + 1,
    })
  }

  symbols
}

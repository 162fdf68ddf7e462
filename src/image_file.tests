import ./baker
import ./graph_parser { parse }
import ./loader { Loader }
import ./readback
import ./samples { Pages, Sketch, graph_of }

fn sample_file() -> List<u8> {
  menu = Sketch { is_writable: true, alignment_bits: 4, fields: [:filler(1, 7), :pointer(1, 2)] }
  title = Sketch { is_writable: false, alignment_bits: 0, fields: [:filler(3, 'a')] }
  encode(baker.bake(graph_of([menu, title]), 64))
}

fn with_byte(at: Size, byte: u8) -> List<u8> {
  var file = sample_file()
  file[at] = byte
  file
}

test "the tables, worked by hand" {
  file = sample_file()
  expect file[128..132] == [0xff, 0xff, 1, 0]
  expect file[132..150] == concat([[64, 0, 0, 0, 79, 0, 0, 0, 4, 1], "object0\0"])
  expect file[150..168] == concat([[0, 0, 0, 0, 2, 0, 0, 0, 0, 0], "object1\0"])
  expect file[168..] == concat([[64, 0, 0, 0, 2, 0, 0, 0], "OBJIMG01"])
}

test "decoding undoes encoding" (sketches: List<Sketch>, pages: Pages) {
  baked = baker.bake(graph_of(sketches), pages.size)
  expect decode(encode(baked)) == baked
}

test "the largest page keeps its last slot and its alignment" {
  source = parse("writable a align 65536\nzeros 65528\nptr a+65535")
  file = encode(baker.bake(source, 65_536))
  expect file[65_528..65_536] == [0xff, 0xff, 0, 0, 0, 0, 0, 0]
  expect file[65_536..65_550] == [0xff, 0x1f, 0, 0, 0, 0, 0xff, 0xff, 0, 0, 16, 1, 'a', 0]
  expect file[65_550..] == concat([[0, 0, 1, 0, 1, 0, 0, 0], "OBJIMG01"])

  decoded = decode(file)
  var loader = Loader(decoded, 0xffff_ffff_ffff_0000)
  expect readback.read_graph(edit loader) == source
  expect loader.contents(0).load_le64(65_528) == 0xffff_ffff_ffff_ffff
}

// test/largest.sh takes a whole image of this size through its file.
test "the directory keeps offsets and sizes of 2 GiB and up" {
  (offset, size) = each((1 << 31, 1), ((1 << 31) - 8, 9), ((1 << 32) - 1, 1), (0, 1 << 32))
  symbols = [Symbol { name: "a", is_writable: true, alignment: 1, offset, size }]
  var file = List<u8>()
  put_symbols(edit file, symbols)
  expect (Int(file.load_le32(0)), Int(file.load_le32(4))) == (offset, offset + size - 1)

  var tables = cursor.new(file)
  expect decode_symbols(edit tables, 1 << 32, 65_536) == symbols
}

test "a file that's cut short anywhere is refused" {
  file = sample_file()
  for size in 0..file.size { expect decode(copy file[..size]) fails :not_an_image }
}

test "each impossible field is refused" {
  expect decode(with_byte(168, each(32, 65))) fails :bad_footer
  expect decode(with_byte(172, 3)) fails :bad_footer
  expect decode(with_byte(167, 'x')) fails :cut_short
  expect decode(with_byte(130, 8)) fails :bad_chain_start(1)
  expect decode(with_byte(132, 72)) fails :bad_symbol(0)  // It isn't aligned.
  expect decode(with_byte(136, each(63, 128))) fails :bad_symbol(0)  // It's empty, or too long.
  expect decode(with_byte(158, 7)) fails :bad_symbol(1)  // It's aligned beyond a page.
  expect decode(with_byte(141, 2)) fails :bad_symbol(0)  // Its flag is neither 0 nor 1.
  expect decode(with_byte(142, each(0x1b, 0xff))) fails :bad_symbol(0)  // That isn't a name.
  expect decode(with_byte(166, '0')) fails :bad_symbol(1)  // Its name is taken.
}

test "no damaged byte crashes the loader" {
  var file = sample_file(), refused = 0
  for at in 0..file.size {
    for bit in 0..8 {
      file[at] ^= u8(1) << bit
      {
        damaged = decode(file)
        var loader = Loader(damaged, 1 << 16)
        _ = readback.read_graph(edit loader)
      } catch _ {
        refused += 1
      }

      file[at] ^= u8(1) << bit
    }
  }

  expect refused >= 8 * signature.size
}

import ./baker
import ./graph_parser { parse }
import ./graph_printer
import ./loader { Loader }
import ./reach { unlimited }
import ./readback
import ./report
import ./samples { Edit, Pages, Sketch, damaged, graph_of }
import ./steps { Action }

fn sample_file() -> List<u8> {
  menu = Sketch { is_writable: true, alignment_bits: 4, fields: [:filler(1, 7), :pointer(1, 2)] }
  title = Sketch { is_writable: false, alignment_bits: 0, fields: [:filler(3, 'a')] }
  encode(baker.bake(graph_of([menu, title]), 64))
}

fn with_byte(at: Size, byte: u8) -> List<u8> {
  var file = sample_file()
  file[at] = byte
  file
}

test "the tables, worked by hand" {
  file = sample_file()
  expect file[128..132] == [0xff, 0xff, 1, 0]
  expect file[132..150] == concat([[64, 0, 0, 0, 79, 0, 0, 0, 4, 1], "object0\0"])
  expect file[150..168] == concat([[0, 0, 0, 0, 2, 0, 0, 0, 0, 0], "object1\0"])
  expect file[168..] == concat([[64, 0, 0, 0, 2, 0, 0, 0], "OBJIMG01"])
}

test "decoding undoes encoding" (sketches: List<Sketch>, pages: Pages) {
  baked = baker.bake(graph_of(sketches), pages.size)
  expect decode(encode(baked)) == baked
}

test "the largest page keeps its last slot and its alignment" {
  source = parse("writable a align 65536\nzeros 65528\nptr a+65535")
  file = encode(baker.bake(source, 65_536))
  expect file[65_528..65_536] == [0xff, 0xff, 0, 0, 0, 0, 0, 0]
  expect file[65_536..65_550] == [0xff, 0x1f, 0, 0, 0, 0, 0xff, 0xff, 0, 0, 16, 1, 'a', 0]
  expect file[65_550..] == concat([[0, 0, 1, 0, 1, 0, 0, 0], "OBJIMG01"])

  decoded = decode(file)
  var loader = Loader(decoded, 0xffff_ffff_ffff_0000)
  expect readback.read_graph(edit loader) == source
  expect loader.contents(0).load_le64(65_528) == 0xffff_ffff_ffff_ffff
}

// test/largest.sh takes a whole image of this size through its file.
test "the directory keeps offsets and sizes of 2 GiB and up" {
  (offset, size) = each((1 << 31, 1), ((1 << 31) - 8, 9), ((1 << 32) - 1, 1), (0, 1 << 32))
  symbols = [Symbol { name: "a", is_writable: true, alignment: 1, offset, size }]
  var file = List<u8>()
  put_symbols(edit file, symbols)
  expect (Int(file.load_le32(0)), Int(file.load_le32(4))) == (offset, offset + size - 1)

  var tables = cursor.new(file)
  expect decode_symbols(edit tables, 1 << 32, 65_536) == symbols
}

test "a file that's cut short anywhere is refused" {
  file = sample_file()
  for size in 0..file.size { expect decode(copy file[..size]) fails :not_an_image }
}

test "each impossible field is refused" {
  expect decode(with_byte(168, each(32, 65))) fails :bad_footer
  expect decode(with_byte(172, 3)) fails :bad_footer
  expect decode(with_byte(167, 'x')) fails :cut_short
  expect decode(with_byte(130, 8)) fails :bad_chain_start(1)
  expect decode(with_byte(132, 72)) fails :bad_symbol(0)  // It isn't aligned.
  expect decode(with_byte(136, each(63, 128))) fails :bad_symbol(0)  // It's empty, or too long.
  expect decode(with_byte(158, 7)) fails :bad_symbol(1)  // It's aligned beyond a page.
  expect decode(with_byte(141, 2)) fails :bad_symbol(0)  // Its flag is neither 0 nor 1.
  expect decode(with_byte(142, each(0x1b, 0xff))) fails :bad_symbol(0)  // That isn't a name.
  expect decode(with_byte(166, '0')) fails :bad_symbol(1)  // Its name is taken.
}

test "no damaged byte crashes the loader" {
  var file = sample_file(), refused = 0
  for at in 0..file.size {
    for bit in 0..8 {
      file[at] ^= u8(1) << bit
      {
        decoded = decode(file)
        var loader = Loader(decoded, 1 << 16)
        _ = readback.read_graph(edit loader)
      } catch _ {
        refused += 1
      }

      file[at] ^= u8(1) << bit
    }
  }

  expect refused >= 8 * signature.size
}

// Does all that `load` can with a file, and carries on after each refusal.
fn check_file(file: List<u8>) {
  decoded = decode(file) catch _ { return }
  expect encode(decoded) == file

  var loader = Loader(decoded, 0xffff_ffff_0000_0000), cache = steps.Cache(decoded)
  var all_steps = List<Action>()
  for symbol in decoded.symbols.first_items(4) {
    all_steps.extend([:walk(symbol.name, 1), :walk(symbol.name, unlimited)])
    all_steps.extend([:write(symbol.name), :read(symbol.name)])
  }

  for step in all_steps + [:all_pages] {
    steps.run(edit loader, edit cache, step) catch refusal { expect not "{refusal}".is_empty() }
  }

  var lines = 0
  report.trace_lines(loader, _ => lines += 1)
  expect lines == loader.used_pages.sum(number => 1 + loader.fixups(number).size)
  expect report.load_summary(loader).lines().size == 4

  // There's no checksum, so this may be another graph. But it's one that could have been baked.
  found = readback.read_graph(edit loader) catch _ { return }
  var dump = ""
  graph_printer.each_line(found, line => dump.add("{line}\n"))
  expect parse(dump) == found

  // And its pointers are exactly those that a program would find in the pages.
  expect steps.run(edit loader, edit cache, :all_pages) succeeds
  var in_pages = List<(Int, Int)>(), in_dump = List<(Int, Int)>()
  for number in 0..decoded.page_count() {
    for fixup in loader.fixups(number) {
      in_pages.push((number * decoded.page_size + 8 * fixup.slot, fixup.target))
    }
  }

  for index, object in found.objects {
    for pointer in object.pointers {
      field = decoded.symbols[index].offset + pointer.offset
      in_dump.push((field, decoded.symbols[pointer.target].offset + pointer.target_offset))
    }
  }

  expect in_dump.sorted() == in_pages
}

test "a damaged file is refused, or holds some graph" (sketches: List<Sketch>, edits: List<Edit>) {
  sound = encode(baker.bake(graph_of(sketches), 64))
  var file = copy sound
  for change in edits {
    check_file(damaged(sound, change))
    file = damaged(file, change)
    check_file(file)
  }
}

// Most damage to bytes is refused at once, so these changes are ones that `decode` tends to accept.
type Forgery =
  | link(page: u8, slot: u8, distance: u8, target: u16)
  | start(page: u8, slot: u8)
  | move(index: u8, offset: u16, size: u8)

test "forged chains and entries are refused, or hold some graph" (
  first: Sketch,
  others: List<Sketch>,
  forgeries: List<Forgery>,
) {
  Image { page_size, bytes, chain_starts, symbols } = baker.bake(graph_of([first] + others), 64)
  var pages = copy bytes, starts = copy chain_starts, entries = copy symbols
  for forgery in forgeries {
    match forgery {
      :link(page, slot, distance, target) => {
        at = Int(page) % starts.size * 64 + Int(slot) % 8 * 8
        pages.store_le32(at, u32(Int(target) % (pages.size + 1)))
        pages.store_le32(at + 4, u32(distance % 9))
      }
      :start(page, slot) => starts[Int(page) % starts.size] = if slot % 9 == 8 {
        none
      } else {
        Int(slot % 9)
      }
      :move(index, offset, size) => {
        edit entry = entries[Int(index) % entries.size]
        entry.offset = Int(offset) % pages.size
        entry.size = min(Int(size) + 1, pages.size - entry.offset)
        entry.alignment = entry.offset.gcd(entry.alignment)
      }
    }

    check_file(encode(Image { page_size, bytes: pages, chain_starts: starts, symbols: entries }))
  }
}

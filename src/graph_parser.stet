// Reads a graph from its text form, which README.md describes.

must not panic

import codec
import ./graph { Graph, Object, Pointer, is_name }
import ./rules { is_well_formed }
import ./units { Alignment, ImageSize, Offset, max_image_size, pointer_size }

pub table Problem      | message: Str {
  not_utf8             | "the line isn't UTF-8"
  lone_carriage_return | "a line has to end in LF or CR LF, and not in CR alone"
  unknown_keyword      | "expected readonly, writable, ptr, null, u8, u16, u32, u64, text, hex or zeros"
  bad_heading          | "expected the object's name, and then `align N` or nothing"
  bad_name             | "a name is made of ASCII letters, digits, _ and ."
  bad_alignment        | "an alignment is a power of two, up to 65536"
  duplicate_name       | "an earlier object has this name"
  empty_object         | "the object is empty"
  field_outside_object | "a field has to follow a `readonly` or `writable` line"
  bad_number           | "expected an unsigned number that fits the field"
  bad_hex              | "expected pairs of hexadecimal digits"
  bad_text             | `expected text in double quotes, whose only escapes are \", \\ and \n`
  bad_null             | "null takes no value"
  unknown_target       | "no object has the name that this points to"
  outside_target       | "this points past its target's end"
  too_large            | "the objects don't fit in an image of 4 GiB"
}

pub data Mistake { line_number: Size, problem: Problem }

pub Mistake is Shown {
  fn text(self) -> Text { "line {@line_number}: {@problem.message}" }
}

// A pointer whose target may not have been declared yet.
data Reference { line_number: Size, offset: Offset, target: Str, target_offset: u64 }

type Draft {
  line_number: Size,
  is_writable: Bool,
  alignment: Alignment,
  bytes: List<u8> = [],
  references: List<Reference> = [],
}
  claim @bytes.size <= max_image_size
  claim every j, reference in @references {
    @alignment % 8 == 0
      and reference.offset % 8 == 0
      and reference.offset + 8 <= @bytes.size
      and every at in reference.offset..reference.offset + 8 { @bytes[at] == 0 }
      and every i in 0..j { @references[i].offset < reference.offset }
  }

type Parser { drafts: Map<Str, Draft> = Map(), total_size: ImageSize = 0 }
  claim every name, draft in @drafts { is_name(name) and draft.bytes.size <= @total_size }

pub const blanks = ascii_set(" \t")
pub const byte_order_mark = "\u{feff}"

pub fn parse(input: [u8]) -> Graph {
  claim terminates
  claim if succeeds { is_well_formed(result) }

  var unread = input.strip_prefix(byte_order_mark) else input
  var parser = Parser {}, line_number = 0
  while not unread.is_empty() {
    (bytes, rest) = cut_line(unread)
    unread = rest
    line_number += 1
    line = bytes.utf8() else fail Mistake { line_number, problem: :not_utf8 }
    parser.add_line(line, line_number) catch problem { fail Mistake { line_number, problem } }
  }

  resolve(take parser.drafts)
}

// Returns the first line without its LF or CR LF, and what follows it. Any other CR is left in.
pub fn cut_line(text: [u8]) -> ([u8], [u8]) {
  claim result.1.size < text.size or text.is_empty()

  (line, some(rest)) = text.cut('\n') else return (text, [])
  (line.strip_suffix("\r") else line, rest)
}

// Reads a decimal number, or a hexadecimal one after 0x.
pub fn parse_number(text: Str) -> u64? {
  if text.strip_prefix("0x") is some(digits) {
    digits.bytes.parse_digits_u64(16)
  } else {
    text.to_u64()
  }
}

fn Parser.add_line(edit self, line: Str, line_number: Size) {
  from line

  (keyword, rest) = line.trim().cut('#').0.cut_in(blanks)
  value = (rest else "").trim()
  if keyword != "text" { check_is_one_line(line) }
  match keyword {
    "" => {}
    "readonly" => @add_object(value, is_writable: false, line_number)
    "writable" => @add_object(value, is_writable: true, line_number)
    "ptr" => @add_pointer(value, line_number)
    "null" => {
      if not value.is_empty() { fail Problem.bad_null }
      _ = @add_zeros(pointer_size, alignment: pointer_size)
    }
    "u8" => @add_numbers(value, 1)
    "u16" => @add_numbers(value, 2)
    "u32" => @add_numbers(value, 4)
    "u64" => @add_numbers(value, 8)
    // Text can have a # in it, so it's read from the whole line.
    "text" => @add_bytes(parse_text(line))
    "hex" => @add_bytes(parse_hex(value) else fail Problem.bad_hex)
    "zeros" => {
      count = parse_number(value) else fail Problem.bad_number
      _ = @add_zeros(Size.of(count) else fail Problem.too_large, alignment: 1)
    }
    else => fail Problem.unknown_keyword
  }
}

// An editor may show a carriage return as a line break, so what follows one mustn't be taken for
// more of a comment. Only quoted text may have one.
pub fn check_is_one_line(unquoted: [u8]) {
  if unquoted.has('\r') { fail Problem.lone_carriage_return }
}

fn Parser.add_object(edit self, heading: Str, is_writable: Bool, line_number: Size) {
  from heading

  (name, number) = match heading.words().list() {
    [word] => (word, some(u64(1)))
    [word, "align", digits] => (word, parse_number(digits))
    else => fail Problem.bad_heading
  }

  alignment = Alignment.of(number else fail Problem.bad_alignment) else fail Problem.bad_alignment
  if not is_name(name) { fail Problem.bad_name }
  if @drafts.put(name, Draft { line_number, is_writable, alignment }) is not none {
    fail Problem.duplicate_name
  }
}

fn Parser.current(self) -> edit Draft fails Problem {
  if @drafts.is_empty() { fail Problem.field_outside_object }
  @drafts.value_at(@drafts.size - 1)
}

// Adds a field of zeros, after any padding that it needs, and returns its offset.
fn Parser.add_zeros(edit self, size: Size, alignment: Alignment) -> Size {
  end = @current().bytes.size
  offset = end.round_up(alignment)
  @total_size = ImageSize.of(@total_size + offset + size - end) else fail Problem.too_large

  edit draft = @current()
  draft.bytes.grow_to(offset + size, 0)
  draft.alignment = max(draft.alignment, alignment)
  offset
}

fn Parser.add_bytes(edit self, bytes: [u8], alignment: Alignment = 1) {
  offset = @add_zeros(bytes.size, alignment)
  @current().bytes[offset..].copy_from(bytes)
}

fn Parser.add_numbers(edit self, numbers: Str, width: Alignment) {
  require width <= 8

  if numbers.is_empty() { fail Problem.bad_number }
  for word in numbers.words() {
    number = parse_number(word) else fail Problem.bad_number
    if number.bit_width() > 8 * width { fail Problem.bad_number }
    @add_bytes(number.le_bytes()[..width], alignment: width)
  }
}

fn Parser.add_pointer(edit self, value: Str, line_number: Size) {
  from value

  (before, after) = value.cut('+')
  target = before.trim()
  if not is_name(target) { fail Problem.bad_name }
  target_offset = parse_number((after else "0").trim()) else fail Problem.bad_number
  offset = @add_zeros(pointer_size, alignment: pointer_size)
  @current().references.push(Reference { line_number, offset, target, target_offset })
}

fn parse_hex(value: Str) -> List<u8>? {
  if value.is_empty() { return none }
  var bytes = List<u8>()
  for word in value.words() { bytes.append(try codec.from_hex(word)) }
  bytes
}

// Returns a `text` line's quoted bytes, and the zero that ends them. Only a comment may follow.
fn parse_text(line: Str) -> List<u8> {
  inside = line.trim_start().trim_prefix("text").trim_start().bytes.strip_prefix(`"`) else {
    check_is_one_line(line)
    fail Problem.bad_text
  }

  check_is_one_line(line.cut('"').0)
  var bytes = List<u8>(), is_escaped = false, has_bad_escape = false
  for at, byte in inside {
    match (is_escaped, byte) {
      (false, '"') => {
        after = inside[at + 1..]
        check_is_one_line(after)
        if has_bad_escape or after.trim() is not [] | ['#', ..] { fail Problem.bad_text }
        bytes.push(0)
        return bytes
      }
      (false, '\\') => {}
      (false, _) | (true, '"' | '\\') => bytes.push(byte)
      (true, 'n') => bytes.push('\n')
      (true, _) => has_bad_escape = true  // A stray CR further on is reported first.
    }

    is_escaped = not is_escaped and byte == '\\'
  }

  fail Problem.bad_text
}

fn resolve(take drafts: Map<Str, Draft>) -> Graph {
  proved require every name, _ in drafts { is_name(name) }
  claim if succeeds { is_well_formed(result) }

  spec entries = drafts.entry_list()
  prove every j, entry in entries {
    every i in 0..j { entries[i].key != entry.key }
  }

  var pointers = pointers_by_draft(drafts), objects = List<Object>()
  spec found = pointers
  for index, (name, draft) in take drafts.into_list() {
    invariant objects.size == index and pointers.size == found.size
    invariant every i, object in objects {
      object.name == entries[i].key
        and object.bytes == entries[i].value.bytes
        and object.pointers == found[i]
    }

    Draft { is_writable, alignment, bytes, .. } = take draft
    objects.push(Object { name, is_writable, alignment, bytes, pointers: pointers[index].take() })
  }

  Graph { objects }
}

// Whether there's a pointer in the place of each reference, and none is past its target's end.
spec fn are_resolved(pointers: [Pointer], draft: Draft, drafts: Map<Str, Draft>) -> Bool {
  pointers.size == draft.references.size and every i, pointer in pointers {
    pointer.offset == draft.references[i].offset
      and pointer.target < drafts.size
      and pointer.target_offset <= drafts.entry_list()[pointer.target].value.bytes.size
  }
}

fn pointers_by_draft(drafts: Map<Str, Draft>) -> List<List<Pointer>> {
  claim if succeeds {
    result.size == drafts.size and every i, entry in drafts.entry_list() {
      entry.value.bytes.size > 0 and are_resolved(result[i], entry.value, drafts)
    }
  }

  var pointers = List<List<Pointer>>()
  for index in 0..drafts.size {
    invariant pointers.size == index and every i in 0..index {
      draft = drafts.entry_list()[i].value
      draft.bytes.size > 0 and are_resolved(pointers[i], draft, drafts)
    }

    draft = drafts.value_at(index)
    if draft.bytes.is_empty() {
      fail Mistake { line_number: draft.line_number, problem: :empty_object }
    }

    pointers.push(draft.references.map(reference => look_up(drafts, reference)))
  }

  pointers
}

fn look_up(drafts: Map<Str, Draft>, reference: Reference) -> Pointer {
  line_number = reference.line_number
  target = drafts.position(reference.target)
    else fail Mistake { line_number, problem: :unknown_target }
  if reference.target_offset > u64(drafts.value_at(target).bytes.size) {
    fail Mistake { line_number, problem: :outside_target }
  }

  Pointer { offset: reference.offset, target, target_offset: Int(reference.target_offset) }
}

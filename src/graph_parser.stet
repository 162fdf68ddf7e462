// Reads a graph from its text form, which README.md describes.

must not panic

import codec
import ./graph { Graph, Object, Pointer, is_name }
import ./lines { Line, mistake_at, parse_name, parse_number }
import ./rules { is_well_formed }
import ./units { Alignment, ImageSize, Offset, max_image_size, pointer_size }

pub table Problem      | message: Str {
  unknown_keyword      | "expected readonly, writable, ptr, null, u8, u16, u32, u64, text, hex or zeros"
  bad_heading          | "expected the object's name, and then `align N` or nothing"
  bad_alignment        | "an alignment is a power of two, up to 65536"
  duplicate_name       | "an earlier object has this name"
  empty_object         | "the object is empty"
  field_outside_object | "a field has to follow a `readonly` or `writable` line"
  bad_number           | "expected an unsigned number that fits the field"
  bad_hex              | "expected pairs of hexadecimal digits"
  bad_text             | `expected text in double quotes, whose only escapes are \", \\ and \n`
  bad_null             | "null takes no value"
  unknown_target       | "no object has the name that this points to"
  outside_target       | "this points past its target's end"
  too_large            | "the objects don't fit in an image of 4 GiB"
}

pub Problem is Shown {
  fn text(self) -> Text { @message }
}

// A pointer whose target may not have been declared yet.
data Reference { line_number: Size, offset: Offset, target: Str, target_offset: u64 }

type Draft {
  line_number: Size,
  is_writable: Bool,
  alignment: Alignment,
  bytes: List<u8> = [],
  references: List<Reference> = [],
}
  claim @bytes.size <= max_image_size
  claim every j, reference in @references {
    @alignment % 8 == 0
      and reference.offset % 8 == 0
      and reference.offset + 8 <= @bytes.size
      and every at in reference.offset..reference.offset + 8 { @bytes[at] == 0 }
      and every i in 0..j { @references[i].offset < reference.offset }
  }

type Parser { drafts: Map<Str, Draft> = Map(), total_size: ImageSize = 0 }
  claim every name, draft in @drafts { is_name(name) and draft.bytes.size <= @total_size }

pub fn parse(input: [u8]) -> Graph {
  claim terminates
  claim if succeeds { is_well_formed(result) }

  var reader = lines.Reader(input, text_keyword: "text"), parser = Parser {}
  while reader.next() is some(line) {
    decreases reader.bytes_left()

    parser.add_line(line) catch problem { fail mistake_at(line.number, problem) }
  }

  resolve(take parser.drafts)
}

fn Parser.add_line(edit self, line: Line) {
  from line

  value = line.value
  match line.keyword {
    "" => {}
    "readonly" => @add_object(value, is_writable: false, line.number)
    "writable" => @add_object(value, is_writable: true, line.number)
    "ptr" => @add_pointer(value, line.number)
    "null" => {
      if not value.is_empty() { fail Problem.bad_null }
      _ = @add_zeros(pointer_size, alignment: pointer_size)
    }
    "u8" => @add_numbers(value, 1)
    "u16" => @add_numbers(value, 2)
    "u32" => @add_numbers(value, 4)
    "u64" => @add_numbers(value, 8)
    // Text can have a # in it, so it's read from the whole line.
    "text" => @add_bytes(parse_text(line))
    "hex" => @add_bytes(parse_hex(value) else fail Problem.bad_hex)
    "zeros" => {
      count = parse_number(value) else fail Problem.bad_number
      _ = @add_zeros(Size.of(count) else fail Problem.too_large, alignment: 1)
    }
    else => fail Problem.unknown_keyword
  }
}

fn Parser.add_object(edit self, heading: Str, is_writable: Bool, line_number: Size) {
  from heading

  (name, number) = match heading.words().list() {
    [word] => (word, some(u64(1)))
    [word, "align", digits] => (word, parse_number(digits))
    else => fail Problem.bad_heading
  }

  alignment = Alignment.of(number else fail Problem.bad_alignment) else fail Problem.bad_alignment
  if @drafts.put(parse_name(name), Draft { line_number, is_writable, alignment }) is not none {
    fail Problem.duplicate_name
  }
}

fn Parser.current(self) -> edit Draft fails Problem {
  if @drafts.is_empty() { fail Problem.field_outside_object }
  @drafts.value_at(@drafts.size - 1)
}

// Adds a field of zeros, after any padding that it needs, and returns its offset.
fn Parser.add_zeros(edit self, size: Size, alignment: Alignment) -> Size {
  end = @current().bytes.size
  offset = end.round_up(alignment)
  @total_size = ImageSize.of(@total_size + offset + size - end) else fail Problem.too_large

  edit draft = @current()
  draft.bytes.grow_to(offset + size, 0)
  draft.alignment = max(draft.alignment, alignment)
  offset
}

fn Parser.add_bytes(edit self, bytes: [u8], alignment: Alignment = 1) {
  offset = @add_zeros(bytes.size, alignment)
  @current().bytes[offset..].copy_from(bytes)
}

fn Parser.add_numbers(edit self, numbers: Str, width: Alignment) {
  require width <= 8

  if numbers.is_empty() { fail Problem.bad_number }
  for word in numbers.words() {
    number = parse_number(word) else fail Problem.bad_number
    if number.bit_width() > 8 * width { fail Problem.bad_number }
    @add_bytes(number.le_bytes()[..width], alignment: width)
  }
}

fn Parser.add_pointer(edit self, value: Str, line_number: Size) {
  from value

  (before, after) = value.cut('+')
  target = parse_name(before.trim())
  target_offset = parse_number((after else "0").trim()) else fail Problem.bad_number
  offset = @add_zeros(pointer_size, alignment: pointer_size)
  @current().references.push(Reference { line_number, offset, target, target_offset })
}

fn parse_hex(value: Str) -> List<u8>? {
  if value.is_empty() { return none }
  var bytes = List<u8>()
  for word in value.words() { bytes.append(try codec.from_hex(word)) }
  bytes
}

// Returns a `text` line's quoted bytes, and the zero that ends them. Only a comment may follow.
fn parse_text(line: Line) -> List<u8> {
  inside = line.after_opening_quote() else fail Problem.bad_text
  var bytes = List<u8>(), is_escaped = false
  bytes.reserve(inside.size)
  for at, byte in inside {
    match (is_escaped, byte) {
      (false, '"') => {
        if inside[at + 1..].trim() is not [] | ['#', ..] { fail Problem.bad_text }
        bytes.push(0)
        return bytes
      }
      (false, '\\') => {}
      (false, _) | (true, '"' | '\\') => bytes.push(byte)
      (true, 'n') => bytes.push('\n')
      (true, _) => fail Problem.bad_text
    }

    is_escaped = not is_escaped and byte == '\\'
  }

  fail Problem.bad_text
}

fn resolve(take drafts: Map<Str, Draft>) -> Graph {
  proved require every name, _ in drafts { is_name(name) }
  claim if succeeds { is_well_formed(result) }

  spec entries = drafts.entry_list()
  prove every j, entry in entries {
    every i in 0..j { entries[i].key != entry.key }
  }

  var pointers = pointers_by_draft(drafts), objects = List<Object>()
  spec found = pointers
  for index, (name, draft) in take drafts.into_list() {
    invariant objects.size == index and pointers.size == found.size
    invariant every i, object in objects {
      object.name == entries[i].key
        and object.bytes == entries[i].value.bytes
        and object.pointers == found[i]
    }

    Draft { is_writable, alignment, bytes, .. } = take draft
    objects.push(Object { name, is_writable, alignment, bytes, pointers: pointers[index].take() })
  }

  Graph { objects }
}

// Whether there's a pointer in the place of each reference, and none is past its target's end.
spec fn are_resolved(pointers: [Pointer], draft: Draft, drafts: Map<Str, Draft>) -> Bool {
  pointers.size == draft.references.size and every i, pointer in pointers {
    pointer.offset == draft.references[i].offset
      and pointer.target < drafts.size
      and pointer.target_offset <= drafts.entry_list()[pointer.target].value.bytes.size
  }
}

fn pointers_by_draft(drafts: Map<Str, Draft>) -> List<List<Pointer>> {
  claim if succeeds {
    result.size == drafts.size and every i, entry in drafts.entry_list() {
      entry.value.bytes.size > 0 and are_resolved(result[i], entry.value, drafts)
    }
  }

  var pointers = List<List<Pointer>>()
  for index in 0..drafts.size {
    invariant pointers.size == index and every i in 0..index {
      draft = drafts.entry_list()[i].value
      draft.bytes.size > 0 and are_resolved(pointers[i], draft, drafts)
    }

    draft = drafts.value_at(index)
    if draft.bytes.is_empty() { fail mistake_at(draft.line_number, Problem.empty_object) }

    pointers.push(draft.references.map(reference => look_up(drafts, reference)))
  }

  pointers
}

fn look_up(drafts: Map<Str, Draft>, reference: Reference) -> Pointer {
  line_number = reference.line_number
  target =
    drafts.position(reference.target) else fail mistake_at(line_number, Problem.unknown_target)
  if reference.target_offset > u64(drafts.value_at(target).bytes.size) {
    fail mistake_at(line_number, Problem.outside_target)
  }

  Pointer { offset: reference.offset, target, target_offset: Int(reference.target_offset) }
}

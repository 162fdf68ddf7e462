// Builds graphs, images and steps for the other tests from values that can be generated freely.

import random
import ./baker
import ./graph { Graph, Object, Pointer }
import ./image { Image }
import ./reach { unlimited }
import ./steps { Action }
import ./units { PageSize }

pub const television: Str = embed "../examples/tv.graph"

// Small pages make objects and chains meet the edges of pages often.
pub table Pages | size: PageSize {
  tiny          | 64
  small         | 256
  usual         | 4096
  largest       | 65536
}

pub type Field =
  | filler(count: u8, first_byte: u8)
  | pointer(target: u8, target_offset: u16)
  | end_pointer(target: u8)

// This stands for a target's size, until that's known. No `pointer` field has such an offset.
const at_end = 1 << 16

pub type AlignmentBits = Int where 0 <= it <= 6

pub data Sketch { is_writable: Bool, alignment_bits: AlignmentBits, fields: List<Field> }

pub fn graph_of(sketches: [Sketch]) -> Graph {
  var objects = List.filled_by(sketches.size, i => object_of("object{i}", sketches[i]))
  sizes = objects.map(object => object.bytes.size)
  objects = objects.map(object => Object {
    ..object,
    pointers: object.pointers.map(pointer => {
      target = pointer.target % sizes.size
      drawn = pointer.target_offset
      target_offset = if drawn == at_end { sizes[target] } else { drawn % sizes[target] }
      Pointer { offset: pointer.offset, target, target_offset }
    }),
  })

  Graph { objects }
}

// A graph whose objects have so few pointers that its routes are long, and a depth matters.
pub fn sparse_graph_of(seed: u32) -> Graph {
  var rng = random.new(seed), sketches = List<Sketch>()
  for _ in 0..1 + rng.below(40) {
    var fields: List<Field> = [:filler(u8(rng.below(150)), 1)]
    for _ in 0..rng.below(4) {
      target = u8(rng.below(256))
      fields.push(if rng.chance(0.25) { :end_pointer(target) } else { :pointer(target, 0) })
    }

    sketches.push(Sketch { is_writable: rng.chance(0.5), alignment_bits: rng.below(7), fields })
  }

  graph_of(sketches)
}

fn object_of(name: Str, sketch: Sketch) -> Object {
  var bytes = List<u8>(), pointers = List<Pointer>()
  for field in sketch.fields {
    offset = bytes.size.round_up(8)
    match field {
      :filler(count, first_byte) => for i in 0..Int(count) { bytes.push(u8.wrap(first_byte + i)) }
      :pointer(target, target_offset) => pointers.push(Pointer { offset, target, target_offset })
      :end_pointer(target) => pointers.push(Pointer { offset, target, target_offset: at_end })
    }

    if field is not :filler(_, _) { bytes.grow_to(offset + 8, 0) }
  }

  if bytes.is_empty() { bytes.push(0xaa) }
  alignment = max(1 << sketch.alignment_bits, if pointers.is_empty() { 1 } else { 8 })
  Object { name, is_writable: sketch.is_writable, alignment, bytes, pointers }
}

// An image in which each object is aligned to a page of its own.
pub fn one_per_page(objects: [List<Field>]) -> Image {
  baker.bake(
    graph_of(objects.map(fields => Sketch { is_writable: false, alignment_bits: 6, fields })),
    64,
  )
}

pub type ShortDepth = Int where 0 <= it <= 4

// A step, apart from the object or the page that it names.
pub type Use = read | write | walk | walk_to(ShortDepth) | page | all_pages

// The kinds that a step file can have.
pub type ObjectUse = Use where it is not :page | :all_pages

pub fn Use.action(self, name: Str, page: Size = 0) -> Action {
  match self {
    :read => :read(name)
    :write => :write(name)
    :walk => :walk(name, unlimited)
    :walk_to(depth) => :walk(name, depth)
    :page => :page(page)
    :all_pages => :all_pages
  }
}

// A plain model of the objects that a step uses, in order, if it names object `root`.
pub fn Use.objects(self, source: Graph, root: Int) -> List<Int> {
  match self {
    :read | :write => [root]
    :walk => objects_near(source, root, source.objects.size)
    :walk_to(depth) => objects_near(source, root, depth)
    :page | :all_pages => []
  }
}

// A plain model of a walk, which lists its objects in order, and remembers nothing of other walks.
pub fn objects_near(source: Graph, root: Int, depth: Int) -> List<Int> {
  var reached: List<Int> = [root]
  for _ in 0..depth {
    for index in copy reached {
      for pointer in source.objects[index].pointers { reached.push_unique(pointer.target) }
    }
  }

  reached
}

// Damage to a file. A place is counted back from its end, where an image has its tables.
pub type Edit =
  | set(place: u16, byte: u8)
  | insert(place: u16, byte: u8)
  | remove(place: u16, count: u8)
  | repeat(source: u16, place: u16, count: u8)

pub fn damaged(file: [u8], change: Edit) -> List<u8> {
  var bytes = copy file
  if bytes.is_empty() { return bytes }
  match change {
    :set(place, byte) => bytes[index_of(file, place)] = byte
    :insert(place, byte) => bytes.insert(index_of(file, place), byte)
    :remove(place, count) => {
      at = index_of(file, place)
      bytes.remove_range(at, min(at + count, file.size))
    }
    :repeat(source, place, count) => {
      at = index_of(file, place)
      run = file[index_of(file, source)..].first_items(min(Int(count), file.size - at))
      bytes[at..at + run.size].copy_from(run)
    }
  }

  bytes
}

fn index_of(file: [u8], place: u16) -> Size { file.size - 1 - Int(place) % file.size }

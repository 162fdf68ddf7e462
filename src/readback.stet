// Reads objects out of a loaded image as a program would: through the loader's pages, and by the
// addresses that it finds in them.

must not panic

import ./chain
import ./graph { Graph, Object, Pointer, pointers_fit }
import ./image { Image }
import ./loader { Loader, only_reads }
import ./units { ImageSize, Offset, pointer_size }

// The ways in which an image's directory can disagree with itself, or with the chains.
pub table Mismatch  | message: Str {
  overlap           | "it overlaps another object"
  misplaced_pointer | "a pointer isn't one of its aligned fields"
  stray_pointer     | "a pointer's target isn't in any object"
}

pub data DamagedObject { name: Text, mismatch: Mismatch }

pub DamagedObject is Shown {
  fn text(self) -> Text { "object {@name} is damaged: {@mismatch.message}" }
}

data Extent { start: Offset, end: ImageSize, index: Size }

// Finds the object that's at an offset.
type ObjectFinder { extents: List<Extent> }

// Whether the extents are those of this image's objects, in order, and none overlaps another.
spec fn ObjectFinder.is_for(self, image: Image) -> Bool {
  lists_objects(@extents, image) and every j in 0..@extents.size {
    every i in 0..j { @extents[i].end <= @extents[j].start }
  }
}

spec fn lists_objects(extents: [Extent], image: Image) -> Bool {
  every extent in extents {
    extent.index < image.symbols.size
      and extent.start == image.symbols[extent.index].offset
      and extent.end == extent.start + image.symbols[extent.index].size
  }
    and every index in 0..image.symbols.size {
      any extent in extents { extent.index == index }
    }
}

fn ObjectFinder.new(image: Image) -> ObjectFinder {
  claim if succeeds { result.is_for(image) }

  var extents = List<Extent>()
  for index, symbol in image.symbols {
    extents.push(Extent { start: symbol.offset, end: symbol.offset + symbol.size, index })
  }

  extents.sort_by_int(extent => extent.start)
  for i in 1..extents.size {
    if extents[i].start < extents[i - 1].end { fail damaged(image, extents[i].index, :overlap) }
  }

  ObjectFinder { extents }
}

fn ObjectFinder.extent_at(self, offset: Int) -> Extent? {
  extent = try @extents.get(@extents.partition_point(other => other.end <= offset))
  if extent.start <= offset { extent } else { none }
}

fn damaged(image: Image, index: Size, mismatch: Mismatch) -> DamagedObject {
  require index < image.symbols.size

  DamagedObject { name: image.symbols[index].name, mismatch }
}

spec fn has_used_object(loader: Loader, index: Size) -> Bool {
  index < loader.image.symbols.size and every number in 0..loader.pages.size {
    loader.has_used(number) or not loader.image.is_on_page(index, number)
  }
}

// An object's bytes as the process sees them, with addresses in its pointers.
fn bytes_of(loader: Loader, index: Size) -> List<u8> {
  proved require has_used_object(loader, index)
  claim result.size == loader.image.symbols[index].size

  symbol = loader.image.symbols[index]
  page_size = loader.image.page_size
  var bytes = List<u8>()
  (first, last) = loader.image.pages_of(index)
  for number in first..last + 1 {
    invariant bytes.size == (number * page_size - symbol.offset).clamp(0, symbol.size)

    // This is counted from the page's start, so the object can begin at a negative offset.
    start = symbol.offset - number * page_size
    bytes.extend(loader.contents(number)[max(start, 0)..min(start + symbol.size, page_size)])
  }

  bytes
}

spec fn are_inside_targets(pointers: [Pointer], image: Image) -> Bool {
  every pointer in pointers {
    pointer.target < image.symbols.size
      and pointer.target_offset < image.symbols[pointer.target].size
  }
}

// Adds those of an object's pointers that are in this page.
fn add_pointers(
  loader: Loader,
  finder: ObjectFinder,
  index: Size,
  number: Size,
  edit pointers: List<Pointer>,
) {
  proved require has_used_object(loader, index) and finder.is_for(loader.image)
  proved require number < loader.pages.size and loader.image.is_on_page(index, number)
  proved require are_inside_targets(pointers, loader.image)
  claim are_inside_targets(pointers, loader.image)

  symbol = loader.image.symbols[index]
  start = symbol.offset - number * loader.image.page_size
  page = loader.contents(number)

  // A fix-up only tells us which field is a pointer. Where it points is read from the page.
  fixups = loader.fixups(number)
  skipped = fixups.partition_point(other => (other.slot + 1) * pointer_size <= start)
  for i in skipped..fixups.size {
    at = fixups[i].slot * pointer_size
    if at >= start + symbol.size { break }
    if at < start { fail damaged(loader.image, index, :misplaced_pointer) }
    target = Int(chain.word_at(page, fixups[i].slot) - loader.base)
    extent = finder.extent_at(target) else fail damaged(loader.image, index, :stray_pointer)
    pointers.push(Pointer {
      offset: at - start,
      target: extent.index,
      target_offset: target - extent.start,
    })
  }
}

fn pointers_of(loader: Loader, finder: ObjectFinder, index: Size) -> List<Pointer> {
  spec symbol = loader.image.symbols[index]

  proved require has_used_object(loader, index) and finder.is_for(loader.image)
  claim if succeeds {
    are_inside_targets(result, loader.image) and pointers_fit(result, symbol.size, symbol.alignment)
  }

  var pointers = List<Pointer>()
  (first, last) = loader.image.pages_of(index)
  for number in first..last + 1 { add_pointers(loader, finder, index, number, edit pointers) }

  if not pointers_fit(
    pointers,
    loader.image.symbols[index].size,
    loader.image.symbols[index].alignment,
  ) {
    fail damaged(loader.image, index, :misplaced_pointer)
  }

  pointers
}

// Reads one object, which touches its own pages and no others.
fn read_object(edit loader: Loader, finder: ObjectFinder, index: Size) -> Object {
  proved require index < loader.image.symbols.size and finder.is_for(loader.image)
  claim only_reads(old loader, loader)
  claim if succeeds {
    result.bytes.size == loader.image.symbols[index].size
      and are_inside_targets(result.pointers, loader.image)
  }

  loader.touch_object(index)
  pointers = pointers_of(loader, finder, index)
  var bytes = bytes_of(loader, index)
  for pointer in pointers { bytes.store_le64(pointer.offset, 0) }
  symbol = loader.image.symbols[index]
  Object {
    name: symbol.name,
    is_writable: symbol.is_writable,
    alignment: symbol.alignment,
    bytes,
    pointers,
  }
}

pub fn read_graph(edit loader: Loader) -> Graph {
  claim only_reads(old loader, loader)

  finder = ObjectFinder(loader.image)
  var objects = List<Object>()
  objects.reserve(loader.image.symbols.size)
  for index in 0..loader.image.symbols.size {
    invariant only_reads(old loader, loader) and objects.size == index
    invariant every i, object in objects {
      object.bytes.size == loader.image.symbols[i].size
        and are_inside_targets(object.pointers, loader.image)
    }

    objects.push(read_object(edit loader, finder, index))
  }

  // allow(slow-guard): it's one pass for a whole image.
  Graph { objects }
}

// Reads an object, and each one that its pointers lead to, nearest first.
pub fn walk(edit loader: Loader, root: Size) {
  require root < loader.image.symbols.size
  claim only_reads(old loader, loader)

  finder = ObjectFinder(loader.image)
  var is_reached = List.filled(loader.image.symbols.size, false), waiting = Deque<Size>()
  is_reached[root] = true
  waiting.push_back(root)
  while waiting.pop_front() is some(index) {
    invariant only_reads(old loader, loader) and is_reached.size == loader.image.symbols.size
    invariant every other in waiting { other < is_reached.size }

    for pointer in read_object(edit loader, finder, index).pointers {
      if not is_reached[pointer.target] { waiting.push_back(pointer.target) }
      is_reached[pointer.target] = true
    }
  }
}

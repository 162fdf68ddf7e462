// Reads objects out of a loaded image as a program would: through the loader's pages, and by the
// addresses that it finds in them.

import ./chain
import ./graph { Graph, Object, Pointer, pointers_fit }
import ./image { Image }
import ./loader { Loader }
import ./units { ImageSize, Offset, pointer_size }

// The ways in which an image's directory can disagree with itself, or with the chains.
pub table Mismatch  | message: Str {
  overlap           | "it overlaps another object"
  misplaced_pointer | "a pointer isn't one of its aligned fields"
  stray_pointer     | "a pointer's target isn't in any object"
}

pub data DamagedObject { name: Text, mismatch: Mismatch }

pub DamagedObject is Shown {
  fn text(self) -> Text { "object {@name} is damaged: {@mismatch.message}" }
}

data Extent { start: Offset, end: ImageSize, index: Size }

// Finds the object that's at an offset.
type ObjectFinder { extents: List<Extent> }

fn ObjectFinder.new(image: Image) -> ObjectFinder {
  var extents = List<Extent>()
  for index, symbol in image.symbols {
    extents.push(Extent { start: symbol.offset, end: symbol.offset + symbol.size, index })
  }

  extents.sort_by_int(extent => extent.start)
  for i in 1..extents.size {
    if extents[i].start < extents[i - 1].end { fail damaged(image, extents[i].index, :overlap) }
  }

  ObjectFinder { extents }
}

fn ObjectFinder.extent_at(self, offset: Int) -> Extent? {
  extent = try @extents.get(@extents.partition_point(other => other.end <= offset))
  if extent.start <= offset { extent } else { none }
}

fn damaged(image: Image, index: Size, mismatch: Mismatch) -> DamagedObject {
  DamagedObject { name: image.symbols[index].name, mismatch }
}

// Reads one object, which touches its own pages and no others.
fn read_object(edit loader: Loader, finder: ObjectFinder, index: Size) -> Object {
  symbol = loader.image.symbols[index]
  page_size = loader.image.page_size
  var bytes = List<u8>(), pointers = List<Pointer>()
  (first, last) = loader.image.pages_of(index)
  for number in first..=last {
    loader.touch(number)
    page = loader.contents(number)

    // These are counted from the page's start, so the object can begin at a negative offset.
    start = symbol.offset - number * page_size
    end = min(start + symbol.size, page_size)
    bytes.extend(page[max(start, 0)..end])

    // A fix-up only tells us which field is a pointer. Where it points is read from the page.
    fixups = loader.fixups(number)
    for fixup in fixups[
      fixups.partition_point(other => (other.slot + 1) * pointer_size <= start)..
    ] {
      at = fixup.slot * pointer_size
      if at >= end { break }
      if at < start { fail damaged(loader.image, index, :misplaced_pointer) }
      target = Int(chain.word_at(page, fixup.slot) - loader.base)
      extent = finder.extent_at(target) else fail damaged(loader.image, index, :stray_pointer)
      pointers.push(Pointer {
        offset: at - start,
        target: extent.index,
        target_offset: target - extent.start,
      })
    }
  }

  if not pointers_fit(pointers, bytes.size, symbol.alignment) {
    fail damaged(loader.image, index, :misplaced_pointer)
  }

  for pointer in pointers { bytes.store_le64(pointer.offset, 0) }
  Object {
    name: symbol.name,
    is_writable: symbol.is_writable,
    alignment: symbol.alignment,
    bytes,
    pointers,
  }
}

pub fn read_graph(edit loader: Loader) -> Graph {
  finder = ObjectFinder(loader.image)

  // allow(slow-guard): it's one pass for a whole image.
  Graph {
    objects: List.filled_by(
      loader.image.symbols.size,
      index => read_object(edit loader, finder, index),
    ),
  }
}

// Reads an object, and each one that its pointers lead to, nearest first.
pub fn walk(edit loader: Loader, root: Size) {
  require root < loader.image.symbols.size

  finder = ObjectFinder(loader.image)
  var is_reached = List.filled(loader.image.symbols.size, false), waiting = Deque<Size>()
  is_reached[root] = true
  waiting.push_back(root)
  while waiting.pop_front() is some(index) {
    for pointer in read_object(edit loader, finder, index).pointers {
      if not is_reached[pointer.target] { waiting.push_back(pointer.target) }
      is_reached[pointer.target] = true
    }
  }
}

// Reads objects out of a loaded image as a program would: through the loader's pages, and by the
// addresses that it finds in them.

must not panic

import ./chain
import ./graph { Graph, Object, Pointer, pointers_fit }
import ./image { Image }
import ./lemmas { points_to }
import ./loader { Loader, only_reads }
import ./rules { has_blank_pointers, holds, is_in_pointer }
import ./units { ImageSize, Offset, pointer_size }

// The ways in which an image's directory can disagree with itself, or with the chains.
pub table Mismatch  | message: Str {
  overlap           | "it overlaps another object"
  misplaced_pointer | "a pointer isn't one of its aligned fields"
  stray_pointer     | "a pointer's target isn't in any object"
}

pub data DamagedObject { name: Text, mismatch: Mismatch }

pub DamagedObject is Shown {
  fn text(self) -> Text { "object {@name} is damaged: {@mismatch.message}" }
}

pub data OrphanPointer { number: Size }

pub OrphanPointer is Shown {
  fn text(self) -> Text {
    "page {@number} is damaged: it has a pointer that isn't in any object"
  }
}

data Extent { start: Offset, end: ImageSize, index: Size }

// Finds the object that's at an offset.
pub type ObjectFinder { extents: List<Extent> }

// Whether the extents are those of this image's objects, in order, and none overlaps another.
pub spec fn ObjectFinder.is_for(self, image: Image) -> Bool {
  lists_objects(@extents, image) and every j in 0..@extents.size {
    every i in 0..j { @extents[i].end <= @extents[j].start }
  }
}

spec fn lists_objects(extents: [Extent], image: Image) -> Bool {
  every extent in extents {
    extent.index < image.symbols.size
      and extent.start == image.symbols[extent.index].offset
      and extent.end == extent.start + image.symbols[extent.index].size
  }
    and every index in 0..image.symbols.size {
      any extent in extents { extent.index == index }
    }
}

pub fn ObjectFinder.new(image: Image) -> ObjectFinder {
  claim if succeeds { result.is_for(image) }
  claim every graph: Graph {
    if holds(image, graph) { succeeds }
  }

  var extents = List<Extent>()
  for index, symbol in image.symbols {
    invariant extents.size == index and every i, extent in extents {
      extent.index == i
        and extent.start == image.symbols[i].offset
        and extent.end == extent.start + image.symbols[i].size
    }

    extents.push(Extent { start: symbol.offset, end: symbol.offset + symbol.size, index })
  }

  extents.sort_by_int(extent => extent.start)

  for i in 1..extents.size {
    if extents[i].start < extents[i - 1].end { fail damaged(image, extents[i].index, :overlap) }
  }

  ObjectFinder { extents }
}

fn ObjectFinder.extent_at(self, offset: Int) -> Extent? {
  claim every image: Image {
    if @is_for(image) {
      every index, symbol in image.symbols {
        if symbol.offset <= offset < symbol.offset + symbol.size {
          result is some(found) and found.index == index
        }
      }
    }
  }

  extent = try @extents.get(@extents.partition_point(other => other.end <= offset))
  if extent.start <= offset { extent } else { none }
}

// The object that a pointer to this offset points to. Where one object ends and the next begins,
// it's the next, since the baker leaves a gap after any whose end is pointed to.
fn ObjectFinder.target_at(self, offset: Offset) -> Extent? {
  claim every image: Image {
    if @is_for(image) {
      every index in 0..image.symbols.size {
        if points_to(image, offset, index) { result is some(found) and found.index == index }
      }
    }
  }

  @extent_at(offset) else @extent_at(offset - 1)
}

fn damaged(image: Image, index: Size, mismatch: Mismatch) -> DamagedObject {
  require index < image.symbols.size

  DamagedObject { name: image.symbols[index].name, mismatch }
}

pub spec fn has_used_object(loader: Loader, index: Size) -> Bool {
  index < loader.image.symbols.size and every number in 0..loader.pages.size {
    loader.has_used(number) or not loader.image.is_on_page(index, number)
  }
}

spec fn byte_at(loader: Loader, at: Int) -> u8 {
  loader.contents(at / loader.image.page_size)[at % loader.image.page_size]
}

// An object's bytes as the process sees them, with addresses in its pointers.
fn bytes_of(loader: Loader, index: Size) -> List<u8> {
  proved require has_used_object(loader, index)
  claim result.size == loader.image.symbols[index].size
  claim every k, byte in result {
    byte == byte_at(loader, loader.image.symbols[index].offset + k)
  }

  symbol = loader.image.symbols[index]
  page_size = loader.image.page_size
  var bytes = List<u8>()
  (first, last) = loader.image.pages_of(index)
  for number in first..last + 1 {
    invariant bytes.size == (number * page_size - symbol.offset).clamp(0, symbol.size)

    // This is counted from the page's start, so the object can begin at a negative offset.
    start = symbol.offset - number * page_size
    bytes.extend(loader.contents(number)[max(start, 0)..min(start + symbol.size, page_size)])
  }

  bytes
}

pub spec fn are_within_targets(pointers: [Pointer], image: Image) -> Bool {
  every pointer in pointers {
    pointer.target < image.symbols.size
      and pointer.target_offset <= image.symbols[pointer.target].size
  }
}

// Whether `found` is those of the object's pointers that begin before `end`.
spec fn are_pointers_before(found: [Pointer], object: Object, end: Int) -> Bool {
  found.is_prefix_of(object.pointers)
    and every i, pointer in object.pointers { (i < found.size) == (pointer.offset < end) }
}

// Adds those of an object's pointers that are in this page.
fn add_pointers(
  loader: Loader,
  finder: ObjectFinder,
  index: Size,
  number: Size,
  edit pointers: List<Pointer>,
) {
  spec page_start = number * loader.image.page_size - loader.image.symbols[index].offset

  proved require has_used_object(loader, index) and finder.is_for(loader.image)
  proved require number < loader.pages.size and loader.image.is_on_page(index, number)
  proved require are_within_targets(pointers, loader.image)
  claim are_within_targets(pointers, loader.image)
  claim every graph: Graph {
    if holds(loader.image, graph)
        and are_pointers_before(old pointers, graph.objects[index], page_start) {
      succeeds
        and are_pointers_before(pointers, graph.objects[index], page_start + loader.image.page_size)
    }
  }

  symbol = loader.image.symbols[index]
  start = symbol.offset - number * loader.image.page_size
  page = loader.contents(number)

  // A fix-up only tells us which field is a pointer. Where it points is read from the page.
  fixups = loader.fixups(number)
  skipped = fixups.partition_point(other => (other.slot + 1) * pointer_size <= start)
  prove every graph: Graph {
    if holds(loader.image, graph) {
      lemmas.matches_fixups(loader, graph, index, number)
        and lemmas.has_clear_targets(loader.image, graph.objects[index])
    }
  } by {
    lemmas.fixups_are_pointers(loader, graph, index, number)
    lemmas.targets_are_clear(loader.image, graph, index)
  }

  for i in skipped..fixups.size {
    invariant are_within_targets(pointers, loader.image)
    invariant every graph: Graph {
      if holds(loader.image, graph)
          and are_pointers_before(old pointers, graph.objects[index], page_start) {
        are_pointers_before(
          pointers,
          graph.objects[index],
          page_start + if i < fixups.size { 8 * fixups[i].slot } else { loader.image.page_size },
        )
      }
    }

    at = fixups[i].slot * pointer_size
    if at >= start + symbol.size { break }
    if at < start { fail damaged(loader.image, index, :misplaced_pointer) }
    target = Int(chain.word_at(page, fixups[i].slot) - loader.base)

    // The address leads back to the stored target. Saying so keeps the proof quick.
    prove target == fixups[i].target
    extent = finder.target_at(target) else fail damaged(loader.image, index, :stray_pointer)
    pointers.push(Pointer {
      offset: at - start,
      target: extent.index,
      target_offset: target - extent.start,
    })
  }
}

pub fn pointers_of(loader: Loader, finder: ObjectFinder, index: Size) -> List<Pointer> {
  spec symbol = loader.image.symbols[index]

  proved require has_used_object(loader, index) and finder.is_for(loader.image)
  claim if succeeds {
    are_within_targets(result, loader.image) and pointers_fit(result, symbol.size, symbol.alignment)
  }

  claim every graph: Graph {
    if holds(loader.image, graph) { succeeds and result == graph.objects[index].pointers }
  }

  var pointers = List<Pointer>()
  (first, last) = loader.image.pages_of(index)
  for number in first..last + 1 {
    invariant are_within_targets(pointers, loader.image)
    invariant every graph: Graph {
      if holds(loader.image, graph) {
        are_pointers_before(
          pointers,
          graph.objects[index],
          number * loader.image.page_size - symbol.offset,
        )
      }
    }

    add_pointers(loader, finder, index, number, edit pointers)
  }

  if not pointers_fit(
    pointers,
    loader.image.symbols[index].size,
    loader.image.symbols[index].alignment,
  ) {
    fail damaged(loader.image, index, :misplaced_pointer)
  }

  pointers
}

fn blank(edit bytes: [u8], pointers: [Pointer]) {
  proved require every pointer in pointers { pointer.offset + 8 <= bytes.size }
  claim every at, byte in bytes {
    byte
      == if any pointer in pointers { pointer.offset <= at < pointer.offset + 8 } {
        0
      } else {
        (old bytes)[at]
      }
  }

  for pointer in pointers { bytes.store_le64(pointer.offset, 0) }
}

// Reads one object, which touches its own pages and no others.
fn read_object(edit loader: Loader, finder: ObjectFinder, index: Size) -> Object {
  proved require index < loader.image.symbols.size and finder.is_for(loader.image)
  claim only_reads(old loader, loader)
  claim if succeeds {
    result.bytes.size == loader.image.symbols[index].size
      and are_within_targets(result.pointers, loader.image)
  }

  claim if succeeds {
    every number in 0..loader.pages.size {
      loader.has_used(number)
        == ((old loader).has_used(number) or loader.image.is_on_page(index, number))
    }
  }

  claim every graph: Graph {
    if holds(loader.image, graph) {
      succeeds and result.pointers == graph.objects[index].pointers
    }
  }

  claim every graph: Graph {
    if holds(loader.image, graph) and has_blank_pointers(graph) {
      succeeds and result == graph.objects[index]
    }
  }

  loader.touch_object(index)
  pointers = pointers_of(loader, finder, index)
  var bytes = bytes_of(loader, index)
  prove every graph: Graph {
    if holds(loader.image, graph) {
      every k, byte in graph.objects[index].bytes {
        bytes[k] == byte or is_in_pointer(graph.objects[index], k)
      }
    }
  } by {
    prove every k, byte in graph.objects[index].bytes {
      if not is_in_pointer(graph.objects[index], k) { bytes[k] == byte }
    } by {
      rules.data_is_unchanged(loader, graph, index, k, loader.image.symbols[index].offset + k)
    }
  }

  blank(edit bytes, pointers)
  symbol = loader.image.symbols[index]
  Object {
    name: symbol.name,
    is_writable: symbol.is_writable,
    alignment: symbol.alignment,
    bytes,
    pointers,
  }
}

pub fn read_graph(edit loader: Loader) -> Graph {
  claim only_reads(old loader, loader)

  // The graph that was baked comes back, at any base and whatever has been done before.
  claim every graph: Graph {
    if holds(loader.image, graph) and has_blank_pointers(graph) { succeeds and result == graph }
  }

  finder = ObjectFinder(loader.image)
  var objects = List<Object>()
  objects.reserve(loader.image.symbols.size)
  for index in 0..loader.image.symbols.size {
    invariant only_reads(old loader, loader) and objects.size == index
    invariant every i, object in objects {
      object.bytes.size == loader.image.symbols[i].size
        and are_within_targets(object.pointers, loader.image)
    }

    invariant every graph: Graph {
      if holds(loader.image, graph) and has_blank_pointers(graph) {
        objects == graph.objects[..index]
      }
    }

    objects.push(read_object(edit loader, finder, index))
  }

  loader.touch_all()
  for number in 0..loader.pages.size { check_for_orphans(loader, finder, number) }

  // allow(slow-guard): it's one pass for a whole image.
  Graph { objects }
}

// Reading the objects only meets the pointers that are inside them, so this looks for any other.
fn check_for_orphans(loader: Loader, finder: ObjectFinder, number: Size) {
  proved require number < loader.pages.size and loader.has_used(number)
  proved require finder.is_for(loader.image)
  claim every graph: Graph {
    if holds(loader.image, graph) { succeeds }
  }

  prove every graph: Graph {
    if holds(loader.image, graph) { lemmas.are_fixups_in_objects(loader, number) }
  } by {
    lemmas.fixups_are_in_objects(loader, graph, number)
  }

  for fixup in loader.fixups(number) {
    at = number * loader.image.page_size + fixup.slot * pointer_size
    if finder.extent_at(at) is none { fail OrphanPointer { number } }
  }
}

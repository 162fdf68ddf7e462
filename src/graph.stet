// An object graph, with no addresses in it. It's what is baked, and what a loaded image yields.

import ./units { Alignment, ImageSize, Offset, max_image_size, pointer_size }

// The field at `offset` in an object, which points `target_offset` bytes into another, or itself.
// If that's its target's size, it's an end pointer.
pub data Pointer { offset: Offset, target: Size, target_offset: ImageSize }

// A null pointer needs no fixing, so it's just eight zero bytes, and isn't among the `pointers`.
pub data Object {
  name: Text,
  is_writable: Bool,
  alignment: Alignment,
  bytes: List<u8>,  // These are zero where a pointer is.
  pointers: List<Pointer>,
} where 1 <= bytes.size <= max_image_size and pointers_fit(pointers, bytes.size, alignment)

pub data Graph { objects: List<Object> }
  where every object in objects {
    every pointer in object.pointers {
      pointer.target < objects.size and pointer.target_offset <= objects[pointer.target].bytes.size
    }
  }

// The indexes of the objects that a startup reads or writes, and of those that it writes.
pub data Usage { used: Set<Size> = Set(), written: Set<Size> = Set() }

// Whether the pointers are in order, inside an object of this size, and aligned wherever it's put.
pub fn pointers_fit(pointers: [Pointer], size: Size, alignment: Alignment) -> Bool {
  every i, pointer in pointers {
    alignment % pointer_size == 0
      and pointer.offset % pointer_size == 0
      and pointer.offset + pointer_size <= size
      and (i == 0 or pointers[i - 1].offset < pointer.offset)
  }
}

// Whether no pointer leads from a marked object to one that isn't marked.
pub spec fn Graph.is_closed(self, marks: [Bool]) -> Bool {
  marks.size == @objects.size and every i, object in @objects {
    if marks[i] {
      every pointer in object.pointers { marks[pointer.target] }
    }
  }
}

// Whether following pointers can lead from one object to another. It can if every closed set that
// has the first has the second too.
pub spec fn Graph.leads_to(self, root: Int, index: Int) -> Bool {
  every marks: [Bool] {
    if @is_closed(marks) and marks[root] { marks[index] }
  }
}

const name_characters = ascii_set_where(c => c.is_letter() or c.is_digit() or c is '_' | '.')

pub fn is_name(text: Str) -> Bool {
  not text.is_empty() and text.bytes.skip(0, name_characters) == text.size
}

// Chooses where each object goes, so that objects that change are kept off the others' pages.

must not panic

import ./units { Alignment, ImageSize, Offset, PageSize, max_image_size }

// The groups, in the order in which an image has them. Each begins on a new page.
pub type Group =
  | constant   // Read-only objects without pointers, whose pages are always shared.
  | relocated  // Objects with pointers, whether or not they're writable.
  | variable   // Writable objects without pointers, whose pages are shared until they're written.

// The parts of a group, in order. Unlike groups, they can share a page.
pub type Tier =
  | written_variable  // Objects of the variable group that the startup writes.
  | used              // All the others that the startup uses.
  | unused            // The rest, which is every object if there's no startup.

// The bytes that an object takes in an image, which are its own and any spare byte.
pub type Room = Int where 1 <= it <= max_image_size + 1

pub data Shape { group: Group, tier: Tier, room: Room, alignment: Alignment }

pub data Layout { offsets: List<Offset>, size: ImageSize }

pub data TooLarge {}

pub TooLarge is Shown {
  fn text(self) -> Text {
    "the objects and their padding don't fit in an image of 4 GiB"
  }
}

// Whether the last page of the first range of bytes comes before the page of offset `next`.
pub spec fn ends_on_earlier_page(offset: Int, size: Int, next: Int, page_size: PageSize) -> Bool {
  (offset + size - 1) / page_size < next / page_size
}

// Whether these offsets would do: each object is aligned, below 4 GiB, and in its group's order.
pub spec fn is_arrangement(shapes: [Shape], offsets: [Offset], page_size: PageSize) -> Bool {
  offsets.size == shapes.size and every i, shape in shapes {
    offsets[i] % shape.alignment == 0
      and offsets[i] + shape.room <= max_image_size
      and every j in 0..shapes.size { are_apart(shapes, offsets, i, j, page_size) }
  }
}

// Within a tier, objects keep their order, so those that are declared together share pages.
pub fn place(shapes: [Shape], page_size: PageSize) -> Layout {
  // The objects are only refused if there's no way to arrange them, and none could come sooner.
  claim every other: [Offset] {
    if is_arrangement(shapes, other, page_size) {
      succeeds and every i in 0..shapes.size { result.offsets[i] <= other[i] }
    }
  }

  claim if succeeds {
    result.offsets.size == shapes.size and result.size % page_size == 0
  }

  claim if succeeds {
    every i, shape in shapes {
      result.offsets[i] % shape.alignment == 0 and result.offsets[i] + shape.room <= result.size
    }
  }

  claim if succeeds {
    every i in 0..shapes.size {
      every j in 0..shapes.size { are_apart(shapes, result.offsets, i, j, page_size) }
    }
  }

  var offsets = List.filled(shapes.size, Offset(0)), end: ImageSize = 0
  for rank in 0..Group.all.size {
    invariant offsets.size == shapes.size and end % page_size == 0
    invariant every i, shape in shapes {
      if Int(shape.group) < rank {
        offsets[i] % shape.alignment == 0
          and offsets[i] + shape.room <= end
          and every j in 0..shapes.size { are_apart(shapes, offsets, j, i, page_size) }
      }
    }

    invariant every other: [Offset] {
      if is_arrangement(shapes, other, page_size) {
        leaves_room(shapes, other, rank, end, page_size)
          and every i, shape in shapes { Int(shape.group) >= rank or offsets[i] <= other[i] }
      }
    }

    end = place_group(shapes, Group.all[rank], end, page_size, edit offsets)
  }

  Layout { offsets, size: end }
}

// Whether object i is in an earlier tier than this one, or is in this one and before `index`.
pub spec fn is_before(shapes: [Shape], i: Int, tier: Int, index: Int) -> Bool {
  Int(shapes[i].tier) < tier or (Int(shapes[i].tier) == tier and i < index)
}

// Whether object i ends before object j begins if it comes first in their group, and on an earlier
// page if its group comes first.
pub spec fn are_apart(
  shapes: [Shape],
  offsets: [Offset],
  i: Int,
  j: Int,
  page_size: PageSize,
) -> Bool {
  if Int(shapes[i].group) < Int(shapes[j].group) {
    ends_on_earlier_page(offsets[i], shapes[i].room, offsets[j], page_size)
  } else if shapes[i].group == shapes[j].group and is_before(shapes, i, Int(shapes[j].tier), j) {
    offsets[i] + shapes[i].room <= offsets[j]
  } else {
    true
  }
}

// Sets the offsets of one group's objects, from `start` on, and returns where its last page ends.
fn place_group(
  shapes: [Shape],
  group: Group,
  start: ImageSize,
  page_size: PageSize,
  edit offsets: [Offset],
) -> ImageSize {
  require offsets.size == shapes.size
  claim if succeeds { start <= result and result % page_size == 0 }
  claim if succeeds {
    every i, shape in shapes {
      if shape.group == group {
        is_placed(shapes, offsets, i, start, result)
      } else {
        offsets[i] == (old offsets)[i]
      }
    }
  }

  // No other arrangement gets ahead of this one.
  claim every other: [Offset] {
    if is_arrangement(shapes, other, page_size)
        and leaves_room(shapes, other, Int(group), start, page_size) {
      succeeds
        and leaves_room(shapes, other, Int(group) + 1, result, page_size)
        and every i, shape in shapes { shape.group != group or offsets[i] <= other[i] }
    }
  }

  var end = start
  for tier in 0..Tier.all.size {
    invariant start <= end
      and is_placed_up_to(shapes, old offsets, offsets, group, tier, 0, start, end)
    invariant is_lowest_up_to(shapes, offsets, group, tier, 0, start, end, page_size)

    for index, shape in shapes {
      invariant start <= end
        and is_placed_up_to(shapes, old offsets, offsets, group, tier, index, start, end)
      invariant is_lowest_up_to(shapes, offsets, group, tier, index, start, end, page_size)

      if shape.group != group or Int(shape.tier) != tier { continue }
      offset = end.round_up(shape.alignment)
      if offset + shape.room > max_image_size { fail TooLarge {} }
      offsets[index] = offset
      end = offset + shape.room
    }
  }

  end.round_up(page_size)
}

// Whether the group's objects before this tier and index are placed, and no other has moved.
spec fn is_placed_up_to(
  shapes: [Shape],
  earlier: [Offset],
  offsets: [Offset],
  group: Group,
  tier: Int,
  index: Int,
  start: Int,
  end: Int,
) -> Bool {
  every i in 0..shapes.size {
    if shapes[i].group == group and is_before(shapes, i, tier, index) {
      is_placed(shapes, offsets, i, start, end)
    } else {
      offsets[i] == earlier[i]
    }
  }
}

// Whether no other arrangement has one of those objects lower, or one of the rest before `end`.
spec fn is_lowest_up_to(
  shapes: [Shape],
  offsets: [Offset],
  group: Group,
  tier: Int,
  index: Int,
  start: Int,
  end: Int,
  page_size: PageSize,
) -> Bool {
  every other: [Offset] {
    if is_arrangement(shapes, other, page_size)
        and leaves_room(shapes, other, Int(group), start, page_size) {
      leaves_room(shapes, other, Int(group) + 1, end, page_size) and every i, shape in shapes {
        shape.group != group
          or (if is_before(shapes, i, tier, index) {
            offsets[i] <= other[i]
          } else {
            end <= other[i]
          })
      }
    }
  }
}

// Whether the groups from this rank on only use pages that begin at `end` or later.
spec fn leaves_room(
  shapes: [Shape],
  offsets: [Offset],
  rank: Int,
  end: Int,
  page_size: PageSize,
) -> Bool {
  every i, shape in shapes {
    Int(shape.group) < rank or end <= offsets[i] / page_size * page_size
  }
}

// Whether object i is aligned, between `start` and `end`, and after the earlier ones of its group.
spec fn is_placed(shapes: [Shape], offsets: [Offset], i: Int, start: Int, end: Int) -> Bool {
  offsets[i] % shapes[i].alignment == 0
    and start <= offsets[i]
    and offsets[i] + shapes[i].room <= end
    and every j in 0..shapes.size {
      if shapes[j].group == shapes[i].group and is_before(shapes, j, Int(shapes[i].tier), i) {
        offsets[j] + shapes[j].room <= offsets[i]
      }
    }
}

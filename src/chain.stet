// The fix-up list of one page, which is threaded through the page's own pointer fields.
//
// Until it's fixed, a pointer field holds a link, as a little-endian word:
//
//   bits 0 to 31    the target, as an offset in the image
//   bits 32 to 63   the distance in slots to the page's next pointer, or 0 for its last one
//
// A distance can only lead forward, so not even a damaged chain can visit a slot twice.

must not panic

import ./units { Offset, Slot, max_page_size, pointer_size }

// A pointer in a page, and the offset in the image that it points to.
pub data Fixup { slot: Slot, target: Offset }

pub fn word_at(page: [u8], slot: Slot) -> u64 {
  require slot < page.size / pointer_size

  page.load_le64(slot * pointer_size)
}

fn link(target: Offset, distance: Slot) -> u64 {
  claim target_of(result) == target and distance_of(result) == distance

  (u64(distance) << 32) | u64(target)
}

fn target_of(word: u64) -> Offset { Int(word & 0xffff_ffff) }
fn distance_of(word: u64) -> Int { Int(word >> 32) }

// Whether the fix-ups are in a page of this size, each in a later slot than those before it.
pub spec fn are_in_order(fixups: [Fixup], page_size: Int) -> Bool {
  every i, fixup in fixups {
    fixup.slot < page_size / 8 and every j in 0..i { fixups[j].slot < fixup.slot }
  }
}

// Whether the chain that starts at `first` consists of exactly these fix-ups.
pub spec fn is_chain(page: [u8], first: Slot?, fixups: [Fixup]) -> Bool {
  are_in_order(fixups, page.size) and first == fixups.first()?.slot and every i in 0..fixups.size {
    is_link(page, fixups[i], fixups[min(i + 1, fixups.size - 1)].slot)
  }
}

// Whether the page stores this fix-up, with a link to the slot `next`. The last links to itself.
spec fn is_link(page: [u8], fixup: Fixup, next: Int) -> Bool {
  word = word_at(page, fixup.slot)
  target_of(word) == fixup.target and fixup.slot + distance_of(word) == next
}

// Whether two pages agree in every byte that isn't part of one of these pointers.
pub spec fn differ_only_at(before: [u8], after: [u8], fixups: [Fixup]) -> Bool {
  after.size == before.size and every at in 0..before.size {
    after[at] == before[at] or any fixup in fixups { fixup.slot == at / 8 }
  }
}

// Writes the fix-ups into their own slots as a chain, and returns where it starts.
pub fn thread(edit page: [u8], fixups: [Fixup]) -> Slot? {
  proved require are_in_order(fixups, page.size)
  claim is_chain(page, result, fixups)
  claim differ_only_at(old page, page, fixups)

  for i, fixup in fixups {
    invariant every j in 0..i {
      is_link(page, fixups[j], fixups[min(j + 1, fixups.size - 1)].slot)
    }

    invariant differ_only_at(old page, page, fixups)

    distance = if i + 1 < fixups.size { fixups[i + 1].slot - fixup.slot } else { 0 }
    page.store_le64(fixup.slot * pointer_size, link(fixup.target, distance))
  }

  fixups.first()?.slot
}

pub table Damage | message: Str {
  leaves_page    | "its chain runs off the end of the page"
  target_outside | "a pointer's target is outside the image"
}

// Reads the chain that starts at `first`.
pub fn follow(page: [u8], first: Slot?, image_size: Int) -> List<Fixup> {
  require page.size <= max_page_size
  claim terminates
  claim if succeeds { is_chain(page, first, result) }
  claim if succeeds {
    every fixup in result { fixup.target < image_size }
  }

  var fixups = List<Fixup>()
  var slot: Int = first else return fixups
  loop {
    invariant 0 <= slot and are_in_order(fixups, page.size)
    invariant every fixup in fixups { fixup.slot < slot and fixup.target < image_size }
    invariant first is some(start)
      and start == if fixups.is_empty() { slot } else { fixups[0].slot }
    invariant every i in 0..fixups.size {
      is_link(page, fixups[i], if i + 1 < fixups.size { fixups[i + 1].slot } else { slot })
    }

    if slot >= page.size / pointer_size { fail Damage.leaves_page }
    word = word_at(page, slot)
    if target_of(word) >= image_size { fail Damage.target_outside }
    fixups.push(Fixup { slot, target: target_of(word) })
    if distance_of(word) == 0 { return fixups }
    slot += distance_of(word)
  }
}

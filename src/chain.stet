// The fix-up list of one page, which is threaded through the page's own pointer fields.
//
// Until it's fixed, a pointer field holds a link, as a little-endian word:
//
//   bits 0 to 31    the target, as an offset in the image
//   bits 32 to 63   the distance in slots to the page's next pointer, or 0 for its last one
//
// A distance can only lead forward, so not even a damaged chain can visit a slot twice.

must not panic

import ./units { Offset, Slot, max_page_size, pointer_size }

// A pointer in a page, and the offset in the image that it points to.
pub data Fixup { slot: Slot, target: Offset }

pub fn word_at(page: [u8], slot: Slot) -> u64 {
  require slot < page.size / pointer_size
  claim result == little_endian(page[8 * slot..8 * slot + 8])

  page.load_le64(slot * pointer_size)
}

fn link(target: Offset, distance: Slot) -> u64 {
  claim target_of(result) == target and distance_of(result) == distance

  (u64(distance) << 32) | u64(target)
}

fn target_of(word: u64) -> Offset { Int(word & 0xffff_ffff) }
fn distance_of(word: u64) -> Int { Int(word >> 32) }

// Whether the fix-ups are in a page of this size, each in a later slot than those before it.
pub spec fn are_in_order(fixups: [Fixup], page_size: Int) -> Bool {
  every i, fixup in fixups {
    fixup.slot < page_size / 8 and every j in 0..i { fixups[j].slot < fixup.slot }
  }
}

// Whether the chain that starts at `first` consists of exactly these fix-ups.
pub spec fn is_chain(page: [u8], first: Slot?, fixups: [Fixup]) -> Bool {
  are_in_order(fixups, page.size) and first == fixups.first()?.slot and every i in 0..fixups.size {
    is_link(page, fixups[i], fixups[min(i + 1, fixups.size - 1)].slot)
  }
}

// Whether the page stores this fix-up, with a link to the slot `next`. The last links to itself.
spec fn is_link(page: [u8], fixup: Fixup, next: Int) -> Bool {
  word = word_at(page, fixup.slot)
  target_of(word) == fixup.target and fixup.slot + distance_of(word) == next
}

// Whether two pages agree in every byte that isn't part of one of these pointers.
pub spec fn differ_only_at(before: [u8], after: [u8], fixups: [Fixup]) -> Bool {
  after.size == before.size and every at in 0..before.size {
    after[at] == before[at] or any fixup in fixups { fixup.slot == at / 8 }
  }
}

// Writes the fix-ups into their own slots as a chain, and returns where it starts.
pub fn thread(edit page: [u8], fixups: [Fixup]) -> Slot? {
  proved require are_in_order(fixups, page.size)
  claim is_chain(page, result, fixups)
  claim differ_only_at(old page, page, fixups)

  for i, fixup in fixups {
    invariant every j in 0..i {
      is_link(page, fixups[j], fixups[min(j + 1, fixups.size - 1)].slot)
    }

    distance = if i + 1 < fixups.size { fixups[i + 1].slot - fixup.slot } else { 0 }
    page.store_le64(fixup.slot * pointer_size, link(fixup.target, distance))
  }

  fixups.first()?.slot
}

pub table Damage | message: Str {
  leaves_page    | "its chain runs off the end of the page"
  target_outside | "a pointer's target is outside the image"
}

// Whether these are the page's fix-ups, and they all point into an image of this size.
pub spec fn is_sound_chain(page: [u8], first: Slot?, fixups: [Fixup], image_size: Int) -> Bool {
  is_chain(page, first, fixups) and every fixup in fixups { fixup.target < image_size }
}

// Reads the chain that starts at `first`.
pub fn follow(page: [u8], first: Slot?, image_size: Int) -> List<Fixup> {
  require page.size <= max_page_size
  claim terminates
  claim if succeeds { is_sound_chain(page, first, result, image_size) }

  // Whatever was threaded is found again, so only a damaged chain is refused.
  claim every threaded: [Fixup] {
    if is_sound_chain(page, first, threaded, image_size) { succeeds and result == threaded }
  }

  var fixups = List<Fixup>()
  var slot: Int = first else return fixups
  loop {
    invariant 0 <= slot and are_in_order(fixups, page.size)
    invariant first is some(start)
      and start == if fixups.is_empty() { slot } else { fixups[0].slot }
    invariant every i in 0..fixups.size {
      is_link(page, fixups[i], if i + 1 < fixups.size { fixups[i + 1].slot } else { slot })
    }

    invariant every threaded: [Fixup] {
      if is_sound_chain(page, first, threaded, image_size) {
        fixups.size < threaded.size
          and threaded[fixups.size].slot == slot
          and every i in 0..fixups.size { fixups[i] == threaded[i] }
      }
    }

    if slot >= page.size / pointer_size { fail Damage.leaves_page }
    word = word_at(page, slot)
    if target_of(word) >= image_size { fail Damage.target_outside }
    fixups.push(Fixup { slot, target: target_of(word) })
    if distance_of(word) == 0 { return fixups }
    slot += distance_of(word)
  }
}

// Whether `loaded` is the page `stored` with the base added once to the target of each fix-up.
pub spec fn is_fixed(stored: [u8], loaded: [u8], fixups: [Fixup], base: u64) -> Bool {
  differ_only_at(stored, loaded, fixups)
    and every fixup in fixups { word_at(loaded, fixup.slot) == base + fixup.target }
}

// Replaces each link with the address of its target, which destroys the chain.
pub fn fix(edit page: [u8], fixups: [Fixup], base: u64) {
  proved require are_in_order(fixups, page.size)
  proved require every fixup in fixups { base + fixup.target <= u64.max_value() }
  claim is_fixed(old page, page, fixups, base)

  for i, fixup in fixups {
    invariant every j in 0..i { word_at(page, fixups[j].slot) == base + fixups[j].target }

    page.store_le64(fixup.slot * pointer_size, base + u64(fixup.target))
  }
}

pub proof fn chain_is_unique(page: [u8], first: Slot?, one: [Fixup], other: [Fixup]) {
  require is_chain(page, first, one) and is_chain(page, first, other)
  claim one == other

  if one.size > 1 and other.size > 1 { chain_is_unique(page, one[1].slot, one[1..], other[1..]) }
}

pub proof fn fixed_page_is_unique(
  stored: [u8],
  one: [u8],
  other: [u8],
  fixups: [Fixup],
  base: u64,
) {
  require are_in_order(fixups, stored.size)
  require is_fixed(stored, one, fixups, base) and is_fixed(stored, other, fixups, base)
  claim one == other
}

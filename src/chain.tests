fn page_of(words: [u64]) -> List<u8> {
  var page = List<u8>()
  for word in words { page.put_le64(word) }
  page
}

test "a chain, worked by hand" {
  fixups = [Fixup { slot: 1, target: 0x1234 }, Fixup { slot: 3, target: 0 }]
  var page = page_of([7, 0, 9, 0])
  expect thread(edit page, fixups) == 1
  expect page == page_of([7, 0x2_0000_1234, 9, 0])
  expect follow(page, 1, 0x1235) == fixups
}

test "a page without pointers has no chain" {
  var page = page_of([7, 9])
  expect thread(edit page, []) is none
  expect follow(page, none, 16).is_empty()
}

test "a link holds the longest distance and the highest target" {
  fixups = [Fixup { slot: 0, target: 0xffff_ffff }, Fixup { slot: 8191, target: 1 }]
  var page = List.filled(65_536, u8(0))
  first = thread(edit page, fixups)
  expect follow(page, first, 1 << 32) == fixups
}

test "a damaged chain is refused" {
  expect follow(page_of([0, 0]), 2, 16) fails :leaves_page
  expect follow(page_of([0x2_0000_0000, 0]), 0, 16) fails :leaves_page
  expect follow(page_of([0xffff_ffff_0000_0000, 0]), 0, 16) fails :leaves_page
  expect follow(page_of([0x1_0000_000f, 16]), 0, 16) fails :target_outside
}

test "fixing turns links into addresses, and leaves a number that looks like a link" {
  var page = page_of([0x2_0000_0010, 0x1_0000_0008, 0x1f, 0])
  fix(edit page, follow(page, 0, 32), 0xffff_ffff_ffff_ffe0)
  expect page == page_of([0xffff_ffff_ffff_fff0, 0x1_0000_0008, 0xffff_ffff_ffff_ffff, 0])
}

fn shape_of(group: Group, room: Room, alignment: Alignment = 1) -> Shape {
  Shape { group, tier: :unused, room, alignment }
}

test "each group begins on a new page, and is packed in order" {
  shapes = [
    shape_of(:variable, 4, 4),
    shape_of(:relocated, 9, 8),
    shape_of(:constant, 3),
    shape_of(:relocated, 64, 8),
    shape_of(:constant, 61),
  ]
  expect place(shapes, 64) == Layout { offsets: [192, 64, 0, 80, 3], size: 256 }
}

test "a group without objects takes no page" {
  expect place([], 64) == Layout { offsets: [], size: 0 }
  expect place([shape_of(:variable, 1)], 64) == Layout { offsets: [0], size: 64 }
}

test "an image may have exactly the largest size" {
  half = shape_of(:constant, 1 << 31)
  expect place([half, half], 4096).size == 1 << 32
  expect place([half, half, shape_of(:variable, 1)], 4096) fails TooLarge {}
  expect place([shape_of(:constant, (1 << 32) + 1)], 64) fails TooLarge {}

  // These would fit, but for the padding between the groups.
  expect place([shape_of(:constant, (1 << 32) - 1), shape_of(:variable, 1)], 64) fails TooLarge {}
}

test "a group's tiers follow each other without a new page" {
  shapes = [
    shape_of(:variable, 1),
    Shape { ..shape_of(:variable, 2, 4), tier: :used },
    Shape { ..shape_of(:variable, 3), tier: :written_variable },
    shape_of(:constant, 1),
    Shape { ..shape_of(:variable, 2), tier: :written_variable },
  ]
  expect place(shapes, 64) == Layout { offsets: [74, 72, 64, 0, 67], size: 128 }
}

test "whether the objects fit goes by their tiers' order" {
  large = shape_of(:constant, (1 << 32) - 1, 64)
  small = shape_of(:constant, 1)
  expect place([large, small], 64) succeeds
  expect place([large, Shape { ..small, tier: :used }], 64) fails TooLarge {}
  expect place([small, large], 64) fails TooLarge {}
  expect place([small, Shape { ..large, tier: :used }], 64) succeeds
}

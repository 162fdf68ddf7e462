import ./baker
import ./samples { ShortDepth, objects_near, one_per_page, sparse_graph_of }

test "a walk ends on a cycle, and uses only the pages that it reaches" {
  baked = one_per_page([
    [:pointer(2, 0)],
    [:pointer(0, 0)],
    [:pointer(3, 0), :pointer(0, 0)],
    [:pointer(3, 0)],
  ])
  var loader = Loader(baked, 64), walks: Walks? = none
  walk(edit loader, edit walks, 2, unlimited)
  expect loader.used_pages == [2, 3, 0]
  walk(edit loader, edit walks, 0, unlimited)
  walk(edit loader, edit walks, 1, unlimited)
  expect loader.used_pages == [2, 3, 0, 1]
}

// Object 2 is one pointer from object 0, and also two by way of object 1.
fn with_shortcut() -> Image {
  one_per_page([
    [:pointer(1, 0), :pointer(2, 0)],
    [:pointer(2, 0)],
    [:pointer(3, 0)],
    [:pointer(4, 0)],
    [:pointer(4, 0)],
  ])
}

test "a depth is counted along the shortest route" {
  baked = with_shortcut()
  var loader = Loader(baked, 64), walks: Walks? = none
  walk(edit loader, edit walks, 0, 2)
  expect loader.used_pages == [0, 1, 2, 3]
}

test "a walk goes on past the objects where an earlier one stopped" {
  baked = with_shortcut()
  var loader = Loader(baked, 64), walks: Walks? = none
  walk(edit loader, edit walks, 0, 1)
  expect loader.used_pages == [0, 1, 2]
  walk(edit loader, edit walks, 1, 2)
  expect loader.used_pages == [0, 1, 2, 3]
  walk(edit loader, edit walks, 0, each(3, unlimited - 1, unlimited))
  expect loader.used_pages == [0, 1, 2, 3, 4]
}

test "what earlier walks remember never changes a walk's pages or their order" (
  seed: u32,
  drawn: List<(u8, ShortDepth?, Bool)>,
) {
  source = sparse_graph_of(seed)
  baked = baker.bake(source, 64)
  var loader = Loader(baked, 64), walks: Walks? = none, expected = List<Size>()
  for (choice, depth, is_widened) in drawn {
    root = Int(choice) % source.objects.size
    if is_widened and edit walks is some(found) { found.allowance = 0 }
    walk(edit loader, edit walks, root, depth else unlimited)
    for index in objects_near(source, root, depth else source.objects.size) {
      (first, last) = baked.pages_of(index)
      for number in first..=last { expected.push_unique(number) }
    }

    expect loader.used_pages == expected
  }
}

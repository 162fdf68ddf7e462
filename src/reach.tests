import ./samples { objects_near, sparse_graph_of }

test "a widened reach covers exactly the depths at which nothing is unreached" (
  seed: u32,
  gaps: List<u8>,
) {
  source = sparse_graph_of(seed)
  count = source.objects.size
  var reaches = List.filled(count, Reach(0))
  var targets = source.objects.map(object => object.pointers.map(pointer => pointer.target))
  for gap in gaps.first_items(3) {
    reaches[Int(gap) % count] = unreached
    targets[Int(gap) % count] = []
  }

  before = reaches
  widen(targets, edit reaches)
  for root in 0..count {
    for depth in [0, 1, 2, 3, 5, count] {
      is_all_read = objects_near(source, root, depth).all(index => before[index] != unreached)
      expect (depth <= reaches[root]) == is_all_read
    }
  }
}

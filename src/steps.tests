import ./baker
import ./report
import ./samples { Pages, Sketch, Use, graph_of }

// The model goes by the graph and its objects' offsets, and never looks at a chain.
test "the report and the trace have the pages that a plain model uses and makes private" (
  first: Sketch,
  others: List<Sketch>,
  pages: Pages,
  uses: List<(Use, u8)>,
) {
  source = graph_of([first] + others)
  objects = source.objects
  baked = baker.bake(source, pages.size)
  var loader = Loader(baked, 1 << 20), cache = Cache(baked)
  var used = Set<Int>(), written = Set<Int>()
  total = baked.bytes.size / pages.size
  for (use, choice) in uses {
    index = Int(choice) % objects.size
    name = objects[index].name
    if use == :write and not objects[index].is_writable {
      expect run(edit loader, edit cache, :write(name)) fails BadStep.read_only(_)
      continue
    }

    run(edit loader, edit cache, use.action(name, page: Int(choice) % total))
    if use == :page { used.add(Int(choice) % total) }
    if use == :all_pages {
      for page in 0..total { used.add(page) }
    }

    for reached in use.objects(source, index) {
      for at in 0..objects[reached].bytes.size {
        page = (baked.symbols[reached].offset + at) / pages.size
        used.add(page)
        if use == :write { written.add(page) }
      }
    }
  }

  var fixed = Set<Int>(), pointer_count = 0, pointer_lines = List.filled(total, Text(""))
  for index, object in objects {
    for pointer in object.pointers {
      page = (baked.symbols[index].offset + pointer.offset) / pages.size
      if not used.has(page) { continue }
      fixed.add(page)
      pointer_count += 1
      field = (1 << 20) + baked.symbols[index].offset + pointer.offset
      target = (1 << 20) + baked.symbols[pointer.target].offset + pointer.target_offset
      pointer_lines[page].add("  0x{field.hex(1)} -> 0x{target.hex(1)}\n")
    }
  }

  own = fixed.union(written).size
  expect report.load_summary(loader) == """
    base            0x100000
    private pages   {own} of {total} ({fixed.size} fixed up, {own - fixed.size} only written)
    shared pages    {total - own} ({used.size - own} read, {total - used.size} unused)
    pointers fixed  {pointer_count}
    """

  // A Set keeps its pages in the order in which they were first added.
  var expected = "", printed = ""
  for page in used {
    address = (1 << 20) + page * pages.size
    state = if fixed.has(page) or written.has(page) { "private" } else { "shared" }
    expected.add("page {page} at 0x{address.hex(1)} is {state}\n{pointer_lines[page]}")
  }

  report.trace_lines(loader, line => printed.add("{line}\n"))
  expect printed == expected
}

import ./baker
import ./report
import ./samples { ObjectUse, Pages, sparse_graph_of }

test "a startup uses what a plain model finds, and the pages that a load counts" (
  seed: u32,
  pages: Pages,
  uses: List<(ObjectUse, u8)>,
) {
  source = sparse_graph_of(seed)
  var startup = List<Step>(), expected = Usage {}
  for (use, choice) in uses {
    root = Int(choice) % source.objects.size
    name = source.objects[root].name
    if use == :write and not source.objects[root].is_writable {
      expect usage_of(
        source,
        startup + [Step { action: :write(name) }, Step { action: :read("x") }],
      ) fails RefusedStep { reason: :read_only(_), .. }
      continue
    }

    startup.push(Step { action: use.action(name) })
    for index in use.objects(source, root) { expected.used.add(index) }
    if use == :write { expected.written.add(root) }
    expect usage_of(source, startup) == expected
  }

  expect usage_of(source, startup.reversed() + startup) == expected
  expect usage_of(source, startup + [Step { action: :walk("x", 1) }]) fails RefusedStep {
    reason: :no_object("x"),
    ..,
  }

  usage = usage_of(source, startup)
  baked = baker.bake(source, pages.size, usage)
  loaded = steps.load_and_run(baked, 1 << 20, startup)
  objects = expected.used.size.with_noun("object", "objects")
  used = loaded.used_pages.size.with_noun("page", "pages")
  private = loaded.pages.count(page => page is :private(_))
  expect report.startup_summary(baked, usage)
    == "startup uses {objects} in {used}, {private} private"
}

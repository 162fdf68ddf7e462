# objimage

Bakes a television's startup objects into an image that loads at any address. Each stored pointer
holds its target and the distance to the next pointer on its page, so there's no relocation table.
A simulated loader follows a page's chain when the page is first used, and reports how many pages
became private.

## Running it
Build it with `stet build -o tmp/objimage`. Then:

    $ tmp/objimage bake examples/tv.graph -o tmp/tv.img
    13 objects in 7 pages of 4096 bytes, 2 with pointers

    $ tmp/objimage load tmp/tv.img --base 0x40000000 --walk screen --write settings
    base            0x40000000
    private pages   2 of 7 (1 fixed up, 1 only written)
    shared pages    5 (1 read, 4 unused)
    pointers fixed  11

`bake` takes `--page-size N`, a power of two from 64 to 65536. `load` uses no page until a step asks
it to. Steps can be repeated, and run in the order given.

| Option of `load` | What it does |
|-|-|
| `--read NAME`, `--write NAME` | A step that reads or writes all of an object |
| `--walk NAME` | A step that reads an object, and all that its pointers lead to |
| `--page N`, `--all` | A step that reads one page, counting from 0, or every page |
| `--steps FILE` | The steps in a step file, at this place among the others |
| `--trace` | Lists the pages that the steps used, in order of first use, and each pointer that they fixed |
| `--dump` | Reads every object after the steps, and prints the graph instead of the counts |

A dump is the same at every base and for every startup. It bakes into the same image again, given
the same page size and startup, unless it's the empty dump of an old image without pages.

The exit code is 2 for a command line that can't be parsed, and 1 for any other refusal. It's 101 if
what's printed can't be written, and 102 if memory runs out.

### Where the image goes
A regular file that `-o` leads to ends up with all of its old bytes or the whole new image. A path
that can't replace its file all at once is refused, even if the file is empty or new:

    $ tmp/objimage bake examples/tv.graph -o /dev/fd/3 3>> firmware
    objimage: "/dev/fd/3": this path can't replace its file all at once

Standard output and standard error are the exception. They're streams, as is a descriptor that leads
where one of them does, so `-o /dev/stdout >> firmware` appends. A failed write can leave part of an
image there. A stream that's opened read-only isn't refused, so `-o /dev/stdout 1< firmware`
overwrites that file in place. A device such as /dev/null is written directly.

Any mistake in the graph, the startup or their layout is reported before one in the output.

## Writing a graph
An object begins with `readonly NAME` or `writable NAME`, which `align N` may follow. Its fields
come after it, one on each line. `#` begins a comment. See [examples/tv.graph](examples/tv.graph).
A graph without objects is refused, so a generator that prints nothing can't replace a good image.

| Field | What it holds |
|-|-|
| `ptr NAME`, `ptr NAME+8` | A pointer to an object, into it, or to its end. The object may be declared later |
| `null` | A null pointer, which needs no fixing |
| `u8 1 2 0xff`, `u16`, `u32`, `u64` | Unsigned little-endian numbers |
| `text "Settings"` | UTF-8 and a zero byte. The escapes are `\"`, `\\` and `\n` |
| `hex 183c 66` | Those bytes |
| `zeros 100` | That many zero bytes |

Pointers have 8 bytes. They and numbers are aligned to their size, as in a C struct.

In `ptr NAME+N`, N can be at most NAME's size, which includes any text's zero byte. If it's equal,
that's an end pointer, such as `ptr table+6` for a table of 6 bytes. It's a pointer to NAME like any
other, so a walk follows it there.

## Baking for a startup
`bake --startup FILE` puts the objects that a step file uses together, so that they take few pages.
It can be repeated, and the files' steps together are the startup. `load --steps FILE` replays one,
on any image.

    $ tmp/objimage bake examples/tv.graph -o tmp/tv.img --startup examples/boot.steps
    13 objects in 7 pages of 4096 bytes, 2 with pointers
    startup uses 6 objects in 3 pages, 2 private

| Line of a step file | What it does |
|-|-|
| `read NAME`, `write NAME`, `walk NAME` | The same as `load`'s option |
| `walk NAME DEPTH` | Reads the objects that are at most DEPTH pointers from NAME, nearest first |

Numbers, names, blanks and comments are as in a graph. A file may be a pipe, and one without steps
is refused.

## The image
Its objects are in three groups, and each group begins on a new page:

1. Read-only objects without pointers. These pages are always shared.
2. Objects with pointers. A page that holds a pointer becomes private when it's first used.
3. Writable objects without pointers. These pages are shared until they're written.

In each group, the objects that the startup uses come first, and in the third, those that it writes
come before those that it only reads. Otherwise objects keep their declared order.

An end pointer's target is followed by one spare byte, so that its end is inside the image and isn't
another object's address. That byte can cost whole pages, in two ways:

- **A larger image.** If the next object would have begun right at the target's end, it moves up by
  its whole alignment, which can be a page for each target. So 100 tables, each `align 4096` and
  `zeros 4096`, with an index of their beginnings and ends, take 201 pages instead of 101. A group's
  last object takes a page more too, if it ends on a page's edge. These pages stay shared.
- **More private pages.** The objects that follow the target in its group move up, and so can cross
  a page's edge. Then writing them, or fixing their pointers, can make more pages private. Writing
  two writable objects of 4,096 bytes makes 3 pages private instead of 2, once the first has an end
  pointer.

[src/chain.stet](src/chain.stet) describes a stored pointer, and
[src/image_file.stet](src/image_file.stet) the file. Targets have 32 bits, so the pages can take up
to 4 GiB. The file's structure is checked, but there's no checksum, so a flipped bit can give a
different graph. Guarding the bytes is the job of the firmware that carries them.

A million objects with 1.5 million pointers bake in about 1.3 s. Opening that image takes 0.2 s,
fixing all of its pages another 0.02 s, and walking all of its objects 3 s, in one walk or many.
100,000 steps add about 0.5 s to that bake, whatever their depths, and usually replay in 2 to 6 s.

But in `load`, ever deeper walks can take minutes. Each goes back over the objects within its depth
that can lead to one that's still unread, and over all their pointers. So the time grows with the
number of those walks times the number of those objects and pointers. Say `home` points to a list of
100,000 objects, and to 200,000 menus that point back to it. Then `walk home 1` to
`walk home 100000` take 3 to 5 minutes. Putting the deepest walk first avoids that here, since it
leaves the others nothing to read: the same steps reversed take 0.2 s.

Everything is held in memory, with no limit: an image of 4 GiB needs 8 GiB to dump, or 12 GiB if
it's all private, and an endless input is read until memory runs out.

## What's proved
These hold for every graph that the parser returns, at every page size. The main statements are in
[src/rules.stet](src/rules.stet) and [src/layout_rules.stet](src/layout_rules.stet), and on `bake`,
`Output.check`, `usage_of`, `bake_counts_what_load_does`, `load_and_run` and `read_graph`. A
permitted base is a multiple of the page size, apart from 0, at which the whole image fits below
2^64.

**Baking and the file**
- `bake` always refuses a graph without objects, and doesn't try to save it.
- Laying a graph out fails only if an object is aligned to more than a page, or the three groups
  can't fit in 4 GiB, in their order and with their spare bytes.
- What `bake` saves is the file of an image of the parsed graph, and decoding that file gives the
  same image. Its directory has each object's name, size, alignment and writable flag.
- Nothing but saving the image changes a file, and the save only begins once the check of `-o` has
  passed. That check never finishes its trial save, and never makes or writes a file that it opens.
- A `bake` that's refused prints no summary, and either never began that save, or failed in it. An
  error doesn't always mean that the old image is still there: the new one is in place if the disk
  fails in its last sync, or printing then fails.
- A read-only object without pointers shares no page with an object that's writable or has pointers.
  Objects are aligned, and don't overlap.
- The objects are in the three groups, and each is at the lowest offset that its group, its order,
  its alignment and the spare bytes allow. Only an end pointer's target has a spare byte.

**A startup,** once its files are parsed into steps
- Its steps are refused exactly if one names a missing object, or writes a read-only one.
- The saved image is laid out for exactly the objects that those steps use and write. Within a
  group, no unused object lies before a used one.
- The pages and private pages that `bake` counts are those that `load` counts after the same steps
  on that image, at any permitted base.

**Loading a baked image,** made for any startup or none, at any permitted base and after any steps
- Reading the objects back, as `--dump` does, succeeds and gives exactly the graph that was baked.
- Each pointer in a page that has been used holds its target's address, and the objects' other bytes
  there are as they were baked. Two loads at one base see the same bytes in a page that both have
  used, whatever their order.
- An end pointer there holds exactly its object's address plus its size. That's inside the image,
  and in no object.
- Each pointer is fixed exactly once: the chains hold each of the graph's pointers once and nothing
  else, and reading or writing a page again doesn't change its bytes.
- Once its files are read and parsed, a load is refused exactly if its base isn't permitted, or a
  step names a missing object or page, or writes a read-only object.
- The parsed steps run once each, in order, until one is refused. A file's steps run where its
  `--steps` option stands.
- The pages that are used are exactly those that the steps ask for. For a walk, they're the pages
  of the objects that the pointers lead to within its depth, whatever was read before.
- A page is private exactly if it's used and has a pointer, or is written. Every page of a read-only
  object without pointers stays shared.
- The report's numbers count exactly those pages, and the fix-ups made in them.
- The loader lists each page that the steps used once, in order of first use. A successful `--trace`
  is printed from that list, before any dump.

**For any input, however damaged**
- Nothing makes the program panic. Running out of memory isn't covered, and a short graph such as
  `zeros 0xffffffff` can ask for gigabytes.
- Parsing, decoding, following a chain and a walk always end.
- Once an image is open, a damaged chain in one page doesn't stop another page from being used.
  Damage to the file's tables, such as where a chain starts, can stop the whole image from opening.

The proofs take Stet's libraries as given, and stop where the next list begins.

## What's only tested
- That the parser accepts all valid text, and gives the graph that the text means. It's only proved
  that its graphs are well formed.
- That a step file gives the steps that its text means, and that `bake` takes the steps of all its
  files. A depth of 2^32 or more is parsed as a full walk, since no image has more objects than that.
- Which of several mistakes is reported, and that an image doesn't replace one of its inputs.
- The text of a dump, a trace, the reports and the messages, and the counts that `bake` prints, apart
  from working out a startup's pages.
- That an image has no needless pages at its end, the order of the pages within one step, and how
  long steps take.
- That a graph without end pointers bakes into the very bytes that earlier versions gave.
- The command line, including that its steps are parsed in order, and that `load` passes its file to
  the proved functions and prints their results.
- That the disk gets and returns the file's bytes, and that a save that fails or is interrupted
  leaves the old image or all of the new one, other than in a stream.
- That the check of `-o` finds the paths that can't replace their files all at once.
- That the file's layout and a link's bits are as their comments say. It's proved that the code that
  writes them and the code that reads them agree.
- Which damage is refused, and with which message, and that the dump of a damaged image leaves out
  none of its chains' pointers. The tests draw damaged and forged images, and damaged graphs.

test/large.sh runs a million objects through the built program, and test/largest.sh images of
4 GiB. That one is skipped unless 10 GiB of memory and 5 GiB of disk are free. test/streams.sh sends
images, step files and empty graphs through real pipes. test/startup.sh bakes and replays files of
100,000 steps. test/saving.sh saves through real descriptors, and test/mistakes.sh bakes wrong inputs
to wrong outputs.

# objimage

A television starts faster if its menus and lookup tables are already built. objimage *bakes* a
description of those objects into an *image*, a file that can be loaded at any address. It can also
simulate loading that image, to show how much memory a process would need for it.

An image is divided into pages. A page is *shared* as long as nothing changes it, so that every
process can use the same copy. It becomes *private* when a process has to change it, and that costs
the process a page of memory. This happens when the process writes to the page, or first uses a page
that holds pointers, since the loader then has to *fix* them for the image's address. So objimage
keeps the objects that change away from those that don't.

## A first image
Build the program, and go to its folder:

    $ stet build -o tmp/objimage
    $ cd tmp

A *graph* describes the objects and their pointers. Save this one as `menu.graph`:

    readonly menu
      ptr title
      ptr volume
    readonly title
      text "Settings"
    writable volume
      u8 20
    writable guide
      zeros 8000
    writable channel
      u16 1

A *startup* lists what the television does with those objects as it starts. This one reads the menu
and all that it points to, and then writes two settings. Save it as `boot.steps`:

    walk menu
    write volume
    write channel

Bake the graph for that startup:

    $ ./objimage bake menu.graph -o menu.img --startup boot.steps
    5 objects in 4 pages of 4096 bytes, 1 with pointers
    startup uses 4 objects in 3 pages, 2 private

Then load the image at an address, its *base*, and run the same steps:

    $ ./objimage load menu.img --base 0x40000000 --steps boot.steps
    base            0x40000000
    private pages   2 of 4 (1 fixed up, 1 only written)
    shared pages    2 (1 read, 1 unused)
    pointers fixed  2

The menu's page is private because its two pointers were fixed, and the page with the volume and the
channel because it was written. The title's page was only read, and the rest of the guide was never
used, so those two stay shared. Without `--startup`, the guide would lie between the volume and the
channel, and the same steps would make 3 pages private.

[examples/tv.graph](examples/tv.graph) and [examples/boot.steps](examples/boot.steps) are a larger
example.

## Writing a graph
An object begins with `readonly NAME` or `writable NAME`, which `align N` may follow. N is a power
of two, and can't be more than the page size. The object's fields come after that, one on each line.
`#` begins a comment.

A graph without objects is refused, so a generator that prints nothing can't replace a good image.
One that dies partway still can, if what it has printed is a valid graph.

| Field | What it holds |
|-|-|
| `ptr NAME`, `ptr NAME+8` | A pointer to an object, into it, or to its end. The object may be declared later |
| `null` | A null pointer, which needs no fixing |
| `u8 1 2 0xff`, `u16`, `u32`, `u64` | Unsigned little-endian numbers |
| `text "Settings"` | UTF-8 and a zero byte. The escapes are `\"`, `\\` and `\n` |
| `hex 183c 66` | Those bytes |
| `zeros 100` | That many zero bytes |

Pointers have 8 bytes, and are little-endian. They and numbers are aligned to their size, as in a C
struct.

In `ptr NAME+N`, N can be at most NAME's size, which includes any text's zero byte. If it's equal,
that's an end pointer, such as `ptr table+6` for a table of 6 bytes. It's a pointer to NAME like any
other, so a walk follows it there.

## Writing a startup
A step file has one step on each line. `bake --startup FILE` puts the objects that those steps use
together, so that they take few pages. That option can be repeated, and the files' steps together
are the startup. `load --steps FILE` replays a file on any image.

| Line of a step file | What it does |
|-|-|
| `read NAME`, `write NAME` | Reads or writes all of an object. Writing a read-only one is refused |
| `walk NAME` | Reads an object, and all that its pointers lead to |
| `walk NAME DEPTH` | Reads the objects that are at most DEPTH pointers from NAME, nearest first |

Numbers, names, blanks and comments are as in a graph. A file may be a pipe, and one without steps
is refused.

## The commands
`bake GRAPH -o IMAGE` bakes an image. Its pages have 4,096 bytes, unless `--page-size N` gives
another power of two from 64 to 65536.

`load IMAGE --base ADDRESS` simulates loading one. A permitted base is a multiple of the page size
at which the whole image fits below 2^64. It can't be 0, where a pointer would look like null.
`load` uses no page until a step asks it to. Steps can be repeated, and run in the order given.

| Option of `load` | What it does |
|-|-|
| `--read NAME`, `--write NAME`, `--walk NAME` | The same step as in a step file |
| `--page N`, `--all` | A step that reads one page, counting from 0, or every page |
| `--steps FILE` | The steps in a step file, at this place among the others |
| `--trace` | Lists the pages that the steps used, in order of first use, and each pointer that they fixed |
| `--dump` | Reads every object after the steps, and prints the graph instead of the counts |

A dump is the same at every base and for every startup. It bakes into the same image again, given
the same page size and startup, unless it's the empty dump of an old image without pages.

The exit code is 2 for a command line that can't be parsed, and 1 for any other refusal. It's 101 if
what's printed can't be written, and 102 if memory runs out.

### Where the image goes
A regular file that `-o` leads to ends up with all of its old bytes or the whole new image. A path
that can't replace its file all at once is refused, even if the file is empty or new:

    $ ./objimage bake menu.graph -o /dev/fd/3 3>> firmware
    objimage: "/dev/fd/3": this path can't replace its file all at once

Standard output and standard error are the exception. They're streams, as is a descriptor that leads
where one of them does, so `-o /dev/stdout >> firmware` appends. Take care with them:

- A failed write can leave part of an image in a stream.
- A stream that's opened read-only isn't refused. With `-o /dev/stdout 1< firmware`, the image
  overwrites that file in place.

A device such as /dev/null is written directly. `bake` refuses to write over its own graph or
startup files. Any mistake in the graph, the startup or their layout is reported before one in the
output.

An error doesn't always mean that the old image is still there. The new one is in place if the disk
fails in the save's last sync, or if printing the summary then fails.

## The image
Each stored pointer holds its target and the distance to the next pointer on its page, so there's no
relocation table. The loader follows a page's chain of pointers when that page is first used.

The objects are in three groups, and each group begins on a new page:

1. Read-only objects without pointers. These pages are always shared.
2. Objects with pointers. A page that holds a pointer becomes private when it's first used. One
   that holds none, such as the middle of a large object, is shared until it's written.
3. Writable objects without pointers. These pages are shared until they're written.

In each group, the objects that the startup uses come first, and in the third, those that it writes
come before those that it only reads. Otherwise objects keep their declared order.

[src/chain.stet](src/chain.stet) describes a stored pointer, and
[src/image_file.stet](src/image_file.stet) the file. Targets have 32 bits, so the pages can take up
to 4 GiB. The file's structure is checked, but there's no checksum, so a flipped bit can give a
different graph. Guarding the bytes is the job of the firmware that carries them.

## Costs
### End pointers
An end pointer's target is followed by one spare byte, so that its end is inside the image and isn't
another object's address. That byte can cost whole pages, in two ways:

- **A larger image.** If the next object would have begun right at the target's end, it moves up by
  its whole alignment, which can be a page for each target. So 100 tables, each `align 4096` and
  `zeros 4096`, with an index of their beginnings and ends, take 201 pages instead of 101. A group's
  last object takes a page more too, if it ends on a page's edge. These pages stay shared.
- **More private pages.** The objects that follow the target in its group move up, and so can cross
  a page's edge. Then writing them, or fixing their pointers, can make more pages private. Writing
  two writable objects of 4,096 bytes makes 3 pages private instead of 2, once the first has an end
  pointer.

### Time
A million objects with 1.5 million pointers bake in about 1.3 s. Opening that image takes 0.2 s,
fixing all of its pages another 0.02 s, and walking all of its objects 3 s, in one walk or many.
100,000 steps add about 0.5 s to that bake, whatever their depths, and usually replay in 2 to 6 s.

But in `load`, ever deeper walks can take minutes. Each goes back over the objects within its depth
that can lead to one that's still unread, and over all their pointers. So the time grows with the
number of those walks times the number of those objects and pointers. Say `home` points to a list of
100,000 objects, and to 200,000 menus that point back to it. Then `walk home 1` to
`walk home 100000` take 3 to 5 minutes. Putting the deepest walk first avoids that here, since it
leaves the others nothing to read: the same steps reversed take 0.2 s.

### Memory
Everything is held in memory, with no limit, and an endless input is read until memory runs out. An
image of 4 GiB with few pointers needs 8 GiB to dump, or 12 GiB if it's all private.

With many pointers or small pages, an image takes much more than two or three times its size. One of
64 MiB that's all pointers took 634 MiB to bake, and 528 MiB to dump. One of 256 MiB, with pages of
64 bytes that were all written, took 1,050 MiB to dump.

## What's proved
Stet's prover checks the statements below for every graph that the parser returns, at every page
size. The main ones are in [src/rules.stet](src/rules.stet) and
[src/layout_rules.stet](src/layout_rules.stet), and on `bake`, `Output.check`, `usage_of`,
`bake_counts_what_load_does`, `load_and_run` and `read_graph`.

**Baking and the file**
- `bake` always refuses a graph without objects, and doesn't try to save it.
- Laying a graph out fails only if an object is aligned to more than a page, or the three groups
  can't fit in 4 GiB, in their order and with their spare bytes.
- What `bake` saves is the file of an image of the parsed graph, and decoding that file gives the
  same image. Its directory has each object's name, size, alignment and writable flag.
- Nothing but saving the image changes a file, and the save only begins once the check of `-o` has
  passed. That check never writes to a file that it opens, or makes one by opening it. It never
  finishes its trial save either, and Stet's library leaves a file as it was after such a save.
- A `bake` that's refused prints no summary, and either never began to save the image, or failed in
  that save.
- A read-only object without pointers shares no page with an object that's writable or has pointers.
  Objects are aligned, and don't overlap.
- The objects are in the three groups, and each is at the lowest offset that its group, its order,
  its alignment and the spare bytes allow. Only an end pointer's target has a spare byte.

**A startup,** once its files are parsed into steps
- Its steps are refused exactly if one names a missing object, or writes a read-only one.
- The saved image is laid out for exactly the objects that those steps use and write. Within a
  group, no unused object lies before a used one.
- The pages and private pages that `bake` counts are those that `load` counts after the same steps
  on that image, at any permitted base.

**Loading a baked image,** made for any startup or none, at any permitted base and after any steps
- Reading the objects back, as `--dump` does, succeeds and gives exactly the graph that was baked.
- Each pointer in a page that has been used holds its target's address, and the objects' other bytes
  there are as they were baked. Two loads at one base see the same bytes in a page that both have
  used, whatever their order.
- An end pointer there holds exactly its object's address plus its size. That's inside the image,
  and in no object.
- Each pointer is fixed exactly once: the chains hold each of the graph's pointers once and nothing
  else, and reading or writing a page again doesn't change its bytes.
- Once its files are read and parsed, a load is refused exactly if its base isn't permitted, or a
  step names a missing object or page, or writes a read-only object.
- The parsed steps run once each, in order, until one is refused. A file's steps run where its
  `--steps` option stands.
- The pages that are used are exactly those that the steps ask for. For a walk, they're the pages
  of the objects that the pointers lead to within its depth, whatever was read before.
- A page is private exactly if it's used and has a pointer, or is written. Every page of a read-only
  object without pointers stays shared.
- The report's numbers count exactly those pages, and the fix-ups made in them.
- The loader lists each page that the steps used once, in order of first use. A successful `--trace`
  is printed from that list, before any dump.

**For any input, however damaged**
- Nothing makes the program panic. Running out of memory isn't covered, and a short graph such as
  `zeros 0xffffffff` can ask for gigabytes.
- Parsing, decoding, following a chain and a walk always end.
- Once an image is open, a damaged chain in one page doesn't stop another page from being used.
  Damage to the file's tables, such as where a chain starts, can stop the whole image from opening.

The proofs take Stet's libraries as given, and stop where the next list begins.

## What's only tested
Tests check these on examples and on generated inputs, but nothing proves them:

- That the parser accepts all valid text, and gives the graph that the text means. It's only proved
  that its graphs are well formed.
- That a step file gives the steps that its text means, and that `bake` takes the steps of all its
  files. A depth of 2^32 or more is parsed as a full walk, since no image has more objects than that.
- Which of several mistakes is reported, and that an image doesn't replace one of its inputs.
- The text of a dump, a trace, the reports and the messages, and the counts that `bake` prints, apart
  from working out a startup's pages.
- That an image has no needless pages at its end, the order of the pages within one step, and how
  long steps take.
- That a graph without end pointers bakes into the very bytes that earlier versions gave.
- The command line, including that its steps are parsed in order, and that `load` passes its file to
  the proved functions and prints their results.
- That the disk gets and returns the file's bytes, and that a save that fails or is interrupted
  leaves the old image or all of the new one, other than in a stream.
- That the check of `-o` finds the paths that can't replace their files all at once.
- That the file's layout and a link's bits are as their comments say. It's proved that the code that
  writes them and the code that reads them agree.
- Which damage is refused, and with which message, and that the dump of a damaged image leaves out
  none of its chains' pointers. The tests draw damaged and forged images, and damaged graphs.

Run the proofs with `stet prove`, and the tests with `stet test --scripts`. Each module's tests are
beside it, and those of the whole command are in src/commands, by subject.

test/large.sh runs a million objects through the built program, and test/largest.sh images of
4 GiB. That one is skipped unless 10 GiB of memory and 5 GiB of disk are free. test/streams.sh sends
images, step files and empty graphs through real pipes. test/startup.sh bakes and replays files of
100,000 steps. test/saving.sh saves through real descriptors, and test/mistakes.sh bakes wrong inputs
to wrong outputs.

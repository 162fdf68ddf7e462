# Notes

## Rules that always hold
1. I get back the graph that I baked, at every permitted base address.
2. The order in which pages are touched never changes what I read.
3. Each pointer is fixed exactly once, and no other byte is changed.
4. A read-only object without pointers never shares a page with a pointer or a writable object, so
   its pages stay shared after any steps.
5. A page becomes private only when it's used and has pointers, or when it's written. The report
   counts exactly those pages.
6. A mistake in a graph or a malformed image gets a message, and never a crash.
7. A graph that has an object and fits is baked, and one without objects is always refused. A valid
   step on an undamaged image is accepted.
8. A trace lists the pages that my steps used, and no others, in the order in which they first used
   them, with or without `--dump`. Steps run in the order given, whatever their kinds.
9. Apart from standard output and standard error, a regular file that `-o` leads to ends up with all
   of its old bytes or the whole new image. A `bake` that's refused never makes or changes an image.
10. The startup's pages and private pages, as `bake` prints them, are exactly those that `load`
    counts for the same steps on that image, at any permitted base.
11. Within a group, no object that my startup leaves unused lies before one that it uses.
12. Once its page has been used, an end pointer holds exactly its object's address plus its object's
    size.
13. The image's format stays, since the televisions already have their loader. Images that I've
    already baked still load, and the same inputs still bake into the same bytes.
14. A mistake in the graph, the startup or their layout is reported whatever is wrong with where the
    image goes.

These hold for an image that's baked for any startup, too.

## Other rules
### Graphs and step files
- Lines end in LF or CR LF, though the last needs no ending. Any other carriage return is refused,
  unless it's in quoted text. Text whose quote isn't closed runs to the end of its line.
- A byte-order mark at the start of a file is skipped.
- A name is made of ASCII letters, digits, `_` and `.`, and no two objects have the same one.
- An object can't be empty, since its address could be the next object's too.
- A step file without steps is refused even beside others that have some.

### The image
- Every object is baked, whether or not anything points to it.
- No padding is added to an object's end, so its size needn't be a multiple of its alignment.
- An object whose pointers are all `null` counts as having none.
- Read-only and writable objects with pointers can share a page.
- Reordering or repeating a startup's steps never changes the image.
- An end pointer's spare byte is zero. It isn't part of the object, so reading or writing the object
  doesn't use its page.

### Loading
- `--write` makes pages private, but stores no new value. `load` never changes the image's file.
- `walk NAME DEPTH` goes by each object's shortest route from NAME, and reads them in a full walk's
  order.
- An address in an image belongs to the object that it's in, or else to the one that ends there. So
  a pointer that damage moves to the first byte of padding after an object reads as an end pointer.
- A damaged chain is only reported when its page is first used. Overlapping objects, and pointers
  that don't match the objects, are only reported by `--walk` and `--dump`. A walk checks the
  pointers inside the objects that it reads, and a dump checks every pointer of every page.
  `walk NAME 0` checks no more than `read NAME` does. Damage is the image's mistake, so its message
  names no step file.

### Which mistake is reported
- Mistakes in parsing the graph or opening the image come first, and then a bad base. Then every
  step file is read and parsed, in order, before any step is tried. An object that's aligned to more
  than a page comes after the startup's mistakes, as does a layout of over 4 GiB. The first mistake
  found is reported.
- An image that would replace its graph or a startup file is that input's first mistake.
- A stray carriage return comes before its line's other mistakes, apart from not being UTF-8.

### Where the image goes
- An empty `-o` is a mistake in the command line, and exits with 2.
- An `-o` that can't be written at all says why, and not that it can't replace its file all at once.
  So `/proc/self/fd/3`, or a link to `/dev/fd/3`, gets "access is denied".
- A file's own name is never a stream, even if standard output or standard error leads there too.
- `bake -o /dev/stdout` prints the image alone, without either line of the summary.
- A disk that fails in a save's last sync isn't a refusal, though `bake` reports the disk's error
  and exits with 1.

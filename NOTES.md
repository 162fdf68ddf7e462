# Notes

## Open questions
1. Should a file that doesn't exist yet be refused where it can't be made all at once, as with
   `-o /dev/fd/3/new.img 3< folder`? It is, since a failed write would leave part of an image,
   against rules 9 and 16.
2. Should a standard stream that's opened read-only be refused, as in `-o /dev/stdout 1< firmware`?
   It isn't, since rule 16 leaves the two streams out. The image overwrites that file in place.

## Rules that always hold
1. I get back the graph that I baked, at every permitted base address.
2. The order in which pages are touched never changes what I read.
3. Each pointer is fixed exactly once, and no other byte is changed.
4. A read-only object without pointers never shares a page with a pointer or a writable object, so
   its pages stay shared after any steps.
5. A page becomes private only when it's used and has pointers, or when it's written. The report
   counts exactly those pages.
6. A mistake in a graph or a malformed image gets a message, and never a crash.
7. A graph that has an object and fits is baked, and a valid step on an undamaged image is accepted.
8. A trace lists the pages that my steps used, and no others, in the order in which they first used
   them, with or without `--dump`. Steps run in the order given, whatever their kinds.
9. A graph without objects is always refused, and a `bake` that's refused never makes or changes an
   image.
10. The startup's pages and private pages, as `bake` prints them, are exactly those that `load`
    counts for the same steps on that image, at any permitted base.
11. Within a group, no object that my startup leaves unused lies before one that it uses.
12. Once its page has been used, an end pointer holds exactly its object's address plus its object's
    size.
13. A graph without end pointers bakes into the same bytes as it did before they were allowed, with
    or without a startup.
14. The image's format stays, since the televisions already have their loader. Images that I've
    already baked load as before.
15. A mistake in the graph, the startup or their layout is reported whatever is wrong with where the
    image goes. An empty `-o` is a mistake in the command line, and exits with 2.
16. Apart from standard output and standard error, a regular file that `-o` leads to ends up with
    all of its old bytes or the whole new image.
17. Whatever still bakes gives the same bytes as it did before.
18. An image baked for any startup keeps all of these rules.

## Other rules
- Pointers are 64-bit and little-endian. Pages have 4,096 bytes unless the image is baked for
  another size.
- A permitted base is any multiple of the page size, apart from 0, at which the whole image fits
  below 2^64. At 0, a pointer to the first object would look like null.
- An object that an end pointer points to is followed by one spare zero byte, so that its end is
  never another object's address, or outside the image. That byte counts toward its group's pages and
  the 4 GiB, but isn't part of the object, so reading or writing the object doesn't use its page.
- An address in an image belongs to the object that it's in, or else to the one that ends there. So
  a pointer that damage moves to the first byte of padding after an object reads as an end pointer.
- An object can't be empty, since its address could be the next object's too.
- An image has no checksum, since guarding its bytes is the job of the firmware that carries it.
- There's no limit on memory, apart from an image's 4 GiB.
- The lines of a graph or a step file end in LF or CR LF, though the last needs no ending. Any other
  carriage return is refused, unless it's in quoted text. That comes before the line's other
  mistakes, apart from not being UTF-8. Text whose quote isn't closed runs to the end of its line.
- A byte-order mark at the start of a graph or a step file is skipped.
- A name is made of ASCII letters, digits, `_` and `.`, and no two objects have the same one.
- An object can't be aligned to more than a page, since a base needn't be.
- No padding is added to an object's end, so its size needn't be a multiple of its alignment.
- Every object is baked, whether or not anything points to it.
- Within a group, the objects that the startup uses come first. Among writable objects without
  pointers, those that it writes come before those that it only reads. Otherwise objects keep their
  declared order, so reordering or repeating steps never changes the image.
- `walk NAME DEPTH` reads the objects at most DEPTH pointers from NAME by their shortest route, in a
  full walk's order, whatever earlier steps have read.
- A step file without steps is refused, even beside others that have some.
- Mistakes in parsing the graph or opening the image come first. Then every step file is read and
  parsed, in order, before any step is tried. The first mistake found is reported.
- A bad base is reported before any step file is read. An object that's aligned to more than a page
  is reported after the startup's mistakes, as is a layout of over 4 GiB.
- An image that would replace one of its inputs is that input's first mistake.
- A disk that fails in a save's last sync isn't a refusal. `bake` reports the disk's error and exits
  with 1, and the whole new image is in place.
- An object whose pointers are all `null` counts as having none.
- A page in the middle of a large object with pointers stays shared if none of them is in that page.
- Read-only and writable objects with pointers can share a page. `--write` goes by the object, and
  refuses a read-only one.
- `--write` makes pages private, but stores no new value. `load` never changes the image's file.
- A damaged chain is only reported when its page is first used. Overlapping objects, and pointers
  that don't match the objects, are only reported by `--walk` and `--dump`. A walk checks the
  pointers inside the objects that it reads, and a dump checks every pointer of every page.
  `walk NAME 0` checks no more than `read NAME` does. Damage is the image's mistake, so its message
  names no step file.
- `bake` refuses to write over its own graph or startup files.
- An `-o` that can't be written at all says why, and not that it can't replace its file all at once.
  So `/proc/self/fd/3`, or a link to `/dev/fd/3`, gets "access is denied".
- A file's own name is never a stream, even if standard output or standard error leads there too.
- `bake -o /dev/stdout` prints the image alone, without either line of the summary.
- An old image without pages still loads, though its empty dump doesn't bake.

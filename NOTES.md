# Notes

## Open questions
SPEC.md leaves these open. Each has the answer that the program gives today.

- **Which processor?** One with 64-bit little-endian pointers. Pages have 4,096 bytes unless the
  image is baked for another size.
- **Which base addresses are permitted?** Every multiple of the page size, apart from 0, at which
  the whole image fits below 2^64. At 0, a pointer to the first object would look like null.
- **May a pointer point just past its object's end,** as an end iterator does? No, since that can be
  the next object's address too, and the graph would be ambiguous. For the same reason, an object
  can't be empty.

## Rules that always hold
1. I get back the graph that I baked, at every permitted base address.
2. The order in which pages are touched never changes what I read.
3. Each pointer is fixed exactly once, and no other byte is changed.
4. A read-only object without pointers never shares a page with a pointer or a writable object.
5. A page becomes private only when it's used and has pointers, or when it's written. The report
   counts exactly those pages.
6. A mistake in a graph or a malformed image gets a message, and never a crash.

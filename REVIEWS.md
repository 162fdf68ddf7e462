# Reviews

## 2027-01-07, at 60cdde8 (end pointers)
One small bug was found, in which mistake is reported. No wrong image, count or dump was found, and
no lost data or panic.

### What was tried
- About 66,000 random graphs against a separate model, with end pointers, odd names and text, pages
  of 64 to 65536 bytes, startups, and the lowest and highest bases. Every image's bytes, summary,
  trace and count matched, and every dump baked into the same image. No image crashed `load` after
  one bit of its links or tables was flipped.
- 1,500 graphs without end pointers against the build before them (6c710e5), with and without a
  startup. The images, traces and dumps were the same.
- Malformed lines, several mistakes at once, images cut short or joined, an output linked to an
  input, pipes, a save that fails halfway, and two bakes to one file while it's loaded.
- A million objects, 100,000 steps, and an end pointer at the last address of a 4 GiB image with
  pages of 64 bytes.

Not tried: a folder without permission, or a disk that fails in a sync.

### Bugs
1. **Some bad `-o` paths are reported before the inputs' mistakes.**

       $ : > empty.graph
       $ ln -s loop loop
       $ objimage bake empty.graph -o loop
       objimage: "loop": the path or the operation is invalid

   It should print `objimage: the graph has no objects`. NOTES.md says "An input's mistakes come
   before the output's, so a graph without objects is refused as such even if `-o` can't be
   written", and it is with `-o missing/x`. A file name of 256 bytes goes wrong in the same way. A
   mistake in a graph's line (`ptr a+9` in an object of 8 bytes) or in a startup (`read nope`) is
   hidden too. The exit code is still 1, and nothing is saved.

### For the owner to decide
README.md or NOTES.md names each of these gaps, so they aren't counted as bugs.

1. **An end pointer's spare byte can cost more than README.md's one shared page.**
   - 100 tables, each `align 4096` and `zeros 4096`, and an index of their beginnings and ends, bake
     into 201 pages. With `+4095` in place of `+4096` they take 101.
   - It can cost a private page too. Take `writable a` and `writable b`, each `zeros 4096`, and a
     `ptr a+4096` elsewhere. Then `--write a --write b` makes 3 pages private, and not 2.
2. **`load` can take minutes over 100,000 deep walks,** where `bake --startup` takes under a second
   for the same steps. README.md's own example took 41 s, and it gives 30 to 60 s. These were slower:
   - `walk hub 1` to `walk hub 100000` took 132 s. The hub points to a list of 100,000, and to the
     beginnings and ends of 450,000 texts.
   - `walk n0 100000` to `walk n99999 100000`, along a list of a million, took 82 s.
3. **Some damage that used to be refused now loads, even in an old image.** Bake `readonly t` with
   `u16 1 2 3`, and `readonly m` with `ptr t+4`. Change byte 4096 of the image from 4 to 6. The old
   build's `--dump` says "object m is damaged", and this one prints `ptr t+6` and succeeds.
4. **A `bake` can exit with an error after it has replaced the image.** With `> /dev/full` it exits
   with 101, and the whole new image is in place. So a script can't take every failure to mean that
   the old image is still there.

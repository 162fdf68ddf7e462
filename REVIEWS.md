# Reviews

## 2027-01-07, at 60cdde8 (end pointers)
One small bug was found, in which mistake is reported. No wrong image, count or dump was found, and
no lost data or panic.

### What was tried
- About 66,000 random graphs against a separate model, with end pointers, odd names and text, pages
  of 64 to 65536 bytes, startups, and the lowest and highest bases. Every image's bytes, summary,
  trace and count matched, and every dump baked into the same image. No image crashed `load` after
  one bit of its links or tables was flipped.
- 1,500 graphs without end pointers against the build before them (6c710e5), with and without a
  startup. The images, traces and dumps were the same.
- Malformed lines, several mistakes at once, images cut short or joined, an output linked to an
  input, pipes, a save that fails halfway, and two bakes to one file while it's loaded.
- A million objects, 100,000 steps, and an end pointer at the last address of a 4 GiB image with
  pages of 64 bytes.

Not tried: a folder without permission, or a disk that fails in a sync.

### Bugs
1. **Some bad `-o` paths are reported before the inputs' mistakes.**

       $ : > empty.graph
       $ ln -s loop loop
       $ objimage bake empty.graph -o loop
       objimage: "loop": the path or the operation is invalid

   It should print `objimage: the graph has no objects`. NOTES.md says "An input's mistakes come
   before the output's, so a graph without objects is refused as such even if `-o` can't be
   written", and it is with `-o missing/x`. A file name of 256 bytes goes wrong in the same way. A
   mistake in a graph's line (`ptr a+9` in an object of 8 bytes) or in a startup (`read nope`) is
   hidden too. The exit code is still 1, and nothing is saved.

### For the owner to decide
README.md or NOTES.md names each of these gaps, so they aren't counted as bugs.

1. **An end pointer's spare byte can cost more than README.md's one shared page.**
   - 100 tables, each `align 4096` and `zeros 4096`, and an index of their beginnings and ends, bake
     into 201 pages. With `+4095` in place of `+4096` they take 101.
   - It can cost a private page too. Take `writable a` and `writable b`, each `zeros 4096`, and a
     `ptr a+4096` elsewhere. Then `--write a --write b` makes 3 pages private, and not 2.
2. **`load` can take minutes over 100,000 deep walks,** where `bake --startup` takes under a second
   for the same steps. README.md's own example took 41 s, and it gives 30 to 60 s. These were slower:
   - `walk hub 1` to `walk hub 100000` took 132 s. The hub points to a list of 100,000, and to the
     beginnings and ends of 450,000 texts.
   - `walk n0 100000` to `walk n99999 100000`, along a list of a million, took 82 s.
3. **Some damage that used to be refused now loads, even in an old image.** Bake `readonly t` with
   `u16 1 2 3`, and `readonly m` with `ptr t+4`. Change byte 4096 of the image from 4 to 6. The old
   build's `--dump` says "object m is damaged", and this one prints `ptr t+6` and succeeds.
4. **A `bake` can exit with an error after it has replaced the image.** With `> /dev/full` it exits
   with 101, and the whole new image is in place. So a script can't take every failure to mean that
   the old image is still there.

## 2027-01-08, at ff79842 (where the last review didn't look)
Two bugs were found. One loses the old image, but only with an unusual `-o`, and the other is
harmless. No wrong image, count or dump was found, and no panic. The bug above is still there.

### What was tried
- A real loader in C, which maps the file and follows a page's chain in its fault handler. On 1,500
  random graphs, half with a startup, every pointer that it read was right, and the kernel counted
  the same private pages as `load`.
- 875 bakes, each with an error or a signal injected at one of its file calls, including denied
  access and both syncs. Each left the old image or all of the new one, and the new one if it
  succeeded.
- 6,000 images with damaged links and tables, against a model of which damage `--read`, `--walk` and
  `--dump` each refuse. All matched.
- 20,000 mutated lines of data fields, against a separate grammar. Only bug 2 came of it.
- An image and a graph inside another, an image rewritten while it's loaded, slow and non-blocking
  pipes, sockets, a terminal, odd file names, and a 4 GiB image piped from `bake` into `load`.
- One object of 8 million pointers, a text of 100 MB, long names that are alike, 30,000 step files,
  100,000 options, and running out of memory.

### Bugs
1. **A failed save through `/dev/fd/N` destroys the old image.** A limit on file size stands in for
   a full disk here, in bash:

       $ objimage bake examples/tv.graph -o tv.img
       $ (ulimit -f 8; objimage bake examples/tv.graph -o /dev/fd/3 3<> tv.img)
       objimage: "/dev/fd/3": it's too large
       $ objimage load tv.img --base 4096
       objimage: the file isn't an image, or its end is missing

   tv.img should keep its 28,966 bytes, as it does with `-o tv.img`, but only 8,192 are left.
   NOTES.md says "`bake` replaces a file all at once or not at all", and README.md that a failed
   save "leaves the old image or all of the new one". Neither makes an exception for this way of
   naming a file, which test/streams.sh uses. `3>>` and even the read-only `3<` do the same. And a
   bake that succeeds with `-o /dev/fd/3 3>> firmware` silently erases what the file held, though
   `-o /dev/fd/1 >> firmware` keeps it.
2. **A carriage return between `text` and its opening quote is accepted.**

       $ printf 'readonly a\ntext \r"Hi"\n' | objimage bake /dev/stdin -o a.img
       1 object in 1 page of 4096 bytes, 0 with pointers

   It should be refused at line 2, as `u8 \r1` is. NOTES.md says "A carriage return inside a line is
   refused, unless it's in quoted text". One before a line's first word, as in `\rnull`, is accepted
   too. No field is lost.

### For the owner to decide
1. **A generator that dies partway can still replace a good image.** Only one that prints no object
   is always caught. `head -c 753 examples/tv.graph | objimage bake /dev/stdin -o tv.img` succeeds
   with 9 of the 13 objects, and with the font's `zeros 10000` cut to `zeros 10`.
2. **Deep walks are slower still when menus point back to their parent** (gap 2 above). `home`
   points to a list of 100,000, and to 200,000 menus that each point back to it. `walk home 1` to
   `walk home 100000` took 275 s in `load`, where README.md gives 30 to 60 s. The same steps in
   reverse order took 0.2 s.
3. **An image can need more memory than README.md's two or three times its size.** One of 64 MiB
   that's all pointers took 634 MiB to bake, and 528 MiB to dump. One of 256 MiB, with pages of 64
   bytes that were all written, took 1,050 MiB to dump.
4. **Some streams are refused,** with a message and exit code 1. `-o` takes no pipe other than
   standard output or standard error, so `-o >(cat > tv.img)` fails. `/dev/stdin` can't be read if
   it's a socket.
5. **Steps on the command line take quadratic time.** 25,000 of `--read=font` took 0.6 s, and
   100,000 took 17 s. A step file avoids that.

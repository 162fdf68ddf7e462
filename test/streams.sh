#!/bin/sh
# Sends an image to real pipes and redirected streams, which the simulated machine doesn't have.
set -eu

printf 'readonly menu\n  ptr title\nreadonly title\n  text "Menu"\n' > tv.graph
"$PROGRAM" bake tv.graph -o tv.img > summary

"$PROGRAM" bake tv.graph -o /dev/stdout | "$PROGRAM" load /dev/stdin --base 4096 --all > out
grep -qx "pointers fixed  1" out

# However the output is named, and wherever the streams lead, it gets the image and nothing else.
expect_image() {
  cmp tv.img got || { echo "that was -o $out $1"; exit 1; }
  rm got
}

for out in /dev/stdout /dev/./stdout /dev/fd/1 /dev/stderr /dev/fd/2 /dev/fd/3; do
  "$PROGRAM" bake tv.graph -o "$out" 2>&1 3>&1 | cat > got
  expect_image "into a pipe"
  "$PROGRAM" bake tv.graph -o "$out" > got 2>&1 3>&1
  expect_image "into a file"
done

out=got
"$PROGRAM" bake tv.graph -o got > got
expect_image "with standard output there too"

# The summary is still printed wherever it can't get into the image.
echo "2 objects in 2 pages of 4096 bytes, 1 with pointers" | cmp - summary
for out in got /dev/stderr /dev/null; do
  "$PROGRAM" bake tv.graph -o "$out" 2> got | cmp summary -
  [ "$out" = /dev/null ] || expect_image "with standard output elsewhere"
done

# A generator that fails before it prints an object leaves the image alone, however that's named.
cp tv.img good.img
for text in '' '\n' '# generated' '\357\273\277' \
  '\357\273\277# generated\r\n\r\n  \n# readonly menu\n'; do
  for out in tv.img new.img /dev/stdout /dev/fd/3; do
    code=0
    printf "$text" | "$PROGRAM" bake /dev/stdin -o "$out" > out 2> err 3<> tv.img || code=$?
    test "$code" = 1 || { echo "a graph without objects exited with $code for -o $out"; exit 1; }
    echo "objimage: the graph has no objects" | cmp - err
    test ! -s out
    test ! -e new.img
    cmp good.img tv.img
  done
done

# A step file may be a pipe too.
printf 'readonly title\n  text "Home"\n' > one.graph
printf 'walk title\nread title\n' | "$PROGRAM" bake one.graph -o one.img --startup /dev/stdin > out
diff - out <<'END'
1 object in 1 page of 4096 bytes, 0 with pointers
startup uses 1 object in 1 page, 0 private
END
echo 'read title' | "$PROGRAM" bake one.graph -o /dev/stdout --startup /dev/stdin | cmp one.img -
echo 'walk menu 1' | "$PROGRAM" load tv.img --base 4096 --steps /dev/stdin > out
grep -qx 'shared pages    1 (1 read, 0 unused)' out

code=0
true | "$PROGRAM" bake one.graph -o tv.img --startup /dev/stdin > out 2> err || code=$?
test "$code" = 1
echo 'objimage: "/dev/stdin": the file has no steps' | cmp - err
test ! -s out
cmp good.img tv.img

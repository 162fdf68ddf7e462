#!/bin/sh
# Bakes a million objects with the built program, and reads them back at the lowest and highest
# bases. The graph is written as a dump prints it, so that the two can be compared.
set -eu

awk 'BEGIN {
  menus = 500000
  for (i = 0; i < menus; i++) {
    printf "%s menu%d align 8\n", i % 3 ? "readonly" : "writable", i
    printf "  ptr title%d\n  hex ff%014x\n", i, i
    printf "  ptr menu%d\n  ptr menu%d+8\n", (i + 1) % menus, (i * 7919) % menus
    printf "readonly title%d align 1\n  text \"Menu %010d\"\n", i, i
  }
}' > large.graph

# The menus take 16,000,000 bytes, which is 3,907 pages, and the titles 8,000,000, which is 1,954.
cat > expected <<'END'
1,000,000 objects in 5,861 pages of 4096 bytes, 3,907 with pointers
base            0x1000
private pages   3907 of 5861 (3907 fixed up, 0 only written)
shared pages    1954 (1954 read, 0 unused)
pointers fixed  1500000
END
"$PROGRAM" bake large.graph -o large.img > out
"$PROGRAM" load large.img --base 0x1000 --walk menu0 --all >> out
diff expected out

"$PROGRAM" load large.img --base 0x1000 --dump > out
cmp large.graph out
"$PROGRAM" load large.img --base 0xfffffffffe91b000 --page 5860 --page 3000 --dump > out
cmp large.graph out

code=0
"$PROGRAM" load large.img --base 0xfffffffffe91c000 2> err || code=$?
test "$code" = 1
grep -q "doesn't fit" err

# Each of these runs takes a few seconds at most, so one that goes on for 30 is stopped.
load_briefly() (
  ulimit -t 30
  "$PROGRAM" load large.img --base 0x1000 "$@" > out
)

# Every menu leads to all the others, so the first walk leaves nothing for the rest.
load_briefly $(seq -f '--walk menu%.0f' 0 99)
tail -n 4 expected | diff - out

# No step that names an object or a page may go through the whole image, as 30,000 of them would
# then take minutes. These name the last objects, which a search from the start is slowest to find.
load_briefly $(seq -f '--read title%.0f' 470000 499999)
grep -qx 'shared pages    5861 (119 read, 5742 unused)' out
load_briefly $(seq -f '--walk title%.0f' 470000 499999)
grep -qx 'shared pages    5861 (119 read, 5742 unused)' out
load_briefly $(seq -f '--write menu%.0f' 410001 3 499998)
grep -qx 'private pages   704 of 5861 (704 fixed up, 0 only written)' out
load_briefly $(seq -f '--walk menu%.0f' 470000 499999)
tail -n 4 expected | diff - out
load_briefly $(seq 0 29999 | awk '{ print "--page", $1 % 5861 }')
tail -n 4 expected | diff - out

#!/bin/sh
# Takes an image of exactly 4 GiB, with pages of 65,536 bytes, through its file. Its objects,
# pointers and targets lie at 2 GiB and up, as far as the last byte of the address space.
set -eu

free_memory=$(awk '/^MemAvailable:/ { print $2 }' /proc/meminfo 2> /dev/null || echo 0)
free_disk=$(df -Pk . | awk 'NR == 2 { print $4 }')
if [ "$free_memory" -lt $((10 << 20)) ] || [ "$free_disk" -lt $((5 << 20)) ]; then
  echo "it needs 10 GiB of memory and 5 GiB of disk" > "$SKIP_FILE"
  exit 0
fi

trap 'rm -f largest.img' EXIT

# The graph is written as a dump prints it. The menu has the last page but one, whose last slot
# holds its only pointer, and the row has the last.
cat > largest.graph <<'END'
readonly low align 1
  zeros 2147483648
readonly title align 1
  text "Menu"
readonly high align 1
  zeros 2147352571
readonly menu align 65536
  zeros 65528
  ptr row+65535
writable row align 8
  ptr title
  zeros 65520
  ptr menu
END

cat > expected <<'END'
5 objects in 65,536 pages of 65536 bytes, 2 with pointers
page 65534 at 0xfffffffffffe0000 is private
  0xfffffffffffefff8 -> 0xffffffffffffffff
page 65535 at 0xffffffffffff0000 is private
  0xffffffffffff0000 -> 0xffffffff80000000
  0xfffffffffffffff8 -> 0xfffffffffffe0000
page 32768 at 0xffffffff80000000 is shared
END
cat largest.graph >> expected

"$PROGRAM" bake largest.graph -o largest.img --page-size 65536 > out
"$PROGRAM" load largest.img --base 0xffffffff00000000 --walk menu --write row --trace --dump >> out
diff expected out
rm largest.img

# This object has all 4 GiB, so a link's 32 bits can't hold its end.
printf 'readonly table\n  ptr table+0x100000000\n  zeros 0xfffffff8\n' > end.graph
code=0
"$PROGRAM" bake end.graph -o largest.img 2> out || code=$?
test "$code" = 1
test ! -e largest.img

# With one byte fewer, its end is the last address of all.
printf 'readonly table\n  ptr table+0xffffffff\n  zeros 0xfffffff7\n' > end.graph
"$PROGRAM" bake end.graph -o largest.img --page-size 65536 >> out
"$PROGRAM" load largest.img --base 0xffffffff00000000 --page 0 --trace >> out

diff - out <<'END'
objimage: the objects and their padding don't fit in an image of 4 GiB
1 object in 65,536 pages of 65536 bytes, 1 with pointers
page 0 at 0xffffffff00000000 is private
  0xffffffff00000000 -> 0xffffffffffffffff
base            0xffffffff00000000
private pages   1 of 65536 (1 fixed up, 0 only written)
shared pages    65535 (0 read, 65535 unused)
pointers fixed  1
END

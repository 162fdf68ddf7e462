#!/bin/sh
# Bakes for step files of 100,000 steps with the built program, and replays them.
set -eu

# Each run takes a few seconds at most, so one that goes on for 30 is stopped.
ulimit -t 30

# The arguments are a graph, awk's words for step number i, and the objects, pages and private
# pages that those steps use.
check() {
  awk "BEGIN { for (i = 0; i < 100000; i++) print $2 }" > boot.steps
  "$PROGRAM" bake "$1" -o tv.img --startup boot.steps | tail -n 1 > out
  echo "startup uses $3 objects in $4 pages, $5 private" | diff - out

  "$PROGRAM" load tv.img --base 0x1000 --steps boot.steps --trace > out
  test "$(grep -c '^page' out)" = "$(echo "$4" | tr -d ,)"
  test "$(grep -c 'is private$' out)" = "$(echo "$5" | tr -d ,)"
}

# The menus are in a ring with shortcuts. Each has a title of 16 bytes, and takes 24 itself.
awk 'BEGIN {
  for (i = 0; i < 100000; i++) {
    printf "readonly menu%d\n  ptr title%d\n", i, i
    printf "  ptr menu%d\n  ptr menu%d\n", (i + 1) % 100000, (i * 7919) % 100000
    printf "readonly title%d\n  zeros 16\nwritable state%d\n  zeros 12\n", i, i
  }
}' > tv.graph

check tv.graph '"write state" i % 400 * 250' 400 2 2
for depth in 1 12 i '100000 - i' '"0xffffffffffffffff"'; do
  check tv.graph "\"walk menu\" i, $depth" 200,000 977 586
done

# No step goes through this object's million pages a second time.
printf 'writable frame\n  zeros 0x4000000\n' > frame.graph
for step in read write walk; do
  yes "$step frame" | head -n 100000 > boot.steps
  "$PROGRAM" bake frame.graph -o tv.img --page-size 64 --startup boot.steps > out
  grep -q '^startup uses 1 object in 1,048,576 pages' out
  [ "$step" != write ] || grep -q ', 1,048,576 private$' out
  "$PROGRAM" load tv.img --base 0x1000 --steps boot.steps > out
  grep -q ' 0 unused)$' out
done

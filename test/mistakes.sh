#!/bin/sh
# Bakes every kind of wrong input to every kind of wrong output, with real links, pipes and devices.
set -eu

printf 'readonly title\n  text "Menu"\n' > tv.graph
: > empty
printf 'readonly a\n  u8 1\n\rnull\n' > cr.graph
printf 'readonly a\n  ptr b\n' > dangling.graph
printf 'readonly a align 8192\n  u8 1\n' > wide.graph
printf 'read title\nread nope\n' > nope.steps
printf 'walk title x\n' > depth.steps
ln -s loop loop
mkdir folder
ln -s ../empty folder/link
mkfifo pipe
exec 3>> firmware
long_name=$(printf '%0256d' 0)
long_path=$(printf '%03000d' 0 | sed 's|0|a/|g')x

# The arguments are a message, and then bake's own.
expect_refusal() {
  message=$1
  shift
  code=0
  "$PROGRAM" bake "$@" > out 2> err || code=$?
  echo "objimage: $message" | diff - err && test "$code" = 1 && test ! -s out ||
    { echo "that was bake $*"; exit 1; }
}

for out in loop loop/x "$long_name" "$long_path" missing/x tv.graph/x folder pipe /dev/full \
  /dev/fd/3; do
  expect_refusal '"missing": no such file or folder' missing -o "$out"
  expect_refusal 'the graph has no objects' empty -o "$out"
  expect_refusal 'the graph has no objects' folder/link -o "$out"
  expect_refusal 'line 3: a line has to end in LF or CR LF, and not in CR alone' cr.graph -o "$out"
  expect_refusal 'line 2: no object has the name that this points to' dangling.graph -o "$out"
  expect_refusal 'object a is aligned to more than a page' wide.graph -o "$out"

  set -- tv.graph -o "$out" --startup
  expect_refusal '"missing": no such file or folder' "$@" missing
  expect_refusal '"empty": the file has no steps' "$@" empty
  expect_refusal '"folder/link": the file has no steps' "$@" folder/link
  expect_refusal '"depth.steps": line 1: a depth is an unsigned 64-bit number' "$@" depth.steps
  expect_refusal '"nope.steps": line 2: the image has no object named nope' "$@" nope.steps
done

# Once the inputs are right, it's the output's turn.
for out in loop loop/x "$long_name"; do
  expect_refusal "\"$out\": the path or the operation is invalid" tv.graph -o "$out"
done

code=0
"$PROGRAM" bake empty -o "" 2> err || code=$?
test "$code" = 2

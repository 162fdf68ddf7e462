#!/bin/sh
# Saves through real descriptors, which the simulated machine doesn't have.
set -eu

printf 'readonly font\n  zeros 20000\n' > tv.graph
echo 'boot loader' > old

fail() {
  echo "-o $out $redirections: $1"
  cat err
  exit 1
}

# Bakes to $1 with the redirections in $2, after putting the old bytes in the firmware.
bake() {
  out=$1 redirections=$2 code=0
  cp old firmware
  (eval '"$PROGRAM" bake tv.graph -o "$out"' "$redirections") > out 2> err || code=$?
}

expect_refusal() {
  test "$code" = 1 || fail "it exited with $code"
  test "$(tail -n 1 err)" = "objimage: \"$out\": $1" || fail "it didn't say: $1"
  test ! -s out || fail "it printed something"
  cmp -s old firmware || fail "the firmware changed"
}

not_at_once="this path can't replace its file all at once"

for redirection in '3>>' '3<' '3<>'; do
  bake /dev/fd/3 "$redirection firmware"
  expect_refusal "$not_at_once"
done

bake /dev/stdin '< firmware'
expect_refusal "$not_at_once"

#!/bin/sh
# Saves through real descriptors, which the simulated machine doesn't have.
set -eu

printf 'readonly font\n  zeros 20000\n' > tv.graph
"$PROGRAM" bake tv.graph -o image > summary
echo 'boot loader' > old
shm=$(mktemp -d /dev/shm/objimage.XXXXXX)
trap 'rm -rf "$shm"' EXIT
ln -s firmware link
ln -s missing/ dangling
ln -s /dev/fd/3 link3
ln -s /dev/fd descriptors

fail() {
  echo "-o $out $redirections: $1"
  cat err
  exit 1
}

# Bakes to $1 with the redirections in $2, after putting the old bytes in the firmware. If there's
# a $3, no file can grow past that many blocks, as on a full disk.
bake() {
  out=$1 redirections=$2 code=0
  cp old firmware
  (
    [ -z "${3-}" ] || ulimit -f "$3"
    eval '"$PROGRAM" bake tv.graph -o "$out"' "$redirections"
  ) > out 2> err || code=$?
}

expect_refusal() {
  test "$code" = 1 || fail "it exited with $code"
  test "$(tail -n 1 err)" = "objimage: \"$out\": $1" || fail "it didn't say: $1"
  test ! -s out || fail "it printed something"
  cmp -s old firmware || fail "the firmware changed"
}

# The firmware has to hold just these files' bytes.
expect_saved() {
  test "$code" = 0 || fail "it exited with $code"
  cat "$@" | cmp -s - firmware || fail "the firmware isn't: $*"
}

not_at_once="this path can't replace its file all at once"

for contents in '' 'boot loader'; do
  printf %s "$contents" > old

  # No way of opening the file or spelling its path gets it overwritten, with or without room.
  for blocks in '' 8; do
    for mode in '>>' '<' '<>'; do
      opened="3$mode firmware 0$mode firmware 4< . 5< /"
      for path in /dev/fd/3 //dev//fd/3 /./dev/./fd/./3 /dev/stdin /dev/fd/0 /dev/fd/4/firmware \
        "/dev/fd/5$(pwd -P)/firmware" /dev/fd/4/new; do
        bake "$path" "$opened" $blocks
        expect_refusal "$not_at_once"
        test ! -e new || fail "it made a file"
      done

      for path in /proc/self/fd/3 /dev/fd/../fd/3 /dev/shm/../fd/3 link3 descriptors/3; do
        bake "$path" "$opened" $blocks
        expect_refusal "access is denied"
      done
    done
  done

  # By its name, a file is replaced all at once or not at all, even while it's open.
  for path in firmware link "/dev/..$PWD/firmware"; do
    bake "$path" '3>> firmware'
    expect_saved image
    bake "$path" '3>> firmware' 8
    test "$code" = 1 && cmp -s old firmware || fail "a full disk changed the firmware"
  done

  # The two streams are added to, by any descriptor, but that doesn't let other paths through.
  for stream in 1 2; do
    for path in "/dev/fd/$stream" /dev/fd/3 /dev/stdin; do
      bake "$path" "$stream>> firmware 3<> firmware < firmware"
      expect_saved old image
    done

    bake /dev/fd/4/firmware "$stream>> firmware 4< ."
    test "$code" = 1 || fail "it exited with $code"
    head -c "${#contents}" firmware | cmp -s old - || fail "the firmware lost its bytes"
  done

  bake /dev/stdout '>> firmware'
  expect_saved old image
  bake /dev/stderr '2>> firmware'
  expect_saved old image
done

# As README.md warns, a stream that's opened read-only is overwritten in place.
bake /dev/stdout '1< firmware'
expect_saved image

bake /dev/null ''
expect_saved old
bake /dev/fd/3 '3> /dev/null'
expect_saved old

# A file in /dev/shm is an ordinary one, whether it's new or not.
for _ in new replaced; do
  "$PROGRAM" bake tv.graph -o "$shm/image" | cmp summary -
  cmp image "$shm/image"
  cp old "$shm/image"
done
bake /dev/fd/3 "3>> $shm/image"
expect_refusal "$not_at_once"
cmp old "$shm/image"

# A path that can't be written at all says why.
while read -r path reason; do
  bake "$path" '3>> firmware 4< . 9>&-'
  expect_refusal "$reason"
done <<'END'
/dev/fd/9 no such file or folder
/dev/fd/9/new no such file or folder
/dev/fd/4/missing/new no such file or folder
/dev/missing/new no such file or folder
/dev/fd/3/new it isn't a folder
/dev/fd/4 it's a folder
/dev/fd/4/new/ it's a folder
. the path or the operation is invalid
dangling the path or the operation is invalid
END

test -z "$(ls -A | grep '^\.')" || fail "a hidden file was left behind"

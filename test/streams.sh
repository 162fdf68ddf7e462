#!/bin/sh
# Sends an image to real pipes and redirected streams, which the simulated machine doesn't have.
set -eu

printf 'readonly menu\n  ptr title\nreadonly title\n  text "Menu"\n' > tv.graph
"$PROGRAM" bake tv.graph -o tv.img > summary

"$PROGRAM" bake tv.graph -o /dev/stdout | "$PROGRAM" load /dev/stdin --base 4096 --all > out
grep -qx "pointers fixed  1" out

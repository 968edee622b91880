#!/bin/sh
# Tries the built program, $PROGRAM, on a real disk. It runs in an empty folder.
set -eu

expect_names() {
  actual=$(LC_ALL=C ls show | paste -sd, -)
  [ "$actual" = "$1" ] || { echo "expected $1, but got $actual"; exit 1; }
}

mkdir show
for name in '1 A' '2 B' '10 C'; do echo "$name" > "show/$name.mp3"; done
"$PROGRAM" settle show > out
expect_names '01 A.mp3,02 B.mp3,03 C.mp3'

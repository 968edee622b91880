#!/bin/sh
# Tries the built program, $PROGRAM, with a real disk, real events and real signals. It runs in an
# empty folder.
set -eu

# wait_for TEST...: waits up to half a minute for the test to pass.
wait_for() {
  for _ in $(seq 300); do
    if "$@"; then return; fi
    sleep 0.1
  done
  echo "still not true: $*"
  ls show
  cat err
  exit 1
}

has_names() { [ "$(LC_ALL=C ls show | paste -sd, -)" = "$1" ]; }

# Keeps the watcher from looking in the middle of several changes, however slow this machine is.
at_once() {
  kill -STOP $watcher
  sh -ec "cd show; $1"
  kill -CONT $watcher
}

mkdir show
for name in '1 A' '2 B' '10 C'; do echo "$name" > "show/$name.mp3"; done
printf 'Dancers: Ava\nCostume: red\n' > 'show/1 A.txt'
printf 'Dancers: Ava\nCostume: gold\n' > 'show/10 C.txt'

"$PROGRAM" watch show --pause 300ms > out 2> err &
watcher=$!
trap 'kill -KILL $watcher 2> /dev/null || true' EXIT
wait_for has_names '01 A.mp3,01 A.txt,02 B.mp3,03 C.mp3,03 C.txt'

# An insert.
mv 'show/03 C.mp3' 'show/1b C.mp3'
wait_for has_names '01 A.mp3,01 A.txt,02 C.mp3,02 C.txt,03 B.mp3'
wait_for grep -q 'Quick change for Ava: red -> gold' out

# A roster that comes, and is then changed in place.
echo Bea > show/Roster.txt
wait_for grep -q 'Not on the roster: Ava' out
echo 'Ava Lee = Ava' >> show/Roster.txt
wait_for grep -q 'Quick change for Ava Lee: red -> gold' out
"$PROGRAM" sheets show ava | grep -q 'Quick change: red -> gold'
rm show/Roster.txt

# A swap.
at_once "mv '01 A.mp3' '03 A.mp3'; mv '03 B.mp3' '01 B.mp3'"
wait_for has_names '01 B.mp3,02 C.mp3,02 C.txt,03 A.mp3,03 A.txt'

# A number alone, with no extension and then with one.
mv 'show/03 A.mp3' show/1.5
wait_for has_names '01 B.mp3,02 A.mp3,02 A.txt,03 C.mp3,03 C.txt'
mv 'show/02 A.mp3' show/3b.mp3
wait_for has_names '01 B.mp3,02 C.mp3,02 C.txt,03 A.mp3,03 A.txt'

# A new cut isn't renamed while it's still being copied.
exec 3> 'show/1 D.mp3'
wait_for grep -q 'is still being written' err
echo D >&3
exec 3>&-
wait_for has_names '01 D.mp3,02 B.mp3,03 C.mp3,03 C.txt,04 A.mp3,04 A.txt'

# On ext4 the new file gets the deleted one's inode, but it mustn't get its notes.
at_once "rm '03 C.mp3'; echo E > E.mp3"
wait_for has_names '01 D.mp3,02 B.mp3,03 A.mp3,03 A.txt,03 C.txt,04 E.mp3'

if "$PROGRAM" settle show 2> refusal; then echo "two ran at once"; exit 1; fi
grep -q 'another running-order' refusal

kill -TERM $watcher
status=0
wait $watcher || status=$?
trap - EXIT
test $status = 143  # This is how the shell reports SIGTERM.

# A move that's made while nothing is watching, in a copy that has new inodes. One name isn't UTF-8,
# and one track is a symbolic link.
cp -a show copy
rm -r show
mv copy show
mv 'show/01 D.mp3' 'show/03 D.mp3'
ln -s ../out "show/$(printf 'F\351').mp3"
"$PROGRAM" settle show > out
has_names "01 B.mp3,02 A.mp3,02 A.txt,03 C.txt,03 D.mp3,04 E.mp3,05 $(printf 'F\351').mp3"
test -z "$("$PROGRAM" settle show)"

# The saved page follows the folder, and comes back. It's UTF-8, although that name isn't.
page='show/Running order.txt'
is_saved() { "$PROGRAM" print show 2> /dev/null | cmp -s - "$page"; }
"$PROGRAM" watch show --pause 300ms --save > out 2> err &
watcher=$!
trap 'kill -KILL $watcher 2> /dev/null || true' EXIT
wait_for is_saved
iconv -f UTF-8 -t UTF-8 "$page" > /dev/null
echo 'Dancers: Zoë' >> 'show/02 A.txt'
wait_for grep -q 'Zoë' "$page"
rm "$page"
wait_for is_saved

# What she adds to it stays.
echo 'Doors at 7' >> "$page"
wait_for grep -q "can't save Running order.txt" err
grep -q 'Doors at 7' "$page"
test "$(grep -c '^Saved Running order.txt$' out)" = 3

kill -TERM $watcher
wait $watcher || test $? = 143
trap - EXIT

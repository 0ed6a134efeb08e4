#!/bin/sh
# Patches a file of $MIB mebibytes whose halves swap, and which grows, so that every page changes.
# Then it damages the file's first and last pages, and repairs it. Last, one command lists the
# first patch again, and two more that each add a line.
# It runs the built program, $PROGRAM, in an empty folder.
set -eu
size=$((${MIB:-128} * 1024 * 1024))

head -c "$size" /dev/urandom > db
{ tail -c $((size / 2)) db; echo fresh; head -c $((size / 2)) db; head -c 3000000 /dev/zero; } > new

"$PROGRAM" make db new patch
[ "$(wc -c < patch)" -lt $((size / 200)) ]
"$PROGRAM" apply db patch
cmp db new

for at in 0 $(($(wc -c < db) - 6)); do
  printf damage | dd of=db bs=1 seek="$at" conv=notrunc status=none
done

"$PROGRAM" inventory db inventory
"$PROGRAM" make new new repair --inventory inventory | grep "^unknown  2 of"
[ "$(wc -c < repair)" -lt 9000 ]
"$PROGRAM" apply db repair
cmp db new

for week in 2 3; do
  echo "week $week" >> new
  "$PROGRAM" make db new "week$week" > /dev/null
  echo "week $week" >> db
done

truncate -s -14 db
"$PROGRAM" apply db patch week2 week3 > lines
printf 'patch: already up to date\nweek2: patched\nweek3: patched\n' | cmp - lines
cmp db new

#!/bin/sh
# Makes and applies a patch with the built program, $PROGRAM. It runs in an empty folder.
set -eu

seq 1 100000 > old
{ seq 50001 100000; echo fresh; seq 1 50000; } > new
"$PROGRAM" make old new patch > made
"$PROGRAM" show patch | cmp - made
cat patch | "$PROGRAM" show /dev/stdin | cmp - made
grep -q "$(sha256sum < new | cut -c 1-64)" made
[ "$(wc -c < patch)" -lt 2000 ]

echo changes > old-wal
"$PROGRAM" make /dev/stdin new other < old 2> error || [ $? = 1 ]
grep -q old-wal error
rm old-wal
"$PROGRAM" make /proc/self/fd/0 new other < old | cmp - made
cp new removed
{ rm removed; "$PROGRAM" make old /dev/fd/0 other; } < removed | cmp - made

"$PROGRAM" make old new /dev/stdout 2> error | cmp - /dev/null
grep -q "standard output" error

mkdir ship
cp old ship/db
ln ship/db backup
"$PROGRAM" apply ship/db patch 2> error || [ $? = 1 ]
grep -q "hard link" error
cmp backup old
rm backup

ln patch ship/db.progress.new
"$PROGRAM" apply ship/db /dev/stdin < patch 2> error || [ $? = 1 ]
grep -q rename error
rm ship/db.progress.new

cat patch | "$PROGRAM" check ship/db /dev/stdin | grep -q "ready to patch"
"$PROGRAM" apply ship/db patch
cmp ship/db new
[ "$(ls -A ship)" = db ]

name=$(printf 'caf\351 1')
cp patch "$name"
cp old ship/db
cat patch | "$PROGRAM" apply ship/db "$name" /dev/stdin > lines
printf '%s: patched\n/dev/stdin: already up to date\n' "$name" | cmp - lines

cp old ship/db
"$PROGRAM" apply ship/db patch > /dev/full 2> error || [ $? = 3 ]
grep -q "standard output" error
cmp ship/db new

#!/bin/sh
# Patches a file of $MIB mebibytes whose halves swap, and which grows, so that every page changes.
# It runs the built program, $PROGRAM, in an empty folder.
set -eu
size=$((${MIB:-128} * 1024 * 1024))

head -c "$size" /dev/urandom > db
{ tail -c $((size / 2)) db; echo fresh; head -c $((size / 2)) db; head -c 3000000 /dev/zero; } > new

"$PROGRAM" make db new patch
[ "$(wc -c < patch)" -lt $((size / 200)) ]
"$PROGRAM" apply db patch
cmp db new

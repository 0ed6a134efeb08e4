#!/bin/sh
# Patches a file of several mebibytes with the built program, $PROGRAM, and back again. The files are
# read a mebibyte at a time, and these page sizes don't divide that, or are larger.
set -eu

seq 1 700000 > old
{ seq 350001 700000; echo fresh; seq 1 350000; head -c 1500000 /dev/zero; } > new
cp old db

for size in 1000 1048577 16777216; do
  "$PROGRAM" make old new forward --page-size "$size" --scratch 40M
  "$PROGRAM" apply db forward
  cmp db new

  "$PROGRAM" make new old back --page-size "$size" --scratch 40M
  "$PROGRAM" apply db back
  cmp db old
done

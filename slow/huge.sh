#!/bin/sh
# Runs test/large.sh on a file of 5 GiB, whose offsets don't fit in 32 bits. It takes a few minutes
# and 10 GiB of disk. Set PROGRAM to the built program's absolute path.
set -eu
test=$(cd "$(dirname "$0")/../test" && pwd)/large.sh
folder=$(mktemp -d)
trap 'rm -rf "$folder"' EXIT
cd "$folder"
MIB=5120 sh "$test"

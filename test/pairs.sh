#!/bin/sh
set -e
# The letters are at their largest on the network of pairs. The program fails if its one call takes
# too much memory.

folder=$(mktemp -d)
trap 'rm -r "$folder"' EXIT
stet build bench/pairs.stet -o "$folder/pairs"

prints() {
  expected=$1
  shift
  printed=$("$folder/pairs" "$@")
  echo "$*: $printed"
  [ "$printed" = "$expected" ]
}

huge=$((1 << 62))
sea=4294967295
for threads in 1 4; do
  export STET_CORES=$threads
  prints "[19999998, $huge, 0, 2, 1]" 20000000
done

prints "[99999998, $huge, 0, 2, 1]" 100000000
prints "(2, 1, 2, 0, 0)
(0, $sea, 19999998, 19999998, 19999998)" 20000000 --divided
prints "the total for reach 0 doesn't fit in 64 bits" 20000000 --overflowing

export STET_MEMORY=1280000000
prints "[19999998, $huge, 0, 2, 1]" 20000000

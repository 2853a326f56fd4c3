#!/bin/sh
set -e
# One call keeps to its memory on the network of pairs, where the letters are at their largest.

. test/check.inc

huge=$((1 << 62))
sea=4294967295
for threads in 1 4; do
  export STET_CORES=$threads
  answers "begin .19999998, $huge, 0, 2, 1.$" pairs 20000000
done

answers "begin .99999998, $huge, 0, 2, 1.$" pairs 100000000
answers " 2 subcatchments that begin .(2, 1, 2, 0, 0), (0, $sea, 19999998, 19999998, 19999998).$" \
  pairs 20000000 --gauge-on 2
answers "^refused: the total for reach 0 doesn't fit in 64 bits$" overflowing_pairs 20000000

export STET_MEMORY=1280000000
answers "begin .19999998, $huge, 0, 2, 1.$" pairs 20000000

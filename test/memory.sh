#!/bin/sh
set -e
# `measure` keeps to its memory, and most kinds of network take fewer bytes a reach than it may.
#
# To try another size, run `test/memory.sh 20000000`.

. test/check.inc

reaches=${1:-5000000}
export STET_CORES=4

# The stages do most of the work.
for river in terrain branching unbranched "unbranched --shuffled"; do
  answers "totals" $river $reaches --bytes 36
done

# The letters do all of it, perhaps after a stage that came to nothing.
for river in bushy lake "comb --shuffled" heavy; do
  answers "totals" $river $reaches --bytes 56
done

answers "is on a loop of" unbranched $reaches --shuffled --self-loop --bytes 56

# The letters come on top of a stage, or run twice.
for network in burdened graded twiggy leaky swinging leaking; do
  answers "totals" $network $reaches
done

# Each area is 2^38 at this size. This once took 70 bytes a reach.
answers "totals" heavy 20000000 --bytes 56

# A stage is chosen that removes next to nothing.
answers "totals" misleads_first 20000000 --bytes 56
answers "totals" misleads_second 20000000

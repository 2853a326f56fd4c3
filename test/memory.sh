#!/bin/sh
set -e
# Holds each kind of network to a peak of resident memory, in bytes a reach, with the input and the
# totals. The program also fails if a total differs from the sequential pass's.
#
# To try another size, run `test/memory.sh 20000000`.

reaches=${1:-5000000}
fixed=32000000  # These bytes are for the runtime and the threads, whatever the size.
folder=$(mktemp -d)
trap 'rm -r "$folder"' EXIT
stet build bench/memory.stet -o "$folder/memory"

at_most() {
  limit=$1
  shift
  peak=$(STET_CORES=4 "$folder/memory" "$@" "$reaches")
  echo "$*: $peak bytes a reach"
  [ "$peak" -le $((limit + fixed / reaches)) ]
}

# The stages do most of the work.
at_most 36 terrain
at_most 36 branching
at_most 36 unbranched
at_most 36 unbranched --shuffled

# The letters do all of it, perhaps after a stage that came to nothing.
at_most 56 bushy
at_most 56 lake
at_most 56 comb --shuffled
at_most 56 unbranched --shuffled --looped
at_most 56 heavy

# The letters come on top of a stage, or run twice. README.md says to allow this much.
for network in burdened graded twiggy leaky swinging leaking; do
  at_most 64 $network
done

# Each area is 2^38 at this size. This once took 70 bytes a reach.
reaches=20000000
at_most 56 heavy

# A stage is chosen that removes next to nothing.
at_most 56 misleads_first
at_most 64 misleads_second

#!/bin/sh
set -e
# Lists loops in a built program, since unit tests never start threads. It fails if the list differs
# from a sequential pass's, or if it takes too much memory.

folder=$(mktemp -d)
trap 'rm -r "$folder"' EXIT
stet build bench/loops.stet -o "$folder/loops"

for threads in 1 2 3 4; do
  export STET_CORES=$threads
  for network in hillside terrain branching scattered bushy swinging; do
    "$folder/loops" $network 300001 --uphill 1000
  done

  for length in 1 3 5000 300001; do
    "$folder/loops" lake 300001 --rings $length --shuffled --divided
  done
done

# At this size memory counts. The list is at its longest when every reach is a loop.
"$folder/loops" lake 20000000 --rings 1
"$folder/loops" swinging 5000000 --rings 1 --divided
"$folder/loops" lake 5000000 --rings 2 --shuffled
"$folder/loops" lake 5000000 --rings 5000000 --shuffled
"$folder/loops" burdened 5000000 --uphill 1000
"$folder/loops" hillside 20000000 --uphill 1000

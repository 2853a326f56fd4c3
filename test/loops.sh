#!/bin/sh
set -e
# The list of loops matches a sequential pass's on any number of threads, and keeps to its memory.

. test/check.inc

loop="is on a loop of"
for network in hillside terrain branching scattered bushy swinging; do
  same_on_any_threads "$loop" $network 300001 --uphill 1000
done

for length in 1 3 5000 300001; do
  same_on_any_threads "$loop" lake 300001 --rings $length --shuffled --gauges 0
done

# At this size memory counts. The list is at its longest when every reach is a loop.
export STET_CORES=4
answers "$loop" lake 20000000 --rings 1
answers "$loop" swinging 5000000 --rings 1 --gauges 0
answers "$loop" lake 5000000 --rings 2 --shuffled
answers "$loop" lake 5000000 --rings 5000000 --shuffled
answers "$loop" burdened 5000000 --uphill 1000
answers "$loop" hillside 20000000 --uphill 1000

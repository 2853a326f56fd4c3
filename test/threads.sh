#!/bin/sh
set -e
# `measure` matches a sequential pass on any number of threads.

. test/check.inc

for shape in unbranched hillside bushy forked comb lake; do
  same_on_any_threads "totals" $shape 500001
  same_on_any_threads "totals" $shape 500001 --shuffled
  same_on_any_threads "totals" $shape 500001 --shuffled --huge
  same_on_any_threads "is on a loop of" $shape 500001 --shuffled --long-loop
done

# These go through several stages.
for network in terrain branching ordered scattered; do
  same_on_any_threads "totals" $network 1000003
done

same_on_any_threads "totals" terrain 5000015

#!/bin/sh
set -e
# `divide` matches a sequential pass on any number of threads.

. test/check.inc

for gauges in 0 3000 50000 300001; do
  for network in terrain branching unbranched scattered bushy comb lake swinging; do
    same_on_any_threads "subcatchments" $network 300001 --gauges $gauges
  done
done

for gauges in 50000 300001; do
  same_on_any_threads "position $gauges is on .* position $((gauges - 1))$" \
    scattered 300001 --gauges $gauges --repeated
done

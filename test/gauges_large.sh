#!/bin/sh
set -e
# `divide` matches a sequential pass on networks that are large enough for its memory to count.

. test/check.inc

# With 16,383 gauges and a mouth, the shares' own tallies are at their largest, and with one more
# the areas go by letters.
export STET_CORES=4
for network in scattered lake burdened swinging leaking; do
  for gauges in 16383 16384 5000000; do
    answers "subcatchments" $network 5000000 --gauges $gauges
  done
done

answers "subcatchments" scattered 20000000 --gauges 0

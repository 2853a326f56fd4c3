#!/bin/sh
set -e
# One call gives the right answer and keeps to its memory, on each of some drawn networks.
#
# To try others, run `test/drawn.sh FIRST_SEED LAST_SEED REACHES`, as slow/drawn.sh does.

. test/check.inc

# Any eight seeds in a row try both calls on 1 to 4 threads.
for seed in $(seq "${1:-1}" "${2:-12}"); do
  echo "seed $seed"
  call=$([ $((seed / 4 % 2)) = 0 ] || echo "--gauges 0")
  STET_CORES=$((seed % 4 + 1)) "$folder/check" drawn "${3:-20000000}" --seed "$seed" $call
done

#!/bin/sh
set -e
# Makes one call on each of some drawn networks. The program fails on a wrong answer, or if the call
# takes too much memory.
#
# To try others, run `test/drawn.sh FIRST_SEED LAST_SEED REACHES`, as slow/drawn.sh does.

folder=$(mktemp -d)
trap 'rm -r "$folder"' EXIT
stet build bench/drawn.stet -o "$folder/drawn"

for seed in $(seq "${1:-1}" "${2:-12}"); do
  echo "seed $seed"
  STET_CORES=$((seed % 4 + 1)) "$folder/drawn" "$seed" "${3:-20000000}"
done

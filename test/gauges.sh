#!/bin/sh
set -e
# Runs `divide` in built programs, since unit tests never start threads. They fail on a wrong
# answer, and bench/gauges.stet also on too many rounds or too much memory.

folder=$(mktemp -d)
trap 'rm -r "$folder"' EXIT
stet build bench/gauges.stet -o "$folder/gauges"
stet build bench/long_river.stet -o "$folder/long_river"

# Expects the same output on any number of threads, and that it has the given words.
same_on_any_threads() {
  words=$1
  shift
  alone=$(STET_CORES=1 "$folder/gauges" "$@")
  echo "$*: $alone"
  echo "$alone" | grep -q "$words"
  for threads in 2 3 4; do
    together=$(STET_CORES=$threads "$folder/gauges" "$@")
    [ "$together" = "$alone" ]
  done
}

for gauges in 0 3000 50000 300001; do
  for network in terrain branching unbranched scattered bushy comb lake swinging; do
    same_on_any_threads "that match" $network 300001 $gauges
  done
done

same_on_any_threads "position 50000 is on .* position 49999$" scattered 300001 50000 --repeated
same_on_any_threads "position 300001 is on .* position 300000$" scattered 300001 300001 --repeated

# At this size memory counts. With 16,383 gauges and a mouth, the shares' own tallies are at their
# largest, and with one more the areas go by letters.
export STET_CORES=4
for network in scattered lake burdened swinging leaking; do
  for gauges in 16383 16384 5000000; do
    "$folder/gauges" $network 5000000 $gauges
  done
done

"$folder/gauges" scattered 20000000 0
"$folder/long_river"

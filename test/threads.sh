#!/bin/sh
set -e
# Runs the built benchmarks, since unit tests never start threads. They compare every total with a
# sequential pass, and fail if any differs.

folder=$(mktemp -d)
trap 'rm -r "$folder"' EXIT
bench=$folder/bench
load=$folder/load
stet build bench/main.stet -o "$bench"
stet build bench/load.stet -o "$load"

# Expects the same output on any number of threads, and that it has the given words. A program gets
# no more threads than the machine has cores.
same_on_any_threads() {
  words=$1
  shift
  alone=$(STET_CORES=1 "$bench" "$@")
  echo "$*: $alone"
  echo "$alone" | grep -q "$words"
  for threads in 2 3 4 16; do
    together=$(STET_CORES=$threads "$bench" "$@")
    [ "$together" = "$alone" ]
  done
}

for shape in unbranched hillside bushy forked comb lake; do
  same_on_any_threads "every total matches" $shape 500001
  same_on_any_threads "every total matches" $shape 500001 --shuffled
  same_on_any_threads "every total matches" $shape 500001 --shuffled --huge
  same_on_any_threads "is on a loop of" $shape 500001 --shuffled --looped
done

# The full size. Losing a third each round, a chain of twenty million lasts about 41 rounds.
for river in "unbranched" "unbranched --shuffled" "hillside" "bushy --shuffled" "lake"; do
  answer=$("$bench" $river 20000000)
  echo "$river: $answer"
  [ "${answer%% rounds*}" -le 48 ]
done

# The load's networks, which go through several stages. The last terrain has five million cells.
alone=$(STET_CORES=1 "$load" --check --reaches 1000003)
echo "$alone"
for threads in 2 3 4 16; do
  together=$(STET_CORES=$threads "$load" --check --reaches 1000003)
  [ "$together" = "$alone" ]
done

"$load" --check --only terrain
"$load" --check --only branching

#!/bin/sh
set -e
# `measure` matches a sequential pass on twenty million reaches, in few rounds.

. test/check.inc

# Losing a third each round, a chain of twenty million lasts about 41 rounds.
for river in unbranched "unbranched --shuffled" hillside "bushy --shuffled" lake terrain branching; do
  answers "totals" $river 20000000
  [ "${answer%% rounds*}" -le 48 ]
done

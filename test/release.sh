#!/bin/sh
set -e
# Releases programs that add the package and total a network, and runs them. Those that divide one
# take longer to prove, and are in slow/callers.sh.

. test/caller.inc

release <<'STET'
import rivers/catchment { sea }

fn main() {
  Console.print("{catchment.measure([sea, 0, 1, 1], [12, 30, 45, 8]).totals}")
}
STET
prints "[95, 83, 45, 8]"

release <<'STET'
import rivers/catchment
import rivers/catchment/samples

fn main() {
  links = samples.river(:unbranched, 20_000_000).shuffled().downstream
  Console.print("{catchment.measure(links, List.filled(links.size, 1)).totals.sum()}")
}
STET
prints 200000010000000

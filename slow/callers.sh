#!/bin/sh
set -e
# Releases programs that add the package, and runs them. With nothing in stet's cache, the first
# takes over a minute, so the gate runs only test/release.sh.

cd "$(dirname "$0")/.."
. test/caller.inc

# README.md's first example.
awk '/^```$/ { exit } is_inside { print } /^```stet$/ { is_inside = 1 }' README.md | release
prints "[95, 83, 45, 8]
[2, 1, 0, 1]
[45, 38, 12]"

# Nothing is known of this one's network until it's run.
release <<'STET'
import rivers/catchment { sea }

fn numbers(text: Str) -> List<Int> {
  text.words().map(word => (if word == "sea" { Int(sea) } else { word.to_int() }) else panic("not a number"))
}

fn reaches(text: Str) -> List<u32> { numbers(text).map(number => u32(number)) }

fn main() {
  [links, areas, gauges] = Env.args() else panic("it takes links, areas and gauges")
  divided = catchment.divide(reaches(links), numbers(areas), reaches(gauges)) catch refusal {
    Console.print("{refusal}")
    return
  }

  Console.print("{divided.subcatchments.map(one => one.own_land)}")
}
STET
prints "reach 1 is on a loop of 3 reaches, the first of 3 loops" \
  "6 5 2 1 sea 3 7 6" "1 1 1 1 1 1 1 1" ""
prints "[45, 38, 12]" "sea 0 1 1" "12 30 45 8" "2 1"

#!/bin/sh
set -e
# Releases programs that add the package, and runs them. With nothing in stet's cache, the first
# takes over a minute, so the gate runs only test/release.sh.

cd "$(dirname "$0")/.."
. test/caller.inc

# Prints the Nth block of some language in README.md.
readme_block() {
  awk -v fence="\`\`\`$1" -v wanted="$2" '
    /^```$/ { is_inside = 0 }
    is_inside { print }
    $0 == fence && ++count == wanted { is_inside = 1 }' README.md
}

readme_block stet 1 | release
prints "$(readme_block text 1)"

readme_block stet 2 | release
prints "reach 1 is on a loop of 3 reaches, the first of 3 loops
[(1, 3), (2, 1), (6, 2)]"

# Nothing is known of this one's network until it's run.
release <<'STET'
import rivers/catchment { sea }

fn numbers(text: Str) -> List<Int> {
  text.words().map(word => (if word == "sea" { Int(sea) } else { word.to_int() }) else panic("not a number"))
}

fn reaches(text: Str) -> List<u32> { numbers(text).map(number => u32(number)) }

fn main() {
  [links, areas, gauges] = Env.args() else panic("it takes links, areas and gauges")
  divided = catchment.divide(reaches(links), numbers(areas), reaches(gauges)) catch refusal {
    Console.print("{refusal}")
    return
  }

  Console.print("{divided.subcatchments.map(one => one.own_land)}")
}
STET
prints "reach 1 is on a loop of 3 reaches, the first of 3 loops" \
  "6 5 2 1 sea 3 7 6" "1 1 1 1 1 1 1 1" ""
prints "[45, 38, 12]" "sea 0 1 1" "12 30 45 8" "2 1"

# A release proves only what its program reaches, so each call is released with and without each
# other. test/release.sh has `measure` alone.
totals='catchment.measure(river.downstream, river.areas).totals.max() else 0'
own_land='catchment.divide(river.downstream, river.areas, []).subcatchments[0].own_land'
for river in 'samples.River { downstream: [catchment.sea, 0], areas: [1, 2] }' \
  'samples.river(:comb, 5000)' 'samples.river(:hillside, 5000).shuffled()'; do
  for land in 'river.areas.sum()' "$totals" "$own_land" "min($totals, $own_land)"; do
    release <<STET
import rivers/catchment
import rivers/catchment/samples

fn main() {
  river = $river
  land = $land
  Console.print("{river.downstream.count(next => next == catchment.sea)} mouth")
  Console.print("{land - river.areas.sum()} lost")
}
STET
    prints "1 mouth
0 lost"
  done
done

# This one's own claims rest on the package's, so its release has to prove those as well.
release <<'STET'
import rivers/catchment { sea }
import rivers/catchment/samples { River }

fn totals(river: River) -> List<Int> {
  claim if succeeds { result.size == river.areas.size }
  claim if fails :missing_reach(from, to) { river.downstream.get(from) == to }

  catchment.measure(river.downstream, river.areas).totals
}

fn divided(river: River, gauges: [u32]) -> catchment.Divided {
  claim if succeeds { result.subcatchment_of.size == river.areas.size }
  claim if succeeds {
    every one in result.subcatchments { result.totals.get(one.outlet) == one.whole_land }
  }

  catchment.divide(river.downstream, river.areas, gauges)
}

fn main() {
  river = River { downstream: [sea, 0, 1, 1], areas: [12, 30, 45, 8] }
  Console.print("{totals(river)} {divided(river, [2, 1]).subcatchment_of}")
}
STET
prints "[95, 83, 45, 8] [2, 1, 0, 1]"

// Tests `divide` as a caller sees it.

import catchment { Divided, Loop, divide, measure, sea }
import catchment/samples { River, Shape }
import /bench/rows { row }
import ./rivers { code_count, decoded }
import ./slow_model

const valley: List<u32> = [sea, 0, 1, 1, 3, 3, sea, 6]
const valley_areas: List<Int> = [12, 30, 45, 8, 5, 7, 20, 3]
const huge = 1 << 62

test "the gauges' subcatchments come first, in the caller's order" {
  found = divide(valley, valley_areas, [3, 1])
  expect found.totals == [107, 95, 45, 20, 5, 7, 23, 3]
  expect found.subcatchment_of == [2, 1, 1, 0, 0, 0, 3, 3]
  expect found.subcatchments.map(row)
    == [(3, 1, 3, 20, 20), (1, 2, 2, 75, 95), (0, sea, 1, 12, 107), (6, sea, 2, 23, 23)]
  expect measure([1, 2, sea, sea], [20, 75, 12, 23]).totals == [20, 95, 107, 23]
}

test "with no gauges, each mouth has a subcatchment" {
  found = divide(valley, valley_areas, [])
  expect found.subcatchment_of == [0, 0, 0, 0, 0, 0, 1, 1]
  expect found.subcatchments.map(row) == [(0, sea, 6, 107, 107), (6, sea, 2, 23, 23)]
}

expect divide([], [], [])
  == Divided { totals: [], subcatchment_of: [], subcatchments: [], rounds: 0 }

test "a mouth with a gauge has just one subcatchment" {
  found = divide(valley, valley_areas, [6, 4, 3])
  expect found.subcatchment_of == [3, 3, 3, 2, 1, 2, 0, 0]
  expect found.subcatchments.map(row)
    == [(6, sea, 2, 23, 23), (4, 2, 1, 5, 5), (3, 3, 2, 15, 20), (0, sea, 3, 87, 107)]
}

test "areas play no part in where a reach belongs" {
  found = divide([sea, 0, 1, 2], [4, -9, 0, 0], [2, 3])
  expect found.subcatchment_of == [2, 2, 0, 1]
  expect found.subcatchments.map(row) == [(2, 2, 1, 0, 0), (3, 0, 1, 0, 0), (0, sea, 2, -5, -5)]
}

test "a subcatchment may have no land, and a mouth with a gauge no tributary" {
  found = divide([2, 2, 5, sea, 5, sea, sea], [4, 6, -10, 7, 0, 9, 0], [6, 2])
  expect found.totals == [4, 6, 0, 7, 0, 9, 0]
  expect found.subcatchment_of == [1, 1, 1, 2, 3, 3, 0]
  expect found.subcatchments.map(row)
    == [(6, sea, 1, 0, 0), (2, 3, 3, 0, 0), (3, sea, 1, 7, 7), (5, sea, 2, 9, 9)]
}

// Reach 4 is three links from its mouth.
test "the rounds are those of the whole job" {
  expect divide(valley, valley_areas, []).rounds == measure(valley, valley_areas).rounds + 2
}

expect divide(valley, valley_areas, [3, 3, 8, 9]) fails :misplaced_gauge(2, 8)
expect divide(valley, valley_areas, [sea]) fails :misplaced_gauge(0, 0xffff_ffff)
expect divide([], [], [0]) fails :misplaced_gauge(0, 0)
expect divide([sea], [1], [0, 0, 0, 1]) fails :misplaced_gauge(3, 1)
expect divide(valley, valley_areas, [5, 2, 2, 5]) fails :repeated_gauge(2, 1)

test "what measure refuses comes before a fault in the gauges" {
  expect divide([sea, 1], [1, 1], [7]) fails :has_loops([Loop { lowest: 1, length: 1 }])
  expect divide([sea, 0], [1], [7]) fails :sizes_differ(2, 1)
  expect divide([sea, 2], [1, 1], [7]) fails :missing_reach(1, 2)
  expect divide([sea, 0], [huge, huge], [7]) fails :total_overflows(0)
}

test "a gauge on a loop doesn't hide it" {
  expect divide([sea, 1], [1, 1], [1]) fails :has_loops([Loop { lowest: 1, length: 1 }])
}

test "own land that doesn't fit is refused, though every total does" {
  expect divide([sea, 0, 1], [huge, huge, -huge], [2]) fails :own_land_overflows(1)
  expect divide([sea, 0, 1], [-huge - 1, -huge, huge], [2]) fails :own_land_overflows(1)
  expect divide([sea, 0, 1], [huge, huge, -huge], [2, 2]) fails :repeated_gauge(1, 0)
}

test "of two such subcatchments, the lower is named" {
  areas = [huge, huge, -huge, huge, huge, -huge]
  expect divide([sea, 0, 1, sea, 3, 4], areas, [2, 5, 3]) fails :own_land_overflows(2)
}

test "own land that just fits is given" {
  expect divide([sea, 0, 1], [huge - 1, huge, -huge], [2]).subcatchments.map(row)
    == [(2, 1, 1, -huge, -huge), (0, sea, 2, Int.max_value(), huge - 1)]
  expect divide([sea, 0, 1], [-huge, -huge, huge], [2]).subcatchments[1].own_land == Int.min_value()
}

test "a sum along the way is no reason to refuse" {
  found = divide([sea, 0, 0, 0], [5, huge, huge, -huge], [1, 2, 3])
  expect found.subcatchment_of == [3, 0, 1, 2]
  expect row(found.subcatchments[3]) == (0, sea, 1, 5, huge + 5)
  expect divide([sea, 0, 0, 0], [5, huge, huge, -huge], []).subcatchments.map(row)
    == [(0, sea, 4, huge + 5, huge + 5)]
}

fn sentence(downstream: [u32], areas: [Int], gauges: [u32]) -> Text {
  _ = divide(downstream, areas, gauges) catch refusal { return "{refusal}" }
  panic("it wasn't refused")
}

test "each refusal prints as a sentence" {
  expect sentence([sea, 1], [1, 1], [7]) == "reach 1 is on a loop of 1 reach"
  expect sentence(valley, valley_areas, [3, 3, 8, 9])
    == "the gauge at position 2 is on reach 8, which doesn't exist"
  expect sentence(valley, valley_areas, [sea])
    == "the gauge at position 0 is on the sea, which isn't a reach"
  expect sentence(valley, valley_areas, [5, 2, 2, 5])
    == "the gauge at position 2 is on the same reach as the one at position 1"
  expect sentence([sea, 0, 1], [huge, huge, -huge], [2])
    == "subcatchment 1's own land doesn't fit in 64 bits"
}

test "both calls refuse a missing reach before a total that doesn't fit" {
  links: List<u32> = [sea, 0, 7, 4]
  areas = [huge, huge, 1, 1]
  expect measure(links, areas) fails :missing_reach(2, 7)
  expect sentence(links, areas, []) == "reach 2 flows into reach 7, which doesn't exist"
}

test "whether own land fits depends on the gauges, and a misplaced one comes first" {
  links: List<u32> = [sea, 0, 1, 1]
  areas = [huge, huge, -huge, 3]
  expect sentence(links, areas, [2]) == "subcatchment 1's own land doesn't fit in 64 bits"
  expect sentence(links, areas, [2, 9])
    == "the gauge at position 1 is on reach 9, which doesn't exist"

  found = divide(links, areas, [2, 1]).subcatchments
  expect found.map(one => one.own_land) == [-huge, huge + 3, huge]
  expect found.map(one => one.whole_land) == [-huge, 3, huge + 3]
}

// Both outcomes are compared as text, since either may be a refusal of two types.
fn expect_plain_division(river: River, gauges: [u32]) {
  expected = {
    totals = measure(river.downstream, river.areas).totals
    "{totals} {slow_model.division(river, totals, gauges)}"
  } catch refusal {
    "{refusal}"
  }

  found = divide(river.downstream, river.areas, gauges) catch refusal {
    expect "{refusal}" == expected
    return
  }

  Divided { totals, subcatchment_of, subcatchments, .. } = found
  expect "{totals} {(subcatchment_of, subcatchments)}" == expected
  again = measure(subcatchments.map(one => one.next), subcatchments.map(one => one.own_land))
  expect again.totals == subcatchments.map(one => one.whole_land)
}

test "every network of up to three reaches is divided plainly, with any three gauges or fewer" {
  (size, count) = (each(0..=3), each(0..=3))
  areas = List.filled_by(size, at => 1 << at)
  for links in 0..code_count(size, size) {
    river = River { downstream: decoded(links, size, size), areas }
    for gauges in 0..code_count(count, size) {
      expect_plain_division(river, decoded(gauges, count, size))
    }
  }
}

// A reach of a forest. Gauges are listed in the order of their ranks.
data Drawn { step: u8, area: Int, rank: u8? }

type Forest = List<Drawn> where it.size <= 60

// Random huge areas nearly always overflow a total, so they're also tried as the totals.
test "any forest is divided plainly" (forest: Forest, as_totals: Bool) {
  downstream = rivers.forest(forest.map(drawn => drawn.step))
  var areas = forest.map(drawn => drawn.area)
  for from, to in downstream {
    if as_totals and to != sea { areas[to] -%= forest[from].area }
  }

  gauged = List.filled_by(forest.size, at => u32(at)).filter(at => forest[at].rank is not none)
  expect_plain_division(River { downstream, areas }, gauged.sorted_by(at => forest[at].rank else 0))
}

test "every shape is divided plainly" {
  sample = samples.river(each(Shape.all), 300)
  river = if each(false, true) { sample.shuffled() } else { sample }
  expect_plain_division(
    river,
    List.filled_by(each(0, 1, 20, 300, 301), k => u32((k + 5) * 77 % 300)),
  )
}

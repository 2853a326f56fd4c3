import catchment { Divided, GaugeRefusal, Refusal, divide, measure, sea }

const valley: List<u32> = [sea, 0, 1, 1, 3, 3, sea, 6]
const valley_areas: List<Int> = [12, 30, 45, 8, 5, 7, 20, 3]
const huge = 1 << 62

fn rows(found: Divided) -> List<(u32, u32, Int, Int, Int)> {
  found.subcatchments.map(one => (one.outlet, one.next, one.reaches, one.own_land, one.whole_land))
}

test "the gauges' subcatchments come first, in the caller's order" {
  found = divide(valley, valley_areas, [3, 1])
  expect found.totals == [107, 95, 45, 20, 5, 7, 23, 3]
  expect found.subcatchment_of == [2, 1, 1, 0, 0, 0, 3, 3]
  expect rows(found)
    == [(3, 1, 3, 20, 20), (1, 2, 2, 75, 95), (0, sea, 1, 12, 107), (6, sea, 2, 23, 23)]
  expect measure([1, 2, sea, sea], [20, 75, 12, 23]).totals == [20, 95, 107, 23]
}

test "with no gauges, each mouth has a subcatchment" {
  found = divide(valley, valley_areas, [])
  expect found.subcatchment_of == [0, 0, 0, 0, 0, 0, 1, 1]
  expect rows(found) == [(0, sea, 6, 107, 107), (6, sea, 2, 23, 23)]
}

expect divide([], [], [])
  == Divided { totals: [], subcatchment_of: [], subcatchments: [], rounds: 0 }

test "a mouth with a gauge has just one subcatchment" {
  found = divide(valley, valley_areas, [6, 4, 3])
  expect found.subcatchment_of == [3, 3, 3, 2, 1, 2, 0, 0]
  expect rows(found)
    == [(6, sea, 2, 23, 23), (4, 2, 1, 5, 5), (3, 3, 2, 15, 20), (0, sea, 3, 87, 107)]
}

test "areas play no part in where a reach belongs" {
  found = divide([sea, 0, 1, 2], [4, -9, 0, 0], [2, 3])
  expect found.subcatchment_of == [2, 2, 0, 1]
  expect rows(found) == [(2, 2, 1, 0, 0), (3, 0, 1, 0, 0), (0, sea, 2, -5, -5)]
}

// Reach 4 is three links from its mouth.
test "the rounds are those of the whole job" {
  expect divide(valley, valley_areas, []).rounds == measure(valley, valley_areas).rounds + 2
}

expect divide(valley, valley_areas, [3, 3, 8, 9]) fails :misplaced_gauge(2, 8)
expect divide(valley, valley_areas, [sea]) fails :misplaced_gauge(0, 0xffff_ffff)
expect divide([], [], [0]) fails :misplaced_gauge(0, 0)
expect divide([sea], [1], [0, 0, 0, 1]) fails :misplaced_gauge(3, 1)
expect divide(valley, valley_areas, [5, 2, 2, 5]) fails :repeated_gauge(2, 1)

test "what measure refuses comes before a fault in the gauges" {
  expect divide([sea, 1], [1, 1], [7]) fails :has_loop(1)
  expect divide([sea, 0], [1], [7]) fails :sizes_differ(2, 1)
  expect divide([sea, 2], [1, 1], [7]) fails :missing_reach(1, 2)
  expect divide([sea, 0], [huge, huge], [7]) fails :total_overflows(0)
}

test "a gauge on a loop doesn't hide it" { expect divide([sea, 1], [1, 1], [1]) fails :has_loop(1) }

test "own land that doesn't fit is refused, though every total does" {
  expect divide([sea, 0, 1], [huge, huge, -huge], [2]) fails :own_land_overflows(1)
  expect divide([sea, 0, 1], [-huge - 1, -huge, huge], [2]) fails :own_land_overflows(1)
  expect divide([sea, 0, 1], [huge, huge, -huge], [2, 2]) fails :repeated_gauge(1, 0)
}

test "of two such subcatchments, the lower is named" {
  areas = [huge, huge, -huge, huge, huge, -huge]
  expect divide([sea, 0, 1, sea, 3, 4], areas, [2, 5, 3]) fails :own_land_overflows(2)
}

test "own land that just fits is given" {
  expect rows(divide([sea, 0, 1], [huge - 1, huge, -huge], [2]))
    == [(2, 1, 1, -huge, -huge), (0, sea, 2, Int.max_value(), huge - 1)]
  expect divide([sea, 0, 1], [-huge, -huge, huge], [2]).subcatchments[1].own_land == Int.min_value()
}

test "a sum along the way is no reason to refuse" {
  found = divide([sea, 0, 0, 0], [5, huge, huge, -huge], [1, 2, 3])
  expect found.subcatchment_of == [3, 0, 1, 2]
  expect rows(found)[3] == (0, sea, 1, 5, huge + 5)
  expect rows(divide([sea, 0, 0, 0], [5, huge, huge, -huge], []))
    == [(0, sea, 4, huge + 5, huge + 5)]
}

fn sentence(downstream: [u32], areas: [Int], gauges: [u32]) -> Text {
  _ = divide(downstream, areas, gauges) catch refusal { return "{refusal}" }
  panic("it wasn't refused")
}

test "each refusal prints as a sentence" {
  expect sentence([sea, 1], [1, 1], [7]) == "reach 1 flows back into itself"
  expect sentence(valley, valley_areas, [3, 3, 8, 9])
    == "the gauge at position 2 is on reach 8, which doesn't exist"
  expect sentence(valley, valley_areas, [sea])
    == "the gauge at position 0 is on the sea, which isn't a reach"
  expect sentence(valley, valley_areas, [5, 2, 2, 5])
    == "the gauge at position 2 is on the same reach as the one at position 1"
  expect sentence([sea, 0, 1], [huge, huge, -huge], [2])
    == "subcatchment 1's own land doesn't fit in 64 bits"
}

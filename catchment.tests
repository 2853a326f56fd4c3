// Tests `measure` as a caller sees it. test/ has the same for `divide` and for the list of loops.

import ./samples { Shape }

expect measure([sea, 0, 0], [5, 2, 3]).totals == [10, 2, 3]
expect measure([], []) == Catchments { totals: [], rounds: 0 }
expect measure([sea], [7]) == Catchments { totals: [7], rounds: 1 }

test "separate rivers are totalled separately" {
  expect measure([2, sea, sea, 1, 0], [1, 10, 100, 1000, -5]).totals == [-4, 1010, 96, 1000, -5]
}

expect measure([sea, 0], [1]) fails :sizes_differ(2, 1)
expect measure([sea, 2], [1, 1]) fails :missing_reach(1, 2)
expect measure([0, sea - 1, 9], [1, 1, 1]) fails :missing_reach(1, 0xffff_fffe)
expect measure([sea, 1], [1, 1]) fails :has_loops([Loop { lowest: 1, length: 1 }])

test "a refusal names the reach" {
  expect "{Refusal.missing_reach(1, 2)}" == "reach 1 flows into reach 2, which doesn't exist"
  expect "{Refusal.has_loops([Loop { lowest: 4, length: 2 }])}"
    == "reach 4 is on a loop of 2 reaches"
}

test "sizes that differ are refused before a missing reach" {
  expect measure([sea, 9, 0], [1, 1]) fails :sizes_differ(3, 2)
  expect "{Refusal.sizes_differ(3, 2)}" == "there are 3 downstream links, but 2 areas"
}

// Such a network would take 48 GiB, so the refusal is made directly.
expect "{Refusal.too_many_reaches(1 << 32)}"
  == "there are 4294967296 reaches, but only 4294967295 can be numbered"

// Losing a third each round, 4,096 reaches last about 20 rounds.
test "no shape takes more than logarithmically many rounds" {
  sample = samples.river(each(Shape.all), 4096)
  river = if each(false, true) { sample.shuffled() } else { sample }
  expect measure(river.downstream, river.areas).rounds <= 24
}

test "a long loop is refused, though a sound river and a tributary come before it" {
  var downstream = samples.river(:unbranched, 3000).downstream
  downstream[1000] = 2999
  downstream[500] = 2000
  expect measure(downstream, List.filled(3000, 1)) fails :has_loops([
    Loop { lowest: 1000, length: 2000 },
  ])
}

const most = Int.max_value()
const least = Int.min_value()

expect measure([sea, 0], [most - 1, 1]).totals == [most, 1]
expect measure([sea, 0], [least + 1, -1]).totals == [least, -1]
expect measure([sea, 0, 1], [0, most, 1]) fails :total_overflows(0)
expect measure([sea, 0, 1], [5, least, -1]) fails :total_overflows(1)
expect measure([1, 0], [most, most]) fails :has_loops([Loop { lowest: 0, length: 2 }])

test "totals that fit are given, even if a sum along the way wouldn't" {
  expect measure([sea, 0, 0, 0], [most, most, least, least + 2]).totals[0] == 0
  expect measure([sea, sea], [most, most]).totals == [most, most]
}

// These use the sizes that a caller gets: shares of 65,536 reaches, and 64 steps.

import random
import ../catchment
import ../samples { River }
import ../test/linear_model

// Two whole shares and part of a third, which is enough for most shuffled links to leave theirs.
const size = 140_001

type Layout =
  | in_order   // It starts within shares.
  | scattered  // It starts along stretches.
  | in_runs    // It starts within shares, and leaves much more for later.

// Streams of about 40 reaches, each of which joins a reach that's a little earlier.
fn network(layout: Layout, seed: u32) -> River {
  var rng = random.new(seed)
  downstream = List.filled_by(size, reach => {
    next = if rng.below(40) == 0 { reach - 1 - rng.below(30) } else { reach - 1 }
    if next < 0 { sea } else { u32(next) }
  })

  river = River { downstream, areas: List.filled_by(size, _ => rng.below(2000) - 1000) }
  match layout {
    :in_order => river
    :scattered => river.shuffled(seed)
    :in_runs => River { ..river, downstream: runs(size, seed) }
  }
}

// One river, made of shuffled runs of four reaches.
fn runs(count: Size, seed: u32) -> List<u32> {
  onward = samples.river(:unbranched, u32(count.ceil_div(4))).shuffled(seed).downstream
  List.filled_by(count, reach => {
    if reach % 4 < 3 and reach + 1 < count { return u32(reach + 1) }
    if onward[reach / 4] == sea { sea } else { onward[reach / 4] * 4 }
  })
}

// `measure` gives exactly the right answer. So do the stages alone, unless they have a setback.
// Returns whether they did.
fn expect_answer(river: River) -> Bool {
  expected = linear_model.answer(river)
  totals: List<Int>? = catchment.measure(river.downstream, river.areas).totals catch refusal {
    expect expected == :refused(refusal)
    none
  }

  if totals is some(found) { expect expected == :totals(found) }
  staged = total(Tuning {}, river.downstream, river.areas) catch _ { return true }
  expect expected == :totals((staged else panic("no stage suited it")).totals)
  false
}

test "the stages total a sound network by themselves" {
  expect not expect_answer(network(each(Layout.all), seed: u32(each(0, 1))))
}

// These are at the edges of shares, blocks and words of marks.
const edges: List<u32> = [0, 63, 65_535, 65_536, 131_072, size - 1]

test "a link to a missing reach is named" {
  var river = network(each(Layout.all), seed: 2)
  (from, to) = each((0, size), (65_535, size + 62), (65_536, 3 << 16), (size - 1, sea - 1))
  river.downstream[from] = u32(to)
  river.downstream[size - 1] = max(u32(to), size)
  expect expect_answer(river)
}

// The loop closes `length` reaches below `start`, and the rest of the network still flows into it.
test "a loop of any length is found" {
  var river = network(each(Layout.all), seed: 3)
  (start, length) =
    each((0, 1), (65_536, 1), (70_000, 2), (65_537, 3), (9000, 50), (size - 1, size))
  var last = start
  for _ in 1..length {
    if river.downstream[last] != sea { last = river.downstream[last] }
  }

  river.downstream[last] = u32(start)
  expect expect_answer(river)
}

// With no confluence on it, every reach of the loop is a candidate for a splice.
test "a loop that nothing flows into is found" {
  length = each(1, 2, 3, 64, 5000, size)
  first = if length < 5000 { 65_535 } else { size - length }
  downstream = List.filled_by(size, reach => {
    if reach == first { return u32(first + length - 1) }
    if reach == 0 or reach == first + length { sea } else { u32(reach - 1) }
  })

  river = River { downstream, areas: List.filled(size, 1) }
  expect expect_answer(if each(false, true) { river.shuffled() } else { river })
}

// A slip makes a loop or just another sound network.
test "slips in links get the right answer" {
  seed = u32(each(0..3))
  var river = network(each(Layout.all), seed), rng = random.new(seed)
  for from in edges { river.downstream[from] = u32(rng.below(size)) }
  _ = expect_answer(river)
}

// Here a note has 44 bits for an area. The mouth's total is within one of not fitting.
test "a total that just fits is given, and one that just doesn't is refused" {
  var river = network(each(Layout.all), seed: 4)
  limit = each(Int.max_value(), Int.min_value())
  for edit area in river.areas { area = area.abs() * limit.sign() }
  for k, at in edges[1..] { river.areas[at] = ((1 << 44) - 3 + k) * limit.sign() }

  mouth = river.downstream.find(sea) else panic("the river has a mouth")
  :totals(totals) = linear_model.answer(river) else panic("the river is sound")
  river.areas[mouth] += limit - totals[mouth] + each(0, limit.sign())
  _ = expect_answer(river)
}

// The areas are worked out from totals of up to `bits` bits.
test "areas of every size get exact totals" {
  var river = network(each(Layout.all), seed: 5), rng = random.new(5)
  bits = each(38, 43, 44, 58)
  totals = List.filled_by(size, _ => rng.below(1 << bits) * (1 - 2 * rng.below(2)))
  river.areas = totals
  for from, to in river.downstream {
    if to != sea { river.areas[to] -= totals[from] }
  }

  expect catchment.measure(river.downstream, river.areas).totals == totals
}

test "a stage that would remove too little is left out" {
  river = River { ..network(:scattered, seed: 6), areas: List.filled(size, 1 << 44) }
  expect total(Tuning {}, river.downstream, river.areas) is none
}

test "so is one that a misleading sample chose" {
  var lake = samples.river(:lake, 5 << 16)
  for k in 0..sample_size { lake.downstream[sampled(k, lake.areas.size)] = sea }
  expect plan(Tuning {}, lake.downstream, round: 0) is :within_shares
  expect total(Tuning {}, lake.downstream, lake.areas) is none
}

test "a remainder goes straight to the letters if there's no room for a stage as well" {
  River { downstream, areas } = samples.river(:unbranched, 2000)
  rest = Remainder { downstream, areas }
  by_letters = finish_by_letters(rest, round: 0)
  enough = budget.to_go_on(2000)
  expect finish(Tuning {}, rest, size_before: 4000, round: 0, room: enough - 1) == by_letters

  staged = finish(Tuning {}, rest, size_before: 4000, round: 0, room: enough)
  expect staged.totals == by_letters.totals and staged.steps != by_letters.steps
}

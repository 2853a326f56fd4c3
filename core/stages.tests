// The first tests use tiny shares, and compare many small networks with the slow model.

import random
import ../catchment
import ../samples { River, Shape }
import ../test/linear_model
import ../test/rivers { Streams, code_count, decoded, mirrored, shuffled_runs }
import ../test/slow_model
import ./measuring

// With these, a few hundred reaches make several shares and several stages.
const tiny = Tuning { share_bits: 6, step_bits: 2, min_reaches: 1 }

// The stages give the plain totals, or else exactly the refusal that the letters alone give.
fn expect_staged_answer(downstream: [u32], areas: [Int]) {
  found = measuring.in_stages(tiny, downstream, areas) catch refusal {
    _ = measuring.by_letters(Sharing.of(u32(areas.size)), downstream, areas) catch expected {
      expect refusal == expected
      return
    }

    panic("a sound network was refused: {refusal}")
  }

  expect slow_model.totals(downstream, areas) == found.totals.map(total => i128(total))
}

// The stages do the work themselves, and don't just leave it to the letters. With only four steps,
// a stage may remove so little that it would be dropped.
fn expect_no_setback(river: River) {
  expect_staged_answer(river.downstream, river.areas)
  tuning = Tuning { ..tiny, drops_poor_stages: false }
  found = total(tuning, river.downstream, river.areas) else panic("no stage suited it")
  expect slow_model.totals(river.downstream, river.areas) == found.totals.map(total => i128(total))
}

// Each area is a different bit, so a total shows exactly which patches went into it.
test "every network of up to five reaches, sound or not, gets the plain answer in stages" {
  size = each(0..=5)
  areas = List.filled_by(size, reach => 1 << reach)
  for code in 0..code_count(size, size) { expect_staged_answer(decoded(code, size, size), areas) }
}

test "every shape gets the plain answer in stages" {
  sample = samples.river(each(Shape.all), 300)
  river = if each(false, true) { sample.shuffled() } else { sample }
  expect_staged_answer(river.downstream, river.areas)
}

type StagedSize = Int where 1 <= it <= 400

// The numbers rise or fall with the flow, by the seed.
fn streams(size: StagedSize, stretch: u8, seed: u32) -> River {
  mean_length = 1 + Int(stretch)
  kind = Streams { mean_length, join_within: 12, mouth_one_in: 100, max_area: 1_000_000 }
  river = kind.river(size, seed)
  if seed % 2 == 0 { river } else { River { ..river, downstream: mirrored(river.downstream) } }
}

test "the stages total streams in order" (size: StagedSize, stretch: u8, seed: u32) {
  expect_no_setback(streams(size, stretch, seed))
}

// With fewer than four shares, the sample could take such a network to be in order.
test "the stages total streams numbered at random" (extra: u8, stretch: u8, seed: u32) {
  river = streams(Int(extra) / 2 + 270, max(stretch, 20), seed).shuffled(seed)
  expect_no_setback(river)
}

fn in_runs(run: Int, seed: u32) -> River {
  size = 600 / run * run
  River { downstream: shuffled_runs(size, run, seed), areas: List.filled_by(size, at => at - 99) }
}

// Runs of reaches are in order, and the runs are shuffled, so one kind of stage follows another.
test "the stages total a river that's only partly in order" (run_size: u8, seed: u32) {
  expect_no_setback(in_runs(1 + Int(run_size) % 8, seed))
}

test "a river in runs of three is totalled, though its first stage removes little" {
  river = in_runs(3, seed: 64)
  expect total(tiny, river.downstream, river.areas) is none
  expect_no_setback(river)
}

// Notes for 400 reaches have 54 bits for an area, so some of these reaches have to stay.
test "areas too large for a note are still totalled in stages" (seed: u32) {
  river = streams(400, stretch: 100, seed).shuffled(seed)
  expect_no_setback(River { ..river, areas: river.areas.map(area => area * (1 << 33)) })
}

// A slip makes a loop, a missing reach or just another sound network.
test "the stages notice a slip in a link" (size: StagedSize, seed: u32, from: u16, to: u16) {
  sample = streams(size, stretch: 20, seed)
  var river = if each(false, true) { sample.shuffled(seed) } else { sample }
  river.downstream[from % size] = u32(to % (size + size / 4))
  expect_staged_answer(river.downstream, river.areas)
}

test "the stages cope with huge areas" (size: StagedSize, seed: u32, huge: [(u16, Int); 3]) {
  sample = streams(size, stretch: 20, seed)
  var river = if each(false, true) { sample.shuffled(seed) } else { sample }
  for (at, area) in huge { river.areas[at % size] = area }
  expect_staged_answer(river.downstream, river.areas)
}

// The rest use the sizes that a caller gets: shares of 65,536 reaches, and 64 steps.

// Here the offsets use all of their 16 bits, and one reach has 65,535 tributaries in its share.
test "a full share gets the right totals" {
  size = 70_000
  is_lake = each(false, true)
  downstream = List.filled_by(size, reach => {
    if reach == 0 { sea } else if is_lake { u32(0) } else { u32(reach - 1) }
  })

  found = total(Tuning {}, downstream, List.filled(size, 1)) else panic("no stage suited it")
  expect found.totals == List.filled_by(size, at => if is_lake and at > 0 { 1 } else { size - at })
}

// Two whole shares and part of a third, which is enough for most shuffled links to leave theirs.
const full_size = 140_001

type Numbering =
  | in_order   // It starts within shares.
  | scattered  // It starts along stretches.
  | in_runs    // It starts within shares, and leaves much more for later.

const long_streams = Streams {
  mean_length: 40,
  join_within: 30,
  mouth_one_in: none,
  max_area: 1000,
}

fn network(numbering: Numbering, seed: u32) -> River {
  river = long_streams.river(full_size, seed)
  match numbering {
    :in_order => river
    :scattered => river.shuffled(seed)
    :in_runs => River { ..river, downstream: shuffled_runs(full_size, run: 4, seed) }
  }
}

// `measure` gives exactly the right answer. So do the stages alone, unless they have a setback.
// Returns whether they did.
fn expect_answer(river: River) -> Bool {
  expected = linear_model.answer(river)
  totals: List<Int>? = catchment.measure(river.downstream, river.areas).totals catch refusal {
    expect expected == :refused(refusal)
    none
  }

  if totals is some(found) { expect expected == :totals(found) }
  staged = total(Tuning {}, river.downstream, river.areas) catch _ { return true }
  expect expected == :totals((staged else panic("no stage suited it")).totals)
  false
}

test "the stages total a sound network by themselves" {
  expect not expect_answer(network(each(Numbering.all), seed: u32(each(0, 1))))
}

// These are at the edges of shares, blocks and words of marks.
const edges: List<u32> = [0, 63, 65_535, 65_536, 131_072, full_size - 1]

test "a link to a missing reach is named" {
  var river = network(each(Numbering.all), seed: 2)
  (from, to) =
    each((0, full_size), (65_535, full_size + 62), (65_536, 3 << 16), (full_size - 1, sea - 1))
  river.downstream[from] = u32(to)
  river.downstream[full_size - 1] = max(u32(to), full_size)
  expect expect_answer(river)
}

// The loop closes `length` reaches below `start`, and the rest of the network still flows into it.
test "a loop of any length is found" {
  var river = network(each(Numbering.all), seed: 3)
  (start, length) =
    each((0, 1), (65_536, 1), (70_000, 2), (65_537, 3), (9000, 50), (full_size - 1, full_size))
  var last = start
  for _ in 1..length {
    if river.downstream[last] != sea { last = river.downstream[last] }
  }

  river.downstream[last] = u32(start)
  expect expect_answer(river)
}

// With no confluence on it, every reach of the loop is a candidate for a splice.
test "a loop that nothing flows into is found" {
  length = each(1, 2, 3, 64, 5000, full_size)
  first = if length < 5000 { 65_535 } else { full_size - length }
  downstream = List.filled_by(full_size, reach => {
    if reach == first { return u32(first + length - 1) }
    if reach == 0 or reach == first + length { sea } else { u32(reach - 1) }
  })

  river = River { downstream, areas: List.filled(full_size, 1) }
  expect expect_answer(if each(false, true) { river.shuffled() } else { river })
}

// A slip makes a loop or just another sound network.
test "slips in links get the right answer" {
  seed = u32(each(0..3))
  var river = network(each(Numbering.all), seed), rng = random.new(seed)
  for from in edges { river.downstream[from] = u32(rng.below(full_size)) }
  _ = expect_answer(river)
}

// Here a note has 44 bits for an area. The mouth's total is within one of not fitting.
test "a total that just fits is given, and one that just doesn't is refused" {
  var river = network(each(Numbering.all), seed: 4)
  limit = each(Int.max_value(), Int.min_value())
  for edit area in river.areas { area = area.abs() * limit.sign() }
  for k, at in edges[1..] { river.areas[at] = ((1 << 44) - 3 + k) * limit.sign() }

  mouth = river.downstream.find(sea) else panic("the river has a mouth")
  :totals(totals) = linear_model.answer(river) else panic("the river is sound")
  river.areas[mouth] += limit - totals[mouth] + each(0, limit.sign())
  _ = expect_answer(river)
}

// The areas are worked out from totals of up to `bits` bits.
test "areas of every size get exact totals" {
  var river = network(each(Numbering.all), seed: 5), rng = random.new(5)
  bits = each(38, 43, 44, 58)
  totals = List.filled_by(full_size, _ => rng.below(1 << bits) * (1 - 2 * rng.below(2)))
  river.areas = totals
  for from, to in river.downstream {
    if to != sea { river.areas[to] -= totals[from] }
  }

  expect catchment.measure(river.downstream, river.areas).totals == totals
}

test "a stage that would remove too little is left out" {
  river = River { ..network(:scattered, seed: 6), areas: List.filled(full_size, 1 << 44) }
  expect total(Tuning {}, river.downstream, river.areas) is none
}

test "so is one that a misleading sample chose" {
  var lake = samples.river(:lake, 5 << 16)
  for k in 0..sample_size { lake.downstream[sampled(k, lake.areas.size)] = sea }
  expect plan(Tuning {}, lake.downstream, round: 0) is :within_shares
  expect total(Tuning {}, lake.downstream, lake.areas) is none
}

test "a remainder goes straight to the letters if there's no room for a stage as well" {
  River { downstream, areas } = samples.river(:unbranched, 2000)
  rest = Remainder { downstream, areas }
  by_letters = finish_by_letters(rest, round: 0)
  enough = budget.to_go_on(2000)
  expect finish(Tuning {}, rest, size_before: 4000, round: 0, room: enough - 1) == by_letters

  staged = finish(Tuning {}, rest, size_before: 4000, round: 0, room: enough)
  expect staged.totals == by_letters.totals and staged.steps != by_letters.steps
}

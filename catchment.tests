import random
import ./samples { River, Shape }

expect measure([sea, 0, 0], [5, 2, 3]).totals == [10, 2, 3]
expect measure([], []) == Catchments { totals: [], rounds: 0 }
expect measure([sea], [7]) == Catchments { totals: [7], rounds: 1 }

test "separate rivers are totalled separately" {
  expect measure([2, sea, sea, 1, 0], [1, 10, 100, 1000, -5]).totals == [-4, 1010, 96, 1000, -5]
}

expect measure([sea, 0], [1]) fails :sizes_differ(2, 1)
expect measure([sea, 2], [1, 1]) fails :missing_reach(1, 2)
expect measure([0, sea - 1, 9], [1, 1, 1]) fails :missing_reach(1, 0xffff_fffe)
expect measure([sea, 1], [1, 1]) fails :has_loops([Loop { lowest: 1, length: 1 }])

test "a refusal names the reach" {
  expect "{Refusal.missing_reach(1, 2)}" == "reach 1 flows into reach 2, which doesn't exist"
  expect "{Refusal.has_loops([Loop { lowest: 4, length: 2 }])}"
    == "reach 4 is on a loop of 2 reaches"
}

test "sizes that differ are refused before a missing reach" {
  expect measure([sea, 9, 0], [1, 1]) fails :sizes_differ(3, 2)
  expect "{Refusal.sizes_differ(3, 2)}" == "there are 3 downstream links, but 2 areas"
}

// Such a network would take 48 GiB, so the refusal is made directly.
expect "{Refusal.too_many_reaches(1 << 32)}"
  == "there are 4294967296 reaches, but only 4294967295 can be numbered"

// The plain version follows each patch's water down to the sea. It returns none if some water never
// gets there.
fn plain_totals(downstream: [u32], areas: [Int]) -> List<i128>? {
  var totals = List<i128>.filled(areas.size, 0)
  for source, area in areas {
    var at = u32(source), steps = 0
    while at != sea {
      if at >= areas.size or steps == areas.size { return none }
      totals[at] += area
      at = downstream[at]
      steps += 1
    }
  }

  totals
}

// A reach is the lowest on a loop if its water comes back to it without meeting a lower one.
fn plain_loops(downstream: [u32]) -> List<Loop> {
  var found = List<Loop>()
  for start in 0..downstream.size {
    var at = u32(start)
    for length in 1..=downstream.size {
      at = downstream[at]
      if at == start { found.push(Loop { lowest: at, length }) }
      if at <= start or at == sea { break }
    }
  }

  found
}

// Shares this small make even a tiny network send letters between them.
type SmallBits = Int where 0 <= it <= 4

fn expect_plain_answer(downstream: [u32], areas: [Int], bits: SmallBits) {
  division = Division { reach_count: u32(areas.size), bits }
  expected = plain_totals(downstream, areas)
  first_missing = downstream.find_where(next => next != sea and next >= downstream.size)
  found = measuring.by_letters(division, downstream, areas) catch refusal {
    expect match refusal {
      :missing_reach(from, to) => first_missing == Int(from) and to == downstream[from]
      :has_loops(all) => first_missing is none and all == plain_loops(downstream)
      :total_overflows(at) => {
        expected is some(totals) and totals.find_where(total => Int.of(total) is none) == Int(at)
      }
      :sizes_differ(_, _) | :too_many_reaches(_) => false
    }

    return
  }

  expect expected == found.totals.map(total => i128(total))
}

// With these, a few hundred reaches make several shares and several stages.
const tiny = Tuning { share_bits: 6, step_bits: 2, min_reaches: 1 }

// The stages give the plain totals, or else exactly the refusal that the letters alone give.
fn expect_staged_answer(downstream: [u32], areas: [Int]) {
  found = measuring.in_stages(tiny, downstream, areas) catch refusal {
    _ = measuring.by_letters(Division.of(u32(areas.size)), downstream, areas) catch expected {
      expect refusal == expected
      return
    }

    panic("a sound network was refused: {refusal}")
  }

  expect plain_totals(downstream, areas) == found.totals.map(total => i128(total))
}

// The stages do the work themselves, and don't just leave it to the letters. With only four steps,
// a stage may remove so little that it would be dropped.
fn expect_no_setback(river: River) {
  expect_staged_answer(river.downstream, river.areas)
  tuning = Tuning { ..tiny, drops_poor_stages: false }
  found = stages.total(tuning, river.downstream, river.areas) else panic("no stage suited it")
  expect plain_totals(river.downstream, river.areas) == found.totals.map(total => i128(total))
}

// Each area is a different bit, so a total shows exactly which patches went into it.
test "every network of up to five reaches, sound or not, gets the plain answer" {
  size = each(0..=5)
  choices = size + 2
  for code in 0..choices.pow(size) {
    downstream = List.filled_by(size, reach => {
      next = code / choices.pow(reach) % choices
      if next > size { sea } else { u32(next) }
    })

    areas = List.filled_by(size, reach => 1 << reach)
    expect_plain_answer(downstream, areas, bits: 1)
    expect_staged_answer(downstream, areas)
  }
}

// Each reach flows into one that's a little earlier, which makes long streams, forks and many
// mouths.
fn forest(reaches: [(u8, Int)], seed: u32) -> River {
  downstream = List.filled_by(reaches.size, reach => {
    next = reach - 1 - reaches[reach].0 % 4
    if next < 0 { sea } else { u32(next) }
  })

  River { downstream, areas: reaches.map(reach => reach.1) }.shuffled(seed)
}

test "any forest gets the plain answer" (reaches: List<(u8, i32)>, seed: u32, bits: SmallBits) {
  river = forest(reaches.map(((step, area)) => (step, Int(area))), seed)
  expect_plain_answer(river.downstream, river.areas, bits)
}

test "any tangle of links gets the plain answer" (links: List<u8>, bits: SmallBits) {
  set_time_limit(120s)
  downstream = links.map(link => if link == 0 { sea } else { u32(link % links.size) })
  expect_plain_answer(downstream, List.filled(links.size, 1), bits)
}

test "every shape gets the plain answer" {
  sample = samples.river(each(Shape.all), 300)
  river = if each(false, true) { sample.shuffled() } else { sample }
  expect_plain_answer(river.downstream, river.areas, bits: 4)
  expect_staged_answer(river.downstream, river.areas)
}

// Losing a third each round, 4,096 reaches last about 20 rounds.
test "no shape takes more than logarithmically many rounds" {
  sample = samples.river(each(Shape.all), 4096)
  river = if each(false, true) { sample.shuffled() } else { sample }
  expect measure(river.downstream, river.areas).rounds <= 24
}

test "a long loop is refused, though a sound river and a tributary come before it" {
  var downstream = samples.river(:unbranched, 3000).downstream
  downstream[1000] = 2999
  downstream[500] = 2000
  expect measure(downstream, List.filled(3000, 1)) fails :has_loops([
    Loop { lowest: 1000, length: 2000 },
  ])
}

test "the answer doesn't depend on how the work is divided" (links: List<u8>, bits: SmallBits) {
  set_time_limit(120s)
  downstream = links.map(link => if link < 64 { sea } else { u32(link % links.size) })
  expect outcome(downstream, bits) == outcome(downstream, bits: 32)
}

fn outcome(downstream: [u32], bits: Int) -> Text {
  division = Division { reach_count: u32(downstream.size), bits }
  areas = List.filled_by(downstream.size, reach => reach)
  "{measuring.by_letters(division, downstream, areas) catch refusal { return "{refusal}" }}"
}

const most = Int.max_value()
const least = Int.min_value()

expect measure([sea, 0], [most - 1, 1]).totals == [most, 1]
expect measure([sea, 0], [least + 1, -1]).totals == [least, -1]
expect measure([sea, 0, 1], [0, most, 1]) fails :total_overflows(0)
expect measure([sea, 0, 1], [5, least, -1]) fails :total_overflows(1)
expect measure([1, 0], [most, most]) fails :has_loops([Loop { lowest: 0, length: 2 }])

test "totals that fit are given, even if a sum along the way wouldn't" {
  expect measure([sea, 0, 0, 0], [most, most, least, least + 2]).totals[0] == 0
  expect measure([sea, sea], [most, most]).totals == [most, most]
}

test "areas of any size get the plain answer" (
  reaches: List<(u8, Int)>,
  seed: u32,
  bits: SmallBits,
) {
  river = forest(reaches, seed)
  expect_plain_answer(river.downstream, river.areas, bits)
}

// Random huge areas nearly always overflow, so these are worked out from totals that don't.
test "a river whose totals swing wildly gets them exactly" (swings: List<Int>, bits: SmallBits) {
  totals = swings.map(swing => swing / 2)
  areas = List.filled_by(totals.size, at => totals[at] - (totals.get(at + 1) else 0))
  downstream = samples.river(:unbranched, u32(totals.size)).downstream
  division = Division { reach_count: u32(totals.size), bits }
  expect measuring.by_letters(division, downstream, areas).totals == totals
}

type StagedSize = Int where 1 <= it <= 400

// Streams with a mean length of `stretch`, each of which joins a reach that's a little earlier, or
// the sea. Neighbours have nearby numbers, which rise or fall with the flow.
fn streams(size: StagedSize, stretch: u8, seed: u32) -> River {
  var rng = random.new(seed)
  downstream = List.filled_by(size, reach => {
    next = if rng.below(1 + stretch) == 0 { reach - 1 - rng.below(12) } else { reach - 1 }
    if next < 0 or rng.below(100) == 0 { sea } else { u32(next) }
  })

  areas = List.filled_by(size, _ => rng.below(2_000_000) - 1_000_000)
  if seed % 2 == 0 { return River { downstream, areas } }
  mirrored = downstream.reversed().map(next => if next == sea { sea } else { u32(size - 1 - next) })
  River { downstream: mirrored, areas }
}

test "the stages total streams in order" (size: StagedSize, stretch: u8, seed: u32) {
  expect_no_setback(streams(size, stretch, seed))
}

// With fewer than four shares, the sample could take such a network to be in order.
test "the stages total streams numbered at random" (extra: u8, stretch: u8, seed: u32) {
  river = streams(Int(extra) / 2 + 270, max(stretch, 20), seed).shuffled(seed)
  expect_no_setback(river)
}

// Runs of reaches are in order, and the runs are shuffled, so one kind of stage follows another.
test "the stages total a river that's only partly in order" (run_size: u8, seed: u32) {
  expect_no_setback(shuffled_runs(1 + Int(run_size) % 8, seed))
}

test "a river in runs of three is totalled, though its first stage removes little" {
  river = shuffled_runs(3, seed: 64)
  expect stages.total(tiny, river.downstream, river.areas) is none
  expect_no_setback(river)
}

fn shuffled_runs(run: Int, seed: u32) -> River {
  runs = samples.river(:unbranched, u32(600 / run)).shuffled(seed).downstream
  downstream = List.filled_by(runs.size * run, reach => {
    next_run = runs[reach / run]
    if (reach + 1) % run > 0 {
      u32(reach + 1)
    } else if next_run == sea {
      sea
    } else {
      u32(next_run * run)
    }
  })

  River { downstream, areas: List.filled_by(downstream.size, reach => reach - 99) }
}

// Notes for 400 reaches have 54 bits for an area, so some of these reaches have to stay.
test "areas too large for a note are still totalled in stages" (seed: u32) {
  river = streams(400, stretch: 100, seed).shuffled(seed)
  expect_no_setback(River { ..river, areas: river.areas.map(area => area * (1 << 33)) })
}

// A slip makes a loop, a missing reach or just another sound network.
test "the stages notice a slip in a link" (size: StagedSize, seed: u32, from: u16, to: u16) {
  sample = streams(size, stretch: 20, seed)
  var river = if each(false, true) { sample.shuffled(seed) } else { sample }
  river.downstream[from % size] = u32(to % (size + size / 4))
  expect_staged_answer(river.downstream, river.areas)
}

test "the stages cope with huge areas" (size: StagedSize, seed: u32, huge: [(u16, Int); 3]) {
  sample = streams(size, stretch: 20, seed)
  var river = if each(false, true) { sample.shuffled(seed) } else { sample }
  for (at, area) in huge { river.areas[at % size] = area }
  expect_staged_answer(river.downstream, river.areas)
}

// Here the offsets use all of their 16 bits, and one reach has 65,535 tributaries in its share.
test "a full share gets the right totals" {
  size = 70_000
  is_lake = each(false, true)
  downstream = List.filled_by(size, reach => {
    if reach == 0 { sea } else if is_lake { u32(0) } else { u32(reach - 1) }
  })

  found = stages.total(Tuning {}, downstream, List.filled(size, 1)) else panic("no stage suited it")
  expect found.totals == List.filled_by(size, at => if is_lake and at > 0 { 1 } else { size - at })
}

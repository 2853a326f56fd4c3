// Tests the letters alone against the slow model. stages.tests has the stages and their fallback.

import ../samples { River, Shape }
import ../test/rivers { code_count, decoded }
import ../test/slow_model

// Shares this small make even a tiny network send letters between them.
type SmallBits = Int where 0 <= it <= 4

fn expect_plain_answer(downstream: [u32], areas: [Int], bits: SmallBits) {
  sharing = Sharing { reach_count: u32(areas.size), bits }
  expected = slow_model.totals(downstream, areas)
  first_missing = downstream.find_where(next => next != sea and next >= downstream.size)
  found = by_letters(sharing, downstream, areas) catch refusal {
    expect match refusal {
      :missing_reach(from, to) => first_missing == Int(from) and to == downstream[from]
      :has_loops(all) => first_missing is none and all == slow_model.loops(downstream)
      :total_overflows(at) => {
        expected is some(totals) and totals.find_where(total => Int.of(total) is none) == Int(at)
      }
      :sizes_differ(_, _) | :too_many_reaches(_) => false
    }

    return
  }

  expect expected == found.totals.map(total => i128(total))
}

// Each area is a different bit, so a total shows exactly which patches went into it.
test "every network of up to five reaches, sound or not, gets the plain answer" {
  size = each(0..=5)
  areas = List.filled_by(size, reach => 1 << reach)
  for code in 0..code_count(size, size) {
    expect_plain_answer(decoded(code, size, size), areas, bits: 1)
  }
}

fn shuffled_forest(reaches: [(u8, Int)], seed: u32) -> River {
  downstream = rivers.forest(reaches.map(reach => reach.0))
  River { downstream, areas: reaches.map(reach => reach.1) }.shuffled(seed)
}

test "any forest gets the plain answer" (reaches: List<(u8, i32)>, seed: u32, bits: SmallBits) {
  river = shuffled_forest(reaches.map(((step, area)) => (step, Int(area))), seed)
  expect_plain_answer(river.downstream, river.areas, bits)
}

test "any tangle of links gets the plain answer" (links: List<u8>, bits: SmallBits) {
  set_time_limit(120s)
  expect_plain_answer(rivers.tangle(links), List.filled(links.size, 1), bits)
}

test "every shape gets the plain answer" {
  sample = samples.river(each(Shape.all), 300)
  river = if each(false, true) { sample.shuffled() } else { sample }
  expect_plain_answer(river.downstream, river.areas, bits: 4)
}

test "the answer doesn't depend on how the work is shared" (links: List<u8>, bits: SmallBits) {
  set_time_limit(120s)
  downstream = rivers.tangle(links, sea_below: 64)
  expect outcome(downstream, bits) == outcome(downstream, bits: 32)
}

fn outcome(downstream: [u32], bits: Int) -> Text {
  sharing = Sharing { reach_count: u32(downstream.size), bits }
  areas = List.filled_by(downstream.size, reach => reach)
  "{by_letters(sharing, downstream, areas) catch refusal { return "{refusal}" }}"
}

test "areas of any size get the plain answer" (
  reaches: List<(u8, Int)>,
  seed: u32,
  bits: SmallBits,
) {
  river = shuffled_forest(reaches, seed)
  expect_plain_answer(river.downstream, river.areas, bits)
}

// Random huge areas nearly always overflow, so these are worked out from totals that don't.
test "a river whose totals swing wildly gets them exactly" (swings: List<Int>, bits: SmallBits) {
  totals = swings.map(swing => swing / 2)
  areas = List.filled_by(totals.size, at => totals[at] - (totals.get(at + 1) else 0))
  downstream = samples.river(:unbranched, u32(totals.size)).downstream
  sharing = Sharing { reach_count: u32(totals.size), bits }
  expect by_letters(sharing, downstream, areas).totals == totals
}

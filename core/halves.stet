// Handles areas so large that adding some of them could overflow.
//
// The contraction adds areas in its own order, so a sum along the way might not fit even though
// every total does. Such areas are cut into halves of 32 bits, which are totalled separately. No
// network has enough reaches for those sums to overflow.

import parallel
import ./drainage { true_total }

const half = 1 << 32

// Whether the sum of any of these areas, in any order, fits in an Int.
pub fn every_sum_fits(areas: [Int]) -> Bool {
  magnitude = parallel.reduce(
    areas,
    i128(0),
    (sum, area) => sum + max(i128(area), -i128(area)),
    (a, b) => a + b,
  )

  magnitude <= Int.max_value()
}

pub fn high(area: Int) -> Int {
  claim -half / 2 <= result <= half / 2

  area.floor_div(half) + Int(low(area) < 0)
}

// It's centred on zero, since 2^32 halves of up to 2^32 each could overflow.
pub fn low(area: Int) -> Int {
  claim -half / 2 <= result < half / 2

  remainder = area.floor_mod(half)
  if remainder < half / 2 { remainder } else { remainder - half }
}

pub fn joined(high_total: Int, low_total: Int) -> Int? {
  spec exact = high_total * half + low_total

  claim if result is some(total) {
    total == exact
  } else {
    not Int.min_value() <= exact <= Int.max_value()
  }

  Int.of(i128(high_total) * half + low_total)
}

// Replaces each low total with the whole one, or returns the first reach for which that doesn't
// fit.
pub fn join_all(highs: [Int], edit totals: [Int]) -> Int? {
  require highs.size == totals.size
  claim if result is some(first) {
    0 <= first < highs.size
      and joined(highs[first], old totals[first]) is none
      and every at in 0..first { joined(highs[at], old totals[at]) is not none }
  } else {
    every at, total in totals { total == highs[at] * half + old totals[at] }
  }

  misfits = parallel.filled_by(highs.size, at => joined(highs[at], totals[at]) is none)
  if parallel.find_where(misfits, is_misfit => is_misfit) is some(first) { return first }
  totals.parallel_each((at, edit total) => {
    total = joined(highs[at], total) else panic("it was found to fit")
  })

  none
}

proof fn sums_join_up(
  downstream: [u32],
  areas: [Int],
  highs: [Int],
  lows: [Int],
  at: Int,
  end: Int,
) {
  require 0 <= end <= areas.size, areas.size == highs.size == lows.size
  require every k, area in areas { highs[k] * half + lows[k] == area }
  decreases end
  claim drainage.land_among(downstream, highs, at, end) * half
      + drainage.land_among(downstream, lows, at, end)
    == drainage.land_among(downstream, areas, at, end)

  if end > 0 { sums_join_up(downstream, areas, highs, lows, at, end - 1) }
}

// So the halves' totals make up the whole's.
pub proof fn totals_join_up(downstream: [u32], areas: [Int], highs: [Int], lows: [Int]) {
  require areas.size == highs.size == lows.size
  require every k, area in areas { highs[k] * half + lows[k] == area }
  claim every at in 0..areas.size {
    true_total(downstream, highs, at) * half + true_total(downstream, lows, at)
      == true_total(downstream, areas, at)
  } by {
    sums_join_up(downstream, areas, highs, lows, at, areas.size)
  }
}

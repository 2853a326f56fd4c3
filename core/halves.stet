// Handles areas so large that adding some of them could overflow.
//
// The contraction adds areas in its own order, so a sum along the way might not fit even though
// every total does. Such areas are cut into halves of 32 bits, which are totalled separately. No
// network has enough reaches for those sums to overflow.

import parallel

const half = 1 << 32

// Whether the sum of any of these areas, in any order, fits in an Int.
pub fn every_sum_fits(areas: [Int]) -> Bool {
  magnitude = parallel.reduce(
    areas,
    i128(0),
    (sum, area) => sum + max(i128(area), -i128(area)),
    (a, b) => a + b,
  )

  magnitude <= Int.max_value()
}

pub fn high(area: Int) -> Int {
  claim -half / 2 <= result <= half / 2

  area.floor_div(half) + Int(low(area) < 0)
}

// It's centred on zero, since 2^32 halves of up to 2^32 each could overflow.
pub fn low(area: Int) -> Int {
  claim -half / 2 <= result < half / 2

  remainder = area.floor_mod(half)
  if remainder < half / 2 { remainder } else { remainder - half }
}

pub fn joined(high_total: Int, low_total: Int) -> Int? {
  spec exact = high_total * half + low_total

  claim if result is some(total) {
    total == exact
  } else {
    not Int.min_value() <= exact <= Int.max_value()
  }

  Int.of(i128(high_total) * half + low_total)
}

pub proof fn halves_make_the_whole(area: Int) { claim high(area) * half + low(area) == area }

// Counts the rounds and steps for one long river, with many numberings and sizes. It fails if they
// grow faster than the logarithm of the size.

import catchment { sea }
import catchment/samples { River }
import ../core/contraction
import ../core/stages { Tuning }
import ../bench/networks/awkward { Awkward }
import ../bench/networks/typical { Typical }

// Most of these are regular in a way that a weak hash would notice.
type Numbering =
  | downhill
  | uphill
  | shuffled
  | bits_reversed
  | by_columns   // down each column of a square grid in turn
  | by_shares    // one reach from each share in turn
  | by_blocks    // one reach from each block of 2,048 in turn
  | within_rows  // back and forth between the two halves of each run of 64
  | gray_code

fn number(numbering: Numbering, bits: Int, from_mouth: u32) -> u32 {
  match numbering {
    :downhill | :shuffled => from_mouth
    :uphill => u32((1 << bits) - 1 - from_mouth)
    :bits_reversed => from_mouth.reverse_bits() >> (32 - bits)
    :by_columns => rotated(from_mouth, bits, by: bits / 2)
    :by_shares => rotated(from_mouth, bits, by: min(bits, 16))
    :by_blocks => rotated(from_mouth, bits, by: 11)
    :within_rows => (from_mouth & ~63) | rotated(from_mouth & 63, 6, by: 5)
    :gray_code => from_mouth ^ (from_mouth >> 1)
  }
}

fn rotated(value: u32, bits: Int, by: Int) -> u32 {
  u32(((Int(value) << by) | (Int(value) >> (bits - by))) & ((1 << bits) - 1))
}

fn long_river(numbering: Numbering, bits: Int) -> River {
  var downstream = List.filled(1 << bits, sea)
  for at in 1..1 << bits {
    downstream[number(numbering, bits, u32(at))] = number(numbering, bits, u32(at - 1))
  }

  river = River { downstream, areas: List.filled(1 << bits, 1) }
  if numbering is :shuffled { river.shuffled() } else { river }
}

// Losing a third each round, a river lasts 1.7 rounds for each bit of its size.
fn is_logarithmic(name: Str, bits: Int, river: River) -> Bool {
  rounds = catchment.measure(river.downstream, river.areas).rounds
  staged = stages.total(Tuning {}, river.downstream, river.areas) catch _ { none }
  steps = staged?.steps else rounds * contraction.steps_per_round
  Console.print("{name}, 2^{bits} reaches: {rounds} rounds, {steps} steps")
  rounds <= 3 * bits and steps <= 24 * bits
}

fn main() -> u8 {
  var misses = 0
  for bits in [14, 18, 22] {
    for numbering in Numbering.all {
      misses += Int(not is_logarithmic(numbering.name, bits, long_river(numbering, bits)))
    }

    for network in Typical.all {
      misses += Int(not is_logarithmic(network.name, bits, typical.river(network, u32(1 << bits))))
    }

    for network in Awkward.all {
      misses += Int(not is_logarithmic(network.name, bits, awkward.river(network, u32(1 << bits))))
    }
  }

  if misses == 0 { 0 } else { 1 }
}

test "each numbering makes one river" {
  river = long_river(each(Numbering.all), bits: 12)
  expect river.downstream.count(next => next == sea) == 1
  expect Set.of(river.downstream).size == 1 << 12
}

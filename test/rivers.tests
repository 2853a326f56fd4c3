// Makes the networks that the tests share.

import catchment { sea }
import random
import catchment/samples { River }

// Reads `code` as a list, each of whose items is one of `size` reaches, a missing one or the sea.
pub fn decoded(code: Int, length: Size, size: Size) -> List<u32> {
  List.filled_by(length, k => {
    at = code / (size + 2).pow(k) % (size + 2)
    if at > size { sea } else { u32(at) }
  })
}

// How many lists `decoded` can make.
pub fn code_count(length: Size, size: Size) -> Int { (size + 2).pow(length) }

// Each reach flows into one that's a little earlier, which makes long streams, forks and many
// mouths.
pub fn forest(steps: [u8]) -> List<u32> {
  List.filled_by(steps.size, reach => u32.of(reach - 1 - steps[reach] % 4) else sea)
}

// Each reach flows into any reach at all, or into the sea if its number is less than `sea_below`.
pub fn tangle(numbers: [u8], sea_below: u8 = 1) -> List<u32> {
  numbers.map(number => if number < sea_below { sea } else { u32(number % numbers.size) })
}

// Streams that each join a reach that's a little earlier, so that neighbours have nearby numbers.
pub data Streams {
  mean_length: Int,
  join_within: Int,    // A stream joins one of this many reaches before its own.
  mouth_one_in: Int?,  // The chance that any other reach is a mouth too.
  max_area: Int,       // Areas may be as far below zero.
}

pub fn Streams.river(self, size: Size, seed: u32) -> River {
  var rng = random.new(seed)
  downstream = List.filled_by(size, reach => {
    next = reach - 1 - if rng.below(@mean_length) == 0 { rng.below(@join_within) } else { 0 }
    if next < 0 or (@mouth_one_in is some(odds) and rng.below(odds) == 0) { sea } else { u32(next) }
  })

  River { downstream, areas: List.filled_by(size, _ => rng.below(2 * @max_area) - @max_area) }
}

// The same links, with the reaches numbered from the other end.
pub fn mirrored(downstream: [u32]) -> List<u32> {
  downstream.reversed().map(next => if next == sea { sea } else { u32(downstream.size - 1 - next) })
}

// One river, made of runs of reaches that are in order. The runs themselves are shuffled.
pub fn shuffled_runs(size: Size, run: Int, seed: u32) -> List<u32> {
  onward = samples.river(:unbranched, u32(size.ceil_div(run))).shuffled(seed).downstream
  List.filled_by(size, reach => {
    if (reach + 1) % run > 0 and reach + 1 < size { return u32(reach + 1) }
    if onward[reach / run] == sea { sea } else { u32(onward[reach / run] * run) }
  })
}

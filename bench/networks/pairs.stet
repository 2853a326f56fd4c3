// Networks that are built against the hash, so that half of their reaches are spliced and half are
// raked in the first round. Their areas have to be totalled in two halves.

import catchment { sea }
import catchment/samples { River }
import /core/reach { scramble }

pub type Pairs =
  | pairs              // the huge areas of reaches 1 and 2 cancel out
  | overflowing_pairs  // they add up to more than a total can hold

// In each pair, the reach with the lower hash flows into the other, which flows into reach 0.
pub fn river(network: Pairs, size: u32) -> River {
  var downstream = List<u32>.filled(size, 0), areas = List.filled(size, 1)
  downstream[0] = sea
  for at in 1..size - 1 by 2 {
    if scramble(at) < scramble(at + 1) { downstream[at] = at + 1 } else { downstream[at + 1] = at }
  }

  areas[1] = 1 << 62
  areas[2] = if network is :pairs { -areas[1] } else { areas[1] }
  River { downstream, areas }
}

expect river(:pairs, 6).downstream == [sea, 2, 0, 0, 3, 0]

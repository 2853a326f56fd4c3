// Networks that are built against the sample which picks a stage. The sampled reaches flow into the
// sea, so the links seem to stay within their shares, though hardly any do.

import catchment { sea }
import catchment/samples { River }
import ../../core/census
import ../../core/schedule { Schedule }
import ../../core/stages { Tuning, sample_size, sampled }
import ../../core/stretches

// Each is named for the stage whose choice it misleads.
pub type Misleading =
  | misleads_first   // a lake
  | misleads_second  // a lake and two shuffled rivers, whose first stage is just worth it

pub fn river(network: Misleading, size: u32) -> River {
  match network {
    :misleads_first => misleading_lake(size)
    :misleads_second => misleading_remainder(size)
  }
}

fn misleading_lake(size: u32) -> River {
  var lake = samples.river(:lake, size)
  for k in 0..sample_size { lake.downstream[sampled(k, size)] = sea }
  lake
}

// The lake's and one river's areas are too large for a note, so their reaches are all kept,
// whatever their links. Each of those areas includes its reach's number, which finds it in the
// remainder.
fn misleading_remainder(size: u32) -> River {
  var rivers = samples.river(:lake, size / 100 * 30)
  add_river(edit rivers, size / 100 * 43)
  too_large = 1 << (63 - u64(2 * Int(size)).bit_width())
  for reach, edit area in rivers.areas { area = too_large + reach }
  add_river(edit rivers, size - u32(rivers.areas.size))

  areas = areas_after_stretches(rivers)
  for k in 0..sample_size {
    area = areas[sampled(k, areas.size)]
    if area >= too_large { rivers.downstream[area - too_large] = sea }
  }

  rivers
}

fn add_river(edit rivers: River, size: u32) {
  first = u32(rivers.areas.size)
  added = samples.river(:unbranched, size).shuffled()
  rivers.downstream += added.downstream.map(next => if next == sea { sea } else { first + next })
  rivers.areas += added.areas
}

fn areas_after_stretches(rivers: River) -> List<Int> {
  Tuning { share_bits, step_bits, .. } = Tuning {}
  schedule = Schedule.new(u32(rivers.areas.size), step_bits, round: 0)
  {
    singles = census.singles(share_bits, rivers.downstream)
    var stage = stretches.contract(schedule, singles, rivers.downstream, rivers.areas)
    stage.remainder().areas
  } catch _ {
    panic("the rivers are sound, and their totals fit")
  }
}

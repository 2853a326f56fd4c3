// Makes any of the benchmarks' networks from its name.

import catchment/samples { River, Shape }
import ./awkward { Awkward }
import ./misleading { Misleading }
import ./typical { Typical }

pub fn river(name: Str, size: u32) -> River {
  if Shape.from_name(name) is some(shape) { return samples.river(shape, size) }
  if Typical.from_name(name) is some(network) { return typical.river(network, size) }
  if Misleading.from_name(name) is some(network) { return misleading.river(network, size) }
  awkward.river(Awkward.from_name(name) else panic("no network has that name"), size)
}

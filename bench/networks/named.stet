// Makes a sample river, or any network in this folder, from its name.

import catchment/samples { River, Shape }
import ./awkward { Awkward }
import ./drawn
import ./misleading { Misleading }
import ./pairs { Pairs }
import ./typical { Typical }

// Only a sample river and the network called "drawn" depend on the seed.
pub fn river(name: Str, size: u32, seed: u32) -> River {
  if Shape.from_name(name) is some(shape) { return samples.river(shape, size, seed) }
  if Typical.from_name(name) is some(network) { return typical.river(network, size) }
  if Awkward.from_name(name) is some(network) { return awkward.river(network, size) }
  if Misleading.from_name(name) is some(network) { return misleading.river(network, size) }
  if Pairs.from_name(name) is some(network) { return pairs.river(network, size) }
  if name == "drawn" { return drawn.river(size, seed) }
  panic("no network has that name")
}

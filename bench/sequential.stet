// The usual way to total a network on one thread, which shares no code with the contraction.

import catchment { sea }

// Starts at each headwater, and carries its total downstream until a reach has to wait for another
// tributary. The network has to be sound.
pub fn totals(downstream: [u32], areas: [Int]) -> List<Int> {
  var sums = copy areas, waiting = List<u32>.filled(areas.size, 0)
  for next in downstream {
    if next != sea { waiting[next] += 1 }
  }

  for source in 0..areas.size {
    // A reach past `source` is left for this loop to get to, so that none is carried twice.
    var at = source
    while at <= source and waiting[at] == 0 and downstream[at] != sea {
      next = downstream[at]
      sums[next] += sums[at]
      waiting[next] -= 1
      at = next
    }
  }

  sums
}

expect totals([2, sea, sea, 1, 0], [1, 10, 100, 1000, -5]) == [-4, 1010, 96, 1000, -5]
expect totals([1, 2, sea, 1], [1, 2, 4, 8]) == [1, 11, 15, 8]

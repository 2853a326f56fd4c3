// The usual way to total and divide a network, and to list its loops, on one thread. It shares no
// code with the package.

import catchment { Loop, Subcatchment, sea }

// Starts at each headwater, and carries its total downstream until a reach has to wait for another
// tributary. The network has to be sound.
pub fn totals(downstream: [u32], areas: [Int]) -> List<Int> {
  var sums = copy areas, waiting = List<u32>.filled(areas.size, 0)
  for next in downstream {
    if next != sea { waiting[next] += 1 }
  }

  for source in 0..areas.size {
    // A reach past `source` is left for this loop to get to, so that none is carried twice.
    var at = source
    while at <= source and waiting[at] == 0 and downstream[at] != sea {
      next = downstream[at]
      sums[next] += sums[at]
      waiting[next] -= 1
      at = next
    }
  }

  sums
}

expect totals([2, sea, sea, 1, 0], [1, 10, 100, 1000, -5]) == [-4, 1010, 96, 1000, -5]
expect totals([1, 2, sea, 1], [1, 2, 4, 8]) == [1, 11, 15, 8]

// Follows each reach's water to one whose subcatchment is known, and then again to fill that in.
// The network and its gauges have to be ones that aren't refused, and `sums` are its totals.
pub fn division(
  downstream: [u32],
  areas: [Int],
  sums: [Int],
  gauges: [u32],
) -> (List<u32>, List<Subcatchment>) {
  var outlets = copy gauges, owners = List.filled(areas.size, sea)
  for number, at in gauges { owners[at] = u32(number) }
  for at, next in downstream {
    if next != sea or owners[at] != sea { continue }
    owners[at] = u32(outlets.size)
    outlets.push(u32(at))
  }

  var counts = List.filled(outlets.size, 0), lands = List<i128>.filled(outlets.size, 0)
  for source, area in areas {
    var known = source, at = source
    while owners[known] == sea { known = downstream[known] }
    while at != known {
      owners[at] = owners[known]
      at = downstream[at]
    }

    counts[owners[source]] += 1
    lands[owners[source]] += area
  }

  subcatchments = List.filled_by(outlets.size, number => {
    outlet = outlets[number]
    Subcatchment {
      outlet,
      next: if downstream[outlet] == sea { sea } else { owners[downstream[outlet]] },
      reaches: counts[number],
      own_land: Int(lands[number]),
      whole_land: sums[outlet],
    }
  })

  (owners, subcatchments)
}

expect division([1, 2, sea, 0], [1, 2, 4, 8], [9, 11, 15, 8], [0]).0 == [0, 1, 1, 0]

// Follows each reach's water until it gets to one that's been visited. If that was on the same
// walk, it has found a loop, and goes around it once more. No link may lead to a missing reach.
pub fn loops(downstream: [u32]) -> List<Loop> {
  var found = List<Loop>(), visited_from = List.filled(downstream.size, sea)
  for source in 0..downstream.size {
    var at = u32(source)
    while at != sea and visited_from[at] == sea {
      visited_from[at] = u32(source)
      at = downstream[at]
    }

    if at == sea or visited_from[at] != source { continue }
    var one = Loop { lowest: at, length: 1 }, other = downstream[at]
    while other != at {
      one = Loop { lowest: min(one.lowest, other), length: one.length + 1 }
      other = downstream[other]
    }

    found.push(one)
  }

  found.sort_by_int(one => one.lowest)
  found
}

expect loops([3, 1, 3, 2, sea]) == [Loop { lowest: 1, length: 1 }, Loop { lowest: 2, length: 2 }]

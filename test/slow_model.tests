// A model of both calls, for small networks. It follows the water from each reach in turn, with
// none of the package's code.

import catchment { GaugeRefusal, Loop, Subcatchment, sea }
import catchment/samples { River }

// Follows each patch's water down to the sea. It returns none if some water never gets there.
pub fn totals(downstream: [u32], areas: [Int]) -> List<i128>? {
  var sums = List<i128>.filled(areas.size, 0)
  for source, area in areas {
    var at = u32(source), steps = 0
    while at != sea {
      if at >= areas.size or steps == areas.size { return none }
      sums[at] += area
      at = downstream[at]
      steps += 1
    }
  }

  sums
}

// A reach is the lowest on a loop if its water comes back to it without meeting a lower one.
pub fn loops(downstream: [u32]) -> List<Loop> {
  var found = List<Loop>()
  for start in 0..downstream.size {
    var at = u32(start)
    for length in 1..=downstream.size {
      at = downstream[at]
      if at == start { found.push(Loop { lowest: at, length }) }
      if at <= start or at == sea { break }
    }
  }

  found
}

// Follows each reach's water until it meets an outlet. The network has to be one that `measure`
// accepts, and `sums` are its totals.
pub fn division(river: River, sums: [Int], gauges: [u32]) -> (List<u32>, List<Subcatchment>)
    fails GaugeRefusal {
  River { downstream, areas } = river
  for position, at in gauges {
    if at >= areas.size { fail :misplaced_gauge(position, at) }
  }

  for position, at in gauges {
    if gauges[..position].find(at) is some(earlier) { fail :repeated_gauge(position, earlier) }
  }

  var outlets = copy gauges
  for at, next in downstream {
    if next == sea { outlets.push_unique(u32(at)) }
  }

  owners = List.filled_by(areas.size, source => first_met(downstream, outlets, u32(source)))
  var subcatchments = List<Subcatchment>()
  for number, outlet in outlets {
    var land = i128(0)
    for at, owner in owners {
      if owner == number { land += areas[at] }
    }

    subcatchments.push(Subcatchment {
      outlet,
      next: first_met(downstream, outlets, downstream[outlet]),
      reaches: owners.count(owner => owner == number),
      own_land: Int.of(land) else fail :own_land_overflows(u32(number)),
      whole_land: sums[outlet],
    })
  }

  (owners, subcatchments)
}

fn first_met(downstream: [u32], outlets: [u32], source: u32) -> u32 {
  var at = source
  while at != sea {
    if outlets.find(at) is some(number) { return u32(number) }
    at = downstream[at]
  }

  sea
}

// Divides one river of twenty million reaches, whose answers are known without working them out.

import catchment { sea }
import catchment/samples
import /bench/rows { Row, row }

const size = 20_000_000

fn main() {
  downstream = samples.river(:unbranched, size).downstream
  areas = List.filled(size, 1)
  expected: List<Row> = [
    (15_000_000, 1, 5_000_000, 5_000_000, 5_000_000),
    (5_000_000, 2, 10_000_000, 10_000_000, 15_000_000),
    (0, sea, 5_000_000, 5_000_000, 20_000_000),
  ]

  few = catchment.divide(downstream, areas, [15_000_000, 5_000_000]).subcatchments
  if few.map(row) != expected { panic("with two gauges, the subcatchments are {few}") }

  found = catchment.divide(downstream, areas, List.filled_by(size, at => u32(at)))
  if found.subcatchments.size != size { panic("there isn't one subcatchment for each gauge") }
  for at, one in found.subcatchments {
    next = if at == 0 { sea } else { u32(at - 1) }
    if found.subcatchment_of[at] != at or row(one) != (u32(at), next, 1, 1, size - at) {
      panic("with a gauge on every reach, reach {at} is wrong")
    }
  }

  Console.print("the long river is divided as expected")
}

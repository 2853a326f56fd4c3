// A program that uses the package. It totals a small named river and a large made-up one, and
// divides the small one among its gauges.

import catchment { sea }
import catchment/samples

data Reach { name: Text, flows_into: Text?, square_km: Int }

data UnknownName { name: Text }

// The package knows reaches by their positions in a list, so names are turned into those first.
fn downstream_numbers(reaches: [Reach]) -> List<u32> {
  var numbers = Map<Text, u32>()
  for number, reach in reaches { numbers[reach.name] = u32(number) }

  reaches.map(reach => {
    name = reach.flows_into else return sea
    numbers.get(name) else fail UnknownName { name }
  })
}

fn print_loops(reaches: [Reach], loops: [catchment.Loop]) {
  for one in loops {
    Console.print("  {reaches[one.lowest].name} is on a loop of length {one.length}")
  }
}

fn print_totals(reaches: [Reach]) {
  areas = reaches.map(reach => reach.square_km)
  found = catchment.measure(downstream_numbers(reaches), areas) catch catchment.Refusal(refusal) {
    Console.print("Refused: {refusal}")
    if refusal is :has_loops(loops) { print_loops(reaches, loops) }
    return
  }

  for number, reach in reaches {
    Console.print("{reach.name} drains {found.totals[number]} km²")
  }
}

fn print_subcatchments(reaches: [Reach], gauged: [Text]) {
  gauges = gauged.map(name => {
    u32(reaches.find_where(reach => reach.name == name) else fail UnknownName { name })
  })

  downstream = downstream_numbers(reaches)
  areas = reaches.map(reach => reach.square_km)
  found = catchment.divide(downstream, areas, gauges) catch refusal {
    Console.print("Refused: {refusal}")
    return
  }

  names = found.subcatchments.map(one => reaches[one.outlet].name)
  for number, reach in reaches {
    Console.print("{reach.name} has its outlet at {names[found.subcatchment_of[number]]}")
  }

  for number, one in found.subcatchments {
    next = if one.next == sea { "the sea" } else { names[one.next] }
    Console.print("{names[number]} sends {one.whole_land} km² to {next}, {one.own_land} of its own")
  }
}

fn main() {
  var reaches: List<Reach> = [
    Reach { name: "Estuary", flows_into: none, square_km: 12 },
    Reach { name: "Mill Race", flows_into: "Estuary", square_km: 30 },
    Reach { name: "Otter Brook", flows_into: "Mill Race", square_km: 45 },
    Reach { name: "Heron Beck", flows_into: "Mill Race", square_km: 8 },
  ]

  print_totals(reaches)

  // Slips in the survey send one reach's water uphill, and another's into itself.
  reaches[1].flows_into = "Otter Brook"
  reaches[3].flows_into = "Heron Beck"
  print_totals(reaches)

  // They're put right, and two gauges go in. Then one of them is listed twice.
  reaches[1].flows_into = "Estuary"
  reaches[3].flows_into = "Mill Race"
  print_subcatchments(reaches, ["Otter Brook", "Mill Race"])
  print_subcatchments(reaches, ["Otter Brook", "Mill Race", "Otter Brook"])

  long = samples.river(:unbranched, 10_000)
  found = catchment.measure(long.downstream, long.areas)
  Console.print(
    "A river of 10,000 reaches drains {found.totals[0]} km², found in {found.rounds} rounds"
  )
}

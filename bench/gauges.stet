// Divides one network, and compares the answer with a sequential pass. It also fails if the rounds
// or the peak memory are more than README.md allows.
//
// The answer goes to standard output, and is the same on every run. Costs go to standard error.

import catchment
import cli
import random
import unix
import ./networks/named
import ./sequential

// Times the division of a network among gauges that stand at random.
data Options {
  name: Text,  // a sample's shape, one of the load's networks, or an awkward or misleading one
  reaches: Reaches,
  gauges: u32,     // how many reaches have one, if there are that many
  shuffled: Bool,  // number the reaches at random
  repeated: Bool,  // list the gauges again, backwards
}

type Reaches = u32 where it >= 1000

Options is cli.Cli { name as "NAME", reaches as "REACHES", gauges as "GAUGES" }

const fixed_bytes = 32_000_000  // These are for the runtime and the threads, whatever the size.

fn random_gauges(reach_count: Size, wanted: Size) -> List<u32> {
  var gauges = List<u32>(), rng = random.new(1)
  gauges.reserve_exact(min(wanted, reach_count))
  for at in 0..reach_count {
    if rng.below(reach_count - at) < wanted - gauges.size { gauges.push(u32(at)) }
  }

  rng.shuffle(edit gauges)
  gauges
}

fn main() -> u8 {
  options = cli.read<Options>("gauges") catch error { return cli.report(error) }
  var river = named.river(options.name, options.reaches)
  if options.shuffled { river = river.shuffled() }
  size = river.areas.size
  var gauges = random_gauges(size, options.gauges)
  if options.repeated { gauges += gauges.reversed() }

  start = Clock.monotonic()
  found = catchment.divide(river.downstream, river.areas, gauges) catch refusal {
    Console.print("refused: {refusal}")
    return if options.repeated { 0 } else { 1 }
  }

  middle = Clock.monotonic()
  :ok(_, _, peak) = Process.resource_usage() else panic("the peak memory is unknown")
  (owners, subcatchments) = sequential.division(river.downstream, river.areas, gauges)
  Log.line("divide {(middle - start).ms()} ms, sequential {(Clock.monotonic() - middle).ms()} ms")
  Log.line("{peak / size} bytes a reach")

  if found.subcatchment_of != owners or found.subcatchments != subcatchments {
    panic("the subcatchments differ from the sequential pass's")
  }

  if found.totals != catchment.measure(river.downstream, river.areas).totals {
    panic("the totals differ from measure's")
  }

  if found.rounds > 4 * u64(size).bit_width() { panic("it took {found.rounds} rounds") }
  if peak > 64 * (size + subcatchments.size) + fixed_bytes { panic("it took too much memory") }
  Console.print("{found.rounds} rounds, and {subcatchments.size} subcatchments that match")
  0
}

expect Set.of(random_gauges(1000, 30)).size == 30
expect random_gauges(4, 9).sorted() == [0, 1, 2, 3]

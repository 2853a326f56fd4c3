// Measures one network, and prints the process's peak memory in bytes a reach. That includes the
// input and the totals. It fails if a total differs from the sequential pass's.

import catchment
import cli
import unix
import ./networks/named
import ./sequential

// Prints the peak memory for each reach.
data Options {
  name: Text,  // a sample's shape, one of the load's networks, or an awkward or misleading one
  reaches: Reaches,
  shuffled: Bool,  // number the reaches at random
  looped: Bool,    // send reach 0 into itself
}

type Reaches = u32 where it >= 1000

Options is cli.Cli { name as "NAME", reaches as "REACHES" }

fn main() -> u8 {
  options = cli.read<Options>("memory") catch error { return cli.report(error) }
  var river = named.river(options.name, options.reaches)
  if options.shuffled { river = river.shuffled() }
  if options.looped { river.downstream[0] = 0 }

  start = Clock.monotonic()
  totals: List<Int>? = catchment.measure(river.downstream, river.areas).totals catch _ { none }
  Log.line("{(Clock.monotonic() - start).ms()} ms")
  :ok(_, _, peak) = Process.resource_usage() else panic("the peak memory is unknown")
  Console.print("{peak / river.areas.size}")
  is_right = if options.looped {
    totals is none
  } else {
    totals == sequential.totals(river.downstream, river.areas)
  }

  if is_right { 0 } else { 1 }
}

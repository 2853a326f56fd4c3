// Has one network refused for its loops, and compares their list with a sequential pass. It also
// fails if the peak memory is more than README.md allows.
//
// The answer goes to standard output, and is the same on every run. Costs go to standard error.

import catchment { Loop, sea }
import cli
import random
import unix
import catchment/samples { River }
import ./networks/named
import ./sequential

// Times the refusal of a network that has loops.
data Options {
  name: Text,  // a sample's shape, one of the load's networks, or an awkward or misleading one
  reaches: Reaches,
  uphill: u32 = 0,  // turn up to this many links back uphill, at random
  rings: Length?,   // replace all of the links with loops of this length
  shuffled: Bool,   // number the reaches at random
  divided: Bool,    // call divide, and not measure
}

type Reaches = u32 where it >= 1000
type Length = u32 where it >= 1

Options is cli.Cli { name as "NAME", reaches as "REACHES" }

const fixed_bytes = 32_000_000  // These are for the runtime and the threads, whatever the size.

fn looped(options: Options) -> River {
  var river = named.river(options.name, options.reaches), rng = random.new(1)
  size = river.areas.size
  if options.rings is some(length) {
    for at in 0..size {
      river.downstream[at] = u32(if at % length > 0 { at - 1 } else { min(at + length, size) - 1 })
    }
  }

  for _ in 0..options.uphill {
    from = rng.below(size)
    to = river.downstream[from]
    if to != sea { river.downstream[to] = u32(from) }
  }

  if options.shuffled { river.shuffled() } else { river }
}

fn check(river: River, loops: [Loop], start: MonotonicTime) {
  middle = Clock.monotonic()
  :ok(_, _, peak) = Process.resource_usage() else panic("the peak memory is unknown")
  expected = sequential.loops(river.downstream)
  Log.line("refusal {(middle - start).ms()} ms, sequential {(Clock.monotonic() - middle).ms()} ms")
  Log.line("{peak / river.areas.size} bytes a reach")

  if loops != expected { panic("the loops differ from the sequential pass's") }
  if peak > 64 * river.areas.size + fixed_bytes { panic("it took too much memory") }
}

fn main() -> u8 {
  options = cli.read<Options>("loops") catch error { return cli.report(error) }
  river = looped(options)
  start = Clock.monotonic()
  {
    if options.divided {
      _ = catchment.divide(river.downstream, river.areas, [])
    } else {
      _ = catchment.measure(river.downstream, river.areas)
    }
  } catch catchment.Refusal(refusal) {
    :has_loops(loops) = refusal else panic("it was refused because {refusal}")
    check(river, loops, start)
    Console.print("refused: {refusal}")
    return 0
  }

  panic("it wasn't refused")
}

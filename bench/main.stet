// Times the contraction on a sample river, and compares its totals with a sequential pass.
//
// The answer goes to standard output, and is the same on every run. Times go to standard error.

import catchment
import cli
import catchment/samples { Shape }
import ./sequential

// Times the contraction on a sample river.
data Options {
  shape: Shape,
  reaches: Reaches,
  shuffled: Bool,  // number the reaches at random
  looped: Bool,    // send the river's mouth into its last reach
  huge: Bool,      // add areas so large that a careless sum would overflow
}

type Reaches = u32 where it >= 2

Options is cli.Cli { shape as "SHAPE", reaches as "REACHES" }

fn sample(options: Options) -> samples.River {
  var river = samples.river(options.shape, options.reaches)
  last = options.reaches - 1
  if options.looped { river.downstream[0] = last }
  if options.huge {
    river.areas[0] -= 1 << 62
    river.areas[last] += 1 << 62
  }

  if options.shuffled { river.shuffled() } else { river }
}

fn main() -> u8 {
  options = cli.read<Options>("bench") catch error { return cli.report(error) }
  river = sample(options)

  start = Clock.monotonic()
  found = catchment.measure(river.downstream, river.areas) catch refusal {
    Console.print("refused: {refusal}")
    return if options.looped { 0 } else { 1 }
  }

  middle = Clock.monotonic()
  expected = sequential.totals(river.downstream, river.areas)
  Log.line(
    "contraction {(middle - start).ms()} ms, sequential {(Clock.monotonic() - middle).ms()} ms"
  )
  if found.totals != expected {
    Console.print("the totals differ from the sequential pass's")
    return 1
  }

  Console.print("{found.rounds} rounds, and every total matches the sequential pass")
  0
}

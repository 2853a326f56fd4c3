// Times the load that the package was tuned for, or one of its networks, as a caller would run it.
// It checks nothing.
//
// The answers go to standard output, and are the same on every run. Times go to standard error.

import catchment
import cli
import ./networks/typical { Typical }

// Times the load that the package was tuned for.
data Options {
  only: Typical?,             // time just this network
  reaches: u32 = 20_000_000,  // the size of each network, apart from the last
}

Options is cli.Cli { only as "--only" }

// Returns the time spent in `measure`.
fn time(network: Typical, reaches: u32, repeats: Int) -> Duration {
  river = typical.river(network, reaches)
  var spent = 0s
  for repeat in 0..repeats {
    start = Clock.monotonic()
    found = catchment.measure(river.downstream, river.areas)
    spent += Clock.monotonic() - start
    if repeat > 0 { continue }

    Console.print("{network.name}: {found.rounds} rounds, totals add up to {sum(found.totals)}")
  }

  Log.line("{network.name}, {reaches} reaches: {(spent / repeats).micros()} us a call")
  spent
}

fn sum(totals: [Int]) -> i128 { totals.sum(total => i128(total)) }

fn main() -> u8 {
  options = cli.read<Options>("load") catch error { return cli.report(error) }
  if options.only is some(network) {
    _ = time(network, options.reaches, repeats: 5)
    return 0
  }

  var spent = 0s
  for network in Typical.all { spent += time(network, options.reaches, repeats: 5) }

  spent += time(:terrain, options.reaches * 5, repeats: 1)
  Log.line("in all: {spent.ms()} ms")
  0
}

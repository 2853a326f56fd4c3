// Times one call, and then a sequential pass that does the same job. It checks nothing.
//
// The answer goes to standard output, and is the same on every run. Costs go to standard error.

import cli
import catchment/samples { River }
import ./peak
import ./sequential
import ./trial { Options, Outcome, Trial }

// Returns none for a refusal that no sequential pass works out.
fn time_sequential(one: Trial, outcome: Outcome) -> Duration? {
  River { downstream, areas } = one.river
  start = Clock.monotonic()
  match outcome {
    :measured(_) => _ = sequential.totals(downstream, areas)
    :divided(_) => {
      totals = sequential.totals(downstream, areas)
      _ = sequential.division(downstream, areas, totals, try one.gauges)
    }
    :refused(:has_loops(_)) => _ = sequential.loops(downstream)
    else => return none
  }

  Clock.monotonic() - start
}

fn main() -> u8 {
  one = Trial.new(cli.read<Options>("bench") catch error { return cli.report(error) })
  start = Clock.monotonic()
  outcome = one.call()
  spent = Clock.monotonic() - start
  Log.line("the call: {spent.ms()} ms, and {peak.bytes() / one.river.areas.size} bytes a reach")

  if time_sequential(one, outcome) is some(time) { Log.line("a sequential pass: {time.ms()} ms") }
  Console.print("{outcome}")
  0
}

// Makes one call on a large network. It fails if the answer or the refusal isn't a sequential
// pass's, or if the call takes too much memory or too many rounds. By itself it checks the
// default network, and the shell scripts here give it many others.
//
// The answer goes to standard output, and is the same on every run. Costs go to standard error.

import catchment { Divided }
import cli
import catchment/samples { River }
import /bench/peak
import /bench/sequential
import /bench/trial { Outcome, Trial }
import ./linear_model { Answer }

// This is the memory that README.md allows one call.
const bytes_per_reach = 64
const bytes_per_subcatchment = 64
const fixed_bytes = 32_000_000  // These are for the runtime and the threads, whatever the size.

// Checks one call on a large network.
data Options {
  trial: trial.Options,
  bytes: u32?,  // allow each reach only this much memory
}

Options is cli.Cli

fn check_memory(reach_count: Size, outcome: Outcome, per_reach: Int) {
  taken = peak.bytes()
  Log.line("{taken / 1_000_000} MB, or {taken / reach_count} bytes a reach")

  subcatchment_count = if outcome is :divided(found) { found.subcatchments.size } else { 0 }
  allowed = per_reach * reach_count + bytes_per_subcatchment * subcatchment_count + fixed_bytes
  if taken > allowed { panic("it took too much memory") }
}

fn check_division(river: River, gauges: [u32], found: Divided) {
  (owners, subcatchments) = sequential.division(river.downstream, river.areas, found.totals, gauges)
  if found.subcatchment_of != owners or found.subcatchments != subcatchments {
    panic("the subcatchments differ from the sequential pass's")
  }

  if found.rounds > 4 * u64(owners.size).bit_width() { panic("it took {found.rounds} rounds") }
}

fn is_expected(outcome: Outcome, expected: Answer) -> Bool {
  match outcome {
    :measured(found) => expected is :totals(totals) and found.totals == totals
    :divided(found) => expected is :totals(totals) and found.totals == totals
    :refused(refusal) => expected is :refused(same) and refusal == same
    :gauges_refused(_) => expected is :totals(_)
  }
}

fn main() -> u8 {
  options = cli.read<Options>("check") catch error { return cli.report(error) }
  one = Trial.new(options.trial)
  outcome = one.call()

  // This comes first, since the sequential passes take memory too.
  check_memory(one.river.areas.size, outcome, options.bytes else bytes_per_reach)
  Console.print("{outcome}")

  if not is_expected(outcome, linear_model.answer(one.river)) { panic("the model disagrees") }
  if outcome is :divided(found) and one.gauges is some(gauges) {
    check_division(one.river, gauges, found)
  }

  // The script that repeats gauges knows which of them should be named.
  if (outcome is :gauges_refused(_)) != options.trial.repeated {
    panic("the gauges should be refused just if they're repeated")
  }

  0
}

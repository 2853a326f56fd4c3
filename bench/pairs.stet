// Makes one call on a network that's built against the hash, so that half of its reaches are
// spliced and half are raked in the first round. Its areas have to be totalled in two halves.
//
// It prints the answer, and fails if the peak memory is more than README.md allows.

import catchment { sea }
import cli
import catchment/samples { River }
import ../core/reach { scramble }
import ./peak

// Measures the network of pairs.
data Options {
  reaches: Reaches,
  divided: Bool,      // call divide, with a gauge on reach 2
  overflowing: Bool,  // give reach 2 as large an area as reach 1, and not its negative
}

type Reaches = u32 where it >= 6 and it % 2 == 0

Options is cli.Cli { reaches as "REACHES" }

// In each pair, the reach with the lower hash flows into the other, which flows into reach 0.
fn pairs(size: u32) -> River {
  var downstream = List<u32>.filled(size, 0), areas = List.filled(size, 1)
  downstream[0] = sea
  for at in 1..size - 1 by 2 {
    if scramble(at) < scramble(at + 1) { downstream[at] = at + 1 } else { downstream[at + 1] = at }
  }

  (areas[1], areas[2]) = (1 << 62, -(1 << 62))
  River { downstream, areas }
}

expect pairs(6).downstream == [sea, 2, 0, 0, 3, 0]

fn print_answer(river: River, is_divided: Bool) {
  if is_divided {
    for one in catchment.divide(river.downstream, river.areas, [2]).subcatchments {
      Console.print("{(one.outlet, one.next, one.reaches, one.own_land, one.whole_land)}")
    }
  } else {
    Console.print("{catchment.measure(river.downstream, river.areas).totals[..5]}")
  }
}

fn main() -> u8 {
  options = cli.read<Options>("pairs") catch error { return cli.report(error) }
  var river = pairs(options.reaches)
  if options.overflowing { river.areas[2] = river.areas[1] }
  print_answer(river, options.divided) catch refusal { Console.print("{refusal}") }
  peak.check(options.reaches)
  0
}

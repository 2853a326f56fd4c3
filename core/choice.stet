// Picks the splices. A reach decides from its neighbours' numbers alone, without reading their
// state.

import ./reach { scramble }

// Whether a reach that has just one tributary is spliced out in this round. It has to outrank both
// of its neighbours, so about a third of a chain goes.
pub fn is_spliced(round: u32, tributary: u32, reach: u32, downstream: u32) -> Bool {
  rank(round, reach) > max(rank(round, tributary), rank(round, downstream))
}

// No two reaches have the same rank in a round, so even a loop keeps shrinking.
fn rank(round: u32, reach: u32) -> u64 { scramble(u64(reach) ^ scramble(round)) }

// In a chain that flows from a to d, the neighbours b and c never go together.
pub proof fn neighbours_never_go_together(round: u32, a: u32, b: u32, c: u32, d: u32) {
  claim not (is_spliced(round, a, b, c) and is_spliced(round, b, c, d))
}

// A loop that has shrunk to one reach stays, so that it's found.
pub proof fn a_loop_never_vanishes(round: u32, reach: u32) {
  claim not is_spliced(round, reach, reach, reach)
}

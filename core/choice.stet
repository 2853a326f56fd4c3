// Picks the splices. A reach decides from its neighbours' numbers alone, without reading their
// state.
//
// Each rule has a lemma, `true_neighbours_never_go_together`, in ledgers.stet or proofs/inner.stet.
// A reach that flows into itself is its own neighbour, so that also shows that it always stays.

import ./reach { scramble }

// Whether a reach that has just one tributary is spliced out in this round. It has to outrank both
// of its neighbours, so about a third of a chain goes.
pub fn is_spliced(round: u32, tributary: u32, reach: u32, downstream: u32) -> Bool {
  rank(round, reach) > max(rank(round, tributary), rank(round, downstream))
}

// No two reaches have the same rank in a round, so even a loop keeps shrinking.
fn rank(round: u32, reach: u32) -> u64 { scramble(u64(reach) ^ scramble(round)) }

// The same rule, for three reaches in one share. Their offsets have 16 bits, so a vector decides
// for many reaches at once.
pub inline fn is_spliced_within(salt: u16, tributary: u16, reach: u16, downstream: u16) -> Bool {
  short_rank(salt, reach) > max(short_rank(salt, tributary), short_rank(salt, downstream))
}

// The part of the hash that's the same for a whole share, which begins at reach `first`.
pub fn share_salt(round: Int, first: u32) -> u16 {
  u16(scramble(u64(first) ^ scramble(u64(round))) >> 48)
}

inline fn short_rank(salt: u16, offset: u16) -> i16 {
  mixed = (offset ^ salt) *% 0x9e3b
  i16.wrap((mixed ^ (mixed >> 7)) *% 0xd6e9)
}

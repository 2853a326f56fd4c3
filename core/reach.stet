// How reaches are numbered, and the hash that the rest of the package draws its chances from.

import ./drainage { Network }

// Stands for the downstream neighbour of a reach that has none. No reach has this number.
pub const sea: u32 = 0xffff_ffff

// Scrambles a number, so that nearby numbers get unrelated results. Each step can be undone, so no
// two numbers get the same one.
pub fn scramble(number: u64) -> u64 {
  first = number *% 0x9e37_79b9_7f4a_7c15
  (first ^ (first >> 32)) *% 0xd6e8_feb8_6659_fd93
}

// A stage met a missing reach, a loop or a sum that doesn't fit. It needn't say which or where,
// since the network is then measured again without stages.
//
// A proof can't follow a parallel pass that edits a list and fails. So such a pass catches this and
// sets its own flag, and the failure comes after the loop.
pub data Setback {}

pub inline fn plus(a: Int, b: Int) -> Int fails Setback { a.checked_add(b) else fail Setback {} }
pub inline fn minus(a: Int, b: Int) -> Int fails Setback { a.checked_sub(b) else fail Setback {} }

// What's left after a stage, with its reaches numbered afresh.
pub data Remainder { downstream: List<u32>, areas: List<Int> }

pub spec fn Remainder.network(self) -> Network {
  require @downstream.size == @areas.size

  Network { downstream: @downstream, areas: @areas }
}

// Gives each reach one of a round's steps, by a hash of its number and the round.
//
// Reaches go in blocks, so that a step reads whole pages. The blocks are in groups that have one
// for each step, and the hash shuffles each group. A reach's *place* is its position by step.

part proofs/schedule

import ./reach { scramble }

// A block has whole words of marks, and an offset in it fits in 16 bits.
pub type BlockBits = Int where 6 <= it <= 16
pub type StepBits = Int where 0 <= it <= 8

pub data Schedule {
  reach_count: u32,
  groups: u32,
  block_bits: BlockBits,
  step_bits: StepBits,
  salt: u32,
}

// A step has about 32 blocks to share among the threads, until they're as large as is useful.
pub fn Schedule.new(reach_count: u32, step_bits: StepBits, round: Int) -> Schedule {
  claim result.covers(reach_count) and result.step_bits == step_bits

  block_bits = (reach_count.bit_width() - step_bits - 5).clamp(6, 11)
  groups = u32(Int(reach_count).ceil_div(1 << (block_bits + step_bits)))
  Schedule { reach_count, groups, block_bits, step_bits, salt: u32(scramble(u64(round)) >> 32) }
}

pub fn Schedule.block_size(self) -> Size { 1 << @block_bits }
pub fn Schedule.step_count(self) -> Size { 1 << @step_bits }
pub fn Schedule.step_size(self) -> Size { Int(@groups) << @block_bits }
pub fn Schedule.place_count(self) -> Size { @step_size() << @step_bits }

pub spec fn Schedule.covers(self, reach_count: Int) -> Bool {
  @reach_count == reach_count and @groups == reach_count.ceil_div(1 << (@block_bits + @step_bits))
}

inline fn Schedule.shuffle(self, group: u32) -> u32 {
  claim result < 1 << @step_bits

  (((group ^ @salt) *% 0x9e37_79b9) >> 24) >> (8 - @step_bits)
}

pub inline fn Schedule.place(self, reach: u32) -> u32 {
  claim result == @place_of(reach)

  proof place_in_bits(self, reach)
  block = reach >> @block_bits
  group = block >> @step_bits
  step = (block ^ @shuffle(group)) & ((u32(1) << @step_bits) - 1)
  ((step * @groups + group) << @block_bits) | (reach & ((u32(1) << @block_bits) - 1))
}

// Where the block that a group has in a step starts and ends. In the last group, it may be empty.
pub fn Schedule.block(self, step: Int, group: Int) -> (Int, Int) {
  require 0 <= step < @step_count(), 0 <= group < @groups
  claim result == (@first_in(step, group), @end_in(step, group))

  proof block_in_bits(self, step, group)
  first = ((group << @step_bits) | (step ^ Int(@shuffle(u32(group))))) << @block_bits
  (min(first, Int(@reach_count)), min(first + @block_size(), Int(@reach_count)))
}

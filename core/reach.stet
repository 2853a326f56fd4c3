// How reaches are numbered, and the hash that the rest of the package draws its chances from.

// Stands for the downstream neighbour of a reach that has none. No reach has this number.
pub const sea: u32 = 0xffff_ffff

// Scrambles a number, so that nearby numbers get unrelated results. Each step can be undone, so no
// two numbers get the same one.
pub fn scramble(number: u64) -> u64 {
  first = number *% 0x9e37_79b9_7f4a_7c15
  (first ^ (first >> 32)) *% 0xd6e8_feb8_6659_fd93
}

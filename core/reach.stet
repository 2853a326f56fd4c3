// How reaches are numbered, and the hash that the rest of the package draws its chances from.

// Stands for the downstream neighbour of a reach that has none. No reach has this number.
pub const sea: u32 = 0xffff_ffff

// Scrambles a number, so that nearby numbers get unrelated results. Each step can be undone, so no
// two numbers get the same one.
pub fn scramble(number: u32) -> u32 {
  first = (number ^ (number >> 16)) *% 0x7feb_352d
  second = (first ^ (first >> 15)) *% 0x846c_a68b
  second ^ (second >> 16)
}

// Reads how much memory the process has taken.

import unix

// The peak of resident memory so far.
pub fn bytes() -> Int {
  :ok(_, _, peak) = Process.resource_usage() else panic("the peak memory is unknown")
  peak
}

pub fn check(reach_count: Size) {
  if bytes() > 64 * reach_count + 32_000_000 { panic("it took too much memory") }
}

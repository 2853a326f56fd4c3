// Reads how much memory the process has taken.

import unix

// The peak of resident memory so far.
pub fn bytes() -> Int {
  :ok(_, _, peak) = Process.resource_usage() else panic("the peak memory is unknown")
  peak
}

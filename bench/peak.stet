// Holds a program that has made one call to the memory that README.md allows.

import unix

const fixed_bytes = 32_000_000  // These are for the runtime and the threads, whatever the size.

pub fn check(reach_count: Size) {
  :ok(_, _, peak) = Process.resource_usage() else panic("the peak memory is unknown")
  Log.line("{peak / 1_000_000} MB, or {peak / reach_count} bytes a reach")
  if peak > 64 * reach_count + fixed_bytes { panic("it took too much memory") }
}

// What one stage hands to the next.

import ./drainage { Network }

// What's left after a stage, with its reaches numbered afresh.
pub data Remainder { downstream: List<u32>, areas: List<Int> }

pub spec fn Remainder.network(self) -> Network {
  require @downstream.size == @areas.size

  Network { downstream: @downstream, areas: @areas }
}

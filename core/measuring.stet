// Chooses how a network is measured. The stages are fast, but give up on a network that has to be
// refused, or whose sums need more than 64 bits. The letters can total or refuse any network.

import parallel
import ../catchment { Catchments, Refusal }
import ./contraction
import ./drainage { are_true_totals, has_all_links }
import ./halves
import ./loops
import ./mail { Sharing }
import ./reach { sea }
import ./refusals { is_true }
import ./stages { Totalled, Tuning }

// Falls back on the letters if no stage suits the network, or one has a setback.
pub fn in_stages(tuning: Tuning, downstream: [u32], areas: [Int]) -> Catchments fails Refusal {
  require downstream.size == areas.size <= sea
  claim if succeeds { are_true_totals(downstream, areas, result.totals) }
  claim if fails Refusal(refusal) { is_true(refusal, downstream, areas) }

  match take (stages.total(tuning, downstream, areas) catch _ { none }) {
    some(Totalled { totals, rounds, .. }) => Catchments { totals, rounds }
    none => by_letters(Sharing.of(u32(downstream.size)), downstream, areas)
  }
}

// Areas that could overflow along the way are totalled in two halves.
pub fn by_letters(sharing: Sharing, downstream: [u32], areas: [Int]) -> Catchments fails Refusal {
  require downstream.size == areas.size == sharing.reach_count
  claim if fails Refusal(refusal) { is_true(refusal, downstream, areas) }
  claim if succeeds { are_true_totals(downstream, areas, result.totals) }

  if parallel.find_where(downstream, next => next != sea and next >= downstream.size)
      is some(from) {
    fail :missing_reach(u32(from), downstream[from])
  }

  if halves.every_sum_fits(areas) {
    return contracted(sharing, downstream, parallel.map(areas, area => area))
  }

  highs = contracted(sharing, downstream, parallel.map(areas, halves.high)).totals
  var catchments = contracted(sharing, downstream, parallel.map(areas, halves.low))
  proof halves.totals_join_up(downstream, areas, areas.map(halves.high), areas.map(halves.low))
  if halves.join_all(highs, edit catchments.totals) is some(at) { fail :total_overflows(u32(at)) }
  catchments
}

fn contracted(sharing: Sharing, downstream: [u32], take areas: List<Int>) -> Catchments
    fails Refusal {
  require downstream.size == areas.size == sharing.reach_count
  claim if has_all_links(downstream) {
    if succeeds {
      are_true_totals(downstream, areas, result.totals)
    } else {
      fails :has_loops(all) and loops.are_all(downstream, all)
    }
  }

  rounds = contraction.accumulate(sharing, downstream, edit areas) catch _ {
    // Only a network that's refused pays for this.
    all = loops.list(downstream)

    // The contraction met a reach that's on a loop, so the list is never empty.
    prove if has_all_links(downstream) { not all.is_empty() }
    fail :has_loops(all)
  }

  Catchments { totals: areas, rounds }
}

// Totals the land that drains through every reach of a river network, on all cores.
//
//     catchments = catchment.measure([catchment.sea, 0, 0], [5, 2, 3])
//     expect catchments.totals == [10, 2, 3]

pub module

import parallel
import ./core/contraction { Loop }
import ./core/drainage
import ./core/halves
import ./core/mail { Division }
import ./core/reach
import ./core/stages { Totalled, Tuning }

// The downstream neighbour of a reach that has none, such as a river's mouth.
pub const sea: u32 = reach.sea

pub data Catchments {
  totals: List<Int>,  // For each reach, its own area plus that of every reach upstream.
  rounds: Int,        // How many rounds the contraction took.
}

pub type Refusal =
  | sizes_differ(links: Int, areas: Int)
  | too_many_reaches(count: Int)
  | missing_reach(from: u32, to: u32)  // `from` is the first reach that has such a link.
  | has_loop(through: u32)  // `through` is on the loop, and not just upstream of it.
  | total_overflows(at: u32)  // `at` is the first reach whose true total doesn't fit in an Int.

Refusal is Shown {
  fn text(self) -> Text {
    match self {
      :sizes_differ(links, areas) => "there are {links} downstream links, but {areas} areas"
      :too_many_reaches(count) => "there are {count} reaches, but only {sea} can be numbered"
      :missing_reach(from, to) => "reach {from} flows into reach {to}, which doesn't exist"
      :has_loop(through) => "reach {through} flows back into itself"
      :total_overflows(at) => "the total for reach {at} doesn't fit in 64 bits"
    }
  }
}

// Reaches are numbered from 0, in any order. Reach r flows into `downstream[r]`, which may be
// `sea`, and its own patch of land is `areas[r]`. The result, or the refusal, depends only on those
// lists.
pub fn measure(downstream: [u32], areas: [Int]) -> Catchments fails Refusal {
  tested claim if succeeds { drainage.adds_up(downstream, areas, result.totals) }

  if downstream.size != areas.size { fail :sizes_differ(downstream.size, areas.size) }
  if u32.of(downstream.size) is none { fail :too_many_reaches(downstream.size) }
  measure_in_stages(Tuning {}, downstream, areas)
}

// The stages give up on a network that has to be refused, or whose sums need more than 64 bits.
fn measure_in_stages(tuning: Tuning, downstream: [u32], areas: [Int]) -> Catchments fails Refusal {
  match take (stages.total(tuning, downstream, areas) catch _ { none }) {
    some(Totalled { totals, rounds, .. }) => Catchments { totals, rounds }
    none => measure_in_shares(Division.of(u32(downstream.size)), downstream, areas)
  }
}

fn measure_in_shares(division: Division, downstream: [u32], areas: [Int]) -> Catchments
    fails Refusal {
  if parallel.find_where(downstream, next => next != sea and next >= downstream.size)
      is some(from) {
    fail :missing_reach(u32(from), downstream[from])
  }

  if halves.every_sum_fits(areas) {
    return contracted(division, downstream, parallel.map(areas, area => area))
  }

  highs = contracted(division, downstream, parallel.map(areas, halves.high)).totals
  var catchments = contracted(division, downstream, parallel.map(areas, halves.low))
  catchments.totals.parallel_each((at, edit total) => {
    total = halves.joined(highs[at], total) else fail Refusal.total_overflows(u32(at))
  })

  catchments
}

fn contracted(division: Division, downstream: [u32], take areas: List<Int>) -> Catchments
    fails Refusal {
  rounds = contraction.accumulate(division, downstream, edit areas) catch Loop(found) {
    fail :has_loop(found.reach)
  }

  Catchments { totals: areas, rounds }
}

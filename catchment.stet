// Totals the land that drains through every reach of a river network, on all cores.
//
//     catchments = catchment.measure([catchment.sea, 0, 0], [5, 2, 3])
//     expect catchments.totals == [10, 2, 3]

pub module

import parallel
import ./core/contraction { Loop }
import ./core/mail { Division }
import ./core/reach

// The downstream neighbour of a reach that has none, such as a river's mouth.
pub const sea: u32 = reach.sea

pub data Catchments {
  totals: List<Int>,  // For each reach, its own area plus that of every reach upstream.
  rounds: Int,        // How many rounds the contraction took.
}

pub type Refusal =
  | sizes_differ(links: Int, areas: Int)
  | too_many_reaches(count: Int)
  | missing_reach(from: u32, to: u32)  // `from` is the first reach that has such a link.
  | has_loop(through: u32)             // `through` is on the loop, and not just upstream of it.

Refusal is Shown {
  fn text(self) -> Text {
    match self {
      :sizes_differ(links, areas) => "there are {links} downstream links, but {areas} areas"
      :too_many_reaches(count) => "there are {count} reaches, but only {sea} can be numbered"
      :missing_reach(from, to) => "reach {from} flows into reach {to}, which doesn't exist"
      :has_loop(through) => "reach {through} flows back into itself"
    }
  }
}

// Reaches are numbered from 0, in any order. Reach r flows into `downstream[r]`, which may be
// `sea`, and its own patch of land is `areas[r]`. The result, or the refusal, depends only on those
// lists.
pub fn measure(downstream: [u32], areas: [Int]) -> Catchments fails Refusal {
  if downstream.size != areas.size { fail :sizes_differ(downstream.size, areas.size) }
  reach_count = u32.of(downstream.size) else fail :too_many_reaches(downstream.size)
  measure_in_shares(Division.of(reach_count), downstream, areas)
}

fn measure_in_shares(division: Division, downstream: [u32], areas: [Int]) -> Catchments
    fails Refusal {
  if parallel.find_where(downstream, next => next != sea and next >= downstream.size)
      is some(from) {
    fail :missing_reach(u32(from), downstream[from])
  }

  var totals = parallel.map(areas, area => area)
  rounds = contraction.accumulate(division, downstream, edit totals) catch Loop(found) {
    fail :has_loop(found.reach)
  }

  Catchments { totals, rounds }
}

// What it means for a refusal to be true. These are words for the claims on `measure` and `divide`,
// and none of them is in a built program.

import ../catchment { GaugeRefusal, Refusal }
import ./drainage { has_all_links, is_missing, is_sound, true_total }
import ./loops
import ./outlets
import ./partition { all_exist, are_outlets, are_owners }
import ./reach { sea }

// No refusal applies to this network.
pub spec fn is_measurable(downstream: [u32], areas: [Int]) -> Bool {
  downstream.size == areas.size
    and is_sound(downstream)
    and have_room(downstream, areas, areas.size)
}

// Whether the true totals of the first `count` reaches fit in an Int.
spec fn have_room(downstream: [u32], areas: [Int], count: Int) -> Bool {
  every at in 0..count {
    Int.min_value() <= true_total(downstream, areas, at) <= Int.max_value()
  }
}

// The refusal says something true, and no refusal that comes before it applies.
pub spec fn is_true(refusal: Refusal, downstream: [u32], areas: [Int]) -> Bool {
  is_numbered = downstream.size == areas.size <= sea
  match refusal {
    :sizes_differ(links, count) =>
      links == downstream.size and count == areas.size and links != count
    :too_many_reaches(count) => downstream.size == areas.size == count and count > sea
    :missing_reach(from, to) => {
      is_numbered
        and downstream.get(from) == to
        and is_missing(downstream, to)
        and every next in downstream[..from] { not is_missing(downstream, next) }
    }
    :has_loops(all) => is_numbered and has_all_links(downstream) and loops.are_all(downstream, all)
    :total_overflows(at) => {
      is_numbered
        and is_sound(downstream)
        and at < areas.size
        and have_room(downstream, areas, at)
        and not have_room(downstream, areas, at + 1)
    }
  }
}

// The same for a fault in the gauges, on a network that can be measured.
pub spec fn is_true_of_gauges(
  refusal: GaugeRefusal,
  downstream: [u32],
  areas: [Int],
  gauges: [u32],
) -> Bool {
  match refusal {
    :misplaced_gauge(position, at) =>
      gauges.get(position) == at and at >= areas.size and all_exist(areas.size, gauges[..position])
    :repeated_gauge(position, earlier) =>
      all_exist(areas.size, gauges) and outlets.is_first_repeat(gauges, position, earlier)
    :own_land_overflows(number) => any layout: Layout {
      layout.first_overflows(downstream, areas, gauges, number)
    }
  }
}

// Each subcatchment's outlet, and each reach's subcatchment.
pub spec data Layout { outlets: List<u32>, owners: List<u32> }

// This is how the gauges divide the network, and `number` is the first whose own land doesn't fit.
pub spec fn Layout.first_overflows(
  self,
  downstream: [u32],
  areas: [Int],
  gauges: [u32],
  number: Int,
) -> Bool {
  are_outlets(downstream, gauges, @outlets)
    and are_owners(downstream, @outlets, @owners)
    and every k in 0..number + 1 {
      (Int.min_value() <= drainage.inflow(@owners, areas, k) <= Int.max_value()) == (k < number)
    }
}

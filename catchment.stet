// Totals the land that drains through every reach of a river network, and divides it among the
// network's gauges, on all cores.
//
//     catchments = catchment.measure([catchment.sea, 0, 0], [5, 2, 3])
//     expect catchments.totals == [10, 2, 3]
//
// The words in the claims are defined in core/drainage.stet, loops.stet, partition.stet and
// refusals.stet.

pub module

import parallel
import ./core/drainage { are_true_totals, is_missing, is_sound }
import ./core/jumping { Assigned }
import ./core/loops
import ./core/mail { Sharing }
import ./core/measuring
import ./core/outlets { Repeat }
import ./core/partition { are_links, are_outlets, are_owners, meets_first }
import ./core/reach
import ./core/refusals { Layout, is_measurable, is_true, is_true_of_gauges }
import ./core/stages { Tuning }
import ./core/tallies

// The downstream neighbour of a reach that has none, such as a river's mouth.
pub const sea: u32 = reach.sea

pub data Catchments {
  totals: List<Int>,  // For each reach, its own area plus that of every reach upstream.
  rounds: Int,        // How many rounds the contraction took.
}

// Has the `lowest` reach that's on a loop, and its `length`, which is how many reaches are.
pub type Loop = loops.Loop
pub type Loops = List<Loop> where not it.is_empty()

pub type Refusal =
  | sizes_differ(links: Int, areas: Int)
  | too_many_reaches(count: Int)
  | missing_reach(from: u32, to: u32)  // `from` is the first reach that has such a link.
  | has_loops(loops: Loops)  // All of them, by rising lowest reach.
  | total_overflows(at: u32)  // `at` is the first reach whose true total doesn't fit in an Int.

Refusal is Shown {
  fn text(self) -> Text {
    match self {
      :sizes_differ(links, areas) => "there are {links} downstream links, but {areas} areas"
      :too_many_reaches(count) => "there are {count} reaches, but only {sea} can be numbered"
      :missing_reach(from, to) => "reach {from} flows into reach {to}, which doesn't exist"
      :has_loops(all) => {
        Loop { lowest, length } = all[0]
        reaches = if length == 1 { "reach" } else { "reaches" }
        first = "reach {lowest} is on a loop of {length} {reaches}"
        if all.size == 1 { first } else { "{first}, the first of {all.size} loops" }
      }
      :total_overflows(at) => "the total for reach {at} doesn't fit in 64 bits"
    }
  }
}

// Reaches are numbered from 0, in any order. Reach r flows into `downstream[r]`, which may be
// `sea`, and its own patch of land is `areas[r]`. The result, or the refusal, depends only on those
// lists.
pub fn measure(downstream: [u32], areas: [Int]) -> Catchments fails Refusal {
  // Each total is the sum of every patch whose water passes through that reach.
  claim if succeeds { are_true_totals(downstream, areas, result.totals) }

  // No land is lost or counted twice on its way to the sea.
  claim if succeeds {
    drainage.inflow(downstream, result.totals, sea) == areas.sum()
  }

  // A network with a loop or a missing reach is refused.
  claim if any at, next in downstream {
    is_missing(downstream, next) or drainage.is_on_loop(downstream, at)
  } {
    fails
  }

  // Every refusal is true.
  claim if fails Refusal(refusal) { is_true(refusal, downstream, areas) }

  // No loop is left for a later run to find, none is listed twice, and no other reach is blamed.
  claim if fails :has_loops(all) { loops.have_each_once(downstream, all) }

  // A sound network is never refused, as long as its totals fit.
  claim if is_measurable(downstream, areas) { succeeds }

  // Tests check this on their own calls too, in case the definitions above have a slip.
  tested claim if succeeds { drainage.adds_up(downstream, areas, result.totals) }

  // The proofs are about calls that return. Some indexes and sums are checked only as it runs.
  tested claim never panics

  if downstream.size != areas.size { fail :sizes_differ(downstream.size, areas.size) }
  if u32.of(downstream.size) is none { fail :too_many_reaches(downstream.size) }
  proof if is_sound(downstream) {
    drainage.all_land_gets_to_the_sea(downstream, areas)
    prove every at in 0..areas.size {
      not is_missing(downstream, downstream[at]) and not drainage.is_on_loop(downstream, at)
    } by {
      drainage.a_sound_network_has_no_fault(downstream, at)
    }
  }

  // A true list of the loops has each of them once.
  prove every all: Loops {
    if loops.are_all(downstream, all) { loops.have_each_once(downstream, all) }
  } by {
    loops.each_is_listed_once(downstream, all)
  }

  measuring.in_stages(Tuning {}, downstream, areas)
}

// An outlet is a reach that has a gauge or flows into the sea. Its subcatchment has the reaches
// whose water meets it before any other outlet.
pub data Subcatchment {
  outlet: u32,
  next: u32,        // The subcatchment that it flows into, or `sea`.
  reaches: Int,     // How many it has, including the outlet.
  own_land: Int,    // The sum of those reaches' areas.
  whole_land: Int,  // The total at its outlet.
}

pub data Divided {
  totals: List<Int>,                  // For each reach, as `measure` gives them.
  subcatchment_of: List<u32>,         // For each reach, its position in `subcatchments`.
  subcatchments: List<Subcatchment>,  // The gauges' in order, and then the ungauged mouths'.
  rounds: Int,                        // The contraction's, and those that found the outlets.
}

// A position is in the list of gauges. Each case names the first one, or the lowest subcatchment.
pub type GaugeRefusal =
  | misplaced_gauge(position: Int, reach: u32)  // `reach` doesn't exist, or is `sea`.
  | repeated_gauge(position: Int, earlier: Int)
  | own_land_overflows(subcatchment: u32)

GaugeRefusal is Shown {
  fn text(self) -> Text {
    match self {
      :misplaced_gauge(position, at) if at == sea =>
        "the gauge at position {position} is on the sea, which isn't a reach"
      :misplaced_gauge(position, at) =>
        "the gauge at position {position} is on reach {at}, which doesn't exist"
      :repeated_gauge(position, earlier) =>
        "the gauge at position {position} is on the same reach as the one at position {earlier}"
      :own_land_overflows(number) => "subcatchment {number}'s own land doesn't fit in 64 bits"
    }
  }
}

// Measures a network, and divides it into subcatchments. Each gauge is a reach's number, and stands
// at that reach's lower end. Whatever `measure` refuses comes first. The result, or the refusal,
// depends only on the three lists.
pub fn divide(downstream: [u32], areas: [Int], gauges: [u32]) -> Divided
    fails Refusal | GaugeRefusal {
  claim if succeeds { are_true_totals(downstream, areas, result.totals) }

  // The subcatchments are the gauges' in order, and then the ungauged mouths'.
  claim if succeeds { are_outlets(downstream, gauges, result.outlets()) }

  // Each reach is in the subcatchment of the first outlet that its water meets.
  claim if succeeds {
    are_owners(downstream, result.outlets(), result.subcatchment_of)
  }

  claim if succeeds {
    every at, number in result.subcatchment_of {
      meets_first(downstream, result.outlets(), at, number)
    }
  }

  // All that's said of a subcatchment is true.
  claim if succeeds {
    are_links(downstream, result.outlets(), result.subcatchment_of, result.links())
  }

  claim if succeeds {
    every number, one in result.subcatchments {
      one.reaches == result.subcatchment_of.count(owner => owner == number)
        and one.own_land == drainage.inflow(result.subcatchment_of, areas, number)
        and one.whole_land == result.totals[one.outlet]
    }
  }

  // The subcatchments make a sound network, in which their own land totals to their whole land.
  claim if succeeds {
    are_true_totals(
      result.links(),
      result.subcatchments.map(one => one.own_land),
      result.subcatchments.map(one => one.whole_land),
    )
  }

  // Whatever `measure` refuses is refused in the same words.
  claim if measure(downstream, areas) fails Refusal(refusal) {
    fails Refusal(same) and same == refusal
  }

  // Every refusal is true, and is the first that applies.
  claim if fails Refusal(refusal) { is_true(refusal, downstream, areas) }
  claim if fails GaugeRefusal(refusal) {
    is_measurable(downstream, areas) and is_true_of_gauges(refusal, downstream, areas, gauges)
  }

  // Wherever the gauges stand, they add at most one round for each bit of the network's size.
  claim if succeeds {
    jumping.are_few(result.rounds - measure(downstream, areas).rounds, downstream.size)
  }

  tested claim never panics

  // This may take all of the memory that the reaches are allowed, so nothing else is held yet.
  Catchments { totals, rounds } = measure(downstream, areas)
  if parallel.find_where(gauges, at => at >= downstream.size) is some(position) {
    fail GaugeRefusal.misplaced_gauge(position, gauges[position])
  }

  sharing = Sharing.of(u32(downstream.size))
  listed = outlets.list(sharing, downstream, gauges) catch Repeat(repeat) {
    fail GaugeRefusal.repeated_gauge(repeat.position, repeat.earlier)
  }

  Assigned { subcatchment_of, rounds: jumps } = jumping.assign(sharing, downstream, listed)
  own = tallies.of(sharing, Sharing.of(u32(listed.size)), subcatchment_of, areas)
  if parallel.find_where(own, tally => Int.of(tally.land) is none) is some(number) {
    prove Layout { outlets: listed, owners: subcatchment_of }.first_overflows(
      downstream, areas, gauges, number,
    )
    fail GaugeRefusal.own_land_overflows(u32(number))
  }

  subcatchments = parallel.filled_by(listed.size, number => {
    outlet = listed[number]
    Subcatchment {
      outlet,
      next: if downstream[outlet] == sea { sea } else { subcatchment_of[downstream[outlet]] },
      reaches: own[number].reaches,
      own_land: Int(own[number].land),
      whole_land: totals[outlet],
    }
  })

  prove subcatchments.map(one => one.outlet) == listed
  proof partition.an_owner_is_met_first(downstream, listed, subcatchment_of)
  proof partition.subcatchments_keep_the_totals(
    downstream,
    areas,
    listed,
    subcatchment_of,
    subcatchments.map(one => one.next),
    subcatchments.map(one => one.own_land),
  )
  Divided { totals, subcatchment_of, subcatchments, rounds: rounds + jumps }
}

pub spec fn Divided.outlets(self) -> [u32] { @subcatchments.map(one => one.outlet) }
pub spec fn Divided.links(self) -> [u32] { @subcatchments.map(one => one.next) }

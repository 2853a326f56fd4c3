// What the claims about subcatchments mean. None of this is in a built program, and none of it
// depends on how a network is divided.

part proofs/partition

import ./drainage { flows_to, inflow, is_sound, true_total }
import ./reach { sea }

pub spec fn all_exist(reach_count: Int, listed: [u32]) -> Bool {
  every at in listed { at < reach_count }
}

pub spec fn are_distinct(listed: [u32]) -> Bool {
  every j in 0..listed.size {
    every i in 0..j { listed[i] != listed[j] }
  }
}

pub spec fn is_among(listed: [u32], at: Int) -> Bool {
  any one in listed { one == at }
}

// These are different reaches, and every mouth is among them.
pub spec fn can_divide(downstream: [u32], outlets: [u32]) -> Bool {
  all_exist(downstream.size, outlets)
    and are_distinct(outlets)
    and every at, next in downstream { next != sea or is_among(outlets, at) }
}

// The gauges in the caller's order, and then the other mouths by rising number.
pub spec fn are_outlets(downstream: [u32], gauges: [u32], outlets: [u32]) -> Bool {
  can_divide(downstream, outlets)
    and gauges.size <= outlets.size
    and outlets[..gauges.size] == gauges
    and (every k in gauges.size..outlets.size { downstream[outlets[k]] == sea })
    and every k in gauges.size + 1..outlets.size { outlets[k - 1] < outlets[k] }
}

// An outlet is in its own subcatchment, and any other reach is in its downstream neighbour's.
pub spec fn are_owners(downstream: [u32], outlets: [u32], owners: [u32]) -> Bool {
  owners.size == downstream.size
    and (every number, outlet in outlets { outlet < owners.size and owners[outlet] == number })
    and every at, next in downstream { is_among(outlets, at) or owners.get(next) == owners[at] }
}

// A reach's water meets that outlet, and any other that it meets is further downstream.
pub spec fn meets_first(downstream: [u32], outlets: [u32], at: Int, number: Int) -> Bool {
  0 <= number < outlets.size
    and flows_to(downstream, at, outlets[number])
    and every other in outlets {
      if flows_to(downstream, at, other) { flows_to(downstream, outlets[number], other) }
    }
}

// Each subcatchment flows into the one that has the reach below its outlet, or into the sea.
pub spec fn are_links(downstream: [u32], outlets: [u32], owners: [u32], links: [u32]) -> Bool {
  links.size == outlets.size and every number, outlet in outlets {
    outlet < downstream.size
      and if downstream[outlet] == sea {
        links[number] == sea
      } else {
        owners.get(downstream[outlet]) == links[number]
      }
  }
}

pub spec fn is_divided(downstream: [u32], outlets: [u32], owners: [u32], links: [u32]) -> Bool {
  is_sound(downstream)
    and can_divide(downstream, outlets)
    and are_owners(downstream, outlets, owners)
    and are_links(downstream, outlets, owners, links)
}

// The subcatchments make a sound network, whose totals are those at their outlets.
pub proof fn subcatchments_keep_the_totals(
  downstream: [u32],
  areas: [Int],
  outlets: [u32],
  owners: [u32],
  links: [u32],
  lands: [Int],
) {
  require is_divided(downstream, outlets, owners, links)
  require areas.size == downstream.size, lands.size == outlets.size
  require every number, land in lands { land == inflow(owners, areas, number) }
  claim is_sound(links)
  claim every number, outlet in outlets {
    true_total(links, lands, number) == true_total(downstream, areas, outlet)
  } by {
    prove every at, owner in owners {
      flows_to(links, owner, number) == flows_to(downstream, at, outlet)
    } by {
      water_takes_the_same_course(downstream, outlets, owners, links, at, number, outlet)
    }

    land_adds_up_by_owner(downstream, areas, owners, links, lands, number, outlet)
  }

  an_owner_is_met_first(downstream, outlets, owners)
  a_longer_list_has_a_repeat(downstream.size, outlets)
  prove every number in 0..links.size { flows_to(links, number, sea) } by {
    water_takes_the_same_course(downstream, outlets, owners, links, outlets[number], sea, sea)
  }
}

// What the claims about subcatchments mean. None of this is in a built program, and none of it
// depends on how a network is divided.

import ./drainage { flows_to, is_sound }
import ./reach { sea }

pub spec fn all_exist(reach_count: Int, listed: [u32]) -> Bool {
  every at in listed { at < reach_count }
}

pub spec fn are_distinct(listed: [u32]) -> Bool {
  every j in 0..listed.size {
    every i in 0..j { listed[i] != listed[j] }
  }
}

pub spec fn is_among(listed: [u32], at: Int) -> Bool {
  any one in listed { one == at }
}

// These are different reaches, and every mouth is among them.
pub spec fn can_divide(downstream: [u32], outlets: [u32]) -> Bool {
  all_exist(downstream.size, outlets)
    and are_distinct(outlets)
    and every at, next in downstream { next != sea or is_among(outlets, at) }
}

// The gauges in the caller's order, and then the other mouths by rising number.
pub spec fn are_outlets(downstream: [u32], gauges: [u32], outlets: [u32]) -> Bool {
  can_divide(downstream, outlets)
    and gauges.size <= outlets.size
    and outlets[..gauges.size] == gauges
    and (every k in gauges.size..outlets.size { downstream[outlets[k]] == sea })
    and every k in gauges.size + 1..outlets.size { outlets[k - 1] < outlets[k] }
}

// An outlet is in its own subcatchment, and any other reach is in its downstream neighbour's.
pub spec fn are_owners(downstream: [u32], outlets: [u32], owners: [u32]) -> Bool {
  owners.size == downstream.size
    and (every number, outlet in outlets { outlet < owners.size and owners[outlet] == number })
    and every at, next in downstream { is_among(outlets, at) or owners.get(next) == owners[at] }
}

// A reach's water meets that outlet, and any other that it meets is further downstream.
pub spec fn meets_first(downstream: [u32], outlets: [u32], at: Int, number: Int) -> Bool {
  0 <= number < outlets.size
    and flows_to(downstream, at, outlets[number])
    and every other in outlets {
      if flows_to(downstream, at, other) { flows_to(downstream, outlets[number], other) }
    }
}

pub proof fn an_owner_is_met_first(downstream: [u32], outlets: [u32], owners: [u32]) {
  require is_sound(downstream), are_owners(downstream, outlets, owners)
  claim every at, number in owners { meets_first(downstream, outlets, at, number) } by {
    drainage.holds_upstream(downstream, from => is_met_first(downstream, outlets, owners, from), at)
  }

  prove every from, to in downstream {
    if is_met_first(downstream, outlets, owners, to) {
      is_met_first(downstream, outlets, owners, from)
    }
  } by {
    prove every other in outlets {
      flows_to(downstream, from, other) == (from == other or flows_to(downstream, to, other))
    } by {
      drainage.flows_on(downstream, from, other)
    }
  }
}

spec fn is_met_first(downstream: [u32], outlets: [u32], owners: [u32], at: Int) -> Bool {
  not 0 <= at < owners.size or meets_first(downstream, outlets, at, owners[at])
}

pub proof fn a_longer_list_has_a_repeat(reach_count: Int, listed: [u32]) {
  require reach_count >= 0, all_exist(reach_count, listed), are_distinct(listed)
  claim listed.size <= reach_count

  pigeonhole_in_range(listed, at => at, 0, reach_count)
}

// What the claims about subcatchments mean. None of this is in a built program, and none of it
// depends on how a network is divided.

import ./reach { sea }

pub spec fn all_exist(reach_count: Int, listed: [u32]) -> Bool {
  every at in listed { at < reach_count }
}

pub spec fn are_distinct(listed: [u32]) -> Bool {
  every j in 0..listed.size { every i in 0..j { listed[i] != listed[j] } }
}

pub spec fn is_among(listed: [u32], at: Int) -> Bool { any one in listed { one == at } }

// The gauges in the caller's order, and then the other mouths by rising number, each just once.
pub spec fn are_outlets(downstream: [u32], gauges: [u32], outlets: [u32]) -> Bool {
  all_exist(downstream.size, outlets)
    and are_distinct(outlets)
    and gauges.size <= outlets.size
    and outlets[..gauges.size] == gauges
    and (every k in gauges.size..outlets.size { downstream[outlets[k]] == sea })
    and (every k in gauges.size + 1..outlets.size { outlets[k - 1] < outlets[k] })
    and every at, next in downstream { next != sea or is_among(outlets, at) }
}

pub proof fn a_longer_list_has_a_repeat(reach_count: Int, listed: [u32]) {
  require reach_count >= 0, all_exist(reach_count, listed), are_distinct(listed)
  claim listed.size <= reach_count

  pigeonhole_in_range(listed, at => at, 0, reach_count)
}

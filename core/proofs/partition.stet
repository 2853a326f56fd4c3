// Lemmas about outlets, and about the network that their subcatchments make.

part of partition

pub proof fn an_owner_is_met_first(downstream: [u32], outlets: [u32], owners: [u32]) {
  require is_sound(downstream), are_owners(downstream, outlets, owners)
  claim every at, number in owners { meets_first(downstream, outlets, at, number) } by {
    drainage.holds_upstream(downstream, from => is_met_first(downstream, outlets, owners, from), at)
  }

  prove every from, to in downstream {
    if is_met_first(downstream, outlets, owners, to) {
      is_met_first(downstream, outlets, owners, from)
    }
  } by {
    prove every other in outlets {
      flows_to(downstream, from, other) == (from == other or flows_to(downstream, to, other))
    } by {
      drainage.flows_on(downstream, from, other)
    }
  }
}

spec fn is_met_first(downstream: [u32], outlets: [u32], owners: [u32], at: Int) -> Bool {
  not 0 <= at < owners.size or meets_first(downstream, outlets, at, owners[at])
}

pub proof fn a_longer_list_has_a_repeat(reach_count: Int, listed: [u32]) {
  require reach_count >= 0, all_exist(reach_count, listed), are_distinct(listed)
  claim listed.size <= reach_count

  pigeonhole_in_range(listed, at => at, 0, reach_count)
}

// A reach's water gets to `outlet` just if its subcatchment's gets to `number`.
spec fn courses_agree(
  downstream: [u32],
  owners: [u32],
  links: [u32],
  at: Int,
  number: Int,
  outlet: Int,
) -> Bool {
  flows_to(links, owners.get(at) else sea, number) == flows_to(downstream, at, outlet)
}

proof fn water_takes_the_same_course(
  downstream: [u32],
  outlets: [u32],
  owners: [u32],
  links: [u32],
  at: Int,
  number: Int,
  outlet: Int,
) {
  require is_divided(downstream, outlets, owners, links), 0 <= at < downstream.size
  require number == outlet == sea or (0 <= number < outlets.size and outlets[number] == outlet)
  claim courses_agree(downstream, owners, links, at, number, outlet)

  a_longer_list_has_a_repeat(downstream.size, outlets)
  drainage.flows_on(downstream, sea, outlet)

  // The link from an outlet is also its subcatchment's, and any other stays within a subcatchment.
  prove every from, to in downstream {
    if courses_agree(downstream, owners, links, to, number, outlet) {
      courses_agree(downstream, owners, links, from, number, outlet)
    }
  } by {
    an_owner_is_met_first(downstream, outlets, owners)
    drainage.flows_on(downstream, from, outlet)
    drainage.flows_on(links, owners[from], number)
    cases is_among(outlets, from)
  }

  drainage.holds_upstream(
    downstream,
    from => courses_agree(downstream, owners, links, from, number, outlet),
    at,
  )
}

proof fn land_adds_up_by_owner(
  downstream: [u32],
  areas: [Int],
  owners: [u32],
  links: [u32],
  lands: [Int],
  number: Int,
  outlet: Int,
) {
  require owners.size == areas.size, all_exist(lands.size, owners)
  require every k, land in lands { land == inflow(owners, areas, k) }
  require every at, owner in owners {
    flows_to(links, owner, number) == flows_to(downstream, at, outlet)
  }

  claim true_total(links, lands, number) == true_total(downstream, areas, outlet)

  reaches = range_list(0, areas.size)
  numbers = range_list(0, lands.size)
  prove every at in 0..areas.size {
    numbers.sum(k => passed_on(areas, owners, links, at, k, number))
      == if flows_to(downstream, at, outlet) { areas[at] } else { 0 }
  } by {
    drainage.sum_of_one(
      0,
      lands.size,
      owners[at],
      k => passed_on(areas, owners, links, at, k, number),
    )
  }

  sum_by_rows_or_columns(
    reaches,
    numbers,
    (at, k) => passed_on(areas, owners, links, at, k, number),
    at => if flows_to(downstream, at, outlet) { areas.get(at) else 0 } else { 0 },
    k => if flows_to(links, k, number) { lands.get(k) else 0 } else { 0 },
  )
}

// How much of a reach's area subcatchment `from` has as its own, and sends through `to`.
spec fn passed_on(areas: [Int], owners: [u32], links: [u32], at: Int, from: Int, to: Int) -> Int {
  if flows_to(links, from, to) { drainage.flow(owners, areas, at, from) } else { 0 }
}

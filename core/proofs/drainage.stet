// Lemmas about where water goes, and about sums of tributaries.

part of drainage

pub proof fn flows_after(downstream: [u32], from: Int, count: Count) {
  claim flows_to(downstream, from, after(downstream, from, count.links))
}

// Water is where it starts, and then wherever its downstream neighbour's water goes.
pub proof fn flows_on(downstream: [u32], from: Int, to: Int) {
  claim flows_to(downstream, from, to)
    == (from == to or (is_reach(downstream, from) and flows_to(downstream, downstream[from], to)))

  flows_after(downstream, from, Count { links: 0 })
  unfold flows_to(downstream, from, to)
  if is_reach(downstream, from) {
    next = downstream[from]
    unfold flows_to(downstream, next, to)
    prove every count: Count {
      if after(downstream, next, count.links) == to { flows_to(downstream, from, to) }
    } by {
      flows_after(downstream, from, Count { links: max(count.links, 0) + 1 })
    }

    prove every count: Count {
      if after(downstream, from, count.links) == to { from == to or flows_to(downstream, next, to) }
    } by {
      flows_after(downstream, next, Count { links: count.links - 1 })
    }
  }
}

// Water has just one course, so of two places on it, one flows to the other.
proof fn one_course_for(downstream: [u32], from: Int, links: Int, other: Int) {
  decreases max(links, 0)

  spec one = after(downstream, from, links)
  claim if flows_to(downstream, one, other) { flows_to(downstream, from, other) }
  claim if flows_to(downstream, from, other) {
    flows_to(downstream, one, other) or flows_to(downstream, other, one)
  }

  flows_on(downstream, from, other)
  if links > 0 and is_reach(downstream, from) {
    one_course_for(downstream, downstream[from], links - 1, other)
  }
}

pub proof fn one_course(downstream: [u32], from: Int, one: Int, other: Int) {
  require flows_to(downstream, from, one)

  spec holds = (not flows_to(downstream, one, other) or flows_to(downstream, from, other))
    and (not flows_to(downstream, from, other)
      or flows_to(downstream, one, other)
      or flows_to(downstream, other, one))
  claim holds

  prove every count: Count {
    if after(downstream, from, count.links) == one { holds }
  } by {
    one_course_for(downstream, from, count.links, other)
  }
}

proof fn a_loop_goes_on_for(downstream: [u32], at: Int, links: Int) {
  require is_on_loop(downstream, at)
  decreases max(links, 0)
  claim is_on_loop(downstream, after(downstream, at, links))

  if links > 0 {
    next = downstream[at]
    flows_on(downstream, next, at)
    if next != at { one_course(downstream, downstream[next], at, next) }
    a_loop_goes_on_for(downstream, next, links - 1)
  }
}

pub proof fn a_loop_has_no_way_out(downstream: [u32], at: Int, to: Int) {
  require is_on_loop(downstream, at), flows_to(downstream, at, to)
  claim is_on_loop(downstream, to)

  prove every count: Count { is_on_loop(downstream, after(downstream, at, count.links)) } by {
    a_loop_goes_on_for(downstream, at, count.links)
  }
}

// This falls on the way upstream, unless there's a loop.
pub spec fn basin_size(downstream: [u32], at: Int) -> Int {
  opaque

  claim result >= 0

  range_list(0, downstream.size).count(from => flows_to(downstream, from, at))
}

proof fn fewer_pass(end: Int, odd_one: Int, narrow: fn(Int) -> Bool, wide: fn(Int) -> Bool) {
  require end >= 0,
    every k in 0..end {
      if narrow(k) { wide(k) }
    }

  decreases end
  claim range_list(0, end).count(narrow)
      + Int(0 <= odd_one < end and wide(odd_one) and not narrow(odd_one))
    <= range_list(0, end).count(wide)

  if end > 0 { fewer_pass(end - 1, odd_one, narrow, wide) }
}

pub proof fn basins_shrink_upstream(downstream: [u32], from: Int, at: Int) {
  require is_reach(downstream, from), is_reach(downstream, at)
  require flows_to(downstream, downstream[from], at), not is_on_loop(downstream, at)
  claim basin_size(downstream, from) < basin_size(downstream, at)

  flows_on(downstream, from, at)
  if flows_to(downstream, downstream[at], from) { one_course(downstream, downstream[at], from, at) }

  fewer_pass(
    downstream.size,
    at,
    k => flows_to(downstream, k, from),
    k => flows_to(downstream, k, at),
  )
}

proof fn balanced_totals_agree(downstream: [u32], areas: [Int], one: [Int], other: [Int], at: Int) {
  require is_sound(downstream), 0 <= at < downstream.size
  require is_balanced(downstream, areas, one), is_balanced(downstream, areas, other)
  decreases basin_size(downstream, at)
  claim one[at] == other[at]

  a_sound_network_has_no_fault(downstream, at)
  flows_on(downstream, at, at)
  prove every from in 0..downstream.size {
    if downstream[from] == at { one[from] == other[from] }
  } by {
    basins_shrink_upstream(downstream, from, at)
    balanced_totals_agree(downstream, areas, one, other, from)
  }
}

pub proof fn sum_of_one(first: Int, end: Int, at: Int, f: fn(Int) -> Int) {
  require every k in first..end { k == at or f(k) == 0 }
  decreases max(end - first, 0)
  claim range_list(first, end).sum(f) == if first <= at < end { f(at) } else { 0 }

  if end > first { sum_of_one(first, end - 1, at, f) }
}

spec fn enters_by(downstream: [u32], source: Int, from: Int, at: Int) -> Bool {
  0 <= from < downstream.size and downstream[from] == at and flows_to(downstream, source, from)
}

// Water that gets to another reach enters it by just one tributary.
proof fn enters_once_within(downstream: [u32], source: Int, at: Int, links: Int, area: Int) {
  require is_sound(downstream), 0 <= at < downstream.size, after(downstream, source, links) == sea
  decreases max(links, 0)
  claim range_list(0, downstream.size)
      .sum(from => if enters_by(downstream, source, from, at) { area } else { 0 })
    == if source != at and flows_to(downstream, source, at) { area } else { 0 }

  prove every from in 0..downstream.size {
    flows_to(downstream, source, from)
      == (source == from
        or (is_reach(downstream, source) and flows_to(downstream, downstream[source], from)))
  }

  if is_reach(downstream, source) {
    next = downstream[source]
    a_sound_network_has_no_fault(downstream, source)
    flows_on(downstream, next, at)
    enters_once_within(downstream, next, at, links - 1, area)
    sum_differs_at(
      range_list(0, downstream.size),
      source,
      from => if enters_by(downstream, source, from, at) { area } else { 0 },
      from => if enters_by(downstream, next, from, at) { area } else { 0 },
    )
  }
}

proof fn enters_once(downstream: [u32], source: Int, at: Int, area: Int) {
  require is_sound(downstream), 0 <= at < downstream.size, 0 <= source < downstream.size

  spec holds = range_list(0, downstream.size)
      .sum(from => if enters_by(downstream, source, from, at) { area } else { 0 })
    == if source != at and flows_to(downstream, source, at) { area } else { 0 }
  claim holds

  prove flows_to(downstream, source, sea)
  prove every count: Count {
    if after(downstream, source, count.links) == sea { holds }
  } by {
    enters_once_within(downstream, source, at, count.links, area)
  }
}

proof fn true_total_balances(downstream: [u32], areas: [Int], at: Int) {
  require is_sound(downstream), areas.size == downstream.size, 0 <= at < areas.size
  claim true_total(downstream, areas, at)
    == areas[at] + inflow(downstream, true_totals(downstream, areas), at)

  all = range_list(0, areas.size)
  totals = true_totals(downstream, areas)
  prove every source in 0..areas.size {
    all.sum(from => if enters_by(downstream, source, from, at) { areas[source] } else { 0 })
      == if source != at and flows_to(downstream, source, at) { areas[source] } else { 0 }
  } by {
    enters_once(downstream, source, at, areas[source])
  }

  prove every from in 0..areas.size {
    flow(downstream, totals, from, at)
      == all.sum(source => if enters_by(downstream, source, from, at) { areas[source] } else { 0 })
  }

  sum_by_rows_or_columns(
    all,
    all,
    (source, from) => if enters_by(downstream, source, from, at) {
      areas.get(source) else 0
    } else {
      0
    },
    source => if source != at and flows_to(downstream, source, at) {
      areas.get(source) else 0
    } else {
      0
    },
    from => flow(downstream, totals, from, at),
  )
  flows_on(downstream, at, at)
  sum_differs_at(
    all,
    at,
    source => if flows_to(downstream, source, at) { areas.get(source) else 0 } else { 0 },
    source => if source != at and flows_to(downstream, source, at) {
      areas.get(source) else 0
    } else {
      0
    },
  )
}

pub proof fn true_totals_balance(downstream: [u32], areas: [Int]) {
  require is_sound(downstream), areas.size == downstream.size
  claim is_balanced(downstream, areas, true_totals(downstream, areas))

  prove every at in 0..areas.size {
    true_total(downstream, areas, at)
      == areas[at] + inflow(downstream, true_totals(downstream, areas), at)
  } by {
    true_total_balances(downstream, areas, at)
  }
}

proof fn holds_within(downstream: [u32], holds: fn(Int) -> Bool, at: Int, links: Int) {
  require holds(sea), every from, to in downstream { not holds(to) or holds(from) }
  require after(downstream, at, links) == sea
  decreases max(links, 0)
  claim holds(at)

  if links > 0 and is_reach(downstream, at) {
    holds_within(downstream, holds, downstream[at], links - 1)
  }
}

// What holds of the sea, and passes upstream along each link, holds all over a sound network.
pub proof fn holds_upstream(downstream: [u32], holds: fn(Int) -> Bool, at: Int) {
  require holds(sea), every from, to in downstream { not holds(to) or holds(from) }
  require flows_to(downstream, at, sea)
  claim holds(at)

  prove every count: Count {
    if after(downstream, at, count.links) == sea { holds(at) }
  } by {
    holds_within(downstream, holds, at, count.links)
  }
}

pub proof fn inflow_after_a_change(next: [Int], values: [Int], from: Int, to: Int, at: Int) {
  require 0 <= from < next.size

  spec changed = next.with_item_at(from, to)
  claim inflow(changed, values, at)
    == inflow(next, values, at) - flow(next, values, from, at) + flow(changed, values, from, at)

  sum_differs_at(
    range_list(0, next.size),
    from,
    k => flow(next, values, k, at),
    k => flow(changed, values, k, at),
  )
}

pub proof fn inflow_in_parts(next: [Int], values: [Int], at: Int, first: Int, end: Int) {
  require 0 <= first <= end <= next.size, values.size == next.size
  claim inflow(next, values, at)
    == inflow_between(next, values, at, 0, first)
      + inflow(next[first..end], values[first..end], at)
      + inflow_between(next, values, at, end, next.size)

  inflows_join(next, values, at, first, end)
  inflows_join(next, values, at, end, next.size)
}

pub proof fn inflows_join(next: [Int], values: [Int], to: Int, middle: Int, end: Int) {
  require 0 <= middle <= end
  decreases end
  claim inflow_between(next, values, to, 0, middle) + inflow_between(next, values, to, middle, end)
    == inflow_between(next, values, to, 0, end)

  if middle < end { inflows_join(next, values, to, middle, end - 1) }
}

pub proof fn same_inflow_between(
  one: [Int],
  other: [Int],
  values: [Int],
  at: Int,
  first: Int,
  end: Int,
) {
  require every from in first..end { (one.get(from) == at) == (other.get(from) == at) }
  decreases max(end - first, 0)
  claim inflow_between(one, values, at, first, end) == inflow_between(other, values, at, first, end)
  claim not other.is_empty() or inflow_between(one, values, at, first, end) == 0

  if end > first { same_inflow_between(one, other, values, at, first, end - 1) }
}

proof fn the_totals_cancel(downstream: [u32], areas: [Int], totals: [Int], end: Int) {
  require 0 <= end <= areas.size
  decreases end
  claim range_list(0, end)
        .sum(from => (totals.get(from) else 0) - flow(downstream, totals, from, sea))
      + inflow_between(downstream, totals, sea, 0, end)
    == range_list(0, end).sum(at => (totals.get(at) else 0) - (areas.get(at) else 0))
      + areas[..end].sum()

  if end > 0 { the_totals_cancel(downstream, areas, totals, end - 1) }
}

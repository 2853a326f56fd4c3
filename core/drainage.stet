// What the package's claims mean: where water goes, and how much land drains through a reach.
// Only `adds_up` is code, which tests run. None of this depends on how a network is contracted.

part proofs/drainage

import ./reach { sea }

pub spec fn is_reach(downstream: [u32], at: Int) -> Bool { 0 <= at < downstream.size and at != sea }

// Where water is after it has followed some links. It stays in the sea, or at a missing reach.
pub spec fn after(downstream: [u32], from: Int, links: Int) -> Int {
  if links <= 0 or not is_reach(downstream, from) { return from }
  after(downstream, downstream[from], links - 1)
}

pub spec data Count { links: Int }

// Whether water that starts in one place is ever in the other.
pub spec fn flows_to(downstream: [u32], from: Int, to: Int) -> Bool {
  opaque
  any count: Count { after(downstream, from, count.links) == to }
}

pub spec fn is_missing(downstream: [u32], next: Int) -> Bool {
  next != sea and not is_reach(downstream, next)
}

pub spec fn has_all_links(downstream: [u32]) -> Bool {
  every next in downstream { not is_missing(downstream, next) }
}

pub spec fn is_on_loop(downstream: [u32], at: Int) -> Bool {
  is_reach(downstream, at) and flows_to(downstream, downstream[at], at)
}

// A loop has no way out, so its reaches are those that the water of any one of them comes to.
pub spec fn is_lowest_on_loop(downstream: [u32], at: Int) -> Bool {
  is_on_loop(downstream, at) and every lower in 0..at { not flows_to(downstream, at, lower) }
}

// How many reaches a reach's water passes through. For one that's on a loop, that's its length.
pub spec fn course_length(downstream: [u32], from: Int) -> Int {
  range_list(0, downstream.size).count(at => flows_to(downstream, from, at))
}

// All water gets to the sea.
pub spec fn is_sound(downstream: [u32]) -> Bool {
  downstream.size <= sea and every from in 0..downstream.size { flows_to(downstream, from, sea) }
}

// A reach's true total is the sum of every patch whose water passes through it.
pub spec fn true_total(downstream: [u32], areas: [Int], at: Int) -> Int {
  opaque
  land_among(downstream, areas, at, areas.size)
}

// The same, of just the first `count` patches.
pub spec fn land_among(downstream: [u32], areas: [Int], at: Int, count: Int) -> Int {
  require count <= areas.size

  range_list(0, count).sum(from => if flows_to(downstream, from, at) { areas[from] } else { 0 })
}

pub spec fn true_totals(downstream: [u32], areas: [Int]) -> [Int] {
  opaque

  claim result.size == areas.size
  claim every at in 0..areas.size { result[at] == true_total(downstream, areas, at) }

  range_list(0, areas.size).map(at => true_total(downstream, areas, at))
}

// What `measure` promises when it succeeds.
pub spec fn are_true_totals(downstream: [u32], areas: [Int], totals: [Int]) -> Bool {
  is_sound(downstream)
    and downstream.size == areas.size
    and totals == true_totals(downstream, areas)
}

pub spec data Network { downstream: List<u32>, areas: List<Int> }
  where downstream.size == areas.size

pub spec fn Network.size(self) -> Int { @areas.size }
pub spec fn Network.totals(self) -> [Int] { true_totals(@downstream, @areas) }
pub spec fn Network.drains(self, at: Int) -> Bool { flows_to(@downstream, at, sea) }

pub spec fn Network.has_totals(self, totals: [Int]) -> Bool {
  are_true_totals(@downstream, @areas, totals)
}

// Adds up the values of the reaches that flow straight into `at`.
pub spec fn inflow(next: [Int], values: [Int], at: Int) -> Int {
  inflow_between(next, values, at, 0, next.size)
}

// The same, of just the reaches from `first` up to `end`.
pub spec fn inflow_between(next: [Int], values: [Int], at: Int, first: Int, end: Int) -> Int {
  range_list(first, end).sum(from => flow(next, values, from, at))
}

pub spec fn flow(next: [Int], values: [Int], from: Int, at: Int) -> Int {
  if 0 <= from < next.size and from < values.size and next[from] == at { values[from] } else { 0 }
}

// Each total is the reach's own area plus its tributaries' totals.
pub spec fn is_balanced(next: [Int], areas: [Int], totals: [Int]) -> Bool {
  next.size == totals.size == areas.size
    and every at in 0..totals.size { totals[at] == areas[at] + inflow(next, totals, at) }
}

// The same in one pass, so that tests can check it on a large network. It's code, since a test
// would copy a spec function's list at each write.
pub fn adds_up(downstream: [u32], areas: [Int], totals: [Int]) -> Bool {
  claim result == is_balanced(downstream, areas, totals)

  if not (downstream.size == totals.size == areas.size) { return false }
  var sums = areas.map(area => i128(area))
  for from, to in downstream {
    invariant every at in 0..sums.size {
      sums[at] == areas[at] + inflow_between(downstream, totals, at, 0, from)
    }

    if to < sums.size { sums[to] += totals[from] }
  }

  sums == totals.map(total => i128(total))
}

// The true totals are the ones that balance, and there are no others.
pub proof fn only_true_totals_balance(downstream: [u32], areas: [Int], totals: [Int]) {
  require is_sound(downstream), areas.size == downstream.size
  claim is_balanced(downstream, areas, totals) == (totals == true_totals(downstream, areas))

  true_totals_balance(downstream, areas)
  if is_balanced(downstream, areas, totals) {
    prove every at in 0..areas.size { totals[at] == true_totals(downstream, areas)[at] } by {
      balanced_totals_agree(downstream, areas, totals, true_totals(downstream, areas), at)
    }
  }
}

// A sound network has neither of the faults that a network is refused for.
pub proof fn a_sound_network_has_no_fault(downstream: [u32], at: Int) {
  require is_sound(downstream), 0 <= at < downstream.size
  claim not is_missing(downstream, downstream[at]) and not is_on_loop(downstream, at)

  if is_on_loop(downstream, at) { a_loop_has_no_way_out(downstream, at, sea) }
}

// The rivers' mouths have all of the land between them.
pub proof fn all_land_gets_to_the_sea(downstream: [u32], areas: [Int]) {
  require is_sound(downstream), areas.size == downstream.size
  claim inflow(downstream, true_totals(downstream, areas), sea) == areas.sum()

  all = range_list(0, areas.size)
  totals = true_totals(downstream, areas)
  true_totals_balance(downstream, areas)
  prove every from in 0..areas.size {
    all.sum(at => flow(downstream, totals, from, at))
      == totals[from] - flow(downstream, totals, from, sea)
  } by {
    a_sound_network_has_no_fault(downstream, from)
    sum_of_one(0, areas.size, downstream[from], at => flow(downstream, totals, from, at))
  }

  sum_by_rows_or_columns(
    all,
    all,
    (from, at) => flow(downstream, totals, from, at),
    from => (totals.get(from) else 0) - flow(downstream, totals, from, sea),
    at => (totals.get(at) else 0) - (areas.get(at) else 0),
  )
  the_totals_cancel(downstream, areas, totals, areas.size)
}

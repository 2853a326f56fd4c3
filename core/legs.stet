// A model of splicing along stretches, for the proofs of stretches.stet. A *leg* goes downstream
// from one reach, past spliced ones only, and has the area of that reach and of those that it
// passes.

part proofs/legs

import ./drainage { Network, basin_size, flow, flows_to, inflow, is_reach, is_sound }
import ./ledgers { count_of, tributary_of }
import ./reach { sea }

spec data Count { passed: Int }

pub spec fn is_in(spliced: [Bool], at: Int) -> Bool { 0 <= at < spliced.size and spliced[at] }

spec fn leads(given: Network, spliced: [Bool], from: Int, to: Int, area: Int, passed: Int) -> Bool {
  if not is_reach(given.downstream, from) { return false }
  next = given.downstream[from]
  if passed <= 0 { return next == to and area == given.areas[from] }
  is_in(spliced, next) and leads(given, spliced, next, to, area - given.areas[from], passed - 1)
}

pub spec fn is_leg(given: Network, spliced: [Bool], from: Int, to: Int, area: Int) -> Bool {
  opaque
  any count: Count { leads(given, spliced, from, to, area, count.passed) }
}

pub proof fn a_link_is_a_leg(given: Network, spliced: [Bool], from: Int) {
  require is_reach(given.downstream, from)
  claim is_leg(given, spliced, from, given.downstream[from], given.areas[from])
}

pub proof fn legs_join(
  given: Network,
  spliced: [Bool],
  from: Int,
  by: Int,
  to: Int,
  area: Int,
  more: Int,
) {
  require is_leg(given, spliced, from, by, area),
    is_in(spliced, by),
    is_leg(given, spliced, by, to, more)
  claim is_leg(given, spliced, from, to, area + more)

  prove every count: Count {
    if leads(given, spliced, from, by, area, count.passed) {
      is_leg(given, spliced, from, to, area + more)
    }
  } by {
    joins_after(given, spliced, from, by, to, area, more, count.passed)
  }
}

pub proof fn a_leg_lasts(
  given: Network,
  spliced: [Bool],
  later: [Bool],
  from: Int,
  to: Int,
  area: Int,
) {
  require is_leg(given, spliced, from, to, area),
    every at, is_spliced in spliced { not is_spliced or is_in(later, at) }
  claim is_leg(given, later, from, to, area)

  prove every count: Count {
    if leads(given, spliced, from, to, area, count.passed) { is_leg(given, later, from, to, area) }
  } by {
    still_leads(given, spliced, later, from, to, area, count.passed)
  }
}

// A reach may be spliced if it has one tributary, and is the only one of another reach.
pub spec fn is_in_a_stretch(given: Network, at: Int) -> Bool {
  opaque
  is_reach(given.downstream, at)
    and count_of(given.downstream, at) == 1
    and is_reach(given.downstream, given.downstream[at])
    and count_of(given.downstream, given.downstream[at]) == 1
}

pub spec fn may_splice(given: Network, spliced: [Bool]) -> Bool {
  spliced.size == given.size()
    and every at, is_spliced in spliced { not is_spliced or is_in_a_stretch(given, at) }
}

// A reach's total, less its own area.
pub spec fn inflow_of(given: Network, at: Int) -> Int {
  inflow(given.downstream, given.totals(), at)
}

// This is what the replay relies on.
pub proof fn a_splice_keeps_the_land(
  given: Network,
  spliced: [Bool],
  from: Int,
  to: Int,
  area: Int,
) {
  require is_sound(given.downstream),
    may_splice(given, spliced),
    is_leg(given, spliced, from, to, area),
    is_in(spliced, from)
  claim is_reach(given.downstream, to) and inflow_of(given, from) == inflow_of(given, to) - area

  a_leg_is_explained(given, spliced, from, to, area)
}

pub proof fn a_leg_follows_the_water(
  given: Network,
  spliced: [Bool],
  from: Int,
  to: Int,
  area: Int,
) {
  require is_leg(given, spliced, from, to, area)
  claim to >= 0 and given.drains(from) == given.drains(to)

  prove every count: Count {
    if leads(given, spliced, from, to, area, count.passed) {
      to >= 0 and given.drains(from) == given.drains(to)
    }
  } by {
    drains_after(given, spliced, from, to, area, count.passed)
  }
}

// The remainder has each reach that isn't spliced, once, and each of its links is a whole leg.
pub spec fn is_remainder(given: Network, spliced: [Bool], origins: [Int], rest: Network) -> Bool {
  spliced.size == given.size()
    and origins.size == rest.size()
    and rest.size() <= given.size()
    and given.size() <= sea
    and (every j, at in origins {
      0 <= at < given.size() and not spliced[at] and every other in origins[..j] { other != at }
    })
    and (every at, is_spliced in spliced { is_spliced or origins.has(at) })
    and every j, to in rest.downstream {
      (to == sea or to < origins.size)
        and is_leg(given, spliced, origins[j], origins.get(to) else sea, rest.areas[j])
    }
}

pub proof fn the_kept_reaches_drain(
  given: Network,
  spliced: [Bool],
  origins: [Int],
  rest: Network,
) {
  require is_remainder(given, spliced, origins, rest), is_sound(rest.downstream)
  claim every at in origins { given.drains(at) }

  prove every j, to in rest.downstream {
    given.drains(origins[j]) == given.drains(origins.get(to) else sea)
  } by {
    a_leg_follows_the_water(given, spliced, origins[j], origins.get(to) else sea, rest.areas[j])
  }

  prove every j in 0..origins.size { given.drains(origins[j]) } by {
    drainage.holds_upstream(rest.downstream, k => given.drains(origins.get(k) else sea), j)
  }
}

// So the remainder's totals give each kept reach its true inflow.
pub proof fn the_remainder_keeps_the_land(
  given: Network,
  spliced: [Bool],
  origins: [Int],
  rest: Network,
) {
  require is_sound(given.downstream),
    is_sound(rest.downstream),
    may_splice(given, spliced),
    is_remainder(given, spliced, origins, rest)
  claim every j, at in origins { rest.totals()[j] - rest.areas[j] == inflow_of(given, at) }

  totals = kept_totals(given, origins, rest)
  prove every k in 0..origins.size {
    totals[k] == rest.areas[k] + inflow(rest.downstream, totals, k)
  } by {
    no_inflow_is_lost(given, spliced, origins, rest, k)
  }

  drainage.only_true_totals_balance(rest.downstream, rest.areas, totals)
}

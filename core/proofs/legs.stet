// Lemmas about legs.

part of legs

proof fn it_is_a_leg(given: Network, spliced: [Bool], from: Int, to: Int, area: Int, count: Count) {
  require leads(given, spliced, from, to, area, count.passed)
  claim is_leg(given, spliced, from, to, area)
}

proof fn one_reach_earlier(given: Network, spliced: [Bool], from: Int, to: Int, area: Int) {
  require is_reach(given.downstream, from), is_in(spliced, given.downstream[from])

  spec (next, rest) = (given.downstream[from], area - given.areas[from])

  require is_leg(given, spliced, next, to, rest)

  claim is_leg(given, spliced, from, to, area)

  unfold is_leg(given, spliced, next, to, rest)
  prove every count: Count {
    if leads(given, spliced, next, to, rest, count.passed) {
      is_leg(given, spliced, from, to, area)
    }
  } by {
    it_is_a_leg(given, spliced, from, to, area, Count { passed: max(count.passed, 0) + 1 })
  }
}

proof fn joins_after(
  given: Network,
  spliced: [Bool],
  from: Int,
  by: Int,
  to: Int,
  area: Int,
  more: Int,
  passed: Int,
) {
  require leads(given, spliced, from, by, area, passed),
    is_in(spliced, by),
    is_leg(given, spliced, by, to, more)
  decreases max(passed, 0)
  claim is_leg(given, spliced, from, to, area + more)

  if passed > 0 {
    joins_after(
      given,
      spliced,
      given.downstream[from],
      by,
      to,
      area - given.areas[from],
      more,
      passed - 1,
    )
  }

  one_reach_earlier(given, spliced, from, to, area + more)
}

proof fn still_leads(
  given: Network,
  spliced: [Bool],
  later: [Bool],
  from: Int,
  to: Int,
  area: Int,
  passed: Int,
) {
  require leads(given, spliced, from, to, area, passed),
    every at, is_spliced in spliced { not is_spliced or is_in(later, at) }
  decreases max(passed, 0)
  claim leads(given, later, from, to, area, passed)

  if passed > 0 {
    still_leads(
      given,
      spliced,
      later,
      given.downstream[from],
      to,
      area - given.areas[from],
      passed - 1,
    )
  }
}

// The first reach that isn't spliced, going upstream.
spec fn head(given: Network, spliced: [Bool], at: Int) -> Int {
  decreases basin_size(given.downstream, at)

  above = tributary_of(given.downstream, at)
  is_finite = basin_size(given.downstream, above) < basin_size(given.downstream, at)
  if is_in(spliced, at) and is_finite { head(given, spliced, above) } else { at }
}

proof fn basins_shrink(given: Network, from: Int) {
  require is_sound(given.downstream),
    is_reach(given.downstream, from),
    is_reach(given.downstream, given.downstream[from])

  spec to = given.downstream[from]
  claim basin_size(given.downstream, from) < basin_size(given.downstream, to)

  drainage.a_sound_network_has_no_fault(given.downstream, to)
  drainage.flows_on(given.downstream, to, to)
  drainage.basins_shrink_upstream(given.downstream, from, to)
}

// What a leg says of the true totals, if it starts at a spliced reach or passes one.
spec fn runs_along_a_stretch(
  given: Network,
  spliced: [Bool],
  from: Int,
  to: Int,
  area: Int,
) -> Bool {
  last = tributary_of(given.downstream, to)
  is_reach(given.downstream, to)
    and count_of(given.downstream, to) == 1
    and is_in(spliced, last)
    and head(given, spliced, last) == head(given, spliced, from)
    and inflow_of(given, to) == inflow_of(given, from) + area
}

spec fn is_explained(given: Network, spliced: [Bool], from: Int, to: Int, area: Int) -> Bool {
  is_reach(given.downstream, from)
    and if is_in(spliced, from) or to != given.downstream[from] or area != given.areas[from] {
      runs_along_a_stretch(given, spliced, from, to, area)
        and (is_in(spliced, from) or is_in(spliced, given.downstream[from]))
    } else {
      true
    }
}

proof fn a_sole_tributary(given: Network, from: Int) {
  require is_sound(given.downstream),
    is_reach(given.downstream, from),
    count_of(given.downstream, given.downstream[from]) == 1

  spec to = given.downstream[from]
  claim tributary_of(given.downstream, to) == from
    and inflow_of(given, to) == inflow_of(given, from) + given.areas[from]

  drainage.true_totals_balance(given.downstream, given.areas)
  ledgers.an_only_tributary(given.downstream, from, to)
  ledgers.one_tributary(given.downstream, given.totals(), to)
}

proof fn explained_after(
  given: Network,
  spliced: [Bool],
  from: Int,
  to: Int,
  area: Int,
  passed: Int,
) {
  require is_sound(given.downstream),
    may_splice(given, spliced),
    leads(given, spliced, from, to, area, passed)
  decreases max(passed, 0)
  claim is_explained(given, spliced, from, to, area)

  next = given.downstream[from]
  unfold is_in_a_stretch(given, from)
  if passed > 0 {
    explained_after(given, spliced, next, to, area - given.areas[from], passed - 1)
    a_sole_tributary(given, from)
    basins_shrink(given, from)
  } else if is_in(spliced, from) {}
}

proof fn a_leg_is_explained(given: Network, spliced: [Bool], from: Int, to: Int, area: Int) {
  require is_sound(given.downstream),
    may_splice(given, spliced),
    is_leg(given, spliced, from, to, area)
  claim is_explained(given, spliced, from, to, area)

  prove every count: Count {
    if leads(given, spliced, from, to, area, count.passed) {
      is_explained(given, spliced, from, to, area)
    }
  } by {
    explained_after(given, spliced, from, to, area, count.passed)
  }
}

proof fn drains_after(given: Network, spliced: [Bool], from: Int, to: Int, area: Int, passed: Int) {
  require leads(given, spliced, from, to, area, passed)
  decreases max(passed, 0)
  claim to >= 0 and given.drains(from) == given.drains(to)

  drainage.flows_on(given.downstream, from, sea)
  if passed > 0 {
    drains_after(given, spliced, given.downstream[from], to, area - given.areas[from], passed - 1)
  }
}

// In the remainder, a reach's total is what it has picked up on its leg, plus its true inflow.
pub spec fn kept_totals(given: Network, origins: [Int], rest: Network) -> [Int] {
  opaque

  require origins.size == rest.size()
  claim result.size == origins.size,
    every j, at in origins { result[j] == rest.areas[j] + inflow_of(given, at) }

  range_list(0, origins.size).map(j => rest.areas[j] + inflow_of(given, origins[j]))
}

// The area that's left of a leg when it gets to `at`.
spec fn area_from(given: Network, spliced: [Bool], at: Int, whole: Int) -> Int {
  decreases basin_size(given.downstream, at)

  above = tributary_of(given.downstream, at)
  is_finite = basin_size(given.downstream, above) < basin_size(given.downstream, at)
  if is_in(spliced, at) and is_finite {
    area_from(given, spliced, above, whole) - (given.areas.get(above) else 0)
  } else {
    whole
  }
}

proof fn its_head_is_kept(given: Network, spliced: [Bool], at: Int, to: Int, area: Int) {
  require is_sound(given.downstream),
    may_splice(given, spliced),
    is_reach(given.downstream, at),
    not is_in(spliced, to)
  decreases basin_size(given.downstream, at)

  spec first = head(given, spliced, at)
  claim 0 <= first < given.size() and not spliced[first]
  claim if is_leg(given, spliced, first, to, area) {
    is_leg(given, spliced, at, to, area_from(given, spliced, at, area))
  }

  if spliced[at] {
    above = tributary_of(given.downstream, at)
    ledgers.one_tributary(given.downstream, given.areas, at)
    basins_shrink(given, above)
    its_head_is_kept(given, spliced, above, to, area)
  }
}

spec fn is_settled(given: Network, spliced: [Bool], origins: [Int], rest: Network) -> Bool {
  opaque

  claim not result or origins.size == rest.size()

  is_sound(given.downstream)
    and may_splice(given, spliced)
    and is_remainder(given, spliced, origins, rest)
}

// The kept reach whose leg ends with the link from `at`.
spec fn bringer(given: Network, spliced: [Bool], origins: [Int], at: Int) -> Int {
  opaque

  claim result == -1 or (0 <= result < origins.size and origins[result] == head(given, spliced, at))
  claim result != -1 or not origins.has(head(given, spliced, at))

  first = head(given, spliced, at)
  origins.find_where(origin => origin == first) else -1
}

// The reach whose link ends the leg from `from` to `to`.
spec fn last_on_leg(given: Network, spliced: [Bool], from: Int, to: Int) -> Int {
  if is_in(spliced, given.downstream.get(from) else sea) {
    tributary_of(given.downstream, to)
  } else {
    from
  }
}

proof fn a_leg_ends_in_a_tributary(
  given: Network,
  spliced: [Bool],
  origins: [Int],
  rest: Network,
  j: Int,
  k: Int,
) {
  require is_settled(given, spliced, origins, rest),
    0 <= j < origins.size,
    0 <= k < origins.size,
    rest.downstream[j] == k

  spec last = last_on_leg(given, spliced, origins[j], origins[k])
  claim 0 <= last < given.size()
    and given.downstream[last] == origins[k]
    and bringer(given, spliced, origins, last) == j
  claim kept_totals(given, origins, rest)[j] == given.totals()[last]

  (from, to) = (origins[j], origins[k])
  a_leg_is_explained(given, spliced, from, to, rest.areas[j])
  drainage.true_totals_balance(given.downstream, given.areas)
  if is_in(spliced, given.downstream[from]) {
    ledgers.one_tributary(given.downstream, given.totals(), to)
  }

  prove head(given, spliced, last) == from
}

proof fn a_tributary_ends_a_leg(
  given: Network,
  spliced: [Bool],
  origins: [Int],
  rest: Network,
  at: Int,
  k: Int,
) {
  require is_settled(given, spliced, origins, rest),
    0 <= at < given.size(),
    0 <= k < origins.size,
    given.downstream[at] == origins[k]

  spec j = bringer(given, spliced, origins, at)
  claim 0 <= j < origins.size
    and rest.downstream[j] == k
    and last_on_leg(given, spliced, origins[j], origins[k]) == at

  its_head_is_kept(given, spliced, at, sea, 0)
  link = rest.downstream[j]
  to = origins.get(link) else sea
  its_head_is_kept(given, spliced, at, to, rest.areas[j])
  a_leg_ends_in_a_tributary(given, spliced, origins, rest, j, k)
  last = last_on_leg(given, spliced, origins[j], to)
  if spliced[at] or spliced[last] { ledgers.an_only_tributary(given.downstream, at, to) }
}

// Two sums are equal if their terms pair off.
proof fn terms_pair_off(
  count: Int,
  other_count: Int,
  term: fn(Int) -> Int,
  other_term: fn(Int) -> Int,
  is_pair: fn(Int, Int) -> Bool,
  partner: fn(Int) -> Int,
  other_partner: fn(Int) -> Int,
) {
  require every j in 0..count {
    term(j) == 0 or (0 <= partner(j) < other_count and is_pair(j, partner(j)))
  }

  require every at in 0..other_count {
    other_term(at) == 0 or (0 <= other_partner(at) < count and is_pair(other_partner(at), at))
  }

  require every j in 0..count {
    every at in 0..other_count {
      not is_pair(j, at)
        or (partner(j) == at and other_partner(at) == j and term(j) == other_term(at))
    }
  }

  claim range_list(0, count).sum(term) == range_list(0, other_count).sum(other_term)

  prove every j in 0..count {
    term(j) == range_list(0, other_count).sum(at => if is_pair(j, at) { term(j) } else { 0 })
  } by {
    drainage.sum_of_one(0, other_count, partner(j), at => if is_pair(j, at) { term(j) } else { 0 })
  }

  prove every at in 0..other_count {
    other_term(at) == range_list(0, count).sum(j => if is_pair(j, at) { term(j) } else { 0 })
  } by {
    drainage.sum_of_one(0, count, other_partner(at), j => if is_pair(j, at) { term(j) } else { 0 })
  }

  sum_by_rows_or_columns(
    range_list(0, count),
    range_list(0, other_count),
    (j, at) => if is_pair(j, at) { term(j) } else { 0 },
    term,
    other_term,
  )
}

proof fn no_inflow_is_lost(given: Network, spliced: [Bool], origins: [Int], rest: Network, k: Int) {
  require is_settled(given, spliced, origins, rest), 0 <= k < origins.size
  claim inflow(rest.downstream, kept_totals(given, origins, rest), k)
    == inflow_of(given, origins[k])

  totals = kept_totals(given, origins, rest)
  to = origins[k]
  lasts = origins.map(from => last_on_leg(given, spliced, from, to))
  prove every j, link in rest.downstream {
    if link == k {
      0 <= lasts[j] < given.size()
        and given.downstream[lasts[j]] == to
        and bringer(given, spliced, origins, lasts[j]) == j
        and totals[j] == given.totals()[lasts[j]]
    }
  } by {
    a_leg_ends_in_a_tributary(given, spliced, origins, rest, j, k)
  }

  prove every at, link in given.downstream {
    if link == to {
      0 <= bringer(given, spliced, origins, at) < origins.size
        and rest.downstream[bringer(given, spliced, origins, at)] == k
        and lasts[bringer(given, spliced, origins, at)] == at
    }
  } by {
    a_tributary_ends_a_leg(given, spliced, origins, rest, at, k)
  }

  terms_pair_off(
    rest.size(),
    given.size(),
    j => flow(rest.downstream, totals, j, k),
    at => flow(given.downstream, given.totals(), at, to),
    (j, at) => rest.downstream.get(j) is some(link) and link == k and lasts.get(j) == at,
    j => lasts.get(j) else -1,
    at => bringer(given, spliced, origins, at),
  )
}

// How a share's arrays stand for its interior, and how the shares' outcomes make up the network's.

part of inner

// The arrays, during the rounds.

spec fn offset_within(first: Int, downstream: [u32], at: Int) -> Int {
  require 0 <= at < downstream.size

  if first <= downstream[at] < first + downstream.size { downstream[at] - first } else { at }
}

spec fn first_course(first: Int, downstream: [u32]) -> [Int] {
  opaque

  claim result.size == downstream.size,
    every at, to in result { to == offset_within(first, downstream, at) }

  range_list(0, downstream.size).map(at => offset_within(first, downstream, at))
}

spec fn has_course(next: [u16], course: [Int]) -> Bool {
  course.size <= next.size and every at, to in course { to == gone or to == next[at] }
}

spec fn are_live(live: [u64], course: [Int]) -> Bool {
  live.size == course.size.ceil_div(64) and every at in 0..live.size * 64 {
    marks.has(live, at) == (at < course.size and course[at] != gone)
  }
}

spec fn are_counted(counts: [u32], truth: Truth, course: [Int]) -> Bool {
  truth.size() <= counts.size and every at, is_inlet in truth.is_inlet {
    counts[at] == count_of(course, at) + if is_inlet { 2 } else { 0 }
  }
}

spec fn is_a_link(truth: Truth, course: [Int], at: Int) -> Bool {
  0 <= at < truth.size() and count_of(course, at) == 1 and not truth.is_inlet[at]
}

spec fn are_settled(counts: [u32], truth: Truth, course: [Int]) -> Bool {
  course.size <= counts.size and every at, to in course {
    (counts[at] == 0) == (to == gone) and (counts[at] != 1 or is_a_link(truth, course, at))
  }
}

spec fn knows_tributaries(counts: [u32], tributaries: [u16], truth: Truth, course: [Int]) -> Bool {
  course.size <= counts.size and course.size <= tributaries.size and every at, to in course {
    to == gone
      or counts[at] != 1
      or (is_a_link(truth, course, at) and course.get(tributaries[at]) == at)
  }
}

// Rakes.

// These are the live reaches before `end` that have no tributaries, each once.
spec fn are_waiting(leaves: [u16], counts: [u32], course: [Int], end: Int) -> Bool {
  0 <= end <= course.size
    and course.size <= counts.size
    and (every j in 0..leaves.size {
      every i in 0..j { leaves[i] != leaves[j] }
    })
    and (every at in leaves { at < end and course[at] != gone and counts[at] == 0 })
    and every at in 0..end {
      course[at] == gone or counts[at] != 0 or leaves.any(leaf => leaf == at)
    }
}

spec fn is_raking(
  truth: Truth,
  course: [Int],
  held: [Int],
  next: [u16],
  counts: [u32],
  leaves: [u16],
) -> Bool {
  opaque
  truth.is_kept(course, held, [])
    and has_course(next, course)
    and are_counted(counts, truth, course)
    and are_waiting(leaves, counts, course, course.size)
}

proof fn counts_are_never_negative(course: [Int], at: Int) {
  claim count_of(course, at) >= 0

  sum_bounds(
    range_list(0, course.size),
    from => drainage.flow(course, ledgers.filled(course.size, 1), from, at),
    0,
    1,
  )
}

proof fn one_rake(
  truth: Truth,
  course: [Int],
  held: [Int],
  next: [u16],
  counts: [u32],
  done: [u16],
  at: u16,
  later: [u16],
  new_held: [Int],
  new_counts: [u32],
  new_leaves: [u16],
) {
  require is_raking(truth, course, held, next, counts, done + [at] + later)
  require at < held.size, at < next.size, next[at] < held.size, next[at] < counts.size

  spec to = next[at]

  require new_held == interior.passed_on(held, at, to), new_counts.size == counts.size
  require every other, count in new_counts { count == counts[other] - Int(other == to) }
  require new_leaves == if new_counts[to] == 0 { done + [to] + later } else { done + later }

  claim at < course.size
    and is_raking(truth, course.with_item_at(at, gone), new_held, next, new_counts, new_leaves)

  leaves = done + [at] + later
  unfold is_raking(truth, course, held, next, counts, leaves)
  prove leaves[done.size] == at
  counts_are_never_negative(course, at)
  interior.a_rake_keeps_it(truth, course, held, at)
  after = course.with_item_at(at, gone)
  prove counts[to] > 0 and course[to] != gone and to != at
  prove every k, leaf in done { leaf == leaves[k] and leaf != at and leaf != to }
  prove every k, leaf in later {
    leaf == leaves[done.size + 1 + k] and leaf != at and leaf != to
  }

  prove every leaf in leaves { leaf == at or new_leaves.has(leaf) }
  prove are_waiting(new_leaves, new_counts, after, after.size)
  unfold is_raking(truth, after, new_held, next, new_counts, new_leaves)
}

proof fn only_live_reaches_are_counted(truth: Truth, course: [Int]) {
  require truth.is_linked(course)
  claim every at, to in course {
    count_of(course, at) >= 0 and (to != gone or count_of(course, at) == 0)
  } by {
    counts_are_never_negative(course, at)
    if to == gone {
      ledgers.no_tributary(course, ledgers.filled(course.size, 1), at)
    }
  }
}

// Splices.

spec fn wins(salt: u16, next: [u16], tributaries: [u16], at: Int) -> Bool {
  0 <= at < min(max_share, min(next.size, tributaries.size))
    and choice.is_spliced_within(salt, tributaries[at], u16(at), next[at])
}

// Each reach that's picked from `start` on is a live link, and doesn't flow into one that's picked.
spec fn are_apart(picked: [u64], counts: [u32], course: [Int], start: Int) -> Bool {
  course.size <= counts.size and every at in 0..picked.size * 64 {
    at < start
      or not marks.has(picked, at)
      or (at < course.size
        and course[at] != gone
        and counts[at] == 1
        and not marks.has(picked, course[at]))
  }
}

// The rule in choice.stet is given each reach's true neighbours, so no two of those go together.
proof fn true_neighbours_never_go_together(
  salt: u16,
  next: [u16],
  counts: [u32],
  tributaries: [u16],
  truth: Truth,
  course: [Int],
  picked: [u64],
) {
  require has_course(next, course), knows_tributaries(counts, tributaries, truth, course)
  require every at in 0..picked.size * 64 {
    not marks.has(picked, at)
      or (at < course.size
        and course[at] != gone
        and counts[at] == 1
        and wins(salt, next, tributaries, at))
  }

  claim are_apart(picked, counts, course, 0)

  prove every at, to in course {
    if marks.has(picked, at) and marks.has(picked, to) { false }
  } by {
    ledgers.an_only_tributary(course, at, to)
    prove tributaries[to] == at
    choice.neighbours_within_never_go_together(salt, tributaries[at], u16(at), next[at], next[to])
  }
}

spec fn have_left(picked: [u64], was: [Int], course: [Int], end: Int) -> Bool {
  was.size == course.size and every at, to in course {
    (to == gone) == (was[at] == gone or (at < end and marks.has(picked, at)))
  }
}

proof fn one_splice(
  truth: Truth,
  course: [Int],
  held: [Int],
  splices: [Splice],
  splice: Splice,
  counts: [u32],
  named: [u16],
  renamed: [u16],
) {
  require truth.is_kept(course, held, splices), knows_tributaries(counts, named, truth, course)
  require interior.may_splice(course, splice),
    not truth.is_inlet[splice.at],
    renamed.size == named.size

  spec to = course[splice.at]

  require every at, name in renamed {
    name == if at == to { splice.tributary } else { named[at] }
  }

  spec after = interior.bypassed(course, splice)
  claim truth.is_kept(after, interior.passed_on(held, splice.at, to), splices + [splice])
  claim knows_tributaries(counts, renamed, truth, after)

  interior.a_splice_keeps_it(truth, course, held, splices, splice)
}

// A share's start and end, as the whole network sees them.

// Where each of a share's reaches flows when it has finished, and what each holds.
spec data Outcome { next: List<Int>, held: List<Int> }

spec fn are_inlets(inlets: [u64], first: Int, size: Int, given: Network) -> Bool {
  every from, to in given.downstream {
    first <= from < first + size or not first <= to < first + size or marks.has(inlets, to - first)
  }
}

spec fn truth_of(given: Network, first: Int, inlets: [u64], held: [Int]) -> Truth {
  opaque

  require 0 <= first, first + held.size <= given.size()

  spec end = first + held.size
  claim result.totals == given.totals()[first..end]
  claim every at in 0..held.size {
    result.unseen[at]
      == result.totals[at]
        - held[at]
        - inflow(first_course(first, given.downstream[first..end]), result.totals, at)
  }

  claim every at in 0..held.size { result.drains[at] == given.drains(first + at) }
  claim every at in 0..held.size { result.is_inlet[at] == marks.has(inlets, at) }
  claim every at in 0..held.size {
    result.is_outlet[at] == not first <= given.downstream[first + at] < end
  }

  stop = first + held.size
  all = range_list(0, held.size)
  totals = given.totals()[first..stop]
  course = first_course(first, given.downstream[first..stop])
  Truth {
    totals,
    unseen: all.map(at => totals[at] - held[at] - inflow(course, totals, at)),
    drains: all.map(at => given.drains(first + at)),
    is_inlet: all.map(at => marks.has(inlets, at)),
    is_outlet: all.map(at => not first <= given.downstream[first + at] < stop),
  }
}

proof fn it_starts_kept(
  given: Network,
  first: Int,
  downstream: [u32],
  inlets: [u64],
  held: [Int],
  next: [u16],
) {
  require 0 <= first,
    first + held.size <= given.size(),
    given.size() <= sea,
    downstream == given.downstream[first..first + held.size]
  require next.size == held.size,
    every at, to in next { to == offset_within(first, downstream, at) }

  spec course = first_course(first, downstream)
  spec truth = truth_of(given, first, inlets, held)
  claim truth.is_kept(course, held, [])
  claim every at in 0..held.size { count_of(course, at) == next.count(to => to == at) } by {
    ledgers.counts_links(course, at, course.size)
  }

  prove course == next
  prove every at, to in course { truth.drains[at] == truth.drains[to] } by {
    drainage.flows_on(given.downstream, first + at, sea)
  }

  prove truth.is_linked(course)
  prove truth.keeps_loops(course)
  unfold truth.is_kept(course, held, [])
}

spec fn last_link(first: Int, downstream: [u32], counts: [u32], course: [Int], at: Int) -> Int {
  require 0 <= at < course.size, course.size == downstream.size, course.size <= counts.size

  if course[at] == gone { return gone }
  if course[at] != at { return first + course[at] }
  if downstream[at] == sea and counts[at] == 1 { gone } else { downstream[at] }
}

spec fn last_links(first: Int, downstream: [u32], counts: [u32], course: [Int]) -> [Int] {
  opaque

  require course.size == downstream.size, course.size <= counts.size
  claim result.size == course.size,
    every at, to in result { to == last_link(first, downstream, counts, course, at) }

  range_list(0, course.size).map(at => last_link(first, downstream, counts, course, at))
}

spec fn lists_onward(onward: [u32], next: [Int], end: Int) -> Bool {
  every at, to in next {
    at >= end or to == gone or (number(next, at) < onward.size and onward[number(next, at)] == to)
  }
}

spec fn History.has_onward(self) -> Bool {
  @onward.size == number(@outcome.next, @outcome.next.size)
    and lists_onward(@onward, @outcome.next, @outcome.next.size)
}

// A link that left the share is as it was, and so is the reach that any link from outside leads to.
spec fn keeps_links(given: Network, first: Int, next: [Int]) -> Bool {
  end = first + next.size
  0 <= first
    and end <= given.size()
    and (every at, to in next {
      was = given.downstream[first + at]
      if first <= was < end {
        to == gone
          or (first <= to < end
            and next[to - first] != gone
            and given.drains(first + at) == given.drains(to))
      } else {
        to == was or (to == gone and was == sea)
      }
    })
    and every from, to in given.downstream {
      first <= from < end or not first <= to < end or next[to - first] != gone
    }
}

spec fn keeps_loops(given: Network, first: Int, next: [Int]) -> Bool {
  (every at in 0..next.size { given.drains(first + at) })
    or any at, to in next { to != gone and not given.drains(first + at) }
}

// The inflow from outside the share is as it was.
spec fn keeps_land(given: Network, first: Int, next: [Int], held: [Int]) -> Bool {
  end = first + next.size
  if not (0 <= first and end <= given.size() and held.size == next.size) { return false }
  totals = given.totals()[first..end]
  every at, to in next {
    to == gone
      or totals[at]
        == held[at]
          + inflow(next, totals, first + at)
          + inflow(given.downstream, given.totals(), first + at)
          - inflow(given.downstream[first..end], totals, first + at)
  }
}

spec fn is_outcome(
  outcome: Outcome,
  kept: [u64],
  splices: [Splice],
  given: Network,
  first: Int,
) -> Bool {
  opaque

  claim not result
    or (0 <= first
      and first + outcome.next.size <= given.size()
      and outcome.held.size == outcome.next.size)

  Outcome { next, held } = outcome
  held.size == next.size
    and are_live(kept, next)
    and keeps_links(given, first, next)
    and keeps_loops(given, first, next)
    and (not is_sound(given.downstream)
      or (keeps_land(given, first, next, held)
        and interior.can_replay(given.totals()[first..first + next.size], next, held, splices)))
}

spec fn History.is_of(self, given: Network, first: Int, held: [Int]) -> Bool {
  @outcome.held == held and is_outcome(@outcome, @kept, @splices, given, first)
}

// In a sound network, what can't be seen of a total comes from outside the share.
proof fn what_is_unseen(given: Network, first: Int, inlets: [u64], areas: [Int], at: Int) {
  spec end = first + areas.size

  require 0 <= first,
    end <= given.size(),
    areas == given.areas[first..end],
    is_sound(given.downstream),
    0 <= at < areas.size

  spec truth = truth_of(given, first, inlets, areas)
  spec outside = inflow(given.downstream, given.totals(), first + at)
    - inflow(given.downstream[first..end], truth.totals, first + at)
  claim truth.unseen[at] == outside - if truth.is_outlet[at] { truth.totals[at] } else { 0 }
  claim if are_inlets(inlets, first, areas.size, given) and not truth.is_inlet[at] { outside == 0 }

  drainage.true_totals_balance(given.downstream, given.areas)
  interior.seen_from_inside(
    first_course(first, given.downstream[first..end]),
    given.downstream[first..end],
    truth.totals,
    at,
    first + at,
  )
  drainage.inflow_in_parts(given.downstream, given.totals(), first + at, first, end)
  if are_inlets(inlets, first, areas.size, given) and not truth.is_inlet[at] {
    drainage.same_inflow_between(given.downstream, [], given.totals(), first + at, 0, first)
    drainage.same_inflow_between(
      given.downstream,
      [],
      given.totals(),
      first + at,
      end,
      given.size(),
    )
  }
}

spec fn has_ended(
  given: Network,
  first: Int,
  downstream: [u32],
  truth: Truth,
  counts: [u32],
  course: [Int],
) -> Bool {
  0 <= first
    and first + course.size <= given.size()
    and given.size() <= sea
    and course.size <= counts.size
    and downstream == given.downstream[first..first + course.size]
    and truth.is_linked(course)
    and (every at, to in course {
      to == gone or counts[at] != 1 or is_a_link(truth, course, at)
    })
    and (every at, to in course {
      (to == at) == truth.is_outlet[at]
        and truth.is_outlet[at] == not first <= downstream[at] < first + course.size
    })
}

// An outlet that's raked at the end had no tributary but itself.
proof fn nothing_flows_to_the_last_leaves(
  given: Network,
  first: Int,
  downstream: [u32],
  truth: Truth,
  counts: [u32],
  course: [Int],
) {
  require has_ended(given, first, downstream, truth, counts, course)

  spec next = last_links(first, downstream, counts, course)
  claim every from, to in course { to == gone or to == from or next[to] != gone } by {
    if to != gone and to != from and next[to] == gone { ledgers.an_only_tributary(course, to, to) }
  }
}

proof fn its_land_is_kept(
  given: Network,
  first: Int,
  downstream: [u32],
  inlets: [u64],
  areas: [Int],
  counts: [u32],
  course: [Int],
  held: [Int],
  splices: [Splice],
) {
  spec end = first + areas.size

  require 0 <= first,
    end <= given.size(),
    areas == given.areas[first..end],
    are_inlets(inlets, first, areas.size, given)

  spec truth = truth_of(given, first, inlets, areas)

  require is_sound(given.downstream),
    truth.is_kept(course, held, splices),
    has_ended(given, first, downstream, truth, counts, course)

  spec next = last_links(first, downstream, counts, course)
  claim keeps_land(given, first, next, held)
    and interior.can_replay(truth.totals, next, held, splices)

  prove every at, unseen in truth.unseen {
    truth.is_inlet[at] or unseen == if truth.is_outlet[at] { -truth.totals[at] } else { 0 }
  } by {
    what_is_unseen(given, first, inlets, areas, at)
  }

  prove truth.is_exact() by { unfold truth.is_exact() }
  unfold truth.is_kept(course, held, splices)
  prove every at, to in next {
    to == gone
      or truth.totals[at]
        == held[at]
          + inflow(next, truth.totals, first + at)
          + inflow(given.downstream, given.totals(), first + at)
          - inflow(downstream, truth.totals, first + at)
  } by {
    what_is_unseen(given, first, inlets, areas, at)
    interior.seen_from_inside(course, next, truth.totals, at, first + at)
  }

  prove every at, to in next {
    if to == gone and course[at] != gone { held[at] == truth.totals[at] }
  } by {
    ledgers.an_only_tributary(course, at, at)
    ledgers.one_tributary(course, truth.totals, at)
  }
}

proof fn it_ends_well(
  given: Network,
  first: Int,
  downstream: [u32],
  inlets: [u64],
  areas: [Int],
  counts: [u32],
  course: [Int],
  history: History,
) {
  spec end = first + areas.size

  require 0 <= first,
    end <= given.size(),
    areas == given.areas[first..end],
    are_inlets(inlets, first, areas.size, given)

  spec truth = truth_of(given, first, inlets, areas)

  require truth.is_kept(course, history.outcome.held, history.splices),
    has_ended(given, first, downstream, truth, counts, course)

  spec next = last_links(first, downstream, counts, course)

  require history.outcome.next == next, are_live(history.kept, next)

  claim is_outcome(history.outcome, history.kept, history.splices, given, first)

  nothing_flows_to_the_last_leaves(given, first, downstream, truth, counts, course)
  prove every at, is_inlet in truth.is_inlet { not is_inlet or next[at] != gone }
  prove every from, to in given.downstream {
    first <= from < end
      or not first <= to < end
      or (truth.is_inlet[to - first] and next[to - first] != gone)
  }

  prove keeps_links(given, first, next)
  prove keeps_loops(given, first, next) by {
    unfold truth.is_kept(course, history.outcome.held, history.splices)
    drainage.flows_on(given.downstream, sea, sea)
    prove every at, to in downstream { to != sea or truth.drains[at] } by {
      drainage.flows_on(given.downstream, first + at, sea)
    }
  }

  if is_sound(given.downstream) {
    its_land_is_kept(
      given, first, downstream, inlets, areas, counts, course, history.outcome.held,
      history.splices,
    )
  }

  unfold is_outcome(history.outcome, history.kept, history.splices, given, first)
}

// Shares and batches.

// Share k of some that start at reach `first` and have these totals.
spec fn is_share(
  history: History,
  k: Int,
  bits: ShareBits,
  first: Int,
  totals: [Int],
  given: Network,
) -> Bool {
  start = k << bits
  0 <= start < totals.size
    and history.is_of(given, first + start, totals[start..min(start + (1 << bits), totals.size)])
}

spec fn are_contracted(
  histories: [History],
  count: Int,
  bits: ShareBits,
  first: Int,
  totals: [Int],
  given: Network,
) -> Bool {
  opaque
  count <= histories.size and every k in 0..count {
    is_share(histories[k], k, bits, first, totals, given) and histories[k].has_onward()
  }
}

spec fn are_running_totals(kept_before: [Int], histories: [History]) -> Bool {
  kept_before.size == histories.size + 1 and kept_before[0] == 0 and every k, history in histories {
    kept_before[k + 1] == kept_before[k] + number(history.outcome.next, history.outcome.next.size)
  }
}

pub spec fn Stage.is_contracted(self) -> Bool {
  @totals.size == @given.size()
    and @totals.size <= sea
    and drainage.has_all_links(@given.downstream)
    and @histories.size == @totals.size.ceil_div(1 << @bits)
    and are_contracted(@histories, @histories.size, @bits, 0, @totals, @given)
    and are_running_totals(@kept_before, @histories)
}

proof fn a_batch_of_shares(bits: ShareBits, batch_size: Int, per_batch: Int, k: Int, size: Int) {
  require batch_size > 0,
    batch_size % (1 << bits) == 0,
    per_batch == batch_size >> bits,
    0 <= k < size.ceil_div(batch_size)

  spec count = min(size - k * batch_size, batch_size)
  claim (k * per_batch) << bits == k * batch_size
    and (k * batch_size) % (1 << bits) == 0
    and count > 0
  claim min(size.ceil_div(1 << bits) - k * per_batch, per_batch) == count.ceil_div(1 << bits)

  prove batch_size == per_batch << bits by { cases bits }
  prove (k * per_batch) << bits == k * batch_size by { cases bits }
  prove k * batch_size < size
  census.batches_have_whole_shares(bits, k, batch_size)
  shares_in_a_batch(bits, k * per_batch, per_batch, size)
}

proof fn shares_in_a_batch(bits: ShareBits, before: Int, per_batch: Int, size: Int) {
  require before >= 0, per_batch > 0, before << bits < size
  claim min(size.ceil_div(1 << bits) - before, per_batch)
      == min(size - (before << bits), per_batch << bits).ceil_div(1 << bits) by {
    cases bits
  }
}

proof fn all_batches(bits: ShareBits, batch_size: Int, per_batch: Int, size: Int) {
  require batch_size > 0, batch_size % (1 << bits) == 0, per_batch == batch_size >> bits, size >= 0
  claim size.ceil_div(batch_size) * per_batch >= size.ceil_div(1 << bits)

  count = size.ceil_div(batch_size)
  prove batch_size == per_batch << bits by { cases bits }
  prove (count * per_batch) << bits == count * batch_size by { cases bits }
  prove count * batch_size >= size
  prove count * per_batch >= size.ceil_div(1 << bits) by { cases bits }
}

proof fn a_share_in_a_batch(bits: ShareBits, first: Int, k: Int, size: Int, reach_count: Int) {
  require first >= 0, first % (1 << bits) == 0, k >= 0
  claim (first + (k << bits)) % (1 << bits) == 0 by { cases bits }
  claim if k < size.ceil_div(1 << bits) {
    k << bits < size and (size % (1 << bits) != 0 or (k + 1) << bits <= size)
  } by {
    cases bits
  }
}

proof fn its_inlets(inlets: [u64], bits: ShareBits, downstream: [u32], first: Int, end: Int) {
  require census.has_inlets(inlets, bits, downstream), downstream.size <= sea
  require 0 <= first < end,
    first % (1 << bits) == 0,
    end == min(first + (1 << bits), downstream.size)

  spec own = inlets[first / 64..end.ceil_div(64)]
  claim every from, to in downstream {
    first <= from < end or not first <= to < end or marks.has(own, to - first)
  } by {
    prove first % 64 == 0 by { cases bits }
    prove census.crosses(bits, from, to) by { cases bits }
  }
}

proof fn one_more_share(
  was: [History],
  histories: [History],
  k: Int,
  bits: ShareBits,
  first: Int,
  so_far: [Int],
  totals: [Int],
  given: Network,
) {
  require are_contracted(was, k, bits, first, so_far, given),
    0 <= k < was.size,
    histories == was.with_item_at(k, histories.get(k) else was[k])
  require is_share(histories[k], k, bits, first, totals, given), histories[k].has_onward()
  require totals.size == so_far.size, every at in 0..k << bits { totals[at] == so_far[at] }
  claim are_contracted(histories, k + 1, bits, first, totals, given)

  unfold are_contracted(was, k, bits, first, so_far, given)
  prove every j in 0..k { is_share(histories[j], j, bits, first, totals, given) } by {
    prove (j << bits) + (1 << bits) <= k << bits by { cases bits }
  }

  unfold are_contracted(histories, k + 1, bits, first, totals, given)
}

proof fn batches_join(
  was: [History],
  histories: [History],
  done: Int,
  end: Int,
  bits: ShareBits,
  so_far: [Int],
  totals: [Int],
  given: Network,
) {
  require are_contracted(was, done, bits, 0, so_far, given),
    0 <= done <= end <= was.size,
    was.size == histories.size
  require every k in 0..done { identical(histories[k], was[k]) }

  spec first = done << bits

  require first < totals.size,
    totals.size == so_far.size,
    every at in 0..first { totals[at] == so_far[at] }

  spec batch = totals[first..min(end << bits, totals.size)]

  require are_contracted(histories[done..end], end - done, bits, first, batch, given)

  claim are_contracted(histories, end, bits, 0, totals, given)

  unfold are_contracted(was, done, bits, 0, so_far, given)
  unfold are_contracted(histories[done..end], end - done, bits, first, batch, given)
  prove every j in 0..done { is_share(histories[j], j, bits, 0, totals, given) } by {
    prove (j << bits) + (1 << bits) <= first by { cases bits }
  }

  prove every j in done..end {
    is_share(histories[j], j, bits, 0, totals, given) and histories[j].has_onward()
  } by {
    prove j << bits == first + ((j - done) << bits)
        and (j << bits) + (1 << bits) <= end << bits by {
      cases bits
    }

    prove is_share(histories[done..end][j - done], j - done, bits, first, batch, given)
  }

  unfold are_contracted(histories, end, bits, 0, totals, given)
}

// How a share's arrays stand for its interior, and how the shares' outcomes make up the network's.

part of inner

// The arrays, during the rounds.

spec fn offset_within(first: Int, downstream: [u32], at: Int) -> Int {
  require 0 <= at < downstream.size

  if first <= downstream[at] < first + downstream.size { downstream[at] - first } else { at }
}

spec fn first_course(first: Int, downstream: [u32]) -> [Int] {
  opaque

  claim result.size == downstream.size,
    every at, to in result { to == offset_within(first, downstream, at) }

  range_list(0, downstream.size).map(at => offset_within(first, downstream, at))
}

spec fn has_course(next: [u16], course: [Int]) -> Bool {
  course.size <= next.size and every at, to in course { to == gone or to == next[at] }
}

spec fn are_live(live: [u64], course: [Int]) -> Bool {
  live.size == course.size.ceil_div(64) and every at in 0..live.size * 64 {
    marks.has(live, at) == (at < course.size and course[at] != gone)
  }
}

spec fn are_counted(counts: [u32], truth: Truth, course: [Int]) -> Bool {
  truth.size() <= counts.size and every at, is_inlet in truth.is_inlet {
    counts[at] == count_of(course, at) + if is_inlet { 2 } else { 0 }
  }
}

spec fn is_a_link(truth: Truth, course: [Int], at: Int) -> Bool {
  0 <= at < truth.size() and count_of(course, at) == 1 and not truth.is_inlet[at]
}

spec fn are_settled(counts: [u32], truth: Truth, course: [Int]) -> Bool {
  course.size <= counts.size and every at, to in course {
    (counts[at] == 0) == (to == gone) and (counts[at] != 1 or is_a_link(truth, course, at))
  }
}

spec fn knows_tributaries(counts: [u32], tributaries: [u16], truth: Truth, course: [Int]) -> Bool {
  course.size <= counts.size and course.size <= tributaries.size and every at, to in course {
    to == gone
      or counts[at] != 1
      or (is_a_link(truth, course, at) and course.get(tributaries[at]) == at)
  }
}

// Rakes.

// These are the live reaches before `end` that have no tributaries, each once.
spec fn are_waiting(leaves: [u16], counts: [u32], course: [Int], end: Int) -> Bool {
  0 <= end <= course.size
    and course.size <= counts.size
    and (every j in 0..leaves.size {
      every i in 0..j { leaves[i] != leaves[j] }
    })
    and (every at in leaves { at < end and course[at] != gone and counts[at] == 0 })
    and every at in 0..end {
      course[at] == gone or counts[at] != 0 or leaves.any(leaf => leaf == at)
    }
}

spec fn is_raking(
  truth: Truth,
  course: [Int],
  held: [Int],
  next: [u16],
  counts: [u32],
  leaves: [u16],
) -> Bool {
  opaque
  truth.is_kept(course, held, [])
    and has_course(next, course)
    and are_counted(counts, truth, course)
    and are_waiting(leaves, counts, course, course.size)
}

proof fn one_rake(
  truth: Truth,
  course: [Int],
  held: [Int],
  next: [u16],
  counts: [u32],
  done: [u16],
  at: u16,
  later: [u16],
  new_held: [Int],
  new_counts: [u32],
  new_leaves: [u16],
) {
  require is_raking(truth, course, held, next, counts, done + [at] + later)
  require at < held.size, at < next.size, next[at] < held.size, next[at] < counts.size

  spec to = next[at]

  require new_held == interior.passed_on(held, at, to), new_counts.size == counts.size
  require every other, count in new_counts { count == counts[other] - Int(other == to) }
  require new_leaves == if new_counts[to] == 0 { done + [to] + later } else { done + later }

  claim at < course.size
    and is_raking(truth, course.with_item_at(at, gone), new_held, next, new_counts, new_leaves)

  leaves = done + [at] + later
  unfold is_raking(truth, course, held, next, counts, leaves)
  interior.a_rake_keeps_it(truth, course, held, at)
}

// Splices.

spec fn wins(salt: u16, next: [u16], tributaries: [u16], at: Int) -> Bool {
  0 <= at < min(max_share, min(next.size, tributaries.size))
    and choice.is_spliced_within(salt, tributaries[at], u16(at), next[at])
}

// Each reach that's picked from `start` on is a live link, and doesn't flow into one that's picked.
spec fn are_apart(picked: [u64], counts: [u32], course: [Int], start: Int) -> Bool {
  course.size <= counts.size and every at in 0..picked.size * 64 {
    at < start
      or not marks.has(picked, at)
      or (at < course.size
        and course[at] != gone
        and counts[at] == 1
        and not marks.has(picked, course[at]))
  }
}

// The rule in choice.stet is given each reach's true neighbours, so no two of those go together.
proof fn true_neighbours_never_go_together(
  salt: u16,
  next: [u16],
  counts: [u32],
  tributaries: [u16],
  truth: Truth,
  course: [Int],
  picked: [u64],
) {
  require has_course(next, course), knows_tributaries(counts, tributaries, truth, course)
  require every at in 0..picked.size * 64 {
    not marks.has(picked, at)
      or (at < course.size
        and course[at] != gone
        and counts[at] == 1
        and wins(salt, next, tributaries, at))
  }

  claim are_apart(picked, counts, course, 0)

  prove every at, to in course {
    if marks.has(picked, at) and marks.has(picked, to) { false }
  } by {
    ledgers.an_only_tributary(course, at, to)
  }
}

spec fn have_left(picked: [u64], was: [Int], course: [Int], end: Int) -> Bool {
  was.size == course.size and every at, to in course {
    (to == gone) == (was[at] == gone or (at < end and marks.has(picked, at)))
  }
}

proof fn one_splice(
  truth: Truth,
  course: [Int],
  held: [Int],
  splices: [Splice],
  splice: Splice,
  counts: [u32],
  named: [u16],
  renamed: [u16],
) {
  require truth.is_kept(course, held, splices), knows_tributaries(counts, named, truth, course)
  require interior.may_splice(course, splice),
    not truth.is_inlet[splice.at],
    renamed.size == named.size

  spec to = course[splice.at]

  require every at, name in renamed {
    name == if at == to { splice.tributary } else { named[at] }
  }

  spec after = interior.bypassed(course, splice)
  claim truth.is_kept(after, interior.passed_on(held, splice.at, to), splices + [splice])
  claim knows_tributaries(counts, renamed, truth, after)

  interior.a_splice_keeps_it(truth, course, held, splices, splice)
}

// A share's start and end, as the whole network sees them.

// Where each of a share's reaches flows when it has finished, and what each holds.
spec data Outcome { next: List<Int>, held: List<Int> }

spec fn are_inlets(inlets: [u64], first: Int, size: Int, given: Network) -> Bool {
  every from, to in given.downstream {
    first <= from < first + size or not first <= to < first + size or marks.has(inlets, to - first)
  }
}

spec fn truth_of(given: Network, first: Int, inlets: [u64], held: [Int]) -> Truth {
  opaque

  require 0 <= first, first + held.size <= given.size()

  spec end = first + held.size
  claim result.totals == given.totals()[first..end]
  claim every at in 0..held.size {
    result.unseen[at]
      == result.totals[at]
        - held[at]
        - inflow(first_course(first, given.downstream[first..end]), result.totals, at)
  }

  claim every at in 0..held.size { result.drains[at] == given.drains(first + at) }
  claim every at in 0..held.size { result.is_inlet[at] == marks.has(inlets, at) }
  claim every at in 0..held.size {
    result.is_outlet[at] == not first <= given.downstream[first + at] < end
  }

  stop = first + held.size
  all = range_list(0, held.size)
  totals = given.totals()[first..stop]
  course = first_course(first, given.downstream[first..stop])
  Truth {
    totals,
    unseen: all.map(at => totals[at] - held[at] - inflow(course, totals, at)),
    drains: all.map(at => given.drains(first + at)),
    is_inlet: all.map(at => marks.has(inlets, at)),
    is_outlet: all.map(at => not first <= given.downstream[first + at] < stop),
  }
}

proof fn it_starts_kept(
  given: Network,
  first: Int,
  downstream: [u32],
  inlets: [u64],
  held: [Int],
  next: [u16],
) {
  require 0 <= first,
    first + held.size <= given.size(),
    given.size() <= sea,
    downstream == given.downstream[first..first + held.size]
  require next.size == held.size,
    every at, to in next { to == offset_within(first, downstream, at) }

  spec course = first_course(first, downstream)
  spec truth = truth_of(given, first, inlets, held)
  claim truth.is_kept(course, held, [])
  claim every at in 0..held.size { count_of(course, at) == next.count(to => to == at) } by {
    ledgers.counts_links(course, at, course.size)
  }

  prove every at, to in course { truth.drains[at] == truth.drains[to] } by {
    drainage.flows_on(given.downstream, first + at, sea)
  }
}

spec fn last_link(first: Int, downstream: [u32], counts: [u32], course: [Int], at: Int) -> Int {
  require 0 <= at < course.size, course.size == downstream.size, course.size <= counts.size

  if course[at] == gone { return gone }
  if course[at] != at { return first + course[at] }
  if downstream[at] == sea and counts[at] == 1 { gone } else { downstream[at] }
}

spec fn last_links(first: Int, downstream: [u32], counts: [u32], course: [Int]) -> [Int] {
  opaque

  require course.size == downstream.size, course.size <= counts.size
  claim result.size == course.size,
    every at, to in result { to == last_link(first, downstream, counts, course, at) }

  range_list(0, course.size).map(at => last_link(first, downstream, counts, course, at))
}

spec fn lists_onward(onward: [u32], next: [Int], end: Int) -> Bool {
  every at, to in next {
    at >= end or to == gone or (number(next, at) < onward.size and onward[number(next, at)] == to)
  }
}

spec fn History.has_onward(self) -> Bool {
  @onward.size == number(@outcome.next, @outcome.next.size)
    and lists_onward(@onward, @outcome.next, @outcome.next.size)
}

// A link that left the share is as it was, and so is the reach that any link from outside leads to.
spec fn keeps_links(given: Network, first: Int, next: [Int]) -> Bool {
  end = first + next.size
  0 <= first
    and end <= given.size()
    and (every at, to in next {
      was = given.downstream[first + at]
      if first <= was < end {
        to == gone
          or (first <= to < end
            and next[to - first] != gone
            and given.drains(first + at) == given.drains(to))
      } else {
        to == was or (to == gone and was == sea)
      }
    })
    and every from, to in given.downstream {
      first <= from < end or not first <= to < end or next[to - first] != gone
    }
}

spec fn keeps_loops(given: Network, first: Int, next: [Int]) -> Bool {
  (every at in 0..next.size { given.drains(first + at) })
    or any at, to in next { to != gone and not given.drains(first + at) }
}

// The inflow from outside the share is as it was.
spec fn keeps_land(given: Network, first: Int, next: [Int], held: [Int]) -> Bool {
  end = first + next.size
  if not (0 <= first and end <= given.size() and held.size == next.size) { return false }
  totals = given.totals()[first..end]
  every at, to in next {
    to == gone
      or totals[at]
        == held[at]
          + inflow(next, totals, first + at)
          + inflow(given.downstream, given.totals(), first + at)
          - inflow(given.downstream[first..end], totals, first + at)
  }
}

spec fn is_outcome(
  outcome: Outcome,
  kept: [u64],
  splices: [Splice],
  given: Network,
  first: Int,
) -> Bool {
  opaque

  claim not result
    or (0 <= first
      and first + outcome.next.size <= given.size()
      and outcome.held.size == outcome.next.size)

  Outcome { next, held } = outcome
  held.size == next.size
    and are_live(kept, next)
    and keeps_links(given, first, next)
    and keeps_loops(given, first, next)
    and (not is_sound(given.downstream)
      or (keeps_land(given, first, next, held)
        and interior.can_replay(given.totals()[first..first + next.size], next, held, splices)))
}

spec fn History.is_of(self, given: Network, first: Int, held: [Int]) -> Bool {
  @outcome.held == held and is_outcome(@outcome, @kept, @splices, given, first)
}

// In a sound network, what can't be seen of a total comes from outside the share.
proof fn what_is_unseen(given: Network, first: Int, inlets: [u64], areas: [Int], at: Int) {
  spec end = first + areas.size

  require 0 <= first,
    end <= given.size(),
    areas == given.areas[first..end],
    is_sound(given.downstream),
    0 <= at < areas.size

  spec truth = truth_of(given, first, inlets, areas)
  spec outside = inflow(given.downstream, given.totals(), first + at)
    - inflow(given.downstream[first..end], truth.totals, first + at)
  claim truth.unseen[at] == outside - if truth.is_outlet[at] { truth.totals[at] } else { 0 }
  claim if are_inlets(inlets, first, areas.size, given) and not truth.is_inlet[at] { outside == 0 }

  drainage.true_totals_balance(given.downstream, given.areas)
  interior.seen_from_inside(
    first_course(first, given.downstream[first..end]),
    given.downstream[first..end],
    truth.totals,
    at,
    first + at,
  )
  drainage.inflow_in_parts(given.downstream, given.totals(), first + at, first, end)
  if are_inlets(inlets, first, areas.size, given) and not truth.is_inlet[at] {
    drainage.same_inflow_between(given.downstream, [], given.totals(), first + at, 0, first)
    drainage.same_inflow_between(
      given.downstream,
      [],
      given.totals(),
      first + at,
      end,
      given.size(),
    )
  }
}

spec fn has_ended(
  given: Network,
  first: Int,
  downstream: [u32],
  truth: Truth,
  counts: [u32],
  course: [Int],
) -> Bool {
  0 <= first
    and first + course.size <= given.size()
    and given.size() <= sea
    and course.size <= counts.size
    and downstream == given.downstream[first..first + course.size]
    and truth.is_linked(course)
    and (every at, to in course {
      to == gone or counts[at] != 1 or is_a_link(truth, course, at)
    })
    and (every at, to in course {
      (to == at) == truth.is_outlet[at]
        and truth.is_outlet[at] == not first <= downstream[at] < first + course.size
    })
}

// An outlet that's raked at the end had no tributary but itself.
proof fn nothing_flows_to_the_last_leaves(
  given: Network,
  first: Int,
  downstream: [u32],
  truth: Truth,
  counts: [u32],
  course: [Int],
) {
  require has_ended(given, first, downstream, truth, counts, course)

  spec next = last_links(first, downstream, counts, course)
  claim every from, to in course { to == gone or to == from or next[to] != gone } by {
    if to != gone and to != from and next[to] == gone { ledgers.an_only_tributary(course, to, to) }
  }
}

proof fn its_land_is_kept(
  given: Network,
  first: Int,
  downstream: [u32],
  inlets: [u64],
  areas: [Int],
  counts: [u32],
  course: [Int],
  held: [Int],
  splices: [Splice],
) {
  spec end = first + areas.size

  require 0 <= first,
    end <= given.size(),
    areas == given.areas[first..end],
    are_inlets(inlets, first, areas.size, given)

  spec truth = truth_of(given, first, inlets, areas)

  require is_sound(given.downstream),
    truth.is_kept(course, held, splices),
    has_ended(given, first, downstream, truth, counts, course)

  spec next = last_links(first, downstream, counts, course)
  claim keeps_land(given, first, next, held)
    and interior.can_replay(truth.totals, next, held, splices)

  prove every at, unseen in truth.unseen {
    truth.is_inlet[at] or unseen == if truth.is_outlet[at] { -truth.totals[at] } else { 0 }
  } by {
    what_is_unseen(given, first, inlets, areas, at)
  }

  prove truth.is_exact()
  prove every at, to in next {
    to == gone
      or truth.totals[at]
        == held[at]
          + inflow(next, truth.totals, first + at)
          + inflow(given.downstream, given.totals(), first + at)
          - inflow(downstream, truth.totals, first + at)
  } by {
    what_is_unseen(given, first, inlets, areas, at)
    interior.seen_from_inside(course, next, truth.totals, at, first + at)
  }

  prove every at, to in next {
    if to == gone and course[at] != gone { held[at] == truth.totals[at] }
  } by {
    ledgers.an_only_tributary(course, at, at)
    ledgers.one_tributary(course, truth.totals, at)
  }
}

proof fn it_ends_well(
  given: Network,
  first: Int,
  downstream: [u32],
  inlets: [u64],
  areas: [Int],
  counts: [u32],
  course: [Int],
  history: History,
) {
  spec end = first + areas.size

  require 0 <= first,
    end <= given.size(),
    areas == given.areas[first..end],
    are_inlets(inlets, first, areas.size, given)

  spec truth = truth_of(given, first, inlets, areas)

  require truth.is_kept(course, history.outcome.held, history.splices),
    has_ended(given, first, downstream, truth, counts, course)

  spec next = last_links(first, downstream, counts, course)

  require history.outcome.next == next, are_live(history.kept, next)

  claim is_outcome(history.outcome, history.kept, history.splices, given, first)

  nothing_flows_to_the_last_leaves(given, first, downstream, truth, counts, course)

  prove keeps_links(given, first, next)
  prove keeps_loops(given, first, next) by {
    unfold truth.is_kept(course, history.outcome.held, history.splices)
    drainage.flows_on(given.downstream, sea, sea)
  }

  if is_sound(given.downstream) {
    its_land_is_kept(
      given, first, downstream, inlets, areas, counts, course, history.outcome.held,
      history.splices,
    )
  }
}

// Shares and batches.

// Share k of some that start at reach `first` and have these totals.
spec fn is_share(
  history: History,
  k: Int,
  bits: OffsetBits,
  first: Int,
  totals: [Int],
  given: Network,
) -> Bool {
  start = k << bits
  0 <= start < totals.size
    and history.is_of(given, first + start, totals[start..min(start + (1 << bits), totals.size)])
}

spec fn are_contracted(
  histories: [History],
  count: Int,
  bits: OffsetBits,
  first: Int,
  totals: [Int],
  given: Network,
) -> Bool {
  opaque
  count <= histories.size and every k in 0..count {
    is_share(histories[k], k, bits, first, totals, given) and histories[k].has_onward()
  }
}

spec fn are_running_totals(kept_before: [Int], histories: [History]) -> Bool {
  kept_before.size == histories.size + 1 and kept_before[0] == 0 and every k, history in histories {
    kept_before[k + 1] == kept_before[k] + number(history.outcome.next, history.outcome.next.size)
  }
}

pub spec fn Stage.is_contracted(self) -> Bool {
  @totals.size == @given.size()
    and @totals.size <= sea
    and drainage.has_all_links(@given.downstream)
    and @histories.size == @totals.size.ceil_div(1 << @bits)
    and are_contracted(@histories, @histories.size, @bits, 0, @totals, @given)
    and are_running_totals(@kept_before, @histories)
}

proof fn a_batch_of_shares(bits: OffsetBits, batch_size: Int, per_batch: Int, k: Int, size: Int) {
  require batch_size > 0,
    batch_size % (1 << bits) == 0,
    per_batch == batch_size >> bits,
    0 <= k < size.ceil_div(batch_size)

  spec count = min(size - k * batch_size, batch_size)
  claim (k * per_batch) << bits == k * batch_size
    and (k * batch_size) % (1 << bits) == 0
    and count > 0
  claim min(size.ceil_div(1 << bits) - k * per_batch, per_batch) == count.ceil_div(1 << bits)

  prove batch_size == per_batch << bits
}

proof fn all_batches(bits: OffsetBits, batch_size: Int, per_batch: Int, size: Int) {
  require batch_size > 0, batch_size % (1 << bits) == 0, per_batch == batch_size >> bits, size >= 0
  claim size.ceil_div(batch_size) * per_batch >= size.ceil_div(1 << bits)

  prove batch_size == per_batch << bits by { cases bits }
}

proof fn a_share_in_a_batch(bits: OffsetBits, first: Int, k: Int, size: Int, reach_count: Int) {
  require first >= 0, first % (1 << bits) == 0, k >= 0
  claim (first + (k << bits)) % (1 << bits) == 0
  claim if k < size.ceil_div(1 << bits) {
    k << bits < size and (size % (1 << bits) != 0 or (k + 1) << bits <= size)
  }
}

proof fn its_inlets(inlets: [u64], bits: OffsetBits, downstream: [u32], first: Int, end: Int) {
  require census.has_inlets(inlets, bits, downstream), downstream.size <= sea
  require 0 <= first < end,
    first % (1 << bits) == 0,
    end == min(first + (1 << bits), downstream.size)

  spec own = inlets[first / 64..end.ceil_div(64)]
  claim every from, to in downstream {
    first <= from < end or not first <= to < end or marks.has(own, to - first)
  }
}

proof fn one_more_share(
  was: [History],
  histories: [History],
  k: Int,
  bits: OffsetBits,
  first: Int,
  so_far: [Int],
  totals: [Int],
  given: Network,
) {
  require are_contracted(was, k, bits, first, so_far, given),
    0 <= k < was.size,
    histories == was.with_item_at(k, histories.get(k) else was[k])
  require is_share(histories[k], k, bits, first, totals, given), histories[k].has_onward()
  require totals.size == so_far.size, every at in 0..k << bits { totals[at] == so_far[at] }
  claim are_contracted(histories, k + 1, bits, first, totals, given)
}

proof fn batches_join(
  was: [History],
  histories: [History],
  done: Int,
  end: Int,
  bits: OffsetBits,
  so_far: [Int],
  totals: [Int],
  given: Network,
) {
  require are_contracted(was, done, bits, 0, so_far, given),
    0 <= done <= end <= was.size,
    was.size == histories.size
  require every k in 0..done { identical(histories[k], was[k]) }

  spec first = done << bits

  require first < totals.size,
    totals.size == so_far.size,
    every at in 0..first { totals[at] == so_far[at] }

  spec batch = totals[first..min(end << bits, totals.size)]

  require are_contracted(histories[done..end], end - done, bits, first, batch, given)

  claim are_contracted(histories, end, bits, 0, totals, given)
}

// The whole network, once every share has finished.

spec fn all_links(histories: [History], bits: OffsetBits, size: Int) -> [Int] {
  opaque

  claim result.size == max(size, 0), every at, to in result { to == link_of(histories, bits, at) }

  range_list(0, size).map(at => link_of(histories, bits, at))
}

spec fn link_of(histories: [History], bits: OffsetBits, at: Int) -> Int {
  history = histories.get(at >> bits) else return gone
  history.outcome.next.get(at - (at >> bits << bits)) else gone
}

spec fn end_of(bits: OffsetBits, k: Int, size: Int) -> Int { min((k << bits) + (1 << bits), size) }

proof fn its_share(bits: OffsetBits, at: Int, size: Int) {
  require 0 <= at < size

  spec k = at >> bits
  claim 0 <= k < size.ceil_div(1 << bits) and k << bits <= at < end_of(bits, k, size)
}

// Share k has its own part of `next` and `held`.
spec fn is_part(
  history: History,
  k: Int,
  bits: OffsetBits,
  next: [Int],
  held: [Int],
  given: Network,
) -> Bool {
  first = k << bits
  end = end_of(bits, k, next.size)
  0 <= first < end
    and next.size == held.size == given.size()
    and history.outcome.next == next[first..end]
    and history.is_of(given, first, held[first..end])
}

spec fn are_parts(
  histories: [History],
  bits: OffsetBits,
  next: [Int],
  held: [Int],
  given: Network,
) -> Bool {
  next.size == held.size == given.size()
    and next.size <= sea
    and drainage.has_all_links(given.downstream)
    and histories.size == next.size.ceil_div(1 << bits)
    and every k, history in histories { is_part(history, k, bits, next, held, given) }
}

proof fn the_shares_are_parts(stage: Stage) {
  require stage.is_contracted()

  spec next = all_links(stage.histories, stage.bits, stage.totals.size)
  claim are_parts(stage.histories, stage.bits, next, stage.totals, stage.given)
  claim every history in stage.histories { history.has_onward() }
}

// What `keeps_links` says of one reach, and of whatever it flows into.
proof fn a_link_is_kept(
  histories: [History],
  bits: OffsetBits,
  next: [Int],
  held: [Int],
  given: Network,
  at: Int,
) {
  require are_parts(histories, bits, next, held, given), 0 <= at < next.size

  spec (to, was) = (next[at], Int(given.downstream[at]))
  claim to == gone
    or ((to == sea or (0 <= to < next.size and next[to] != gone))
      and given.drains(at) == given.drains(to))
  claim every other in 0..next.size {
    other >> bits == at >> bits or (to == other) == (was == other)
  }

  its_share(bits, at, next.size)
  k = at >> bits
  drainage.flows_on(given.downstream, at, sea)
  if was != sea and not k << bits <= was < end_of(bits, k, next.size) {
    its_share(bits, was, next.size)
  }
}

proof fn its_total_is_kept(
  histories: [History],
  bits: OffsetBits,
  next: [Int],
  held: [Int],
  given: Network,
  at: Int,
) {
  require are_parts(histories, bits, next, held, given),
    0 <= at < next.size,
    next[at] != gone,
    is_sound(given.downstream)
  claim given.totals()[at] == held[at] + inflow(next, given.totals(), at)

  k = at >> bits
  (first, end) = (k << bits, end_of(bits, k, next.size))
  history = histories[k]
  prove is_part(history, k, bits, next, held, given)
  prove every from in 0..next.size {
    first <= from < end or (next[from] == at) == (given.downstream[from] == at)
  } by {
    a_link_is_kept(histories, bits, next, held, given, from)
    prove from >> bits != k
  }

  drainage.inflow_in_parts(next, given.totals(), at, first, end)
  drainage.inflow_in_parts(given.downstream, given.totals(), at, first, end)
  drainage.same_inflow_between(next, given.downstream, given.totals(), at, 0, first)
  drainage.same_inflow_between(next, given.downstream, given.totals(), at, end, next.size)
}

proof fn it_is_reduced(
  histories: [History],
  bits: OffsetBits,
  next: [Int],
  held: [Int],
  given: Network,
) {
  require are_parts(histories, bits, next, held, given)
  claim reduction.is_reduced(given, next, held)

  prove every at, to in next {
    to == gone
      or ((to == sea or (0 <= to < next.size and next[to] != gone))
        and given.drains(at) == given.drains(to))
  } by {
    a_link_is_kept(histories, bits, next, held, given, at)
  }

  if is_sound(given.downstream) {
    prove every at, to in next {
      to == gone or given.totals()[at] == held[at] + inflow(next, given.totals(), at)
    } by {
      its_total_is_kept(histories, bits, next, held, given, at)
    }
  } else if every at, to in next { to == gone or given.drains(at) } {
    prove every at in 0..next.size { given.drains(at) } by { its_share(bits, at, next.size) }
  }
}

// The remainder's numbers.

proof fn numbers_in_a_part(next: [Int], first: Int, end: Int, kept: [u64], at: Int) {
  require 0 <= first <= first + at <= end <= next.size, are_live(kept, next[first..end])
  decreases at
  claim number(next, first + at) == number(next, first) + number(next[first..end], at)
  claim marks.rank(kept, at) == number(next[first..end], at)

  if at > 0 { numbers_in_a_part(next, first, end, kept, at - 1) }
}

proof fn it_has_marks(
  history: History,
  k: Int,
  bits: OffsetBits,
  next: [Int],
  held: [Int],
  given: Network,
) {
  require is_part(history, k, bits, next, held, given)
  claim are_live(history.kept, history.outcome.next)
}

proof fn kept_before_counts(
  histories: [History],
  kept_before: [Int],
  bits: OffsetBits,
  next: [Int],
  held: [Int],
  given: Network,
  k: Int,
) {
  require are_parts(histories, bits, next, held, given),
    are_running_totals(kept_before, histories),
    0 <= k <= histories.size
  decreases k
  claim kept_before[k] == number(next, min(k << bits, next.size))

  if k > 0 {
    kept_before_counts(histories, kept_before, bits, next, held, given, k - 1)
  }
}

pub proof fn no_reach_is_added(stage: Stage) {
  require stage.is_contracted()
  claim stage.kept_count() <= stage.size()

  Stage { bits, histories, totals, given, kept_before, .. } = stage
  next = all_links(histories, bits, totals.size)
  the_shares_are_parts(stage)  // So their counts add up to the whole network's.
  kept_before_counts(histories, kept_before, bits, next, totals, given, histories.size)
}

spec fn Stage.are_in_order(self) -> Bool {
  @kept_before.size == @histories.size + 1
    and @kept_before[0] == 0
    and every j in 0..@kept_before.size {
      every i in 0..j { @kept_before[i] <= @kept_before[j] }
    }
}

spec fn Stage.has_shares(self) -> Bool {
  @are_in_order() and every k, history in @histories {
    history.kept.size <= 1 << (@bits - 6)
      and history.onward.size == @kept_before[k + 1] - @kept_before[k]
  }
}

spec fn are_ranks(ranks: [Ranked], start: Int, kept: [u64], kept_before: Int) -> Bool {
  0 <= start and start + kept.size <= ranks.size and every k, word in kept {
    ranks[start + k].kept == word
      and ranks[start + k].first == kept_before + marks.rank(kept, k * 64)
  }
}

spec fn new_number(ranks: [Ranked], at: u32) -> Int {
  if at == sea { return sea }
  word = ranks.get(at / 64) else return gone
  word.first + marks.bits_below(word.kept, at % 64)
}

spec fn are_renumbered(downstream: [u32], start: Int, links: [u32], ranks: [Ranked]) -> Bool {
  0 <= start
    and start + links.size <= downstream.size
    and every k, to in links { downstream[start + k] == new_number(ranks, to) }
}

spec fn Stage.is_gathered(self, areas: [Int], k: Int) -> Bool {
  0 <= k < @histories.size
    and k + 1 < @kept_before.size
    and every at in 0..@histories[k].kept.size * 64 {
      place = @kept_before[k] + marks.rank(@histories[k].kept, at)
      not marks.has(@histories[k].kept, at)
        or (0 <= place < min(@kept_before[k + 1], areas.size)
          and @totals.get((k << @bits) + at) == areas[place])
    }
}

spec fn is_alike(one: History, other: History) -> Bool {
  one.splices == other.splices and one.kept == other.kept and one.outcome == other.outcome
}

spec fn Stage.is_numbered(self) -> Bool {
  are_parts(@histories, @bits, @whole.next, @totals, @given)
    and are_running_totals(@kept_before, @histories)
}

// It has handed on this smaller network, and needs only its totals.
pub spec fn Stage.awaits(self, rest: Network) -> Bool {
  opaque

  claim not result or (drainage.has_all_links(rest.downstream) and rest.size() <= @given.size())

  @is_numbered()
    and reduction.is_renumbered(rest, @whole.next, @totals)
    and drainage.has_all_links(rest.downstream)
    and rest.size() <= @given.size()
}

proof fn its_number(stage: Stage, at: Int) {
  require stage.is_numbered(), 0 <= at < stage.whole.next.size

  spec k = at >> stage.bits
  spec offset = at - (k << stage.bits)
  claim 0 <= k < stage.histories.size and 0 <= offset < stage.histories[k].outcome.next.size
  claim stage.histories[k].outcome.next[offset] == stage.whole.next[at]
    and marks.has(stage.histories[k].kept, offset) == (stage.whole.next[at] != gone)
  claim number(stage.whole.next, at)
    == stage.kept_before[k] + marks.rank(stage.histories[k].kept, offset)
  claim marks.rank(stage.histories[k].kept, offset)
    == number(stage.histories[k].outcome.next, offset)
  claim offset / 64 < stage.histories[k].kept.size

  Stage { bits, histories, totals, given, kept_before, .. } = stage
  next = stage.whole.next
  share = at >> bits
  kept_before_counts(histories, kept_before, bits, next, totals, given, share)
  numbers_in_a_part(
    next,
    share << bits,
    end_of(bits, share, next.size),
    histories[share].kept,
    at - (share << bits),
  )
}

proof fn ranks_give_numbers(stage: Stage, ranks: [Ranked], at: u32) {
  require stage.is_numbered(), at < stage.whole.next.size
  require every k, history in stage.histories {
    are_ranks(ranks, k << (stage.bits - 6), history.kept, stage.kept_before[k])
  }

  claim new_number(ranks, at) == number(stage.whole.next, at)

  its_number(stage, at)
  k = Int(at) >> stage.bits
  offset = at - (k << stage.bits)

  marks.rank_in_a_word(stage.histories[k].kept, offset / 64, offset % 64)
}

proof fn it_has_shares(stage: Stage) {
  require stage.is_contracted()
  claim stage.has_shares()

  prove every k, history in stage.histories { history.kept.size <= 1 << (stage.bits - 6) } by {
    it_has_marks(
      history,
      k,
      stage.bits,
      all_links(stage.histories, stage.bits, stage.totals.size),
      stage.totals,
      stage.given,
    )
  }
}

proof fn it_is_handed_on(
  was: Stage,
  stage: Stage,
  ranks: [Ranked],
  downstream: [u32],
  areas: [Int],
) {
  require was.is_contracted(),
    stage.whole.next == all_links(was.histories, was.bits, was.totals.size)
  require stage.bits == was.bits,
    stage.totals == was.totals,
    stage.kept_before == was.kept_before,
    stage.given == was.given
  require stage.histories.size == was.histories.size,
    every k, history in stage.histories { is_alike(history, was.histories[k]) }
  require downstream.size == areas.size == was.kept_before[was.histories.size]
  require every k, history in was.histories {
    are_ranks(ranks, k << (was.bits - 6), history.kept, was.kept_before[k])
  }

  require every k, history in was.histories {
    are_renumbered(downstream, was.kept_before[k], history.onward, ranks)
  }

  require every k in 0..stage.histories.size { stage.is_gathered(areas, k) }
  claim stage.awaits(Network { downstream, areas })

  Stage { bits, histories, totals, given, kept_before, .. } = stage
  next = stage.whole.next
  rest = Network { downstream, areas }
  the_shares_are_parts(was)
  it_is_reduced(histories, bits, next, totals, given)
  kept_before_counts(histories, kept_before, bits, next, totals, given, histories.size)
  prove every at, to in next { to == gone or areas.get(number(next, at)) == totals[at] } by {
    its_number(stage, at)
  }

  prove every at, to in next {
    to == gone
      or (downstream.get(number(next, at)) is some(link)
        and link == if to == sea { sea } else { number(next, to) })
  } by {
    its_number(stage, at)
    k = at >> bits
    history = was.histories[k]
    prove history.has_onward() and are_renumbered(downstream, kept_before[k], history.onward, ranks)
    if to != sea { ranks_give_numbers(stage, ranks, u32(to)) }
  }

  reduction.the_rest_has_all_links(given, rest, next, totals)
}

// The replay.

spec fn is_replayable(
  history: History,
  kept_totals: [Int],
  held: [Int],
  given: Network,
  first: Int,
) -> Bool {
  opaque

  claim not result or (0 <= first and first + held.size <= given.size())

  0 <= first
    and first + held.size <= given.size()
    and are_live(history.kept, history.outcome.next)
    and interior.can_replay(
      given.totals()[first..first + held.size],
      history.outcome.next,
      held,
      history.splices,
    )
    and every at in 0..held.size {
      not marks.has(history.kept, at)
        or kept_totals.get(marks.rank(history.kept, at)) == given.totals()[first + at]
    }
}

spec fn Stage.can_replay(self, kept_totals: [Int], k: Int) -> Bool {
  first = k << @bits
  0 <= k < min(@histories.size, @kept_before.size)
    and 0 <= @kept_before[k] <= kept_totals.size
    and 0 <= first < @totals.size
    and is_replayable(
      @histories[k],
      kept_totals[@kept_before[k]..],
      @totals[first..end_of(@bits, k, @totals.size)],
      @given,
      first,
    )
}

proof fn it_can_be_replayed(stage: Stage, rest: Network, kept_totals: [Int]) {
  require stage.awaits(rest), rest.has_totals(kept_totals)
  claim is_sound(stage.given.downstream) and stage.totals.size == stage.given.size()
  claim stage.histories.size << stage.bits >= stage.totals.size
  claim every k in 0..stage.histories.size { stage.can_replay(kept_totals, k) }

  Stage { bits, histories, totals, given, kept_before, .. } = stage
  next = stage.whole.next
  it_is_reduced(histories, bits, next, totals, given)
  reduction.the_rest_will_do(given, rest, next, totals)
  prove every k, history in histories { stage.can_replay(kept_totals, k) } by {
    (first, end) = (k << bits, end_of(bits, k, next.size))
    prove is_part(history, k, bits, next, totals, given)
    kept_before_counts(histories, kept_before, bits, next, totals, given, k)
    own = kept_totals[kept_before[k]..]
    prove every at in 0..end - first {
      not marks.has(history.kept, at)
        or own.get(marks.rank(history.kept, at)) == given.totals()[first + at]
    } by {
      numbers_in_a_part(next, first, end, history.kept, at)
    }
  }
}

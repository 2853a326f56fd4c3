// The stage for a network whose neighbours mostly have nearby numbers.
//
// Each share runs rounds on its own, in its core's cache. A reach can leave if all of its
// neighbours are in its share, since that takes no letters. The others are kept for the next stage.
//
// The proofs follow each rake and splice in interior.stet's model, as `truth` and `course`.

part proofs/inner

import masks
import parallel
import ./census { OffsetBits }
import ./choice
import ./drainage { Network, inflow, is_sound }
import ./interior { Splice, Truth }
import ./ledgers { count_of, gone }
import ./mail { Sharing }
import ./marks
import ./reach { sea }
import ./reduction { number }
import ./remainder { Remainder }
import ./setback { Setback, plus }

// Raking is cheaper than splicing, and needs no replay, so the first round rakes several times.
const max_rakes = 64

// A round looks at all of a share, so it's the last if at most one reach in this many leaves.
const worthwhile = 64

// What a share did. `onward` says where each kept reach flows, until the remainder has been made.
type History {
  splices: List<Splice> = [],
  kept: List<u64> = [],
  onward: List<u32> = [],
  rounds: Int = 0,
  outcome: ProofOnly<Outcome> = proof_only(Outcome { next: [], held: [] }),
}

pub type Stage {
  bits: OffsetBits,
  totals: List<Int>,
  histories: List<History>,
  kept_before: List<Int>,  // How many reaches were kept before each share, and then in all.
  pub readonly given: ProofOnly<Network>,
  // Where each reach flows now, once there's a remainder.
  whole: ProofOnly<Outcome> = proof_only(Outcome { next: [], held: [] }),  // All of the shares'.
}

pub fn contract(bits: OffsetBits, downstream: [u32], areas: [Int], round: Int) -> Stage
    fails Setback {
  require downstream.size == areas.size <= sea
  claim if succeeds {
    result.given == Network { downstream, areas } and result.is_contracted()
  }

  given: ProofOnly<Network> = proof_only(Network { downstream, areas })
  contract_into(List.filled(areas.size, 0), bits, downstream, areas, round, given)
}

// The same, for an earlier stage's remainder, whose areas are turned into its totals in place.
pub fn contract_remainder(bits: OffsetBits, take rest: Remainder, round: Int) -> Stage
    fails Setback {
  require rest.downstream.size == rest.areas.size <= sea
  claim if succeeds { result.size() == old rest.areas.size }
  claim if succeeds {
    result.given == (old rest).network() and result.is_contracted()
  }

  given: ProofOnly<Network> = proof_only(rest.network())
  contract_into(take rest.areas, bits, rest.downstream, none, round, given)
}

// If there are `areas`, each share copies in its own just before it needs them.
fn contract_into(
  take totals: List<Int>,
  bits: OffsetBits,
  downstream: [u32],
  areas: [Int]?,
  round: Int,
  given: ProofOnly<Network>,
) -> Stage fails Setback {
  require downstream.size == totals.size <= sea
  proved require given.downstream == downstream, given.areas == (areas else totals)
  claim if succeeds { result.size() == downstream.size }
  claim if succeeds { result.given == given and result.is_contracted() }

  inlets = census.inlets(bits, downstream)
  batch_size = census.batch_size_for(bits, downstream.size)
  per_batch = batch_size >> bits
  var histories = List.filled(downstream.size.ceil_div(1 << bits), History {})
  var is_set_back = setback.flags(downstream.size.ceil_div(batch_size))
  parallel.each_index(is_set_back.size, k => {
    invariant totals.size == downstream.size
      and histories.size == downstream.size.ceil_div(1 << bits)
    invariant if not is_set_back[..k].has(true) {
      are_contracted(histories, min(k * per_batch, histories.size), bits, 0, totals, given)
    }

    proof a_batch_of_shares(bits, batch_size, per_batch, k, downstream.size)
    spec (earlier, so_far) = (histories, totals)
    batch = Batch { bits, first: k * batch_size, downstream, areas, inlets }
    edit own = histories.chunk_up_to(k, per_batch)
    edit held = totals.chunk_up_to(k, batch_size)
    contract_batch(batch, round, edit held, edit own, given) catch _ { is_set_back[k] = true }

    proof if not is_set_back[..k + 1].has(true) {
      batches_join(
        earlier,
        histories,
        k * per_batch,
        min((k + 1) * per_batch, histories.size),
        bits,
        so_far,
        totals,
        given,
      )
    }
  })

  setback.fail_if_any(is_set_back)
  var kept_before: List<Int> = [0]
  for k, history in histories {
    invariant are_running_totals(kept_before, histories[..k])

    kept_before.push(kept_before[k] + history.onward.size)
  }

  proof all_batches(bits, batch_size, per_batch, downstream.size)
  Stage { bits, totals, histories, kept_before, given }
}

// Some shares in a row, from reach `first` on. The lists are the whole network's.
type Batch { bits: OffsetBits, first: Size, downstream: [u32], areas: [Int]?, inlets: [u64] }

fn contract_batch(
  batch: Batch,
  round: Int,
  edit totals: [Int],
  edit histories: [History],
  given: ProofOnly<Network>,
) fails Setback {
  proved require batch.downstream == given.downstream,
    given.size() <= sea,
    batch.first % (1 << batch.bits) == 0
  proved require census.has_inlets(batch.inlets, batch.bits, batch.downstream)
  spec is_ready = batch.first + totals.size <= given.size()
    and histories.size == totals.size.ceil_div(1 << batch.bits)
    and (totals.size % (1 << batch.bits) == 0 or batch.first + totals.size == given.size())
    and if batch.areas is some(all) {
      all == given.areas
    } else {
      old totals == given.areas[batch.first..batch.first + totals.size]
    }

  claim if succeeds and is_ready {
    are_contracted(histories, histories.size, batch.bits, batch.first, totals, given)
  }

  Batch { bits, downstream, inlets, .. } = batch
  var workspace = Box.of(Workspace {})
  for k in 0..histories.size {
    invariant if is_ready {
      are_contracted(histories, k, bits, batch.first, totals, given)
    }

    invariant every at in k << bits..totals.size { at < 0 or totals[at] == old totals[at] }

    spec (earlier, so_far) = (histories, totals)
    edit held = totals.chunk_up_to(k, 1 << bits)
    first = batch.first + (k << bits)
    end = first + held.size
    workspace.link(u32(first), downstream[first..end])
    if batch.areas is some(all) {
      workspace.count(all[first..end])
      held.copy_from(all[first..end])
    } else {
      workspace.count(held)
    }

    proof a_share_in_a_batch(bits, batch.first, k, so_far.size, given.size())
    proof if is_ready { its_inlets(inlets, bits, downstream, first, end) }
    history = workspace.contract(
      round,
      u32(first),
      downstream[first..end],
      inlets[first / 64..end.ceil_div(64)],
      edit held,
      given,
    )
    histories[k] = history
    proof if is_ready {
      one_more_share(earlier, histories, k, bits, batch.first, so_far, totals, given)
    }
  }
}

pub fn Stage.size(self) -> Size { @totals.size }
pub fn Stage.kept_count(self) -> Size { @kept_before[@histories.size] }
pub fn Stage.rounds(self) -> Int { @histories.map(history => history.rounds).max() else 0 }
pub fn Stage.steps(self) -> Int { max_rakes + @rounds() }

const max_share = 1 << 16

// Holds each share of a batch in turn, while it runs its rounds. The arrays have room for any
// offset, so they need no guards.
type Workspace {
  next: [u16; max_share] = [0; max_share],         // Each reach's downstream neighbour.
  counts: [u32; max_share] = [0; max_share],       // How many tributaries it has after the rakes.
  tributaries: [u16; max_share] = [0; max_share],  // Its tributary, if it has just one.
}

// Finds each reach's downstream neighbour within the share. A reach that has none there is made its
// own tributary, so that it's never raked or spliced.
simd fn Workspace.link(edit self, first: u32, downstream: [u32]) {
  require downstream.size <= max_share
  claim if first + downstream.size <= sea {
    every at in 0..downstream.size { @next[at] == offset_within(first, downstream, at) }
  }

  size = u32(downstream.size)
  for at, to in downstream {
    // A reach before the share wraps around to a large offset.
    offset = to -% first
    @next[at] = u16(if offset < size { offset } else { u32(at) })
  }
}

// Counts tributaries. The areas are needed next, and have time to arrive meanwhile.
fn Workspace.count(edit self, areas: [Int]) {
  require areas.size <= max_share
  claim every to in 0..areas.size { @counts[to] == @next[..areas.size].count(next => next == to) }

  @counts[..areas.size].fill(0)
  for at in 0..areas.size {
    areas.prefetch(at)
    @counts[@next[at]] += 1
  }
}

simd fn Workspace.contract(
  edit self,
  round: Int,
  first: u32,
  downstream: [u32],
  inlets: [u64],
  edit held: [Int],
  given: ProofOnly<Network>,
) -> History fails Setback {
  proved require held.size == downstream.size,
    held.size <= max_share,
    first + held.size <= given.size(),
    given.size() <= sea
  proved require downstream == given.downstream[first..first + held.size]
  proved require every at in 0..held.size { @next[at] == offset_within(first, downstream, at) }
  proved require every to in 0..held.size {
    @counts[to] == @next[..held.size].count(next => next == to)
  }

  spec is_ready = old held == given.areas[first..first + held.size]
    and are_inlets(inlets, first, held.size, given)
  claim if succeeds and is_ready { result.is_of(given, first, held) and result.has_onward() }

  // It has a bounded number of rounds, since each but the last removes part of the share.
  claim if succeeds { result.rounds <= 2 * worthwhile + 1 }

  truth: ProofOnly<Truth> = proof_only(truth_of(given, first, inlets, held))
  var course: ProofOnly<List<Int>> = proof_only(first_course(first, downstream))
  proof it_starts_kept(given, first, downstream, inlets, held, @next[..held.size])

  // An inlet gets two more tributaries, so that it never looks like a leaf or a link in a chain.
  for at in marks.offsets(inlets) {
    invariant every to in 0..held.size {
      @counts[to]
        == count_of(course, to) + if truth.is_inlet[to] and to < _rest.done { 2 } else { 0 }
    }

    @counts[at] += 2
  }

  @rake(edit held, truth, edit course)

  var live = marks.of(@counts[..held.size], count => count != 0)
  var links = marks.of(@counts[..held.size], count => count == 1)
  @name_tributaries(live, course)

  var splices = List.filled(marks.count(links), Splice { at: 0, tributary: 0 })
  var picked = List<u64>.filled(live.size, 0), spliced = 0, rounds = 0
  loop {
    // Each round but the last fills part of `splices`, so the loop ends.
    invariant 0 <= rounds <= spliced <= splices.size <= held.size + 63
    invariant rounds * held.size <= spliced * worthwhile
    invariant knows_tributaries(@counts, @tributaries, truth, course) and are_live(live, course)
    invariant every at in 0..links.size * 64 {
      marks.has(links, at) == (marks.has(live, at) and @counts.get(at) == u32(1))
    }

    salt = choice.share_salt(round + rounds, first)
    @choose(salt, links, edit picked)
    proof true_neighbours_never_go_together(
      salt, @next, @counts, @tributaries, truth, course, picked,
    )
    count = @splice(picked, edit held, edit splices, spliced, truth, edit course)
    marks.remove_all(edit live, picked)
    marks.remove_all(edit links, picked)
    spliced += count
    rounds += 1
    if count * worthwhile <= held.size { break }
  }

  splices.truncate(spliced)
  outcome: ProofOnly<Outcome> =
    proof_only(Outcome { next: last_links(first, downstream, @counts, course), held })
  onward = @onward(first, downstream, edit live, course)
  history = History { splices, kept: live, onward, rounds, outcome }
  proof if is_ready {
    it_ends_well(given, first, downstream, inlets, old held, @counts, course, history)
  }

  history
}

// Rakes the leaves, then the reaches that became leaves, and so on. Afterwards, a count of 0 means
// that a reach has left.
simd fn Workspace.rake(
  edit self,
  edit held: [Int],
  truth: ProofOnly<Truth>,
  edit course: ProofOnly<List<Int>>,
) fails Setback {
  proved require truth.is_kept(course, held, []),
    has_course(@next, course),
    are_counted(@counts, truth, course),
    not course.has(gone)
  claim if succeeds {
    truth.is_kept(course, held, [])
      and has_course(@next, course)
      and are_settled(@counts, truth, course)
  }

  edit leaves = @tributaries  // Those aren't needed until later.
  var count = 0
  bare = marks.of(@counts[..held.size], left => left == 0)
  for at in marks.offsets(bare) {
    invariant are_waiting(leaves[..count], @counts, course, min(_rest.done, held.size))

    leaves[count] = at
    count += 1
  }

  for _ in 0..max_rakes {
    invariant 0 <= count <= leaves.size
      and is_raking(truth, course, held, @next, @counts, leaves[..count])

    var bared = 0
    for k in 0..count {
      invariant 0 <= bared <= k
      invariant is_raking(truth, course, held, @next, @counts, leaves[..bared] + leaves[k..count])

      at = leaves[k]
      to = @next[at]
      spec (done, later, counts, areas) = (leaves[..bared], leaves[k + 1..count], @counts, held)
      held[to] = plus(held[to], held[at])
      @counts[to] -= 1
      leaves[bared] = to
      bared += Int(@counts[to] == 0)
      proof one_rake(
        truth,
        course,
        areas,
        @next,
        counts,
        done,
        at,
        later,
        held,
        @counts,
        leaves[..bared] + leaves[k + 1..count],
      )
      course = proof_only(course.with_item_at(at, gone))
    }

    count = bared
  }

  // The leaves that are left are kept, as if they were inlets.
  spec counts = @counts
  for k, at in leaves[..count] {
    invariant every other in 0..held.size {
      @counts[other] == if leaves[..k].any(leaf => leaf == other) { 2 } else { counts[other] }
    }

    @counts[at] = 2
  }
}

simd fn Workspace.name_tributaries(edit self, live: [u64], course: ProofOnly<List<Int>>) {
  proved require has_course(@next, course), are_live(live, course)
  claim every to in course {
    to == gone or (0 <= to < max_share and course.get(@tributaries[to]) == to)
  }

  for at in marks.offsets(live) {
    invariant every from, to in course {
      to == gone
        or from >= _rest.done
        or (0 <= to < max_share and course.get(@tributaries[to]) == to)
    }

    @tributaries[@next[at]] = at
  }
}

// Picks a round's splices from the links, which are the reaches that have one tributary.
simd fn Workspace.choose(self, salt: u16, links: [u64], edit picked: [u64]) {
  require links.size == picked.size, links.size <= max_share / 64
  claim every at in 0..links.size * 64 {
    marks.has(picked, at) == (marks.has(links, at) and wins(salt, @next, @tributaries, at))
  }

  for k, candidates in links {
    invariant every at in 0..k * 64 {
      marks.has(picked, at) == (marks.has(links, at) and wins(salt, @next, @tributaries, at))
    }

    above = @tributaries.chunk(k, 64)
    below = @next.chunk(k, 64)
    first = u16(k * 64)
    picked[k] = candidates & masks.bitmask_x64(lane => {
      choice.is_spliced_within(salt, above[lane], first | u16(lane), below[lane])
    })

    prove every lane in 0..64 { first | u16(lane) == k * 64 + lane }
    prove every lane in 0..64 {
      has_bit(picked[k], lane)
        == (has_bit(candidates, lane) and wins(salt, @next, @tributaries, k * 64 + lane))
    }
  }
}

// A spliced reach hands its tributary to its downstream neighbour, along with its area. The splices
// are recorded from `start` on, and the result is their number.
simd fn Workspace.splice(
  edit self,
  picked: [u64],
  edit held: [Int],
  edit splices: [Splice],
  start: Int,
  truth: ProofOnly<Truth>,
  edit course: ProofOnly<List<Int>>,
) -> Int fails Setback {
  proved require 0 <= start <= splices.size, truth.is_kept(course, held, splices[..start])
  proved require has_course(@next, course), knows_tributaries(@counts, @tributaries, truth, course)
  proved require are_apart(picked, @counts, course, 0)
  claim if succeeds {
    0 <= result <= splices.size - start
      and truth.is_kept(course, held, splices[..start + result])
      and has_course(@next, course)
      and knows_tributaries(@counts, @tributaries, truth, course)
      and have_left(picked, old course, course, course.size)
  }

  var end = start
  for at in marks.offsets(picked) {
    invariant knows_tributaries(@counts, @tributaries, truth, course)
    invariant are_apart(picked, @counts, course, _rest.done)
      and have_left(picked, old course, course, _rest.done)

    spec (areas, recorded, named) = (held, splices[..end], @tributaries)
    (tributary, to) = (@tributaries[at], @next[at])
    splice = Splice { at, tributary }
    prove interior.may_splice(course, splice)
      and to == course[at]
      and not marks.has(picked, tributary)
    @next[tributary] = to
    @tributaries[to] = tributary
    held[to] = plus(held[to], held[at])
    splices[end] = splice
    end += 1
    proof one_splice(truth, course, areas, recorded, splice, @counts, named, @tributaries)
    course = proof_only(interior.bypassed(course, splice))
  }

  end - start
}

// Lists where the live reaches flow, after raking the outlets that have no tributaries left.
simd fn Workspace.onward(
  self,
  first: u32,
  downstream: [u32],
  edit live: [u64],
  course: ProofOnly<List<Int>>,
) -> List<u32> fails Setback {
  proved require course.size == downstream.size, has_course(@next, course), are_live(live, course)
  spec next = last_links(first, downstream, @counts, course)
  claim if succeeds {
    are_live(live, next)
      and lists_onward(result, next, next.size)
      and result.size == number(next, next.size)
  }

  claim if succeeds {
    every at, to in course {
      to != at or not first <= downstream[at] < first + course.size
    }
  }

  var onward = List<u32>.filled(marks.count(live), 0), count = 0
  were_live = copy live
  spec var done = 0
  for at in marks.offsets(were_live) {
    invariant _rest.marks == were_live and _rest.done == done and 0 <= done <= course.size
    invariant count == number(next, done)
      and count <= onward.size
      and lists_onward(onward, next, done)
    invariant every other in 0..live.size * 64 {
      marks.has(live, other)
        == (marks.has(were_live, other) and (other >= done or next[other] != gone))
    }

    invariant every other in 0..done {
      course[other] != other or not first <= downstream[other] < first + course.size
    }

    proof reduction.numbers_stay(next, done, at)
    spec done = at + 1
    var to = first + @next[at]
    if @next[at] == at {
      to = downstream[at]
      if first <= to < first + downstream.size { fail Setback {} }  // It's what's left of a loop.
      if to == sea and @counts[at] == 1 {
        marks.remove(edit live, at)
        continue
      }
    }

    prove every other in 0..at { next[other] == gone or number(next, other) < count } by {
      reduction.numbers_rise(next, other, at)
    }

    onward[count] = to
    count += 1
  }

  proof reduction.numbers_stay(next, done, next.size)
  prove every other in 0..next.size { next[other] == gone or number(next, other) < count } by {
    reduction.numbers_rise(next, other, next.size)
  }

  onward.truncate(count)
  onward
}

// A word of marks, and the new number of the first kept reach in it.
data Ranked { kept: u64, first: u32 }

// The kept reaches stay in order, so that neighbours still have nearby numbers.
pub fn Stage.remainder(edit self) -> Remainder {
  claim result.downstream.size == result.areas.size == (old self).kept_count()
  claim @given == old @given
  claim if (old self).is_contracted() { @awaits(result.network()) }

  spec was = self
  proof if @is_contracted() { it_has_shares(self) }
  ranks = @ranks()
  downstream = @kept_links(ranks)
  @whole = proof_only(Outcome { next: all_links(@histories, @bits, @totals.size), held: @totals })
  for k in 0..@histories.size { @histories[k].onward = [] }

  areas = @kept_areas()
  proof if was.is_contracted() { it_is_handed_on(was, self, ranks, downstream, areas) }
  Remainder { downstream, areas }
}

fn Stage.ranks(self) -> List<Ranked> {
  claim if @has_shares() {
    every k, history in @histories {
      are_ranks(result, k << (@bits - 6), history.kept, @kept_before[k])
    }
  }

  var ranks = parallel.filled_by(@totals.size.ceil_div(64), _ => Ranked { kept: 0, first: 0 })
  words = 1 << (@bits - 6)
  parallel.each_index(@histories.size, share => {
    rank(@histories[share].kept, u32(@kept_before[share]), edit ranks.chunk_up_to(share, words))
  })

  ranks
}

simd fn rank(kept: [u64], kept_before: u32, edit ranks: [Ranked]) {
  claim are_ranks(ranks, 0, kept, kept_before)

  var first = kept_before
  for k, word in kept {
    invariant first == kept_before + marks.rank(kept, k * 64) and k <= ranks.size
    invariant every j in 0..k {
      ranks[j].kept == kept[j] and ranks[j].first == kept_before + marks.rank(kept, j * 64)
    }

    proof marks.rank_in_a_word(kept, k, 64)
    ranks[k] = Ranked { kept: word, first }
    first += u32(word.count_ones())
  }
}

fn Stage.kept_links(self, ranks: [Ranked]) -> List<u32> {
  claim @kept_before.get(@histories.size) == result.size
  claim if @has_shares() {
    every k, history in @histories {
      are_renumbered(result, @kept_before[k], history.onward, ranks)
    }
  }

  var downstream = parallel.filled_by(@kept_before[@histories.size], _ => sea)
  parallel.parts(edit downstream, @kept_before, (k, edit own) => {
    invariant if @has_shares() {
      every j in 0..k {
        are_renumbered(downstream, @kept_before[j], @histories[j].onward, ranks)
      }
    }

    invariant if @has_shares() {
      every at, to in downstream { at < (@kept_before.get(k) else 0) or to == sea }
    }

    renumber(ranks, @histories[k].onward, edit own)
  })

  downstream
}

simd fn renumber(ranks: [Ranked], links: [u32], edit renumbered: [u32]) {
  spec is_ready = links.size == renumbered.size and every to in old renumbered { to == sea }
  claim if is_ready { are_renumbered(renumbered, 0, links, ranks) }

  for k, to in links {
    if to == sea { continue }
    word = ranks[to >> 6]
    renumbered[k] = word.first + u32((word.kept & ((u64(1) << (to & 63)) - 1)).count_ones())
  }
}

fn Stage.kept_areas(self) -> List<Int> {
  claim @kept_before.get(@histories.size) == result.size
  claim if @are_in_order() {
    every k in 0..@histories.size { @is_gathered(result, k) }
  }

  var areas = parallel.filled_by(@kept_before[@histories.size], _ => 0)
  parallel.parts(edit areas, @kept_before, (k, edit own) => {
    invariant if @are_in_order() {
      every j in 0..k { @is_gathered(areas, j) }
    }

    gather(@histories[k].kept, @totals.chunk_up_to(k, 1 << @bits), edit own)
  })

  areas
}

simd fn gather(kept: [u64], held: [Int], edit areas: [Int]) {
  claim every at in 0..kept.size * 64 {
    not marks.has(kept, at) or (at < held.size and areas.get(marks.rank(kept, at)) == held[at])
  }

  var count = 0
  spec var done = 0
  for at in marks.offsets(kept) {
    invariant _rest.marks == kept and _rest.done == done and count == marks.rank(kept, done)
    invariant every other in 0..done {
      not marks.has(kept, other)
        or (other < held.size
          and marks.rank(kept, other) < count
          and areas.get(marks.rank(kept, other)) == held[other])
    }

    proof marks.rank_stays(kept, done, at)
    spec done = at + 1
    areas[count] = held[at]
    count += 1
  }
}

// Takes the remainder's totals, and replays each share's rounds backwards to fill in the rest.
pub fn Stage.replay(take self, kept_totals: [Int], rest: ProofOnly<Network>) -> List<Int>
    fails Setback {
  spec is_ready = (old self).awaits(rest) and rest.has_totals(kept_totals)
  claim if succeeds and is_ready { @given.has_totals(result) }

  spec stage = self
  proof if is_ready { it_can_be_replayed(self, rest, kept_totals) }
  Stage { bits, totals, histories, kept_before, given, .. } = take self
  var all = totals, is_set_back = setback.flags(histories.size)
  parallel.each_index(histories.size, k => {
    invariant every at in k << bits..all.size { at < 0 or all[at] == stage.totals[at] }
    invariant if is_ready and not is_set_back[..k].has(true) {
      every at in 0..min(k << bits, all.size) { all[at] == given.totals()[at] }
    }

    edit own = all.chunk_up_to(k, 1 << bits)
    replay_share(histories[k], kept_totals[kept_before[k]..], edit own, given, k << bits) catch _ {
      is_set_back[k] = true
    }
  })

  setback.fail_if_any(is_set_back)
  all
}

simd fn replay_share(
  history: History,
  kept_totals: [Int],
  edit totals: [Int],
  given: ProofOnly<Network>,
  _first: Int,
) fails Setback {
  spec is_ready = is_replayable(history, kept_totals, old totals, given, _first)
  claim if succeeds and is_ready {
    every at, total in totals { total == given.totals()[_first + at] }
  }

  // Reading the whole share in order is faster than missing the cache for most of it.
  if history.splices.size * 16 > totals.size {
    for at in 0..totals.size by 8 { totals.prefetch(at) }
  }

  var count = 0
  spec var done = 0
  for at in marks.offsets(history.kept) {
    invariant _rest.marks == history.kept
      and _rest.done == done
      and count == marks.rank(history.kept, done)
    invariant if is_ready {
      every other, total in totals {
        total
          == if other < done and marks.has(history.kept, other) {
            given.totals()[_first + other]
          } else {
            old totals[other]
          }
      }
    }

    proof marks.rank_stays(history.kept, done, at)
    spec done = at + 1
    totals[at] = kept_totals[count]
    count += 1
  }

  for k, splice in reverse history.splices {
    invariant if is_ready {
      every one in history.splices[..k] { totals.get(one.at) == (old totals).get(one.at) }
    }

    invariant if is_ready {
      every at, total in totals {
        total == given.totals()[_first + at] or history.splices[..k].any(one => one.at == at)
      }
    }

    totals[splice.at] = plus(totals[splice.at], totals[splice.tributary])
  }
}

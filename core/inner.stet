// The stage for a network whose neighbours mostly have nearby numbers.
//
// Each share runs rounds on its own, in its core's cache. A reach can leave if all of its
// neighbours are in its share, since that takes no letters. The others are kept for the next stage.

import masks
import parallel
import ./census { ShareBits }
import ./choice
import ./marks
import ./reach { Remainder, Setback, plus, sea }

// Raking is cheaper than splicing, and needs no replay, so the first round rakes several times.
const max_rakes = 64

// A round looks at all of a share, so it's the last if at most one reach in this many leaves.
const worthwhile = 64

// Records a spliced reach, whose total is what it held plus the total of this tributary.
data Splice { at: u16, tributary: u16 }

// What a share did. `onward` says where each kept reach flows, until the remainder has been made.
type History { splices: List<Splice>, kept: List<u64>, onward: List<u32>, rounds: Int }

pub type Stage {
  bits: ShareBits,
  totals: List<Int>,
  histories: List<History>,
  kept_before: List<Int>,  // How many reaches were kept before each share, and then in all.
}

pub fn contract(bits: ShareBits, downstream: [u32], areas: [Int], round: Int) -> Stage
    fails Setback {
  contract_into(List.filled(areas.size, 0), bits, downstream, areas, round)
}

// The same, for an earlier stage's remainder, whose areas are turned into its totals in place.
pub fn contract_remainder(bits: ShareBits, take rest: Remainder, round: Int) -> Stage
    fails Setback {
  contract_into(take rest.areas, bits, rest.downstream, none, round)
}

// If there are `areas`, each share copies in its own just before it needs them.
fn contract_into(
  take totals: List<Int>,
  bits: ShareBits,
  downstream: [u32],
  areas: [Int]?,
  round: Int,
) -> Stage fails Setback {
  require downstream.size == totals.size

  inlets = census.inlets(bits, downstream)
  size = downstream.size
  batch_size = census.batch_size_for(bits, size)
  bounds = List.filled_by(size.ceil_div(batch_size) + 1, k => min(k * batch_size, size))
  batches = parallel.map_parts(edit totals, bounds, (batch, edit own) => {
    var share = Box.of(Share {})
    List.filled_by(own.size.ceil_div(1 << bits), k => {
      edit held = own.chunk_up_to(k, 1 << bits)
      first = bounds[batch] + (k << bits)
      end = first + held.size
      share.link(u32(first), downstream[first..end])
      if areas is some(all) {
        share.count(all[first..end])
        held.copy_from(all[first..end])
      } else {
        share.count(held)
      }

      share.contract(
        round,
        u32(first),
        downstream[first..end],
        inlets[first / 64..end.ceil_div(64)],
        edit held,
      )
    })
  })

  var histories = List<History>(), kept_before: List<Int> = [0]
  for batch in take batches { histories.append(batch) }
  for k, history in histories { kept_before.push(kept_before[k] + history.onward.size) }
  Stage { bits, totals, histories, kept_before }
}

pub fn Stage.size(self) -> Size { @totals.size }
pub fn Stage.rounds(self) -> Int { @histories.map(history => history.rounds).max() else 0 }
pub fn Stage.steps(self) -> Int { max_rakes + @rounds() }

const max_share = 1 << 16

// One share, while it runs its rounds. The arrays have room for any offset, so they need no guards.
type Share {
  next: [u16; max_share] = [0; max_share],         // Each reach's downstream neighbour.
  counts: [u32; max_share] = [0; max_share],       // How many tributaries it has after the rakes.
  tributaries: [u16; max_share] = [0; max_share],  // Its tributary, if it has just one.
}

// Finds each reach's downstream neighbour within the share. A reach that has none there is made its
// own tributary, so that it's never raked or spliced.
simd fn Share.link(edit self, first: u32, downstream: [u32]) {
  require downstream.size <= max_share

  size = u32(downstream.size)
  for at, to in downstream {
    // A reach before the share wraps around to a large offset.
    offset = to -% first
    @next[at] = u16(if offset < size { offset } else { u32(at) })
  }
}

// Counts tributaries. The areas are needed next, and have time to arrive meanwhile.
fn Share.count(edit self, areas: [Int]) {
  require areas.size <= max_share

  @counts[..areas.size].fill(0)
  for at in 0..areas.size {
    areas.prefetch(at)
    @counts[@next[at]] += 1
  }
}

simd fn Share.contract(
  edit self,
  round: Int,
  first: u32,
  downstream: [u32],
  inlets: [u64],
  edit held: [Int],
) -> History fails Setback {
  // An inlet gets two more tributaries, so that it never looks like a leaf or a link in a chain.
  marks.for_each(inlets, at => { @counts[at] += 2 })
  @rake(edit held)

  var live = marks.of(@counts[..held.size], count => count != 0)
  var links = marks.of(@counts[..held.size], count => count == 1)
  @name_tributaries(live)

  var splices = List.filled(marks.count(links), Splice { at: 0, tributary: 0 })
  var picked = List<u64>.filled(live.size, 0), spliced = 0, rounds = 0
  loop {
    @choose(choice.share_salt(round + rounds, first), links, edit picked)
    count = marks.count(picked)
    @splice(picked, edit held, edit splices[spliced..])
    marks.remove_all(edit live, picked)
    marks.remove_all(edit links, picked)
    spliced += count
    rounds += 1
    if count * worthwhile <= held.size { break }
  }

  splices.truncate(spliced)
  onward = @onward(first, downstream, edit live)
  History { splices, kept: live, onward, rounds }
}

// Rakes the leaves, then the reaches that became leaves, and so on. Afterwards, a count of 0 means
// that a reach has left.
simd fn Share.rake(edit self, edit held: [Int]) fails Setback {
  edit leaves = @tributaries  // Those aren't needed until later.
  var count = 0
  marks.for_each(marks.of(@counts[..held.size], left => left == 0), at => {
    leaves[count] = at
    count += 1
  })

  for _ in 0..max_rakes {
    var bared = 0
    for k in 0..count {
      at = leaves[k]
      to = @next[at]
      held[to] = plus(held[to], held[at])
      @counts[to] -= 1
      leaves[bared] = to
      bared += Int(@counts[to] == 0)
    }

    count = bared
  }

  // The leaves that are left are kept, as if they were inlets.
  for at in leaves[..count] { @counts[at] = 2 }
}

simd fn Share.name_tributaries(edit self, live: [u64]) {
  marks.for_each(live, at => { @tributaries[@next[at]] = at })
}

// Picks a round's splices from the links, which are the reaches that have one tributary.
simd fn Share.choose(self, salt: u16, links: [u64], edit picked: [u64]) {
  require links.size == picked.size, links.size <= max_share / 64

  for k, candidates in links {
    above = @tributaries.chunk(k, 64)
    below = @next.chunk(k, 64)
    first = u16(k * 64)
    picked[k] = candidates & masks.bitmask_x64(lane => {
      choice.is_spliced_within(salt, above[lane], first | u16(lane), below[lane])
    })
  }
}

// A spliced reach hands its tributary to its downstream neighbour, along with its area.
simd fn Share.splice(edit self, picked: [u64], edit held: [Int], edit splices: [Splice])
    fails Setback {
  var count = 0
  marks.for_each(picked, at => {
    (tributary, to) = (@tributaries[at], @next[at])
    @next[tributary] = to
    @tributaries[to] = tributary
    held[to] = plus(held[to], held[at])
    splices[count] = Splice { at, tributary }
    count += 1
  })
}

// Lists where the live reaches flow, after raking the outlets that have no tributaries left.
simd fn Share.onward(self, first: u32, downstream: [u32], edit live: [u64]) -> List<u32>
    fails Setback {
  var onward = List<u32>.filled(marks.count(live), 0), count = 0
  marks.for_each(copy live, at => {
    var to = first + @next[at]
    if @next[at] == at {
      to = downstream[at]
      if first <= to < first + downstream.size { fail Setback {} }  // It's what's left of a loop.
      if to == sea and @counts[at] == 1 { return marks.remove(edit live, at) }
    }

    onward[count] = to
    count += 1
  })

  onward.truncate(count)
  onward
}

// A word of marks, and the new number of the first kept reach in it.
data Ranked { kept: u64, first: u32 }

// The kept reaches stay in order, so that neighbours still have nearby numbers.
pub fn Stage.remainder(edit self) -> Remainder {
  var ranks = parallel.filled_by(@totals.size.ceil_div(64), _ => Ranked { kept: 0, first: 0 })
  ranks.parallel_chunks(1 << (@bits - 6), (start, edit own) => {
    share = start >> (@bits - 6)
    rank(@histories[share].kept, u32(@kept_before[share]), edit own)
  })

  size = @kept_before[@histories.size]
  var downstream = parallel.filled_by(size, _ => sea)
  parallel.parts(edit downstream, @kept_before, (k, edit own) => {
    renumber(ranks, @histories[k].onward, edit own)
  })

  for edit history in @histories { history.onward = [] }
  var areas = parallel.filled_by(size, _ => 0)
  parallel.parts(edit areas, @kept_before, (k, edit own) => {
    gather(@histories[k].kept, @totals.chunk_up_to(k, 1 << @bits), edit own)
  })

  Remainder { downstream, areas }
}

simd fn rank(kept: [u64], kept_before: u32, edit ranks: [Ranked]) {
  var first = kept_before
  for k, word in kept {
    ranks[k] = Ranked { kept: word, first }
    first += u32(word.count_ones())
  }
}

simd fn renumber(ranks: [Ranked], links: [u32], edit renumbered: [u32]) {
  for k, to in links {
    if to == sea { continue }
    word = ranks[to >> 6]
    renumbered[k] = word.first + u32((word.kept & ((u64(1) << (to & 63)) - 1)).count_ones())
  }
}

simd fn gather(kept: [u64], held: [Int], edit areas: [Int]) {
  var count = 0
  marks.for_each(kept, at => {
    areas[count] = held[at]
    count += 1
  })
}

// Takes the remainder's totals, and replays each share's rounds backwards to fill in the rest.
pub fn Stage.replay(take self, kept_totals: [Int]) -> List<Int> fails Setback {
  Stage { bits, totals, histories, kept_before } = take self
  var all = totals
  all.parallel_chunks(1 << bits, (start, edit own) => {
    k = start >> bits
    replay_share(histories[k], kept_totals[kept_before[k]..], edit own)
  })

  all
}

simd fn replay_share(history: History, kept_totals: [Int], edit totals: [Int]) fails Setback {
  // Reading the whole share in order is faster than missing the cache for most of it.
  if history.splices.size * 16 > totals.size {
    for at in 0..totals.size by 8 { totals.prefetch(at) }
  }

  var count = 0
  marks.for_each(history.kept, at => {
    totals[at] = kept_totals[count]
    count += 1
  })

  for splice in reverse history.splices {
    totals[splice.at] = plus(totals[splice.at], totals[splice.tributary])
  }
}

// The stage for a network whose neighbours mostly have nearby numbers.
//
// Each share runs rounds on its own, in its core's cache. A reach can leave if all of its
// neighbours are in its share, since that takes no letters. The others are kept for the next stage.

import hint
import masks
import parallel
import ./census { ShareBits }
import ./choice
import ./marks
import ./reach { Remainder, Setback, plus, sea }

// Raking is cheaper than splicing, and needs no replay, so the first round rakes several times.
const max_rakes = 64

// A round looks at all of a share, so it's the last if fewer than one reach in this many leaves.
const worthwhile = 64

// Records a spliced reach, whose total is what it held plus the total of this tributary.
data Splice { at: u16, tributary: u16 }

// What a share did. `downstream` says where each of its kept reaches flows now.
type History { splices: List<Splice>, kept: List<u64>, downstream: List<u32>, rounds: Int }

pub type Stage {
  bits: ShareBits,
  totals: List<Int>,
  histories: List<History>,
  kept_before: List<Int>,  // How many reaches were kept before each share, and then in all.
}

pub fn contract(bits: ShareBits, downstream: [u32], areas: [Int], round: Int) -> Stage
    fails Setback {
  require downstream.size == areas.size

  inlets = census.inlets(bits, downstream)
  share_size = 1 << bits
  bounds = List.filled_by(areas.size.ceil_div(share_size) + 1, k => min(k << bits, areas.size))
  var totals = List.filled(areas.size, 0)
  histories = parallel.map_parts(edit totals, bounds, (k, edit held) => {
    held.copy_from(areas.chunk_up_to(k, share_size))
    own = downstream.chunk_up_to(k, share_size)
    contract_share(round, u32(k << bits), own, inlets.chunk_up_to(k, share_size / 64), edit held)
  })

  var kept_before: List<Int> = [0]
  for k, history in histories { kept_before.push(kept_before[k] + history.downstream.size) }
  Stage { bits, totals, histories, kept_before }
}

pub fn Stage.rounds(self) -> Int { @histories.map(history => history.rounds).max() else 0 }

simd fn contract_share(
  round: Int,
  first: u32,
  downstream: [u32],
  inlets: [u64],
  edit held: [Int],
) -> History fails Setback {
  hint.no_inline()
  var next = offsets(first, downstream)
  var counts = tributary_counts(next, inlets)
  rake(next, edit counts, edit held)

  var live = marks.of(counts[..held.size], count => count != 0)
  var links = marks.of(counts[..held.size], count => count == 1)
  var tributaries = List<u16>.filled(next.size, 0)
  marks.for_each(live, at => { tributaries[next[at]] = u16(at) })

  var splices = List.filled(marks.count(links), Splice { at: 0, tributary: 0 })
  var picked = List<u64>.filled(live.size, 0), spliced = 0, rounds = 0
  loop {
    count = choose(choice.share_salt(round + rounds, first), tributaries, next, links, edit picked)
    splice(picked, edit tributaries, edit next, edit held, edit splices[spliced..])
    for k, word in picked {
      live[k] ^= word
      links[k] ^= word
    }

    spliced += count
    rounds += 1
    if count * worthwhile <= held.size { break }
  }

  splices.truncate(spliced)
  var kept = List<u64>.filled(live.size, 0), onward = List<u32>()
  onward.reserve_exact(marks.count(live))
  marks.for_each(live, at => {
    to = if next[at] == at and not first <= downstream[at] < first + held.size {
      downstream[at]
    } else {
      first + next[at]
    }

    // An outlet whose tributaries have all left is raked into the sea.
    if to != sea or counts[at] > 1 {
      marks.add(edit kept, at)
      onward.push(to)
    }
  })

  History { splices, kept, downstream: onward, rounds }
}

// Finds each reach's downstream neighbour within the share, for whole words of marks. A reach that
// has none there gets itself, so that it's never raked or spliced.
simd fn offsets(first: u32, downstream: [u32]) -> List<u16> {
  hint.no_inline()
  size = u32(downstream.size)
  var next = List<u16>.filled(downstream.size.round_up(64), 0)
  edit own = next[..downstream.size]
  for at, to in downstream {
    // A reach before the share wraps around to a large offset.
    offset = to -% first
    own[at] = u16.wrap(if offset < size { offset } else { u32.wrap(at) })
  }

  for at in downstream.size..next.size { next[at] = u16(at) }
  next
}

// An inlet gets two more, so that it never looks like a leaf or a link in a chain.
simd fn tributary_counts(next: [u16], inlets: [u64]) -> List<u32> {
  hint.no_inline()
  var counts = List<u32>.filled(next.size, 0)
  for to in next { counts[to] += 1 }
  marks.for_each(inlets, at => { counts[at] += 2 })
  counts
}

// Rakes the leaves, then the reaches that became leaves, and so on. Afterwards, a count of 0 means
// that a reach has left.
simd fn rake(next: [u16], edit counts: [u32], edit held: [Int]) fails Setback {
  hint.no_inline()
  leaves = marks.of(counts, count => count == 0)
  var queue = List<u16>.filled(marks.count(leaves), 0), size = 0
  marks.for_each(leaves, at => {
    queue[size] = u16(at)
    size += 1
  })

  for _ in 0..max_rakes {
    var bared = 0
    for k in 0..size {
      at = queue[k]
      to = next[at]
      held[to] = plus(held[to], held[at])
      left = counts[to] - 1
      counts[to] = left
      queue[bared] = to
      bared += Int(left == 0)
    }

    size = bared
  }

  for at in queue[..size] { counts[at] = 2 }
}

// Picks a round's splices from the reaches that have one tributary, and returns how many there are.
simd fn choose(
  salt: u16,
  tributaries: [u16],
  next: [u16],
  links: [u64],
  edit picked: [u64],
) -> Int {
  hint.no_inline()
  var count = 0
  for k, candidates in links {
    above = tributaries.chunk(k, 64)
    below = next.chunk(k, 64)
    first = u16(k * 64)
    picked[k] = candidates & masks.bitmask_x64(lane => {
      choice.is_spliced_within(salt, above[lane], first | u16(lane), below[lane])
    })

    count += picked[k].count_ones()
  }

  count
}

// A spliced reach hands its tributary to its downstream neighbour, along with its area.
simd fn splice(
  picked: [u64],
  edit tributaries: [u16],
  edit next: [u16],
  edit held: [Int],
  edit splices: [Splice],
) fails Setback {
  hint.no_inline()
  var count = 0
  marks.for_each(picked, at => {
    (tributary, to) = (tributaries[at], next[at])
    next[tributary] = to
    tributaries[to] = tributary
    held[to] = plus(held[to], held[at])
    splices[count] = Splice { at: u16(at), tributary }
    count += 1
  })
}

// The kept reaches stay in order, so that neighbours still have nearby numbers.
pub fn Stage.remainder(self) -> Remainder {
  ranks = parallel.filled_by(@histories.size, k => ranks_of(@histories[k].kept, @kept_before[k]))
  size = @kept_before[@histories.size]
  var downstream = List<u32>.filled(size, 0), areas = List.filled(size, 0)
  parallel.parts(edit downstream, @kept_before, (k, edit own) => @renumber(ranks, k, edit own))
  parallel.parts(edit areas, @kept_before, (k, edit own) => {
    held = @totals.chunk_up_to(k, 1 << @bits)
    var count = 0
    marks.for_each(@histories[k].kept, at => {
      own[count] = held[at]
      count += 1
    })
  })

  Remainder { downstream, areas }
}

// The new number of the first kept reach in each word of marks.
simd fn ranks_of(kept: [u64], before: Int) -> List<u32> {
  var rank = before
  kept.map(word => {
    rank += word.count_ones()
    u32(rank - word.count_ones())
  })
}

simd fn Stage.renumber(self, ranks: [List<u32>], share: Int, edit numbers: [u32]) {
  for k, to in @histories[share].downstream {
    if to == sea {
      numbers[k] = sea
      continue
    }

    (other, at) = (Int(to) >> @bits, Int(to) & ((1 << @bits) - 1))
    earlier = @histories[other].kept[at >> 6] & ((u64(1) << (at & 63)) - 1)
    numbers[k] = ranks[other][at >> 6] + u32(earlier.count_ones())
  }
}

// Takes the remainder's totals, and replays each share's rounds backwards to fill in the rest.
pub fn Stage.replay(take self, kept_totals: [Int]) -> List<Int> fails Setback {
  Stage { bits, totals, histories, kept_before } = take self
  var all = totals
  all.parallel_chunks(1 << bits, (start, edit own) => {
    k = start >> bits
    replay_share(histories[k], kept_totals[kept_before[k]..], edit own)
  })

  all
}

simd fn replay_share(history: History, kept_totals: [Int], edit totals: [Int]) fails Setback {
  hint.no_inline()
  var count = 0
  marks.for_each(history.kept, at => {
    totals[at] = kept_totals[count]
    count += 1
  })

  for splice in reverse history.splices {
    totals[splice.at] = plus(totals[splice.at], totals[splice.tributary])
  }
}

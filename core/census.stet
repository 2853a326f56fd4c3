// Tells each share about its reaches' tributaries, before a stage begins. It's the first to read
// the links, so it's also what notices a missing reach.
//
// It sends letters as mail.stet does, but has its own way to post and open them. A letter there
// carries its whole address. Here there may be one for every link, so it's cut down to a 16-bit
// offset, and its share is known only from where it's filed. The links are also still unchecked,
// and the shares are a stage's, which stay small however many that makes.

part proofs/census

import parallel
import ./drainage { has_all_links, is_missing }
import ./marks
import ./reach { sea }
import ./setback { Setback }

// A stage's shares have 2^bits reaches. An offset in one has to fit in 16 bits, and each has whole
// words of marks.
pub type OffsetBits = Int where 6 <= it <= 16

// Every share has to look in every bundle, so in a large network several shares have one together.
const max_bundles = 128

// The letters from a batch of shares. Each is just the offset of a reach that has a tributary.
// Those for share k are from starts[k] up to starts[k + 1].
type Bundle { letters: List<u16>, starts: List<u32> }

pub spec fn crosses(bits: OffsetBits, from: Int, to: Int) -> Bool { from >> bits != to >> bits }

pub spec fn has_inlets(inlets: [u64], bits: OffsetBits, downstream: [u32]) -> Bool {
  inlets.size == downstream.size.ceil_div(64) and every from, to in downstream {
    to == sea or not crosses(bits, from, to) or marks.has(inlets, to)
  }
}

// Marks the inlets, which are the reaches that have a tributary in another share.
pub fn inlets(bits: OffsetBits, downstream: [u32]) -> List<u64> fails Setback {
  claim if succeeds {
    has_all_links(downstream) and has_inlets(result, bits, downstream)
  }

  batch_size = batch_size_for(bits, downstream.size)
  bundles = parallel.filled_by(downstream.size.ceil_div(batch_size), k => {
    post_crossings(bits, downstream, k, batch_size)
  })

  prove every k, bundle in bundles { reports_batch(bundle, bits, downstream, k, batch_size) }
  prove every from, to in downstream {
    is_reported(bundles[from / batch_size], bits, downstream.size, from, to)
  } by {
    in_its_batch(from, batch_size, downstream.size)
  }

  var found = List<u64>.filled(downstream.size.ceil_div(64), 0)
  found.parallel_chunks(1 << (bits - 6), (start, edit own) => {
    invariant every from, to in downstream {
      to == sea or to >= start * 64 or not crosses(bits, from, to) or marks.has(found, to)
    }

    proof a_share_of_words(bits, start)
    mark_letters(bundles, start >> (bits - 6), edit own)
    prove every from, to in downstream {
      to == sea
        or not start * 64 <= to < (start + own.size) * 64
        or not crosses(bits, from, to)
        or marks.has(own, to - start * 64)
    }
  })

  found
}

fn post_crossings(bits: OffsetBits, downstream: [u32], k: Int, batch_size: Size) -> Bundle
    fails Setback {
  require batch_size % (1 << bits) == 0
  claim if succeeds { reports_batch(result, bits, downstream, k, batch_size) }

  batch = downstream.chunk_up_to(k, batch_size)
  proof batches_have_whole_shares(bits, k, batch_size)
  links = crossings(bits, u32(k * batch_size), batch)
  bundle = post_offsets(bits, downstream.size, links)
  bundle
}

fn mark_letters(bundles: [Bundle], share: Int, edit own: [u64]) {
  claim every bundle in bundles {
    every at in bundle.letters_for(share) { marks.has(own, at) }
  }

  for sender in 0..bundles.size {
    letters = open_offsets(bundles, sender, share)
    for at in letters { marks.add(edit own, at) }
  }
}

pub spec fn are_singles(singles: [u64], downstream: [u32]) -> Bool {
  every at in 0..downstream.size {
    marks.has(singles, at) == (downstream.count(to => to == at) == 1)
  }
}

// Marks the reaches that have exactly one tributary.
pub fn singles(bits: OffsetBits, downstream: [u32]) -> List<u64> fails Setback {
  require downstream.size <= sea
  claim if succeeds {
    has_all_links(downstream) and are_singles(result, downstream)
  }

  batch_size = batch_size_for(bits, downstream.size)
  bundles = parallel.filled_by(downstream.size.ceil_div(batch_size), k => {
    post_batch(bits, downstream, k, batch_size)
  })

  prove every k, bundle in bundles { is_batch(bundle, bits, downstream, k, batch_size) }
  proof every_link_is_posted(bundles, bits, downstream, batch_size)
  var found = List<u64>.filled(downstream.size.ceil_div(64), 0)
  found.parallel_chunks(1 << (bits - 6), (start, edit own) => {
    invariant every at in 0..min(start * 64, downstream.size) {
      marks.has(found, at) == (arrived(bundles, at >> bits, offset_of(bits, at)) == 1)
    }

    proof a_share_of_words(bits, start)
    count_letters(bundles, start >> (bits - 6), edit own)
  })

  found
}

fn post_batch(bits: OffsetBits, downstream: [u32], k: Int, batch_size: Size) -> Bundle
    fails Setback {
  claim if succeeds { is_batch(result, bits, downstream, k, batch_size) }

  bundle = post_offsets(bits, downstream.size, downstream.chunk_up_to(k, batch_size))
  bundle
}

simd fn count_letters(bundles: [Bundle], share: Int, edit singles: [u64]) {
  claim every at in 0..singles.size * 64 {
    marks.has(singles, at) == (arrived(bundles, share, at) == 1)
  }

  // Each letter shifts in a bit, so that any number of them fits in a byte.
  var tallies = List<u8>.filled(singles.size * 64, 0)
  for sender in 0..bundles.size {
    letters = open_offsets(bundles, sender, share)
    for k, letter in letters {
      invariant every at, tally in tallies {
        stands_for(
          tally,
          arrived(bundles[..sender], share, at) + letters[..k].count(one => one == at),
        )
      }

      tallies[letter] = (tallies[letter] <<% 1) | 1
    }
  }

  singles.copy_from(marks.of(tallies, tally => tally == 1))
}

pub fn batch_size_for(bits: OffsetBits, reach_count: Size) -> Size {
  claim result > 0 and result % (1 << bits) == 0

  max(reach_count.ceil_div(max_bundles << bits), 1) << bits
}

// Lists the links that leave their shares.
simd fn crossings(bits: OffsetBits, first: u32, downstream: [u32]) -> List<u32> {
  spec is_aligned = first % (1 << bits) == 0
  claim if is_aligned {
    every k, to in downstream {
      is_inside(bits, first + k, to, first + downstream.size) or result.has(to)
    }
  }

  var found = List<u32>()
  for share in 0..downstream.size.ceil_div(1 << bits) {
    invariant if is_aligned {
      every k, to in downstream {
        k >= share << bits
          or is_inside(bits, first + k, to, first + downstream.size)
          or found.has(to)
      }
    }

    start = share << bits
    own = downstream[start..min(start + (1 << bits), downstream.size)]
    low = u32(first + start)
    high = u32(low + own.size)
    leaving = marks.of(own, next => (next < low) | (next >= high))
    spec before = found
    for at in marks.offsets(leaving) {
      invariant _rest.marks == leaving and before.is_prefix_of(found)
      invariant every k, to in own { k >= _rest.done or low <= to < high or found.has(to) }

      found.push(own[at])
    }

    proof if is_aligned { one_share(bits, first, share) }
    prove every to in own { low <= to < high or found.has(to) }
  }

  found
}

// Sorts links by the share that they lead to. Those to the sea come last, where no share reads
// them.
simd fn post_offsets(bits: OffsetBits, reach_count: Size, links: [u32]) -> Bundle fails Setback {
  claim if succeeds { result.is_of(bits, reach_count, links) }

  share_count = reach_count.ceil_div(1 << bits)
  var starts = List<u32>.filled(share_count + 1, 0)
  if furthest(links) > reach_count { fail Setback {} }
  spec keys = links.map(next => key_of(bits, share_count, next))
  for k, next in links {
    invariant starts.size == share_count + 1
    invariant every share, count in starts { count == keys[..k].count(key => key == share) }

    starts[share_of(bits, share_count, next)] += 1
  }

  prove every share in 0..starts.size {
    below(keys, share + 1) == below(keys, share) + keys.count(key => key == share)
  } by {
    keys_add_up(keys, share, 0)
  }

  proof keys_add_up(keys, 0, 0)
  for share in 1..starts.size {
    invariant starts.size == share_count + 1
    invariant every j, count in starts {
      count == if j < share { below(keys, j + 1) } else { keys.count(key => key == j) }
    }

    starts[share] += starts[share - 1]
  }

  var letters = List<u16>.filled(links.size, 0)
  spec offsets = links.map(next => offset_of(bits, next))
  for k, next in links {
    invariant letters.size == links.size and starts.size == share_count + 1
    invariant every share, start in starts {
      is_filled_from(keys, offsets, k, letters, share, start)
    }

    edit start = starts[share_of(bits, share_count, next)]
    start -= 1
    letters[start] = u16(next & ((u32(1) << bits) - 1))
    prove every share, from in starts {
      is_filled_from(keys, offsets, k + 1, letters, share, from)
    } by {
      keys_add_up(keys, share, keys[k])
      keys_add_up(keys, keys[k], share)
      stack_size(keys, offsets, k + 1, keys[k])
    }
  }

  bundle = Bundle { letters, starts }
  proof it_is_posted(bundle, bits, reach_count, links, keys, offsets)
  bundle
}

// One more than the highest reach that's linked to. The sea wraps around to 0.
simd fn furthest(links: [u32]) -> u32 {
  claim every next in links { next == sea or next < result }

  var most = u32(0)
  for next in links { most = max(most, next +% 1) }
  most
}

inline fn share_of(bits: OffsetBits, share_count: Size, next: u32) -> Size {
  if next == sea { share_count } else { Int(next) >> bits }
}

// Returns one sender's letters for a share.
inline fn open_offsets(bundles: [Bundle], sender: Int, share: Int) -> [u16] {
  claim 0 <= sender < bundles.size and result == bundles[sender].letters_for(share)

  // Other cores wrote these. Ask early for where the letters start, and then for the letters.
  if bundles.get(sender + 8) is some(far) { far.starts.prefetch(share) }
  if bundles.get(sender + 4) is some(near) { near.letters.prefetch(near.starts[share]) }
  bundle = bundles[sender]
  bundle.letters[bundle.starts[share]..bundle.starts[share + 1]]
}

// Tells each share about its reaches' tributaries, before a stage begins. It's the first to read
// the links, so it's also what notices a missing reach.

import parallel
import ./marks
import ./reach { Setback, sea }

// A reach's offset in its share has to fit in 16 bits, and a share has whole words of marks.
pub type ShareBits = Int where 6 <= it <= 16

// Every share has to look in every outbox, so in a large network several shares have one together.
const max_outboxes = 128

// A letter is just the offset of a reach that has a tributary. Those for share k are from starts[k]
// up to starts[k + 1].
type Outbox { letters: List<u16>, starts: List<u32> }

// Marks the inlets, which are the reaches that have a tributary in another share.
pub fn inlets(bits: ShareBits, downstream: [u32]) -> List<u64> fails Setback {
  batch_size = batch_size_for(bits, downstream.size)
  outboxes = parallel.filled_by(downstream.size.ceil_div(batch_size), k => {
    batch = downstream.chunk_up_to(k, batch_size)
    post(bits, downstream.size, crossings(bits, u32(k * batch_size), batch))
  })

  var found = List<u64>.filled(downstream.size.ceil_div(64), 0)
  found.parallel_chunks(1 << (bits - 6), (start, edit own) => {
    deliver(outboxes, start >> (bits - 6), at => marks.add(edit own, at))
  })

  found
}

// Marks the reaches that have exactly one tributary.
pub fn singles(bits: ShareBits, downstream: [u32]) -> List<u64> fails Setback {
  batch_size = batch_size_for(bits, downstream.size)
  outboxes = parallel.filled_by(downstream.size.ceil_div(batch_size), k => {
    post(bits, downstream.size, downstream.chunk_up_to(k, batch_size))
  })

  var found = List<u64>.filled(downstream.size.ceil_div(64), 0)
  found.parallel_chunks(1 << (bits - 6), (start, edit own) => {
    count_letters(outboxes, start >> (bits - 6), edit own)
  })

  found
}

simd fn count_letters(outboxes: [Outbox], share: Int, edit singles: [u64]) {
  // Each letter shifts in a bit, so that any number of them fits in a byte.
  var tallies = List<u8>.filled(singles.size * 64, 0)
  deliver(outboxes, share, at => { tallies[at] = (tallies[at] <<% 1) | 1 })
  singles.copy_from(marks.of(tallies, tally => tally == 1))
}

pub fn batch_size_for(bits: ShareBits, reach_count: Size) -> Size {
  max(reach_count.ceil_div(max_outboxes << bits), 1) << bits
}

// Lists the links that leave their shares.
simd fn crossings(bits: ShareBits, first: u32, downstream: [u32]) -> List<u32> {
  var found = List<u32>()
  for start in 0..downstream.size by 1 << bits {
    own = downstream[start..min(start + (1 << bits), downstream.size)]
    low = u32(first + start)
    high = u32(low + own.size)
    marks.for_each(marks.of(own, next => (next < low) | (next >= high)), at => found.push(own[at]))
  }

  found
}

// Sorts links by the share that they lead to. Those to the sea come last, where no share reads
// them.
simd fn post(bits: ShareBits, reach_count: Size, links: [u32]) -> Outbox fails Setback {
  share_count = reach_count.ceil_div(1 << bits)
  var starts = List<u32>.filled(share_count + 1, 0)
  if furthest(links) > reach_count { fail Setback {} }
  for next in links { starts[share_of(bits, share_count, next)] += 1 }

  for share in 1..starts.size { starts[share] += starts[share - 1] }

  var letters = List<u16>.filled(links.size, 0)
  for next in links {
    edit start = starts[share_of(bits, share_count, next)]
    start -= 1
    letters[start] = u16(next & ((u32(1) << bits) - 1))
  }

  Outbox { letters, starts }
}

// One more than the highest reach that's linked to. The sea wraps around to 0.
simd fn furthest(links: [u32]) -> u32 {
  var most = u32(0)
  for next in links { most = max(most, next +% 1) }
  most
}

inline fn share_of(bits: ShareBits, share_count: Size, next: u32) -> Size {
  if next == sea { share_count } else { Int(next) >> bits }
}

inline fn deliver(outboxes: [Outbox], share: Int, receive: fn(u16)) {
  for k, outbox in outboxes {
    // Other cores wrote these. Ask early for where the letters start, and then for the letters.
    if outboxes.get(k + 8) is some(far) { far.starts.prefetch(share) }
    if outboxes.get(k + 4) is some(near) { near.letters.prefetch(near.starts[share]) }
    for at in outbox.letters[outbox.starts[share]..outbox.starts[share + 1]] { receive(at) }
  }
}

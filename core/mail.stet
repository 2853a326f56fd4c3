// Splits the reaches into shares, and carries letters between them.
//
// A thread writes only to the share that it's working on. To change a reach in any share, it leaves
// a letter in its own share's outbox. Once all of the threads have finished that pass, each share
// reads the letters that are addressed to it, always in the same order.

part proofs/mail

import ./drainage
import ./reach { sea }

// Small shares fit in a core's cache, but each share has to look in every share's outbox.
const max_shares = 256
const min_share_bits = 14

pub type ShareBits = Int where 0 <= it <= 32

// How the reaches are shared out among the threads. Each share has 2^bits of them in a row, though
// the last may have fewer.
pub data Sharing { reach_count: u32, bits: ShareBits }

// The sharing depends only on the network's size, and never on the number of threads.
pub fn Sharing.of(reach_count: u32) -> Sharing {
  var bits = min_share_bits
  while reach_count > max_shares << bits { bits += 1 }
  Sharing { reach_count, bits }
}

pub fn Sharing.share_size(self) -> Size { 1 << @bits }
pub fn Sharing.share_count(self) -> Size { (Int(@reach_count) + @share_size() - 1) >> @bits }

// Where a share starts, and so where the one before it ends.
pub spec fn Sharing.first_of(self, share: Int) -> Int {
  opaque

  claim 0 <= result <= @reach_count

  (share * @share_size()).clamp(0, @reach_count)
}

// The sea counts as one more share, after the real ones.
pub spec fn Sharing.owner(self, address: Int) -> Int {
  opaque

  claim if address >= 0 { result >= 0 }

  if address == sea { @share_count() } else { address >> @bits }
}

fn Sharing.share_of(self, address: u32) -> Size {
  claim result == @owner(address)

  if address == sea { @share_count() } else { Int(address) >> @bits }
}

pub trait Letter { address(self) -> u32 }

// The letters for share k are those from starts[k] up to starts[k + 1].
pub type Outbox<T: Plain> {
  letters: List<T>,
  starts: List<u32>,
  pub readonly sent: ProofOnly<List<T>>,  // All of the letters, in the order they were written.
}

pub fn Outbox.empty() -> Outbox<T> { Outbox { letters: [], starts: [], sent: proof_only([]) } }

// Each share's place in the outbox has just the letters that were sent to it, in order.
pub spec fn Outbox.is_sorted<T: Letter + Plain>(self, sharing: Sharing) -> Bool {
  @letters.size == @sent.size
    and (@letters.is_empty()
      or (@starts.size == sharing.share_count() + 1 and every share in 0..sharing.share_count() {
        @starts[share] <= @starts[share + 1] <= @letters.size
          and identical(
            @letters[@starts[share]..@starts[share + 1]],
            addressed_to(sharing, @sent, share),
          )
      }))
}

pub spec fn addressed_to<T: Letter + Plain>(sharing: Sharing, letters: [T], share: Int) -> [T] {
  letters.filter(letter => sharing.owner(letter.address()) == share)
}

// Adds up something that's written in the letters to one reach.
pub spec fn total_for<T: Letter + Plain>(letters: [T], to: Int, value: fn(T) -> Int) -> Int {
  letters.sum(letter => if letter.address() == to { value(letter) } else { 0 })
}

pub spec fn arriving<T: Letter + Plain>(
  outboxes: [Outbox<T>],
  to: Int,
  value: fn(T) -> Int,
) -> Int {
  outboxes.sum(outbox => total_for(outbox.sent, to, value))
}

// Writes a letter for each source, and sorts them by the share that they're for. Letters to the sea
// come last, where no share reads them.
pub inline fn post<S: Plain, T: Letter + Plain>(
  sharing: Sharing,
  sources: [S],
  write: fn(S) -> T,
) -> Outbox<T> {
  claim result.sent.size == sources.size
  claim every k, source in sources { identical(result.sent[k], write(source)) }
  claim result.is_sorted(sharing)

  if sources.is_empty() { return Outbox<T>.empty() }

  var starts = List<u32>.filled(sharing.share_count() + 1, 0)
  spec var sent = List<T>()
  for k, source in sources {
    invariant sent.size == k and starts.size == sharing.share_count() + 1
    invariant every j in 0..k { identical(sent[j], write(sources[j])) }
    invariant every share, count in starts { count == addressed_to(sharing, sent, share).size }

    letter = write(source)
    starts[sharing.share_of(letter.address())] += 1
    spec sent = sent + [letter]
  }

  prove every share in 0..starts.size {
    count_before(sharing, sent, share + 1)
      == count_before(sharing, sent, share) + addressed_to(sharing, sent, share).size
  }

  for share in 1..starts.size { starts[share] += starts[share - 1] }

  var letters = List.filled(sources.size, write(sources[0]))
  for k, source in reverse sources {
    invariant every share, start in starts {
      is_filled_from(sharing, sent, k, letters, share, start)
    }

    letter = write(source)
    edit start = starts[sharing.share_of(letter.address())]
    start -= 1
    spec before = letters
    letters[start] = letter
    prove every share, from in starts {
      is_filled_from(sharing, sent, k, letters, share, from)
    } by {
      counts_add_up(sharing, sent, share, sharing.owner(letter.address()))
      counts_add_up(sharing, sent, sharing.owner(letter.address()), share)
    }
  }

  Outbox { letters, starts, sent: proof_only(sent) }
}

// Returns one sender's letters for a share. A share opens the outboxes in order.
pub inline fn open<T: Letter + Plain>(outboxes: [Outbox<T>], sender: Int, share: Int) -> [T] {
  claim every sharing: Sharing {
    if 0 <= sender < outboxes.size
        and outboxes[sender].is_sorted(sharing)
        and 0 <= share < sharing.share_count() {
      identical(result, addressed_to(sharing, outboxes[sender].sent, share))
    }
  }

  // Other cores wrote these. Ask early for where a sender's letters start, and then for the
  // letters.
  if outboxes.get(sender + 8) is some(far) { far.starts.prefetch(share) }
  if outboxes.get(sender + 4) is some(near) and near.starts.get(share) is some(start) {
    near.letters.prefetch(start)
  }

  outbox = outboxes[sender]
  if outbox.letters.is_empty() { return outbox.letters }
  outbox.letters[outbox.starts[share]..outbox.starts[share + 1]]
}

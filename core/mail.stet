// Divides the reaches into shares, and carries letters between them.
//
// A thread writes only to the share that it's working on. To change a reach in any share, it leaves
// a letter in its own share's outbox. Once all of the threads have finished that pass, each share
// reads the letters that are addressed to it, always in the same order.

import ./reach { sea }

// Small shares fit in a core's cache, but each share has to look in every share's outbox.
const max_shares = 256
const min_share_bits = 14

pub type ShareBits = Int where 0 <= it <= 32

// Each share has 2^bits reaches in a row, though the last may have fewer.
pub data Division { reach_count: u32, bits: ShareBits }

// The division depends only on the network's size, and never on the number of threads.
pub fn Division.of(reach_count: u32) -> Division {
  var bits = min_share_bits
  while reach_count > max_shares << bits { bits += 1 }
  Division { reach_count, bits }
}

pub fn Division.share_size(self) -> Size { 1 << @bits }
pub fn Division.share_count(self) -> Size { (Int(@reach_count) + @share_size() - 1) >> @bits }

// The sea counts as one more share, after the real ones.
fn Division.share_of(self, address: u32) -> Size {
  if address == sea { @share_count() } else { Int(address) >> @bits }
}

pub trait Letter { address(self) -> u32 }

// The letters for share k are those from starts[k] up to starts[k + 1].
pub type Outbox<T: Plain> { letters: List<T>, starts: List<u32> }

pub fn Outbox.empty() -> Outbox<T> { Outbox { letters: [], starts: [] } }

// Writes a letter for each source, and sorts them by the share that they're for. Letters to the sea
// come last, where no share reads them.
pub inline fn post<S: Plain, T: Letter + Plain>(
  division: Division,
  sources: [S],
  write: fn(S) -> T,
) -> Outbox<T> {
  if sources.is_empty() { return Outbox<T>.empty() }

  var starts = List<u32>.filled(division.share_count() + 1, 0)
  for source in sources { starts[division.share_of(write(source).address())] += 1 }

  for share in 1..starts.size { starts[share] += starts[share - 1] }

  var letters = List.filled(sources.size, write(sources[0]))
  for source in reverse sources {
    letter = write(source)
    edit start = starts[division.share_of(letter.address())]
    start -= 1
    letters[start] = letter
  }

  Outbox { letters, starts }
}

// Reads the letters for one share, in the order of their senders.
pub inline fn deliver<T: Plain>(outboxes: [Outbox<T>], share: Int, receive: fn(T)) {
  for k, outbox in outboxes {
    // Other cores wrote these. Ask early for where a sender's letters start, and then for the
    // letters.
    if outboxes.get(k + 8) is some(far) { far.starts.prefetch(share) }
    if outboxes.get(k + 4) is some(near) and near.starts.get(share) is some(start) {
      near.letters.prefetch(start)
    }

    if outbox.letters.is_empty() { continue }
    for letter in outbox.letters[outbox.starts[share]..outbox.starts[share + 1]] { receive(letter) }
  }
}

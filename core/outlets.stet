// Lists the outlets in the order of their subcatchments, and tells each reach its place in a list.

part proofs/outlets

import parallel
import ./mail { Sharing, Letter, Outbox }
import ./partition { all_exist, are_distinct, are_outlets, is_among }
import ./reach { sea }

// Stands for the position of a reach that isn't in a list.
pub const unlisted: u32 = u32.max_value()

// Two gauges are on one reach. `position` is the first that repeats an earlier one.
pub data Repeat { position: Int, earlier: Int }

pub spec fn is_first_repeat(gauges: [u32], position: Int, earlier: Int) -> Bool {
  0 <= earlier < position < gauges.size
    and gauges[earlier] == gauges[position]
    and are_distinct(gauges[..position])
}

// The gauges come first, and then the ungauged mouths.
pub fn list(sharing: Sharing, downstream: [u32], gauges: [u32]) -> List<u32> fails Repeat {
  require downstream.size == sharing.reach_count
  proved require all_exist(downstream.size, gauges)
  claim if succeeds { are_outlets(downstream, gauges, result) }
  claim if fails Repeat(repeat) { is_first_repeat(gauges, repeat.position, repeat.earlier) }

  gauged = gauge_positions(sharing, gauges)
  all = parallel.filled_by(downstream.size, at => u32(at))
  mouths = parallel.filter(all, at => downstream[at] == sea and gauged[at] == unlisted)
  prove every j in 0..mouths.size {
    every i in 0..j { mouths[i] < mouths[j] }
  }

  parallel.filled_by(gauges.size + mouths.size, k => {
    if k < gauges.size { gauges[k] } else { mouths[k - gauges.size] }
  })
}

fn gauge_positions(sharing: Sharing, gauges: [u32]) -> List<u32> fails Repeat {
  proved require all_exist(sharing.reach_count, gauges)
  claim if succeeds { are_distinct(gauges) and gauges.size <= sharing.reach_count }
  claim if succeeds {
    result.size == sharing.reach_count and are_positions(gauges, result)
  }

  claim if fails Repeat(repeat) { is_first_repeat(gauges, repeat.position, repeat.earlier) }

  // A longer list has a repeat among these, and their positions fit in 32 bits.
  leading = gauges.first_items(Int(sharing.reach_count) + 1)
  found = positions(sharing, leading)
  repeats = parallel.filled_by(leading.size, position => found[leading[position]] != position)
  if parallel.find_where(repeats, is_repeat => is_repeat) is some(position) {
    fail Repeat { position, earlier: found[leading[position]] }
  }

  proof partition.a_longer_list_has_a_repeat(sharing.reach_count, leading)
  found
}

// Tells a reach where it is in a list.
type Mention { to: u32, position: u32 }

Mention is Letter {
  fn address(self) -> u32 { @to }
}

pub spec fn are_positions(listed: [u32], found: [u32]) -> Bool {
  (every position, at in listed { at < found.size and found[at] <= position })
    and every at, position in found {
      position == unlisted or (position < listed.size and listed[position] == at)
    }
}

// Returns each reach's first position in the list, or `unlisted` if it has none.
pub fn positions(sharing: Sharing, listed: [u32]) -> List<u32> {
  proved require all_exist(sharing.reach_count, listed)
  claim result.size == sharing.reach_count and are_positions(listed, result)

  share_size = sharing.share_size()
  outboxes = parallel.filled_by(listed.size.ceil_div(share_size), k => {
    mention(sharing, listed, k * share_size, min((k + 1) * share_size, listed.size))
  })

  proof all_are_mentioned(outboxes, listed, share_size)
  var found = parallel.filled_by(sharing.reach_count, _ => unlisted)
  parallel.each_index(sharing.share_count(), k => {
    invariant every at, position in found {
      if at < sharing.first_of(k) {
        is_lowest(outboxes, at, position)
      } else {
        position == unlisted
      }
    }

    receive(sharing, outboxes, k, edit found.chunk_up_to(k, share_size))
  })

  found
}

fn mention(sharing: Sharing, listed: [u32], first: Int, end: Int) -> Outbox<Mention> {
  require 0 <= first <= end <= listed.size
  claim result.is_sorted(sharing) and mentions(result.sent, listed, first, end)

  own = List.filled_by(end - first, k => u32(first + k))
  mail.post(sharing, own, position => Mention { to: listed[position], position })
}

fn receive(sharing: Sharing, outboxes: [Outbox<Mention>], share: Int, edit found: [u32]) {
  proved require 0 <= share < sharing.share_count()
  proved require found.size == sharing.first_of(share + 1) - sharing.first_of(share)
  proved require every outbox in outboxes { outbox.is_sorted(sharing) }
  proved require every position in found { position == unlisted }
  claim every at, position in found { is_lowest(outboxes, sharing.first_of(share) + at, position) }

  proof mail.where_a_share_is(sharing, share)
  first = share * sharing.share_size()
  for sender in 0..outboxes.size {
    invariant every at, position in found { is_lowest(outboxes[..sender], first + at, position) }

    lower(mail.open(outboxes, sender, share), first, edit found)
  }
}

inline fn lower(letters: [Mention], first: Int, edit found: [u32]) {
  claim every at, position in found { is_lowered(letters, first + at, old found[at], position) }

  for letter in letters {
    edit lowest = found[letter.to - first]
    lowest = min(lowest, letter.position)
  }
}

// Lists the outlets in the order of their subcatchments, and tells each reach its place in a list.

import parallel
import ./mail { Division, Letter, Outbox }
import ./reach { sea }

// Two gauges are on one reach. `position` is the first that repeats an earlier one.
pub data Repeat { position: Int, earlier: Int }

// The gauges come first, and then the ungauged mouths. Each gauge has to be on a reach that exists.
pub fn list(division: Division, downstream: [u32], gauges: [u32]) -> List<u32> fails Repeat {
  require downstream.size == division.reach_count

  gauged = gauge_positions(division, gauges)
  all = parallel.filled_by(downstream.size, at => u32(at))
  mouths = parallel.filter(all, at => downstream[at] == sea and gauged[at] == sea)
  parallel.filled_by(gauges.size + mouths.size, k => {
    if k < gauges.size { gauges[k] } else { mouths[k - gauges.size] }
  })
}

fn gauge_positions(division: Division, gauges: [u32]) -> List<u32> fails Repeat {
  // A longer list has a repeat among these, and their positions fit in 32 bits.
  leading = gauges.first_items(Int(division.reach_count) + 1)
  found = positions(division, leading)
  repeats = parallel.filled_by(leading.size, position => found[leading[position]] != position)
  if parallel.find_where(repeats, is_repeat => is_repeat) is some(position) {
    fail Repeat { position, earlier: found[leading[position]] }
  }

  found
}

// Tells a reach where it is in a list.
type Mention { to: u32, position: u32 }

Mention is Letter {
  fn address(self) -> u32 { @to }
}

// Returns each reach's first position in the list, or `sea` if it has none. The list may only have
// reaches that exist.
pub fn positions(division: Division, listed: [u32]) -> List<u32> {
  share_size = division.share_size()
  outboxes = parallel.filled_by(listed.size.ceil_div(share_size), k => {
    mention(division, listed, k * share_size, min((k + 1) * share_size, listed.size))
  })

  var found = parallel.filled_by(division.reach_count, _ => sea)
  parallel.each_index(division.share_count(), k => {
    receive(outboxes, k, k * share_size, edit found.chunk_up_to(k, share_size))
  })

  found
}

fn mention(division: Division, listed: [u32], first: Int, end: Int) -> Outbox<Mention> {
  own = List.filled_by(end - first, k => u32(first + k))
  mail.post(division, own, position => Mention { to: listed[position], position })
}

fn receive(outboxes: [Outbox<Mention>], share: Int, first: Int, edit found: [u32]) {
  for sender in 0..outboxes.size {
    for letter in mail.open(outboxes, sender, share) {
      edit lowest = found[letter.to - first]
      lowest = min(lowest, letter.position)
    }
  }
}

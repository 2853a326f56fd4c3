// Runs the rounds. Each parallel loop is one step, in which a share reads the letters of the step
// before and writes only to itself.

import parallel
import ./mail { Division, Outbox }
import ./share { Inflow, Share }

// The reach is on the loop itself, and not just upstream of it.
pub data Loop { reach: u32 }

// Replaces each reach's own area with its total, and returns the number of rounds. Every link has
// to lead to a reach or to the sea.
pub fn accumulate(division: Division, downstream: [u32], edit areas: [Int]) -> Int fails Loop {
  require downstream.size == division.reach_count, areas.size == division.reach_count

  size = division.share_size()
  var shares = linked_shares(division, downstream), rounds = 0
  var rakes = List.filled(shares.size, Outbox<Inflow>.empty())
  loop {
    parallel.each_index(shares.size, k => {
      shares[k].receive_rakes(edit areas.chunk_up_to(k, size), rakes)
      shares[k].choose()
    })

    if not shares.any(share => share.has_leaves()) { break }
    parallel.each_index(shares.size, k => { rakes[k] = shares[k].rake(areas.chunk_up_to(k, size)) })

    rounds += 1
  }

  for share in shares {
    if share.first_live() is some(reach) { fail Loop { reach } }
  }

  rounds
}

fn linked_shares(division: Division, downstream: [u32]) -> List<Share> {
  var shares = parallel.filled_by(division.share_count(), k => Share.new(division, k, downstream))
  greetings = parallel.map(shares, share => share.greet())
  shares.parallel_each((_, edit share) => share.receive_greetings(greetings))
  shares
}

// Runs the rounds. Each parallel loop is one step, in which a share reads the letters of the step
// before and writes only to itself.

import parallel
import ./mail { Division, Outbox }
import ./share { Detour, Inflow, Share }

pub const steps_per_round = 2  // A splice and a rake.

// The reach is on the loop itself, and not just upstream of it.
pub data Loop { reach: u32 }

// Replaces each reach's own area with its total, and returns the number of rounds. Every link has
// to lead to a reach or to the sea.
pub fn accumulate(division: Division, downstream: [u32], edit areas: [Int]) -> Int fails Loop {
  require downstream.size == division.reach_count, areas.size == division.reach_count

  var shares = linked_shares(division, downstream)
  rounds = contract(edit shares, edit areas, division.share_size())

  // A tree always has a leaf, and a loop of two or more always has a reach that outranks the rest.
  // So whatever is left is a loop that has shrunk to one reach.
  for share in shares {
    if share.first_live() is some(reach) { fail Loop { reach } }
  }

  replay(shares, edit areas, division.share_size(), rounds)
  rounds
}

fn linked_shares(division: Division, downstream: [u32]) -> List<Share> {
  var shares = parallel.filled_by(division.share_count(), k => Share.new(division, k, downstream))
  greetings = parallel.map(shares, share => share.greet())
  shares.parallel_each((_, edit share) => share.receive_greetings(greetings))
  shares
}

// Runs rounds until no reach can leave, and returns how many there were. A round splices first and
// rakes afterwards, so that a leaf never flows into a reach that's leaving in the same step.
fn contract(edit shares: [Share], edit areas: [Int], share_size: Size) -> u32 {
  var rakes = List.filled(shares.size, Outbox<Inflow>.empty())
  var inflows = List.filled(shares.size, Outbox<Inflow>.empty())
  var detours = List.filled(shares.size, Outbox<Detour>.empty())
  var round: u32 = 0
  loop {
    parallel.each_index(shares.size, k => {
      edit own_areas = areas.chunk_up_to(k, share_size)
      shares[k].receive_rakes(edit own_areas, rakes)
      shares[k].choose(round)
      (inflows[k], detours[k]) = shares[k].splice(own_areas, round)
    })

    if not shares.any(share => share.has_chosen_any(round)) { return round }
    parallel.each_index(shares.size, k => {
      edit own_areas = areas.chunk_up_to(k, share_size)
      shares[k].receive_splices(edit own_areas, inflows, detours)
      rakes[k] = shares[k].rake(own_areas)
    })

    round += 1
  }
}

fn replay(shares: [Share], edit areas: [Int], share_size: Size, rounds: u32) {
  for round in reverse 0..rounds {
    upstream_totals = parallel.map(shares, share => share.look_upstream(areas, round))
    parallel.each_index(shares.size, k => {
      shares[k].replay(edit areas.chunk_up_to(k, share_size), round, upstream_totals[k])
    })
  }
}

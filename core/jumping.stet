// Finds each reach's subcatchment by pointer jumping.
//
// An outlet points at itself, and any other reach at its downstream neighbour. In each round, every
// reach takes over the pointer of the reach that it points at. That doubles how far it points,
// until it gets to an outlet. No reach leaves and no land moves, so there's no need for a hash.

part proofs/jumping

import parallel
import ./drainage { basin_size, is_sound }
import ./mail { Sharing }
import ./outlets { unlisted }
import ./partition
import ./reach { sea }

const chunk_size = 16_384

// In a shuffled river each pointer is a cache miss, so it's asked for this many turns early.
const lookahead = 48

pub data Assigned { subcatchment_of: List<u32>, rounds: Int }

// The network is sound, and each of its mouths is an outlet.
pub spec fn can_assign(downstream: [u32], numbers: [u32]) -> Bool {
  is_sound(downstream)
    and numbers.size == downstream.size
    and every at, next in downstream { next != sea or numbers[at] != unlisted }
}

// There's at most one round for each bit of the size.
pub spec fn are_few(rounds: Int, reach_count: Int) -> Bool {
  rounds == 0 or (rounds > 0 and pow2(rounds - 1) < reach_count)
}

// `listed` has the outlets, in the order of their subcatchments.
pub fn assign(sharing: Sharing, downstream: [u32], listed: [u32]) -> Assigned {
  proved require is_sound(downstream), downstream.size == sharing.reach_count
  proved require partition.can_divide(downstream, listed)
  claim partition.are_owners(downstream, listed, result.subcatchment_of)
  claim are_few(result.rounds, downstream.size)

  numbers = outlets.positions(sharing, listed)
  proof partition.a_longer_list_has_a_repeat(downstream.size, listed)
  spread(downstream, numbers)
}

// `numbers` has each outlet's subcatchment, and `unlisted` for the other reaches.
fn spread(downstream: [u32], numbers: [u32]) -> Assigned {
  proved require can_assign(downstream, numbers)

  spec owners = result.subcatchment_of
  claim owners.size == downstream.size
  claim every at, number in numbers {
    owners[at] == if number == unlisted { owners[downstream[at]] } else { number }
  }

  claim are_few(result.rounds, downstream.size)

  var pointers = parallel.filled_by(downstream.size, at => {
    if numbers[at] == unlisted { downstream[at] } else { u32(at) }
  })

  proof the_pointers_start(downstream, numbers, pointers)
  var further = List<u32>.filled(pointers.size, 0), rounds = 0
  while jump(pointers, edit further) {
    // Each pointer is at its outlet, or is at least 2^rounds links on the way there.
    invariant all_point(downstream, numbers, pointers, pow2(rounds))

    // So the loop ends.
    invariant are_few(rounds, downstream.size)

    proof a_round_doubles(downstream, numbers, pointers, further, pow2(rounds))
    swap(edit pointers, edit further)
    rounds += 1
  }

  Assigned { subcatchment_of: parallel.map(pointers, outlet => numbers[outlet]), rounds }
}

// Runs one round, and returns whether any pointer moved.
fn jump(pointers: [u32], edit further: [u32]) -> Bool {
  require further.size == pointers.size
  claim every at, to in pointers { pointers.get(to) == further[at] }
  claim result == (further != pointers)

  var has_moved = List.filled(pointers.size.ceil_div(chunk_size), false)
  parallel.each_index(has_moved.size, k => {
    invariant has_moved[..k].has(true)
      == (further.first_items(k * chunk_size) != pointers.first_items(k * chunk_size))

    own = pointers.chunk_up_to(k, chunk_size)
    has_moved[k] = jump_each(pointers, own, edit further.chunk_up_to(k, chunk_size))
  })

  has_moved.has(true)
}

fn jump_each(pointers: [u32], own: [u32], edit further: [u32]) -> Bool {
  require further.size == own.size
  claim every k, to in own { pointers.get(to) == further[k] }
  claim result == (further != own)

  for k, to in own {
    if own.get(k + lookahead) is some(later) { pointers.prefetch(later) }
    further[k] = pointers[to]
  }

  further != own
}

// Finds each reach's subcatchment by pointer jumping.
//
// An outlet points at itself, and any other reach at its downstream neighbour. In each round, every
// reach takes over the pointer of the reach that it points at. That doubles how far it points,
// until it gets to an outlet. No reach leaves and no land moves, so there's no need for a hash.

import parallel
import ./reach { sea }

const chunk_size = 16_384

// In a shuffled river each pointer is a cache miss, so it's asked for this many turns early.
const lookahead = 48

pub data Assigned { subcatchment_of: List<u32>, rounds: Int }

// `numbers` has each outlet's subcatchment, and `sea` for the other reaches. The network has to be
// sound, and each of its mouths has to be an outlet.
pub fn assign(downstream: [u32], numbers: [u32]) -> Assigned {
  require downstream.size == numbers.size <= sea

  var pointers = parallel.filled_by(downstream.size, at => {
    if numbers[at] == sea { downstream[at] } else { u32(at) }
  })

  var further = List<u32>.filled(pointers.size, 0), rounds = 0
  while jump(pointers, edit further) {
    swap(edit pointers, edit further)
    rounds += 1
  }

  Assigned { subcatchment_of: parallel.map(pointers, outlet => numbers[outlet]), rounds }
}

// Runs one round, and returns whether any pointer moved.
fn jump(pointers: [u32], edit further: [u32]) -> Bool {
  require further.size == pointers.size

  var has_moved = List.filled(pointers.size.ceil_div(chunk_size), false)
  parallel.each_index(has_moved.size, k => {
    own = pointers.chunk_up_to(k, chunk_size)
    has_moved[k] = jump_each(pointers, own, edit further.chunk_up_to(k, chunk_size))
  })

  has_moved.has(true)
}

fn jump_each(pointers: [u32], own: [u32], edit further: [u32]) -> Bool {
  require further.size == own.size

  for k, to in own {
    if own.get(k + lookahead) is some(later) { pointers.prefetch(later) }
    further[k] = pointers[to]
  }

  further != own
}

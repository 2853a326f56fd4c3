// Lists a network's loops by pointer jumping.
//
// Each reach looks downstream for the lowest-numbered reach that its water comes to, twice as far
// in each round. One that finds itself is the lowest on a loop, and the distance at which it did is
// that loop's length. So no thread ever has to walk around a loop, however long it is.

import parallel
import ./drainage { course_length, flows_to, is_lowest_on_loop, is_on_loop }
import ./reach { sea }

const chunk_size = 16_384

// In a shuffled river each pointer is a cache miss, so it's asked for this many turns early.
const lookahead = 48

// A reach that only drains into a loop isn't on it.
pub data Loop {
  lowest: u32,  // The lowest-numbered reach that's on it.
  length: Int,  // How many reaches are on it.
}

// Each is a true loop with its true length, they're in order, and every reach that's on a loop is
// on one of them.
pub spec fn are_all(downstream: [u32], loops: [Loop]) -> Bool {
  (every one in loops {
    is_lowest_on_loop(downstream, one.lowest)
      and one.length == course_length(downstream, one.lowest)
  })
    and (every j in 0..loops.size {
      every i in 0..j { loops[i].lowest < loops[j].lowest }
    })
    and every at in 0..downstream.size {
      if is_on_loop(downstream, at) {
        any one in loops { flows_to(downstream, one.lowest, at) }
      }
    }
}

// What a reach's water comes to along some number of links.
data Outlook {
  end: u32,       // Where it is after them all, which may be the sea.
  lowest: u32,    // The lowest number that any of them leads to. The sea's is above every reach's.
  distance: u32,  // How many it takes to get there first.
}

// Returns every loop, by rising lowest reach. Every link has to lead to a reach or to the sea.
pub fn list(downstream: [u32]) -> List<Loop> {
  outlooks = look_downstream(downstream)
  all = parallel.filled_by(downstream.size, at => u32(at))
  named = parallel.filter(all, at => outlooks[at].lowest == at)
  parallel.map(named, lowest => Loop { lowest, length: outlooks[lowest].distance })
}

// Once a round shows no reach anything lower, no later round would.
fn look_downstream(downstream: [u32]) -> List<Outlook> {
  var outlooks = parallel.map(downstream, next => Outlook { end: next, lowest: next, distance: 1 })
  var further = parallel.map(outlooks, outlook => outlook), links = 1
  while jump(outlooks, links, edit further) {
    swap(edit outlooks, edit further)
    links *= 2
  }

  outlooks
}

// Runs one round on outlooks of `links` links each, and returns whether any found a lower reach.
fn jump(outlooks: [Outlook], links: Int, edit further: [Outlook]) -> Bool {
  require further.size == outlooks.size

  var has_fallen = List.filled(outlooks.size.ceil_div(chunk_size), false)
  parallel.each_index(has_fallen.size, k => {
    own = outlooks.chunk_up_to(k, chunk_size)
    has_fallen[k] = jump_each(outlooks, links, own, edit further.chunk_up_to(k, chunk_size))
  })

  has_fallen.has(true)
}

fn jump_each(outlooks: [Outlook], links: Int, own: [Outlook], edit further: [Outlook]) -> Bool {
  require further.size == own.size

  var has_fallen = false
  for k, near in own {
    if own.get(k + lookahead) is some(later) { outlooks.prefetch(later.end) }
    further[k] = if near.end == sea { near } else { near.joined(links, outlooks[near.end]) }
    if further[k].lowest < near.lowest { has_fallen = true }
  }

  has_fallen
}

// `far` starts where this one ends, after `links` links.
inline fn Outlook.joined(self, links: Int, far: Outlook) -> Outlook {
  if far.lowest < @lowest {
    Outlook { ..far, distance: u32(links + far.distance) }
  } else {
    Outlook { ..self, end: far.end }
  }
}

// Lists a network's loops by pointer jumping.
//
// Each reach looks downstream for the lowest-numbered reach that its water comes to, twice as far
// in each round. One that finds itself is the lowest on a loop, and the distance at which it did is
// that loop's length. So no thread ever has to walk around a loop, however long it is.

part proofs/loops

import parallel
import ./drainage { Count, after, course_length, flows_to, is_lowest_on_loop, is_on_loop, is_reach }
import ./reach { sea }

const chunk_size = 16_384

// In a shuffled river each pointer is a cache miss, so it's asked for this many turns early.
const lookahead = 48

// A reach that only drains into a loop isn't on it.
pub data Loop {
  lowest: u32,  // The lowest-numbered reach that's on it.
  length: Int,  // How many reaches are on it.
}

// Each is a true loop with its true length, they're in order, and every reach that's on a loop is
// on one of them.
pub spec fn are_all(downstream: [u32], loops: [Loop]) -> Bool {
  (every one in loops {
    is_lowest_on_loop(downstream, one.lowest)
      and one.length == course_length(downstream, one.lowest)
  })
    and (every j in 0..loops.size {
      every i in 0..j { loops[i].lowest < loops[j].lowest }
    })
    and every at in 0..downstream.size {
      if is_on_loop(downstream, at) {
        any one in loops { flows_to(downstream, one.lowest, at) }
      }
    }
}

// A reach that's on a loop is reached from exactly one of them, and any other reach from none.
pub spec fn have_each_once(downstream: [u32], loops: [Loop]) -> Bool {
  every at in 0..downstream.size {
    loops.count(one => flows_to(downstream, one.lowest, at)) == Int(is_on_loop(downstream, at))
  }
}

// What a reach's water comes to along some number of links.
data Outlook {
  end: u32,       // Where it is after them all, which may be the sea.
  lowest: u32,    // The lowest number that any of them leads to. The sea's is above every reach's.
  distance: u32,  // How many it takes to get there first.
}

// Returns every loop, by rising lowest reach. Every link has to lead to a reach or to the sea.
pub fn list(downstream: [u32]) -> List<Loop> {
  require downstream.size <= sea
  claim are_all(downstream, result)

  outlooks = look_downstream(downstream)
  all = parallel.filled_by(downstream.size, at => u32(at))
  named = parallel.filter(all, at => outlooks[at].lowest == at)
  loops = parallel.map(named, lowest => Loop { lowest, length: outlooks[lowest].distance })

  // A reach that's on a loop has found that loop's lowest, which has found itself.
  prove every at, outlook in outlooks {
    if is_on_loop(downstream, at) {
      any one in loops { flows_to(downstream, one.lowest, at) }
    }
  } by {
    prove all[outlook.lowest] == outlook.lowest == outlooks[outlook.lowest].lowest
  }

  loops
}

// Once a round shows no reach anything lower, no later round would.
fn look_downstream(downstream: [u32]) -> List<Outlook> {
  proved require downstream.size <= sea
  claim result.size == downstream.size
  claim every at, outlook in result { names_its_loop(downstream, at, outlook) }

  var outlooks = parallel.map(downstream, next => Outlook { end: next, lowest: next, distance: 1 })
  var further = parallel.map(outlooks, outlook => outlook), links = 1
  while jump(outlooks, links, edit further) {
    // Each outlook is true of the next `links` links.
    invariant all_see(downstream, outlooks, links)

    // So this runs at most once for each bit of the size.
    invariant links <= max(2 * downstream.size, 1)

    proof a_round_doubles(downstream, outlooks, further, links)
    swap(edit outlooks, edit further)
    links *= 2
  }

  prove every at, outlook in outlooks { names_its_loop(downstream, at, outlook) } by {
    a_settled_outlook_is_final(downstream, outlooks, links, at)
    a_final_outlook_names_its_loop(downstream, at, outlook)
  }

  outlooks
}

// Runs one round on outlooks of `links` links each, and returns whether any found a lower reach.
fn jump(outlooks: [Outlook], links: Int, edit further: [Outlook]) -> Bool {
  require further.size == outlooks.size
  claim all_extend(outlooks, links, outlooks, further)
  claim result == any_fell(outlooks, further, outlooks.size)

  var has_fallen = List.filled(outlooks.size.ceil_div(chunk_size), false)
  parallel.each_index(has_fallen.size, k => {
    invariant every at, near in outlooks {
      at >= k * chunk_size or extends(outlooks, links, near, further[at])
    }

    invariant has_fallen[..k].has(true) == any_fell(outlooks, further, k * chunk_size)

    own = outlooks.chunk_up_to(k, chunk_size)
    has_fallen[k] = jump_each(outlooks, links, own, edit further.chunk_up_to(k, chunk_size))
  })

  has_fallen.has(true)
}

fn jump_each(outlooks: [Outlook], links: Int, own: [Outlook], edit further: [Outlook]) -> Bool {
  require further.size == own.size
  claim all_extend(outlooks, links, own, further)
  claim result == any_fell(own, further, own.size)

  var has_fallen = false
  for k, near in own {
    if own.get(k + lookahead) is some(later) { outlooks.prefetch(later.end) }
    further[k] = if near.end == sea { near } else { near.joined(links, outlooks[near.end]) }
    if further[k].lowest < near.lowest { has_fallen = true }
  }

  has_fallen
}

// `far` starts where this one ends, after `links` links.
inline fn Outlook.joined(self, links: Int, far: Outlook) -> Outlook {
  if far.lowest < @lowest {
    Outlook { ..far, distance: u32(links + far.distance) }
  } else {
    Outlook { ..self, end: far.end }
  }
}

// A model of `measure`, for large networks. It works out the answer in one sequential pass, with
// none of the package's code.

import catchment { Loop, Refusal, sea }
import catchment/samples { River }

pub type Answer = totals(List<Int>) | refused(Refusal)

// Carries each total downstream once it's complete. Only the reaches on loops never are.
pub fn answer(river: River) -> Answer {
  River { downstream, areas } = river
  var waiting = List.filled(areas.size, 0)
  for from, to in downstream {
    if to == sea { continue }
    if to >= areas.size { return :refused(:missing_reach(u32(from), to)) }
    waiting[to] += 1
  }

  var totals = areas.map(area => i128(area)), ready = List<Int>()
  for at, count in waiting {
    if count == 0 { ready.push(at) }
  }

  while ready.pop() is some(at) {
    to = downstream[at]
    if to == sea { continue }
    totals[to] += totals[at]
    waiting[to] -= 1
    if waiting[to] == 0 { ready.push(to) }
  }

  if waiting.any(count => count > 0) {
    return :refused(:has_loops(walk_loops(downstream, waiting.map(count => count > 0))))
  }

  if totals.find_where(total => Int.of(total) is none) is some(at) {
    return :refused(:total_overflows(u32(at)))
  }

  :totals(totals.map(total => Int(total)))
}

// `is_left` marks the reaches that are on loops. Each loop is first met at its lowest.
fn walk_loops(downstream: [u32], take is_left: List<Bool>) -> List<Loop> {
  var found = List<Loop>()
  for start in 0..downstream.size {
    var at = start, length = 0
    while is_left[at] {
      is_left[at] = false
      at = downstream[at]
      length += 1
    }

    if length > 0 { found.push(Loop { lowest: u32(start), length }) }
  }

  found
}

expect answer(River { downstream: [sea, 0, 0], areas: [5, 2, 3] }) == :totals([10, 2, 3])

expect answer(River { downstream: [1, 1, sea], areas: [5, 2, 3] })
  == :refused(:has_loops([Loop { lowest: 1, length: 1 }]))

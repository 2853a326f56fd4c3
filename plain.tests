// What `measure` has to answer, worked out in linear time and with none of the package's code.

import ./catchment { Refusal, sea }
import ./samples { River }

pub type Answer =
  | totals(List<Int>)
  | refused(Refusal)
  | loops(List<Bool>)  // Which reaches are on one. A refusal may name any of them.

// Carries each total downstream once it's complete. Only the reaches on loops never are.
pub fn answer(river: River) -> Answer {
  River { downstream, areas } = river
  var waiting = List.filled(areas.size, 0)
  for from, to in downstream {
    if to == sea { continue }
    if to >= areas.size { return :refused(:missing_reach(u32(from), to)) }
    waiting[to] += 1
  }

  var totals = areas.map(area => i128(area)), ready = List<Int>()
  for at, count in waiting {
    if count == 0 { ready.push(at) }
  }

  while ready.pop() is some(at) {
    to = downstream[at]
    if to == sea { continue }
    totals[to] += totals[at]
    waiting[to] -= 1
    if waiting[to] == 0 { ready.push(to) }
  }

  if waiting.any(count => count > 0) { return :loops(waiting.map(count => count > 0)) }
  if totals.find_where(total => Int.of(total) is none) is some(at) {
    return :refused(:total_overflows(u32(at)))
  }

  :totals(totals.map(total => Int(total)))
}

pub fn Answer.allows(self, refusal: Refusal) -> Bool {
  match self {
    :totals(_) => false
    :refused(expected) => refusal == expected
    :loops(is_on_loop) => refusal is :has_loop(through) and is_on_loop[through]
  }
}

expect answer(River { downstream: [sea, 0, 0], areas: [5, 2, 3] }) == :totals([10, 2, 3])
expect answer(River { downstream: [1, 1, sea], areas: [5, 2, 3] }) == :loops([false, true, false])

// Why the totals of a smaller network will do for the reaches that a stage has kept. It's only for
// proofs. `next` says where each reach flows once the others have left, and `held` what it holds.

import ./drainage { Network, flow, has_all_links, inflow, inflow_between, is_sound }
import ./ledgers { gone }
import ./reach { sea }

// The kept reaches form a network that has all of the land, and some part of every loop.
pub spec fn is_reduced(given: Network, next: [Int], held: [Int]) -> Bool {
  next.size == held.size == given.size()
    and next.size <= sea
    and (every at, to in next {
      to == gone
        or ((to == sea or (0 <= to < next.size and next[to] != gone))
          and given.drains(at) == given.drains(to))
    })
    and (is_sound(given.downstream) or any at, to in next { to != gone and not given.drains(at) })
    and (not is_sound(given.downstream) or every at, to in next {
      to == gone or given.totals()[at] == held[at] + inflow(next, given.totals(), at)
    })
}

// A kept reach's new number is how many were kept before it.
pub spec fn number(next: [Int], at: Int) -> Int {
  opaque

  claim 0 <= result <= max(at, 0)

  if at <= 0 {
    0
  } else {
    number(next, at - 1) + Int((next.get(at - 1) else gone) != gone)
  }
}

pub spec fn is_renumbered(rest: Network, next: [Int], held: [Int]) -> Bool {
  rest.size() == number(next, next.size) and every at, to in next {
    to == gone
      or (rest.areas.get(number(next, at)) == held.get(at)
        and rest.downstream.get(number(next, at)) is some(link)
        and link == if to == sea { sea } else { number(next, to) })
  }
}

pub proof fn numbers_rise(next: [Int], from: Int, to: Int) {
  require 0 <= from <= to <= next.size
  decreases to
  claim number(next, from) + Int(from < to and next[from] != gone) <= number(next, to)

  if from < to { numbers_rise(next, from, to - 1) }
}

pub proof fn numbers_stay(next: [Int], from: Int, to: Int) {
  require 0 <= from <= to <= next.size, every at in from..to { next[at] == gone }
  decreases to
  claim number(next, to) == number(next, from)
  claim to == next.size or number(next, to + 1) == number(next, to) + Int(next[to] != gone)
  claim number(next, 0) == 0

  if from < to { numbers_stay(next, from, to - 1) }
}

// The old number of each kept reach before `end`.
spec fn origins(next: [Int], end: Int) -> [Int] {
  if not 0 < end <= next.size { return [] }
  if next[end - 1] == gone { origins(next, end - 1) } else { origins(next, end - 1) + [end - 1] }
}

spec fn are_origins(olds: [Int], next: [Int], end: Int) -> Bool {
  0 <= end <= next.size
    and olds.size == number(next, end)
    and (every k, at in olds { 0 <= at < end and next[at] != gone and number(next, at) == k })
    and every at in 0..end { next[at] == gone or olds.get(number(next, at)) == at }
}

proof fn numbers_pair_off(next: [Int], end: Int) {
  require 0 <= end <= next.size
  decreases end
  claim are_origins(origins(next, end), next, end)

  if end > 0 { numbers_pair_off(next, end - 1) }
}

proof fn same_inflow(
  rest: Network,
  next: [Int],
  held: [Int],
  olds: [Int],
  totals: [Int],
  kept_totals: [Int],
  at: Int,
  end: Int,
) {
  require is_renumbered(rest, next, held),
    are_origins(olds, next, next.size),
    totals.size == next.size,
    next.size <= sea
  require every to in next {
    to == gone or to == sea or (0 <= to < next.size and next[to] != gone)
  }

  require kept_totals.size == olds.size,
    every k, old_number in olds { kept_totals[k] == totals[old_number] }
  require 0 <= at < next.size, next[at] != gone, 0 <= end <= next.size
  decreases end
  claim inflow_between(rest.downstream, kept_totals, number(next, at), 0, number(next, end))
    == inflow_between(next, totals, at, 0, end)

  if end > 0 {
    same_inflow(rest, next, held, olds, totals, kept_totals, at, end - 1)
  }
}

pub proof fn the_rest_has_all_links(given: Network, rest: Network, next: [Int], held: [Int]) {
  require is_reduced(given, next, held), is_renumbered(rest, next, held)
  claim has_all_links(rest.downstream) and rest.size() <= given.size()

  numbers_pair_off(next, next.size)
}

proof fn a_loop_survives(given: Network, rest: Network, next: [Int], held: [Int]) {
  require is_reduced(given, next, held), is_renumbered(rest, next, held), is_sound(rest.downstream)
  claim is_sound(given.downstream)

  numbers_pair_off(next, next.size)
  olds = origins(next, next.size)

  prove every k in 0..olds.size { given.drains(olds[k]) } by {
    drainage.holds_upstream(rest.downstream, j => given.drains(olds.get(j) else sea), k)
  }
}

// If the smaller network is sound then so was the one that was given, and their totals agree.
pub proof fn the_rest_will_do(given: Network, rest: Network, next: [Int], held: [Int]) {
  require is_reduced(given, next, held), is_renumbered(rest, next, held), is_sound(rest.downstream)
  claim is_sound(given.downstream)
  claim every at, to in next {
    to == gone or rest.totals().get(number(next, at)) == given.totals()[at]
  }

  a_loop_survives(given, rest, next, held)
  numbers_pair_off(next, next.size)
  olds = origins(next, next.size)
  kept_totals = olds.map(at => given.totals().get(at) else 0)
  prove every k in 0..olds.size {
    kept_totals[k] == rest.areas[k] + inflow(rest.downstream, kept_totals, k)
  } by {
    same_inflow(rest, next, held, olds, given.totals(), kept_totals, olds[k], next.size)
  }

  drainage.only_true_totals_balance(rest.downstream, rest.areas, kept_totals)
}

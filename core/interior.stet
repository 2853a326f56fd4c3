// A model of one share's interior, for the proofs of inner.stet. Reaches are known by their
// offsets, and `course` says where each flows now. One that flows out of the share flows into
// itself.

import ./drainage { flow, inflow }
import ./ledgers { count_of, filled, gone }

// What's true of the share's reaches, whatever is done to them.
pub spec data Truth {
  totals: List<Int>,
  unseen: List<Int>,   // The part of each total that can't be seen from inside the share.
  drains: List<Bool>,  // Whether its water gets to the sea.
  is_inlet: List<Bool>,
  is_outlet: List<Bool>,
} where totals.size == unseen.size == drains.size == is_inlet.size == is_outlet.size

pub spec fn Truth.size(self) -> Int { @totals.size }

// Only an inlet gets land from outside. An outlet seems to get its own total, as it flows into
// itself. It's false only if the network has a loop, and so has no true totals.
pub spec fn Truth.is_exact(self) -> Bool {
  opaque
  every at, unseen in @unseen {
    @is_inlet[at] or unseen == if @is_outlet[at] { -@totals[at] } else { 0 }
  }
}

pub spec fn Truth.is_linked(self, course: [Int]) -> Bool {
  course.size == @size() and every at, to in course {
    (if to == gone {
      not @is_inlet[at]
    } else {
      0 <= to < @size() and course[to] != gone and @drains[at] == @drains[to]
    }) and (not @is_outlet[at] or to == at)
  }
}

pub spec fn Truth.keeps_loops(self, course: [Int]) -> Bool {
  course.size == @size()
    and (not @drains.has(false) or any at, to in course { to != gone and not @drains[at] })
}

pub spec fn Truth.keeps_land(self, course: [Int], held: [Int]) -> Bool {
  course.size == held.size == @size()
    and (not @is_exact() or every at, to in course {
      to == gone or @totals[at] == held[at] + @unseen[at] + inflow(course, @totals, at)
    })
}

// Records a spliced reach, whose total is what it held plus the total of this tributary.
pub data Splice { at: u16, tributary: u16 }

// A reach that has left holds its total, or lacks just that of a tributary that left later.
pub spec fn can_replay(totals: [Int], course: [Int], held: [Int], splices: [Splice]) -> Bool {
  totals.size == course.size == held.size
    and (every splice in splices {
      splice.at < course.size
        and splice.tributary < course.size
        and course[splice.at] == gone
        and totals[splice.at] == held[splice.at] + totals[splice.tributary]
    })
    and (every j, later in splices {
      later.at != later.tributary and every earlier in splices[..j] {
        earlier.at != later.at and earlier.at != later.tributary
      }
    })
    and every at, to in course {
      to != gone or held[at] == totals[at] or splices.any(splice => splice.at == at)
    }
}

pub spec fn Truth.is_kept(self, course: [Int], held: [Int], splices: [Splice]) -> Bool {
  opaque

  claim not result or (@is_linked(course) and held.size == @size())

  @is_linked(course)
    and @keeps_loops(course)
    and @keeps_land(course, held)
    and (not @is_exact() or can_replay(@totals, course, held, splices))
}

pub spec fn passed_on(held: [Int], at: Int, to: Int) -> [Int] {
  require 0 <= at < held.size, 0 <= to < held.size

  held.with_item_at(to, held[to] + held[at])
}

// A rake keeps the land and the loops.
pub proof fn a_rake_keeps_it(truth: Truth, course: [Int], held: [Int], at: Int) {
  require truth.is_kept(course, held, []), 0 <= at < course.size
  require course[at] != gone, count_of(course, at) == 0, not truth.is_inlet[at]

  spec after = course.with_item_at(at, gone)
  claim truth.is_kept(after, passed_on(held, at, course[at]), [])
  claim every other in 0..course.size {
    count_of(after, other) == count_of(course, other) - Int(other == course[at])
  } by {
    drainage.inflow_after_a_change(course, filled(course.size, 1), at, gone, other)
  }

  ledgers.a_leaf_has_no_tributary(course, truth.totals, at)
}

pub spec fn bypassed(course: [Int], splice: Splice) -> [Int] {
  require splice.at < course.size, splice.tributary < course.size

  course.with_item_at(splice.tributary, course[splice.at]).with_item_at(splice.at, gone)
}

pub spec fn may_splice(course: [Int], splice: Splice) -> Bool {
  splice.at < course.size
    and splice.tributary < course.size
    and splice.at != splice.tributary
    and course[splice.tributary] == splice.at
    and count_of(course, splice.at) == 1
}

proof fn inflow_after_a_splice(course: [Int], values: [Int], splice: Splice, at: Int) {
  require may_splice(course, splice), values.size == course.size, at >= 0, at != splice.at
  claim inflow(bypassed(course, splice), values, at)
    == inflow(course, values, at)
      + if at == course[splice.at] { values[splice.tributary] - values[splice.at] } else { 0 }

  drainage.inflow_after_a_change(
    course.with_item_at(splice.tributary, course[splice.at]),
    values,
    splice.at,
    gone,
    at,
  )
}

proof fn it_can_be_replayed(
  totals: [Int],
  course: [Int],
  held: [Int],
  splices: [Splice],
  splice: Splice,
) {
  require can_replay(totals, course, held, splices), may_splice(course, splice)

  spec to = course[splice.at]

  require 0 <= to < course.size, to != splice.at, course[to] != gone
  require totals[splice.at] == held[splice.at] + totals[splice.tributary]

  claim can_replay(
    totals,
    bypassed(course, splice),
    passed_on(held, splice.at, to),
    splices + [splice],
  )
}

// So does a splice.
pub proof fn a_splice_keeps_it(
  truth: Truth,
  course: [Int],
  held: [Int],
  splices: [Splice],
  splice: Splice,
) {
  require truth.is_kept(course, held, splices),
    may_splice(course, splice),
    not truth.is_inlet[splice.at]

  spec after = bypassed(course, splice)
  claim truth.is_kept(after, passed_on(held, splice.at, course[splice.at]), splices + [splice])
  claim every other in 0..course.size {
    other == splice.at or count_of(after, other) == count_of(course, other)
  } by {
    if other != splice.at {
      inflow_after_a_splice(course, filled(course.size, 1), splice, other)
    }
  }

  at = splice.at
  ledgers.an_only_tributary(course, splice.tributary, at)
  ledgers.one_tributary(course, truth.totals, at)

  if truth.is_exact() {
    it_can_be_replayed(truth.totals, course, held, splices, splice)
  }
}

// The inflow from inside a share is the same, whether links have offsets or the network's numbers.
pub proof fn seen_from_inside(course: [Int], next: [Int], totals: [Int], at: Int, number: Int) {
  require course.size == next.size, 0 <= at < course.size
  require every from, to in course { from == at or (to == at) == (next[from] == number) }
  claim inflow(course, totals, at) - flow(course, totals, at, at)
    == inflow(next, totals, number) - flow(next, totals, at, number)

  sum_differs_at(
    range_list(0, course.size),
    at,
    from => flow(course, totals, from, at),
    from => flow(next, totals, from, number),
  )
}

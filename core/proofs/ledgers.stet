// Why each step keeps a ledger true.

part of ledgers

pub proof fn no_tributary(next: [Int], values: [Int], at: Int) {
  require every to in next { to != at }
  claim inflow(next, values, at) == 0
}

proof fn counts_tributaries(next: [Int], at: Int, end: Int, one: Int, other: Int) {
  require 0 <= end <= next.size, one != other
  decreases end
  claim inflow_between(next, filled(next.size, 1), at, 0, end)
    >= Int(0 <= one < end and next[one] == at) + Int(0 <= other < end and next[other] == at)

  if end > 0 { counts_tributaries(next, at, end - 1, one, other) }
}

pub proof fn a_tributary_counts(next: [Int], from: Int) {
  require 0 <= from < next.size
  claim count_of(next, next[from]) >= 1

  counts_tributaries(next, next[from], next.size, from, -1)
}

pub proof fn an_only_tributary(next: [Int], from: Int, at: Int) {
  require 0 <= from < next.size, next[from] == at, count_of(next, at) == 1
  claim tributary_of(next, at) == from
  claim every other in 0..next.size { other == from or next[other] != at }

  prove every other in 0..next.size { other == from or next[other] != at } by {
    counts_tributaries(next, at, next.size, from, other)
  }
}

pub proof fn one_tributary(next: [Int], values: [Int], at: Int) {
  require count_of(next, at) == 1, values.size == next.size

  spec above = tributary_of(next, at)
  claim 0 <= above < next.size and next[above] == at and inflow(next, values, at) == values[above]

  from = next.find_where(to => to == at) else -1
  if from == -1 { no_tributary(next, filled(next.size, 1), at) }
  an_only_tributary(next, from, at)
}

pub proof fn a_leaf_has_no_tributary(next: [Int], values: [Int], at: Int) {
  require count_of(next, at) == 0
  claim every to in next { to != at }
  claim inflow(next, values, at) == 0
}

// How much a splice takes from an inflow: its own value, less that of the tributary that it hands
// on.
pub spec fn Ledger.losses(self, values: [Int]) -> [Int] {
  opaque

  require values.size == @size()
  claim result.size == @size()
  claim every at in 0..@size() { result[at] == values[at] - inflow(@next, values, at) }

  range_list(0, @size()).map(at => values[at] - inflow(@next, values, at))
}

spec fn Ledger.detoured(self, values: [Int], from: Int, by: Int, at: Int) -> Int {
  if 0 <= by < @size() and @splicing()[by] == at { flow(@next, values, from, by) } else { 0 }
}

pub proof fn inflow_after_splices(ledger: Ledger, values: [Int], at: Int) {
  require values.size == ledger.size(), at >= 0
  claim inflow(ledger.spliced().next, values, at)
    == if ledger.is_picked(at) {
      0
    } else {
      inflow(ledger.next, values, at) - inflow(ledger.splicing(), ledger.losses(values), at)
    }

  all = range_list(0, ledger.size())
  after = ledger.spliced().next
  prove every from in 0..ledger.size() {
    not (ledger.is_picked(from) and ledger.is_picked(ledger.next[from]))
  } by {
    true_neighbours_never_go_together(ledger, from)
  }

  if ledger.is_picked(at) {
    prove every from in 0..ledger.size() { after[from] != at }
    no_tributary(after, values, at)
    return
  }

  // What the detours bring can be added up by where it starts, or by the reach that it goes past.
  prove every from in 0..ledger.size() {
    all.sum(by => ledger.detoured(values, from, by, at))
      == flow(after, values, from, at)
        - flow(ledger.next, values, from, at)
        + flow(ledger.splicing(), values, from, at)
  } by {
    drainage.sum_of_one(
      0,
      ledger.size(),
      ledger.next[from],
      by => ledger.detoured(values, from, by, at),
    )
  }

  prove every by in 0..ledger.size() {
    all.sum(from => ledger.detoured(values, from, by, at))
      == flow(ledger.splicing(), values, by, at)
        - flow(ledger.splicing(), ledger.losses(values), by, at)
  } by {
    cases ledger.splicing()[by] == at
  }

  sum_by_rows_or_columns(
    all,
    all,
    (from, by) => ledger.detoured(values, from, by, at),
    from => flow(after, values, from, at)
      - flow(ledger.next, values, from, at)
      + flow(ledger.splicing(), values, from, at),
    by => flow(ledger.splicing(), values, by, at)
      - flow(ledger.splicing(), ledger.losses(values), by, at),
  )
  three_inflows(after, ledger.next, ledger.splicing(), values, at, ledger.size())
  two_inflows(ledger.splicing(), values, ledger.losses(values), at, ledger.size())
}

proof fn three_inflows(a: [Int], b: [Int], c: [Int], values: [Int], at: Int, end: Int) {
  claim range_list(0, end).sum(
    from => flow(a, values, from, at) - flow(b, values, from, at) + flow(c, values, from, at)
  )
    == inflow_between(a, values, at, 0, end)
      - inflow_between(b, values, at, 0, end)
      + inflow_between(c, values, at, 0, end)
}

proof fn two_inflows(next: [Int], a: [Int], b: [Int], at: Int, end: Int) {
  claim range_list(0, end).sum(from => flow(next, a, from, at) - flow(next, b, from, at))
    == inflow_between(next, a, at, 0, end) - inflow_between(next, b, at, 0, end)
}

pub proof fn inflow_after_rakes(ledger: Ledger, values: [Int], at: Int) {
  require at >= 0
  claim inflow(ledger.raked().next, values, at)
    == inflow(ledger.next, values, at) - inflow(ledger.raking(), values, at)

  prove every from in 0..ledger.size() {
    flow(ledger.raked().next, values, from, at)
      == flow(ledger.next, values, from, at) - flow(ledger.raking(), values, from, at)
  }
}

pub proof fn same_inflow(next: [Int], one: [Int], other: [Int], at: Int) {
  require one.size == other.size == next.size
  require every from in 0..next.size { next[from] != at or one[from] == other[from] }
  claim inflow(next, one, at) == inflow(next, other, at)
}

pub proof fn a_splice_keeps_counts(ledger: Ledger, at: Int) {
  require at >= 0, not ledger.is_picked(at)
  claim count_of(ledger.spliced().next, at) == count_of(ledger.next, at)

  ones = filled(ledger.size(), 1)
  losses = ledger.losses(ones)
  inflow_after_splices(ledger, ones, at)
  drainage.sum_of_one(0, ledger.size(), -1, from => flow(ledger.splicing(), losses, from, at))
}

proof fn a_splice_keeps_a_link(ledger: Ledger, at: Int) {
  require ledger.is_linked(), ledger.is_live(at), not ledger.is_picked(at)

  spec after = ledger.spliced()
  claim after.next[at] == sea or after.is_live(after.next[at])
  claim flows_to(ledger.downstream, ledger.downstream[at], after.next[at])

  by = ledger.next[at]
  if ledger.is_picked(by) {
    true_neighbours_never_go_together(ledger, by)
    drainage.flows_on(ledger.downstream, by, ledger.next[by])
    drainage.one_course(ledger.downstream, ledger.downstream[at], by, ledger.next[by])
  }
}

proof fn a_splice_keeps_links(ledger: Ledger) {
  require ledger.is_linked()
  claim ledger.spliced().is_linked()

  after = ledger.spliced()
  prove every at in 0..ledger.size() {
    if after.is_live(at) {
      (after.next[at] == sea or after.is_live(after.next[at]))
        and flows_to(ledger.downstream, ledger.downstream[at], after.next[at])
    }
  } by {
    a_splice_keeps_a_link(ledger, at)
  }

  prove every at in 0..ledger.size() {
    if after.leaves[at] { after.is_live(at) and count_of(after.next, at) == 0 }
  } by {
    a_splice_keeps_counts(ledger, at)
  }
}

// The tributary of a spliced reach is live, and stays so.
pub proof fn the_tributary_stays(ledger: Ledger, at: Int) {
  require ledger.is_picked(at)

  spec above = tributary_of(ledger.next, at)
  claim ledger.is_live(above) and ledger.next[above] == at and not ledger.is_picked(above)

  one_tributary(ledger.next, ledger.held, at)
}

proof fn a_splice_accounts_for(ledger: Ledger, at: Int) {
  require ledger.is_in_order(), 0 <= at < ledger.size(), ledger.round >= 0
  require every other in 0..ledger.size() { ledger.accounts_for(other) }
  claim ledger.spliced().accounts_for(at)

  inflow_after_splices(ledger, ledger.totals(), at)
  if ledger.is_picked(at) {
    one_tributary(ledger.next, ledger.totals(), at)
    prove every from in 0..ledger.size() { ledger.splicing()[from] != at } by {
      true_neighbours_never_go_together(ledger, from)
    }

    no_tributary(ledger.splicing(), ledger.held, at)
  } else {
    same_inflow(ledger.splicing(), ledger.held, ledger.losses(ledger.totals()), at)
  }
}

proof fn a_splice_keeps_land(ledger: Ledger) {
  require ledger.is_in_order(), ledger.keeps_land(), ledger.round >= 0
  claim ledger.spliced().keeps_land()

  if is_sound(ledger.downstream) {
    prove every at in 0..ledger.size() { ledger.spliced().accounts_for(at) } by {
      a_splice_accounts_for(ledger, at)
    }
  }
}

proof fn drains_with_its_neighbour(ledger: Ledger, at: Int) {
  require ledger.is_linked(), ledger.is_live(at)
  claim flows_to(ledger.downstream, at, sea) == flows_to(ledger.downstream, ledger.next[at], sea)

  drainage.flows_on(ledger.downstream, at, ledger.next[at])
  drainage.one_course(ledger.downstream, at, ledger.next[at], sea)
}

spec fn Ledger.is_stuck(self, at: Int) -> Bool {
  @is_live(at) and not flows_to(@downstream, at, sea)
}

proof fn a_splice_keeps_loops(ledger: Ledger) {
  require ledger.is_linked(), ledger.keeps_loops()
  claim ledger.spliced().keeps_loops()

  prove every at in 0..ledger.size() {
    if ledger.is_stuck(at) { ledger.spliced().keeps_loops() }
  } by {
    if ledger.is_picked(at) {
      the_tributary_stays(ledger, at)
      drains_with_its_neighbour(ledger, tributary_of(ledger.next, at))
    }
  }
}

proof fn a_rake_keeps_land(ledger: Ledger) {
  require ledger.is_linked(), ledger.is_in_order(), ledger.keeps_land()
  claim ledger.raked().keeps_land()

  if is_sound(ledger.downstream) {
    prove every at in 0..ledger.size() {
      if ledger.leaves[at] { ledger.held[at] == ledger.totals()[at] }
    } by {
      a_leaf_has_no_tributary(ledger.next, ledger.totals(), at)
    }

    prove every at in 0..ledger.size() { ledger.raked().accounts_for(at) } by {
      inflow_after_rakes(ledger, ledger.totals(), at)
      same_inflow(ledger.raking(), ledger.held, ledger.totals(), at)
    }
  }
}

proof fn a_rake_keeps_loops(ledger: Ledger) {
  require ledger.is_linked(), ledger.keeps_loops()
  claim ledger.raked().keeps_loops()

  prove every at in 0..ledger.size() {
    if ledger.is_stuck(at) { ledger.raked().keeps_loops() }
  } by {
    drains_with_its_neighbour(ledger, at)
    a_tributary_counts(ledger.next, at)
  }
}

pub proof fn counts_links(next: [Int], at: Int, end: Int) {
  require 0 <= end <= next.size
  decreases end
  claim inflow_between(next, filled(next.size, 1), at, 0, end) == next[..end].count(to => to == at)

  if end > 0 { counts_links(next, at, end - 1) }
}

// A model of the contraction by letters, for its proofs. It takes each step on the whole network at
// once, with no shares or mail. It's proved here that the steps keep the land and the loops, and in
// share.stet and contraction.stet that the code takes exactly these steps.

part proofs/ledgers

import ./choice
import ./drainage { flow, flows_to, inflow, inflow_between, is_on_loop, is_sound, true_totals }
import ./reach { sea }

// Where a reach flows once it has left.
pub const gone = -1

pub spec data Ledger {
  downstream: List<u32>,  // The network as it was given.
  areas: List<Int>,
  round: Int,             // How many rounds have made their splices.
  next: List<Int>,        // Where each reach flows now.
  held: List<Int>,        // Its own area, and what has been passed to it.
  leaves: List<Bool>,     // Whether it's to be raked in the next step.
  spliced_in: List<Int>,  // The round in which it was spliced, or -1.
  cut_off: List<Int>,     // The tributary that it had then.
}
  where downstream.size == areas.size == next.size == held.size
    and next.size == leaves.size == spliced_in.size == cut_off.size

pub spec fn filled(size: Int, value: Int) -> [Int] {
  opaque

  claim result.size == max(size, 0), every k in 0..size { result[k] == value }

  range_list(0, size).map(_ => value)
}

pub spec fn Ledger.new(downstream: [u32], areas: [Int]) -> Ledger {
  require downstream.size == areas.size

  Ledger {
    downstream,
    areas,
    round: 0,
    next: downstream,
    held: areas,
    leaves: areas.map(_ => false),
    spliced_in: filled(areas.size, -1),
    cut_off: filled(areas.size, -1),
  }
}

pub spec fn Ledger.size(self) -> Int { @next.size }
pub spec fn Ledger.is_live(self, at: Int) -> Bool { 0 <= at < @size() and @next[at] != gone }

pub spec fn count_of(next: [Int], at: Int) -> Int { inflow(next, filled(next.size, 1), at) }

// The sum of the tributaries' numbers, which names the tributary if there's just one.
pub spec fn tributary_of(next: [Int], at: Int) -> Int { inflow(next, range_list(0, next.size), at) }

// The rule in choice.stet, applied to a reach's true neighbours.
pub spec fn Ledger.is_picked(self, at: Int) -> Bool {
  opaque

  claim if result { @is_live(at) and count_of(@next, at) == 1 }

  @is_live(at)
    and count_of(@next, at) == 1
    and u32.of(@round) is some(round)
    and u32.of(tributary_of(@next, at)) is some(above)
    and u32.of(at) is some(reach)
    and u32.of(@next[at]) is some(below)
    and choice.is_spliced(round, above, reach, below)
}

// Where each reach that's being spliced sends its area. The others send none.
pub spec fn Ledger.splicing(self) -> [Int] {
  opaque

  claim result.size == @size()
  claim every at in 0..@size() {
    result[at] == if @is_picked(at) { @next[at] } else { gone }
  }

  range_list(0, @size()).map(at => if @is_picked(at) { @next[at] } else { gone })
}

// The same for the leaves.
pub spec fn Ledger.raking(self) -> [Int] {
  opaque

  claim result.size == @size()
  claim every at in 0..@size() {
    result[at] == if @leaves[at] { @next[at] } else { gone }
  }

  range_list(0, @size()).map(at => if @leaves[at] { @next[at] } else { gone })
}

// Takes a round's first step, and notes the leaves for its second.
pub spec fn Ledger.spliced(self) -> Ledger {
  opaque

  claim result.downstream == @downstream, result.areas == @areas, result.round == @round + 1
  claim every at in 0..@size() { result.next[at] == @next_after_splices(at) }
  claim every at in 0..@size() {
    result.held[at] == @held[at] + inflow(@splicing(), @held, at)
  }

  claim every at in 0..@size() {
    result.leaves[at] == (@is_live(at) and count_of(@next, at) == 0)
  }

  claim every at in 0..@size() {
    result.spliced_in[at] == if @is_picked(at) { @round } else { @spliced_in[at] }
  }

  claim every at in 0..@size() {
    result.cut_off[at] == if @is_picked(at) { tributary_of(@next, at) } else { @cut_off[at] }
  }

  all = range_list(0, @size())
  Ledger {
    ..self,
    round: @round + 1,
    next: all.map(at => @next_after_splices(at)),
    held: all.map(at => @held[at] + inflow(@splicing(), @held, at)),
    leaves: all.map(at => @is_live(at) and count_of(@next, at) == 0),
    spliced_in: all.map(at => if @is_picked(at) { @round } else { @spliced_in[at] }),
    cut_off: all.map(at => if @is_picked(at) { tributary_of(@next, at) } else { @cut_off[at] }),
  }
}

pub spec fn Ledger.next_after_splices(self, at: Int) -> Int {
  require 0 <= at < @size()

  if @is_picked(at) { gone } else if @is_picked(@next[at]) { @next[@next[at]] } else { @next[at] }
}

// Takes its second step.
pub spec fn Ledger.raked(self) -> Ledger {
  opaque

  claim result.downstream == @downstream, result.areas == @areas, result.round == @round
  claim result.spliced_in == @spliced_in, result.cut_off == @cut_off
  claim every at in 0..@size() {
    result.next[at] == if @leaves[at] { gone } else { @next[at] }
  }

  claim every at in 0..@size() { result.held[at] == @held[at] + inflow(@raking(), @held, at) }
  claim every at in 0..@size() { not result.leaves[at] }

  all = range_list(0, @size())
  Ledger {
    ..self,
    next: all.map(at => if @leaves[at] { gone } else { @next[at] }),
    held: all.map(at => @held[at] + inflow(@raking(), @held, at)),
    leaves: all.map(_ => false),
  }
}

pub spec fn Ledger.totals(self) -> [Int] { true_totals(@downstream, @areas) }

// What's left is a network, each of whose links follows the course that the water really takes.
pub spec fn Ledger.is_linked(self) -> Bool {
  @size() <= sea and @round >= 0 and every at in 0..@size() {
    (not @is_live(at)
        or ((@next[at] == sea or @is_live(@next[at]))
          and flows_to(@downstream, @downstream[at], @next[at])))
      and (not @leaves[at] or (@is_live(at) and count_of(@next, at) == 0))
  }
}

// A tributary always leaves later than the splice that cut it off, so the replay can go backwards.
pub spec fn Ledger.is_in_order(self) -> Bool {
  every at, round in @spliced_in {
    round == -1
      or (0 <= round < @round
        and not @is_live(at)
        and 0 <= @cut_off[at] < @size()
        and not 0 <= @spliced_in[@cut_off[at]] <= round)
  }
}

// A reach's true total is what it holds, plus the true totals of its live tributaries, or of the
// one that it had when it was spliced.
pub spec fn Ledger.keeps_land(self) -> Bool {
  not is_sound(@downstream) or every at in 0..@size() { @accounts_for(at) }
}

pub spec fn Ledger.accounts_for(self, at: Int) -> Bool {
  require 0 <= at < @size()

  cut_total = if @spliced_in[at] == -1 { 0 } else { @totals().get(@cut_off[at]) else 0 }
  @totals()[at] == @held[at] + inflow(@next, @totals(), at) + cut_total
}

// If some water never gets to the sea, that's still true of a live reach's.
pub spec fn Ledger.keeps_loops(self) -> Bool {
  is_sound(@downstream)
    or any at in 0..@size() { @is_live(at) and not flows_to(@downstream, at, sea) }
}

pub spec fn Ledger.is_true(self) -> Bool {
  @is_linked() and @is_in_order() and @keeps_land() and @keeps_loops()
}

pub spec fn Ledger.is_new(self) -> Bool {
  self == Ledger.new(@downstream, @areas) and @size() <= sea
}

pub spec fn Ledger.is_between_rounds(self) -> Bool {
  @is_linked() and @is_in_order() and not @leaves.has(true)
}

// This round found nothing to rake or splice.
pub spec fn Ledger.has_stopped(self, round: Int) -> Bool {
  @round == round + 1 and every at in 0..@size() {
    @spliced_in[at] < round and not @leaves[at] and (not @is_live(at) or count_of(@next, at) != 0)
  }
}

// Each reach of a sound network has left, and lacks at most the total of one tributary.
pub spec fn Ledger.is_finished(self) -> Bool {
  @is_in_order() and every at, held in @held {
    @totals()[at] == held + if @spliced_in[at] == -1 { 0 } else { @totals()[@cut_off[at]] }
  }
}

// What a reach holds once this round and the later ones have been replayed.
pub spec fn Ledger.replayed(self, at: Int, round: Int) -> Int {
  if not 0 <= at < @size() {
    0
  } else if @spliced_in[at] >= round {
    @totals()[at]
  } else {
    @held[at]
  }
}

pub spec fn Ledger.is_replayed(self, areas: [Int], round: Int) -> Bool {
  areas.size == @size() and every at, area in areas { area == @replayed(at, round) }
}

pub proof fn it_starts_true(downstream: [u32], areas: [Int]) {
  require downstream.size == areas.size <= sea, drainage.has_all_links(downstream)
  claim Ledger.new(downstream, areas).is_true()

  prove every next in downstream { flows_to(downstream, next, next) }

  if is_sound(downstream) { drainage.true_totals_balance(downstream, areas) }
}

// A reach and the one that it really flows into never go in the same step. So nor does a loop of
// one.
pub proof fn true_neighbours_never_go_together(ledger: Ledger, at: Int) {
  require ledger.is_picked(at)
  claim not ledger.is_picked(ledger.next[at])

  // If both were picked, each would be the other's neighbour in the rule, and outrank it.
  if ledger.is_picked(ledger.next[at]) { an_only_tributary(ledger.next, at, ledger.next[at]) }
}

pub proof fn a_splice_keeps_it_true(ledger: Ledger) {
  require ledger.is_true()
  claim ledger.spliced().is_true()

  a_splice_keeps_links(ledger)
  a_splice_keeps_land(ledger)
  a_splice_keeps_loops(ledger)
}

pub proof fn a_rake_keeps_it_true(ledger: Ledger) {
  require ledger.is_true()
  claim ledger.raked().is_true()

  a_rake_keeps_land(ledger)
  a_rake_keeps_loops(ledger)
}

// Once there are no leaves, whatever is left is on a loop of the network that was given.
pub proof fn only_loops_are_left(ledger: Ledger, at: Int) {
  require ledger.is_linked(), ledger.is_live(at)
  require every other in 0..ledger.size() {
    if ledger.is_live(other) { count_of(ledger.next, other) != 0 }
  }

  decreases drainage.basin_size(ledger.downstream, at)
  claim is_on_loop(ledger.downstream, at)

  if not is_on_loop(ledger.downstream, at) {
    from = ledger.next.find_where(next => next == at) else -1
    if from == -1 { no_tributary(ledger.next, filled(ledger.size(), 1), at) }
    drainage.basins_shrink_upstream(ledger.downstream, from, at)
    only_loops_are_left(ledger, from)
    drainage.flows_on(ledger.downstream, from, at)
    drainage.a_loop_has_no_way_out(ledger.downstream, from, at)
  }
}

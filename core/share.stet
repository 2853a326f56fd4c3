// One share of the network, and what it does in each step of a round.
//
// Throughout the contraction, a live reach's true total is the area that it holds plus the true
// totals of its live tributaries. So a reach that leaves passes its area downstream.

import ./choice
import ./mail { Division, Letter, Outbox }

// Live reaches thin out until each is a cache miss, so loops ask for them this many turns early.
const lookahead = 48

// A reach's place in what's left of the network. `tributaries` is the exclusive or of their
// numbers, which is all that's needed to name the last one.
data Links { downstream: u32, tributary_count: u32 = 0, tributaries: u32 = 0 }

// Tells a reach about one of its tributaries, before the first round.
pub type Greeting { to: u32, from: u32 }

// Passes on the area of a tributary that's leaving.
pub type Inflow { to: u32, tributary_change: u32, area: Int }

// Tells the tributary of a spliced reach where it flows now.
pub type Detour { to: u32, downstream: u32 }

// Records a spliced reach, whose total is what it held plus the total of this tributary.
type Splice { at: u32, tributary: u32 }

pub Greeting is Letter {
  fn address(self) -> u32 { @to }
}

pub Inflow is Letter {
  fn address(self) -> u32 { @to }
}

pub Detour is Letter {
  fn address(self) -> u32 { @to }
}

// The lists hold reaches by their offsets from `first`, as do the `areas` that methods are given.
pub type Share {
  division: Division,
  index: Int,
  first: u32,
  links: List<Links>,
  live: List<u32>,
  leaves: List<u32> = [],
  splices_by_round: List<List<Splice>> = [],
}

pub fn Share.new(division: Division, index: Int, downstream: [u32]) -> Share {
  own = downstream.chunk_up_to(index, division.share_size())
  Share {
    division,
    index,
    first: u32(index * division.share_size()),
    links: own.map(next => Links { downstream: next }),
    live: List.filled_by(own.size, at => u32(at)),
  }
}

pub fn Share.greet(self) -> Outbox<Greeting> {
  mail.post(@division, @live, at => Greeting { to: @links[at].downstream, from: @first + at })
}

pub fn Share.receive_greetings(edit self, outboxes: [Outbox<Greeting>]) {
  for sender in 0..outboxes.size {
    for greeting in mail.open(outboxes, sender, @index) {
      edit links = @links[greeting.to - @first]
      links.tributary_count += 1
      links.tributaries ^= greeting.from
    }
  }
}

// Picks the reaches that will leave in this round.
pub fn Share.choose(edit self, round: u32) {
  var staying = List<u32>(), leaves = List<u32>(), splices = List<Splice>()
  for k, at in @live {
    if @live.get(k + lookahead) is some(later) { @links.prefetch(later) }
    Links { downstream, tributary_count, tributaries } = @links[at]
    if tributary_count == 0 {
      leaves.push(at)
    } else if tributary_count == 1
        and choice.is_spliced(round, tributaries, @first + at, downstream) {
      splices.push(Splice { at, tributary: tributaries })
    } else {
      staying.push(at)
    }
  }

  @live = staying
  @leaves = leaves
  @splices_by_round.push(splices)
}

pub fn Share.has_chosen_any(self, round: u32) -> Bool {
  not (@leaves.is_empty() and @splices_by_round[round].is_empty())
}

pub fn Share.first_live(self) -> u32? { @first + try @live.first() }

// A spliced reach hands its tributary to its downstream neighbour, along with its area.
pub fn Share.splice(self, areas: [Int], round: u32) -> (Outbox<Inflow>, Outbox<Detour>) {
  splices = @splices_by_round[round]
  for splice in splices { areas.prefetch(splice.at) }

  inflows = mail.post(@division, splices, splice => {
    tributary_change = (@first + splice.at) ^ splice.tributary
    Inflow { to: @links[splice.at].downstream, tributary_change, area: areas[splice.at] }
  })

  detours = mail.post(@division, splices, splice => {
    Detour { to: splice.tributary, downstream: @links[splice.at].downstream }
  })

  (inflows, detours)
}

pub fn Share.receive_splices(
  edit self,
  edit areas: [Int],
  inflows: [Outbox<Inflow>],
  detours: [Outbox<Detour>],
) {
  for sender in 0..inflows.size {
    for inflow in mail.open(inflows, sender, @index) {
      at = inflow.to - @first
      areas[at] += inflow.area
      @links[at].tributaries ^= inflow.tributary_change
    }
  }

  for sender in 0..detours.size {
    for detour in mail.open(detours, sender, @index) {
      @links[detour.to - @first].downstream = detour.downstream
    }
  }
}

// A leaf already holds its total, and keeps it.
pub fn Share.rake(self, areas: [Int]) -> Outbox<Inflow> {
  mail.post(@division, @leaves, at => {
    Inflow { to: @links[at].downstream, tributary_change: @first + at, area: areas[at] }
  })
}

pub fn Share.receive_rakes(edit self, edit areas: [Int], outboxes: [Outbox<Inflow>]) {
  for sender in 0..outboxes.size {
    for inflow in mail.open(outboxes, sender, @index) {
      at = inflow.to - @first
      areas[at] += inflow.area
      @links[at].tributaries ^= inflow.tributary_change
      @links[at].tributary_count -= 1
    }
  }
}

// Reads the total of each tributary that this round's splices cut off. A tributary always leaves
// later than its splice, so that total is final once the later rounds have been replayed.
pub fn Share.look_upstream(self, all_totals: [Int], round: u32) -> List<Int> {
  splices = @splices_by_round[round]
  List.filled_by(splices.size, k => {
    if splices.get(k + lookahead) is some(later) { all_totals.prefetch(later.tributary) }
    all_totals[splices[k].tributary]
  })
}

pub fn Share.replay(self, edit areas: [Int], round: u32, upstream_totals: [Int]) {
  splices = @splices_by_round[round]
  for k, splice in splices {
    if splices.get(k + lookahead) is some(later) { areas.prefetch(later.at) }
    areas[splice.at] += upstream_totals[k]
  }
}

// One share of the network, and what it does in each step of a round.
//
// Throughout the contraction, a live reach's true total is the area that it holds plus the true
// totals of its live tributaries. So a reach that leaves passes its area downstream.

import ./mail { Division, Letter, Outbox }

// A reach's place in what's left of the network. `tributaries` is the exclusive or of their
// numbers, which is all that's needed to name the last one.
data Links { downstream: u32, tributary_count: u32 = 0, tributaries: u32 = 0 }

// Tells a reach about one of its tributaries, before the first round.
pub type Greeting { to: u32, from: u32 }

// Passes on the area of a tributary that's leaving.
pub type Inflow { to: u32, tributary_change: u32, area: Int }

pub Greeting is Letter {
  fn address(self) -> u32 { @to }
}

pub Inflow is Letter {
  fn address(self) -> u32 { @to }
}

// The lists hold reaches by their offsets from `first`, as do the `areas` that methods are given.
pub type Share {
  division: Division,
  index: Int,
  first: u32,
  links: List<Links>,
  live: List<u32>,
  leaves: List<u32> = [],
}

pub fn Share.new(division: Division, index: Int, downstream: [u32]) -> Share {
  own = downstream.chunk_up_to(index, division.share_size())
  Share {
    division,
    index,
    first: u32(index * division.share_size()),
    links: own.map(next => Links { downstream: next }),
    live: List.filled_by(own.size, at => u32(at)),
  }
}

pub fn Share.greet(self) -> Outbox<Greeting> {
  mail.post(@division, @live, at => Greeting { to: @links[at].downstream, from: @first + at })
}

pub fn Share.receive_greetings(edit self, outboxes: [Outbox<Greeting>]) {
  mail.deliver(outboxes, @index, greeting => {
    edit links = @links[greeting.to - @first]
    links.tributary_count += 1
    links.tributaries ^= greeting.from
  })
}

// Picks the reaches that will leave in this round.
pub fn Share.choose(edit self) {
  @leaves = @live.filter(at => @links[at].tributary_count == 0)
  @live = @live.filter(at => @links[at].tributary_count > 0)
}

pub fn Share.has_leaves(self) -> Bool { not @leaves.is_empty() }

pub fn Share.first_live(self) -> u32? { @first + try @live.first() }

// A leaf already holds its total, and keeps it.
pub fn Share.rake(self, areas: [Int]) -> Outbox<Inflow> {
  mail.post(@division, @leaves, at => {
    Inflow { to: @links[at].downstream, tributary_change: @first + at, area: areas[at] }
  })
}

pub fn Share.receive_rakes(edit self, edit areas: [Int], outboxes: [Outbox<Inflow>]) {
  mail.deliver(outboxes, @index, inflow => {
    at = inflow.to - @first
    areas[at] += inflow.area
    @links[at].tributaries ^= inflow.tributary_change
    @links[at].tributary_count -= 1
  })
}

// One share of the network, and what it does in each step of a round.
//
// Throughout the contraction, a live reach's true total is the area that it holds plus the true
// totals of its live tributaries. So a reach that leaves passes its area downstream.
//
// Each step claims to do this share's part of the same step on a Ledger, which only proofs have.

part proofs/share

import ./choice
import ./drainage { inflow, inflow_between }
import ./ledgers { Ledger, count_of, filled, tributary_of }
import ./mail { Sharing, Letter, Outbox, arriving, lists, total_for }

// Live reaches thin out until each is a cache miss, so loops ask for them this many turns early.
const lookahead = 48

// A reach's place in what's left of the network. `tributaries` is the wrapping sum of their
// numbers, which is all that's needed to name the last one.
data Links { downstream: u32, tributary_count: u32 = 0, tributaries: u32 = 0 }

// Tells a reach about one of its tributaries, before the first round.
pub type Greeting { to: u32, from: u32 }

// Passes on the area of a tributary that's leaving, and what to subtract from `tributaries`.
pub type Inflow { to: u32, tributary_change: u32, area: Int }

// Tells the tributary of a spliced reach where it flows now.
pub type Detour { to: u32, downstream: u32 }

// Records a spliced reach, whose total is what it held plus the total of this tributary.
type Splice { at: u32, tributary: u32 }

pub Greeting is Letter {
  fn address(self) -> u32 { @to }
}

pub Inflow is Letter {
  fn address(self) -> u32 { @to }
}

pub Detour is Letter {
  fn address(self) -> u32 { @to }
}

// The lists hold reaches by their offsets from `first`, as do the `areas` that methods are given.
pub type Share {
  sharing: Sharing,
  index: Int,
  first: u32,
  links: List<Links>,
  live: List<u32>,
  leaves: List<u32> = [],
  splices_by_round: List<List<Splice>> = [],
}
  claim 0 <= @index < @sharing.share_count() and @first == @sharing.first_of(@index)
  claim @first + @links.size == @sharing.first_of(@index + 1)

pub fn Share.new(sharing: Sharing, index: Int, downstream: [u32]) -> Share {
  require downstream.size == sharing.reach_count, 0 <= index < sharing.share_count()
  claim result.is_number(sharing, index) and result.is_new(downstream) and result.round_count() == 0

  own = downstream.chunk_up_to(index, sharing.share_size())
  Share {
    sharing,
    index,
    first: u32(index * sharing.share_size()),
    links: own.map(next => Links { downstream: next }),
    live: List.filled_by(own.size, at => u32(at)),
  }
}

pub fn Share.greet(self, ledger: ProofOnly<Ledger>) -> Outbox<Greeting> {
  claim if ledger.is_new() and @is_new(ledger.downstream) {
    greets(result, @sharing, @index, ledger)
  }

  outbox =
    mail.post(@sharing, @live, at => Greeting { to: @links[at].downstream, from: @first + at })
  proof if ledger.is_new() and @is_new(ledger.downstream) {
    greetings_are_sent(self, outbox, ledger)
  }

  outbox
}

pub fn Share.receive_greetings(edit self, outboxes: [Outbox<Greeting>], ledger: ProofOnly<Ledger>) {
  spec is_ready = ledger.is_new()
    and (old self).is_new(ledger.downstream)
    and all_greet(outboxes, old @sharing, ledger)
  claim if is_ready { @has_links(ledger) and @remembers(ledger) }

  proof mail.where_a_share_is(@sharing, @index)
  for sender in 0..outboxes.size {
    invariant @links.size == old @links.size
    invariant if is_ready {
      every at, links in @links {
        is_greeted(
          links,
          old @links[at],
          arriving(outboxes[..sender], @first + at, _ => 1),
          arriving(outboxes[..sender], @first + at, letter => letter.from),
        )
      }
    }

    greetings = mail.open(outboxes, sender, @index)
    add_tributaries(edit @links, @first, greetings)
    proof if is_ready {
      greetings_are_opened(@sharing, @index, outboxes[sender].sent)
    }
  }

  proof if is_ready { greetings_arrive(@sharing, outboxes, ledger) }
}

inline fn add_tributaries(edit links: [Links], first: u32, greetings: [Greeting]) {
  claim every at, now in links {
    is_greeted(
      now,
      old links[at],
      total_for(greetings, first + at, _ => 1),
      total_for(greetings, first + at, letter => letter.from),
    )
  }

  for greeting in greetings {
    edit own = links[greeting.to - first]
    own.tributary_count += 1
    own.tributaries +%= greeting.from
  }
}

// Picks the reaches that will leave in this round.
pub fn Share.choose(edit self, round: u32, ledger: ProofOnly<Ledger>) {
  spec is_ready = round == ledger.round
    and ledger.is_between_rounds()
    and (old self).has_links(ledger)
    and (old self).remembers(ledger)
  claim if is_ready {
    @remembers(ledger.spliced()) and @has_leaves(ledger.spliced())
  }

  claim @round_count() == (old self).round_count() + 1
  claim if round == (old self).round_count() {
    @live_count() + Int(@has_chosen_any(round)) <= (old self).live_count()
  }

  spec after = ledger.spliced()
  var staying = List<u32>(), leaves = List<u32>(), splices = List<Splice>()
  for k, at in @live {
    spec done = @live.get(k) else @links.size

    invariant if is_ready { are_staying(staying, @first, done, after) }
    invariant if is_ready { are_leaves(leaves, @first, done, after) }
    invariant if is_ready { are_spliced(splices, @first, done, after, round) }

    if @live.get(k + lookahead) is some(later) { @links.prefetch(later) }
    Links { downstream, tributary_count, tributaries } = @links[at]
    proof if is_ready {
      sees_true_neighbours(ledger, @links[at], round, @first + at)
      none_between(
        @live,
        @links.size,
        other => ledger.is_live(@first + other) and not ledger.leaves[@first + other],
        k,
      )
    }

    if tributary_count == 0 {
      leaves.push(at)
    } else if tributary_count == 1
        and choice.is_spliced(round, tributaries, @first + at, downstream) {
      splices.push(Splice { at, tributary: tributaries })
    } else {
      staying.push(at)
    }
  }

  splices.shrink_to_fit()  // They're held until the replay.
  @live = staying
  @leaves = leaves
  @splices_by_round.push(splices)
}

pub fn Share.has_chosen_any(self, round: u32) -> Bool {
  not (@leaves.is_empty() and @splices_by_round[round].is_empty())
}

pub fn Share.first_live(self) -> u32? {
  claim (result is none) == (@live_count() == 0)
  claim every ledger: Ledger {
    if @remembers(ledger) and result is some(at) { ledger.is_live(at) }
  }

  @first + try @live.first()
}

// A spliced reach hands its tributary to its downstream neighbour, along with its area.
pub fn Share.splice(
  self,
  areas: [Int],
  round: u32,
  ledger: ProofOnly<Ledger>,
) -> (Outbox<Inflow>, Outbox<Detour>) {
  spec is_ready = round == ledger.round
    and ledger.is_between_rounds()
    and @has_links(ledger)
    and @holds(areas, ledger)
    and @remembers(ledger.spliced())
  claim if is_ready {
    brings_splices(result.0, @sharing, @index, ledger)
      and redirects(result.1, @sharing, @index, ledger)
  }

  splices = @splices_by_round[round]
  for splice in splices { areas.prefetch(splice.at) }

  inflows = mail.post(@sharing, splices, splice => {
    tributary_change = (@first + splice.at) -% splice.tributary
    Inflow { to: @links[splice.at].downstream, tributary_change, area: areas[splice.at] }
  })

  detours = mail.post(@sharing, splices, splice => {
    Detour { to: splice.tributary, downstream: @links[splice.at].downstream }
  })

  proof if is_ready {
    these_are_picked(self, splices, ledger)
    splices_are_sent(self, splices, inflows, ledger)
    detours_are_sent(self, splices, detours, ledger)
  }

  (inflows, detours)
}

pub fn Share.receive_splices(
  edit self,
  edit areas: [Int],
  inflows: [Outbox<Inflow>],
  detours: [Outbox<Detour>],
  ledger: ProofOnly<Ledger>,
) {
  spec is_ready = ledger.is_linked()
    and (old self).has_links(ledger)
    and (old self).holds(old areas, ledger)
    and all_splice(inflows, detours, old @sharing, ledger)
  claim if is_ready {
    @has_links(ledger.spliced()) and @holds(areas, ledger.spliced())
  }

  @receive_inflows(edit areas, inflows, lost: 0)
  proof if is_ready { splices_arrive(@sharing, inflows, detours, ledger) }
  spec before = @links
  proof mail.where_a_share_is(@sharing, @index)
  proof mail.the_shares_cover_it(@sharing)
  for sender in 0..detours.size {
    invariant if is_ready {
      every at, links in @links {
        is_detoured(links, before[at], @first + at, @sharing.first_of(sender), ledger)
      }
    }

    letters = mail.open(detours, sender, @index)
    proof if is_ready {
      detours_are_opened(@sharing, @index, sender, detours[sender], ledger)
    }

    redirect(edit @links, @first, letters)
  }
}

inline fn redirect(edit links: [Links], first: u32, detours: [Detour]) {
  claim every at, now in links { is_redirected(now, old links[at], first + at, detours) }

  for detour in detours { links[detour.to - first].downstream = detour.downstream }
}

// A leaf already holds its total, and keeps it.
pub fn Share.rake(edit self, areas: [Int], ledger: ProofOnly<Ledger>) -> Outbox<Inflow> {
  spec is_ready = ledger.is_linked()
    and (old self).has_links(ledger)
    and (old self).holds(areas, ledger)
    and (old self).has_leaves(ledger)
  claim if is_ready { brings_rakes(result, @sharing, @index, ledger) }

  outbox = mail.post(@sharing, @leaves, at => {
    Inflow { to: @links[at].downstream, tributary_change: @first + at, area: areas[at] }
  })

  proof if is_ready { rakes_are_sent(self, @leaves, outbox, ledger) }
  @leaves = []  // The other shares' letters need the room.
  outbox
}

pub fn Share.receive_rakes(
  edit self,
  edit areas: [Int],
  outboxes: [Outbox<Inflow>],
  ledger: ProofOnly<Ledger>,
) {
  spec is_ready = (old self).has_links(ledger)
    and (old self).holds(old areas, ledger)
    and all_rake(outboxes, old @sharing, ledger)
  claim if is_ready { @has_links(ledger.raked()) and @holds(areas, ledger.raked()) }

  @receive_inflows(edit areas, outboxes, lost: 1)
  proof if is_ready { rakes_arrive(@sharing, outboxes, ledger) }
}

// Each letter takes `lost` from its reach's count of tributaries.
inline fn Share.receive_inflows(
  edit self,
  edit areas: [Int],
  outboxes: [Outbox<Inflow>],
  lost: u32,
) {
  require lost <= 1
  spec is_ready = areas.size == old @links.size
    and every outbox in outboxes { outbox.is_sorted(old @sharing) }
  claim if is_ready {
    every at, links in @links {
      has_taken(
        links,
        old @links[at],
        areas[at] - old areas[at],
        lost,
        Sums.arriving(outboxes, @first + at),
      )
    }
  }

  for sender in 0..outboxes.size {
    invariant @links.size == old @links.size
    invariant if is_ready {
      every at, links in @links {
        has_taken(
          links,
          old @links[at],
          areas[at] - old areas[at],
          lost,
          Sums.arriving(outboxes[..sender], @first + at),
        )
      }
    }

    inflows = mail.open(outboxes, sender, @index)
    add_inflows(edit @links, edit areas, @first, inflows, lost)
    proof inflows_are_opened(@sharing, @index, outboxes[sender].sent)
  }
}

inline fn add_inflows(
  edit links: [Links],
  edit areas: [Int],
  first: u32,
  inflows: [Inflow],
  lost: u32,
) {
  require lost <= 1
  claim if areas.size == links.size {
    every at, now in links {
      has_taken(now, old links[at], areas[at] - old areas[at], lost, Sums.of(inflows, first + at))
    }
  }

  for k, letter in inflows {
    invariant if areas.size == links.size {
      every at, now in links {
        has_taken(
          now,
          old links[at],
          areas[at] - old areas[at],
          lost,
          Sums.of(inflows[..k], first + at),
        )
      }
    }

    to = letter.to - first
    areas[to] += letter.area
    links[to].tributaries -%= letter.tributary_change
    links[to].tributary_count -= lost
  }
}

// Reads the total of each tributary that this round's splices cut off. A tributary always leaves
// later than its splice, so that total is final once the later rounds have been replayed.
pub fn Share.look_upstream(
  self,
  all_totals: [Int],
  round: u32,
  ledger: ProofOnly<Ledger>,
) -> List<Int> {
  spec is_ready = round < ledger.round
    and ledger.is_finished()
    and @remembers(ledger)
    and ledger.is_replayed(all_totals, round + 1)
  claim if is_ready { @are_upstream(result, round, ledger) }

  splices = @splices_by_round[round]
  List.filled_by(splices.size, k => {
    if splices.get(k + lookahead) is some(later) { all_totals.prefetch(later.tributary) }
    all_totals[splices[k].tributary]
  })
}

pub fn Share.replay(
  self,
  edit areas: [Int],
  round: u32,
  upstream_totals: [Int],
  ledger: ProofOnly<Ledger>,
) {
  spec is_ready = round < ledger.round
    and ledger.is_finished()
    and @remembers(ledger)
    and @are_upstream(upstream_totals, round, ledger)
    and areas.size == @links.size
    and every at, area in old areas { area == ledger.replayed(@first + at, round + 1) }
  claim if is_ready {
    every at, area in areas { area == ledger.replayed(@first + at, round) }
  }

  splices = @splices_by_round[round]
  for k, splice in splices {
    spec done = splices.get(k)?.at else areas.size

    invariant if is_ready {
      every at, area in areas {
        area == ledger.replayed(@first + at, if at < done { round } else { round + 1 })
      }
    }

    if splices.get(k + lookahead) is some(later) { areas.prefetch(later.at) }

    areas[splice.at] += upstream_totals[k]
  }
}

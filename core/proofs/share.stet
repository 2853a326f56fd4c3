// How a share and its letters stand for their part of a Ledger.

part of share

const modulus = 1 << 32

pub spec fn Share.is_number(self, sharing: Sharing, index: Int) -> Bool {
  @sharing == sharing and @index == index
}

pub spec fn Share.is_new(self, downstream: [u32]) -> Bool {
  downstream.size == @sharing.reach_count
    and @splices_by_round.is_empty()
    and @live.size == @links.size
    and (every k, at in @live { at == k })
    and every at, links in @links { links == Links { downstream: downstream[@first + at] } }
}

pub spec fn Share.live_count(self) -> Int { @live.size }
pub spec fn Share.round_count(self) -> Int { @splices_by_round.size }

spec fn are_true(links: Links, ledger: Ledger, at: Int) -> Bool {
  not ledger.is_live(at)
    or (links.downstream == ledger.next[at]
      and links.tributary_count == count_of(ledger.next, at)
      and (tributary_of(ledger.next, at) - links.tributaries) % modulus == 0)
}

// Each live reach knows its true neighbours.
pub spec fn Share.has_links(self, ledger: Ledger) -> Bool {
  ledger.size() == @sharing.reach_count
    and every at, links in @links { are_true(links, ledger, @first + at) }
}

pub spec fn Share.holds(self, areas: [Int], ledger: Ledger) -> Bool {
  ledger.size() == @sharing.reach_count
    and areas.size == @links.size
    and every at, area in areas { area == ledger.held[@first + at] }
}

// These three are about the `size` reaches from `first` on.
spec fn are_staying(live: [u32], first: Int, size: Int, ledger: Ledger) -> Bool {
  0 <= first <= first + size <= ledger.size()
    and lists(live, size, at => ledger.is_live(first + at) and not ledger.leaves[first + at])
}

spec fn are_leaves(leaves: [u32], first: Int, size: Int, ledger: Ledger) -> Bool {
  0 <= first <= first + size <= ledger.size()
    and lists(leaves, size, at => ledger.leaves.get(first + at) == true)
}

spec fn are_spliced(splices: [Splice], first: Int, size: Int, ledger: Ledger, round: Int) -> Bool {
  0 <= first <= first + size <= ledger.size()
    and lists(offsets_of(splices), size, at => ledger.spliced_in.get(first + at) == round)
    and every splice in splices {
      ledger.cut_off.get(first + splice.at) == Int(splice.tributary)
    }
}

spec fn offsets_of(splices: [Splice]) -> [Int] { splices.map(splice => Int(splice.at)) }

// It knows which of its reaches are staying, and which were spliced in each round.
pub spec fn Share.remembers(self, ledger: Ledger) -> Bool {
  ledger.size() == @sharing.reach_count
    and are_staying(@live, @first, @links.size, ledger)
    and @splices_by_round.size == ledger.round
    and every round, splices in @splices_by_round {
      are_spliced(splices, @first, @links.size, ledger, round)
    }
}

pub spec fn Share.has_leaves(self, ledger: Ledger) -> Bool {
  are_leaves(@leaves, @first, @links.size, ledger)
}

pub spec fn Share.are_upstream(self, totals: [Int], round: Int, ledger: Ledger) -> Bool {
  @splices_by_round.get(round) is some(splices)
    and totals.size == splices.size
    and every k, splice in splices { ledger.totals().get(splice.tributary) == totals[k] }
}

proof fn none_between(offsets: [Int], size: Int, passes: fn(Int) -> Bool, k: Int) {
  require lists(offsets, size, passes), 0 <= k < offsets.size

  spec next = offsets.get(k + 1) else size
  claim offsets[k] < next <= size, every at in offsets[k] + 1..next { not passes(at) }
}

// The code picks a reach by the same neighbours as the ledger does.
proof fn sees_true_neighbours(ledger: Ledger, links: Links, round: u32, at: u32) {
  require round == ledger.round,
    ledger.size() <= modulus,
    ledger.is_live(at),
    are_true(links, ledger, at)
  claim ledger.is_picked(at)
    == (links.tributary_count == 1
      and choice.is_spliced(round, links.tributaries, at, links.downstream))
  claim links.tributary_count != 1 or links.tributaries == tributary_of(ledger.next, at)

  if links.tributary_count == 1 { ledgers.one_tributary(ledger.next, ledger.held, at) }
}

pub proof fn nothing_is_chosen(
  share: Share,
  sharing: Sharing,
  ledger: Ledger,
  round: u32,
  at: Int,
) {
  require 0 <= at < ledger.size(),
    share.is_number(sharing, sharing.owner(at)),
    round == ledger.round
  require share.remembers(ledger.spliced()),
    share.has_leaves(ledger.spliced()),
    not share.has_chosen_any(round)
  claim not ledger.is_picked(at) and not ledger.spliced().leaves[at]

  mail.where_a_share_is(sharing, share.index)
  offset = at - share.first
  prove ledger.spliced().spliced_in.get(share.first + offset) != Int(round)
}

pub proof fn nothing_is_live(share: Share, sharing: Sharing, ledger: Ledger, at: Int) {
  require 0 <= at < ledger.size(), share.is_number(sharing, sharing.owner(at))
  require share.remembers(ledger), share.live_count() == 0
  claim not ledger.is_live(at) or ledger.leaves[at]
}

pub proof fn a_rake_changes_no_list(share: Share, ledger: Ledger) {
  require share.remembers(ledger)
  claim share.remembers(ledger.raked())
}

// Greetings.

spec fn is_greeted(now: Links, was: Links, count: Int, numbers: Int) -> Bool {
  now.downstream == was.downstream
    and now.tributary_count == was.tributary_count + count
    and (was.tributaries + numbers - now.tributaries) % modulus == 0
}

pub spec fn greets(
  outbox: Outbox<Greeting>,
  sharing: Sharing,
  sender: Int,
  ledger: Ledger,
) -> Bool {
  outbox.is_sorted(sharing)
    and outbox.carries(sharing, sender, ledger.next, filled(ledger.size(), 1), _ => 1)
    and outbox.carries(
      sharing,
      sender,
      ledger.next,
      range_list(0, ledger.size()),
      letter => letter.from,
    )
}

pub spec fn all_greet(outboxes: [Outbox<Greeting>], sharing: Sharing, ledger: Ledger) -> Bool {
  outboxes.size == sharing.share_count()
    and every k, outbox in outboxes { greets(outbox, sharing, k, ledger) }
}

proof fn greetings_are_sent(share: Share, outbox: Outbox<Greeting>, ledger: Ledger) {
  require ledger.is_new(), share.is_new(ledger.downstream), outbox.is_sorted(share.sharing)
  require outbox.sent.size == share.live.size
  require every at, letter in outbox.sent {
    letter.to == ledger.next[share.first + at] and letter.from == share.first + at
  }

  claim greets(outbox, share.sharing, share.index, ledger)

  (first, end) = (share.first, share.first + share.links.size)
  prove every at in 0..share.links.size { share.live[at] == at and share.live.has(at) }
  prove every to in 0..ledger.size() {
    total_for(outbox.sent, to, _ => 1)
        == inflow_between(ledger.next, filled(ledger.size(), 1), to, first, end)
      and total_for(outbox.sent, to, letter => letter.from)
        == inflow_between(ledger.next, range_list(0, ledger.size()), to, first, end)
  } by {
    mail.letters_add_up(
      outbox.sent,
      share.live,
      first,
      end,
      ledger.next,
      range_list(0, ledger.size()),
      letter => letter.from,
      to,
    )
  }
}

proof fn greetings_are_opened(sharing: Sharing, index: Int, sent: [Greeting]) {
  require 0 <= index < sharing.share_count()

  spec opened = mail.addressed_to(sharing, sent, index)
  claim every to in sharing.first_of(index)..sharing.first_of(index + 1) {
    total_for(opened, to, _ => 1) == total_for(sent, to, _ => 1)
      and total_for(opened, to, letter => letter.from) == total_for(sent, to, letter => letter.from)
  } by {
    mail.where_a_share_is(sharing, index)
  }
}

proof fn greetings_arrive(sharing: Sharing, outboxes: [Outbox<Greeting>], ledger: Ledger) {
  require all_greet(outboxes, sharing, ledger), ledger.size() == sharing.reach_count
  claim every to in 0..ledger.size() {
    arriving(outboxes, to, _ => 1) == count_of(ledger.next, to)
      and arriving(outboxes, to, letter => letter.from) == tributary_of(ledger.next, to)
  } by {
    mail.it_all_arrives(sharing, outboxes, ledger.next, filled(ledger.size(), 1), _ => 1, to)
    mail.it_all_arrives(
      sharing,
      outboxes,
      ledger.next,
      range_list(0, ledger.size()),
      letter => letter.from,
      to,
    )
  }
}

// Inflows, from rakes and splices alike.

// What the inflows to one reach add up to.
spec data Sums { count: Int, change: Int, area: Int }

spec fn Sums.of(letters: [Inflow], to: Int) -> Sums {
  Sums {
    count: total_for(letters, to, _ => 1),
    change: total_for(letters, to, letter => letter.tributary_change),
    area: total_for(letters, to, letter => letter.area),
  }
}

spec fn Sums.arriving(outboxes: [Outbox<Inflow>], to: Int) -> Sums {
  Sums {
    count: arriving(outboxes, to, _ => 1),
    change: arriving(outboxes, to, letter => letter.tributary_change),
    area: arriving(outboxes, to, letter => letter.area),
  }
}

spec fn has_taken(now: Links, was: Links, gain: Int, lost: Int, sums: Sums) -> Bool {
  now.downstream == was.downstream
    and now.tributary_count == was.tributary_count - (if lost == 0 { 0 } else { sums.count })
    and (was.tributaries - sums.change - now.tributaries) % modulus == 0
    and gain == sums.area
}

spec fn brings(
  outbox: Outbox<Inflow>,
  sharing: Sharing,
  sender: Int,
  next: [Int],
  changes: [Int],
  areas: [Int],
) -> Bool {
  outbox.is_sorted(sharing)
    and outbox.carries(sharing, sender, next, filled(next.size, 1), _ => 1)
    and outbox.carries(sharing, sender, next, changes, letter => letter.tributary_change)
    and outbox.carries(sharing, sender, next, areas, letter => letter.area)
}

proof fn inflows_are_sent(
  outbox: Outbox<Inflow>,
  sharing: Sharing,
  sender: Int,
  offsets: [Int],
  next: [Int],
  changes: [Int],
  areas: [Int],
) {
  spec (first, end) = (sharing.first_of(sender), sharing.first_of(sender + 1))

  require first <= end, next.size == changes.size == areas.size == sharing.reach_count
  require outbox.is_sorted(sharing), outbox.sent.size == offsets.size
  require lists(offsets, end - first, at => next[first + at] >= 0)
  require every k, at in offsets {
    outbox.sent[k].to == next[first + at]
      and outbox.sent[k].tributary_change == changes[first + at]
      and outbox.sent[k].area == areas[first + at]
  }

  claim brings(outbox, sharing, sender, next, changes, areas)

  prove every to in 0..next.size {
    Sums.of(outbox.sent, to) == Sums {
      count: inflow_between(next, filled(next.size, 1), to, first, end),
      change: inflow_between(next, changes, to, first, end),
      area: inflow_between(next, areas, to, first, end),
    }
  } by {
    mail.letters_add_up(outbox.sent, offsets, first, end, next, filled(next.size, 1), _ => 1, to)
    mail.letters_add_up(
      outbox.sent,
      offsets,
      first,
      end,
      next,
      changes,
      letter => letter.tributary_change,
      to,
    )
    mail.letters_add_up(outbox.sent, offsets, first, end, next, areas, letter => letter.area, to)
  }
}

proof fn inflows_are_opened(sharing: Sharing, index: Int, sent: [Inflow]) {
  require 0 <= index < sharing.share_count()
  claim every to in sharing.first_of(index)..sharing.first_of(index + 1) {
    Sums.of(mail.addressed_to(sharing, sent, index), to) == Sums.of(sent, to)
  } by {
    mail.where_a_share_is(sharing, index)
    mail.a_share_gets_all_of_its_letters(sharing, sent, to, letter => letter.tributary_change)
  }
}

proof fn inflows_arrive(
  sharing: Sharing,
  outboxes: [Outbox<Inflow>],
  next: [Int],
  changes: [Int],
  areas: [Int],
  to: Int,
) {
  require outboxes.size == sharing.share_count(), 0 <= to < next.size == sharing.reach_count
  require every k, outbox in outboxes { brings(outbox, sharing, k, next, changes, areas) }
  claim Sums.arriving(outboxes, to) == Sums {
    count: count_of(next, to),
    change: inflow(next, changes, to),
    area: inflow(next, areas, to),
  }

  mail.the_shares_cover_it(sharing)
  mail.it_all_arrives(sharing, outboxes, next, filled(next.size, 1), _ => 1, to)
  mail.it_all_arrives(sharing, outboxes, next, changes, letter => letter.tributary_change, to)
  mail.it_all_arrives(sharing, outboxes, next, areas, letter => letter.area, to)
}

// Rakes.

pub spec fn brings_rakes(
  outbox: Outbox<Inflow>,
  sharing: Sharing,
  sender: Int,
  ledger: Ledger,
) -> Bool {
  opaque

  claim not result or outbox.is_sorted(sharing)

  brings(outbox, sharing, sender, ledger.raking(), range_list(0, ledger.size()), ledger.held)
}

pub spec fn all_rake(outboxes: [Outbox<Inflow>], sharing: Sharing, ledger: Ledger) -> Bool {
  outboxes.size == sharing.share_count()
    and every k, outbox in outboxes { brings_rakes(outbox, sharing, k, ledger) }
}

pub proof fn nothing_to_rake(
  outbox: Outbox<Inflow>,
  sharing: Sharing,
  sender: Int,
  ledger: Ledger,
) {
  require outbox.sent.is_empty(), outbox.is_sorted(sharing), not ledger.leaves.has(true)
  require 0 <= sender < sharing.share_count(), ledger.size() == sharing.reach_count
  claim brings_rakes(outbox, sharing, sender, ledger)

  inflows_are_sent(
    outbox,
    sharing,
    sender,
    [],
    ledger.raking(),
    range_list(0, ledger.size()),
    ledger.held,
  )
}

proof fn rakes_are_sent(share: Share, leaves: [u32], outbox: Outbox<Inflow>, ledger: Ledger) {
  require ledger.is_linked(),
    share.has_links(ledger),
    are_leaves(leaves, share.first, share.links.size, ledger)
  require outbox.is_sorted(share.sharing), outbox.sent.size == leaves.size
  require every k, at in leaves {
    outbox.sent[k].to == share.links[at].downstream
      and outbox.sent[k].tributary_change == share.first + at
      and outbox.sent[k].area == ledger.held[share.first + at]
  }

  claim brings_rakes(outbox, share.sharing, share.index, ledger)

  inflows_are_sent(
    outbox,
    share.sharing,
    share.index,
    leaves,
    ledger.raking(),
    range_list(0, ledger.size()),
    ledger.held,
  )
}

proof fn rakes_arrive(sharing: Sharing, outboxes: [Outbox<Inflow>], ledger: Ledger) {
  require all_rake(outboxes, sharing, ledger), ledger.size() == sharing.reach_count

  spec after = ledger.raked()
  claim every to in 0..ledger.size() {
    Sums.arriving(outboxes, to) == Sums {
      count: count_of(ledger.next, to) - count_of(after.next, to),
      change: tributary_of(ledger.next, to) - tributary_of(after.next, to),
      area: after.held[to] - ledger.held[to],
    }
  } by {
    inflows_arrive(
      sharing,
      outboxes,
      ledger.raking(),
      range_list(0, ledger.size()),
      ledger.held,
      to,
    )
    ledgers.inflow_after_rakes(ledger, filled(ledger.size(), 1), to)
    ledgers.inflow_after_rakes(ledger, range_list(0, ledger.size()), to)
  }
}

// Splices.

spec fn wrapped(values: [Int]) -> [Int] {
  opaque

  claim result.size == values.size,
    every k, value in values { result[k] == value.floor_mod(modulus) }

  values.map(value => value.floor_mod(modulus))
}

proof fn wrapping_changes_nothing(next: [Int], values: [Int], to: Int, end: Int) {
  decreases max(end, 0)
  claim (
    inflow_between(next, wrapped(values), to, 0, end) - inflow_between(next, values, to, 0, end)
  ) % modulus == 0

  if end > 0 { wrapping_changes_nothing(next, values, to, end - 1) }
}

spec fn changes_of(ledger: Ledger) -> [Int] { wrapped(ledger.losses(range_list(0, ledger.size()))) }

pub spec fn brings_splices(
  outbox: Outbox<Inflow>,
  sharing: Sharing,
  sender: Int,
  ledger: Ledger,
) -> Bool {
  opaque

  claim not result or outbox.is_sorted(sharing)

  brings(outbox, sharing, sender, ledger.splicing(), changes_of(ledger), ledger.held)
}

// Each detour is right, and there's one for each reach whose neighbour is spliced from
// `first..end`.
spec fn are_detours(
  letters: [Detour],
  low: Int,
  high: Int,
  first: Int,
  end: Int,
  ledger: Ledger,
) -> Bool {
  (every letter in letters {
    ledger.spliced().next.get(letter.to) == Int(letter.downstream)
  })
    and every at, next in ledger.next {
      not (low <= at < high and first <= next < end and ledger.is_picked(next))
        or letters.any(letter => letter.to == at)
    }
}

pub spec fn redirects(
  outbox: Outbox<Detour>,
  sharing: Sharing,
  sender: Int,
  ledger: Ledger,
) -> Bool {
  opaque

  claim not result or outbox.is_sorted(sharing)

  outbox.is_sorted(sharing)
    and are_detours(
      outbox.sent,
      0,
      ledger.size(),
      sharing.first_of(sender),
      sharing.first_of(sender + 1),
      ledger,
    )
}

pub spec fn all_splice(
  inflows: [Outbox<Inflow>],
  detours: [Outbox<Detour>],
  sharing: Sharing,
  ledger: Ledger,
) -> Bool {
  inflows.size == detours.size == sharing.share_count()
    and (every k, outbox in inflows { brings_splices(outbox, sharing, k, ledger) })
    and every k, outbox in detours { redirects(outbox, sharing, k, ledger) }
}

spec fn are_picked(share: Share, splices: [Splice], ledger: Ledger) -> Bool {
  share.has_links(ledger)
    and lists(offsets_of(splices), share.links.size, at => ledger.is_picked(share.first + at))
    and every splice in splices {
      splice.at < share.links.size
        and ledger.is_picked(share.first + splice.at)
        and splice.tributary == tributary_of(ledger.next, share.first + splice.at)
    }
}

proof fn these_are_picked(share: Share, splices: [Splice], ledger: Ledger) {
  require ledger.is_in_order(), ledger.round >= 0, share.has_links(ledger)
  require are_spliced(splices, share.first, share.links.size, ledger.spliced(), ledger.round)
  claim are_picked(share, splices, ledger)
}

proof fn splices_are_sent(share: Share, splices: [Splice], outbox: Outbox<Inflow>, ledger: Ledger) {
  require are_picked(share, splices, ledger),
    outbox.is_sorted(share.sharing),
    outbox.sent.size == splices.size
  require every k, splice in splices {
    outbox.sent[k].to == share.links[splice.at].downstream
      and outbox.sent[k].tributary_change
        == (Int(share.first) + splice.at - splice.tributary).floor_mod(modulus)
      and outbox.sent[k].area == ledger.held[share.first + splice.at]
  }

  claim brings_splices(outbox, share.sharing, share.index, ledger)

  inflows_are_sent(
    outbox,
    share.sharing,
    share.index,
    offsets_of(splices),
    ledger.splicing(),
    changes_of(ledger),
    ledger.held,
  )
}

proof fn detours_are_sent(share: Share, splices: [Splice], outbox: Outbox<Detour>, ledger: Ledger) {
  require are_picked(share, splices, ledger),
    outbox.is_sorted(share.sharing),
    outbox.sent.size == splices.size
  require every k, splice in splices {
    outbox.sent[k].to == splice.tributary
      and outbox.sent[k].downstream == share.links[splice.at].downstream
  }

  claim redirects(outbox, share.sharing, share.index, ledger)

  prove every k, letter in outbox.sent {
    ledger.spliced().next.get(letter.to) == Int(letter.downstream)
  } by {
    ledgers.the_tributary_stays(ledger, share.first + splices[k].at)
  }

  prove every at, next in ledger.next {
    if share.first <= next < share.first + share.links.size and ledger.is_picked(next) {
      outbox.sent.any(letter => letter.to == at)
    }
  } by {
    ledgers.an_only_tributary(ledger.next, at, next)
    prove offsets_of(splices).has(next - share.first)
  }
}

proof fn splices_arrive(
  sharing: Sharing,
  inflows: [Outbox<Inflow>],
  detours: [Outbox<Detour>],
  ledger: Ledger,
) {
  require all_splice(inflows, detours, sharing, ledger), ledger.size() == sharing.reach_count

  spec after = ledger.spliced()
  claim every to in 0..ledger.size() {
    sums = Sums.arriving(inflows, to)
    sums.area == after.held[to] - ledger.held[to]
      and (ledger.is_picked(to)
        or (count_of(after.next, to) == count_of(ledger.next, to)
          and (tributary_of(ledger.next, to) - sums.change - tributary_of(after.next, to)) % modulus
            == 0))
  } by {
    inflows_arrive(sharing, inflows, ledger.splicing(), changes_of(ledger), ledger.held, to)
    if not ledger.is_picked(to) { ledgers.a_splice_keeps_counts(ledger, to) }
    ledgers.inflow_after_splices(ledger, range_list(0, ledger.size()), to)
    wrapping_changes_nothing(
      ledger.splicing(),
      ledger.losses(range_list(0, ledger.size())),
      to,
      ledger.size(),
    )
  }
}

spec fn is_redirected(now: Links, was: Links, at: Int, detours: [Detour]) -> Bool {
  now.tributary_count == was.tributary_count
    and now.tributaries == was.tributaries
    and (detours.any(detour => detour.to == at and detour.downstream == now.downstream)
      or (now.downstream == was.downstream and detours.all(detour => detour.to != at)))
}

// A reach that stays has its new link, unless that comes from a reach numbered `unread` or more.
spec fn is_detoured(now: Links, was: Links, at: Int, unread: Int, ledger: Ledger) -> Bool {
  now.tributary_count == was.tributary_count
    and now.tributaries == was.tributaries
    and (not ledger.spliced().is_live(at)
      or now.downstream == ledger.spliced().next[at]
      or (ledger.next[at] >= unread and ledger.is_picked(ledger.next[at])))
}

proof fn detours_are_opened(
  sharing: Sharing,
  index: Int,
  sender: Int,
  outbox: Outbox<Detour>,
  ledger: Ledger,
) {
  require 0 <= index < sharing.share_count(), redirects(outbox, sharing, sender, ledger)
  claim are_detours(
    mail.addressed_to(sharing, outbox.sent, index),
    sharing.first_of(index),
    sharing.first_of(index + 1),
    sharing.first_of(sender),
    sharing.first_of(sender + 1),
    ledger,
  )

  unfold redirects(outbox, sharing, sender, ledger)
  mail.where_a_share_is(sharing, index)
}

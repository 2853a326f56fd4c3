// What holds of all the shares between one parallel loop and the next.

part of contraction

spec fn are_numbered(sharing: Sharing, shares: [Share]) -> Bool {
  shares.size == sharing.share_count() and every k, share in shares { share.is_number(sharing, k) }
}

spec fn await_rakes(
  sharing: Sharing,
  shares: [Share],
  areas: [Int],
  rakes: [Outbox<Inflow>],
  ledger: Ledger,
) -> Bool {
  areas == ledger.held
    and areas.size == sharing.reach_count
    and all_rake(rakes, sharing, ledger)
    and every share in shares { share.has_links(ledger) and share.remembers(ledger) }
}

spec fn has_chosen(share: Share, ledger: Ledger) -> Bool {
  share.has_links(ledger)
    and share.remembers(ledger.spliced())
    and share.has_leaves(ledger.spliced())
}

spec fn await_splices(
  sharing: Sharing,
  shares: [Share],
  areas: [Int],
  inflows: [Outbox<Inflow>],
  detours: [Outbox<Detour>],
  ledger: Ledger,
) -> Bool {
  areas == ledger.held
    and areas.size == sharing.reach_count
    and all_splice(inflows, detours, sharing, ledger)
    and every share in shares { has_chosen(share, ledger) }
}

spec fn is_ready_to_rake(share: Share, ledger: Ledger) -> Bool {
  share.has_links(ledger) and share.remembers(ledger) and share.has_leaves(ledger)
}

spec fn can_rake(sharing: Sharing, shares: [Share], areas: [Int], ledger: Ledger) -> Bool {
  areas == ledger.held
    and areas.size == sharing.reach_count
    and every share in shares { is_ready_to_rake(share, ledger) }
}

// The reaches before `done` have their new areas, and the rest have their old ones.
spec fn are_between(areas: [Int], done: Int, new: [Int], was: [Int]) -> Bool {
  areas.size == new.size == was.size and every at, area in areas {
    area == if at < done { new[at] } else { was[at] }
  }
}

spec fn has_moved_on(now: Share, was: Share, round: u32) -> Bool {
  now.round_count() == round + 1
    and now.live_count() + Int(now.has_chosen_any(round)) <= was.live_count()
}

spec fn has_same_counts(now: Share, was: Share) -> Bool {
  now.round_count() == was.round_count() and now.live_count() == was.live_count()
}

spec fn live_count(shares: [Share]) -> Int { shares.sum(share => share.live_count()) }

proof fn fewer_are_live(was: [Share], now: [Share]) {
  require was.size == now.size, every k, share in now { share.live_count() <= was[k].live_count() }
  require any k, share in now { share.live_count() < was[k].live_count() }
  decreases now.size
  claim 0 <= live_count(now) < live_count(was)

  last = now.size - 1
  if now[last].live_count() == was[last].live_count() { fewer_are_live(was[..last], now[..last]) }
}

proof fn it_has_stopped(sharing: Sharing, shares: [Share], ledger: Ledger, round: u32) {
  require are_numbered(sharing, shares), ledger.size() == sharing.reach_count
  require ledger.round == round, ledger.is_in_order()
  require every share in shares {
    has_chosen(share, ledger) and not share.has_chosen_any(round)
  }

  spec after = ledger.spliced()
  claim after.has_stopped(round) and after.held == ledger.held

  prove every at in 0..ledger.size() { not ledger.is_picked(at) and not after.leaves[at] } by {
    nothing_is_chosen(shares[sharing.owner(at)], sharing, ledger, round, at)
  }

  prove after.next == ledger.next
  prove every at in 0..ledger.size() { after.held[at] == ledger.held[at] } by {
    ledgers.no_tributary(ledger.splicing(), ledger.held, at)
  }
}

proof fn it_is_finished(sharing: Sharing, shares: [Share], ledger: Ledger) {
  require are_numbered(sharing, shares), ledger.size() == sharing.reach_count
  require ledger.is_true(), not ledger.leaves.has(true)
  require every share in shares { share.remembers(ledger) and share.live_count() == 0 }
  claim is_sound(ledger.downstream) and ledger.is_finished()

  prove every at in 0..ledger.size() { not ledger.is_live(at) } by {
    nothing_is_live(shares[sharing.owner(at)], sharing, ledger, at)
  }

  prove every at in 0..ledger.size() { drainage.inflow(ledger.next, ledger.totals(), at) == 0 }
}

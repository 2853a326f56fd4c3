// Runs the rounds. In each parallel loop, a share reads only the letters of an earlier one, and
// writes only to itself.

part proofs/contraction

import parallel
import ./drainage { has_all_links, is_on_loop, is_sound, true_totals }
import ./ledgers { Ledger }
import ./mail { Sharing, Outbox }
import ./share {
  Detour, Inflow, Share, all_greet, all_rake, all_splice, brings_rakes, brings_splices, redirects,
  a_rake_changes_no_list, nothing_to_rake, nothing_is_chosen, nothing_is_live,
}

pub const steps_per_round = 2  // A splice and a rake.

// Some reaches can never leave, so the network has a loop. It's loops.stet that lists them.
pub data Stuck {}

// Replaces each reach's own area with its total, and returns the number of rounds. Every link has
// to lead to a reach or to the sea.
pub fn accumulate(sharing: Sharing, downstream: [u32], edit areas: [Int]) -> Int fails Stuck {
  require downstream.size == sharing.reach_count, areas.size == sharing.reach_count
  spec is_ready = has_all_links(downstream)
  claim if is_ready { succeeds == is_sound(downstream) }
  claim if is_ready and succeeds { areas == true_totals(downstream, old areas) }
  claim if is_ready and fails {
    any at in 0..downstream.size { is_on_loop(downstream, at) }
  }

  var ledger: ProofOnly<Ledger> = proof_only(Ledger.new(downstream, areas))
  proof if is_ready { ledgers.it_starts_true(downstream, areas) }
  var shares = linked_shares(sharing, downstream, ledger)
  rounds = contract(sharing, edit shares, edit areas, edit ledger)

  // A tree always has a leaf, so whatever is left is on a loop.
  for share in shares {
    if share.first_live() is some(reach) {
      proof if is_ready {
        ledgers.only_loops_are_left(ledger, reach)
        if is_sound(downstream) { drainage.a_sound_network_has_no_fault(downstream, reach) }
      }

      fail Stuck {}
    }
  }

  proof if is_ready { it_is_finished(sharing, shares, ledger) }
  replay(sharing, shares, edit areas, rounds, ledger)
  rounds
}

fn linked_shares(sharing: Sharing, downstream: [u32], ledger: ProofOnly<Ledger>) -> List<Share> {
  require downstream.size == sharing.reach_count
  spec is_ready = ledger.is_new() and ledger.downstream == downstream
  claim are_numbered(sharing, result), every share in result { share.round_count() == 0 }
  claim if is_ready {
    every share in result { share.has_links(ledger) and share.remembers(ledger) }
  }

  var shares = parallel.filled_by(sharing.share_count(), k => Share.new(sharing, k, downstream))
  greetings = parallel.map(shares, share => share.greet(ledger))
  prove if is_ready { all_greet(greetings, sharing, ledger) }
  shares.parallel_each((k, edit share) => {
    invariant if is_ready {
      every j, one in shares {
        if j < k { one.has_links(ledger) and one.remembers(ledger) } else { one.is_new(downstream) }
      }
    }

    share.receive_greetings(greetings, ledger)
  })

  shares
}

// Runs rounds until no reach can leave, and returns how many there were. A round splices first and
// rakes afterwards, so that a leaf never flows into a reach that's leaving in the same step.
fn contract(
  sharing: Sharing,
  edit shares: [Share],
  edit areas: [Int],
  edit ledger: ProofOnly<Ledger>,
) -> u32 {
  proved require are_numbered(sharing, shares), every share in shares { share.round_count() == 0 }
  spec is_ready = (old ledger).is_true()
    and (old ledger).round == 0
    and not (old ledger).leaves.has(true)
    and old areas == (old ledger).held
    and areas.size == sharing.reach_count
    and every share in old shares { share.has_links(old ledger) and share.remembers(old ledger) }
  claim are_numbered(sharing, shares)
  claim result <= live_count(old shares)
  claim ledger.downstream == (old ledger).downstream and ledger.areas == (old ledger).areas
  claim if is_ready {
    ledger.is_true()
      and ledger.has_stopped(result)
      and areas == ledger.held
      and every share in shares { share.remembers(ledger) }
  }

  var rakes = List.filled(shares.size, Outbox<Inflow>.empty())
  var round: u32 = 0
  proof if is_ready {
    prove every k, outbox in rakes { brings_rakes(outbox, sharing, k, ledger) } by {
      nothing_to_rake(outbox, sharing, k, ledger)
    }
  }

  loop {
    // Each round removes a reach, so the loop ends.
    invariant round + live_count(shares) <= live_count(old shares)
    invariant if is_ready {
      ledger.is_true()
        and ledger.round == round
        and await_rakes(sharing, shares, areas, rakes, ledger)
    }

    var inflows = List.filled(shares.size, Outbox<Inflow>.empty())
    var detours = List.filled(shares.size, Outbox<Detour>.empty())
    spec before = shares
    proof if is_ready { ledgers.a_rake_keeps_it_true(ledger) }
    choose_and_splice(
      sharing,
      edit shares,
      edit areas,
      rakes,
      edit inflows,
      edit detours,
      round,
      ledger,
    )
    ledger = proof_only(ledger.raked())
    proof if is_ready { ledgers.a_splice_keeps_it_true(ledger) }
    if not shares.any(share => share.has_chosen_any(round)) {
      proof if is_ready { it_has_stopped(sharing, shares, ledger, round) }
      ledger = proof_only(ledger.spliced())
      return round
    }

    proof fewer_are_live(before, shares)
    receive_splices(sharing, edit shares, edit areas, inflows, detours, ledger)
    ledger = proof_only(ledger.spliced())
    rake(sharing, edit shares, areas, edit rakes, ledger)
    round += 1
  }
}

fn choose_and_splice(
  sharing: Sharing,
  edit shares: [Share],
  edit areas: [Int],
  rakes: [Outbox<Inflow>],
  edit inflows: [Outbox<Inflow>],
  edit detours: [Outbox<Detour>],
  round: u32,
  ledger: ProofOnly<Ledger>,
) {
  proved require are_numbered(sharing, shares),
    every share in shares { share.round_count() == round }
  proved require inflows.size == detours.size == shares.size
  spec raked = ledger.raked()
  spec is_ready = raked.is_between_rounds()
    and ledger.round == round
    and await_rakes(sharing, old shares, old areas, rakes, ledger)
  claim are_numbered(sharing, shares),
    every k, share in shares { has_moved_on(share, old shares[k], round) }
  claim if is_ready {
    await_splices(sharing, shares, areas, inflows, detours, raked)
  }

  next: ProofOnly<Ledger> = proof_only(raked)
  share_size = sharing.share_size()
  proof mail.the_shares_cover_it(sharing)
  parallel.each_index(shares.size, k => {
    invariant every j, share in shares {
      if j < k {
        share.is_number(sharing, j) and has_moved_on(share, old shares[j], round)
      } else {
        identical(share, old shares[j])
      }
    }

    invariant if is_ready {
      are_between(areas, sharing.first_of(k), raked.held, ledger.held)
    }

    invariant if is_ready {
      every j in 0..k {
        has_chosen(shares[j], raked)
          and brings_splices(inflows[j], sharing, j, raked)
          and redirects(detours[j], sharing, j, raked)
      }
    }

    proof mail.where_a_share_is(sharing, k)
    proof if is_ready { a_rake_changes_no_list(shares[k], ledger) }
    edit own_areas = areas.chunk_up_to(k, share_size)
    shares[k].receive_rakes(edit own_areas, rakes, ledger)
    shares[k].choose(round, next)
    (inflows[k], detours[k]) = shares[k].splice(own_areas, round, next)
  })
}

// It takes the letters, so that they're freed before the rakes are written.
fn receive_splices(
  sharing: Sharing,
  edit shares: [Share],
  edit areas: [Int],
  take inflows: List<Outbox<Inflow>>,
  take detours: List<Outbox<Detour>>,
  ledger: ProofOnly<Ledger>,
) {
  proved require are_numbered(sharing, shares)
  spec spliced = ledger.spliced()
  spec is_ready = ledger.is_linked()
    and await_splices(sharing, old shares, old areas, old inflows, old detours, ledger)
  claim are_numbered(sharing, shares),
    every k, share in shares { has_same_counts(share, old shares[k]) }
  claim if is_ready { can_rake(sharing, shares, areas, spliced) }

  share_size = sharing.share_size()
  parallel.each_index(shares.size, k => {
    invariant every j, share in shares {
      if j < k {
        share.is_number(sharing, j) and has_same_counts(share, old shares[j])
      } else {
        identical(share, old shares[j])
      }
    }

    invariant if is_ready {
      are_between(areas, sharing.first_of(k), spliced.held, ledger.held)
    }

    invariant if is_ready {
      every j in 0..k { is_ready_to_rake(shares[j], spliced) }
    }

    proof mail.where_a_share_is(sharing, k)
    edit own_areas = areas.chunk_up_to(k, share_size)
    shares[k].receive_splices(edit own_areas, inflows, detours, ledger)
  })
}

fn rake(
  sharing: Sharing,
  edit shares: [Share],
  areas: [Int],
  edit rakes: [Outbox<Inflow>],
  ledger: ProofOnly<Ledger>,
) {
  proved require are_numbered(sharing, shares), rakes.size == shares.size
  spec is_ready = ledger.is_linked() and can_rake(sharing, old shares, areas, ledger)
  claim are_numbered(sharing, shares),
    every k, share in shares { has_same_counts(share, old shares[k]) }
  claim if is_ready { await_rakes(sharing, shares, areas, rakes, ledger) }

  share_size = sharing.share_size()
  parallel.each_index(shares.size, k => {
    invariant if is_ready {
      every j in 0..k {
        shares[j].has_links(ledger)
          and shares[j].remembers(ledger)
          and brings_rakes(rakes[j], sharing, j, ledger)
      }
    }

    proof mail.where_a_share_is(sharing, k)
    rakes[k] = shares[k].rake(areas.chunk_up_to(k, share_size), ledger)
  })
}

fn replay(
  sharing: Sharing,
  shares: [Share],
  edit areas: [Int],
  rounds: u32,
  ledger: ProofOnly<Ledger>,
) {
  proved require are_numbered(sharing, shares)
  spec is_ready = ledger.is_finished()
    and ledger.has_stopped(rounds)
    and old areas == ledger.held
    and areas.size == sharing.reach_count
    and every share in shares { share.remembers(ledger) }
  claim if is_ready { areas == ledger.totals() }

  share_size = sharing.share_size()
  for round in reverse 0..rounds {
    invariant if is_ready { ledger.is_replayed(areas, round) }

    upstream_totals = parallel.map(shares, share => share.look_upstream(areas, round, ledger))

    parallel.each_index(shares.size, k => {
      invariant if is_ready {
        every at, area in areas {
          area == ledger.replayed(at, if at < sharing.first_of(k) { round } else { round + 1 })
        }
      }

      shares[k].replay(edit areas.chunk_up_to(k, share_size), round, upstream_totals[k], ledger)
    })
  }
}

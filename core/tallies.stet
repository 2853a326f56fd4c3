// Counts each subcatchment's reaches, and adds up their areas.

part proofs/tallies

import parallel
import ./drainage { inflow_between }
import ./mail { Sharing, Letter, Outbox, arriving, total_for }

// No network has enough reaches for `land` to overflow.
pub data Tally { reaches: Int = 0, land: i128 = 0 }

pub spec fn are_tallies(tallies: [Tally], count: Int, owners: [u32], areas: [Int]) -> Bool {
  tallies.size == count and every number, tally in tallies {
    tally.reaches == owners.count(owner => owner == number)
      and tally.land == drainage.inflow(owners, areas, number)
  }
}

// `owners` has each reach's subcatchment. `reaches` splits that list into shares, and
// `subcatchments` splits the result.
pub fn of(reaches: Sharing, subcatchments: Sharing, owners: [u32], areas: [Int]) -> List<Tally> {
  require owners.size == areas.size == reaches.reach_count
  claim are_tallies(result, subcatchments.reach_count, owners, areas)

  // A tally is twice a letter's size, so this is whichever takes less memory.
  if subcatchments.reach_count <= reaches.share_size() / 2 {
    within_shares(reaches, subcatchments.reach_count, owners, areas)
  } else {
    by_letters(reaches, subcatchments, owners, areas)
  }
}

// Each share has its own tally for every subcatchment, so even a single one takes all cores.
fn within_shares(reaches: Sharing, count: Size, owners: [u32], areas: [Int]) -> List<Tally> {
  proved require owners.size == areas.size == reaches.reach_count
  claim are_tallies(result, count, owners, areas)

  size = reaches.share_size()
  shares = parallel.filled_by(reaches.share_count(), k => {
    tally_share(count, owners.chunk_up_to(k, size), areas.chunk_up_to(k, size))
  })

  prove every k, share in shares {
    are_tallies(share, count, part_of(reaches, owners, k), part_of(reaches, areas, k))
  } by {
    mail.where_a_share_is(reaches, k)
  }

  prove every number in 0..count {
    shares.sum(share => reaches_in(share, number)) == owners.count(owner => owner == number)
      and shares.sum(share => land_in(share, number)) == drainage.inflow(owners, areas, number)
  } by {
    the_shares_add_up(
      reaches,
      owners,
      areas,
      number,
      shares,
      share => reaches_in(share, number),
      share => land_in(share, number),
    )
  }

  parallel.filled_by(count, number => combined(shares, number))
}

fn tally_share(count: Size, owners: [u32], areas: [Int]) -> List<Tally> {
  require owners.size == areas.size
  claim are_tallies(result, count, owners, areas)

  var own = List.filled(count, Tally {})
  for at, number in owners {
    invariant own.size == count and every k, tally in own {
      tally.reaches == owners[..at].count(owner => owner == k)
        and tally.land == inflow_between(owners, areas, k, 0, at)
    }

    own[number].add(Tally { reaches: 1, land: areas[at] })
  }

  own
}

fn combined(shares: [List<Tally>], number: Int) -> Tally {
  claim result.reaches == shares.sum(share => reaches_in(share, number))
  claim result.land == shares.sum(share => land_in(share, number))

  var all = Tally {}
  for share in shares { all.add(share[number]) }
  all
}

inline fn Tally.add(edit self, other: Tally) {
  @reaches += other.reaches
  @land += other.land
}

// Gives a subcatchment the area of one of its reaches.
type Patch { to: u32, area: Int }

Patch is Letter {
  fn address(self) -> u32 { @to }
}

fn by_letters(
  reaches: Sharing,
  subcatchments: Sharing,
  owners: [u32],
  areas: [Int],
) -> List<Tally> {
  proved require owners.size == areas.size == reaches.reach_count
  claim are_tallies(result, subcatchments.reach_count, owners, areas)

  size = reaches.share_size()
  outboxes = parallel.filled_by(reaches.share_count(), k => {
    post_patches(subcatchments, owners.chunk_up_to(k, size), areas.chunk_up_to(k, size))
  })

  var all = parallel.filled_by(subcatchments.reach_count, _ => Tally {})
  own_size = subcatchments.share_size()
  parallel.each_index(subcatchments.share_count(), k => {
    invariant every number, tally in all {
      has_arrived(
        tally,
        if number < subcatchments.first_of(k) { outboxes[..] } else { outboxes[..0] },
        number,
      )
    }

    receive(subcatchments, outboxes, k, edit all.chunk_up_to(k, own_size))
  })

  proof mail.the_shares_cover_it(subcatchments)
  prove every number, tally in all {
    tally.reaches == owners.count(owner => owner == number)
      and tally.land == drainage.inflow(owners, areas, number)
  } by {
    every_patch_arrives(reaches, owners, areas, number, outboxes)
  }

  all
}

fn post_patches(subcatchments: Sharing, owners: [u32], areas: [Int]) -> Outbox<Patch> {
  require owners.size == areas.size
  claim result.is_sorted(subcatchments) and are_patches(result.sent, owners, areas)

  patches = List.filled_by(owners.size, at => Patch { to: owners[at], area: areas[at] })
  mail.post(subcatchments, patches, patch => patch)
}

fn receive(subcatchments: Sharing, outboxes: [Outbox<Patch>], share: Int, edit own: [Tally]) {
  proved require 0 <= share < subcatchments.share_count()
  proved require own.size == subcatchments.first_of(share + 1) - subcatchments.first_of(share)
  proved require every outbox in outboxes { outbox.is_sorted(subcatchments) }
  proved require every tally in own { tally.reaches == 0 and tally.land == 0 }
  claim every k, tally in own {
    has_arrived(tally, outboxes, subcatchments.first_of(share) + k)
  }

  proof mail.where_a_share_is(subcatchments, share)
  first = share * subcatchments.share_size()
  for sender in 0..outboxes.size {
    invariant every k, tally in own { has_arrived(tally, outboxes[..sender], first + k) }

    add_patches(mail.open(outboxes, sender, share), first, edit own)
  }
}

inline fn add_patches(patches: [Patch], first: Int, edit own: [Tally]) {
  claim every k, tally in own {
    tally.reaches == (old own[k]).reaches + total_for(patches, first + k, _ => 1)
      and tally.land == (old own[k]).land + total_for(patches, first + k, patch => patch.area)
  }

  for patch in patches {
    own[patch.to - first].add(Tally { reaches: 1, land: patch.area })
  }
}

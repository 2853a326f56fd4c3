// Why the shares' tallies, or their letters, add up to the whole network's.

part of tallies

spec fn part_of<T: Exact>(reaches: Sharing, items: [T], share: Int) -> [T] {
  (first, end) = (reaches.first_of(share), reaches.first_of(share + 1))
  if first <= end <= items.size { items[first..end] } else { items[..0] }
}

spec fn reaches_in(tallies: [Tally], number: Int) -> Int {
  if 0 <= number < tallies.size { tallies[number].reaches } else { 0 }
}

spec fn land_in(tallies: [Tally], number: Int) -> Int {
  if 0 <= number < tallies.size { tallies[number].land } else { 0 }
}

proof fn the_shares_add_up<T: Exact>(
  reaches: Sharing,
  owners: [u32],
  areas: [Int],
  number: Int,
  shares: [T],
  count: fn(T) -> Int,
  land: fn(T) -> Int,
) {
  require owners.size == areas.size == reaches.reach_count, shares.size <= reaches.share_count()
  require every k, share in shares {
    count(share) == part_of(reaches, owners, k).count(owner => owner == number)
      and land(share)
        == drainage.inflow(part_of(reaches, owners, k), part_of(reaches, areas, k), number)
  }

  decreases shares.size

  spec end = reaches.first_of(shares.size)
  claim shares.sum(count) == owners[..end].count(owner => owner == number)
  claim shares.sum(land) == inflow_between(owners, areas, number, 0, end)
  claim shares.size < reaches.share_count() or end == owners.size

  if shares.size > 0 {
    last = shares.size - 1
    first = reaches.first_of(last)
    mail.where_a_share_is(reaches, last)
    the_shares_add_up(reaches, owners, areas, number, shares[..last], count, land)
    drainage.inflow_in_parts(owners, areas, number, first, end)
    prove owners[..end] == owners[..first] + owners[first..end]
  }
}

spec fn are_patches(patches: [Patch], owners: [u32], areas: [Int]) -> Bool {
  patches.size == owners.size == areas.size
    and every at, patch in patches { patch.to == owners[at] and patch.area == areas[at] }
}

spec fn has_arrived(tally: Tally, outboxes: [Outbox<Patch>], number: Int) -> Bool {
  tally.reaches == arriving(outboxes, number, _ => 1)
    and tally.land == arriving(outboxes, number, patch => patch.area)
}

proof fn every_patch_arrives(
  reaches: Sharing,
  owners: [u32],
  areas: [Int],
  number: Int,
  outboxes: [Outbox<Patch>],
) {
  require owners.size == areas.size == reaches.reach_count, outboxes.size == reaches.share_count()
  require every k, outbox in outboxes {
    are_patches(outbox.sent, part_of(reaches, owners, k), part_of(reaches, areas, k))
  }

  claim arriving(outboxes, number, _ => 1) == owners.count(owner => owner == number)
  claim arriving(outboxes, number, patch => patch.area) == drainage.inflow(owners, areas, number)

  the_shares_add_up(
    reaches,
    owners,
    areas,
    number,
    outboxes,
    outbox => total_for(outbox.sent, number, _ => 1),
    outbox => total_for(outbox.sent, number, patch => patch.area),
  )
}

// Counts each subcatchment's reaches, and adds up their areas.

import parallel
import ./mail { Division, Letter, Outbox }

// No network has enough reaches for `land` to overflow.
pub data Tally { reaches: Int = 0, land: i128 = 0 }

// `owners` has each reach's subcatchment. `reaches` divides that list into shares, and
// `subcatchments` divides the result.
pub fn of(reaches: Division, subcatchments: Division, owners: [u32], areas: [Int]) -> List<Tally> {
  require owners.size == areas.size == reaches.reach_count

  // A tally is twice a letter's size, so this is whichever takes less memory.
  if subcatchments.reach_count <= reaches.share_size() / 2 {
    within_shares(reaches, subcatchments.reach_count, owners, areas)
  } else {
    by_letters(reaches, subcatchments, owners, areas)
  }
}

// Each share has its own tally for every subcatchment, so even a single one takes all cores.
fn within_shares(reaches: Division, count: Size, owners: [u32], areas: [Int]) -> List<Tally> {
  size = reaches.share_size()
  shares = parallel.filled_by(reaches.share_count(), k => {
    tally_share(count, owners.chunk_up_to(k, size), areas.chunk_up_to(k, size))
  })

  parallel.filled_by(count, number => combined(shares, number))
}

fn tally_share(count: Size, owners: [u32], areas: [Int]) -> List<Tally> {
  var own = List.filled(count, Tally {})
  for at, number in owners { own[number].add(Tally { reaches: 1, land: areas[at] }) }
  own
}

fn combined(shares: [List<Tally>], number: Int) -> Tally {
  var all = Tally {}
  for share in shares { all.add(share[number]) }
  all
}

inline fn Tally.add(edit self, other: Tally) {
  @reaches += other.reaches
  @land += other.land
}

// Gives a subcatchment the area of one of its reaches.
type Patch { to: u32, area: Int }

Patch is Letter {
  fn address(self) -> u32 { @to }
}

fn by_letters(
  reaches: Division,
  subcatchments: Division,
  owners: [u32],
  areas: [Int],
) -> List<Tally> {
  size = reaches.share_size()
  outboxes = parallel.filled_by(reaches.share_count(), k => {
    post_patches(subcatchments, owners.chunk_up_to(k, size), areas.chunk_up_to(k, size))
  })

  var all = parallel.filled_by(subcatchments.reach_count, _ => Tally {})
  own_size = subcatchments.share_size()
  parallel.each_index(subcatchments.share_count(), k => {
    receive(outboxes, k, k * own_size, edit all.chunk_up_to(k, own_size))
  })

  all
}

fn post_patches(subcatchments: Division, owners: [u32], areas: [Int]) -> Outbox<Patch> {
  patches = List.filled_by(owners.size, at => Patch { to: owners[at], area: areas[at] })
  mail.post(subcatchments, patches, patch => patch)
}

fn receive(outboxes: [Outbox<Patch>], share: Int, first: Int, edit own: [Tally]) {
  for sender in 0..outboxes.size {
    for patch in mail.open(outboxes, sender, share) {
      own[patch.to - first].add(Tally { reaches: 1, land: patch.area })
    }
  }
}

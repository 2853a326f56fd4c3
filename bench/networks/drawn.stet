// Networks that are drawn from a seed.
//
// What's drawn is whatever costs memory: how many reaches leave in each step and where they are,
// how much each stage keeps, whether the areas go in two halves, and whether it's refused.

import catchment { sea }
import random { Rng }
import catchment/samples { River }
import /core/choice
import /core/reach { scramble }

// Reach 0 is the mouth. The others come in groups, each of which is one of these.
type Terrain =
  | headwaters  // They're all raked at once.
  | pairs       // Half are spliced and half are raked, in the first round.
  | far_pairs   // The same, but a pair's reaches are far apart, so that shares get uneven work.
  | streams     // Half are spliced in the first round, and the others stay.
  | in_order    // It's part of a long river, which suits a stage within shares.
  | scattered   // It's part of a shuffled river, which suits a stage along stretches.

const group_size = 32

type Flaw = sound | looped | overflowing

// One to three kinds of terrain, in any proportions, and in runs of any length.
fn links(size: Size, edit rng: Rng) -> List<u32> {
  var mix = List<Terrain>()
  for _ in 0..=rng.below(3) {
    mix.grow_by(1 + rng.below(12), Terrain.all[rng.below(Terrain.all.size)])
  }

  run = group_size << rng.below(13)
  var downstream = List<u32>.filled(size, 0)
  var paired = List<u32>(), ordered = List<u32>(), scattered = List<u32>()
  for first in 1..size - group_size by group_size {
    group = List.filled_by(group_size, k => u32(first + k))
    match mix[first / run % mix.size] {
      :headwaters => {}
      :pairs => for pair in group.chunks(2) { zigzag(edit downstream, pair) }
      :far_pairs => paired.extend(group)
      :streams => zigzag(edit downstream, group)
      :in_order => ordered.extend(group)
      :scattered => scattered.extend(group)
    }
  }

  for k in 0..paired.size / 2 {
    zigzag(edit downstream, [paired[k], paired[paired.size - 1 - k]])
  }

  rng.shuffle(edit scattered)
  for k in 1..ordered.size { downstream[ordered[k]] = ordered[k - 1] }
  for k in 1..scattered.size { downstream[scattered[k]] = scattered[k - 1] }
  downstream[0] = sea
  downstream
}

// Links an even number of reaches into a stream in which every other one has a high hash.
fn zigzag(edit downstream: [u32], reaches: [u32]) {
  by_hash = reaches.sorted_by(at => scramble(at))
  (lows, highs) = (by_hash[..reaches.size / 2], by_hash[reaches.size / 2..])
  for k, low in lows {
    downstream[low] = highs[k]
    if k > 0 { downstream[highs[k - 1]] = low }
  }
}

test "the first round splices half of a zigzag" {
  var downstream = List.filled(32, sea)
  zigzag(edit downstream, List.filled_by(32, at => u32(at)))
  spliced = List.filled_by(32, at => u32(at)).count(at => {
    downstream.find(at) is some(above) and choice.is_spliced(0, u32(above), at, downstream[at])
  })

  expect spliced == 16
}

// A stage along stretches keeps a reach whose area is too large for a note, and a smaller network
// has more room in its notes. Some percentage of the areas are too large for each stage in turn.
fn graded_areas(size: Size, edit rng: Rng) -> List<Int> {
  too_large = 1 << (63 - u64(2 * size).bit_width())
  percent = if rng.below(2) == 0 { 0 } else { 30 + rng.below(50) }
  List.filled_by(size, _ => {
    var grade = 0
    while grade < 5 and rng.below(100) < percent { grade += 1 }
    if grade == 0 { 1 } else { (too_large << grade) * 3 / 4 * (1 - 2 * rng.below(2)) }
  })
}

pub fn river(size: Size, seed: u32) -> River {
  var rng = random.new(seed)
  flaw = if rng.below(2) == 0 { Flaw.sound } else { Flaw.all[rng.below(Flaw.all.size)] }
  var downstream = links(size, edit rng), areas = graded_areas(size, edit rng)
  if rng.below(3) > 0 { (areas[0], areas[size - 1]) = (1 << 62, -(1 << 62)) }
  match flaw {
    :sound => {}
    :looped => downstream[0] = 0
    :overflowing => (areas[0], areas[size - 1]) = (3 << 61, 3 << 61)
  }

  River { downstream, areas }
}

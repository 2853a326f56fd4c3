// Networks that suit a stage only in part, so that it would hand on many of its reaches.

import catchment { sea }
import catchment/samples { River }

pub type Awkward =
  | heavy     // a shuffled river whose areas are too large for a note
  | burdened  // the same, with seven areas in ten too large, so that one stage is just worth it
  | graded    // the same, with areas of many sizes, so that each of several stages is just worth it
  | swinging  // a shuffled river whose totals fit, though its areas' magnitudes add up to more
  | twiggy    // a shuffled river in which every seventh reach is a headwater
  | leaky     // a river in which two links in seven are long
  | leaking   // the same, with areas as in `swinging`

// It has the largest multiple of seven reaches that's at most `limit`.
pub fn river(network: Awkward, limit: u32) -> River {
  size = Int(limit) / 7 * 7
  var downstream = List.filled(size, sea), areas = List.filled(size, 0)
  for from_mouth in 0..size {
    next = if network is :twiggy and from_mouth % 7 == 2 { from_mouth - 2 } else { from_mouth - 1 }
    reach = number(network, size, from_mouth)
    if next >= 0 { downstream[reach] = u32(number(network, size, next)) }
    areas[reach] = area(network, size, from_mouth)
  }

  numbered = River { downstream, areas }
  if network is :leaky | :leaking { numbered } else { numbered.shuffled() }
}

// A leaky river is cut into runs of three and four reaches, and the runs of three come first.
fn number(network: Awkward, size: Int, from_mouth: Int) -> Int {
  if network is not :leaky | :leaking { return from_mouth }
  (run, at) = (from_mouth / 7, from_mouth % 7)
  if at < 3 { run * 3 + at } else { size / 7 * 3 + run * 4 + at - 3 }
}

// A smaller network has more room in its notes, so each grade fits a stage or two after the last.
const grades = [0, 0, 0, 0, 0, 0, 3, 3, 3, 3, 3, 5, 5, 5, 9, 9, 9, 17, 17, 17]

fn area(network: Awkward, size: Int, from_mouth: Int) -> Int {
  // A note has what's left of 64 bits after a sign and a target.
  too_large = 1 << (63 - u64(2 * size).bit_width())
  match network {
    :heavy => too_large
    :burdened => if from_mouth % 10 < 7 { too_large } else { 1 }
    :graded => grades[from_mouth / 2 % 20] * too_large / 2 * (1 - from_mouth % 2 * 2)
    :swinging | :leaking => if from_mouth % 2 == 0 { 1 << 61 } else { -(1 << 61) }
    :twiggy | :leaky => 1 + from_mouth % 1000
  }
}

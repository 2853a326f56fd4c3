// The networks of the load that the package was tuned for, with areas from 1 to 1,000,000.

import catchment { sea }
import parallel
import random
import catchment/samples { River }

pub type Typical = terrain | branching | ordered | scattered

// A terrain has the largest square number of cells that's at most `size`.
pub fn river(network: Typical, size: u32) -> River {
  downstream = match network {
    :terrain => terrain(Int(size).isqrt())
    :branching => branching(size)
    :ordered | :scattered => parallel.filled_by(size, reach => {
      if reach + 1 == size { sea } else { u32(reach + 1) }
    })
  }

  areas = parallel.filled_by(downstream.size, reach => 1 + roll(reach, salt: 0) % 1_000_000)
  numbered = River { downstream, areas }
  if network is :branching | :scattered { numbered.shuffled() } else { numbered }
}

fn roll(number: Int, salt: Int) -> Int {
  first = (u64(number) +% (u64(salt) << 40) +% 1) *% 0xbf58_476d_1ce4_e5b9
  Int(((first ^ (first >> 29)) *% 0x94d0_49bb_1331_11eb) >> 32)
}

const mean_stretch = 50

// Each new stream joins any earlier reach.
fn branching(size: u32) -> List<u32> {
  var rng = random.new(1)
  List.filled_by(size, reach => {
    if reach == 0 { return sea }
    u32(if rng.below(2 * mean_stretch) == 0 { rng.below(reach) } else { reach - 1 })
  })
}

// Each cell of a hilly landscape drains to one of its lower neighbours. One that has none is an
// outlet.
fn terrain(width: Int) -> List<u32> {
  heights = parallel.filled_by(width * width, cell => height(cell % width, cell / width))
  parallel.filled_by(heights.size, cell => {
    var next = sea, best = F32(0)
    for y in max(cell / width - 1, 0)..min(cell / width + 2, width) {
      for x in max(cell % width - 1, 0)..min(cell % width + 2, width) {
        other = y * width + x
        pull = (heights[cell] - heights[other]) * F32(1 + roll(cell, salt: 1 + other % 997) % 256)
        if pull > best { (next, best) = (u32(other), pull) }
      }
    }

    next
  })
}

fn height(x: Int, y: Int) -> F32 {
  hills(x, y, 1024) + 0.15 * hills(x, y, 200) + 0.015 * hills(x, y, 37)
}

// Blends random heights that are `spacing` cells apart.
fn hills(x: Int, y: Int, spacing: Int) -> F32 {
  corner = ((y / spacing) << 20) + x / spacing
  across = F32(x % spacing) / F32(spacing)
  near = blend(peak(corner, spacing), peak(corner + 1, spacing), across)
  far = blend(peak(corner + (1 << 20), spacing), peak(corner + (1 << 20) + 1, spacing), across)
  blend(near, far, F32(y % spacing) / F32(spacing))
}

fn peak(corner: Int, spacing: Int) -> F32 { F32(roll(corner, salt: spacing) % 65_536) }

fn blend(from: F32, to: F32, part: F32) -> F32 { from + (to - from) * part }

test "a terrain's cells drain only to their neighbours" {
  for cell, next in terrain(30) {
    expect next == sea
      or ((cell % 30 - Int(next) % 30).abs() <= 1 and (cell / 30 - Int(next) / 30).abs() <= 1)
  }
}

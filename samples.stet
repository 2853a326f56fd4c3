// Sample river networks of any size, for trying the package out and for timing it.

pub module

import parallel
import random
import ./core/reach { scramble, sea }

// A network, in the form that `catchment.measure` takes.
pub data River { downstream: List<u32>, areas: List<Int> }

pub type Shape =
  | unbranched  // one long river
  | hillside    // a square grid whose cells each drain to one of the three below them
  | bushy       // each reach joins any earlier one, so that every path is short
  | forked      // each reach has two tributaries
  | comb        // a long river, with a headwater joining each of its reaches
  | lake        // every reach flows straight into the first

// Makes a network of `size` reaches, each with an area from 1 to 1,000. Every reach flows into one
// with a lower number, or into the sea.
pub fn river(shape: Shape, size: u32, seed: u32 = 0) -> River {
  width = Int(size).isqrt()
  link_salt = scramble(seed)
  area_salt = ~link_salt
  River {
    downstream: parallel.filled_by(size, reach => {
      neighbour(shape, reach, width, dice: roll(reach, link_salt))
    }),
    areas: parallel.filled_by(size, reach => 1 + roll(reach, area_salt) % 1000),
  }
}

// The hash's high bits are its best.
fn roll(reach: Int, salt: u64) -> Int { Int(scramble(u64(reach) ^ salt) >> 32) }

fn neighbour(shape: Shape, reach: Int, width: Int, dice: Int) -> u32 {
  if reach == 0 { return sea }
  u32(match shape {
    :unbranched => reach - 1
    :hillside => downhill(reach, width, sideways: dice % 3 - 1)
    :bushy => dice % reach
    :forked => (reach - 1) / 2
    :comb => (reach - 1) / 2 * 2
    :lake => 0
  })
}

// The grid's first row is the valley floor, which collects all of the streams.
fn downhill(cell: Int, width: Int, sideways: Int) -> Int {
  if cell < width { return cell - 1 }
  if 0 <= cell % width + sideways < width { cell - width + sideways } else { cell - width }
}

// Returns the same network with its reaches numbered at random, which scatters neighbours all over
// memory. Every link has to lead to a reach or to the sea.
pub fn River.shuffled(self, seed: u32 = 0) -> River {
  require @downstream.size == @areas.size
  claim result.downstream.size == @downstream.size and result.areas.size == @areas.size

  size = @downstream.size
  var new_numbers = List.filled_by(size, reach => u32(reach)), rng = random.new(seed)
  rng.shuffle(edit new_numbers)

  var downstream = List.filled(size, sea), areas = List.filled(size, 0)
  for reach, next in @downstream {
    if next != sea { downstream[new_numbers[reach]] = new_numbers[next] }
    areas[new_numbers[reach]] = @areas[reach]
  }

  River { downstream, areas }
}

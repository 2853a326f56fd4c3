// Sets of reaches, with a bit for each. Vector code fills them in 64 reaches at a time.

import masks

pub inline fn add(edit marks: [u64], at: Int) { marks[at >> 6] |= u64(1) << (at & 63) }
pub inline fn remove(edit marks: [u64], at: Int) { marks[at >> 6] &= ~(u64(1) << (at & 63)) }

pub inline fn remove_all(edit marks: [u64], others: [u64]) {
  require marks.size == others.size

  for k, word in others { marks[k] &= ~word }
}

pub simd fn count(marks: [u64]) -> Int { marks.sum(word => word.count_ones()) }

// Calls `visit` with each marked offset in a share or a block, in order.
pub inline fn for_each<E>(marks: [u64], visit: fn(u16) fails E) fails E {
  require marks.size <= 1024

  for k, word in marks {
    var left = word
    while left != 0 {
      visit(u16(k * 64 + left.trailing_zeros()))
      left = masks.clear_first_set_bit(left)
    }
  }
}

// Marks the items that pass a test.
pub inline fn of<T: Plain>(items: [T], passes: pure fn(T) -> Bool) -> List<u64> {
  var marks = List<u64>.filled(items.size.ceil_div(64), 0)
  whole = items.size / 64
  for k in 0..whole {
    row = items.chunk(k, 64)
    marks[k] = masks.bitmask_x64(lane => passes(row[lane]))
  }

  for at in whole * 64..items.size {
    if passes(items[at]) { add(edit marks, at) }
  }

  marks
}

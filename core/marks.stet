// Sets of reaches, with a bit for each. Vector code fills them in 64 reaches at a time.

import masks

pub inline fn has(marks: [u64], at: Int) -> Bool { (marks[at >> 6] >> (at & 63)) & 1 != 0 }

pub inline fn add(edit marks: [u64], at: Int) { marks[at >> 6] |= u64(1) << (at & 63) }

pub simd fn count(marks: [u64]) -> Int { marks.sum(word => word.count_ones()) }

// Calls `visit` with each marked reach, in order.
pub inline fn for_each<E>(marks: [u64], visit: fn(Int) fails E) fails E {
  for k, word in marks { for_each_in_word(word, k * 64, visit) }
}

pub inline fn for_each_in_word<E>(word: u64, first: Int, visit: fn(Int) fails E) fails E {
  var left = word
  while left != 0 {
    visit(first + masks.first_set_bit(left))
    left = masks.clear_first_set_bit(left)
  }
}

// Marks the items that pass a test.
pub inline fn of<T: Plain>(items: [T], passes: pure fn(T) -> Bool) -> List<u64> {
  var marks = List<u64>.filled(items.size.ceil_div(64), 0)
  whole = items.size / 64
  for k in 0..whole {
    row = items.chunk(k, 64)
    marks[k] = masks.bitmask_x64(lane => passes(row[lane]))
  }

  for at in whole * 64..items.size {
    if passes(items[at]) { add(edit marks, at) }
  }

  marks
}

// Sets of reaches, with a bit for each. Vector code fills them in 64 reaches at a time.

import masks

pub spec fn has(marks: [u64], at: Int) -> Bool {
  0 <= at < marks.size * 64 and has_bit(marks[at / 64], at % 64)
}

// How many marks come before `end`.
pub spec fn rank(marks: [u64], end: Int) -> Int {
  opaque

  claim 0 <= result <= max(end, 0)

  if end <= 0 { 0 } else { rank(marks, end - 1) + Int(has(marks, end - 1)) }
}

pub inline fn add(edit marks: [u64], at: Int) {
  claim every other in 0..marks.size * 64 {
    has(marks, other) == (other == at or has(old marks, other))
  }

  marks[at >> 6] |= u64(1) << (at & 63)
}

pub inline fn remove(edit marks: [u64], at: Int) {
  claim every other in 0..marks.size * 64 {
    has(marks, other) == (other != at and has(old marks, other))
  }

  marks[at >> 6] &= ~(u64(1) << (at & 63))
}

pub inline fn remove_all(edit marks: [u64], others: [u64]) {
  require marks.size == others.size
  claim every at in 0..marks.size * 64 {
    has(marks, at) == (has(old marks, at) and not has(others, at))
  }

  for k, word in others { marks[k] &= ~word }
}

pub simd fn count(marks: [u64]) -> Int {
  claim 0 <= result <= marks.size * 64

  marks.sum(word => word.count_ones())
}

// Goes through the marked offsets in a share or a block, in order.
pub type Offsets {
  pub readonly marks: [u64],
  pub readonly done: ProofOnly<Int>,  // It has given all of the offsets before this one.
  loaded: Size,
  left: u64,  // What's left of the last word that was loaded.
}
  claim @loaded <= @marks.size <= 1024, 0 <= @done <= @loaded * 64
  claim every at in @done..(@loaded - 1) * 64 { not has(@marks, at) }
  claim every bit in 0..64 {
    has_bit(@left, bit)
      == (has(@marks, (@loaded - 1) * 64 + bit) and (@loaded - 1) * 64 + bit >= @done)
  }

pub inline fn offsets(marks: [u64]) -> Offsets {
  require marks.size <= 1024
  claim result.marks == marks and result.done == 0

  Offsets { marks, done: proof_only(0), loaded: 0, left: 0 }
}

pub Offsets is Iterator {
  inline fn next(edit self) -> u16? {
    claim terminates
    claim @marks == old @marks
    claim if result is some(at) {
      old @done <= at
        and @done == at + 1
        and has(@marks, at)
        and every other in old @done..at { not has(@marks, other) }
    } else {
      @done == old @done and every other in @done..@marks.size * 64 { not has(@marks, other) }
    }

    while @left == 0 {
      if @loaded == @marks.size { return none }
      @left = @marks[@loaded]
      @loaded += 1
    }

    at = (@loaded - 1) * 64 + @left.trailing_zeros()
    @left = masks.clear_first_set_bit(@left)
    @done = proof_only(at + 1)
    u16(at)
  }
}

// Marks the items that pass a test.
pub inline fn of<T: Plain>(items: [T], passes: pure fn(T) -> Bool) -> List<u64> {
  claim result.size == items.size.ceil_div(64)
  claim every at in 0..result.size * 64 {
    has(result, at) == (at < items.size and passes(items[at]))
  }

  var marks = List<u64>.filled(items.size.ceil_div(64), 0)
  whole = items.size / 64
  for k in 0..whole {
    row = items.chunk(k, 64)
    marks[k] = masks.bitmask_x64(lane => passes(row[lane]))
  }

  for at in whole * 64..items.size {
    invariant every other in 0..marks.size * 64 {
      has(marks, other) == (other < at and passes(items[other]))
    }

    if passes(items[at]) { add(edit marks, at) }
  }

  marks
}

pub proof fn rank_rises(marks: [u64], from: Int, to: Int) {
  require 0 <= from <= to
  decreases to
  claim rank(marks, from) + Int(from < to and has(marks, from)) <= rank(marks, to)

  if from < to { rank_rises(marks, from, to - 1) }
}

pub proof fn rank_stays(marks: [u64], from: Int, to: Int) {
  require 0 <= from <= to, every at in from..to { not has(marks, at) }
  decreases to
  claim rank(marks, to) == rank(marks, from),
    rank(marks, to + 1) == rank(marks, to) + Int(has(marks, to))

  if from < to { rank_stays(marks, from, to - 1) }
}

pub spec fn bits_below(word: u64, bit: Int) -> Int {
  require 0 <= bit <= 64

  (if bit == 64 { word } else { word & ((u64(1) << bit) - 1) }).count_ones()
}

proof fn one_more_bit(word: u64, bit: Int) {
  require 0 <= bit < 64
  claim bits_below(word, bit + 1) == bits_below(word, bit) + Int(has_bit(word, bit))
}

pub proof fn rank_in_a_word(marks: [u64], k: Int, bit: Int) {
  require 0 <= k < marks.size, 0 <= bit <= 64
  decreases bit
  claim rank(marks, k * 64 + bit) == rank(marks, k * 64) + bits_below(marks[k], bit)

  if bit > 0 {
    rank_in_a_word(marks, k, bit - 1)
    one_more_bit(marks[k], bit - 1)
  }
}

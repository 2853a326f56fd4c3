fn pairs(downstream: [u32]) -> List<(Int, Int)> {
  list(downstream).map(one => (Int(one.lowest), one.length))
}

expect list([]).is_empty()
expect list([sea, 0, 1, 1]).is_empty()
expect pairs([0]) == [(0, 1)]

test "loops whose numbers are interleaved are told apart" {
  expect pairs([4, 3, 0, 1, 2]) == [(0, 3), (1, 2)]
}

// The longest loops need their last round only for one reach.
test "a loop gets its length, on either side of a power of two" {
  length = each(1, 2, 3, 4, 5, 7, 8, 9, 32_767, 32_768, 32_769)
  step = each(1, length - 1)
  expect pairs(List.filled_by(length, at => u32((at + step) % length))) == [(0, length)]
}

test "the rounds go on for a loop in the last chunk, below a long river of lower reaches" {
  size = 2 * chunk_size + 100
  downstream = List.filled_by(size, at => u32(if at + 1 < size { at + 1 } else { size - 70 }))
  expect pairs(downstream) == [(size - 70, 70)]
}

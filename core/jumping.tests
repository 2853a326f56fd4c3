expect spread([], []) == Assigned { subcatchment_of: [], rounds: 0 }

test "a reach belongs to the first outlet that its water meets" {
  numbers: List<u32> = [2, 1, unlisted, 0, unlisted, unlisted, 3, unlisted]
  found = spread([sea, 0, 1, 1, 3, 3, sea, 6], numbers)
  expect found.subcatchment_of == [2, 1, 1, 0, 0, 0, 3, 3]
}

// The longest river needs its last round only for one reach, in its last chunk.
test "twice as many links take one more round" {
  (links, rounds) = each((1, 0), (2, 1), (3, 2), (4, 2), (5, 3), (32_768, 15), (32_769, 16))
  downstream = List.filled_by(links + 1, at => if at == 0 { sea } else { u32(at - 1) })
  numbers = List.filled_by(links + 1, at => if at == 0 { u32(7) } else { unlisted })
  expected = Assigned { subcatchment_of: List<u32>.filled(links + 1, 7), rounds }
  expect spread(downstream, numbers) == expected
}

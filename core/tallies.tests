expect of(Sharing.of(0), Sharing.of(0), [], []) == []

type Patches = List<(u8, Int)> where it.size <= 200

// Shares of 4 reaches send letters, and shares of 32 keep their own tallies.
test "each subcatchment gets its own reaches, with areas of any size" (patches: Patches) {
  owners = patches.map(patch => u32(patch.0 % 11))
  expected = List.filled_by(11, number => {
    own = patches.filter(patch => patch.0 % 11 == number)
    Tally { reaches: own.size, land: own.sum(patch => i128(patch.1)) }
  })

  reaches = Sharing { reach_count: u32(patches.size), bits: each(2, 5) }
  subcatchments = Sharing { reach_count: 11, bits: 2 }
  expect of(reaches, subcatchments, owners, patches.map(patch => patch.1)) == expected
}

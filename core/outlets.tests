const valley: List<u32> = [sea, 0, 1, 1, 3, 3, sea, 6]
const in_pairs = Sharing { reach_count: 8, bits: 1 }

expect list(in_pairs, valley, []) == [0, 6]
expect list(in_pairs, valley, [3, 1]) == [3, 1, 0, 6]
expect list(in_pairs, valley, [6, 4, 3]) == [6, 4, 3, 0]
expect list(Sharing.of(0), [], []) == []
expect list(in_pairs, valley, [5, 2, 2, 5]) fails Repeat { position: 2, earlier: 1 }
expect list(in_pairs, valley, [5, 2, 5, 5, 2]) fails Repeat { position: 2, earlier: 0 }

test "a repeat is found though every reach had a gauge before it" {
  gauges: List<u32> = [7, 6, 5, 4, 3, 2, 1, 0, 4, 7, 7]
  expect list(in_pairs, valley, gauges) fails Repeat { position: 8, earlier: 3 }
}

test "each reach is told its first position" (picks: List<u8>) {
  listed = picks.map(pick => u32(pick % 50))
  expected = List.filled_by(50, at => u32(listed.find(u32(at)) else Int(unlisted)))
  expect positions(Sharing { reach_count: 50, bits: 3 }, listed) == expected
}

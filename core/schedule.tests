type SmallCount = u32 where it <= 3000
type SmallBits = Int where 0 <= it <= 4

test "each reach is in one block, at its place" (count: SmallCount, bits: SmallBits, round: u8) {
  schedule = Schedule.new(count, bits, round)
  var seen = 0
  for step in 0..schedule.step_count() {
    for group in 0..schedule.groups {
      (first, end) = schedule.block(step, group)
      first_place = step * schedule.step_size() + group * schedule.block_size()
      for reach in first..end {
        expect schedule.place(u32(reach)) == first_place + reach - first
      }

      seen += end - first
    }
  }

  expect seen == count
}

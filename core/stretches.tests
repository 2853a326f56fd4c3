// A larger network is still measured, by letters.
expect can_number(Schedule.new(2_000_000_000, step_bits: 6, round: 0))
expect not can_number(Schedule.new(2_200_000_000, step_bits: 6, round: 0))
expect not can_number(Schedule.new(u32.max_value(), step_bits: 6, round: 0))

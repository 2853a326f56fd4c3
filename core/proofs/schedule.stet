// Why each reach is in just one block, and has a place of its own.

part of schedule

// A group's shuffle turns a block's position into its step, and the step back into the position.
spec fn Schedule.swapped(self, position: Int, group: Int) -> Int {
  Int(u32.wrap(position) ^ @shuffle(u32.wrap(group)))
}

proof fn swapping_undoes_itself(schedule: Schedule, position: Int, group: Int) {
  require 0 <= position < schedule.step_count()

  spec other = schedule.swapped(position, group)
  claim 0 <= other < schedule.step_count() and schedule.swapped(other, group) == position
}

proof fn exclusive_or(a: u32, b: u32, bits: StepBits) {
  require b < 1 << bits
  claim (a ^ b) ^ b == a
  claim a >= 1 << bits or a ^ b < 1 << bits
  claim (a ^ b) & ((u32(1) << bits) - 1) == u32(a % (1 << bits)) ^ b
}

pub spec fn Schedule.group_of(self, reach: Int) -> Int {
  opaque
  reach >> @block_bits >> @step_bits
}

pub spec fn Schedule.step_of(self, reach: Int) -> Int {
  opaque
  @swapped((reach >> @block_bits).floor_mod(@step_count()), @group_of(reach))
}

pub spec fn Schedule.step_start(self, step: Int) -> Int { step * @step_size() }
pub spec fn Schedule.group_start(self, group: Int) -> Int { group * @block_size() }

pub spec fn Schedule.place_of(self, reach: Int) -> Int {
  opaque
  @step_start(@step_of(reach)) + @group_start(@group_of(reach)) + reach.floor_mod(@block_size())
}

spec fn Schedule.start_of(self, step: Int, group: Int) -> Int {
  ((group << @step_bits) + @swapped(step, group)) << @block_bits
}

pub spec fn Schedule.first_in(self, step: Int, group: Int) -> Int {
  opaque
  min(@start_of(step, group), Int(@reach_count))
}

pub spec fn Schedule.end_in(self, step: Int, group: Int) -> Int {
  opaque
  min(@start_of(step, group) + @block_size(), Int(@reach_count))
}

proof fn or_adds(high: Int, low: Int, bits: Int) {
  require 0 <= bits <= 16, 0 <= high < 1 << 40, 0 <= low < 1 << bits
  claim (high << bits) | low == (high << bits) + low by { cases bits }
}

proof fn place_in_bits(schedule: Schedule, reach: u32) {
  spec block = reach >> schedule.block_bits
  spec group = block >> schedule.step_bits
  spec step = (block ^ schedule.shuffle(group)) & ((u32(1) << schedule.step_bits) - 1)
  spec index = Int(step) * schedule.groups + group
  spec offset = reach & ((u32(1) << schedule.block_bits) - 1)
  claim index >= 1 << 32 or schedule.place_of(reach) == (index << schedule.block_bits) | offset

  unfold schedule.step_of(reach)
  unfold schedule.group_of(reach)
  exclusive_or(block, schedule.shuffle(group), schedule.step_bits)
  prove offset == Int(reach).floor_mod(schedule.block_size())
  prove schedule.place_of(reach) == (index << schedule.block_bits) + offset

  if index < 1 << 32 { or_adds(index, offset, schedule.block_bits) }
}

proof fn block_in_bits(schedule: Schedule, step: Int, group: Int) {
  require 0 <= step < schedule.step_count(), 0 <= group < schedule.groups

  spec first = ((group << schedule.step_bits) | (step ^ Int(schedule.shuffle(u32(group)))))
    << schedule.block_bits
  claim schedule.first_in(step, group) == min(first, Int(schedule.reach_count))
  claim schedule.end_in(step, group)
    == min(first + schedule.block_size(), Int(schedule.reach_count))

  swapping_undoes_itself(schedule, step, group)
  or_adds(group, schedule.swapped(step, group), schedule.step_bits)
}

proof fn digits(high: Int, low: Int, bits: Int) {
  require 0 <= bits <= 16, 0 <= low < 1 << bits
  claim ((high << bits) + low) >> bits == high
    and ((high << bits) + low).floor_mod(1 << bits) == low
}

proof fn made_of_digits(number: Int, bits: Int) {
  require 0 <= bits <= 16
  claim number == (number >> bits << bits) + number.floor_mod(1 << bits)
}

// A block has just the reaches that have its step and its group.
pub proof fn a_block_is_whole(schedule: Schedule, step: Int, group: Int) {
  require 0 <= step < schedule.step_count(), 0 <= group

  spec (first, end) = (schedule.first_in(step, group), schedule.end_in(step, group))
  claim 0 <= first <= end <= min(first + schedule.block_size(), Int(schedule.reach_count)),
    first == end or first % 64 == 0
  claim every reach in first..end {
    schedule.step_of(reach) == step
      and schedule.group_of(reach) == group
      and schedule.place_of(reach)
        == schedule.step_start(step) + schedule.group_start(group) + reach - first
  } by {
    digits(
      (group << schedule.step_bits) + schedule.swapped(step, group),
      reach - first,
      schedule.block_bits,
    )
    digits(group, schedule.swapped(step, group), schedule.step_bits)
  }

  swapping_undoes_itself(schedule, step, group)
}

pub proof fn a_reach_has_a_block(schedule: Schedule, reach: Int) {
  require schedule.covers(schedule.reach_count), 0 <= reach < schedule.reach_count

  spec (step, group) = (schedule.step_of(reach), schedule.group_of(reach))
  claim 0 <= step < schedule.step_count() and 0 <= group < schedule.groups
  claim schedule.first_in(step, group) <= reach < schedule.end_in(step, group)
  claim schedule.first_in(step, group) == reach - reach.floor_mod(schedule.block_size())
  claim schedule.end_in(step, group)
    == min(schedule.first_in(step, group) + schedule.block_size(), Int(schedule.reach_count))

  block = reach >> schedule.block_bits
  swapping_undoes_itself(schedule, block.floor_mod(schedule.step_count()), group)
  made_of_digits(reach, schedule.block_bits)
  made_of_digits(block, schedule.step_bits)
}

pub proof fn multiples_rise(low: Int, high: Int, size: Int) {
  require size >= 0
  claim low >= high or low * size + size <= high * size
}

pub proof fn steps_have_room(schedule: Schedule) {
  claim schedule.step_size() == schedule.group_start(schedule.groups)

  claim schedule.place_count() == schedule.step_start(schedule.step_count())
}

// Places come in the order of their steps, and then of their groups.
pub proof fn places_are_in_order(schedule: Schedule, reach: Int, step: Int, group: Int) {
  require schedule.covers(schedule.reach_count), 0 <= reach < schedule.reach_count

  spec place = schedule.place_of(reach)
  claim 0 <= place < schedule.place_count()
  claim (place < schedule.step_start(step)) == (schedule.step_of(reach) < step)
  claim (place < schedule.step_start(step) + schedule.step_size())
    == (schedule.step_of(reach) <= step)
  claim schedule.step_of(reach) != step
    or (place < schedule.step_start(step) + schedule.group_start(group))
      == (schedule.group_of(reach) < group)

  a_reach_has_a_block(schedule, reach)
  steps_have_room(schedule)
  unfold schedule.place_of(reach)
  (own_step, own_group) = (schedule.step_of(reach), schedule.group_of(reach))
  multiples_rise(own_group, schedule.groups, schedule.block_size())
  multiples_rise(own_group, group, schedule.block_size())
  multiples_rise(group, own_group, schedule.block_size())
  multiples_rise(own_step, schedule.step_count(), schedule.step_size())
  multiples_rise(step, own_step, schedule.step_size())
}

// The reach that has a place, or -1.
pub spec fn Schedule.reach_at(self, place: Int) -> Int {
  opaque

  claim result == -1 or (0 <= result < @reach_count and @place_of(result) == place)

  range_list(0, @reach_count).find_where(reach => @place_of(reach) == place) else -1
}

pub proof fn no_place_is_shared(schedule: Schedule, reach: Int) {
  require schedule.covers(schedule.reach_count), 0 <= reach < schedule.reach_count
  claim schedule.reach_at(schedule.place_of(reach)) == reach

  other = schedule.reach_at(schedule.place_of(reach))
  unfold schedule.reach_at(schedule.place_of(reach))
  prove range_list(0, schedule.reach_count)[reach] == reach and other != -1
  (step, group) = (schedule.step_of(reach), schedule.group_of(reach))
  places_are_in_order(schedule, reach, step, group)
  places_are_in_order(schedule, other, step, group)
  places_are_in_order(schedule, other, step, group + 1)
  a_reach_has_a_block(schedule, reach)
  a_reach_has_a_block(schedule, other)
}

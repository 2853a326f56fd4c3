// How the notes and the kept reaches stand for legs.

part of stretches

// What a stage has done in its first `steps` steps.
spec data Record {
  given: Network,
  schedule: Schedule,
  format: Format,
  steps: Int,
  origins: List<Int>,  // The old number of each reach that has been kept.
}

spec fn Record.is_valid(self) -> Bool {
  @schedule.covers(@given.size())
    and @given.size() <= sea
    and has_all_links(@given.downstream)
    and @format.kept_base == @schedule.place_count()
    and @format.kept_base + @given.size() <= @format.sea()
    and 0 <= @steps <= @schedule.step_count()
    and @origins.size <= @given.size()
}

spec fn Input.is_of(self, record: Record) -> Bool {
  record.is_valid()
    and @schedule == record.schedule
    and @format == record.format
    and @downstream == record.given.downstream
    and @areas == record.given.areas
    and census.are_singles(@singles, @downstream)
}

spec fn Record.spliced(self) -> [Bool] {
  opaque

  claim result.size == @given.size()
  claim every at, is_spliced in result {
    is_spliced == (@schedule.step_of(at) < @steps and not @origins.has(at))
  }

  range_list(0, @given.size()).map(at => @schedule.step_of(at) < @steps and not @origins.has(at))
}

// The reach that a target stands for, or the sea, or -1.
spec fn Record.owner(self, target: Int) -> Int {
  if target == @format.sea() { return sea }
  if target < @format.kept_base {
    @schedule.reach_at(target)
  } else {
    @origins.get(target - @format.kept_base) else -1
  }
}

spec fn Record.points(self, from: Int, target: Int, area: Int) -> Bool {
  opaque
  is_leg(@given, @spliced(), from, @owner(target), area)
}

spec fn Record.all_point(self, from: [Int], targets: [u32], areas: [Int]) -> Bool {
  from.size == targets.size == areas.size
    and every k, target in targets { @points(from[k], target, areas[k]) }
}

// A reach may be spliced with this note, which leads beyond the reach's own step.
spec fn Record.is_spliced_by(self, at: Int, note: Int) -> Bool {
  is_in_a_stretch(@given, at)
    and @points(at, @format.target_in(note), @format.area_in(note))
    and @format.target_in(note)
      >= @schedule.step_start(@schedule.step_of(at)) + @schedule.step_size()
}

spec fn Record.is_note(self, at: Int, note: Int) -> Bool {
  opaque
  if @origins.has(at) {
    @origins.get(note - @format.kept_base) == at
  } else {
    @is_spliced_by(at, note)
  }
}

spec fn Record.has_notes(self, notes: [Int]) -> Bool {
  opaque
  (every at in 0..@given.size() {
    @schedule.step_of(at) >= @steps
      or (notes.get(@schedule.place_of(at)) is some(note) and @is_note(at, note))
  })
    and every j, at in @origins {
      0 <= at < @given.size()
        and @schedule.step_of(at) < @steps
        and notes.get(@schedule.place_of(at)) == @format.kept_base + j
    }
}

spec fn Record.has_earlier(self, notes: [Int]) -> Bool {
  @is_valid() and notes.size == @schedule.step_start(@steps) and @has_notes(notes)
}

proof fn it_starts_well(record: Record, notes: [Int]) {
  require record.steps == 0, record.origins.is_empty(), record.schedule.covers(record.given.size())
  claim record.has_notes(notes) and record.has_kept([], [0])
}

proof fn only_earlier_notes_matter(record: Record, notes: [Int], others: [Int]) {
  spec start = record.schedule.step_start(record.steps)

  require record.is_valid(),
    record.has_notes(notes),
    0 <= start <= min(notes.size, others.size),
    notes[..start] == others[..start]

  claim record.has_notes(others)

  prove every at in 0..record.given.size() {
    record.schedule.step_of(at) >= record.steps
      or notes.get(record.schedule.place_of(at)) == others.get(record.schedule.place_of(at))
  } by {
    places_are_in_order(record.schedule, at, record.steps, 0)
  }
}

// Notes.

spec fn Format.target_in(self, note: Int) -> Int {
  opaque

  claim result >= 0

  note.floor_mod(1 << @target_bits)
}

spec fn Format.area_in(self, note: Int) -> Int {
  opaque
  note >> @target_bits
}

spec fn Format.note(self, area: Int, target: u32) -> Int { (area << @target_bits) | target }

proof fn a_note_reads_back(format: Format, area: Int, target: u32) {
  spec most = Int.max_value() >> format.target_bits

  require -most <= area <= most, target <= format.sea()

  spec note = format.note(area, target)
  claim Int.min_value() <= note <= Int.max_value()
      and format.target_in(note) == target
      and format.area_in(note) == area by {
    cases format.target_bits
  }
}

proof fn a_target_is_a_note(format: Format, target: Int) {
  require 0 <= target <= format.sea()
  claim format.target_in(target) == target and format.area_in(target) == 0
}

proof fn a_link_points(record: Record, at: Int) {
  require record.is_valid(), 0 <= at < record.given.size()

  spec next = record.given.downstream[at]
  spec target = if next == sea { Int(record.format.sea()) } else { record.schedule.place_of(next) }
  claim record.points(at, target, record.given.areas[at])

  legs.a_link_is_a_leg(record.given, record.spliced(), at)
  if next != sea {
    places_are_in_order(record.schedule, next, 0, 0)
    no_place_is_shared(record.schedule, next)
  }
}

proof fn a_target_has_an_owner(record: Record, from: Int, target: Int, area: Int) {
  require record.is_valid(), record.points(from, target, area)
  claim record.owner(target) >= 0 and target <= record.format.sea()
  claim is_leg(record.given, record.spliced(), from, record.owner(target), area)
  claim record.given.drains(from) == record.given.drains(record.owner(target))

  legs.a_leg_follows_the_water(record.given, record.spliced(), from, record.owner(target), area)
}

// Reading the note at a target takes a leg past a spliced reach, or gives a kept one its number.
proof fn one_move(record: Record, notes: [Int], from: Int, target: u32, area: Int) {
  require record.has_earlier(notes), record.points(from, target, area), target < notes.size

  spec note = notes[target]
  claim record.points(from, record.format.target_in(note), area + record.format.area_in(note))
    and record.format.target_in(note) > target

  Record { given, schedule, format, .. } = record
  steps_have_room(schedule)
  prove target < format.kept_base
  a_target_has_an_owner(record, from, target, area)
  by = record.owner(target)
  places_are_in_order(schedule, by, record.steps, 0)
  places_are_in_order(schedule, by, schedule.step_of(by), 0)
  unfold record.is_note(by, note)
  if record.origins.has(by) {
    a_target_is_a_note(format, note)
  } else {
    legs.legs_join(
      given,
      record.spliced(),
      from,
      by,
      record.owner(format.target_in(note)),
      area,
      format.area_in(note),
    )
  }
}

spec fn is_listed(moving: [u16], start: Int, end: Int, at: Int) -> Bool {
  any i in start..end { 0 <= i < moving.size and moving[i] == at }
}

// One block's step.

spec fn are_onto(flags: [u8], downstream: [u32], marked: [u64]) -> Bool {
  flags.size == downstream.size
    and every k, next in downstream { flags[k] == 0 or (next != sea and marks.has(marked, next)) }
}

spec fn are_in_order(block: [Kept], size: Int) -> Bool {
  (every reach in block { reach.offset < size }) and every j in 0..block.size {
    every i in 0..j { block[i].offset < block[j].offset }
  }
}

spec fn stays(block: [Kept], offset: Int) -> Bool { block.any(reach => reach.offset == offset) }

spec fn Record.is_block(self, first: Int, block: [Kept], notes: [Int]) -> Bool {
  opaque

  claim not result or are_in_order(block, notes.size)

  are_in_order(block, notes.size)
    and (every reach in block { @points(first + reach.offset, reach.target, reach.area) })
    and every k, note in notes { stays(block, k) or @is_spliced_by(first + k, note) }
}

proof fn it_is_spliced(record: Record, singles: [u64], at: Int, target: u32, area: Int) {
  spec (given, format, schedule) = (record.given, record.format, record.schedule)
  spec most = Int.max_value() >> format.target_bits

  require record.is_valid(),
    census.are_singles(singles, given.downstream),
    0 <= at < given.size(),
    record.points(at, target, area)
  require marks.has(singles, at),
    given.downstream[at] != sea,
    marks.has(singles, given.downstream[at]),
    -most <= area <= most
  require schedule.step_of(at) == record.steps,
    target >= schedule.step_start(record.steps) + schedule.step_size()

  claim Int.min_value() <= format.note(area, target) <= Int.max_value()
    and record.is_spliced_by(at, format.note(area, target))

  ledgers.counts_links(given.downstream, at, given.size())
  a_target_has_an_owner(record, at, target, area)
  a_note_reads_back(format, area, target)
}

// One step's blocks. Their notes start with the step's.

spec fn Record.first_in(self, group: Int) -> Int { @schedule.first_in(@steps, group) }

spec fn Record.size_of(self, group: Int) -> Int {
  @schedule.end_in(@steps, group) - @first_in(group)
}

spec fn Record.notes_of(self, group: Int, notes: [Int]) -> [Int] {
  start = @schedule.group_start(group).clamp(0, notes.size)
  notes[start..(start + @size_of(group)).clamp(start, notes.size)]
}

spec fn Record.has_block(self, group: Int, block: [Kept], notes: [Int]) -> Bool {
  @notes_of(group, notes).size == @size_of(group)
    and @size_of(group) <= @schedule.block_size()
    and @is_block(@first_in(group), block, @notes_of(group, notes))
}

spec fn Record.are_blocks(self, stayed: [List<Kept>], notes: [Int]) -> Bool {
  stayed.size == @schedule.groups
    and every group, block in stayed { @has_block(group, block, notes) }
}

spec fn is_numbered(
  block: [Kept],
  first_target: Int,
  start: Int,
  size: Int,
  was: [Int],
  notes: [Int],
) -> Bool {
  0 <= start <= start + size <= notes.size
    and was.size == notes.size
    and (every k, reach in block { notes.get(start + reach.offset) == first_target + k })
    and every at in 0..size { stays(block, at) or notes[start + at] == was[start + at] }
}

spec fn are_running_totals(kept_before: [Int], kept: [List<Kept>]) -> Bool {
  kept_before.size == kept.size + 1
    and kept_before[0] == 0
    and every k, block in kept { kept_before[k + 1] == kept_before[k] + block.size }
}

proof fn kept_before_rises(kept_before: [Int], kept: [List<Kept>]) {
  require are_running_totals(kept_before, kept)
  claim every j in 0..kept_before.size {
    every i in 0..j { kept_before[i] <= kept_before[j] }
  }
}

// The block that has a kept reach, by its new number.
spec fn block_of(kept_before: [Int], j: Int, end: Int) -> Int {
  claim if 0 <= end < kept_before.size and kept_before[0] <= j < kept_before[end] {
    0 <= result < end and kept_before[result] <= j < kept_before[result + 1]
  }

  if not 0 < end < kept_before.size { return 0 }
  if kept_before[end - 1] <= j { end - 1 } else { block_of(kept_before, j, end - 1) }
}

spec fn Record.is_kept(self, block: [Kept], start: Int) -> Bool {
  0 <= start
    and start + block.size <= @origins.size
    and every k, reach in block { @points(@origins[start + k], reach.target, reach.area) }
}

spec fn Record.has_kept(self, kept: [List<Kept>], kept_before: [Int]) -> Bool {
  opaque

  claim not result
    or (are_running_totals(kept_before, kept) and kept_before[kept.size] == @origins.size)

  are_running_totals(kept_before, kept)
    and kept_before[kept.size] == @origins.size
    and every k, block in kept { @is_kept(block, kept_before[k]) }
}

// The origins, once the first `count` blocks of this step have been added.
spec fn Record.origins_with(self, stayed: [List<Kept>], count: Int) -> [Int] {
  if not 0 < count <= stayed.size { return @origins }
  @origins_with(stayed, count - 1)
    + stayed[count - 1].map(reach => @first_in(count - 1) + reach.offset)
}

spec fn Record.after(self, stayed: [List<Kept>]) -> Record {
  Record { ..self, steps: @steps + 1, origins: @origins_with(stayed, stayed.size) }
}

// `starts` has the new number of each block's first kept reach.
spec fn Record.are_starts(self, stayed: [List<Kept>], starts: [Int]) -> Bool {
  starts.size == stayed.size + 1
    and starts[0] == @origins.size
    and every k, block in stayed { starts[k + 1] == starts[k] + block.size }
}

spec fn Record.lists(
  self,
  origins: [Int],
  stayed: [List<Kept>],
  starts: [Int],
  count: Int,
) -> Bool {
  0 <= count <= stayed.size
    and starts.size == stayed.size + 1
    and origins.size == starts[count]
    and @origins.is_prefix_of(origins)
    and every group in 0..count {
      @origins.size <= starts[group] and every k, reach in stayed[group] {
        origins.get(starts[group] + k) == @first_in(group) + reach.offset
      }
    }
}

proof fn origins_are_listed(record: Record, stayed: [List<Kept>], starts: [Int], count: Int) {
  require record.are_starts(stayed, starts), 0 <= count <= stayed.size
  decreases count
  claim record.lists(record.origins_with(stayed, count), stayed, starts, count)

  if count > 0 { origins_are_listed(record, stayed, starts, count - 1) }
}

proof fn a_step_is_numbered(
  record: Record,
  kept: [List<Kept>],
  stayed: [List<Kept>],
  kept_before: [Int],
  notes: [Int],
) {
  require record.are_blocks(stayed, notes),
    are_running_totals(kept_before, kept + stayed),
    kept_before[kept.size] == record.origins.size
  claim record.are_starts(stayed, kept_before[kept.size..])
  claim every block in stayed { are_in_order(block, record.schedule.block_size()) }
}

// A step has been taken: `spliced` has its notes before the kept reaches were numbered, and `notes`
// after.
spec fn Record.is_step(
  self,
  next: Record,
  stayed: [List<Kept>],
  starts: [Int],
  spliced: [Int],
  notes: [Int],
) -> Bool {
  @is_valid()
    and @steps < @schedule.step_count()
    and next == Record { ..self, steps: @steps + 1, origins: next.origins }
    and (every at in @origins { 0 <= at < @given.size() and @schedule.step_of(at) < @steps })
    and @are_starts(stayed, starts)
    and @lists(next.origins, stayed, starts, stayed.size)
    and @are_blocks(stayed, spliced)
    and every group, block in stayed {
      is_numbered(
        block,
        @format.kept_base + starts[group],
        @schedule.group_start(group),
        @schedule.block_size(),
        spliced,
        notes,
      )
    }
}

proof fn a_new_origin(
  record: Record,
  next: Record,
  stayed: [List<Kept>],
  starts: [Int],
  spliced: [Int],
  notes: [Int],
  j: Int,
) {
  require record.is_step(next, stayed, starts, spliced, notes),
    record.origins.size <= j < next.origins.size

  spec (schedule, at) = (record.schedule, next.origins[j])
  claim 0 <= at < record.given.size() and schedule.step_of(at) == record.steps
  claim notes.get(schedule.place_of(at) - schedule.step_start(record.steps))
    == record.format.kept_base + j

  group = block_of(starts, j, stayed.size)
  reach = stayed[group][j - starts[group]]
  prove record.has_block(group, stayed[group], spliced) and reach.offset < record.size_of(group)
  prove next.origins.get(starts[group] + (j - starts[group]))
    == record.first_in(group) + reach.offset
  a_block_is_whole(schedule, record.steps, group)
}

spec fn Record.leads_to(self, next: Record) -> Bool {
  @is_valid()
    and next == Record { ..self, steps: @steps + 1, origins: next.origins }
    and @origins.is_prefix_of(next.origins)
    and every j, at in next.origins { j < @origins.size or @schedule.step_of(at) == @steps }
}

proof fn it_still_points(record: Record, next: Record, from: Int, target: Int, area: Int) {
  require record.leads_to(next), record.points(from, target, area)
  claim next.points(from, target, area)

  a_target_has_an_owner(record, from, target, area)

  legs.a_leg_lasts(record.given, record.spliced(), next.spliced(), from, record.owner(target), area)
}

proof fn a_new_note(
  record: Record,
  next: Record,
  stayed: [List<Kept>],
  starts: [Int],
  spliced: [Int],
  notes: [Int],
  at: Int,
) {
  require record.is_step(next, stayed, starts, spliced, notes), record.leads_to(next)
  require 0 <= at < record.given.size(), record.schedule.step_of(at) == record.steps

  spec schedule = record.schedule
  claim notes.get(schedule.place_of(at) - schedule.step_start(record.steps)) is some(note)
    and next.is_note(at, note)

  group = schedule.group_of(at)
  a_reach_has_a_block(schedule, at)
  a_block_is_whole(schedule, record.steps, group)
  (block, offset) = (stayed[group], at - record.first_in(group))
  prove record.has_block(group, block, spliced)
  prove is_numbered(
    block,
    record.format.kept_base + starts[group],
    schedule.group_start(group),
    schedule.block_size(),
    spliced,
    notes,
  )
  own = notes[schedule.group_start(group) + offset]
  if next.origins.find_where(origin => origin == at) is some(j) {
    a_new_origin(record, next, stayed, starts, spliced, notes, j)
  } else {
    prove every k, reach in block { reach.offset != offset }

    unfold record.is_block(record.first_in(group), block, record.notes_of(group, spliced))
    prove own == record.notes_of(group, spliced)[offset] and record.is_spliced_by(at, own)
    it_still_points(record, next, at, record.format.target_in(own), record.format.area_in(own))
  }
}

proof fn origins_differ(record: Record, notes: [Int]) {
  require record.has_notes(notes)
  claim record.origins.size <= record.given.size()
  claim every j, at in record.origins {
    0 <= at < record.given.size()
      and record.schedule.step_of(at) < record.steps
      and every other in record.origins[..j] { other != at }
  }

  pigeonhole_in_range(record.origins, at => at, 0, record.given.size())
}

proof fn the_kept_still_point(
  record: Record,
  next: Record,
  kept: [List<Kept>],
  numbered: [Int],
  stayed: [List<Kept>],
  kept_before: [Int],
  spliced: [Int],
) {
  require record.leads_to(next),
    record.has_kept(kept, numbered),
    numbered.is_prefix_of(kept_before),
    are_running_totals(kept_before, kept + stayed)

  spec starts = kept_before[kept.size..]

  require record.lists(next.origins, stayed, starts, stayed.size),
    record.are_blocks(stayed, spliced)

  claim next.has_kept(kept + stayed, kept_before)

  prove every b, block in kept + stayed { next.is_kept(block, kept_before[b]) } by {
    prove every k, reach in block {
      next.points(next.origins[kept_before[b] + k], reach.target, reach.area)
    } by {
      it_still_points(record, next, next.origins[kept_before[b] + k], reach.target, reach.area)
    }
  }
}

proof fn a_step_is_taken(
  record: Record,
  before: [Int],
  spliced: [Int],
  notes: [Int],
  kept: [List<Kept>],
  numbered: [Int],
  stayed: [List<Kept>],
  kept_before: [Int],
) {
  spec start = record.schedule.step_start(record.steps)

  require record.is_valid(),
    record.steps < record.schedule.step_count(),
    record.has_notes(before),
    record.has_kept(kept, numbered)
  require 0 <= start <= before.size,
    before.size == spliced.size == notes.size,
    notes[..start] == before[..start]
  require numbered.is_prefix_of(kept_before),
    are_running_totals(kept_before, kept + stayed),
    record.are_blocks(stayed, spliced[start..])

  spec starts = kept_before[kept.size..]

  require record.are_starts(stayed, starts),
    every group, block in stayed {
      is_numbered(
        block,
        record.format.kept_base + starts[group],
        record.schedule.group_start(group),
        record.schedule.block_size(),
        spliced[start..],
        notes[start..],
      )
    }

  spec next = record.after(stayed)
  claim next.is_valid() and next.has_notes(notes) and next.has_kept(kept + stayed, kept_before)

  schedule = record.schedule
  origins_are_listed(record, stayed, starts, stayed.size)
  only_earlier_notes_matter(record, before, notes)
  prove every j, at in next.origins {
    j < record.origins.size
      or (0 <= at < record.given.size()
        and schedule.step_of(at) == record.steps
        and notes.get(schedule.place_of(at)) == record.format.kept_base + j)
  } by {
    a_new_origin(record, next, stayed, starts, spliced[start..], notes[start..], j)
  }

  prove record.leads_to(next)
  prove every at in 0..record.given.size() {
    schedule.step_of(at) > record.steps
      or (notes.get(schedule.place_of(at)) is some(note) and next.is_note(at, note))
  } by {
    if schedule.step_of(at) == record.steps {
      a_new_note(record, next, stayed, starts, spliced[start..], notes[start..], at)
    }
  }

  origins_differ(next, notes)
  the_kept_still_point(record, next, kept, numbered, stayed, kept_before, spliced[start..])
}

// The remainder.

pub spec fn Stage.given(self) -> Network { @record.given }

spec fn Stage.has_finished(self) -> Bool {
  @record.is_valid()
    and @record.schedule == @schedule
    and @record.format == @format
    and @record.steps == @schedule.step_count()
    and @notes.size == @format.kept_base + @record.given.size()
}

pub spec fn Stage.is_contracted(self) -> Bool {
  @has_finished() and @record.has_notes(@notes) and @record.has_kept(@kept, @kept_before)
}

proof fn a_kept_block(stage: Stage, block: Int) {
  require stage.is_contracted(), 0 <= block < stage.kept.size
  claim stage.record.has_earlier(stage.notes[..stage.format.kept_base])
    and stage.record.is_kept(stage.kept[block], stage.kept_before[block])

  only_earlier_notes_matter(stage.record, stage.notes, stage.notes[..stage.format.kept_base])
}

spec fn Record.are_ends(self, ends: Ends, kept_before: [Int], block: Int) -> Bool {
  opaque

  claim not result
    or (0 <= block < kept_before.size - 1
      and ends.targets.size == ends.areas.size == kept_before[block + 1] - kept_before[block])

  0 <= block < kept_before.size - 1
    and 0 <= kept_before[block] <= kept_before[block + 1] <= @origins.size
    and @all_point(@origins[kept_before[block]..kept_before[block + 1]], ends.targets, ends.areas)
    and every target in ends.targets { target >= @format.kept_base }
}

spec fn are_linked(format: Format, targets: [u32], downstream: [u32], start: Int) -> Bool {
  0 <= start and every k, end in targets {
    start + k < downstream.size
      and downstream[start + k]
        == if end == format.sea() { Int(sea) } else { Int(end) - format.kept_base }
  }
}

spec fn are_copied(from: [Int], areas: [Int], start: Int) -> Bool {
  every k, area in from { areas.get(start + k) == area }
}

// It has handed on this smaller network, and needs only its totals.
pub spec fn Stage.awaits(self, rest: Network) -> Bool {
  opaque

  claim not result or (has_all_links(rest.downstream) and rest.size() <= sea)

  @has_finished()
    and @record.has_notes(@notes)
    and legs.is_remainder(@record.given, @record.spliced(), @record.origins, rest)
    and are_copied(rest.areas, @notes, @format.kept_base)
}

proof fn it_is_handed_on(
  stage: Stage,
  before: [Int],
  ends: [Ends],
  downstream: [u32],
  areas: [Int],
) {
  spec (record, kept_before, base) = (stage.record, stage.kept_before, stage.format.kept_base)

  require stage.has_finished(),
    record.has_notes(before),
    before.size == stage.notes.size,
    before[..base] == stage.notes[..base]
  require are_copied(areas, stage.notes, base),
    kept_before.size == ends.size + 1,
    kept_before[0] == 0
  require downstream.size == areas.size == record.origins.size == kept_before[ends.size]
  require every block, one in ends {
    record.are_ends(one, kept_before, block)
      and are_linked(stage.format, one.targets, downstream, kept_before[block])
      and are_copied(one.areas, areas, kept_before[block])
  }

  claim stage.awaits(Network { downstream, areas })

  only_earlier_notes_matter(record, before, stage.notes)
  prove every at in 0..record.given.size() { record.schedule.step_of(at) < record.steps } by {
    a_reach_has_a_block(record.schedule, at)
  }

  prove every j, to in downstream {
    (to == sea or to < record.origins.size)
      and is_leg(
        record.given,
        record.spliced(),
        record.origins[j],
        record.origins.get(to) else sea,
        areas[j],
      )
  } by {
    block = block_of(kept_before, j, ends.size)
    k = j - kept_before[block]
    a_target_has_an_owner(record, record.origins[j], ends[block].targets[k], areas[j])
  }
}

// The replay.

spec fn Record.is_replayable(self, notes: [Int]) -> Bool {
  @is_valid()
    and @steps == @schedule.step_count()
    and @has_notes(notes)
    and notes.size == @format.kept_base + @given.size()
    and is_sound(@given.downstream)
    and legs.may_splice(@given, @spliced())
}

// A spliced reach's leg leads to a later step or a kept reach, so no loop can be spliced away.
proof fn a_loop_survives(record: Record, notes: [Int], at: Int) {
  require record.is_valid(), record.steps == record.schedule.step_count(), record.has_notes(notes)
  require every origin in record.origins { record.given.drains(origin) }
  require 0 <= at < record.given.size()
  decreases max(record.steps - record.schedule.step_of(at), 0)
  claim record.given.drains(at) and (record.origins.has(at) or is_in_a_stretch(record.given, at))

  Record { schedule, format, .. } = record
  a_reach_has_a_block(schedule, at)
  note = notes[schedule.place_of(at)]
  unfold record.is_note(at, note)
  if not record.origins.has(at) {
    target = format.target_in(note)
    a_target_has_an_owner(record, at, target, format.area_in(note))
    drainage.flows_on(record.given.downstream, sea, sea)
    if target < format.kept_base {
      places_are_in_order(schedule, record.owner(target), schedule.step_of(at), 0)
      a_loop_survives(record, notes, record.owner(target))
    }
  }
}

proof fn it_can_be_replayed(stage: Stage, rest: Network, kept_totals: [Int]) {
  require stage.awaits(rest)

  spec record = stage.record
  claim stage.has_finished()
  claim if rest.has_totals(kept_totals) {
    record.is_replayable(stage.notes)
      and kept_totals.size == record.origins.size
      and every j, at in record.origins {
        stage.notes.get(stage.format.kept_base + j) == kept_totals[j] - inflow_of(record.given, at)
      }
  }

  if rest.has_totals(kept_totals) {
    legs.the_kept_reaches_drain(record.given, record.spliced(), record.origins, rest)
    prove every at in 0..record.given.size() {
      record.given.drains(at) and (record.origins.has(at) or is_in_a_stretch(record.given, at))
    } by {
      a_loop_survives(record, stage.notes, at)
    }

    legs.the_remainder_keeps_the_land(record.given, record.spliced(), record.origins, rest)
  }
}

// The kept reaches have their inflows, and so do the places from this step on.
spec fn Record.is_replayed(self, step: Int, notes: [Int], inflows: [Int]) -> Bool {
  opaque
  (every j, at in @origins { inflows.get(@format.kept_base + j) == inflow_of(@given, at) })
    and every at in 0..@given.size() {
      place = @schedule.place_of(at)
      if @schedule.step_of(at) >= step {
        inflows.get(place) == inflow_of(@given, at)
      } else {
        inflows.get(place) == notes.get(place)
      }
    }
}

proof fn the_replay_starts(record: Record, notes: [Int], inflows: [Int]) {
  spec base = record.format.kept_base

  require record.is_replayable(notes), inflows.size == notes.size, inflows[..base] == notes[..base]
  require every j, at in record.origins { inflows.get(base + j) == inflow_of(record.given, at) }

  claim record.is_replayed(record.steps, notes, inflows)

  prove every at in 0..record.given.size() {
    record.schedule.step_of(at) < record.steps
      and inflows.get(record.schedule.place_of(at)) == notes.get(record.schedule.place_of(at))
  } by {
    places_are_in_order(record.schedule, at, 0, 0)
  }
}

spec fn Format.replayed(self, note: Int, later: [Int], base: Int) -> Int? {
  (try later.get(@target_in(note) - base)) - @area_in(note)
}

spec fn is_block_replayed(
  schedule: Schedule,
  format: Format,
  step: Int,
  group: Int,
  was: [Int],
  notes: [Int],
  later: [Int],
  base: Int,
) -> Bool {
  start = schedule.group_start(group)
  every at in start..start + schedule.end_in(step, group) - schedule.first_in(step, group) {
    0 <= at < min(was.size, notes.size) and format.replayed(was[at], later, base) == notes[at]
  }
}

spec fn is_step_replayed(
  schedule: Schedule,
  format: Format,
  step: Int,
  was: [Int],
  notes: [Int],
  later: [Int],
) -> Bool {
  was.size == notes.size and every at in 0..schedule.reach_count {
    place = schedule.place_of(at)
    schedule.step_of(at) > step
      or (0 <= place < notes.size
        and if schedule.step_of(at) == step {
          format.replayed(was[place], later, notes.size) == notes[place]
        } else {
          was[place] == notes[place]
        })
  }
}

proof fn its_blocks_are_replayed(
  schedule: Schedule,
  format: Format,
  step: Int,
  was: [Int],
  notes: [Int],
  later: [Int],
) {
  spec start = schedule.step_start(step)

  require schedule.covers(schedule.reach_count), 0 <= step < schedule.step_count(), 0 <= start
  require was.size == notes.size == start + schedule.step_size(), was[..start] == notes[..start]
  require every group in 0..schedule.groups {
    is_block_replayed(
      schedule,
      format,
      step,
      group,
      was[start..],
      notes[start..],
      later,
      notes.size,
    )
  }

  claim is_step_replayed(schedule, format, step, was, notes, later)

  prove every at in 0..schedule.reach_count {
    place = schedule.place_of(at)
    schedule.step_of(at) > step
      or (0 <= place < notes.size
        and if schedule.step_of(at) == step {
          format.replayed(was[place], later, notes.size) == notes[place]
        } else {
          was[place] == notes[place]
        })
  } by {
    places_are_in_order(schedule, at, step, 0)
    a_reach_has_a_block(schedule, at)
    if schedule.step_of(at) == step {
      prove is_block_replayed(
        schedule,
        format,
        step,
        schedule.group_of(at),
        was[start..],
        notes[start..],
        later,
        notes.size,
      )
    }
  }
}

proof fn a_note_is_replayed(record: Record, step: Int, notes: [Int], inflows: [Int], at: Int) {
  spec (schedule, format) = (record.schedule, record.format)

  require record.is_replayable(notes),
    record.is_replayed(step + 1, notes, inflows),
    0 <= at < record.given.size(),
    schedule.step_of(at) == step

  claim notes.get(schedule.place_of(at)) is some(note)
    and inflows.get(format.target_in(note)) == inflow_of(record.given, at) + format.area_in(note)

  a_reach_has_a_block(schedule, at)
  unfold record.has_notes(notes)
  own = notes[schedule.place_of(at)]
  unfold record.is_note(at, own)
  target = format.target_in(own)
  if record.origins.has(at) {
    a_target_is_a_note(format, own)
  } else {
    a_target_has_an_owner(record, at, target, format.area_in(own))
    legs.a_splice_keeps_the_land(
      record.given,
      record.spliced(),
      at,
      record.owner(target),
      format.area_in(own),
    )
    if target < format.kept_base { places_are_in_order(schedule, record.owner(target), step, 0) }
  }
}

proof fn a_step_is_replayed(record: Record, step: Int, notes: [Int], was: [Int], inflows: [Int]) {
  spec schedule = record.schedule
  spec end = schedule.step_start(step + 1)

  require record.is_replayable(notes),
    record.is_replayed(step + 1, notes, was),
    0 <= step < record.steps
  require 0 <= end <= was.size, was.size == inflows.size, was[end..] == inflows[end..]
  require is_step_replayed(schedule, record.format, step, was[..end], inflows[..end], was[end..])

  claim record.is_replayed(step, notes, inflows)

  prove every at in 0..record.given.size() {
    place = schedule.place_of(at)
    if schedule.step_of(at) >= step {
      inflows.get(place) == inflow_of(record.given, at)
    } else {
      inflows.get(place) == notes.get(place)
    }
  } by {
    if schedule.step_of(at) == step { a_note_is_replayed(record, step, notes, was, at) }
  }
}

proof fn places_in_a_row(schedule: Schedule, k: Int) {
  spec first = k * schedule.block_size()

  require schedule.covers(schedule.reach_count),
    0 <= k < Int(schedule.reach_count).ceil_div(schedule.block_size())

  claim every at in first..min(first + schedule.block_size(), Int(schedule.reach_count)) {
    schedule.place_of(at) == schedule.place_of(first) + at - first
  }

  a_reach_has_a_block(schedule, first)
  a_block_is_whole(schedule, schedule.step_of(first), schedule.group_of(first))
}

proof fn the_replay_ends(record: Record, notes: [Int], inflows: [Int], totals: [Int]) {
  spec given = record.given

  require record.is_replayable(notes),
    record.is_replayed(0, notes, inflows),
    totals.size == given.size()
  require every at, total in totals {
    inflows.get(record.schedule.place_of(at)) == total - given.areas[at]
  }

  claim given.has_totals(totals)

  unfold record.is_replayed(0, notes, inflows)
  drainage.true_totals_balance(given.downstream, given.areas)
  prove every at, total in totals { total == given.totals()[at] }
}

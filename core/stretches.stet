// The stage for a network that's mostly long stretches, and is numbered at random.
//
// It's one round, in which each reach has one chance to be spliced out. The hash picks the step at
// which it tries, and it stays if its downstream neighbour has the same step. So no two neighbours
// go together, and yet nearly all of a stretch goes in the round.
//
// There are no letters. A reach writes only its own note, and doesn't learn that it flows somewhere
// else until its own step, when it reads the notes of the earlier ones.
//
// A reach's *inflow* is its total less its own area. A reach is spliced only if its downstream
// neighbour has no other tributary, so the replay finds its inflow by subtracting from that one's.
//
// The proofs read each note as a leg in legs.stet's model. They keep what's been done in a Record.

part proofs/stretches

import parallel
import ./census
import ./drainage { Network, has_all_links, is_sound }
import ./ledgers
import ./legs { inflow_of, is_in_a_stretch, is_leg }
import ./marks
import ./reach { sea }
import ./remainder { Remainder }
import ./schedule {
  Schedule, a_block_is_whole, a_reach_has_a_block, multiples_rise, no_place_is_shared,
  places_are_in_order, steps_have_room,
}
import ./setback { Setback, minus, plus }

// A note is one number. Its low bits are a target, and the rest are the area that's picked up on
// the way there. A target is the place of a note, the sea, or `kept_base` plus a reach's number in
// the remainder. A kept reach's note just targets its own new number.
data Format { target_bits: Int where 1 <= it <= 32, kept_base: u32 }

inline fn Format.sea(self) -> u32 { u32.max_value() >> (32 - @target_bits) }

inline fn Format.target(self, note: Int) -> u32 {
  claim result == @target_in(note)

  u32(note & @sea())
}

inline fn Format.area(self, note: Int) -> Int {
  claim result == @area_in(note)

  note >> @target_bits
}

// A reach that stays. Its area includes those of the spliced reaches that it has flowed past.
data Kept { area: Int, target: u32, offset: u16 }

pub type Stage {
  schedule: Schedule,
  format: Format,
  notes: List<Int>,        // By place, and then room for each kept reach's inflow.
  kept: List<List<Kept>>,  // By block, in the order of their places.
  kept_before: List<Int>,  // How many reaches were kept before each block, and then in all.
  record: ProofOnly<Record>,
}

// Whether every target fits in 32 bits, as it does up to about two billion reaches.
pub fn can_number(schedule: Schedule) -> Bool { 2 * schedule.place_count() < sea }

// `singles` marks the reaches that have exactly one tributary.
pub fn contract(schedule: Schedule, singles: [u64], downstream: [u32], areas: [Int]) -> Stage
    fails Setback {
  require downstream.size == areas.size, can_number(schedule)
  proved require schedule.covers(areas.size),
    has_all_links(downstream),
    census.are_singles(singles, downstream)
  claim if succeeds {
    result.is_contracted() and result.given() == Network { downstream, areas }
  }

  kept_base = u32(schedule.place_count())
  format = Format { target_bits: u64(kept_base + areas.size).bit_width(), kept_base }
  var notes = List.filled(kept_base + areas.size, 0)
  var kept = List<List<Kept>>(), kept_before: List<Int> = [0]
  var record: ProofOnly<Record> = proof_only(
    Record { given: Network { downstream, areas }, schedule, format, steps: 0, origins: [] }
  )
  proof it_starts_well(record, notes)
  input = Input { schedule, format, singles, downstream, areas }
  for step in 0..schedule.step_count() {
    invariant input.is_of(record) and record.steps == step and notes.size == kept_base + areas.size
    invariant record.has_notes(notes) and record.has_kept(kept, kept_before)

    start = step * schedule.step_size()
    spec before = notes
    proof only_earlier_notes_matter(record, notes, notes[..start])
    stayed = splice_blocks(input, step, notes[..start], edit notes[start..], record)

    spec (spliced, numbered) = (notes, kept_before)
    first_block = kept.size
    for group, block in stayed {
      invariant numbered.is_prefix_of(kept_before)
        and are_running_totals(kept_before, kept + stayed[..group])

      kept_before.push(kept_before[first_block + group] + block.size)
    }

    proof a_step_is_numbered(record, kept, stayed, kept_before, spliced[start..])
    number_blocks(schedule, format, stayed, kept_before[first_block..], edit notes[start..])
    proof a_step_is_taken(record, before, spliced, notes, kept, numbered, stayed, kept_before)
    record = proof_only(record.after(stayed))
    kept.append(stayed)
  }

  Stage { schedule, format, notes, kept, kept_before, record }
}

type Input { schedule: Schedule, format: Format, singles: [u64], downstream: [u32], areas: [Int] }

// Takes one step, and returns the reaches that stay in each block. `notes` starts with the step's.
fn splice_blocks(
  input: Input,
  step: Int,
  earlier: [Int],
  edit notes: [Int],
  record: ProofOnly<Record>,
) -> List<List<Kept>> fails Setback {
  proved require input.is_of(record),
    step == record.steps,
    step < input.schedule.step_count(),
    record.has_earlier(earlier)
  claim if succeeds { record.are_blocks(result, notes) }

  schedule = input.schedule
  block_size = schedule.block_size()
  var stayed = List.filled(schedule.groups, List<Kept>())
  var is_set_back = setback.flags(schedule.groups)
  parallel.each_index(schedule.groups, group => {
    invariant if not is_set_back[..group].has(true) {
      every done in 0..group { record.has_block(done, stayed[done], notes) }
    }

    (first, end) = schedule.block(step, group)
    proof a_block_is_whole(schedule, step, group)

    edit own = notes.chunk(group, block_size)
    {
      stayed[group] = splice(input, earlier, first, edit own[..end - first], record)
    } catch _ {
      is_set_back[group] = true
    }
  })

  setback.fail_if_any(is_set_back)
  stayed
}

// Points the notes of the reaches that stayed at their numbers in the remainder.
fn number_blocks(
  schedule: Schedule,
  format: Format,
  stayed: [List<Kept>],
  kept_before: [Int],
  edit notes: [Int],
) {
  proved require kept_before.size > stayed.size,
    every block in stayed { are_in_order(block, schedule.block_size()) }
  claim every group, block in stayed {
    is_numbered(
      block,
      format.kept_base + kept_before[group],
      schedule.group_start(group),
      schedule.block_size(),
      old notes,
      notes,
    )
  }

  block_size = schedule.block_size()
  parallel.each_index(stayed.size, group => {
    invariant every at, note in notes { at < schedule.group_start(group) or note == old notes[at] }

    number_block(
      stayed[group],
      format.kept_base + kept_before[group],
      edit notes.chunk(group, block_size),
    )
  })
}

inline fn number_block(block: [Kept], first_target: Int, edit notes: [Int]) {
  claim if are_in_order(block, notes.size) {
    is_numbered(block, first_target, 0, notes.size, old notes, notes)
  }

  for k, reach in block { notes[reach.offset] = first_target + k }
}

pub fn Stage.kept_count(self) -> Size { @kept_before[@kept_before.size - 1] }
pub fn Stage.steps(self) -> Int { @schedule.step_count() }

// Writes the notes of a block's spliced reaches, and returns the others. A reach is spliced only if
// the reach that it flows into by now has a later step, or has been kept.
simd fn splice(
  input: Input,
  earlier: [Int],
  first: Int,
  edit notes: [Int],
  record: ProofOnly<Record>,
) -> List<Kept> fails Setback {
  proved require input.is_of(record),
    record.has_earlier(earlier),
    0 <= first,
    first + notes.size <= record.given.size()
  proved require notes.is_empty() or first % 64 == 0
  proved require every at in first..first + notes.size {
    input.schedule.step_of(at) == record.steps
  }

  claim if succeeds { record.is_block(first, result, notes) }

  proof unfold record.is_block(first, [], notes)
  if notes.is_empty() { return [] }
  Input { schedule, format, singles, .. } = input
  block = Block {
    downstream: input.downstream[first..first + notes.size],
    areas: input.areas[first..first + notes.size],
  }

  to_sea = format.sea()
  var targets =
    block.downstream.map(next => if next == sea { to_sea } else { schedule.place(next) })
  onto_singles = flowing_onto(singles, block)
  notes.copy_from(block.areas)
  prove every k, target in targets { record.points(first + k, target, notes[k]) } by {
    a_link_points(record, first + k)
  }

  follow(
    format,
    earlier,
    edit targets,
    edit notes,
    proof_only(range_list(first, first + notes.size)),
    record,
  )

  step_end = u32(earlier.size + schedule.step_size())
  outlasted = marks.of(targets, target => target >= step_end)
  most = Int.max_value() >> format.target_bits
  fitting = marks.of(notes, area => (area <= most) & (area >= -most))
  staying = List.filled_by(fitting.size, k => {
    ~(singles[first / 64 + k] & onto_singles[k] & outlasted[k] & fitting[k])
  })

  spec areas = notes
  prove every k in 0..notes.size {
    marks.has(staying, k)
      or (marks.has(singles, first + k)
        and marks.has(onto_singles, k)
        and marks.has(outlasted, k)
        and marks.has(fitting, k))
  }

  var kept = List<Kept>()
  kept.reserve_exact(marks.count(staying))
  for k in marks.offsets(staying) {
    invariant _rest.marks == staying and are_in_order(kept, min(_rest.done, notes.size))
    invariant every reach in kept {
      marks.has(staying, reach.offset)
        and reach.area == areas[reach.offset]
        and reach.target == targets[reach.offset]
    }

    invariant every at, note in notes {
      if at < _rest.done and marks.has(staying, at) { stays(kept, at) } else { note == areas[at] }
    }

    if k >= notes.size { continue }
    kept.push(Kept { area: replace(edit notes[k], 0), target: targets[k], offset: k })
  }

  spec left = notes
  for k, target in targets[..notes.size] {
    invariant every at, note in notes {
      note == if at < k { format.note(left[at], targets[at]) } else { left[at] }
    }

    notes[k] = (notes[k] << format.target_bits) | target
  }

  prove every k, note in notes { stays(kept, k) or record.is_spliced_by(first + k, note) } by {
    it_is_spliced(record, singles, first + k, targets[k], areas[k])
  }

  proof unfold record.is_block(first, kept, notes)
  kept
}

type Block { downstream: [u32], areas: [Int] }

// Marks the reaches of a block whose downstream neighbours are marked.
simd fn flowing_onto(marked: [u64], block: Block) -> List<u64> {
  claim every k, next in block.downstream {
    not marks.has(result, k) or (next != sea and marks.has(marked, next))
  }

  var flags = List<u8>.filled(block.downstream.size, 0)
  for start in 0..flags.size by 64 {
    invariant flags.size == block.downstream.size and are_onto(flags, block.downstream, marked)

    // The areas are needed next, and can arrive while this waits for the marks.
    for line in 0..8 { block.areas.prefetch(start + line * 8) }
    edit own = flags[start..min(start + 64, flags.size)]
    for k, next in block.downstream[start..start + own.size] {
      if next != sea { own[k] = u8((marked[next >> 6] >> (next & 63)) & 1) }
    }
  }

  marks.of(flags, flag => flag != 0)
}

// Moves each target on until it's past these notes, and adds the areas on the way. All of the
// targets move in turn, so that their cache misses overlap.
simd fn follow(
  format: Format,
  notes: [Int],
  edit targets: [u32],
  edit areas: [Int],
  from: ProofOnly<List<Int>>,
  record: ProofOnly<Record>,
) fails Setback {
  require targets.size == areas.size
  proved require format == record.format,
    record.has_earlier(notes),
    record.all_point(from, targets, areas)
  claim if succeeds {
    record.all_point(from, targets, areas) and every target in targets { target >= notes.size }
  }

  claim terminates

  written = u32(notes.size)
  var moving = List<u16>.filled(targets.size, 0), count = 0
  behind = marks.of(targets, target => target < written)
  for k in marks.offsets(behind) {
    invariant every at, target in targets {
      at >= _rest.done or target >= written or is_listed(moving, 0, count, at)
    }

    notes.prefetch(targets[k])
    moving[count] = k
    count += 1
  }

  // Each move is to a later step, so there are at most as many as there are steps.
  spec var floor = 0
  while count > 0 {
    decreases written - floor
    invariant record.all_point(from, targets, areas)
    invariant every at, target in targets {
      target >= written or (target >= floor and is_listed(moving, 0, count, at))
    }

    var still_moving = 0
    for i in 0..count {
      invariant 0 <= still_moving <= i
        and moving.size == targets.size
        and (i == 0 or floor < written)
      invariant every at, target in targets {
        target >= written
          or (target > floor and is_listed(moving, 0, still_moving, at))
          or (target >= floor and is_listed(moving, i, count, at))
      }

      k = moving[i]
      note = notes[targets[k]]
      proof one_move(record, notes, from[k], targets[k], areas[k])
      target = format.target(note)
      areas[k] = plus(areas[k], format.area(note))
      targets[k] = target
      notes.prefetch(min(target, written))
      moving[still_moving] = k
      still_moving += Int(target < written)
    }

    count = still_moving
    spec floor += 1
  }
}

// Where a block's kept reaches flow in the end, and their areas by then.
data Ends { targets: List<u32>, areas: List<Int> }

// Links each kept reach to the next one downstream.
pub fn Stage.remainder(edit self) -> Remainder fails Setback {
  proved require @is_contracted()
  claim @given() == (old self).given()
  claim if succeeds {
    result.downstream.size == result.areas.size == (old self).kept_count()
      and @awaits(result.network())
  }

  size = @kept_count()
  proof kept_before_rises(@kept_before, @kept)
  ends = @all_ends()
  @kept = []

  var downstream = parallel.filled_by(size, _ => sea), areas = parallel.filled_by(size, _ => 0)
  parallel.parts(edit downstream, @kept_before, (block, edit own) => {
    invariant every done in 0..block {
      are_linked(@format, ends[done].targets, downstream, @kept_before[done])
    }

    link(@format, ends[block].targets, edit own)
  })

  parallel.parts(edit areas, @kept_before, (block, edit own) => {
    invariant every done in 0..block { are_copied(ends[done].areas, areas, @kept_before[done]) }

    own.copy_from(ends[block].areas)
  })

  // The replay subtracts these from the kept reaches' totals.
  spec before = @notes
  @notes[@format.kept_base..][..size].parallel_each((k, edit area) => { area = areas[k] })
  proof it_is_handed_on(self, before, ends, downstream, areas)
  Remainder { downstream, areas }
}

fn Stage.all_ends(self) -> List<Ends> fails Setback {
  proved require @is_contracted()
  claim if succeeds {
    result.size == @kept.size
      and every block, one in result { @record.are_ends(one, @kept_before, block) }
  }

  var all = List.filled(@kept.size, Ends { targets: [], areas: [] })
  var is_set_back = setback.flags(@kept.size)
  parallel.each_index(@kept.size, block => {
    invariant if not is_set_back[..block].has(true) {
      every done in 0..block { @record.are_ends(all[done], @kept_before, done) }
    }

    { all[block] = @ends(block) } catch _ { is_set_back[block] = true }
  })

  setback.fail_if_any(is_set_back)
  all
}

fn Stage.ends(self, block: Int) -> Ends fails Setback {
  proved require @is_contracted(), 0 <= block < @kept.size
  claim if succeeds { @record.are_ends(result, @kept_before, block) }

  var targets = @kept[block].map(reach => reach.target)
  var areas = @kept[block].map(reach => reach.area)
  proof a_kept_block(self, block)
  from: ProofOnly<List<Int>> =
    proof_only(@record.origins[@kept_before[block]..@kept_before[block + 1]])
  follow(@format, @notes[..@format.kept_base], edit targets, edit areas, from, @record)
  Ends { targets, areas }
}

inline fn link(format: Format, targets: [u32], edit downstream: [u32]) {
  claim are_linked(format, targets, downstream, 0)

  for k, end in targets {
    downstream[k] = if end == format.sea() { sea } else { end - format.kept_base }
  }
}

// Takes the remainder's totals, and replays the steps backwards. Each note is replaced by
// its reach's inflow.
pub fn Stage.replay(
  take self,
  kept_totals: [Int],
  areas: [Int],
  rest: ProofOnly<Network>,
) -> List<Int> fails Setback {
  proved require @awaits(rest), areas == @given().areas
  spec is_ready = rest.has_totals(kept_totals)
  claim if succeeds and is_ready { (old self).given().has_totals(result) }

  proof it_can_be_replayed(self, rest, kept_totals)
  Stage { schedule, format, notes, record, .. } = take self
  spec written = notes
  var inflows = notes
  subtract_from(kept_totals, edit inflows[format.kept_base..format.kept_base + kept_totals.size])
  proof if is_ready { the_replay_starts(record, written, inflows) }

  for step in reverse 0..schedule.step_count() {
    invariant if is_ready { record.is_replayed(step, written, inflows) }

    step_end = (step + 1) * schedule.step_size()
    spec before = inflows
    replay_step(schedule, format, step, edit inflows[..step_end], inflows[step_end..])
    proof if is_ready { a_step_is_replayed(record, step, written, before, inflows) }
  }

  totals = add_own_areas(schedule, inflows, areas)
  proof if is_ready { the_replay_ends(record, written, inflows, totals) }
  totals
}

const chunk_size = 4096

fn subtract_from(totals: [Int], edit areas: [Int]) fails Setback {
  require totals.size == areas.size
  claim if succeeds {
    every k, left in areas { left == totals[k] - old areas[k] }
  }

  var is_set_back = setback.flags(areas.size.ceil_div(chunk_size))
  parallel.each_index(is_set_back.size, k => {
    invariant if not is_set_back[..k].has(true) {
      every at, area in areas { at >= k * chunk_size or area == totals[at] - old areas[at] }
    }

    edit own = areas.chunk_up_to(k, chunk_size)
    subtract_each(totals.chunk_up_to(k, chunk_size), edit own) catch _ { is_set_back[k] = true }
  })

  setback.fail_if_any(is_set_back)
}

fn subtract_each(totals: [Int], edit areas: [Int]) fails Setback {
  require totals.size == areas.size
  claim if succeeds {
    every k, left in areas { left == totals[k] - old areas[k] }
  }

  for k, total in totals { areas[k] = minus(total, areas[k]) }
}

// `notes` ends with this step's, and `later` has the inflows that come after those.
fn replay_step(schedule: Schedule, format: Format, step: Int, edit notes: [Int], later: [Int])
    fails Setback {
  proved require schedule.covers(schedule.reach_count), 0 <= step < schedule.step_count()
  proved require notes.size == schedule.step_start(step + 1)
  claim if succeeds {
    is_step_replayed(schedule, format, step, old notes, notes, later)
  }

  base = u32(notes.size)
  start = step * schedule.step_size()
  spec before = notes
  edit own_step = notes[start..]
  replay_blocks(schedule, format, step, edit own_step, later, base)
  proof its_blocks_are_replayed(schedule, format, step, before, notes, later)
}

fn replay_blocks(
  schedule: Schedule,
  format: Format,
  step: Int,
  edit notes: [Int],
  later: [Int],
  base: u32,
) fails Setback {
  claim if succeeds {
    every group in 0..schedule.groups {
      is_block_replayed(schedule, format, step, group, old notes, notes, later, base)
    }
  }

  block_size = schedule.block_size()
  var is_set_back = setback.flags(schedule.groups)
  parallel.each_index(schedule.groups, group => {
    invariant every at, note in notes { at < schedule.group_start(group) or note == old notes[at] }
    invariant if not is_set_back[..group].has(true) {
      every done in 0..group {
        is_block_replayed(schedule, format, step, done, old notes, notes, later, base)
      }
    }

    (first, end) = schedule.block(step, group)

    edit own = notes.chunk(group, block_size)
    replay_block(format, later, base, edit own[..end - first]) catch _ { is_set_back[group] = true }
  })

  setback.fail_if_any(is_set_back)
}

fn add_own_areas(schedule: Schedule, inflows: [Int], areas: [Int]) -> List<Int> fails Setback {
  proved require schedule.covers(areas.size)
  claim if succeeds {
    result.size == areas.size
      and every at, total in result { inflows.get(schedule.place_of(at)) == total - areas[at] }
  }

  block_size = schedule.block_size()
  var totals = List.filled(areas.size, 0)
  var is_set_back = setback.flags(areas.size.ceil_div(block_size))
  parallel.each_index(is_set_back.size, k => {
    invariant if not is_set_back[..k].has(true) {
      every at, total in totals {
        at >= k * block_size or inflows.get(schedule.place_of(at)) == total - areas[at]
      }
    }

    first = k * block_size
    edit own = totals.chunk_up_to(k, block_size)
    proof places_in_a_row(schedule, k)
    own_inflows = inflows[schedule.place(u32(first))..][..own.size]
    add_each(own_inflows, areas[first..first + own.size], edit own) catch _ {
      is_set_back[k] = true
    }
  })

  setback.fail_if_any(is_set_back)
  totals
}

fn add_each(inflows: [Int], areas: [Int], edit totals: [Int]) fails Setback {
  require inflows.size == areas.size == totals.size
  claim if succeeds {
    every k, total in totals { total == inflows[k] + areas[k] }
  }

  for k, area in areas { totals[k] = plus(inflows[k], area) }
}

const lookahead = 64

// `later` has the inflows for every target from `base` on.
simd fn replay_block(format: Format, later: [Int], base: u32, edit notes: [Int]) fails Setback {
  claim if succeeds {
    every k, inflow in notes { format.replayed(old notes[k], later, base) == inflow }
  }

  for note in notes.first_items(lookahead) { later.prefetch(Int(format.target(note)) - base) }
  for k in 0..notes.size {
    invariant every at, note in notes {
      if at < k {
        format.replayed(old notes[at], later, base) == note
      } else {
        note == old notes[at]
      }
    }

    if notes.get(k + lookahead) is some(note) { later.prefetch(Int(format.target(note)) - base) }
    notes[k] = minus(later[Int(format.target(notes[k])) - base], format.area(notes[k]))
  }
}

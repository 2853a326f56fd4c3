// The stage for a network that's mostly long stretches, and is numbered at random.
//
// It's one round, in which each reach has one chance to be spliced out. The hash picks the step at
// which it tries, and it stays if its downstream neighbour has the same step. So no two neighbours
// go together, and yet nearly all of a stretch goes in the round.
//
// There are no letters. A reach writes only its own note, and doesn't learn that it flows somewhere
// else until its own step, when it reads the notes of the earlier ones.
//
// A reach's *inflow* is its total less its own area. A reach is spliced only if its downstream
// neighbour has no other tributary, so the replay finds its inflow by subtracting from that one's.

import parallel
import ./marks
import ./reach { Remainder, Setback, minus, plus, sea }
import ./schedule { Schedule }

// A note is one number. Its low bits are a target, and the rest are the area that's picked up on
// the way there. A target is the place of a note, the sea, or `kept_base` plus a reach's number in
// the remainder. A kept reach's note just targets its own new number.
data Format { target_bits: Int where 1 <= it <= 32, kept_base: u32 }

inline fn Format.sea(self) -> u32 { u32.max_value() >> (32 - @target_bits) }
inline fn Format.target(self, note: Int) -> u32 { u32(note & @sea()) }
inline fn Format.area(self, note: Int) -> Int { note >> @target_bits }

// A reach that stays. Its area includes those of the spliced reaches that it has flowed past.
data Kept { area: Int, target: u32, offset: u16 }

pub type Stage {
  schedule: Schedule,
  format: Format,
  notes: List<Int>,        // By place, and then room for each kept reach's inflow.
  kept: List<List<Kept>>,  // By block, in the order of their places.
  kept_before: List<Int>,  // How many reaches were kept before each block, and then in all.
}

// Whether every target fits in 32 bits, as it does up to about two billion reaches.
pub fn can_number(schedule: Schedule) -> Bool { 2 * schedule.place_count() < sea }

// `singles` marks the reaches that have exactly one tributary.
pub fn contract(schedule: Schedule, singles: [u64], downstream: [u32], areas: [Int]) -> Stage
    fails Setback {
  require downstream.size == areas.size, can_number(schedule)

  kept_base = u32(schedule.place_count())
  format = Format { target_bits: u64(kept_base + areas.size).bit_width(), kept_base }
  var notes = List.filled(kept_base + areas.size, 0)
  var kept = List<List<Kept>>(), kept_before: List<Int> = [0]
  bounds = List.filled_by(schedule.groups + 1, group => group * schedule.block_size())
  for step in 0..schedule.step_count() {
    notes.edit_split(step * schedule.step_size(), (edit earlier, edit rest) => {
      stayed = parallel.map_parts(edit rest, bounds, (group, edit own) => {
        (first, end) = schedule.block(step, group)
        if first == end { return List<Kept>() }
        block = Block { first, downstream: downstream[first..end], areas: areas[first..end] }
        splice(schedule, format, singles, earlier, block, edit own[..end - first])
      })

      for group, block in stayed {
        kept_before.push(kept_before[kept.size + group] + block.size)
      }

      parallel.parts(edit rest, bounds, (group, edit own) => {
        first_target = kept_base + kept_before[kept.size + group]
        for k, reach in stayed[group] { own[reach.offset] = first_target + k }
      })

      kept.append(stayed)
    })
  }

  Stage { schedule, format, notes, kept, kept_before }
}

pub fn Stage.kept_count(self) -> Size { @kept_before[@kept_before.size - 1] }
pub fn Stage.steps(self) -> Int { @schedule.step_count() }

type Block { first: Int, downstream: [u32], areas: [Int] }

// Writes the notes of a block's spliced reaches, and returns the others.
simd fn splice(
  schedule: Schedule,
  format: Format,
  singles: [u64],
  earlier: [Int],
  block: Block,
  edit notes: [Int],
) -> List<Kept> fails Setback {
  to_sea = format.sea()
  var targets =
    block.downstream.map(next => if next == sea { to_sea } else { schedule.place(next) })
  onto_singles = flowing_onto(singles, block)
  notes.copy_from(block.areas)
  follow(format, earlier, edit targets, edit notes)

  step_end = u32(earlier.size + schedule.step_size())
  outlasted = marks.of(targets, target => target >= step_end)
  most = Int.max_value() >> format.target_bits
  fitting = marks.of(notes, area => (area <= most) & (area >= -most))
  staying = List.filled_by(fitting.size, k => {
    ~(singles[block.first / 64 + k] & onto_singles[k] & outlasted[k] & fitting[k])
  })

  var kept = List<Kept>()
  kept.reserve_exact(marks.count(staying))
  marks.for_each(staying, k => {
    if k >= notes.size { return }
    kept.push(Kept { area: replace(edit notes[k], 0), target: targets[k], offset: k })
  })

  for k, target in targets[..notes.size] { notes[k] = (notes[k] << format.target_bits) | target }
  kept
}

// Marks the reaches of a block whose downstream neighbours are marked.
simd fn flowing_onto(marked: [u64], block: Block) -> List<u64> {
  var flags = List<u8>.filled(block.downstream.size, 0)
  for start in 0..flags.size by 64 {
    // The areas are needed next, and can arrive while this waits for the marks.
    for line in 0..8 { block.areas.prefetch(start + line * 8) }
    edit own = flags[start..min(start + 64, flags.size)]
    for k, next in block.downstream[start..start + own.size] {
      if next != sea { own[k] = u8((marked[next >> 6] >> (next & 63)) & 1) }
    }
  }

  marks.of(flags, flag => flag != 0)
}

// Moves each target on until it's past these notes, and adds the areas on the way. All of the
// targets move in turn, so that their cache misses overlap.
simd fn follow(format: Format, notes: [Int], edit targets: [u32], edit areas: [Int]) fails Setback {
  require targets.size == areas.size

  written = u32(notes.size)
  var moving = List<u16>.filled(targets.size, 0), count = 0
  marks.for_each(marks.of(targets, target => target < written), k => {
    notes.prefetch(targets[k])
    moving[count] = k
    count += 1
  })

  // Each move is to a later step, so there are at most as many as there are steps.
  while count > 0 {
    var still_moving = 0
    for i in 0..count {
      k = moving[i]
      note = notes[targets[k]]
      target = format.target(note)
      areas[k] = plus(areas[k], format.area(note))
      targets[k] = target
      notes.prefetch(min(target, written))
      moving[still_moving] = k
      still_moving += Int(target < written)
    }

    count = still_moving
  }
}

// Links each kept reach to the next one downstream.
pub fn Stage.remainder(edit self) -> Remainder fails Setback {
  size = @kept_count()
  var downstream = parallel.filled_by(size, _ => sea), areas = parallel.filled_by(size, _ => 0)
  ends = parallel.map_parts(edit areas, @kept_before, (block, edit own) => {
    for k, reach in @kept[block] { own[k] = reach.area }
    var targets = @kept[block].map(reach => reach.target)
    follow(@format, @notes[..@format.kept_base], edit targets, edit own)
    targets
  })

  parallel.parts(edit downstream, @kept_before, (block, edit own) => {
    for k, end in ends[block] {
      own[k] = if end == @format.sea() { sea } else { end - @format.kept_base }
    }
  })

  // The replay subtracts these from the kept reaches' totals.
  @kept = []
  @notes[@format.kept_base..][..size].parallel_each((k, edit area) => { area = areas[k] })
  Remainder { downstream, areas }
}

// Takes the remainder's totals, and replays the steps backwards. Each note is replaced by
// its reach's inflow.
pub fn Stage.replay(take self, kept_totals: [Int], areas: [Int]) -> List<Int> fails Setback {
  Stage { schedule, format, notes, .. } = take self
  var inflows = notes
  edit kept_inflows = inflows[format.kept_base..format.kept_base + kept_totals.size]
  kept_inflows.parallel_each((k, edit inflow) => { inflow = minus(kept_totals[k], inflow) })

  for step in reverse 0..schedule.step_count() {
    step_end = u32((step + 1) * schedule.step_size())
    inflows.edit_split(step_end, (edit rest, edit later) => {
      rest.last_items(schedule.step_size())
        .parallel_chunks(schedule.block_size(), (at, edit own) => {
          (first, end) = schedule.block(step, at / schedule.block_size())
          replay_block(format, later, step_end, edit own[..end - first])
        })
    })
  }

  var totals = List.filled(areas.size, 0)
  totals.parallel_chunks(schedule.block_size(), (first, edit own) => {
    own_inflows = inflows[schedule.place(u32(first))..][..own.size]
    for k, area in areas[first..first + own.size] { own[k] = plus(own_inflows[k], area) }
  })

  totals
}

const lookahead = 64

// `later` has the inflows for every target from `base` on.
simd fn replay_block(format: Format, later: [Int], base: u32, edit notes: [Int]) fails Setback {
  for note in notes.first_items(lookahead) { later.prefetch(Int(format.target(note)) - base) }
  for k in 0..notes.size {
    if notes.get(k + lookahead) is some(note) { later.prefetch(Int(format.target(note)) - base) }
    notes[k] = minus(later[Int(format.target(notes[k])) - base], format.area(notes[k]))
  }
}

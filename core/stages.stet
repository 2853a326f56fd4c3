// Contracts a network in stages. Each runs the rounds that are cheap for the network's numbering,
// and hands on a smaller network. The last is contracted by letters, which works for any network.

import ./budget
import ./census { OffsetBits }
import ./contraction
import ./drainage { Network, are_true_totals, has_all_links }
import ./halves
import ./inner
import ./mail { Sharing }
import ./marks
import ./reach { scramble, sea }
import ./remainder { Remainder }
import ./schedule { Schedule, StepBits }
import ./setback { Setback }
import ./stretches

// Tests pass small numbers, so that a small network has many shares and stages.
pub data Tuning {
  share_bits: OffsetBits = 16,
  step_bits: StepBits = 6,
  min_reaches: Size where it > 0 = 1024,  // A smaller network isn't worth a stage.

  // With a test's few steps, a stage may remove so little that it would be dropped, and so go
  // untested. Such a test turns this off, and gives up the budget. `measure` never does.
  drops_poor_stages: Bool = true,
}

// A round may have many steps, so `steps` says at most how many had to be taken one after another.
pub data Totalled { totals: List<Int>, rounds: Int, steps: Int }

// How a network is contracted next.
type Plan = within_shares | along_stretches(Schedule, List<u64>) | by_letters

// Returns none if no stage suits the network.
pub fn total(tuning: Tuning, downstream: [u32], areas: [Int]) -> Totalled? fails Setback {
  require downstream.size == areas.size <= sea
  claim if succeeds and result is some(found) { are_true_totals(downstream, areas, found.totals) }

  room = budget.for_stages(areas.size)
  match take plan(tuning, downstream, round: 0) {
    :within_shares => {
      stage = inner.contract(tuning.share_bits, downstream, areas, round: 0)
      if is_dropped(tuning, stage.kept_count(), areas.size) { return none }
      after_inner(tuning, stage, round: 0, room)
    }
    :along_stretches(schedule, singles) => {
      stage = try try_stretches(tuning, schedule, singles, downstream, areas)
      after_stretches(tuning, stage, areas, round: 0, room)
    }
    :by_letters => none
  }
}

fn plan(tuning: Tuning, downstream: [u32], round: Int) -> Plan fails Setback {
  require downstream.size <= sea
  claim if succeeds and result is :along_stretches(schedule, singles) {
    suits(schedule, singles, downstream)
  }

  if downstream.size < tuning.min_reaches { return :by_letters }

  bits = tuning.share_bits
  has_far_links = are_common(downstream.size, at => {
    downstream[at] != sea and (Int(downstream[at]) >> bits) != (at >> bits)
  })

  if not has_far_links { return :within_shares }

  // These confluences can be seen without a census, which is at its slowest on them.
  if are_common(downstream.size, at => downstream.get(at + 1) == downstream[at]) {
    return :by_letters
  }

  schedule = Schedule.new(u32(downstream.size), tuning.step_bits, round)
  if not stretches.can_number(schedule) { return :by_letters }

  // Stretches are worth a stage if two reaches in three have just one tributary.
  singles = census.singles(bits, downstream)
  if marks.count(singles) * 3 < downstream.size * 2 { return :by_letters }
  :along_stretches(schedule, singles)
}

spec fn suits(schedule: Schedule, singles: [u64], downstream: [u32]) -> Bool {
  schedule.covers(downstream.size)
    and has_all_links(downstream)
    and census.are_singles(singles, downstream)
}

// There's another stage only if the last removed a quarter of the reaches. That keeps the rounds
// logarithmic, and the memory linear.
fn has_shrunk(kept_count: Size, size_before: Size) -> Bool {
  size_before > 0 and kept_count * 4 <= size_before * 3
}

// A stage that removes too little is dropped, or the letters would need their memory on top of its.
fn is_dropped(tuning: Tuning, kept_count: Size, size_before: Size) -> Bool {
  tuning.drops_poor_stages and not has_shrunk(kept_count, size_before)
}

fn try_stretches(
  tuning: Tuning,
  schedule: Schedule,
  singles: [u64],
  downstream: [u32],
  areas: [Int],
) -> stretches.Stage? fails Setback {
  proved require suits(schedule, singles, downstream), downstream.size == areas.size
  claim if succeeds and result is some(stage) {
    stage.is_contracted()
      and stage.given().downstream == downstream
      and stage.given().areas == areas
  }

  stage = stretches.contract(schedule, singles, downstream, areas)
  if is_dropped(tuning, stage.kept_count(), areas.size) { return none }
  stage
}

// Here and below, `round` is how many rounds the earlier stages ran, and the result includes them.
// `room` is how many bytes of the budget they've left.
fn after_inner(tuning: Tuning, take stage: inner.Stage, round: Int, room: Int) -> Totalled
    fails Setback {
  decreases (stage.size(), 1)
  proved require stage.is_contracted()
  proved require can_finish(tuning, stage.kept_count(), room - budget.within_shares(stage.size()))
  claim if succeeds { (old stage).given.has_totals(result.totals) }

  size = stage.size()
  room_left = room - budget.within_shares(size)
  remainder = stage.remainder()
  handed: ProofOnly<Network> = proof_only(remainder.network())

  // allow(deep-input): each stage has at most three quarters of the last one's reaches.
  rest = finish(tuning, remainder, size, round + stage.rounds(), room_left)
  steps = stage.steps() + rest.steps
  Totalled { totals: stage.replay(rest.totals, handed), rounds: rest.rounds, steps }
}

fn after_stretches(
  tuning: Tuning,
  take stage: stretches.Stage,
  areas: [Int],
  round: Int,
  room: Int,
) -> Totalled fails Setback {
  decreases (areas.size, 1)
  proved require stage.is_contracted(), stage.given().areas == areas
  proved require can_finish(
    tuning,
    stage.kept_count(),
    room - budget.along_stretches(areas.size, stage.kept_count()),
  )
  claim if succeeds { (old stage).given().has_totals(result.totals) }

  room_left = room - budget.along_stretches(areas.size, stage.kept_count())
  remainder = stage.remainder()
  handed: ProofOnly<Network> = proof_only(remainder.network())
  rest = finish(tuning, remainder, areas.size, round + 1, room_left)
  steps = stage.steps() + rest.steps
  Totalled { totals: stage.replay(rest.totals, areas, handed), rounds: rest.rounds, steps }
}

// However little the later stages remove, the letters can total these reaches within the budget.
// That can't be promised to a test that keeps poor stages.
spec fn can_finish(tuning: Tuning, reach_count: Size, room: Int) -> Bool {
  budget.by_letters(reach_count) <= room or not tuning.drops_poor_stages
}

fn finish(
  tuning: Tuning,
  take rest: Remainder,
  size_before: Size,
  round: Int,
  room: Int,
) -> Totalled fails Setback {
  decreases (size_before, 0)
  proved require rest.downstream.size == rest.areas.size <= sea, has_all_links(rest.downstream)
  proved require can_finish(tuning, rest.areas.size, room)
  claim if succeeds { (old rest).network().has_totals(result.totals) }

  goes_on = has_shrunk(rest.areas.size, size_before) and budget.to_go_on(rest.areas.size) <= room
  match take (if goes_on { plan(tuning, rest.downstream, round) } else { Plan.by_letters }) {
    :within_shares => {
      stage = inner.contract_remainder(tuning.share_bits, rest, round)
      proof inner.no_reach_is_added(stage)
      after_inner(tuning, stage, round, room)
    }
    :along_stretches(schedule, singles) => {
      stage = try_stretches(tuning, schedule, singles, rest.downstream, rest.areas)
        else return finish_by_letters(rest, round)

      rest.downstream = []  // The replay doesn't need the links, and later stages need the room.
      after_stretches(tuning, stage, rest.areas, round, room - budget.areas(rest.areas.size))
    }
    :by_letters => finish_by_letters(rest, round)
  }
}

fn finish_by_letters(take rest: Remainder, round: Int) -> Totalled fails Setback {
  proved require rest.downstream.size == rest.areas.size, has_all_links(rest.downstream)
  claim if succeeds { (old rest).network().has_totals(result.totals) }

  if not halves.every_sum_fits(rest.areas) { fail Setback {} }
  var totals = take rest.areas
  sharing = Sharing.of(u32(totals.size))
  rounds = contraction.accumulate(sharing, rest.downstream, edit totals) catch _ { fail Setback {} }

  Totalled { totals, rounds: round + rounds, steps: rounds * contraction.steps_per_round }
}

pub const sample_size = 256

pub fn sampled(k: Size, reach_count: Size) -> Int {
  Int(scramble(u64(k)).mul_high(u64(reach_count)))
}

// Guesses from a sample whether over a third of the reaches pass a test. It's the same sample on
// every run, and a wrong guess costs only time.
inline fn are_common(reach_count: Size, passes: fn(Int) -> Bool) -> Bool {
  var found = 0
  for k in 0..sample_size { found += Int(passes(sampled(k, reach_count))) }

  found * 3 > sample_size
}

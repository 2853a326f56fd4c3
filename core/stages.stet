// Contracts a network in stages. Each runs the rounds that are cheap for the network's numbering,
// and hands on a smaller network. The last is contracted by letters, which works for any network.

import ./census { ShareBits }
import ./contraction
import ./schedule { Schedule, StepBits }
import ./marks
import ./stretches
import ./halves
import ./inner
import ./mail { Division }
import ./reach { Remainder, Setback, scramble, sea }

// Tests pass small numbers, so that a small network has many shares and stages.
pub data Tuning {
  share_bits: ShareBits = 16,
  step_bits: StepBits = 6,
  min_reaches: Size where it > 0 = 1024,  // A smaller network isn't worth a stage.
}

pub data Totalled { totals: List<Int>, rounds: Int }

// Returns none if no stage suits the network. `round` is how many rounds earlier stages have run,
// and the result's count includes them.
pub fn total(tuning: Tuning, downstream: [u32], areas: [Int], round: Int = 0) -> Totalled?
    fails Setback {
  require downstream.size == areas.size

  if areas.size < tuning.min_reaches { return none }
  if is_local(tuning.share_bits, downstream) {
    stage = inner.contract(tuning.share_bits, downstream, areas, round)
    rest = finish(tuning, stage.remainder(), areas.size, round + stage.rounds())
    return Totalled { totals: stage.replay(rest.totals), rounds: rest.rounds }
  }

  schedule = Schedule.new(u32(areas.size), tuning.step_bits, round)
  if not stretches.can_number(schedule) { return none }
  singles = census.singles(tuning.share_bits, downstream)
  if marks.count(singles) * 3 < areas.size * 2 { return none }

  stage = stretches.contract(schedule, singles, downstream, areas)
  remainder = stage.remainder()
  rest = finish(tuning, remainder, areas.size, round + 1)
  Totalled { totals: stage.replay(remainder.areas, rest.totals, areas), rounds: rest.rounds }
}

// There's another stage only if the last removed a quarter of the reaches. That keeps the rounds
// logarithmic, and the memory linear.
fn finish(tuning: Tuning, take rest: Remainder, size_before: Size, round: Int) -> Totalled
    fails Setback {
  // allow(may-not-terminate): each stage has at most three quarters of the last one's reaches.
  if rest.areas.size * 4 <= size_before * 3
      and total(tuning, rest.downstream, rest.areas, round) is some(found) {
    return found
  }

  if not halves.every_sum_fits(rest.areas) { fail Setback {} }
  var totals = take rest.areas
  division = Division.of(u32(totals.size))
  rounds = contraction.accumulate(division, rest.downstream, edit totals) catch _ {
    fail Setback {}
  }

  Totalled { totals, rounds: round + rounds }
}

const sample_size = 256

// Guesses from a sample whether at least two thirds of the links stay within their shares.
fn is_local(bits: ShareBits, downstream: [u32]) -> Bool {
  var crossing = 0
  for k in 0..sample_size {
    at = Int(scramble(u64(k)).mul_high(u64(downstream.size)))
    crossing += Int(downstream[at] != sea and (Int(downstream[at]) >> bits) != (at >> bits))
  }

  crossing * 3 <= sample_size
}

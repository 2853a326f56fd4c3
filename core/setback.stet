// How a stage gives up.

// A stage met a missing reach, a loop or a sum that doesn't fit. It needn't say which or where,
// since the network is then measured again without stages.
pub data Setback {}

pub inline fn plus(a: Int, b: Int) -> Int fails Setback { a.checked_add(b) else fail Setback {} }
pub inline fn minus(a: Int, b: Int) -> Int fails Setback { a.checked_sub(b) else fail Setback {} }

// One flag for each pass of a parallel loop, which the pass sets in place of failing:
//
//     var is_set_back = setback.flags(count)
//     parallel.each_index(count, k => {
//       invariant if not is_set_back[..k].has(true) { … }
//
//       work(k) catch _ { is_set_back[k] = true }
//     })
//
//     setback.fail_if_any(is_set_back)
//
// The prover doesn't follow a pass that can fail as far as it does one that can't. So use flags if
// either of these is true:
//
// - The loop needs an invariant, as one that edits a list does.
// - The pass calls a function that has a `proved require`. Without flags that may still be proved
//   here, but not in a caller's release, which test/release.sh and slow/callers.sh try.
//
// Otherwise let the pass fail, as census.stet's do in `parallel.filled_by`. The loop can't be moved
// into a helper, since only std's functions may take a closure that edits what it captures.
pub inline fn flags(pass_count: Size) -> List<Bool> { List.filled(pass_count, false) }

pub inline fn fail_if_any(is_set_back: [Bool]) fails Setback {
  if is_set_back.has(true) { fail Setback {} }
}

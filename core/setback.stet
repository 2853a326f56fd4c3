// How a stage gives up.

// A stage met a missing reach, a loop or a sum that doesn't fit. It needn't say which or where,
// since the network is then measured again without stages.
//
// A proof can't follow a parallel pass that edits a list and fails. So such a pass catches this and
// sets its own flag, and the failure comes after the loop.
pub data Setback {}

pub inline fn plus(a: Int, b: Int) -> Int fails Setback { a.checked_add(b) else fail Setback {} }
pub inline fn minus(a: Int, b: Int) -> Int fails Setback { a.checked_sub(b) else fail Setback {} }

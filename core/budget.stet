// How many bytes the stages may take, and how many each does.
//
// A stage holds its memory until its replay, so each later one comes on top of it. These sizes are
// counted by hand from the stages' large lists, and test/memory.sh measures the outcome.

// A reach may take 64 bytes, of which the caller's input has 12.
pub fn for_stages(reach_count: Size) -> Int { (64 - 12) * reach_count }

pub fn areas(reach_count: Size) -> Int { 8 * reach_count }

// Each reach has its total, and room for a splice.
pub fn within_shares(reach_count: Size) -> Int { (8 + 4) * reach_count }

// Each reach has a note, and each that's kept has an inflow. The replay needs the areas as well.
// The kept reaches were also in many short lists, and the runtime doesn't give all of that back.
pub fn along_stretches(reach_count: Size, kept_count: Size) -> Int {
  8 * reach_count + (8 + 4) * kept_count
}

// The network has 12 bytes a reach, and its links 12. Half of the reaches may be spliced at once,
// at 32 each, while the others are listed at 4. That makes 42, and the rest is for lists' spare
// room. A raked reach takes only 16, and not until its round's splices' letters are freed.
pub fn by_letters(reach_count: Size) -> Int { 45 * reach_count }

// The most that one more stage and the letters can take. A stage within shares may remove nothing,
// since it works on a remainder in place, and can't be dropped. One along stretches is dropped
// unless it removes a quarter.
pub fn to_go_on(reach_count: Size) -> Int {
  most_kept = reach_count * 3 / 4
  max(
    within_shares(reach_count) + by_letters(reach_count),
    areas(reach_count) + along_stretches(reach_count, most_kept) + by_letters(most_kept),
  )
}

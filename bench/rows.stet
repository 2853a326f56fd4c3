// A short form of a subcatchment, for printing and comparing.

import catchment { Subcatchment }

// Its outlet, next, reaches, own land and whole land.
pub type Row = (u32, u32, Int, Int, Int)

pub fn row(one: Subcatchment) -> Row {
  (one.outlet, one.next, one.reaches, one.own_land, one.whole_land)
}

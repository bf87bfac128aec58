// The two settings that the player's hand controls. They're whole numbers, so that a bend can be
// saved and found again with nothing lost to rounding.

pub const least_dip = -120
pub const most_dip = 460
pub const most_curl = 1000

// How far the tip is pushed below the line of the handle, in tenths of a degree.
pub type Dip = Int where least_dip <= it <= most_dip

// How hard the tip is twisted back up, in thousandths of what a wrist can do.
pub type Curl = Int where 0 <= it <= most_curl

pub data Bend { dip: Dip, curl: Curl }

pub fn Bend.degrees(self) -> F64 { F64(@dip) / 10.0 }
pub fn Bend.effort(self) -> F64 { F64(@curl) / F64(most_curl) }

// Each setting stops at its limit.
pub fn Bend.moved(self, dip: F64 = 0.0, curl: F64 = 0.0) -> Bend {
  Bend {
    dip: (F64(@dip) + dip).round().to_int_clamped(least_dip, most_dip),
    curl: (F64(@curl) + curl).round().to_int_clamped(0, most_curl),
  }
}

pub type Percent = Int where 1 <= it <= 100

// Covers `percent` of the way to `goal`. Every call gains ground and none overshoots, so a glide
// always ends exactly on its goal.
pub fn Bend.toward(self, goal: Bend, percent: Percent) -> Bend {
  claim approaches(@dip, result.dip, goal.dip) and approaches(@curl, result.curl, goal.curl)

  Bend {
    dip: @dip + stride(goal.dip - @dip, percent),
    curl: @curl + stride(goal.curl - @curl, percent),
  }
}

pub spec fn approaches(from: Int, to: Int, goal: Int) -> Bool {
  to == goal or from < to < goal or goal < to < from
}

fn stride(gap: Int, percent: Percent) -> Int {
  size = (gap.abs() * percent + 99) / 100
  if gap < 0 { -size } else { size }
}

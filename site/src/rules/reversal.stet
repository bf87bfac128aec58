// Finds where a line of points stops curving one way and starts curving the other. It's given only
// the points that are drawn, and nothing of the loads that bent them.
import ./geometry {
  bend_at, bends_down, bends_up, cancel_at, curves_both_ways, is_centered, reverses_at,
}
import ./vector { Vector }

// Rounding leaves a straight line with turns of about 1e-12, and the slightest bend gives 1e-5.
const least_turn = 1e-9

// The reversal lies `share` of the way along the link that starts at joint `link`. `before` and
// `after` are the nearest joints on either side of it that aren't straight.
pub data Reversal { before: Int, after: Int, link: Int, share: F64 }

// This is positive where the line turns clockwise.
pub fn turn_at(points: [Vector], joint: Int) -> F64 {
  claim identical(result, bend_at(points, joint))

  (points[joint] - points[joint - 1]).cross(points[joint + 1] - points[joint])
}

type Way = clockwise | counterclockwise | straight

fn way_at(points: [Vector], joint: Int) -> Way {
  claim (result == :clockwise) == bends_down(points, joint)
  claim (result == :counterclockwise) == bends_up(points, joint)

  turn = turn_at(points, joint)
  if turn > least_turn {
    :clockwise
  } else if turn < -least_turn {
    :counterclockwise
  } else {
    :straight
  }
}

pub fn find(points: [Vector]) -> Reversal? {
  claim (result is not none) == curves_both_ways(points)
  claim if result is some(found) { reverses_at(points, found) and is_centered(points, found) }

  var last_curved: Int? = none
  for joint in 1..points.size - 1 {
    invariant every earlier in 1..joint {
      way_at(points, earlier) == :straight
        or (last_curved is some(last) and way_at(points, earlier) == way_at(points, last))
    }

    way = way_at(points, joint)
    if way == :straight { continue }
    if last_curved is some(before) and way_at(points, before) != way {
      return between(points, before, joint)
    }

    last_curved = joint
  }

  none
}

// Between neighbors, the reversal is where the turning passes through zero. If there's a straight
// stretch between them, it's the joint in the middle of that.
fn between(points: [Vector], before: Int, after: Int) -> Reversal {
  proved require reverses_at(points, Reversal { before, after, link: before, share: 0.0 })
  claim reverses_at(points, result) and is_centered(points, result)

  (first, second) = (turn_at(points, before), turn_at(points, after))
  proof bends_cancel(first, second)
  crossing = first / (first - second)
  share = if after == before + 1 and 0.0 <= crossing <= 1.0 { crossing } else { 0.0 }
  Reversal { before, after, link: (before + after) / 2, share }
}

proof fn bends_cancel(first: F64, second: F64) {
  require (first > 1e-9 and second < -1e-9) or (first < -1e-9 and second > 1e-9)

  spec crossing = first / (first - second)
  claim cancel_at(first, second, if 0.0 <= crossing <= 1.0 { crossing } else { 0.0 })
}

pub fn Reversal.point_on(self, points: [Vector]) -> Vector {
  points[@link].toward(points[@link + 1], @share)
}

// Finds where a line of points stops curving one way and starts curving the other. It's given only
// the points that are drawn, and nothing of the loads that bent them.
import ./vector { Vector }

// Rounding leaves a straight line with turns of about 1e-12, and the slightest bend gives 1e-5.
const least_turn = 1e-9

// The reversal lies `share` of the way along the link that starts at joint `link`. `before` and
// `after` are the nearest joints on either side of it that aren't straight.
pub data Reversal { before: Int, after: Int, link: Int, share: F64 }

// This is positive where the line turns clockwise.
pub fn turn_at(points: [Vector], joint: Int) -> F64 {
  (points[joint] - points[joint - 1]).cross(points[joint + 1] - points[joint])
}

type Way = clockwise | counterclockwise | straight

fn way_at(points: [Vector], joint: Int) -> Way {
  turn = turn_at(points, joint)
  if turn > least_turn {
    :clockwise
  } else if turn < -least_turn {
    :counterclockwise
  } else {
    :straight
  }
}

pub spec fn curves_both_ways(points: [Vector]) -> Bool {
  (any joint in 1..points.size - 1 { way_at(points, joint) == :clockwise })
    and (any joint in 1..points.size - 1 { way_at(points, joint) == :counterclockwise })
}

// The line curves one way just before the reversal, and the other way just after it.
pub spec fn reverses_at(points: [Vector], at: Reversal) -> Bool {
  1 <= at.before <= at.link < at.after < points.size - 1
    and 0.0 <= at.share <= 1.0
    and way_at(points, at.before) != :straight
    and way_at(points, at.after) != :straight
    and way_at(points, at.before) != way_at(points, at.after)
    and every joint in at.before + 1..at.after { way_at(points, joint) == :straight }
}

pub fn find(points: [Vector]) -> Reversal? {
  claim (result is not none) == curves_both_ways(points)
  claim if result is some(found) { reverses_at(points, found) }

  var last_curved: Int? = none
  for joint in 1..points.size - 1 {
    invariant every earlier in 1..joint {
      way_at(points, earlier) == :straight
        or (last_curved is some(last) and way_at(points, earlier) == way_at(points, last))
    }

    way = way_at(points, joint)
    if way == :straight { continue }
    if last_curved is some(before) and way_at(points, before) != way {
      return between(points, before, joint)
    }

    last_curved = joint
  }

  none
}

// Between neighbors, the reversal is where the turning passes through zero. If there's a straight
// stretch between them, it's the joint in the middle of that.
fn between(points: [Vector], before: Int, after: Int) -> Reversal {
  (first, second) = (turn_at(points, before), turn_at(points, after))
  crossing = first / (first - second)
  share = if after == before + 1 and 0.0 <= crossing <= 1.0 { crossing } else { 0.0 }
  Reversal { before, after, link: (before + after) / 2, share }
}

pub fn Reversal.point_on(self, points: [Vector]) -> Vector {
  points[@link].toward(points[@link + 1], @share)
}

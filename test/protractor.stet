// Finds a line's reversals from the angles of its links, for the page tests and the sweep. It
// shares no code with rules/reversal, which it's there to check.
import ../site/src/rules/vector { Vector }

// Any less of a turn than this, in radians, is rounding.
const slightest_turn = 1e-12

// `place` is how far the point is along the line.
pub data Found { point: Vector, place: F64 }

type Corner { point: Vector, place: F64, turn: F64 }

pub fn reversals(points: [Vector]) -> List<Found> {
  corners = corners_of(points)
  var found = List<Found>()
  for i in 1..corners.size {
    (from, to) = (corners[i - 1], corners[i])
    if (from.turn > 0.0) == (to.turn > 0.0) { continue }
    share = from.turn.abs() / (from.turn.abs() + to.turn.abs())
    found.push(Found {
      point: from.point * (1.0 - share) + to.point * share,
      place: from.place * (1.0 - share) + to.place * share,
    })
  }

  found
}

fn corners_of(points: [Vector]) -> List<Corner> {
  links = List.filled_by(points.size - 1, i => points[i + 1] - points[i])
  angles = links.map(link => link.y.atan2(link.x))
  var corners = List<Corner>(), place = 0.0
  for joint in 1..links.size {
    place += links[joint - 1].length()
    turn = angles[joint] - angles[joint - 1]
    if turn.abs() > slightest_turn { corners.push(Corner { point: points[joint], place, turn }) }
  }

  corners
}

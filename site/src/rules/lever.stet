// The player holds the tip by a lever that stands square to it, as many saw players do. Where its
// knob is held decides both the dip and the curl.
import ./bend { Bend, most_curl, most_dip }
import ./saw { Saw }
import ./shape { link_count, link_length }
import ./vector { Vector }

const lever_length = 150.0
const most_rounds = 16

pub fn knob_of(points: [Vector]) -> Vector {
  tip = points[link_count]
  heading = (tip - points[link_count - 1]) / link_length
  tip + Vector { x: heading.y, y: -heading.x } * lever_length
}

pub fn knob_at(saw: Saw, bend: Bend) -> Vector { knob_of(shape.solve(saw, bend)) }

// A bend that's been tried, and where it puts the knob.
type Trial { bend: Bend, knob: Vector }

fn Trial.new(saw: Saw, bend: Bend) -> Trial { Trial { bend, knob: knob_at(saw, bend) } }

// Returns the bend that puts the knob at `goal`, or as near to it as the blade allows.
pub fn reach(saw: Saw, from: Bend, goal: Vector) -> Bend {
  var best = Trial(saw, from)
  for _ in 0..most_rounds {
    start = best.bend
    for bend in guesses(saw, best, goal) {
      guess = Trial(saw, bend)
      if (guess.knob - goal).length() < (best.knob - goal).length() { best = guess }
    }

    if best.bend == start { break }
  }

  best.bend
}

// The first guess is Newton's. The others go halfway on one setting alone, which slides the knob
// along the edge of its reach when the goal is outside that.
fn guesses(saw: Saw, best: Trial, goal: Vector) -> List<Bend> {
  dip_step = if best.bend.dip < most_dip { 1.0 } else { -1.0 }
  curl_step = if best.bend.curl < most_curl { 1.0 } else { -1.0 }
  by_dip = (knob_at(saw, best.bend.moved(dip: dip_step)) - best.knob) / dip_step
  by_curl = (knob_at(saw, best.bend.moved(curl: curl_step)) - best.knob) / curl_step
  gap = goal - best.knob
  determinant = by_dip.cross(by_curl)
  [
    best.bend.moved(dip: gap.cross(by_curl) / determinant, curl: by_dip.cross(gap) / determinant),
    best.bend.moved(dip: 0.5 * gap.along(by_dip) / by_dip.along(by_dip)),
    best.bend.moved(curl: 0.5 * gap.along(by_curl) / by_curl.along(by_curl)),
  ]
}

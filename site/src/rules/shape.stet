// Solves the shape of a bent blade.
//
// The blade is a chain of short links. Each joint turns by the bending moment there, divided by its
// stiffness, which is in proportion to its width. The heel is clamped at the origin. The hand
// twists the tip, and pushes it square to the line from heel to tip, as hard as it takes to hold
// the dip.
import ./bend { Bend }
import ./saw { Saw, blade_length }
import ./vector { Vector }

pub const link_count = 60
pub const link_length = blade_length / F64(link_count)

// The handle points a little above the horizon.
pub const heel_degrees = -10.0

// How far the hardest twist would roll up a blade that nothing else held, in radians.
const full_twist = 3.2

// Newton's method can leap from a straight blade to a coiled one, so it's led up to the bend by
// way of these shares of it.
const warm_up = [0.3, 0.65]

const most_rounds = 12
const close_enough = 1e-10
const nudge = 1e-6

// What stays fixed while the loads are sought. `give` is how far each joint turns for a unit of
// moment, and `aim` is the direction in which the tip has to end up.
type Problem { give: [F64], aim: Vector, twist: F64 }

// The two loads that aren't known in advance.
type Loads { heel_moment: F64 = 0.0, push: F64 = 0.0 }

// Returns the joints of the blade's smooth edge, from heel to tip. The search always starts from an
// unloaded blade, so the answer can't depend on how the player got to this bend.
pub fn solve(saw: Saw, bend: Bend) -> List<Vector> {
  claim result.size == link_count + 1

  give = give_of(saw)
  var loads = Loads {}
  for share in warm_up {
    easier = Problem(give, bend, share)
    loads = easier.improve(loads, easier.miss(loads))
  }

  problem = Problem(give, bend, 1.0)
  for _ in 0..most_rounds {
    miss = problem.miss(loads)
    if miss.length() < close_enough { break }
    loads = problem.improve(loads, miss)
  }

  problem.lay_out(loads)
}

fn give_of(saw: Saw) -> List<F64> {
  softness = List.filled_by(link_count, joint => {
    // The joint in the clamp has free steel on only one side.
    steel = if joint == 0 { 0.5 } else { 1.0 }
    steel / saw.width_at(F64(joint) * link_length)
  })

  total = softness.sum()
  softness.map(soft => soft / total)
}

fn Problem.new(give: [F64], bend: Bend, share: F64) -> Problem {
  Problem {
    give,
    aim: Vector.at_angle((heel_degrees + bend.degrees() * share).to_radians()),
    twist: full_twist * bend.effort() * share,
  }
}

fn Problem.moment_at(self, point: Vector, loads: Loads) -> F64 {
  loads.heel_moment - loads.push * point.along(@aim) / blade_length
}

fn Problem.lay_out(self, loads: Loads) -> List<Vector> {
  claim result.size == @give.size + 1

  var point = Vector {}, heading = heel_degrees.to_radians()
  var points: List<Vector> = [point]
  for give in @give {
    heading += give * @moment_at(point, loads)
    point += Vector.at_angle(heading) * link_length
    points.push(point)
  }

  points
}

// How far these loads leave the tip from its line (x), and its moment from the hand's twist (y).
fn Problem.miss(self, loads: Loads) -> Vector {
  tip = @lay_out(loads)[@give.size]
  Vector { x: @aim.cross(tip) / blade_length, y: @moment_at(tip, loads) + @twist }
}

// One round of Newton's method.
fn Problem.improve(self, loads: Loads, miss: Vector) -> Loads {
  by_moment = (@miss(Loads { ..loads, heel_moment: loads.heel_moment + nudge }) - miss) / nudge
  by_push = (@miss(Loads { ..loads, push: loads.push + nudge }) - miss) / nudge
  determinant = by_moment.cross(by_push)
  Loads {
    heel_moment: loads.heel_moment - miss.cross(by_push) / determinant,
    push: loads.push - by_moment.cross(miss) / determinant,
  }
}

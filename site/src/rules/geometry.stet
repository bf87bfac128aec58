// What the claims mean by a turn, a reversal and a place on a line. It's written out in plain
// coordinates, and calls none of the code that it judges, so that one slip can't change both.
import ./reversal { Reversal }
import ./vector { Vector }

// Twice the area of the triangle that a joint makes with its neighbors. Its sign says which way the
// line bends there.
pub spec fn bend_at(points: [Vector], joint: Int) -> F64 {
  opaque

  require 1 <= joint < points.size - 1

  (a, b, c) = (points[joint - 1], points[joint], points[joint + 1])
  (b.x - a.x) * (c.y - b.y) - (b.y - a.y) * (c.x - b.x)
}

// The shoelace formula, which is another way to that area, differs from it only by rounding.
pub proof fn bend_is_an_area(a: Vector, b: Vector, c: Vector) {
  require is_within_a_meter(a), is_within_a_meter(b), is_within_a_meter(c)

  spec shoelace = (a.x * b.y - b.x * a.y) + (b.x * c.y - c.x * b.y) + (c.x * a.y - a.x * c.y)
  claim (bend_at([a, b, c], 1) - shoelace).abs() <= 1e-7
}

// Rounding can only be bounded for numbers of a known size.
pub spec fn is_within_a_meter(point: Vector) -> Bool {
  point.x.abs() <= 1000.0 and point.y.abs() <= 1000.0
}

// Between links of 1 cm, this is a turn of 1e-11 radians. Any less is put down to rounding.
const slightest_bend = 1e-9

pub spec fn bends_down(points: [Vector], joint: Int) -> Bool {
  1 <= joint < points.size - 1 and bend_at(points, joint) > slightest_bend
}

pub spec fn bends_up(points: [Vector], joint: Int) -> Bool {
  1 <= joint < points.size - 1 and bend_at(points, joint) < -slightest_bend
}

pub spec fn curves_both_ways(points: [Vector]) -> Bool {
  (any joint in 0..points.size { bends_down(points, joint) })
    and (any joint in 0..points.size { bends_up(points, joint) })
}

// The line curves one way just before the reversal, and the other way just after it.
pub spec fn reverses_at(points: [Vector], at: Reversal) -> Bool {
  1 <= at.before <= at.link < at.after < points.size - 1
    and 0.0 <= at.share <= 1.0
    and ((bends_down(points, at.before) and bends_up(points, at.after))
      or (bends_up(points, at.before) and bends_down(points, at.after)))
    and every joint in at.before + 1..at.after {
      not bends_down(points, joint) and not bends_up(points, joint)
    }
}

// Between neighbors, the two bends cancel at the reversal, if each counts for as much as it's near.
// In a straight stretch, the reversal is the middle joint.
pub spec fn is_centered(points: [Vector], at: Reversal) -> Bool {
  require reverses_at(points, at)

  if at.after > at.before + 1 {
    return at.share == 0.0 and ((at.link - at.before) - (at.after - at.link)).abs() <= 1
  }

  cancel_at(bend_at(points, at.before), bend_at(points, at.after), at.share)
}

// Links of 1 cm can't make a bend of more than 100.
pub spec fn cancel_at(first: F64, second: F64, share: F64) -> Bool {
  opaque
  if first.abs() <= 1000.0 and second.abs() <= 1000.0 {
    ((1.0 - share) * first + share * second).abs() <= 1e-12 * (first - second).abs()
  }
}

// The point is on this link, and is `place` from the start of a line whose links are each 1 cm.
pub spec fn lies_at(points: [Vector], link: Int, point: Vector, place: F64) -> Bool {
  require 0 <= link < points.size - 1 <= 60

  (start, end, past) = (points[link], points[link + 1], place - 10.0 * F64(link))
  -1e-9 <= past <= 10.0 + 1e-9
    and if is_within_a_meter(start) and is_within_a_meter(end) {
      is_past(start.x, end.x, point.x, past) and is_past(start.y, end.y, point.y, past)
    }
}

pub spec fn is_past(start: F64, end: F64, at: F64, past: F64) -> Bool {
  opaque
  (10.0 * (at - start) - past * (end - start)).abs() <= 1e-8
}

// A line that steps one to the right each time, at these heights.
fn line(heights: [F64]) -> List<Vector> {
  List.filled_by(heights.size, i => Vector { x: F64(i), y: heights[i] })
}

fn reversal_of(heights: [F64]) -> Vector? {
  points = line(heights)
  find(points).map(found => found.point_on(points))
}

test "a line that's empty, straight or arched has no reversal" {
  expect reversal_of([]) is none
  expect reversal_of([0.1, 0.2, 0.3, 0.4, 0.5, 0.6, 0.7, 0.8]) is none
  expect reversal_of([0.0, 3.0, 4.0, 3.0, 0.0]) is none
  expect reversal_of([0.0, 3.0, 3.0, 3.0, 0.0]) is none
}

test "a cubic reverses at its point of inflection, whichever way up it is" {
  (middle, sign) = (each(2.25, 3.0, 4.9), each(1.0, -1.0))
  point = reversal_of(List.filled_by(8, i => sign * (F64(i) - middle).powi(3)))
  expect point is some(found) and found.x.is_near(middle, 1e-9)
}

test "a straight stretch between two curves reverses at its middle" {
  expect reversal_of([0.0, 0.0, 1.0, 2.0, 3.0, 4.0, 4.0]) == Vector { x: 3.0, y: 2.0 }
}

test "an S reverses at the same point, whichever way it's turned or walked" (degrees: u16) {
  direction = Vector.at_angle(F64(degrees).to_radians())
  points = line(List.filled_by(8, i => (F64(i) - 2.25).powi(3)))
    .map(point => Vector { x: point.along(direction), y: direction.cross(point) })
  for walked in [points, points.reversed()] {
    found = find(walked) else panic("the S has no reversal")
    expect (found.point_on(walked) - (points[2] * 0.75 + points[3] * 0.25)).length() < 1e-9
  }
}

fn heading_of(points: [Vector], link: Int) -> F64 { (points[link + 1] - points[link]).angle() }

test "a blade that's left alone is straight" {
  for i, point in solve(each(Saw.all), Bend { dip: 0, curl: 0 }) {
    expect (point - Vector.at_angle(-0.174532925) * (10.0 * F64(i))).length() < 1e-5
  }
}

test "the steel doesn't stretch, and the tip dips as far as it's asked to" (saw: Saw, bend: Bend) {
  points = solve(saw, bend)
  for i in 0..60 {
    expect (points[i + 1] - points[i]).length().is_near(10.0, 1e-9)
  }

  expect points[60].angle().to_degrees().is_near(F64(bend.dip) / 10.0 - 10.0, 1e-6)
}

// Under one push and one twist, the moment falls in a straight line from heel to tip.
test "every joint is in balance" (saw: Saw, bend: Bend) {
  points = solve(saw, bend)
  aim = points[60] / points[60].length()
  moments = List.filled_by(59, i => Vector {
    x: points[i + 1].along(aim),
    y: (heading_of(points, i + 1) - heading_of(points, i)) * saw.width_at(10.0 * F64(i + 1)),
  })

  for moment in moments {
    expect (moment - moments[0]).cross(moments[58] - moments[0]).abs() < 1e-6
  }
}

// For a width of 1 - 0.7s, beam theory has the tip's slope as the integral of (1 - s) / width,
// which is 0.69144, and its drop as that of (1 - s)² / width, which is 0.41795. With no taper, the
// ratio would be 1.5.
test "a slight bend agrees with the textbook's tapered cantilever" {
  points = solve(:carpenter, Bend { dip: 10, curl: 0 })
  expect (heading_of(points, 59).to_degrees() + 10.0).is_near(0.69144 / 0.41795, 0.001)
}

test "the hardest bend doesn't coil the blade round behind the handle" {
  points = solve(each(Saw.all), each(Bend { dip: 437, curl: 999 }, Bend { dip: 460, curl: 1000 }))
  expect points[60].x > 400.0
}

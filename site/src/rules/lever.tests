test "the knob gets to anywhere that's in reach, from anywhere else" (
  saw: Saw,
  from: Bend,
  to: Bend,
) {
  goal = knob_at(saw, to)
  expect (knob_at(saw, reach(saw, from, goal)) - goal).length() < 1.0
}

test "pulling away from the handle takes the curl out, and the knob still follows" (
  saw: Saw,
  from: Bend,
) {
  edge = Bend { dip: each(100, 400), curl: 0 }
  goal = knob_at(saw, edge) * 1.3
  found = reach(saw, from, goal)
  expect found.curl == 0
  expect (knob_at(saw, found) - goal).length() < (knob_at(saw, edge) - goal).length() + 0.1
}

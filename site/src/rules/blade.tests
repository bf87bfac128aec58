import ./bend { Dip }

test "with no curl, no dip makes a sweet spot" (saw: Saw, dip: Dip) {
  expect Blade(saw, Bend { dip, curl: 0 }).spot is none
}

test "a tip that's lifted and lightly curled makes a C, with no sweet spot" {
  expect Blade(each(Saw.all), Bend { dip: -120, curl: 200 }).spot is none
}

// Beam theory puts it at ∫ s(1 - s) / width over ∫ (1 - s) / width, which is 0.27349 / 0.69144.
test "a tip that's twisted but not dipped has its sweet spot where the textbook says" {
  spot = Blade(:carpenter, Bend { dip: 0, curl: 10 }).spot
  expect spot is some(found) and found.place.is_near(237.3, 0.1)
}

test "pushing the tip down moves the sweet spot toward it, and raises the note" (
  saw: Saw,
  bend: Bend,
) {
  spot = Blade(saw, bend).spot else return
  deeper = Blade(saw, Bend { ..bend, dip: Dip.of(bend.dip + 5) else return }).spot else return
  expect deeper.place > spot.place
  expect deeper.tone.hertz > spot.tone.hertz
}

test "every note can be heard, and dies in the end" (saw: Saw, bend: Bend) {
  tone = Blade(saw, bend).spot?.tone else return
  expect 100.0 < tone.hertz < 4000.0
  expect 0.2 < tone.ring_seconds < 30.0
}

test "the blade never has a second reversal, which would go unmarked" (saw: Saw, bend: Bend) {
  blade = Blade(saw, bend)
  spot = blade.spot else return
  expect reversal.find(blade.points[spot.reversal.after - 1..]) is none
}

// A free bar sounds at 1.028 × speed × thickness / length². For 97.5 mm of our steel that's 503.2
// Hz, and a plate is higher by 1 / √(1 - 0.3²).
test "a very loose S sounds like a flat strip of the same width" {
  expect Tone.at(:carpenter, 300.0, 1e-12).hertz.is_near(527.5, 0.3)
}

test "a tighter S is higher, and its sweet spot is smaller" {
  (loose, tight) = (Tone.at(:carpenter, 300.0, 2e-6), Tone.at(:carpenter, 300.0, 8e-6))
  expect tight.hertz > loose.hertz
  expect tight.spread.is_near(loose.spread / 2.0, 1e-9)
}

test "the note rises as the reversal moves to narrower steel" {
  (saw, place) = (each(Saw.all), each(100.0, 250.0, 400.0))
  expect Tone.at(saw, place + 50.0, 5e-6).hertz > Tone.at(saw, place, 5e-6).hertz
}

test "a note rings long in the middle, and leaks away near an end or from a slack S" {
  expect Tone.at(:carpenter, 300.0, 5e-6).ring_seconds > 12.0
  expect Tone.at(:carpenter, each(20.0, 580.0), 5e-6).ring_seconds < 0.5
  expect Tone.at(:carpenter, 300.0, 1e-7).ring_seconds < 1.0
}

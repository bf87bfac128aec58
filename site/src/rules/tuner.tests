import ./bend { Dip }
import ./instrument { Hands }

// Strikes a bend as its half second runs out, and plays on for a second.
fn eased(saw: Saw, bend: Bend, frame_rate: Int, hands: Hands = Hands {}) -> (Instrument, Tuner) {
  var instrument = Instrument(saw, bend), tuner = Tuner.off
  now = Clock.monotonic()
  tuner.toggle(now - 500ms)
  instrument.strike()
  for _ in 0..frame_rate {
    if tuner.advance(instrument, hands.is_trembling, now) is some(aim) { instrument.aim_at(aim) }
    instrument.advance(hands, 1.0 / F64(frame_rate))
    expect instrument.blade.spot is not none and instrument.clanks == 0 and instrument.strikes == 1
  }

  (instrument, tuner)
}

// A search of every bend found these. From each, E's own glide loses the S at some frame rate.
const on_the_edge: List<(Saw, Int, Int)> = [
  (:timber, -119, 413),
  (:timber, -118, 411),
  (:timber, -117, 409),
  (:tenon, -119, 402),
  (:tenon, -118, 400),
  (:tenon, -118, 401),
]

test "easing along the edge of the S doesn't cut the corner" {
  (saw, dip, curl) = each(on_the_edge)
  bend = Bend { dip, curl }
  (instrument, tuner) = eased(saw, bend, each(15, 60, 144, 360))
  expect instrument.blade.bend == tuned(saw, bend) and tuner == :settled
}

test "easing waits for the end of a tremble that would lose the S at the new bend" {
  (saw, bend) = each(
    (Saw.needle, Bend { dip: 0, curl: 143 }),
    (Saw.carpenter, Bend { dip: -96, curl: 344 }),
    (Saw.tenon, Bend { dip: 287, curl: 17 }),
  )
  var (instrument, tuner) = eased(saw, bend, 60, hands: Hands { is_trembling: true })
  expect instrument.aim == bend
  for _ in 0..60 {
    if tuner.advance(instrument, false, Clock.monotonic()) is some(aim) { instrument.aim_at(aim) }
    instrument.advance(Hands {}, 1.0 / 60.0)
  }

  expect instrument.blade.bend == tuned(saw, bend) and instrument.clanks == 0
}

fn least_curl(saw: Saw, dip: Dip) -> Int {
  var curl = 0
  while Blade(saw, Bend { dip, curl }).spot is none { curl += 1 }
  curl
}

// Trembles for `frames`, from when the half second runs out.
fn trembled(bend: Bend, frame_rate: Int, frames: Int) -> Instrument {
  now = Clock.monotonic()
  var instrument = Instrument(:carpenter, bend), tuner = Tuner.waiting(now - 500ms)
  instrument.strike()
  for _ in 0..frames {
    if tuner.advance(instrument, true, now) is some(aim) { instrument.aim_at(aim) }
    instrument.advance(Hands { is_trembling: true }, 1.0 / F64(frame_rate))
  }

  instrument
}

test "a tremble that's losing the S already doesn't hold it up" {
  bend = Bend { dip: -100, curl: least_curl(:carpenter, -100) }

  // A shake lasts 11 frames.
  expect trembled(bend, 60, 11).aim == tuned(:carpenter, bend)
}

test "one frame that falls on the very peak of a shake doesn't end the wait" {
  bend = Bend { dip: -90, curl: 322 }
  expect trembled(bend, 16, 5).blade.spot is none
  expect trembled(bend, 16, 32).aim == bend
}

type Margin = Int where 0 <= it <= 20
type FrameRate = Int where 15 <= it <= 240

test "just inside the S, easing keeps the S and ends where E does" (
  saw: Saw,
  dip: Dip,
  margin: Margin,
  frame_rate: FrameRate,
) {
  bend = Bend { dip, curl: least_curl(saw, dip) + margin }
  (instrument, _) = eased(saw, bend, frame_rate)
  expect instrument.aim == tuned(saw, bend)
}

test "it waits for the whole half second, and for a glide to end" {
  (start, sharp) = (Clock.monotonic(), Bend { dip: 215, curl: 700 })
  var tuner = Tuner.waiting(start), gliding = Instrument(:carpenter, Bend { dip: 215, curl: 0 })
  gliding.aim_at(sharp)
  expect tuner.advance(Instrument(:carpenter, sharp), false, start + 499ms) is none
  expect tuner.advance(gliding, false, start + 500ms) is none
  expect tuner.advance(Instrument(:carpenter, sharp), false, start + 500ms)
    == Bend { dip: 199, curl: 708 }
}

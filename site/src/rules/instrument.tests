const s_curve = Bend { dip: 200, curl: 700 }
const deep_s = Bend { dip: 440, curl: 350 }
const arch = Bend { dip: 200, curl: 0 }
const bowing = Hands { is_bowing: true }

fn Instrument.play(edit self, hands: Hands, seconds: F64) {
  for _ in 0..(seconds * 50.0).round().to_int_clamped() { @advance(hands, 0.02) }
}

fn Instrument.hertz(self) -> F64 { @sound().singing?.hertz else panic("there's no note") }

test "bowing the sweet spot keeps a note alive, with no scrape" {
  var saw = Instrument(:carpenter, s_curve)
  saw.play(bowing, 60.0)
  expect saw.level > 0.99 and saw.sound().scrape == 0.0
  expect saw.seconds_alive.is_near(60.0, 0.001)
}

// The claims about a bow that's far off would also be true of one that never made a note.
test "every S sings when it's bowed at its spot, at any frame rate" (kind: Saw, bend: Bend) {
  for frames in [10, 60, 240] {
    var saw = Instrument(kind, bend)
    for _ in 0..frames { saw.advance(bowing, 1.0 / F64(frames)) }
    expect (saw.level > 0.1) == (saw.blade.spot is not none)
  }
}

test "a bow that's left behind chokes the note, and one that catches up revives it" {
  var saw = Instrument(:carpenter, s_curve)
  saw.play(bowing, 1.0)
  saw.aim_at(deep_s)
  saw.play(bowing, 3.0)
  expect saw.level == 0.0 and saw.seconds_alive == 0.0 and saw.sound().scrape == 1.0
  saw.play(Hands { ..bowing, slide: :after_spot }, 2.0)
  expect saw.level > 0.99 and saw.clanks == 0
}

test "a slack S can be bowed at its spot, but not from either end of the blade" {
  var saw = Instrument(each(Saw.all), Bend { dip: 0, curl: each(1, 30) })
  saw.play(bowing, 1.0)
  expect saw.level > 0.1
  saw.play(Hands { ..bowing, slide: each(Slide.toward_tip, Slide.toward_heel) }, 4.0)
  expect saw.level == 0.0 and saw.sound().scrape == 1.0
}

test "a note that rings for 0.4 s isn't kept alive by a bow at the far end" {
  var saw = Instrument(:carpenter, Bend { dip: -110, curl: 420 })
  saw.play(Hands { slide: :toward_tip }, 3.0)
  saw.strike()
  saw.play(Hands { is_bowing: each(false, true) }, 0.5)
  expect saw.level == 0.0
}

test "the bow stops at each end of the blade" {
  var saw = Instrument(:carpenter, s_curve)
  saw.play(Hands { slide: :toward_tip }, 3.0)
  expect saw.bow.place == 600.0
  saw.play(Hands { slide: :toward_heel }, 3.0)
  expect saw.bow.place == 0.0
}

test "a struck note can be bent long afterward" {
  var saw = Instrument(:carpenter, s_curve)
  saw.strike()
  saw.play(Hands {}, 6.0)
  before = saw.hertz()
  saw.aim_at(deep_s)
  saw.play(Hands {}, 1.0)
  expect saw.hertz() > 1.5 * before and saw.level > 0.08
}

test "a struck note lasts as long as its spot is said to ring, which is 14.2 s here" {
  var saw = Instrument(:carpenter, s_curve)
  saw.strike()
  saw.play(Hands {}, 14.1)
  expect saw.level > 0.0
  saw.play(Hands {}, 0.2)
  expect saw.level == 0.0
}

test "an arch clanks once for a blow and once for the bow, and makes no other sound" {
  var saw = Instrument(:carpenter, arch)
  saw.strike()
  saw.play(bowing, 2.0)
  expect saw.sound() == Sound { clanks: 2 }
}

test "losing the S ends the note with a clank, and finding it again doesn't bring it back" {
  var saw = Instrument(:carpenter, s_curve)
  saw.strike()
  saw.aim_at(arch)
  saw.play(Hands {}, 1.0)
  expect saw.sound() == Sound { strikes: 1, clanks: 1 }
  saw.aim_at(s_curve)
  saw.play(Hands {}, 1.0)
  expect saw.level == 0.0
}

test "a silent blade loses its S silently" {
  var saw = Instrument(:carpenter, s_curve)
  saw.aim_at(arch)
  saw.play(Hands {}, 1.0)
  expect saw.sound() == Sound {}
}

test "a tremble swings the pitch to both sides, and then leaves it where it was" {
  var saw = Instrument(:carpenter, s_curve)
  steady = saw.hertz()
  saw.play(Hands { is_trembling: true }, 0.04)
  expect saw.hertz() > steady + 4.0
  saw.play(Hands { is_trembling: true }, 0.1)
  expect saw.hertz() < steady - 4.0
  saw.play(Hands {}, 0.02)
  expect saw.hertz() == steady
}

test "a bend gives the very same blade, whatever was played before it" (
  kind: Saw,
  bend: Bend,
  detours: [(Bend, Hands); 3],
) {
  var saw = Instrument(kind, bend)
  first = saw.blade
  for (detour, hands) in detours {
    saw.aim_at(detour)
    saw.play(hands, 0.1)
    expect 0.0 <= saw.level <= 1.0
  }

  saw.aim_at(bend)
  saw.play(Hands {}, 0.6)
  expect saw.blade == first
}

import ./instrument { Instrument, Singing }

// Sounds the note that's wanted, or one that's `off` by some semitones.
fn Rehearsal.sing(edit self, seconds: F64, off: F64 = 0.0, level: F64 = 1.0) {
  hertz = 440.0 * ((F64(@steps[@at].note - 69) + off) / 12.0).exp2()
  @advance(Sound { singing: Singing { hertz, level } }, seconds)
}

test "a note counts only if it's sounded, in tune and held" {
  var run = Rehearsal(:greensleeves, :carpenter, :player)
  run.sing(5.0, level: 0.0)
  run.sing(5.0, off: each(0.4, -0.4))
  run.sing(0.2)
  run.sing(0.1, off: 1.0)
  run.sing(0.2)
  expect run.at == 0
  run.sing(0.1, off: 0.3)
  expect run.at == 1
}

test "each silence after the first note is one break" {
  var run = Rehearsal(:greensleeves, :carpenter, :player)
  run.sing(0.1)
  run.sing(1.0, level: 0.0)
  run.sing(0.3)
  expect run.breaks == 0
  run.sing(1.0, level: 0.0)
  run.advance(Sound {}, 1.0)
  expect run.breaks == 1
}

table Loudness | level: F64 {
  silent       | 0.0
  faint        | 0.005
  soft         | 0.06
  full         | 1.0
}

test "there's a break for each clear note that dies, whatever faint ones come between" (
  moments: List<Loudness>,
) {
  var run = Rehearsal(:greensleeves, :carpenter, :player)
  run.sing(0.3)
  var heard = "note"
  for loudness in moments {
    run.sing(0.1, off: 1.0, level: loudness.level)
    heard.add(match loudness {
      :silent => " "
      :faint => ""
      :soft | :full => "note"
    })
  }

  expect run.breaks == heard.words().list().size - (if heard.ends_with(" ") { 0 } else { 1 })
}

fn Rehearsal.play(edit self, edit saw: Instrument, hands: Hands, seconds: F64) {
  for _ in 0..(seconds * 250.0).round().to_int_clamped() {
    saw.advance(hands, 0.004)
    @advance(saw.sound(), 0.004)
  }
}

test "a tremble at the edge of the bow's reach is one break, and not one for each shake" {
  var run = Rehearsal(:greensleeves, :carpenter, :player)
  var saw = Instrument(:carpenter, run.steps[0].bend)
  run.play(edit saw, Hands { is_bowing: true }, 1.0)
  run.play(edit saw, Hands { slide: :toward_tip }, 0.344)
  run.play(edit saw, Hands { is_bowing: true, is_trembling: true }, 5.0)
  expect run.breaks == 1
}

test "the ghost plays every tune on every saw in tune, and keeps the note alive" {
  saw = each(Saw.all)
  var run = Rehearsal(each(Tune.all), saw, :ghost)
  var instrument = Instrument(saw, run.steps[0].bend)
  while run.step() is some(step) {
    instrument.aim_at(step.bend)
    instrument.advance(run.ghost_hands(), 0.04)
    run.advance(instrument.sound(), 0.04)
    if run.step() != step { expect sounds_like(instrument.sound(), step.note) }
  }

  expect run.breaks == 0 and instrument.clanks == 0
}

fn is_on_note(saw: Saw, bend: Bend, note: Int, cents: F64) -> Bool {
  Blade(saw, bend).pitch() is some(pitch) and pitch.is_near(F64(note), cents / 100.0)
}

test "every note in a saw's range has a fret, whose home sounds it" {
  saw = each(Saw.all)
  for i, fret in chart_of(saw).frets {
    expect fret.note == chart_of(saw).lowest() + i
    expect is_on_note(saw, fret.home, fret.note, 5.0)
  }
}

test "holding the knob anywhere on a fret sounds its note" {
  saw = each(Saw.all)
  for fret in chart_of(saw).frets {
    for point in fret.line {
      expect is_on_note(saw, lever.reach(saw, fret.home, point), fret.note, 25.0)
    }
  }
}

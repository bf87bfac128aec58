// Eases a bend onto the nearest note.
import ./bend { Bend }
import ./blade { Blade }
import ./saw { Saw }

const strides = [8.0, 3.0, 1.0]

// This is one cent. Chasing less would carry the knob far along the fret, for nothing that's heard.
const close_enough = 0.01

// A bend with no note is left alone, and one whose note is out of reach gets as near as it can.
pub fn tuned(saw: Saw, bend: Bend) -> Bend {
  claim (Blade(saw, result).spot is none) == (Blade(saw, bend).spot is none)

  note = Blade(saw, bend).pitch()?.round() else return bend
  var best = bend, least_miss = miss(saw, bend, note)
  for stride in strides {
    while least_miss > close_enough {
      start = best
      for near in neighbors(start, stride) {
        near_miss = miss(saw, near, note)
        if near_miss < least_miss { (best, least_miss) = (near, near_miss) }
      }

      if best == start { break }
    }
  }

  best
}

fn neighbors(bend: Bend, stride: F64) -> List<Bend> {
  [stride, -stride].flat_map(step => [bend.moved(dip: step), bend.moved(curl: step)])
}

fn miss(saw: Saw, bend: Bend, note: F64) -> F64 {
  pitch = Blade(saw, bend).pitch() else return F64.infinity()
  (pitch - note).abs()
}

test "tuning never changes the note, loses it or makes it worse" (saw: Saw, bend: Bend) {
  if Blade(saw, bend).pitch() is some(pitch) {
    expect miss(saw, tuned(saw, bend), pitch.round()) <= (pitch - pitch.round()).abs()
  } else {
    expect tuned(saw, bend) == bend
  }
}

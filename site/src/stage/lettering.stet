// Finds room in the picture for the frets' names.
import ../rules/frets { Fret }
import ../rules/notes
import ../rules/vector { Vector }
import ./picture

// Type grows as the picture shrinks, so that it's never smaller than this on the screen.
const least_pixels = 12.0

// A name that could be left out moves at most this many steps to find room.
const most_steps = 2

// An upright rectangle, which stretches by `reach` to each side of its middle.
pub data Patch { middle: Vector, reach: Vector }

pub fn Patch.overlaps(self, other: Patch) -> Bool {
  (@middle.x - other.middle.x).abs() < @reach.x + other.reach.x
    and (@middle.y - other.middle.y).abs() < @reach.y + other.reach.y
}

pub data Name { key note: Int, patch: Patch }

// The picture has `scale` millimeters to a pixel.
pub fn type_size(usual: F64, scale: F64) -> F64 { max(usual, least_pixels * scale) }

// Names the bright frets, and then the natural notes that there's room for. No name goes on what's
// `taken`, or on a bright fret's line.
pub fn names_of(frets: [Fret], bright: [Int], size: F64, taken: [Patch]) -> List<Name> {
  claim every fret in frets {
    if bright.has(fret.note) {
      any name in result { name.note == fret.note }
    }
  }

  claim are_apart(result, taken)

  lines = frets.filter(fret => bright.has(fret.note)).flat_map(fret => fret.line)
  obstacles = taken + lines.map(point => Patch { middle: point, reach: Vector { x: 2.0, y: 2.0 } })
  var names = List<Name>()
  for fret in frets {
    if bright.has(fret.note) { add_name(edit names, fret, size, obstacles, is_needed: true) }
  }

  for fret in frets {
    invariant are_apart(names, obstacles)

    if bright.has(fret.note) or notes.is_sharp(fret.note) { continue }
    add_name(edit names, fret, size, obstacles, is_needed: false)
  }

  names
}

spec fn are_apart(names: [Name], taken: [Patch]) -> Bool {
  every i in 0..names.size {
    (every j in 0..i { not names[j].patch.overlaps(names[i].patch) })
      and (every patch in taken { not patch.overlaps(names[i].patch) })
  }
}

// A name starts just past the end of its fret, and steps outward until it finds room. One that's
// needed may step up or down instead, and goes as far as it has to.
fn add_name(edit names: List<Name>, fret: Fret, size: F64, taken: [Patch], is_needed: Bool) {
  claim if are_apart(old names, taken) { are_apart(names, taken) }

  // This is wide and tall enough for the usual fonts.
  reach = Vector { x: if notes.is_sharp(fret.note) { 1.1 } else { 0.72 }, y: 0.62 } * size
  heading = fret.line[0] - fret.line[1]
  outward = heading / heading.length()
  stride = 0.3 * size
  to_edge = min(reach.x / outward.x.abs(), reach.y / outward.y.abs())
  start = fret.line[0] + outward * (to_edge + stride)
  ways: List<Vector> = if is_needed {
    [outward, Vector { y: -1.0 }, Vector { y: 1.0 }]
  } else {
    [outward]
  }

  var steps = 0
  while is_needed or steps <= most_steps {
    for way in ways {
      patch = Patch { middle: start + way * (stride * F64(steps)), reach }
      if has_room(patch, names, taken) { return names.push(Name { note: fret.note, patch }) }
    }

    steps += 1
  }
}

fn has_room(patch: Patch, names: [Name], taken: [Patch]) -> Bool {
  patch.middle.y + patch.reach.y <= picture.top + picture.height
    and not names.any(name => name.patch.overlaps(patch))
    and not taken.any(other => other.overlaps(patch))
}

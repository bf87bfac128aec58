import ../rules/bend { Bend }
import ../rules/blade { Blade }
import ../rules/frets { chart_of }
import ../rules/saw { Saw }
import ./steel

// The scales are those of a desktop, a phone and a very small window.
test "a bright fret's name is in the picture, and near its fret" (
  saw: Saw,
  bend: Bend,
  wanted: u8,
) {
  frets = chart_of(saw).frets
  spot = Blade(saw, bend).spot
  bright = [frets[Int(wanted) % frets.size].note, spot?.tone.note() else 0]
  for scale in [1.0, 2.3, 3.5] {
    size = type_size(14.0, scale)
    for name in names_of(frets, bright, size, steel.patches_of(spot, scale)) {
      Patch { middle, reach } = name.patch
      expect picture.left < middle.x - reach.x and middle.x + reach.x < picture.left + picture.width
      expect picture.top < middle.y - reach.y and middle.y + reach.y <= picture.top + picture.height
      expect (middle - frets[name.note - frets[0].note].line[0]).length() < 5.0 * size
    }
  }
}

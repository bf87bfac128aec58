// Draws the chart of notes that hangs in the air behind the knob.
import ../rules/frets { Fret, chart_of }
import ../rules/notes
import ../rules/saw { Saw }
import ../rules/vector { Vector }
import ./picture { polyline }

const label_offset = 17.0
const label_room = 21.0

data Label { key note: Int, at: Vector }

pub view FretLines(saw: Saw, nearest: Int?, wanted: Int?) {
  live chart = chart_of(saw)

  <polygon class="reach" points={polyline(@chart.border)}/>
  for fret in @chart.frets {
    <polyline
      class="fret"
      class.sharp={notes.is_sharp(fret.note)}
      class.nearest={nearest == fret.note}
      class.wanted={wanted == fret.note}
      data-note={notes.name(fret.note)}
      points={polyline(fret.line)}
    />
  }
  for label in labels(@chart.frets) {
    <text class="fret-name" class.nearest={nearest == label.note} x={label.at.x} y={label.at.y}>
      {notes.name(label.note)}
    </text>
  }
}

// The natural notes are named just past the ends of their frets, wherever there's room.
fn labels(all: [Fret]) -> List<Label> {
  var placed = List<Label>()
  for fret in all {
    if notes.is_sharp(fret.note) or fret.line.size < 2 { continue }
    outward = fret.line[0] - fret.line[1]
    at = fret.line[0] + outward * (label_offset / outward.length())
    if placed.all(label => (label.at - at).length() > label_room) {
      placed.push(Label { note: fret.note, at })
    }
  }

  placed
}

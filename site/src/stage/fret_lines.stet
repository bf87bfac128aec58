// Draws the chart of notes that hangs in the air behind the knob.
import ../rules/frets { Fret, chart_of }
import ../rules/notes
import ../rules/saw { Saw }
import ./lettering { Patch }
import ./picture { polyline }

// The notes whose frets are bright. The nearest is lit, and the one that a tune wants is amber.
pub data Bright { nearest: Int?, wanted: Int? }

fn Bright.notes(self) -> List<Int> { [@nearest, @wanted].filter_map(note => note) }

pub view DimFrets(saw: Saw, bright: Bright) {
  live chart = chart_of(saw)

  <polygon class="reach" points={polyline(@chart.border)}/>
  for fret in @chart.frets if not bright.notes().has(fret.note) {
    <FretLine fret={fret} bright={bright}/>
  }
}

// These are drawn over the saw, on a dark casing that sets them off from the steel.
pub view BrightFrets(saw: Saw, bright: Bright) {
  live frets = chart_of(saw).frets.filter(fret => bright.notes().has(fret.note))

  for fret in @frets { <polyline class="casing" points={polyline(fret.line)}/> }
  for fret in @frets { <FretLine fret={fret} bright={bright}/> }
}

view FretLine(fret: Fret, bright: Bright) {
  <polyline
    class="fret"
    class.sharp={notes.is_sharp(fret.note)}
    class.nearest={bright.nearest == fret.note}
    class.wanted={bright.wanted == fret.note}
    data-note={notes.name(fret.note)}
    points={polyline(fret.line)}
  />
}

pub view FretNames(saw: Saw, bright: Bright, scale: F64, taken: [Patch]) {
  live size = lettering.type_size(14.0, scale)

  for name in lettering.names_of(chart_of(saw).frets, bright.notes(), @size, taken) {
    <text
      class="fret-name"
      class.nearest={bright.nearest == name.note}
      class.amber={bright.wanted == name.note}
      x={name.patch.middle.x}
      y={name.patch.middle.y}
      font-size={@size}
    >
      {notes.name(name.note)}
    </text>
  }
}

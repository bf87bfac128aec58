// The rack of saws, each with its outline and the range that this gives it.
import ../rules/frets { chart_of }
import ../rules/notes
import ../rules/saw { Saw, blade_length }
import ../rules/vector { Vector }
import ../stage/picture { polyline }
import ../studio/own_saw
import ../studio/player

const tooth_count = 24

pub view Saws() {
  <section class="saws">
    <h2>"Saws"</h2>
    for saw in Saw.all {
      chart = chart_of(saw)
      <button aria-pressed={own_saw.saw == saw} on.click={player.take_up(saw)}>
        <svg viewBox="-70 -215 670 225" role="img" aria-label={saw.outline}>
          <polygon points={polyline(silhouette(saw))}/>
          <rect
            x="-70"
            y={-saw.heel_width - 10.0}
            width="90"
            height={saw.heel_width + 20.0}
            rx="30"
          />
        </svg>
        <span>{saw.title}</span>
        <small>"{notes.name(chart.lowest())}–{notes.name(chart.highest())}"</small>
      </button>
    }
  </section>
}

fn silhouette(saw: Saw) -> List<Vector> {
  var outline: List<Vector> = [Vector { x: blade_length }, Vector {}]
  for tooth in 0..=tooth_count {
    x = blade_length * F64(tooth) / F64(tooth_count)
    outline.push(Vector { x, y: -saw.width_at(x) - 14.0 })
    outline.push(Vector { x, y: -saw.width_at(x) })
  }

  outline
}

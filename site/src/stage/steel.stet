// Draws the saw.
import ../rules/blade { Blade, SweetSpot }
import ../rules/lever
import ../rules/saw { Saw }
import ../rules/shape { heel_degrees, link_count, link_length }
import ../rules/vector { Vector }
import ./lettering { Patch }
import ./picture { depth, polyline }

pub view Handsaw(blade: Blade) {
  live near = blade.points
  live far = toothed_edge(blade)

  <polygon class="teeth" points={polyline(teeth(@far))}/>
  for link in 0..link_count {
    shine = shine_of(@near[link + 1] - @near[link])
    <polygon
      class="steel"
      points={polyline([@near[link], @near[link + 1], @far[link + 1], @far[link]])}
      style.color="hsl(218 18% {shine}%)"
    />
  }

  // This edge is the solved line itself, so its points aren't rounded.
  <polyline class="edge" points={@near.map(point => "{point.x},{point.y}").join(" ")}/>
  <Handle saw={blade.saw}/>
}

fn toothed_edge(blade: Blade) -> List<Vector> {
  List.filled_by(link_count + 1, joint => {
    blade.points[joint] + depth * blade.saw.width_at(F64(joint) * link_length)
  })
}

fn teeth(edge: [Vector]) -> List<Vector> {
  var outline = edge.reversed()
  for link in 0..edge.size - 1 {
    outline.push(edge[link].toward(edge[link + 1], 0.75) + depth * 16.0)
    outline.push(edge[link + 1])
  }

  outline
}

// A link's lightness, in percent. It's brightest where it tilts the moon toward us.
fn shine_of(link: Vector) -> F64 {
  glint = (-((link.angle() + 0.45) / 0.85).powi(2)).exp()
  (36.0 + 36.0 * glint).round_to(1)
}

// The handle is drawn flat, with y running from 0 to 150 across the heel, and is then laid in the
// plane of the blade.
view Handle(saw: Saw) {
  live along = Vector.at_angle(heel_degrees.to_radians())
  live across = depth * (saw.heel_width / 150.0)

  <g class="handle" transform="matrix({@along.x} {@along.y} {@across.x} {@across.y} 0 0)">
    <path
      class="wood"
      fill-rule="evenodd"
      d="M 4 -8 C 12 20 24 45 24 75 S 12 135 4 168 C -30 178 -50 160 -72 158 S -112 182 -138 176 C -118 150 -120 120 -128 80 S -134 10 -152 -18 C -125 -30 -100 -12 -70 -14 S -25 -16 4 -8 Z M -62 22 C -44 40 -42 110 -58 126 C -76 136 -90 122 -94 80 S -88 12 -62 22 Z"
    />
    <circle class="brass" cx="-14" cy="28" r="7"/>
    <circle class="brass" cx="-4" cy="78" r="11"/>
    <circle class="brass" cx="-14" cy="128" r="7"/>
  </g>
}

pub view Lever(blade: Blade, is_held: Bool) {
  live tip = blade.points[link_count]
  live knob = lever.knob_of(blade.points)

  <g class="lever" class.held={is_held}>
    <polyline points={polyline([@tip + depth * blade.saw.tip_width, @tip, @knob])}/>
    <circle class="ring" cx={@knob.x} cy={@knob.y} r="17"/>
    <circle class="knob" cx={@knob.x} cy={@knob.y} r="6"/>
  </g>
}

// The mark's caption ends here, from the mark.
const caption_end = Vector { x: -30.0, y: 30.0 }

fn caption_size(scale: F64) -> F64 { lettering.type_size(17.0, scale) }

// The room that the mark and its caption take.
pub fn patches_of(found: SweetSpot?, scale: F64) -> List<Patch> {
  spot = found else return []
  size = caption_size(scale)
  [
    Patch { middle: spot.point, reach: Vector { x: 10.0, y: 10.0 } },
    Patch {
      middle: spot.point + caption_end - Vector { x: 2.3, y: 0.35 } * size,
      reach: Vector { x: 2.3, y: 0.65 } * size,
    },
  ]
}

pub view Spot(saw: Saw, spot: SweetSpot, scale: F64, is_named: Bool) {
  live far = spot.point + depth * saw.width_at(spot.place)

  <g class="spot">
    <circle
      class="halo"
      fill="url(#glow)"
      cx={spot.point.x}
      cy={spot.point.y}
      r={min(1.5 * spot.tone.spread, 110.0)}
    />
    <polyline points={polyline([spot.point, @far])}/>
    <circle class="mark" cx={spot.point.x} cy={spot.point.y} r="6.5"/>
    if is_named {
      end = spot.point + caption_end
      <text x={end.x} y={end.y} font-size={caption_size(scale)}>"sweet spot"</text>
    }
  </g>
}

// Shows what there is to hear. A ghost rises from the sweet spot for as long as the note lives, and
// a clank is spelled out.
import ../rules/vector { Vector }
import ./picture { coordinates }

// The ghost is drawn with the end of its tail at the origin.
pub view Ghost(from: Vector, level: F64, is_choked: Bool) {
  // The ear hears a faint note as louder than it is, so the ghost fades more slowly than the level.
  live presence = level.pow(0.4)

  <g
    class="ghost"
    opacity={@presence}
    transform="translate({coordinates(from)}) rotate(10) scale({0.5 + 0.5 * @presence})"
  >
    <linearGradient id="ectoplasm" x1="0" y1="0" x2="0.3" y2="1">
      <stop offset="0" stop-color="#effffa" stop-opacity="0.95"/>
      <stop offset="0.45" stop-color="#a5f7df" stop-opacity="0.6"/>
      <stop offset="1" stop-color="#8ff5d8" stop-opacity="0.2"/>
    </linearGradient>
    <g class="sway">
      <circle cx="-76" cy="-176" r="105" fill="url(#glow)" opacity="0.45"/>
      <path
        fill="url(#ectoplasm)"
        d="M 0 0 C -6 -52 -86 -58 -108 -134 C -122 -136 -140 -150 -138 -162 C -130 -166 -122 -160 -114 -160 C -122 -204 -106 -230 -80 -232 C -52 -234 -38 -210 -40 -170 C -32 -172 -24 -182 -15 -179 C -12 -166 -28 -150 -41 -145 C -48 -92 8 -70 0 0 Z"
      />
      <g class="face" transform="translate(-77 -194) rotate(-7)">
        if is_choked {
          <path d="M -20 -6 l 10 5 l -10 5 M 20 -6 l -10 5 l 10 5 M -12 20 l 6 -4 l 6 4 l 6 -4 l 6 4"/>
        } else {
          <path d="M -21 -2 q 7 7 14 0 M 7 -2 q 7 7 14 0"/>
          <ellipse cy="21" rx="6" ry={2.0 + 9.0 * @presence}/>
        }
      </g>
    </g>
  </g>
}

pub view Clank(at: Vector) {
  <text class="clank" x={at.x - 60.0} y={at.y - 100.0}>"clank"</text>
}

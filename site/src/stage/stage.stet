// The picture that the player plays on.
import ../studio
import ./picture
import ./steel

pub view Stage() {
  <svg
    class="stage"
    viewBox="{picture.left} {picture.top} {picture.width} {picture.height}"
    role="img"
    aria-label="The saw"
  >
    <defs>
      <radialGradient id="glow">
        <stop offset="0" stop-color="#8ff5d8" stop-opacity="0.75"/>
        <stop offset="0.45" stop-color="#8ff5d8" stop-opacity="0.25"/>
        <stop offset="1" stop-color="#8ff5d8" stop-opacity="0"/>
      </radialGradient>
    </defs>
    <steel.Handsaw blade={studio.blade}/>
    if studio.blade.spot is some(spot) { <steel.Spot saw={studio.blade.saw} spot={spot}/> }
  </svg>
}

// The picture that the player plays on.
import ../rules/shape { link_count }
import ../studio
import ./bow_stick { BowStick }
import ./fret_lines { FretLines }
import ./ghost { Clank, Ghost }
import ./picture
import ./steel

pub view Stage() {
  <svg
    class="stage"
    viewBox="{picture.left} {picture.top} {picture.width} {picture.height}"
    role="img"
    aria-label="The saw"
    class.held={studio.is_knob_held}
    on.pointerdown={if event.button == 0 { studio.grab(picture.pointer_of(event)) }}
    on.pointermove={studio.drag(picture.pointer_of(event))}
    on.pointerup={studio.let_go(event.id)}
    on.pointercancel={studio.let_go(event.id)}
  >
    <defs>
      <radialGradient id="glow">
        <stop offset="0" stop-color="#8ff5d8" stop-opacity="0.75"/>
        <stop offset="0.45" stop-color="#8ff5d8" stop-opacity="0.25"/>
        <stop offset="1" stop-color="#8ff5d8" stop-opacity="0"/>
      </radialGradient>
    </defs>
    <FretLines
      saw={studio.saw}
      nearest={studio.blade.spot?.tone.note()}
      wanted={studio.step?.note}
    />
    <steel.Handsaw blade={studio.blade}/>
    <steel.Lever blade={studio.blade} is_held={studio.is_knob_held}/>
    if studio.blade.spot is some(spot) {
      <steel.Spot saw={studio.saw} spot={spot} is_named={not studio.bow.is_drawn}/>
    }
    if studio.blade.spot is some(spot) and studio.level > 0.0 {
      middle = spot.point + picture.depth * (studio.saw.width_at(spot.place) / 2.0)
      <Ghost from={middle} level={studio.level} is_choked={studio.is_scraping}/>
    }
    if studio.sound.clanks > 0 {
      <Clank key={studio.sound.clanks} at={studio.blade.points[link_count / 2]}/>
    }
    <BowStick blade={studio.blade} bow={studio.bow}/>
  </svg>
}

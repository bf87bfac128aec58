// The picture that the player plays on.
import page
import ../rules/shape { link_count }
import ../studio/knob
import ../studio/own_saw
import ../studio/piece
import ./bow_stick { BowStick }
import ./fret_lines { Bright, BrightFrets, DimFrets, FretNames }
import ./ghost { Clank, Ghost }
import ./picture
import ./steel

pub view Stage() {
  // The millimeters to a pixel, which the lettering has to make up for.
  var scale = 1.0
  live bright = Bright { nearest: own_saw.blade.spot?.tone.note(), wanted: piece.step?.note }

  task measure {
    await page.watch_rect(".stage", found => {
      if found is some(box) and box.width > 0.0 and box.height > 0.0 {
        @scale = picture.scale_in(box.width, box.height)
      }
    })
  }

  <svg
    class="stage"
    viewBox="{picture.left} {picture.top} {picture.width} {picture.height}"
    role="img"
    aria-label="The saw"
    class.held={knob.is_held}
    on.pointerdown={if event.button == 0 { knob.grab(picture.pointer_of(event)) }}
    on.pointermove={knob.drag(picture.pointer_of(event))}
    on.pointerup={knob.let_go(event.id)}
    on.pointercancel={knob.let_go(event.id)}
    on.lostpointercapture={if event.target_is_self { knob.let_go(event.id) }}
  >
    <defs>
      <radialGradient id="glow">
        <stop offset="0" stop-color="#8ff5d8" stop-opacity="0.75"/>
        <stop offset="0.45" stop-color="#8ff5d8" stop-opacity="0.25"/>
        <stop offset="1" stop-color="#8ff5d8" stop-opacity="0"/>
      </radialGradient>
    </defs>
    <DimFrets saw={own_saw.saw} bright={@bright}/>
    <steel.Handsaw blade={own_saw.blade}/>
    <steel.Lever blade={own_saw.blade} is_held={knob.is_held}/>
    <BrightFrets saw={own_saw.saw} bright={@bright}/>
    if own_saw.blade.spot is some(spot) {
      <steel.Spot saw={own_saw.saw} spot={spot} scale={@scale} is_named={not own_saw.bow.is_drawn}/>
    }
    if own_saw.blade.spot is some(spot) and own_saw.level > 0.0 {
      middle = spot.point + picture.depth * (own_saw.saw.width_at(spot.place) / 2.0)
      <Ghost from={middle} level={own_saw.level} is_choked={own_saw.is_scraping}/>
    }
    if own_saw.sound.clanks > 0 {
      <Clank key={own_saw.sound.clanks} at={own_saw.blade.points[link_count / 2]}/>
    }
    <BowStick blade={own_saw.blade} bow={own_saw.bow}/>
    <FretNames
      saw={own_saw.saw}
      bright={@bright}
      scale={@scale}
      taken={steel.patches_of(own_saw.blade.spot, @scale)}
    />
  </svg>
}

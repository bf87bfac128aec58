// The picture that the player plays on.
import ../rules/lever
import ../rules/shape { link_count }
import ../rules/vector { Vector }
import ../studio
import ./bow_stick { BowStick }
import ./fret_lines { FretLines }
import ./ghost { Clank, Ghost }
import ./picture
import ./steel

// A press this close to the knob takes hold of it without moving it, so the note doesn't jump.
const grab_distance = 20.0

// The pointer that's holding the knob, and where the knob is from there.
data Grip { pointer: Int, offset: Vector }

var grip: Grip? = none

fn grab(event: PointerEvent) {
  if event.button != 0 or @grip is not none { return }
  offset = lever.knob_of(studio.blade.points) - picture.point_under(event)
  if offset.length() <= grab_distance {
    @grip = Grip { pointer: event.id, offset }
  } else {
    @grip = Grip { pointer: event.id, offset: Vector {} }
    drag(event)
  }
}

fn drag(event: PointerEvent) {
  if @grip is some(grip) and grip.pointer == event.id {
    goal = picture.point_under(event) + grip.offset
    studio.bend_to(lever.reach(studio.saw, studio.aim, goal))
  }
}

fn let_go(event: PointerEvent) {
  if @grip?.pointer == event.id { @grip = none }
}

pub view Stage() {
  <svg
    class="stage"
    viewBox="{picture.left} {picture.top} {picture.width} {picture.height}"
    role="img"
    aria-label="The saw"
    class.held={@grip is not none}
    on.pointerdown={grab(event)}
    on.pointermove={drag(event)}
    on.pointerup={let_go(event)}
    on.pointercancel={let_go(event)}
  >
    <defs>
      <radialGradient id="glow">
        <stop offset="0" stop-color="#8ff5d8" stop-opacity="0.75"/>
        <stop offset="0.45" stop-color="#8ff5d8" stop-opacity="0.25"/>
        <stop offset="1" stop-color="#8ff5d8" stop-opacity="0"/>
      </radialGradient>
    </defs>
    <FretLines
      saw={studio.saw}
      nearest={studio.blade.spot?.tone.note()}
      wanted={studio.step?.note}
    />
    <steel.Handsaw blade={studio.blade}/>
    <steel.Lever blade={studio.blade} is_held={@grip is not none}/>
    if studio.blade.spot is some(spot) {
      <steel.Spot saw={studio.saw} spot={spot} is_named={not studio.bow.is_drawn}/>
    }
    if studio.blade.spot is some(spot) and studio.level > 0.0 {
      middle = spot.point + picture.depth * (studio.saw.width_at(spot.place) / 2.0)
      <Ghost from={middle} level={studio.level} is_choked={studio.is_scraping}/>
    }
    if studio.sound.clanks > 0 {
      <Clank key={studio.sound.clanks} at={studio.blade.points[link_count / 2]}/>
    }
    <BowStick blade={studio.blade} bow={studio.bow}/>
  </svg>
}

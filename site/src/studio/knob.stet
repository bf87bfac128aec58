// The pointer that's holding the knob, and how it bends the saw.
import ../rules/grip { Grip, Pointer, is_on_knob, is_slip }
import ../rules/lever
import ./own_saw
import ./player

pub var grip: Grip? = none
pub live is_held = @grip is not none

pub fn grab(pointer: Pointer) {
  if @grip is not none { return }
  middle = lever.knob_of(own_saw.blade.points)
  @grip = Grip(pointer, middle)
  if not is_on_knob(pointer, middle) { drag(pointer) }
}

pub fn drag(pointer: Pointer) {
  // Only a pointer that's holding the knob, and is still down, can bend the saw.
  claim (pointer.is_down and (old @grip)?.pointer.id == pointer.id)
    or identical(own_saw.instrument, old own_saw.instrument)

  // A slip of a pinned knob changes nothing that's played, and leaves the pin where it was.
  claim if old @grip is some(grip) and is_slip(grip, pointer) {
    identical(own_saw.instrument, old own_saw.instrument)
      and (not pointer.is_down or identical(@grip?.pin, grip.pin))
  }

  if not pointer.is_down { return let_go(pointer.id) }
  if edit @grip is some(grip) and grip.pointer.id == pointer.id {
    bend = grip.follow(pointer, own_saw.saw, own_saw.aim) else return
    player.aim_at(bend)
  }
}

pub fn let_go(id: Int) {
  claim identical(own_saw.instrument, old own_saw.instrument)

  if @grip?.pointer.id == id { @grip = none }
}

pub fn let_all_go() { @grip = none }

// Something else has set the bend, which a mere slip of the pointer mustn't undo.
pub fn pin() {
  if edit @grip is some(grip) { grip.pin_down() }
}

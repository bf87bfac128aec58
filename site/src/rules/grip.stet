// A pointer's hold on the knob.
import ./bend { Bend }
import ./lever
import ./saw { Saw }
import ./vector { Vector }

// A press this close to the knob takes hold of it without moving it, so the note doesn't jump.
const grab_distance = 20.0

// A hand that's meant to be still can slip by this much.
const slip_pixels = 4.0

// `pixel` is where it is on the screen, and `point` where it is in the picture, which has `scale`
// millimeters to a pixel. A mouse `is_down` while its main button is.
pub data Pointer { id: Int, pixel: Vector, point: Vector, scale: F64, is_down: Bool }

// `offset` is where the knob is from the pointer. If something else has set the bend, `pin` is the
// pixel where the pointer was at that moment, until it leaves there.
pub type Grip { pub readonly pointer: Pointer, offset: Vector, pub readonly pin: Vector? = none }

pub fn is_on_knob(pointer: Pointer, knob: Vector) -> Bool {
  (knob - pointer.point).length() <= grab_distance
}

pub fn Grip.new(pointer: Pointer, knob: Vector) -> Grip {
  Grip { pointer, offset: if is_on_knob(pointer, knob) { knob - pointer.point } else { Vector {} } }
}

pub fn Grip.pin_down(edit self) { @pin = @pointer.pixel }

// Returns the bend that the pointer now asks for, or none if it has only slipped.
pub fn Grip.follow(edit self, pointer: Pointer, saw: Saw, aim: Bend) -> Bend? {
  claim (result is none) == is_slip(old self, pointer)
  claim identical(@pointer, pointer)
  claim if result is none { identical(@pin, old @pin) } else { @pin is none }

  @pointer = pointer
  if @pin is some(pin) {
    moved = pointer.pixel - pin
    if moved.length() <= slip_pixels { return none }
    @offset = lever.knob_at(saw, aim) + moved * pointer.scale - pointer.point
    @pin = none
  }

  lever.reach(saw, aim, pointer.point + @offset)
}

pub spec fn is_slip(grip: Grip, pointer: Pointer) -> Bool {
  grip.pin is some(pin) and (pointer.pixel - pin).length() <= 4.0
}

// If the knob is held, it's pinned just where its pointer is.
pub spec fn is_freshly_pinned(grip: Grip?) -> Bool {
  if grip is some(held) { identical(held.pin, some(held.pointer.pixel)) } else { true }
}

test "a slip may be 4 pixels in any direction, and no more" {
  (x, y, has_left) = each((4.0, 0.0, false), (0.0, -4.0, false), (3.0, 3.0, true), (0.0, 4.1, true))
  bend = Bend { dip: 200, curl: 700 }
  start = Pointer { id: 1, pixel: Vector {}, point: Vector {}, scale: 2.0, is_down: true }
  var grip = Grip(start, Vector {})
  grip.pin_down()
  moved = Pointer { ..start, pixel: Vector { x, y }, point: Vector { x, y } * 2.0 }
  expect (grip.follow(moved, :carpenter, bend) is not none) == has_left
}

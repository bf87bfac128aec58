// What a key, a button or a slider does to the saw. The controls that are held are in held.stet.
import ../rules/bend { Bend }
import ../rules/grip { is_freshly_pinned }
import ../rules/saw { Saw }
import ../rules/tuning
import ./easing
import ./knob
import ./own_saw
import ./piece { is_ghost_on_saw }
import ./recorder

// The player takes the saw, and a new bend starts the tuner's wait afresh.
pub fn aim_at(bend: Bend) {
  piece.take_over()
  if bend != own_saw.aim { easing.restart() }
  own_saw.make(:aim_at(bend))
}

// Sets the bend by any means but the knob.
pub fn bend_to(bend: Bend) {
  claim not is_ghost_on_saw(piece.current) and is_freshly_pinned(knob.grip)
  claim identical(own_saw.instrument, (old own_saw.instrument).aimed_at(bend))

  aim_at(bend)
  knob.pin()
}

// Sets a bend that's to stay exactly as it is, even with "Keep me in tune" on.
pub fn settle_on(bend: Bend) {
  claim own_saw.instrument.aim == bend
    and own_saw.instrument.blade.saw == old own_saw.instrument.blade.saw
  claim not is_ghost_on_saw(piece.current) and is_freshly_pinned(knob.grip)
  claim easing.tuner.is_idle()

  bend_to(bend)
  easing.settle()
}

pub fn ease() { settle_on(tuning.tuned(own_saw.saw, own_saw.aim)) }

pub fn strike() {
  claim easing.tuner == old easing.tuner

  piece.take_over()
  own_saw.make(:strike)
}

// A tune's notes were fitted to one saw, so it can't go on with another.
pub fn take_up(chosen: Saw) {
  if chosen != own_saw.saw {
    piece.take_over()
    piece.stop_tune()
    easing.restart()
  }

  own_saw.make(:take_up(chosen))
}

pub fn start_recording() {
  claim not is_ghost_on_saw(piece.current)

  piece.take_over()

  // A take that's being played along with starts again, so that the two line up.
  piece.restart_take()
  recorder.start()
}

// The switch "Keep me in tune". rules/tuner.stet decides when it eases, and where to.
import ../held
import ../rules/tuner { Tuner }
import ./knob
import ./own_saw
import ./piece { is_ghost_on_saw }

pub var tuner = Tuner.off

pub fn toggle() { @tuner.toggle(Clock.monotonic()) }
pub fn restart() { @tuner.restart(Clock.monotonic()) }
pub fn settle() { @tuner.settle() }

pub fn advance() {
  // It only moves the aim, so it neither strikes nor damps the saw.
  claim identical(own_saw.instrument, (old own_saw.instrument).aimed_at(own_saw.instrument.aim))

  // With the switch off it does nothing, and it leaves the ghost's bend and a pad's alone.
  claim if old @tuner == :off { @tuner == :off and identical(knob.grip, old knob.grip) }
  claim if old @tuner.is_idle() or is_ghost_on_saw(old piece.current) {
    identical(own_saw.instrument, old own_saw.instrument)
      and identical(piece.current, old piece.current)
  }

  // Easing would take the saw from the ghost, so the half second begins when it's given back.
  if piece.ghost is not none { return restart() }
  bend = @tuner.advance(own_saw.instrument, held.hands.is_trembling, Clock.monotonic()) else return
  own_saw.make(:aim_at(bend))
  knob.pin()
}

// Nothing eases in a hidden tab, so the player finds the bend as it was left.
task wait_afresh_when_shown {
  loop {
    await Window.wait_for(["visibilitychange"])
    if Window.is_visible() { @tuner.postpone(Clock.monotonic()) }
  }
}

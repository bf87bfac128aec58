// "Keep me in tune", which presses E for the player once a bend has rested.
import ./bend { Bend }
import ./blade { Blade }
import ./instrument { Instrument }
import ./saw { Saw }
import ./tuning { tuned }

const rest_time = 500ms

// A tuner that's `settled` is on, but leaves the bend alone until it's restarted.
pub type Tuner = off | settled | waiting(since: MonotonicTime)

pub fn Tuner.toggle(edit self, now: MonotonicTime) {
  self = if self == :off { :waiting(now) } else { :off }
}

pub fn Tuner.restart(edit self, now: MonotonicTime) {
  if self != :off { self = :waiting(now) }
}

pub fn Tuner.settle(edit self) {
  if self != :off { self = :settled }
}

// Returns the bend to aim at, if it's time for one.
pub fn Tuner.advance(edit self, instrument: Instrument, now: MonotonicTime) -> Bend? {
  :waiting(since) = self else return none
  if now - since < rest_time { return none }
  (saw, aim) = (instrument.blade.saw, instrument.aim)
  self = :settled
  if has_s(saw, aim) { tuned(saw, aim) } else { none }
}

fn has_s(saw: Saw, bend: Bend) -> Bool { Blade(saw, bend).spot is not none }

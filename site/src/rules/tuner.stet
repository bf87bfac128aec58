// "Keep me in tune", which presses E for the player once a bend has rested.
import ./bend { Bend }
import ./blade { Blade }
import ./instrument { Instrument, tremble_depth }
import ./saw { Saw }
import ./tuning { tuned }

const rest_time = 500ms

// A tuner that's `settled` is on, but leaves the bend alone until it's restarted.
pub type Tuner = off | settled | waiting(since: MonotonicTime) | easing(goal: Bend)

pub spec fn Tuner.is_idle(self) -> Bool { self is :off | :settled }

pub fn Tuner.toggle(edit self, now: MonotonicTime) {
  self = if self == :off { :waiting(now) } else { :off }
}

pub fn Tuner.restart(edit self, now: MonotonicTime) {
  if self != :off { self = :waiting(now) }
}

// Begins again any wait or easing that's under way.
pub fn Tuner.postpone(edit self, now: MonotonicTime) {
  claim self == (if (old self).is_idle() { old self } else { Tuner.waiting(now) })

  if self is :waiting(_) | :easing(_) { self = :waiting(now) }
}

pub fn Tuner.settle(edit self) {
  if self != :off { self = :settled }
}

// Returns the bend to aim at, if it's time for one.
pub fn Tuner.advance(
  edit self,
  instrument: Instrument,
  is_trembling: Bool,
  now: MonotonicTime,
) -> Bend? {
  // Nothing moves while it's idle, before half a second is up, or on a blade with no S.
  claim if (old self).is_idle() { result is none and self == old self }
  claim if old self is :waiting(since) and now - since < 500ms {
    result is none and self == old self
  }

  claim if old self is :waiting(_) and not has_s(instrument.blade.saw, instrument.aim) {
    result is none and self is not :easing(_)
  }

  // Otherwise it makes for E's settings, and keeps to them until it has aimed there.
  claim if old self is :waiting(since)
      and now - since >= 500ms
      and has_s(instrument.blade.saw, instrument.aim) {
    makes_for(tuned(instrument.blade.saw, instrument.aim), self, result)
  }

  claim if old self is :easing(goal) { makes_for(goal, self, result) }

  // Only a glide or a tremble can delay its start.
  claim if old self is :waiting(since)
      and now - since >= 500ms
      and has_s(instrument.blade.saw, instrument.aim)
      and instrument.glided_to == instrument.aim
      and not is_trembling {
    result is not none
  }

  // While a trembling blade has its S, it never sets off for a bend where a shake could lose it.
  claim if is_trembling and instrument.blade.spot is not none and result is some(next) {
    outlasts_any_shake(instrument.blade.saw, if self is :easing(goal) { goal } else { next })
  }

  (saw, aim) = (instrument.blade.saw, instrument.aim)
  if self is :waiting(since) and now - since >= rest_time {
    self = if has_s(saw, aim) { :easing(tuned(saw, aim)) } else { :settled }
  }

  :easing(goal) = self else return none

  // The way is judged from the aim, so the glide has to have got there.
  if instrument.glided_to != aim { return none }

  // A tremble that's losing the S already has nothing to gain by a wait.
  must_outlast_shakes = is_trembling and not is_shaken_out_of_s(instrument)
  next = try next_aim(saw, aim, goal, must_outlast_shakes)
  if next == goal { self = :settled }
  next
}

spec fn makes_for(goal: Bend, tuner: Tuner, aimed_at: Bend?) -> Bool {
  tuner == (if aimed_at == goal { Tuner.settled } else { Tuner.easing(goal) })
}

spec fn outlasts_any_shake(saw: Saw, bend: Bend) -> Bool {
  has_s(saw, bend.moved(dip: -tremble_depth(bend)))
    and has_s(saw, bend.moved(dip: tremble_depth(bend)))
}

// How far a tremble gets depends on where its frames fall, so this goes by the blade itself. At a
// few dips the very peak of a shake rounds to one step more, which is too rare a frame to go by.
fn is_shaken_out_of_s(instrument: Instrument) -> Bool {
  shake = (instrument.blade.bend.dip - instrument.glided_to.dip).abs()
  instrument.blade.spot is none and F64(shake) < tremble_depth(instrument.glided_to) + 0.5
}

// A glide stays in the box that has its two ends at opposite corners, and a box has an S all over
// if its corners do (test/sweep.stet). If one corner hasn't, the way round by the other is safe.
// Returns none for as long as a tremble would lose the S at the goal.
fn next_aim(saw: Saw, from: Bend, goal: Bend, must_outlast_shakes: Bool) -> Bend? {
  if not keeps_s(saw, goal, must_outlast_shakes) { return none }
  (dip_first, curl_first) = (Bend { ..from, dip: goal.dip }, Bend { ..from, curl: goal.curl })
  if not keeps_s(saw, dip_first, must_outlast_shakes) { return curl_first }
  if not keeps_s(saw, curl_first, must_outlast_shakes) { return dip_first }
  goal
}

fn keeps_s(saw: Saw, bend: Bend, must_outlast_shakes: Bool) -> Bool {
  if not must_outlast_shakes { return has_s(saw, bend) }
  depth = tremble_depth(bend)
  has_s(saw, bend.moved(dip: -depth)) and has_s(saw, bend.moved(dip: depth))
}

fn has_s(saw: Saw, bend: Bend) -> Bool { Blade(saw, bend).spot is not none }

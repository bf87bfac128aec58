// One mode of vibration, which rings and dies away when it's pushed.
import math { tau }

pub type Resonator { cosine: F64, sine: F64, speed: F64 = 0.0, offset: F64 = 0.0 }

// The ringing falls by a factor of e in `seconds`.
pub fn Resonator.new(hertz: F64, seconds: F64, sample_rate: F64) -> Resonator {
  kept = (-1.0 / (seconds * sample_rate)).exp()
  turn = tau * hertz / sample_rate
  Resonator { cosine: kept * turn.cos(), sine: kept * turn.sin() }
}

// Processors are slow on floats that are very near zero, so anything that decays is kept this far
// off.
pub const whisper = 1e-20

pub fn Resonator.next(edit self, push: F64) -> F64 {
  speed = @speed + push + whisper
  @speed = speed * @cosine - @offset * @sine
  @offset = speed * @sine + @offset * @cosine
  @offset
}

// Ways for the tests to measure samples.
import math { tau }

pub fn peak(samples: [F64]) -> F64 { samples.map(sample => sample.abs()).max() else 0.0 }

// The height of the samples' sine wave at this frequency.
pub fn strength(samples: [F64], hertz: F64, sample_rate: F64) -> F64 {
  var along = 0.0, across = 0.0
  for i, sample in samples {
    angle = tau * hertz * F64(i) / sample_rate
    along += sample * angle.cos()
    across += sample * angle.sin()
  }

  2.0 * (along * along + across * across).sqrt() / F64(samples.size)
}

// Ways for the tests to measure samples.
import math { tau }

pub fn peak(samples: [F64]) -> F64 { samples.map(sample => sample.abs()).max() else 0.0 }

// The height of the samples' sine wave at this frequency.
pub fn strength(samples: [F64], hertz: F64, sample_rate: F64) -> F64 {
  var along = 0.0, across = 0.0
  for i, sample in samples {
    angle = tau * hertz * F64(i) / sample_rate
    along += sample * angle.cos()
    across += sample * angle.sin()
  }

  2.0 * (along * along + across * across).sqrt() / F64(samples.size)
}

// One channel of a WAV file, between two times.
pub fn excerpt(file: [u8], from: F64, to: F64, channel: Int = 0) -> List<F64> {
  first = (from * 44_100.0).to_int_clamped()
  List.filled_by(((to - from) * 44_100.0).to_int_clamped(), i => {
    word = file.le16(44 + 4 * (first + i) + 2 * channel) else panic("the file ends too soon")
    F64(i16.wrap(word)) / 32_767.0
  })
}

pub fn seconds_of(file: [u8]) -> F64 { F64(file.size - 44) / 4.0 / 44_100.0 }

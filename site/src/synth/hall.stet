// The echo of an empty hall, from four delay lines that feed one another.
import ./resonator { whisper }

const delay_seconds = [0.0437, 0.0593, 0.0719, 0.0971]
const fade_seconds = 2.2

type Delay { samples: List<F64>, at: Int = 0, gain: F64, softened: F64 = 0.0 }

pub type Hall { delays: List<Delay> }

pub fn Hall.new(sample_rate: F64) -> Hall {
  delays = delay_seconds.map(seconds => Delay {
    samples: List.filled((seconds * sample_rate).to_int_clamped(1, 1_000_000), 0.0),
    gain: F64(0.001).pow(seconds / fade_seconds),
  })

  Hall { delays }
}

// Takes a sample, and returns the echo at the left ear and at the right. The walls send back `echo`
// of the sound, so at 0 the hall is silent, and it's empty once its longest delay has gone by.
pub fn Hall.next(edit self, input: F64, echo: F64) -> (F64, F64) {
  (a, b, c, d) =
    (@delays[0].oldest(), @delays[1].oldest(), @delays[2].oldest(), @delays[3].oldest())
  @delays[0].write(echo * (input + 0.5 * (a + b + c + d)))
  @delays[1].write(echo * (input + 0.5 * (a - b + c - d)))
  @delays[2].write(echo * (input + 0.5 * (a + b - c - d)))
  @delays[3].write(echo * (input + 0.5 * (a - b - c + d)))
  (echo * (a + c), echo * (b + d))
}

fn Delay.oldest(self) -> F64 { @samples[@at] }

// Each trip dulls the sound a little, as a wall does.
fn Delay.write(edit self, sample: F64) {
  @softened += 0.5 * (sample + whisper - @softened)
  @samples[@at] = @softened * @gain
  @at = if @at + 1 < @samples.size { @at + 1 } else { 0 }
}

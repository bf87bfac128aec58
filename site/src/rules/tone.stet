// Works out the note that's trapped at a reversal.
//
// A saw sings by flexing across its width. Curved steel resists that, as a tape measure does, so
// the vibration is penned in where the blade is flat. Near a reversal the curvature grows in
// proportion to the distance, which makes the pen a harmonic well, and the note is that well's
// lowest mode.
import math { tau }
import ./notes
import ./saw { Saw, blade_length, thickness }

// The speed of sound in steel, in millimeters a second.
const sound_speed = 5.17e6
const poisson_ratio = 0.3

// A flexing wave's angular frequency is this times the square of its wave number.
const plate_constant: F64 = sound_speed * thickness / (12.0 * (1.0 - poisson_ratio.powi(2))).sqrt()

// The first mode of a strip with free edges fits this many radians across its width.
const radians_across = 4.73

// These three losses are chosen for a playable saw, and aren't measured. The air alone would end a
// note in `air_seconds`, the steel alone in `steel_cycles`, and a hand right on it in
// `hand_seconds`.
const air_seconds = 30.0
const steel_cycles = 20_000.0
const hand_seconds = 0.25

// `spread` is how far along the blade the vibration reaches, to each side of the reversal.
pub data Tone { hertz: F64, spread: F64, ring_seconds: F64 }

// `tightness` is how fast the curvature changes at the reversal, per square millimeter.
pub fn Tone.at(saw: Saw, place: F64, tightness: F64) -> Tone {
  wave_number = radians_across / saw.width_at(place)
  flat = plate_constant * wave_number * wave_number
  spreading = F64(2).sqrt() * plate_constant * wave_number
  penning = sound_speed * tightness
  hertz = (flat * flat + spreading * penning).sqrt() / tau
  spread = (spreading / penning).sqrt()

  // Whatever reaches the nearer end is lost in the handle or the hand.
  escaping = swing(min(place, blade_length - place), spread).powi(2)
  loss = 1.0 / air_seconds + hertz / steel_cycles + escaping / hand_seconds
  Tone { hertz, spread, ring_seconds: 1.0 / loss }
}

// How much the steel moves at this distance from the reversal, as a share of what it does there.
pub fn swing(distance: F64, spread: F64) -> F64 { (-0.5 * (distance / spread).powi(2)).exp() }

pub fn Tone.pitch(self) -> F64 { notes.pitch_of(@hertz) }
pub fn Tone.note(self) -> Int { notes.nearest(@pitch()) }

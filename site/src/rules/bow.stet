// The bow, which slides along the blade's smooth edge.
import ./blade { SweetSpot }
import ./saw { blade_length }
import ./tone { swing }

// The bow takes a moment to reach its top speed, so that a tap of a key moves it only a little.
const top_speed = 320.0
const acceleration = 2200.0

// Where the steel swings less than this, the hair can't catch it and only scrapes.
const least_swing = 0.15

// A slack S spreads its note over the whole blade, but it still has to be bowed near its reversal.
// So the bow takes a spot to be no wider than this, which is about where its glow stops growing.
const widest_spread = 75.0

pub type Slide = still | toward_heel | toward_tip | after_spot

pub data Bow { place: F64, speed: F64 = 0.0, is_drawn: Bool = false }

pub fn Bow.slide(edit self, slide: Slide, spot: SweetSpot?, seconds: F64) {
  goal = match slide {
    :still => @place
    :toward_heel => 0.0
    :toward_tip => blade_length
    :after_spot => spot?.place else @place
  }

  @speed = if slide == :still { 0.0 } else { min(@speed + acceleration * seconds, top_speed) }
  @place = goal.clamp(@place - @speed * seconds, @place + @speed * seconds)
}

// The bow is far from a spot once it's 15 cm away, or twice as far as the note spreads.
pub spec fn is_far(bow: Bow, spot: SweetSpot) -> Bool {
  distance = (bow.place - spot.place).abs()
  distance >= 150.0 or distance >= 2.0 * spot.tone.spread
}

// How well the bow drives the note from where it is, from 0 to 1.
pub fn Bow.bite(self, spot: SweetSpot) -> F64 {
  claim if is_far(self, spot) { result == 0.0 }

  distance = (@place - spot.place).abs()
  spread = spot.tone.spread.min_ignoring_nan(widest_spread)

  // The swing is already too small here, but a proof can't follow the exponential that says so.
  if distance >= 2.0 * spread { return 0.0 }
  max(swing(distance, spread) - least_swing, 0.0) / (1.0 - least_swing)
}

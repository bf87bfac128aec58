// The saw as it's played, from one moment to the next.
import json { Json }
import math { tau }
import ./bend { Bend, approaches }
import ./blade { Blade, SweetSpot }
import ./bow { Bow, Slide, is_far }
import ./geometry { curves_both_ways }
import ./saw { Saw, blade_length }

// A note that's fading is over at this level, which a full one reaches in its `ring_seconds`.
const faintest = 0.01

const glide_seconds = 0.07
const swell_seconds = 0.2
const choke_seconds = 0.4

// A spot that rings for less than this leaks too fast to be bowed to full voice.
pub const clear_ring_seconds = 2.0

const tremble_hertz = 5.6

// What the player is doing, apart from bending the blade.
pub data Hands { slide: Slide = :still, is_bowing: Bool = false, is_trembling: Bool = false }

pub data Singing { hertz: F64, level: F64 }

// All that there is to hear. Blows and hushes are counted, so that a listener who misses a moment
// still learns of them.
pub data Sound {
  singing: Singing? = none,
  scrape: F64 = 0.0,
  strikes: u32 = 0,
  clanks: u32 = 0,
  hushes: u32 = 0,
}

// The bend glides toward the `aim`. The blade is where that has `glided_to`, with any tremble
// added.
pub type Instrument {
  pub readonly aim: Bend,
  pub readonly glided_to: Bend,
  pub readonly blade: Blade,
  pub readonly bow: Bow,
  pub readonly level: F64 = 0.0,
  pub readonly seconds_alive: F64 = 0.0,
  pub readonly strikes: u32 = 0,
  pub readonly clanks: u32 = 0,
  pub readonly hushes: u32 = 0,
  seconds_trembling: F64 = 0.0,
}
  // Nothing rings in a blade that has no sweet spot.
  claim @blade.spot is not none or @level == 0.0
  claim 0.0 <= @level <= 1.0
  // The shape and the note follow from the saw and the bend alone, whatever was played before.
  claim identical(@blade, Blade(@blade.saw, @blade.bend))

pub fn Instrument.new(saw: Saw, bend: Bend) -> Instrument {
  blade = Blade(saw, bend)
  Instrument { aim: bend, glided_to: bend, bow: Bow { place: blade.spot?.place else 0.0 }, blade }
}

// All of an instrument that decides how it plays on. The limits keep out a damaged one that was
// stored.
pub data Pose {
  saw: Saw,
  aim: Bend,
  glided_to: Bend,
  bend: Bend,
  bow: Bow where 0.0 <= it.place <= blade_length and it.speed >= 0.0,
  level: F64 where 0.0 <= it <= 1.0,
  seconds_alive: F64 where 0.0 <= it <= 1e9,
  seconds_trembling: F64 where 0.0 <= it <= 1e9,
}

// Stored takes have this name for it.
pub Pose is Json { glided_to as "hand" }

pub fn Instrument.pose(self) -> Pose {
  Pose {
    saw: @blade.saw,
    aim: @aim,
    glided_to: @glided_to,
    bend: @blade.bend,
    bow: @bow,
    level: @level,
    seconds_alive: @seconds_alive,
    seconds_trembling: @seconds_trembling,
  }
}

// Hushes whatever was sounding, and goes on from the pose, with no knock or clank.
pub fn Instrument.resume(edit self, pose: Pose) {
  claim @strikes == old @strikes and @clanks == old @clanks and @hushes != old @hushes
  claim identical(@blade, Blade(pose.saw, pose.bend))
  claim @aim == pose.aim and @glided_to == pose.glided_to and identical(@bow, pose.bow)
  claim (@blade.spot is none and pose.level != 0.0) or identical(@level, pose.level)
  claim identical(@seconds_alive, pose.seconds_alive)
    and identical(@seconds_trembling, pose.seconds_trembling)

  blade = Blade(pose.saw, pose.bend)
  self = Instrument {
    aim: pose.aim,
    glided_to: pose.glided_to,
    level: if blade.spot is none and pose.level != 0.0 { 0.0 } else { pose.level },
    blade,
    bow: pose.bow,
    seconds_alive: pose.seconds_alive,
    seconds_trembling: pose.seconds_trembling,
    strikes: @strikes,
    clanks: @clanks,
    hushes: @hushes +% 1,
  }
}

// This is `resume` in a form that a claim can call.
pub fn resumed(take instrument: Instrument, pose: Pose) -> Instrument {
  instrument.resume(pose)
  instrument
}

// The same instrument in every way, but with more blows and hushes behind it.
pub spec fn Instrument.recounted(self, strikes: u32, clanks: u32, hushes: u32) -> Instrument {
  Instrument {
    ..self,
    strikes: @strikes +% strikes,
    clanks: @clanks +% clanks,
    hushes: @hushes +% hushes,
  }
}

// A pose leaves nothing out.
pub proof fn resumes_exactly(player: Instrument, stage: Instrument) {
  claim if resumed(stage, player.pose()) returns start {
    identical(
      start,
      player.recounted(
        start.strikes -% player.strikes,
        start.clanks -% player.clanks,
        start.hushes -% player.hushes,
      ),
    )
  }
}

pub fn Instrument.sound(self) -> Sound {
  claim if not curves_both_ways(@blade.points) { result.singing is none and result.scrape == 0.0 }
  claim if @blade.spot is some(spot) {
    identical(result.singing, some(Singing { hertz: spot.tone.hertz, level: @level }))
  }

  claim if @blade.spot is some(spot) and @bow.is_drawn and is_far(@bow, spot) {
    result.scrape == 1.0
  }

  claim @bow.is_drawn or result.scrape == 0.0
  claim result.strikes == @strikes and result.clanks == @clanks and result.hushes == @hushes

  blows = Sound { strikes: @strikes, clanks: @clanks, hushes: @hushes }
  spot = @blade.spot else return blows
  Sound {
    ..blows,
    singing: Singing { hertz: spot.tone.hertz, level: @level },
    scrape: if @bow.is_drawn { 1.0 - @bow.bite(spot) } else { 0.0 },
  }
}

pub fn Instrument.aim_at(edit self, bend: Bend) {
  claim identical(self, Instrument { ..old self, aim: bend })

  @aim = bend
}

pub spec fn Instrument.aimed_at(self, bend: Bend) -> Instrument { Instrument { ..self, aim: bend } }

// The hands stay as they are, but the old saw takes its note with it.
pub fn Instrument.take_up(edit self, saw: Saw) {
  claim @blade.saw == saw and @blade.bend == old @blade.bend and @aim == old @aim
  claim if saw == old @blade.saw { identical(self, old self) } else { @level == 0.0 }
  claim @strikes == old @strikes and @clanks == old @clanks

  if saw == @blade.saw { return }
  @level = 0.0
  @seconds_alive = 0.0
  @blade = Blade(saw, @blade.bend)
}

// The mallet always finds the sweet spot, if there is one.
pub fn Instrument.strike(edit self) {
  claim @aim == old @aim and @glided_to == old @glided_to and identical(@blade, old @blade)
  claim if curves_both_ways(@blade.points) {
    @level == 1.0 and @strikes != old @strikes and @clanks == old @clanks
  } else {
    @clanks != old @clanks and @strikes == old @strikes
  }

  if @blade.spot is none { return @clank() }
  @level = 1.0
  @seconds_alive = 0.0
  @strikes = @strikes +% 1
}

// Ends the note at once, echo and all, and lifts the bow.
pub fn Instrument.hush(edit self) {
  claim @level == 0.0 and not @bow.is_drawn and @hushes != old @hushes
  claim @aim == old @aim and @glided_to == old @glided_to and identical(@blade, old @blade)
  claim @strikes == old @strikes and @clanks == old @clanks

  @level = 0.0
  @seconds_alive = 0.0
  @bow.is_drawn = false
  @hushes = @hushes +% 1
}

fn Instrument.clank(edit self) { @clanks = @clanks +% 1 }

pub fn Instrument.advance(edit self, hands: Hands, seconds: F64) {
  // The blade closes in on exactly the bend that's aimed at, and a tremble leaves no trace.
  claim @aim == old @aim and @blade.saw == old @blade.saw
  claim approaches(old @glided_to.dip, @glided_to.dip, @aim.dip)
  claim approaches(old @glided_to.curl, @glided_to.curl, @aim.curl)
  claim hands.is_trembling or @blade.bend == @glided_to

  // It clanks exactly when a blade with no S has the bow put to it, or has just lost its note.
  spec is_bow_landing = hands.is_bowing and not old @bow.is_drawn
  claim (@clanks != old @clanks)
    == (not curves_both_ways(@blade.points) and (is_bow_landing or old @level != 0.0))
  claim if @blade.spot is none {
    @clanks == old @clanks +% one_if(is_bow_landing) +% one_if(old @level != 0.0)
  }

  claim @bow.is_drawn == hands.is_bowing and @strikes == old @strikes

  // Only a bow that's drawn near the sweet spot can start a note, or make one louder.
  claim if @level > old @level {
    hands.is_bowing and @blade.spot is some(spot) and not is_far(@bow, spot)
  }

  // Nor can anything else keep a note alive for longer than its spot rings.
  claim if @blade.spot is some(spot) and (not hands.is_bowing or is_far(@bow, spot)) {
    dies_away(old @level, @level, seconds / spot.tone.ring_seconds)
  }

  percent = (100.0 * share_closed(seconds, glide_seconds)).to_int_clamped(1, 100)
  @glided_to = @glided_to.toward(@aim, percent)
  @seconds_trembling = if hands.is_trembling { @seconds_trembling + seconds } else { 0.0 }
  shake = tremble_depth(@glided_to) * (tau * tremble_hertz * @seconds_trembling).sin()
  @flex(if hands.is_trembling { @glided_to.moved(dip: shake) } else { @glided_to })

  if hands.is_bowing and not @bow.is_drawn and @blade.spot is none { @clank() }
  @bow.is_drawn = hands.is_bowing
  @bow.slide(hands.slide, @blade.spot, seconds)

  if @blade.spot is some(spot) { @level = level_after(@level, spot, @bow, seconds) }
  @seconds_alive = if @level > 0.0 { @seconds_alive + seconds } else { 0.0 }
}

spec fn one_if(is_so: Bool) -> u32 {
  if is_so { 1 } else { 0 }
}

// A note that's dying falls to a hundredth or less in each of its `rings`.
spec fn dies_away(from: F64, to: F64, rings: F64) -> Bool {
  opaque
  to == 0.0 or to <= from * F64(0.01).pow(rings).clamp(0.0, 1.0)
}

// How far a trembling knee shakes the dip. Low notes lie closer together, so they get less.
pub fn tremble_depth(bend: Bend) -> F64 { 4.0 + F64(bend.dip) / 60.0 }

// A note that's ringing carries over to the new shape, or ends in a clank if the S is lost.
fn Instrument.flex(edit self, bend: Bend) {
  if bend == @blade.bend { return }
  blade = Blade(@blade.saw, bend)
  if blade.spot is none and @level != 0.0 {
    @level = 0.0
    @clank()
  }

  @blade = blade
}

// The bow feeds the note at the sweet spot, and chokes it anywhere else. The clamps here and in
// `share_closed` never act in play, but a proof can't see the range of a power without them.
fn level_after(level: F64, spot: SweetSpot, bow: Bow, seconds: F64) -> F64 {
  proved require 0.0 <= level <= 1.0
  claim 0.0 <= result <= 1.0
  claim if result > level { bow.is_drawn and not is_far(bow, spot) }
  claim if not bow.is_drawn or is_far(bow, spot) {
    dies_away(level, result, seconds / spot.tone.ring_seconds)
  }

  faded = level * faintest.pow(seconds / spot.tone.ring_seconds).clamp(0.0, 1.0)
  next = if bow.is_drawn {
    goal = bow.bite(spot) * min(spot.tone.ring_seconds / clear_ring_seconds, 1.0)
    lag = if goal > level { swell_seconds } else { choke_seconds }

    // What the bow can't hold up still fades at least as fast as it would by itself.
    min(level + (goal - level) * share_closed(seconds, lag), max(faded, goal))
  } else {
    faded
  }

  if next >= min(level, faintest) { min(next, 1.0) } else { 0.0 }
}

// The share of a gap that's closed in `seconds`, by something that takes `lag` to close most of it.
fn share_closed(seconds: F64, lag: F64) -> F64 { (1.0 - (-seconds / lag).exp()).clamp(0.0, 1.0) }

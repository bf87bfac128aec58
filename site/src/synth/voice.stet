// Turns what the instrument is doing into stereo samples.
import math { tau }
import ../rules/instrument { Sound }
import ./hall { Hall }
import ./resonator { Resonator, whisper }

// Each of these is a mode's frequency, and the seconds that it takes to fall by a factor of e.
const clank_modes = [(127.0, 0.05), (211.0, 0.04), (367.0, 0.03), (593.0, 0.02), (941.0, 0.01)]
const mallet_modes = [(190.0, 0.012), (1730.0, 0.008)]
const scrape_modes = [(820.0, 0.0006), (2350.0, 0.0004)]

// The page reports once a frame, and the voice glides between reports over about this long.
const glide_seconds = 0.012

// If the page stops reporting, its note mustn't drone on.
const patience_seconds = 0.5

// This is long enough for the echo to fade, and then for the hall to empty.
const hush_seconds = 0.25

pub type Voice {
  sample_rate: F64,
  clank: List<Resonator>,
  mallet: List<Resonator>,
  rosin: List<Resonator>,
  hall: Hall,
  told: Sound = Sound {},
  told_volume: F64 = 0.0,
  seconds_untold: F64 = 0.0,
  seconds_to_hush: F64 = 0.0,
  now: Dials = Dials {},
  phase: F64 = 0.0,
  seed: u32 = 1,
}

// `presence` lets through everything but the clank, and is closed while there's no S. `echo` closes
// for a moment when the S is lost, so that the hall keeps nothing of the note.
type Dials {
  hertz: F64 = 440.0,
  level: F64 = 0.0,
  scrape: F64 = 0.0,
  presence: F64 = 0.0,
  echo: F64 = 0.0,
  volume: F64 = 0.0,
}

pub fn Voice.new(sample_rate: F64) -> Voice {
  Voice {
    sample_rate,
    clank: resonators(clank_modes, sample_rate),
    mallet: resonators(mallet_modes, sample_rate),
    rosin: resonators(scrape_modes, sample_rate),
    hall: Hall(sample_rate),
  }
}

fn resonators(modes: [(F64, F64)], sample_rate: F64) -> List<Resonator> {
  modes.map(((hertz, seconds)) => Resonator(hertz, seconds, sample_rate))
}

pub fn Voice.skip_to(edit self, sound: Sound) { @told = sound }

// The volume is from 0 to 1.
pub fn Voice.tell(edit self, sound: Sound, volume: F64) {
  if sound.clanks != @told.clanks { _ = ring(edit @clank, 0.25) }
  if sound.strikes != @told.strikes { _ = ring(edit @mallet, 0.2) }

  // If the S came back between two reports, the clank is the only sign that it was lost.
  if sound.clanks != @told.clanks or (sound.singing is none and @told.singing is not none) {
    @seconds_to_hush = hush_seconds
  }

  if sound.hushes != @told.hushes { @seconds_to_hush = hush_seconds }

  // A new note starts on its pitch, and doesn't swoop in from the last one.
  if @now.level < 0.001 and sound.singing is some(singing) { @now.hertz = singing.hertz }
  @told = sound
  @told_volume = volume
  @seconds_untold = 0.0
}

// Fills a block with left and right samples by turns.
pub fn Voice.fill(edit self, edit block: [F32]) {
  goal = @goal()
  share = 1.0 / (glide_seconds * @sample_rate)
  for at in 0..block.size - 1 by 2 {
    @now.glide(goal, share)
    (left, right) = @next()
    block[at] = F32(left)
    block[at + 1] = F32(right)
  }

  seconds = F64(block.size / 2) / @sample_rate
  @seconds_untold += seconds
  @seconds_to_hush = max(@seconds_to_hush - seconds, 0.0)
}

fn Voice.goal(self) -> Dials {
  quiet = Dials { hertz: @now.hertz, volume: @told_volume }
  singing = @told.singing else return quiet
  if @seconds_untold > patience_seconds { return quiet }

  // High notes are turned down, since the ear finds them piercing.
  level = singing.level * min(600.0 / singing.hertz, 1.0).sqrt()
  echo = if @seconds_to_hush > 0.0 { 0.0 } else { 1.0 }
  Dials { ..quiet, hertz: singing.hertz, level, scrape: @told.scrape, presence: 1.0, echo }
}

fn Dials.glide(edit self, goal: Dials, share: F64) {
  @hertz += share * (goal.hertz - @hertz)
  @level += share * (goal.level + whisper - @level)
  @scrape += share * (goal.scrape + whisper - @scrape)
  @presence += share * (goal.presence + whisper - @presence)
  @echo += share * (goal.echo + whisper - @echo)
  @volume += share * (goal.volume + whisper - @volume)
}

fn Voice.next(edit self) -> (F64, F64) {
  direct = @sing() + ring(edit @mallet, 0.0) + ring(edit @rosin, 0.03 * @now.scrape * @grit())
  clank = ring(edit @clank, 0.0)
  (left, right) = @hall.next(0.07 * direct, @now.echo)
  (@mix(direct + left, clank), @mix(direct + right, clank))
}

// A saw's note is very nearly a pure sine, with a trace of overtones when it's loud.
fn Voice.sing(edit self) -> F64 {
  @phase += tau * @now.hertz / @sample_rate
  if @phase > tau { @phase -= tau }
  overtones = 0.07 * (2.0 * @phase).sin() + 0.015 * (3.0 * @phase).sin()
  0.4 * @now.level * (@phase.sin() + @now.level * overtones)
}

// Noise that's mostly small, with the odd spike, like hair that sticks and slips.
fn Voice.grit(edit self) -> F64 {
  @seed = @seed *% 1_664_525 +% 1_013_904_223
  noise = F64(@seed) / 2_147_483_648.0 - 1.0
  noise.powi(7)
}

// Loud peaks are rounded off, so that they can't clip.
fn Voice.mix(self, note: F64, clank: F64) -> F64 {
  sample = @now.presence * note + clank
  @now.volume * sample / (1.0 + sample * sample).sqrt()
}

fn ring(edit modes: [Resonator], push: F64) -> F64 {
  var total = 0.0
  for edit mode in modes { total += mode.next(push) }
  total
}

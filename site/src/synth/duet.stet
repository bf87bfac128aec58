// Sounds two saws at once. Each has a voice and a hall of its own, so neither can cut the other
// off.
import ../rules/instrument { Sound }
import ../rules/performance { Cue }
import ./voice { Voice }

// One slow frame of a replay may bring several sounds. They keep their spacing, so the last is
// heard up to this late, which is just over a frame at 15 a second.
const longest_delay_seconds = 0.07

// The two saws are simply added, unless that comes to more than this.
const loud = 0.8

// Each sound that's `waiting` is due that many seconds after the last report.
type Part { voice: Voice, waiting: Deque<(F64, Sound)> = Deque() }

pub type Duet {
  sample_rate: F64,
  own: Part,
  partner: Part,
  volume: F64 = 0.0,
  seconds_untold: F64 = 0.0,
  partner_block: List<F32> = [],
}

pub fn Duet.new(sample_rate: F64) -> Duet {
  Duet {
    sample_rate,
    own: Part { voice: Voice(sample_rate) },
    partner: Part { voice: Voice(sample_rate) },
  }
}

// Joins two saws that have got as far as these sounds, so that their earlier blows aren't heard.
pub fn Duet.after(own: Sound, partner: Sound, sample_rate: F64) -> Duet {
  var duet = Duet(sample_rate)
  duet.own.voice.skip_to(own)
  duet.partner.voice.skip_to(partner)
  duet
}

// Each saw's cues are oldest first. The volume is from 0 to 1.
pub fn Duet.tell(edit self, own: [Cue], partner: [Cue], volume: F64) {
  @volume = volume
  @seconds_untold = 0.0
  @own.line_up(own, volume)
  @partner.line_up(partner, volume)
}

fn Part.line_up(edit self, cues: [Cue], volume: F64) {
  @catch_up(F64.infinity(), volume)
  delay = min(cues.first()?.seconds_ago else 0.0, longest_delay_seconds)
  for cue in cues { @waiting.push_back((delay - cue.seconds_ago, cue.sound)) }
}

fn Part.catch_up(edit self, seconds: F64, volume: F64) {
  while @waiting.first() is some((due, sound)) and due <= seconds {
    @voice.tell(sound, volume)
    @waiting.pop_front()
  }
}

// Fills a block with left and right samples by turns.
pub fn Duet.fill(edit self, edit block: [F32]) {
  @own.catch_up(@seconds_untold, @volume)
  @partner.catch_up(@seconds_untold, @volume)
  @seconds_untold += F64(block.size / 2) / @sample_rate

  if @partner_block.size != block.size { @partner_block = List.filled(block.size, F32(0)) }
  @own.voice.fill(edit block)
  @partner.voice.fill(edit @partner_block)
  for at in 0..block.size {
    block[at] = F32(together(F64(block[at]), F64(@partner_block[at])))
  }
}

// Only a sum that's louder than either saw is rounded off, so one saw alone is left as it is.
fn together(own: F64, partner: F64) -> F64 {
  claim if own.abs() <= 1.0 and partner.abs() <= 1.0 { result.abs() <= 1.0 }
  claim if own.abs() <= 1.0 and partner == 0.0 { result == own }

  sum = own + partner
  knee = max(loud, max(own.abs(), partner.abs()))
  excess = sum.abs() - knee
  if excess <= 0.0 { return sum }
  size = 1.0 - (1.0 - knee) / (1.0 + excess / (1.0 - loud))
  if sum < 0.0 { -size } else { size }
}

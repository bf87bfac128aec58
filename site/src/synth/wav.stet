// Makes a take into a stereo, 16-bit WAV file, with the replay and the voice that the page uses.
import ../rules/instrument { Hands, Instrument }
import ../rules/performance { Performance, Replay }
import ./voice { Voice }

const sample_rate = 44_100

// The samples are made in blocks, of which five go to a frame at 60 frames a second.
const blocks_a_second = 300
const blocks_a_frame = 5

// This much silence is longer than the hall's longest delay, so no echo can follow it.
const closing_blocks = blocks_a_second / 4

type Tape {
  voice: Voice,
  block: List<F32> = List.filled(2 * sample_rate / blocks_a_second, F32(0)),
  samples: List<u8> = [],
  blocks: Int = 0,
  silent_blocks: Int = 0,
}

pub fn render(take performance: Performance) -> List<u8> {
  var saw = Instrument(performance.start.saw, performance.start.bend)
  var tape = Tape.ready_for(saw)
  var replay = Replay.start(performance, edit saw)
  while not replay.is_over() {
    for cue in replay.advance(edit saw, tape.blocks * 1000 / blocks_a_second) {
      tape.voice.tell(cue.sound, 1.0)
    }

    tape.record(saw)
  }

  // The bow lifts, and the last note rings out.
  tape.silent_blocks = 0
  while saw.level > 0.0 or tape.silent_blocks < closing_blocks {
    saw.advance(Hands {}, F64(blocks_a_frame) / F64(blocks_a_second))
    for _ in 0..blocks_a_frame { tape.record(saw) }
  }

  header(tape.samples.size) + tape.samples
}

// A new voice fades in, so it's run for a moment first, or it would soften a blow at the very
// start.
fn Tape.ready_for(silent: Instrument) -> Tape {
  var warming = Tape { voice: Voice(F64(sample_rate)) }
  for _ in 0..closing_blocks { warming.record(silent) }
  Tape { voice: warming.voice }
}

fn Tape.record(edit self, saw: Instrument) {
  @voice.tell(saw.sound(), 1.0)
  @voice.fill(edit @block)
  @blocks += 1
  @silent_blocks += 1
  for sample in @block {
    height = (F64(sample) * 32_767.0).round().to_int() else panic("a sample isn't a number")
    if height != 0 { @silent_blocks = 0 }
    @samples.put_le16(u16.wrap(height))
  }
}

fn header(size: Size) -> List<u8> {
  (pcm, channels, bits, frame_bytes) = (u16(1), u16(2), u16(16), u16(4))
  var bytes = List<u8>()
  bytes.extend("RIFF")
  bytes.put_le32(u32(36 + size))
  bytes.extend("WAVEfmt ")
  bytes.put_le32(16)
  bytes.put_le16(pcm)
  bytes.put_le16(channels)
  bytes.put_le32(sample_rate)
  bytes.put_le32(sample_rate * u32(frame_bytes))
  bytes.put_le16(frame_bytes)
  bytes.put_le16(bits)
  bytes.extend("data")
  bytes.put_le32(u32(size))
  bytes
}

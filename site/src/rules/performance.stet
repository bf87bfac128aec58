// Records what's played on a saw, and plays it back.
import ./instrument { Instrument, Pose, Sound }
import ./moves { Move, Packed, TakeTime, longest_take_ms, pack, unpack }

pub data Performance { start: Pose, moves: List<Packed>, length_ms: TakeTime }

pub type Recording { start: Pose, moves: List<Packed> = [], first: Sound, has_sounded: Bool }

pub fn Recording.new(instrument: Instrument) -> Recording {
  first = instrument.sound()
  Recording { start: instrument.pose(), first, has_sounded: is_sustained(first) }
}

// Notes a move that has just been made, and the sound that it left. One that's too late is left
// out.
pub fn Recording.add(edit self, ms: Int, move: Move, sound: Sound) {
  at = TakeTime.of(ms) else return
  @moves.push(pack(at, move))
  if is_sustained(sound) or sound.clanks != @first.clanks { @has_sounded = true }
}

fn is_sustained(sound: Sound) -> Bool {
  (sound.singing?.level else 0.0) > 0.0 or sound.scrape > 0.0
}

// Returns none if nothing sounded.
pub fn Recording.finish(self, ms: Int) -> Performance? {
  if not @has_sounded { return none }
  Performance { start: @start, moves: @moves, length_ms: min(ms, longest_take_ms) }
}

// What a saw sounded like, a moment ago.
pub data Cue { sound: Sound, seconds_ago: F64 = 0.0 }

// `done` counts the moves that have been made.
pub type Replay { pub readonly performance: Performance, done: Size = 0, pub readonly ms: Int = 0 }

// Puts the instrument as it was when the performance began.
pub fn Replay.start(take performance: Performance, edit instrument: Instrument) -> Replay {
  instrument.resume(performance.start)
  Replay { performance }
}

// Makes each move that's due by `ms`, and returns how the instrument sounded after each.
pub fn Replay.advance(edit self, edit instrument: Instrument, ms: Int) -> List<Cue> {
  @ms = ms
  var cues = List<Cue>()
  while @performance.moves.get(@done) is some(packed) {
    (at, move) = unpack(packed) else panic("a packed move can be unpacked")
    if at > ms { break }
    move.make_on(edit instrument)
    cues.push(Cue { sound: instrument.sound(), seconds_ago: F64(ms - at) / 1000.0 })
    @done += 1
  }

  cues
}

pub fn Replay.is_over(self) -> Bool {
  @done == @performance.moves.size and @ms >= @performance.length_ms
}

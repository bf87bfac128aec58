// Records what's played on a saw, and plays it back.
import ./instrument { Instrument, Pose, Sound, resumed }
import ./moves {
  Move, Packed, TakeTime, after, counts_change_nothing, longest_take_ms, pack, unpack,
}

pub data Performance { start: Pose, moves: List<Packed>, length_ms: TakeTime }

pub type Recording { start: Pose, moves: List<Packed> = [], first: Sound, has_sounded: Bool }

pub fn Recording.new(instrument: Instrument) -> Recording {
  claim identical(result.start, instrument.pose()) and result.moves.is_empty()

  first = instrument.sound()
  Recording { start: instrument.pose(), first, has_sounded: is_sustained(first) }
}

// Notes a move that has just been made, and the sound that it left. One that's too late is left
// out.
pub fn Recording.add(edit self, ms: Int, move: Move, sound: Sound) {
  claim identical(@start, old @start)
  claim if 0 <= ms <= 180_000 {
    @moves.size == old @moves.size + 1
      and @moves[..old @moves.size] == old @moves
      and unpack(@moves[old @moves.size]) == some((ms, move))
  } else {
    @moves == old @moves
  }

  at = TakeTime.of(ms) else return
  @moves.push(pack(at, move))
  if is_sustained(sound) or sound.clanks != @first.clanks { @has_sounded = true }
}

fn is_sustained(sound: Sound) -> Bool {
  (sound.singing?.level else 0.0) > 0.0 or sound.scrape > 0.0
}

// Returns none if nothing sounded.
pub fn Recording.finish(self, ms: Int) -> Performance? {
  claim if result is some(kept) { identical(kept.start, @start) and kept.moves == @moves }

  if not @has_sounded { return none }
  Performance { start: @start, moves: @moves, length_ms: min(ms, longest_take_ms) }
}

// What a saw sounded like, a moment ago.
pub data Cue { sound: Sound, seconds_ago: F64 = 0.0 }

// `done` counts the moves that have been made.
pub type Replay { pub readonly performance: Performance, done: Size = 0, pub readonly ms: Int = 0 }
  claim @done <= @performance.moves.size

// Puts the instrument as it was when the performance began.
pub fn Replay.start(take performance: Performance, edit instrument: Instrument) -> Replay {
  claim identical(instrument, resumed(old instrument, result.performance.start))
  claim identical(result.performance, old performance) and result.done == 0

  instrument.resume(performance.start)
  Replay { performance }
}

// Makes each move that's due by `ms`, and returns how the instrument sounded after each.
pub fn Replay.advance(edit self, edit instrument: Instrument, ms: Int) -> List<Cue> {
  spec moves = old @performance.moves
  claim identical(@performance, old @performance) and old @done <= @done <= moves.size
  claim identical(instrument, played(old instrument, moves[old @done..@done]))

  // No move is early, and none that's due is left waiting.
  claim every i in old @done..@done { is_due(moves[i], ms) }
  claim @done == moves.size or not is_due(moves[@done], ms)
  claim result.size == @done - old @done

  @ms = ms
  var cues = List<Cue>()
  while @performance.moves.get(@done) is some(packed) {
    (at, move) = unpack(packed) else panic("a packed move can be unpacked")
    if at > ms { break }
    move.make_on(edit instrument)
    cues.push(Cue { sound: instrument.sound(), seconds_ago: F64(ms - at) / 1000.0 })
    @done += 1
  }

  cues
}

pub fn Replay.is_over(self) -> Bool {
  @done == @performance.moves.size and @ms >= @performance.length_ms
}

spec fn is_due(packed: Int, ms: Int) -> Bool { unpack(packed) is some((at, _)) and at <= ms }

spec fn played(instrument: Instrument, moves: [Packed]) -> Instrument {
  last = moves.last() else return instrument
  before = played(instrument, moves[..moves.size - 1])
  if unpack(last) is some((_, move)) { after(before, move) } else { before }
}

// None of the moves panics.
spec fn plays_through(instrument: Instrument, moves: [Packed]) -> Bool {
  last = moves.last() else return true
  earlier = moves[..moves.size - 1]
  plays_through(instrument, earlier)
    and unpack(last) is some((_, move))
    and after(played(instrument, earlier), move) returns _
}

// Two instruments that differ only in their counts still do after the same moves, by the same
// amounts. So a replay has the player's saw, shape, bow and note, and as many strikes and clanks,
// at each step of a take. `resumes_exactly` shows that it starts out so, whatever was played
// before.
pub proof fn gives_back(
  player: Instrument,
  moves: [Packed],
  strikes: u32,
  clanks: u32,
  hushes: u32,
) {
  spec stage = player.recounted(strikes, clanks, hushes)

  require plays_through(player, moves), plays_through(stage, moves)

  claim identical(played(stage, moves), played(player, moves).recounted(strikes, clanks, hushes))

  if moves.last() is some(last) and unpack(last) is some((_, move)) {
    earlier = moves[..moves.size - 1]
    gives_back(player, earlier, strikes, clanks, hushes)
    counts_change_nothing(played(player, earlier), move, strikes, clanks, hushes)
  }
}

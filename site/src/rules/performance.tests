import ./bend { Bend }
import ./instrument { Hands }
import ./saw { Saw }

const s_curve = Bend { dip: 200, curl: 700 }
const arch = Bend { dip: 200, curl: 0 }

// A player at a saw, who records, and writes down each sound and its time.
pub type Session {
  pub readonly saw: Instrument,
  recording: Recording,
  micros: Int = 0,
  played: List<(Int, Sound)> = [],
}

pub fn Session.new(saw: Instrument = Instrument(:carpenter, s_curve)) -> Session {
  Session { saw, recording: Recording(saw) }
}

pub fn Session.make(edit self, move: Move) {
  if move is :frame(_, micros) { @micros += micros }
  move.make_on(edit @saw)
  @recording.add(@micros / 1000, move, @saw.sound())
  @played.push((@micros / 1000, since(@recording.first, @saw.sound())))
}

pub fn Session.hold(edit self, hands: Hands, seconds: Int) {
  for _ in 0..50 * seconds { @make(:frame(hands, 20_000)) }
}

pub fn Session.performance(self) -> Performance {
  @recording.finish(@micros / 1000) else panic("nothing sounded")
}

// Counts the blows from those of `first`.
fn since(first: Sound, sound: Sound) -> Sound {
  Sound {
    ..sound,
    strikes: sound.strikes -% first.strikes,
    clanks: sound.clanks -% first.clanks,
    hushes: sound.hushes -% first.hushes,
  }
}

fn Session.expect_given_back(self, take stage: Instrument, frame_rate: Int) {
  var replay = Replay.start(@performance(), edit stage)
  first = stage.sound()
  var heard = 0, frames = 0
  while not replay.is_over() {
    frames += 1
    now = frames * 1000 / frame_rate
    for cue in replay.advance(edit stage, now) {
      (ms, sound) = @played[heard]
      expect since(first, cue.sound) == sound and 0 <= now - ms < 100
      heard += 1
    }
  }

  expect heard == @played.size and stage.pose() == @saw.pose()
}

fn saw_after(moves: [Move]) -> Instrument {
  var saw = Instrument(:carpenter, s_curve)
  for move in moves { move.make_on(edit saw) }
  saw
}

type FrameRate = Int where 15 <= it <= 144

test "a take gives back every sound in time, whatever came before it or before its replay" (
  before: [Move; 6],
  moves: [Move; 20],
  before_replay: [Move; 4],
  frame_rate: FrameRate,
) {
  var session = Session(saw: saw_after(before))
  for move in moves { session.make(move) }
  session.make(:strike)
  session.expect_given_back(saw_after(before_replay), frame_rate)
}

test "three minutes of dragging at 144 frames a second are given back at 15" {
  set_time_limit(120s)
  var session = Session()
  hands = Hands { slide: :after_spot, is_bowing: true, is_trembling: true }
  for frame in 0..180 * 144 {
    sway = (F64(frame) / 100.0).sin()
    session.make(:aim_at(s_curve.moved(dip: 150.0 * sway, curl: 200.0 * sway)))
    if frame == 170 * 144 { session.make(:strike) }
    session.make(:frame(hands, 6944))
  }

  session.expect_given_back(Instrument(:needle, arch), 15)
}

test "nothing after three minutes is kept" {
  var recording = Recording(saw_after([:strike]))
  for ms in [180_000, 180_001] { recording.add(ms, :strike, Sound {}) }
  performance = recording.finish(180_060) else panic("a note was ringing")
  expect performance.length_ms == 180_000 and performance.moves.size == 1
}

test "a note that's already ringing is there from the start, with no knock" {
  var earlier = Session(), stage = Instrument(:needle, arch)
  earlier.make(:strike)
  earlier.hold(Hands {}, 2)
  _ = Replay.start(Session(saw: earlier.saw).performance(), edit stage)
  expect stage.level.is_near(0.52, 0.01) and stage.strikes == 0 and stage.clanks == 0
  expect stage.blade.saw == Saw.carpenter and stage.aim == s_curve
}

fn is_kept(take saw: Instrument, moves: [Move]) -> Bool {
  var session = Session(saw: saw)
  for move in moves { session.make(move) }
  session.recording.finish(1000) is not none
}

test "a note, a scrape or a clank is worth keeping, and a silent move isn't" {
  bow = Move.frame(Hands { is_bowing: true }, 20_000)
  to_heel = List.filled(30, Move.frame(Hands { slide: :toward_heel }, 100_000))
  expect is_kept(saw_after([]), [:strike, :take_up(:needle)]) and is_kept(saw_after([]), [bow])
  expect is_kept(saw_after(to_heel), [bow]) and is_kept(Instrument(:carpenter, arch), [bow])
  expect not is_kept(saw_after([:strike, :take_up(:needle)]), to_heel + [:aim_at(arch)] + to_heel)

  // This bow's clank came before the recording.
  expect not is_kept(saw_after([Move.aim_at(arch)] + to_heel + [bow]), [bow])
}

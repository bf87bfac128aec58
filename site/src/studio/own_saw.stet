// The saw on the stage, which the player or the ghost plays.
import ../rules/bend { Bend }
import ../rules/instrument { Hands, Instrument }
import ../rules/moves { Move }
import ../rules/performance { Cue, Performance, Replay }
import ./recorder

pub const first_bend = Bend { dip: 200, curl: 700 }

pub var instrument = Instrument(:carpenter, first_bend)

pub live aim = @instrument.aim
pub live blade = @instrument.blade
pub live saw = @blade.saw
pub live bow = @instrument.bow
pub live level = @instrument.level
pub live seconds_alive = @instrument.seconds_alive
pub live sound = @instrument.sound()
pub live is_scraping = @sound.scrape > 0.5

// All that the player does to the saw comes through here, so that a recording misses none of it.
pub fn make(move: Move) {
  claim @instrument.aim == (if move is :aim_at(bend) { bend } else { old @instrument.aim })
  claim if move is :aim_at(bend) { identical(@instrument, (old @instrument).aimed_at(bend)) }

  move.make_on(edit @instrument)
  recorder.add(move)
}

// Nothing is being recorded while the ghost has the saw, so its playing needn't be moves.
pub fn follow_ghost(bend: Bend, hands: Hands, seconds: F64) {
  @instrument.aim_at(bend)
  @instrument.advance(hands, seconds)
}

pub fn start_replay(take performance: Performance) -> Replay {
  Replay.start(performance, edit @instrument)
}

pub fn advance_replay(edit replay: Replay, ms: Int) -> List<Cue> {
  replay.advance(edit @instrument, ms)
}

pub fn hush() { @instrument.hush() }

// The second saw, which sounds a take to play along with. It's heard, but not drawn.
import ../rules/instrument { Hands, Instrument }
import ../rules/performance { Cue, Performance, Replay }
import ./own_saw { first_bend }

pub var instrument = Instrument(:carpenter, first_bend)

pub live sound = @instrument.sound()

pub fn start_replay(take performance: Performance) -> Replay {
  Replay.start(performance, edit @instrument)
}

pub fn advance_replay(edit replay: Replay, ms: Int) -> List<Cue> {
  replay.advance(edit @instrument, ms)
}

// Between takes, nobody's hands are on it.
pub fn ring_out(seconds: F64) { @instrument.advance(Hands {}, seconds) }

pub fn hush() { @instrument.hush() }

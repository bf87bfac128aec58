// The take that's being recorded.
import ../rules/moves { Move, longest_take_ms }
import ../rules/performance { Recording }
import ../takes
import ./own_saw

pub var recording: Recording? = none
pub var seconds = 0

// A take goes by the clock, and not by frames, so that it keeps its time through a slow one.
var began = Clock.monotonic()

pub live is_recording = @recording is not none

fn ms_so_far() -> Int { (Clock.monotonic() - @began).ms() }

pub fn start() {
  @recording = Recording(own_saw.instrument)
  @began = Clock.monotonic()
  @seconds = 0
}

// Notes a move that has just been made.
pub fn add(move: Move) {
  if edit @recording is some(recording) {
    recording.add(ms_so_far(), move, own_saw.instrument.sound())
  }
}

pub fn keep_time() {
  if not @is_recording { return }
  ms = ms_so_far()
  @seconds = ms / 1000
  if ms >= longest_take_ms { end() }
}

pub fn end() {
  claim @recording is none

  if @recording is some(recording) { takes.keep(recording.finish(ms_so_far())) }
  @recording = none
}

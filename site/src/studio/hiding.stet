// Silences both saws when the tab is hidden.
import ./knob
import ./own_saw
import ./partner
import ./piece { is_ghost_on_saw }
import ./recorder

task hush_when_hidden {
  loop {
    await Window.wait_for(["visibilitychange"])
    if not Window.is_visible() {
      recorder.end()
      hush()
    }
  }
}

fn hush() {
  claim own_saw.instrument.level == 0.0
    and own_saw.instrument.clanks == old own_saw.instrument.clanks
  claim own_saw.instrument.aim == old own_saw.instrument.aim and not is_ghost_on_saw(piece.current)
  claim piece.current is not some(:playback(_))
    and partner.instrument.level == 0.0
    and partner.instrument.clanks == old partner.instrument.clanks
  claim knob.grip is none
  claim if old piece.current is some(:tune(run)) and run.performer == :player {
    piece.current is some(:tune(now)) and now.at == run.at and now.breaks == run.breaks
  }

  piece.take_over()
  piece.stop_take()
  own_saw.hush()
  piece.excuse_silence()

  // A pointer that's let go in another tab is never reported.
  knob.let_all_go()
}

// The loop that moves everything on, once a frame.
import ../held
import ../rules/moves { FrameTime, longest_frame_micros }
import ./easing
import ./own_saw
import ./partner
import ./piece { is_ghost_on_saw, is_ghost_replaying }
import ./recorder

task play {
  var last_frame = await Window.next_frame()
  loop {
    now = await Window.next_frame()
    easing.advance()

    // A hidden tab gets no frames, so a long gap counts as a short one.
    advance((1000.0 * (now - last_frame)).round().to_int_clamped(0, longest_frame_micros))
    recorder.keep_time()
    last_frame = now
  }
}

fn advance(micros: FrameTime) {
  // Only the ghost moves the aim here, and only while its tune or its take lasts.
  claim is_ghost_on_saw(old piece.current) or own_saw.instrument.aim == old own_saw.instrument.aim

  // Nor does playing on restart the tuner.
  claim easing.tuner == old easing.tuner
    or (easing.tuner == :settled and is_ghost_replaying(old piece.current))

  seconds = F64(micros) / 1e6
  if held.is_any_held { piece.take_over() }
  piece.advance_take()
  if piece.take_role != :partner { partner.ring_out(seconds) }
  play_own_saw(micros, seconds)
  piece.advance_tune(seconds)
}

fn play_own_saw(micros: FrameTime, seconds: F64) {
  claim is_ghost_on_saw(old piece.current) or own_saw.instrument.aim == old own_saw.instrument.aim
  claim easing.tuner == old easing.tuner

  match piece.ghost {
    none => own_saw.make(:frame(held.hands, micros))
    some(:playing_tune) => piece.play_step(seconds)
    some(:replaying_take) => {}  // The take has frames of its own.
  }
}

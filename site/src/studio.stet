// What the player does to the saw, and the loop that moves it on.
import ./held
import ./rules/bend { Bend }
import ./rules/grip { Grip, Pointer, is_freshly_pinned, is_on_knob, is_slip }
import ./rules/lever
import ./rules/moves { FrameTime, longest_frame_micros }
import ./rules/saw { Saw }
import ./rules/tuner { Tuner }
import ./rules/tuning
import ./studio/own_saw
import ./studio/partner
import ./studio/piece { is_ghost_on_saw, is_ghost_replaying }
import ./studio/recorder

pub var grip: Grip? = none
pub var tuner = Tuner.off

pub live is_knob_held = @grip is not none

// The player takes the saw, and a new bend starts the tuner's wait afresh.
fn aim_at(bend: Bend) {
  piece.take_over()
  if bend != own_saw.aim { @tuner.restart(Clock.monotonic()) }
  own_saw.make(:aim_at(bend))
}

// Sets the bend by any means but the knob.
pub fn bend_to(bend: Bend) {
  claim not is_ghost_on_saw(piece.current) and is_freshly_pinned(@grip)
  claim identical(own_saw.instrument, (old own_saw.instrument).aimed_at(bend))

  aim_at(bend)
  pin_knob()
}

fn pin_knob() {
  if edit @grip is some(grip) { grip.pin_down() }
}

// Sets a bend that's to stay exactly as it is, even with "Keep me in tune" on.
pub fn settle_on(bend: Bend) {
  claim own_saw.instrument.aim == bend
    and own_saw.instrument.blade.saw == old own_saw.instrument.blade.saw
  claim not is_ghost_on_saw(piece.current) and is_freshly_pinned(@grip)
  claim @tuner.is_idle()

  bend_to(bend)
  settle()
}

pub fn settle() { @tuner.settle() }

pub fn grab(pointer: Pointer) {
  if @grip is not none { return }
  knob = lever.knob_of(own_saw.blade.points)
  @grip = Grip(pointer, knob)
  if not is_on_knob(pointer, knob) { drag(pointer) }
}

pub fn drag(pointer: Pointer) {
  // Only a pointer that's holding the knob, and is still down, can bend the saw.
  claim (pointer.is_down and (old @grip)?.pointer.id == pointer.id)
    or identical(own_saw.instrument, old own_saw.instrument)

  // A slip of a pinned knob changes nothing that's played, and leaves the pin where it was.
  claim if old @grip is some(grip) and is_slip(grip, pointer) {
    identical(own_saw.instrument, old own_saw.instrument)
      and (not pointer.is_down or identical(@grip?.pin, grip.pin))
  }

  if not pointer.is_down { return let_go(pointer.id) }
  if edit @grip is some(grip) and grip.pointer.id == pointer.id {
    bend = grip.follow(pointer, own_saw.saw, own_saw.aim) else return
    aim_at(bend)
  }
}

pub fn let_go(id: Int) {
  claim identical(own_saw.instrument, old own_saw.instrument)

  if @grip?.pointer.id == id { @grip = none }
}

pub fn ease() { settle_on(tuning.tuned(own_saw.saw, own_saw.aim)) }

pub fn toggle_tuner() { @tuner.toggle(Clock.monotonic()) }

fn keep_in_tune() {
  // It only moves the aim, so it neither strikes nor damps the saw.
  claim identical(own_saw.instrument, (old own_saw.instrument).aimed_at(own_saw.instrument.aim))

  // With the switch off it does nothing, and it leaves the ghost's bend and a pad's alone.
  claim if old @tuner == :off { @tuner == :off and identical(@grip, old @grip) }
  claim if old @tuner.is_idle() or is_ghost_on_saw(old piece.current) {
    identical(own_saw.instrument, old own_saw.instrument)
      and identical(piece.current, old piece.current)
  }

  now = Clock.monotonic()

  // Easing would take the saw from the ghost, so the half second begins when it's given back.
  if piece.ghost is not none { return @tuner.restart(now) }
  bend = @tuner.advance(own_saw.instrument, held.hands.is_trembling, now) else return
  own_saw.make(:aim_at(bend))
  pin_knob()
}

// Nothing eases in a hidden tab, so the player finds the bend as it was left.
task wait_afresh_when_shown {
  loop {
    await Window.wait_for(["visibilitychange"])
    if Window.is_visible() { @tuner.postpone(Clock.monotonic()) }
  }
}

pub fn strike() {
  claim @tuner == old @tuner

  piece.take_over()
  own_saw.make(:strike)
}

// A tune's notes were fitted to one saw, so it can't go on with another.
pub fn take_up(chosen: Saw) {
  if chosen != own_saw.saw {
    piece.take_over()
    piece.stop_tune()
    @tuner.restart(Clock.monotonic())
  }

  own_saw.make(:take_up(chosen))
}

pub fn start_recording() {
  claim not is_ghost_on_saw(piece.current)

  piece.take_over()

  // A take that's being played along with starts again, so that the two line up.
  piece.restart_take()
  recorder.start()
}

task hush_when_hidden {
  loop {
    await Window.wait_for(["visibilitychange"])
    if not Window.is_visible() {
      recorder.end()
      hush()
    }
  }
}

fn hush() {
  claim own_saw.instrument.level == 0.0
    and own_saw.instrument.clanks == old own_saw.instrument.clanks
  claim own_saw.instrument.aim == old own_saw.instrument.aim and not is_ghost_on_saw(piece.current)
  claim piece.current is not some(:playback(_))
    and partner.instrument.level == 0.0
    and partner.instrument.clanks == old partner.instrument.clanks
  claim @grip is none
  claim if old piece.current is some(:tune(run)) and run.performer == :player {
    piece.current is some(:tune(now)) and now.at == run.at and now.breaks == run.breaks
  }

  piece.take_over()
  piece.stop_take()
  own_saw.hush()
  piece.excuse_silence()

  // A pointer that's let go in another tab is never reported.
  @grip = none
}

task play {
  var last_frame = await Window.next_frame()
  loop {
    now = await Window.next_frame()
    keep_in_tune()

    // A hidden tab gets no frames, so a long gap counts as a short one.
    advance((1000.0 * (now - last_frame)).round().to_int_clamped(0, longest_frame_micros))
    recorder.keep_time()
    last_frame = now
  }
}

fn advance(micros: FrameTime) {
  // Only the ghost moves the aim here, and only while its tune or its take lasts.
  claim is_ghost_on_saw(old piece.current) or own_saw.instrument.aim == old own_saw.instrument.aim

  // Nor does playing on restart the tuner.
  claim @tuner == old @tuner or (@tuner == :settled and is_ghost_replaying(old piece.current))

  seconds = F64(micros) / 1e6
  if held.is_any_held { piece.take_over() }
  piece.advance_take()
  if piece.take_role != :partner { partner.ring_out(seconds) }
  match piece.ghost {
    none => own_saw.make(:frame(held.hands, micros))
    some(:playing_tune) => piece.play_step(seconds)
    some(:replaying_take) => {}  // The take has frames of its own.
  }

  piece.advance_tune(seconds)
}

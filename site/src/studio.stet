// The saw that's being played, and the loop that moves it on.
import ./held
import ./rules/bend { Bend }
import ./rules/grip { Grip, Pointer, is_freshly_pinned, is_on_knob, is_slip }
import ./rules/instrument { Hands, Instrument, Sound }
import ./rules/lever
import ./rules/moves { FrameTime, Move, longest_frame_micros, longest_take_ms }
import ./rules/performance { Cue, Performance, Recording, Replay }
import ./rules/rehearsal { Performer, Rehearsal, is_ghost_playing }
import ./rules/saw { Saw }
import ./rules/tuner { Tuner }
import ./rules/tuning
import ./rules/tunes { Tune }
import ./studio/own_saw
import ./studio/partner
import ./studio/recorder

pub var grip: Grip? = none
pub var tuner = Tuner.off

// A tune that has ended stays here, so that the page can say how it went.
pub var rehearsal: Rehearsal? = none

// The ghost plays a take on the player's own saw, or else it's on the partner, to play along with.
pub type Role = ghost | partner
data Playback { id: Text, role: Role, began: MonotonicTime, replay: Replay }
var playback: Playback? = none

spec fn is_ghost_replaying(running: Playback?) -> Bool { running is some(it) and it.role == :ghost }

// What the take has played in this frame, until the speaker collects it.
var own_cues = List<Cue>()
var partner_cues = List<Cue>()

pub live is_knob_held = @grip is not none

// These are none unless a take is running.
pub live playing_id = @playback?.id
pub live playing_role = @playback?.role
pub live playing_ms = @playback?.replay.ms

// These are none unless a tune is under way.
pub live step = @rehearsal?.step()
pub live performer = if @step is none { none } else { @rehearsal?.performer }

fn ms_since(start: MonotonicTime) -> Int { (Clock.monotonic() - start).ms() }

// Returns each saw's sounds that are still to be heard, ending with its present one.
pub fn collect_cues() -> (List<Cue>, List<Cue>) {
  own = replace(edit @own_cues, []) + [Cue { sound: own_saw.sound }]
  (own, replace(edit @partner_cues, []) + [Cue { sound: partner.sound }])
}

// The player takes the saw, and a new bend starts the tuner's wait afresh.
fn aim_at(bend: Bend) {
  take_over()
  if bend != own_saw.aim { @tuner.restart(Clock.monotonic()) }
  own_saw.make(:aim_at(bend))
}

// Sets the bend by any means but the knob.
pub fn bend_to(bend: Bend) {
  claim not is_ghost_playing(@rehearsal) and is_freshly_pinned(@grip)
  claim @playing_role != :ghost
  claim identical(own_saw.instrument, (old own_saw.instrument).aimed_at(bend))

  aim_at(bend)
  pin_knob()
}

fn pin_knob() {
  if edit @grip is some(grip) { grip.pin_down() }
}

// Sets a bend that's to stay exactly as it is, even with "Keep me in tune" on.
pub fn settle_on(bend: Bend) {
  claim own_saw.instrument.aim == bend
    and own_saw.instrument.blade.saw == old own_saw.instrument.blade.saw
  claim not is_ghost_playing(@rehearsal) and is_freshly_pinned(@grip)
  claim @playing_role != :ghost and @tuner.is_idle()

  bend_to(bend)
  @tuner.settle()
}

pub fn grab(pointer: Pointer) {
  if @grip is not none { return }
  knob = lever.knob_of(own_saw.blade.points)
  @grip = Grip(pointer, knob)
  if not is_on_knob(pointer, knob) { drag(pointer) }
}

pub fn drag(pointer: Pointer) {
  // Only a pointer that's holding the knob, and is still down, can bend the saw.
  claim (pointer.is_down and (old @grip)?.pointer.id == pointer.id)
    or identical(own_saw.instrument, old own_saw.instrument)

  // A slip of a pinned knob changes nothing that's played, and leaves the pin where it was.
  claim if old @grip is some(grip) and is_slip(grip, pointer) {
    identical(own_saw.instrument, old own_saw.instrument)
      and (not pointer.is_down or identical(@grip?.pin, grip.pin))
  }

  if not pointer.is_down { return let_go(pointer.id) }
  if edit @grip is some(grip) and grip.pointer.id == pointer.id {
    bend = grip.follow(pointer, own_saw.saw, own_saw.aim) else return
    aim_at(bend)
  }
}

pub fn let_go(id: Int) {
  claim identical(own_saw.instrument, old own_saw.instrument)

  if @grip?.pointer.id == id { @grip = none }
}

pub fn ease() { settle_on(tuning.tuned(own_saw.saw, own_saw.aim)) }

pub fn toggle_tuner() { @tuner.toggle(Clock.monotonic()) }

fn keep_in_tune() {
  // It only moves the aim, so it neither strikes nor damps the saw.
  claim identical(own_saw.instrument, (old own_saw.instrument).aimed_at(own_saw.instrument.aim))

  // With the switch off it does nothing, and it leaves the ghost's bend and a pad's alone.
  claim if old @tuner == :off { @tuner == :off and identical(@grip, old @grip) }
  claim if old @tuner.is_idle()
      or is_ghost_playing(old @rehearsal)
      or is_ghost_replaying(old @playback) {
    identical(own_saw.instrument, old own_saw.instrument)
      and identical(@rehearsal, old @rehearsal)
      and identical(@playback, old @playback)
  }

  now = Clock.monotonic()

  // Easing would take the saw from the ghost, so the half second begins when it's given back.
  if @performer == :ghost or @playing_role == :ghost { return @tuner.restart(now) }
  bend = @tuner.advance(own_saw.instrument, held.hands.is_trembling, now) else return
  own_saw.make(:aim_at(bend))
  pin_knob()
}

// Nothing eases in a hidden tab, so the player finds the bend as it was left.
task wait_afresh_when_shown {
  loop {
    await Window.wait_for(["visibilitychange"])
    if Window.is_visible() { @tuner.postpone(Clock.monotonic()) }
  }
}

pub fn strike() {
  claim @tuner == old @tuner

  take_over()
  own_saw.make(:strike)
}

// A tune's notes were fitted to one saw, so it can't go on with another.
pub fn take_up(chosen: Saw) {
  if chosen != own_saw.saw {
    take_over()
    stop_tune()
    @tuner.restart(Clock.monotonic())
  }

  own_saw.make(:take_up(chosen))
}

pub fn start_tune(tune: Tune, who: Performer) {
  claim @playback is none and (who == :player or recorder.recording is none)

  if who == :ghost { recorder.end() }
  stop_take()
  @rehearsal = Rehearsal(tune, own_saw.saw, who)
}

pub fn stop_tune() { @rehearsal = none }

pub fn start_take(id: Str, role: Role, take performance: Performance) {
  claim @rehearsal is none and recorder.recording is none
  claim is_ghost_replaying(@playback) == (role == :ghost)

  stop_all()
  replay = match role {
    :ghost => own_saw.start_replay(performance)
    :partner => partner.start_replay(performance)
  }

  @playback = Playback { id, role, began: Clock.monotonic(), replay }
}

// The player can't damp the partner, so it isn't left ringing.
pub fn stop_take() {
  @playback = none
  partner.hush()
}

pub fn start_recording() {
  claim not is_ghost_playing(@rehearsal) and not is_ghost_replaying(@playback)

  take_over()

  // A take that's being played along with starts again, so that the two line up.
  if copy @playback is some(along) { start_take(along.id, :partner, along.replay.performance) }
  recorder.start()
}

pub fn stop_all() {
  claim @rehearsal is none and @playback is none and recorder.recording is none

  recorder.end()
  stop_tune()
  stop_take()
}

// The ghost gives the saw back as soon as the player touches it.
fn take_over() {
  claim not is_ghost_playing(@rehearsal) and not is_ghost_replaying(@playback)
  claim identical(own_saw.instrument, old own_saw.instrument)

  if @performer == :ghost { stop_tune() }
  if @playing_role == :ghost { stop_take() }
}

task hush_when_hidden {
  loop {
    await Window.wait_for(["visibilitychange"])
    if not Window.is_visible() {
      recorder.end()
      hush()
    }
  }
}

fn hush() {
  claim own_saw.instrument.level == 0.0
    and own_saw.instrument.clanks == old own_saw.instrument.clanks
  claim own_saw.instrument.aim == old own_saw.instrument.aim and not is_ghost_playing(@rehearsal)
  claim @playback is none
    and partner.instrument.level == 0.0
    and partner.instrument.clanks == old partner.instrument.clanks
  claim @grip is none
  claim if old @rehearsal is some(run) and run.performer == :player {
    @rehearsal?.at == run.at and @rehearsal?.breaks == run.breaks
  }

  take_over()
  stop_take()
  own_saw.hush()
  if edit @rehearsal is some(run) { run.excuse_silence() }

  // A pointer that's let go in another tab is never reported.
  @grip = none
}

task play {
  var last_frame = await Window.next_frame()
  loop {
    now = await Window.next_frame()
    keep_in_tune()

    // A hidden tab gets no frames, so a long gap counts as a short one.
    advance((1000.0 * (now - last_frame)).round().to_int_clamped(0, longest_frame_micros))
    recorder.keep_time()
    last_frame = now
  }
}

fn advance_take() {
  // A take that's played along with never touches the player's saw.
  claim is_ghost_replaying(old @playback) or identical(own_saw.instrument, old own_saw.instrument)
  claim not is_ghost_replaying(@playback) or is_ghost_replaying(old @playback)
  claim identical(@rehearsal, old @rehearsal)

  // A take has to end on exactly its own settings, so the tuner is left idle.
  claim if is_ghost_replaying(old @playback) and @playback is none { @tuner.is_idle() }
  claim @tuner == old @tuner or @tuner == :settled

  was_replaying = @playing_role == :ghost
  @own_cues.clear()
  @partner_cues.clear()
  if edit @playback is some(playback) {
    ms = ms_since(playback.began)
    if playback.role == :ghost {
      @own_cues = own_saw.advance_replay(edit playback.replay, ms)
    } else {
      @partner_cues = partner.advance_replay(edit playback.replay, ms)
    }

    if playback.replay.is_over() { @playback = none }
  }

  if was_replaying and @playback is none { @tuner.settle() }
}

fn advance(micros: FrameTime) {
  // Only the ghost moves the aim here, and only while its tune or its take lasts.
  claim is_ghost_playing(old @rehearsal)
    or is_ghost_replaying(old @playback)
    or own_saw.instrument.aim == old own_saw.instrument.aim

  // Nor does playing on restart the tuner.
  claim @tuner == old @tuner or @tuner == :settled

  seconds = F64(micros) / 1e6
  if held.is_any_held { take_over() }
  prove is_ghost_playing(old @rehearsal) or not is_ghost_playing(@rehearsal)
  advance_take()
  prove is_ghost_replaying(old @playback) or own_saw.instrument.aim == old own_saw.instrument.aim
  prove @tuner == old @tuner or @tuner == :settled
  if @playing_role != :partner { partner.ring_out(seconds) }
  if @playing_role == :ghost { return }

  if @rehearsal is some(run) and run.performer == :ghost and run.step() is some(next) {
    own_saw.follow_ghost(next.bend, run.ghost_hands(), seconds)
  } else {
    own_saw.make(:frame(held.hands, micros))
  }

  heard = own_saw.sound
  if edit @rehearsal is some(run) { run.advance(heard, seconds) }
}

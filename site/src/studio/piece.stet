// The tune or the take that's running. Only one runs at a time, and the ghost may have the saw for
// it.
import ../rules/performance { Cue, Performance, Replay }
import ../rules/rehearsal { Performer, Rehearsal, is_ghost_playing }
import ../rules/tunes { Tune }
import ./easing
import ./own_saw
import ./partner
import ./recorder

// The ghost plays a take on the player's own saw, or else it's on the partner, to play along with.
pub type Role = ghost | partner
pub data Playback { id: Text, role: Role, began: MonotonicTime, replay: Replay }

// A tune that has ended stays here, so that the page can say how it went.
pub type Piece = tune(Rehearsal) | playback(Playback)
pub var current: Piece? = none

// What the take has played in this frame, until the speaker collects it.
var own_cues = List<Cue>()
var partner_cues = List<Cue>()

// This is none while the player has the saw.
pub type Ghost = playing_tune | replaying_take

pub live ghost: Ghost? = match @current {
  some(:tune(run)) if run.performer == :ghost and run.step() is not none => :playing_tune
  some(:playback(playback)) if playback.role == :ghost => :replaying_take
  else => none
}

pub live rehearsal: Rehearsal? = if @current is some(:tune(run)) { run } else { none }

// This is none unless a tune is under way.
pub live step = @rehearsal?.step()

// These are none unless a take is running.
pub live take_id: Text? = if @current is some(:playback(it)) { it.id } else { none }
pub live take_role: Role? = if @current is some(:playback(it)) { it.role } else { none }
pub live take_ms: Int? = if @current is some(:playback(it)) { it.replay.ms } else { none }

pub spec fn is_ghost_replaying(piece: Piece?) -> Bool {
  piece is some(:playback(it)) and it.role == :ghost
}

pub spec fn is_ghost_on_saw(piece: Piece?) -> Bool {
  is_ghost_replaying(piece) or (piece is some(:tune(run)) and is_ghost_playing(run))
}

pub fn start_tune(tune: Tune, who: Performer) {
  claim @current is some(:tune(_)) and (who == :player or recorder.recording is none)

  if who == :ghost { recorder.end() }
  stop_take()
  @current = :tune(Rehearsal(tune, own_saw.saw, who))
}

pub fn start_take(id: Str, role: Role, take performance: Performance) {
  claim @current is some(:playback(_)) and recorder.recording is none
  claim is_ghost_replaying(@current) == (role == :ghost)

  stop_all()
  replay = match role {
    :ghost => own_saw.start_replay(performance)
    :partner => partner.start_replay(performance)
  }

  @current = :playback(Playback { id, role, began: Clock.monotonic(), replay })
}

pub fn restart_take() {
  if copy @current is some(:playback(it)) { start_take(it.id, it.role, it.replay.performance) }
}

pub fn stop_tune() {
  if @current is some(:tune(_)) { @current = none }
}

// The player can't damp the partner, so it isn't left ringing.
pub fn stop_take() {
  if @current is some(:playback(_)) { @current = none }
  partner.hush()
}

// This ends any recording too.
pub fn stop_all() {
  claim @current is none and recorder.recording is none

  recorder.end()
  stop_tune()
  stop_take()
}

// The ghost gives the saw back as soon as the player touches it.
pub fn take_over() {
  claim not is_ghost_on_saw(@current)
  claim identical(own_saw.instrument, old own_saw.instrument)

  if @ghost is not none { @current = none }
}

// The silence that comes next is no break in the tune.
pub fn excuse_silence() {
  if edit @current is some(:tune(run)) { run.excuse_silence() }
}

// Has the ghost bend and bow its tune's present note.
pub fn play_step(seconds: F64) {
  if @current is some(:tune(run)) and run.step() is some(step) {
    own_saw.follow_ghost(step.bend, run.ghost_hands(), seconds)
  }
}

// Moves a tune on by what the saw has sounded.
pub fn advance_tune(seconds: F64) {
  heard = own_saw.sound
  if edit @current is some(:tune(run)) { run.advance(heard, seconds) }
}

pub fn advance_take() {
  // A take that's played along with never touches the player's saw.
  claim is_ghost_replaying(old @current) or identical(own_saw.instrument, old own_saw.instrument)
  claim not is_ghost_replaying(@current) or is_ghost_replaying(old @current)
  claim if old @current is some(:playback(_)) {
    @current is not some(:tune(_))
  } else {
    identical(@current, old @current)
  }

  // A take has to end on exactly its own settings, so the tuner is left idle.
  claim if is_ghost_replaying(old @current) and @current is none { easing.tuner.is_idle() }
  claim easing.tuner == old easing.tuner
    or (easing.tuner == :settled and is_ghost_replaying(old @current))

  was_replaying = @ghost == :replaying_take
  @own_cues.clear()
  @partner_cues.clear()
  if edit @current is some(:playback(playback)) {
    ms = (Clock.monotonic() - playback.began).ms()
    match playback.role {
      :ghost => @own_cues = own_saw.advance_replay(edit playback.replay, ms)
      :partner => @partner_cues = partner.advance_replay(edit playback.replay, ms)
    }

    if playback.replay.is_over() { @current = none }
  }

  prove easing.tuner == old easing.tuner
  if was_replaying and @current is none { easing.settle() }
}

// Returns each saw's sounds that are still to be heard, ending with its present one.
pub fn collect_cues() -> (List<Cue>, List<Cue>) {
  own = replace(edit @own_cues, []) + [Cue { sound: own_saw.sound }]
  (own, replace(edit @partner_cues, []) + [Cue { sound: partner.sound }])
}

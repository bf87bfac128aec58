// The saw that's being played, and the loop that moves it on.
import ./held
import ./rules/bend { Bend }
import ./rules/grip { Grip, Pointer, is_freshly_pinned, is_on_knob, is_slip }
import ./rules/instrument { Instrument }
import ./rules/lever
import ./rules/rehearsal { Performer, Rehearsal, is_ghost_playing }
import ./rules/saw { Saw }
import ./rules/tuning
import ./rules/tunes { Tune }

// A hidden tab gets no frames, so a longer gap than this counts as this.
const longest_frame_ms = 100.0

var instrument = Instrument(:carpenter, Bend { dip: 200, curl: 700 })
pub var grip: Grip? = none

// A tune that has ended stays here, so that the page can say how it went.
pub var rehearsal: Rehearsal? = none

pub live aim = @instrument.aim
pub live blade = @instrument.blade
pub live saw = @blade.saw
pub live bow = @instrument.bow
pub live level = @instrument.level
pub live seconds_alive = @instrument.seconds_alive
pub live sound = @instrument.sound()
pub live is_scraping = @sound.scrape > 0.5
pub live is_knob_held = @grip is not none

// These are none unless a tune is under way.
pub live step = @rehearsal?.step()
pub live performer = if @step is none { none } else { @rehearsal?.performer }

// Sets the bend by any means but the knob.
pub fn bend_to(bend: Bend) {
  claim @instrument.aim == bend and @instrument.blade.saw == old @instrument.blade.saw
  claim not is_ghost_playing(@rehearsal) and is_freshly_pinned(@grip)

  take_over()
  @instrument.aim_at(bend)
  if edit @grip is some(grip) { grip.pin_down() }
}

pub fn grab(pointer: Pointer) {
  if @grip is not none { return }
  knob = lever.knob_of(@blade.points)
  @grip = Grip(pointer, knob)
  if not is_on_knob(pointer, knob) { drag(pointer) }
}

pub fn drag(pointer: Pointer) {
  // A slip of a pinned knob changes nothing that's played, and leaves the pin where it was.
  claim if old @grip is some(grip) and is_slip(grip, pointer) {
    identical(@instrument, old @instrument) and identical(@grip?.pin, grip.pin)
  }

  if edit @grip is some(grip) and grip.pointer.id == pointer.id {
    bend = grip.follow(pointer, @saw, @aim) else return
    take_over()
    @instrument.aim_at(bend)
  }
}

pub fn let_go(id: Int) {
  claim identical(@instrument, old @instrument)

  if @grip?.pointer.id == id { @grip = none }
}

pub fn tune_up() { bend_to(tuning.tuned(@saw, @aim)) }

pub fn strike() {
  take_over()
  @instrument.strike()
}

// A tune's notes were fitted to one saw, so it can't go on with another.
pub fn take_up(chosen: Saw) {
  if chosen != @saw { stop_tune() }
  @instrument.take_up(chosen)
}

pub fn start_tune(tune: Tune, who: Performer) { @rehearsal = Rehearsal(tune, @saw, who) }
pub fn stop_tune() { @rehearsal = none }

// The ghost gives the saw back as soon as the player touches it.
fn take_over() {
  if @performer == :ghost { stop_tune() }
}

task hush_when_hidden {
  loop {
    await Window.wait_for(["visibilitychange"])
    if not Window.is_visible() { hush() }
  }
}

fn hush() {
  claim @instrument.level == 0.0 and @instrument.clanks == old @instrument.clanks
  claim @instrument.aim == old @instrument.aim and not is_ghost_playing(@rehearsal)
  claim if old @rehearsal is some(run) and run.performer == :player {
    @rehearsal?.at == run.at and @rehearsal?.breaks == run.breaks
  }

  take_over()
  @instrument.hush()
  if edit @rehearsal is some(run) { run.excuse_silence() }
}

task play {
  var last_frame = await Window.next_frame()
  loop {
    now = await Window.next_frame()
    advance(min(now - last_frame, longest_frame_ms) / 1000.0)
    last_frame = now
  }
}

fn advance(seconds: F64) {
  // Only the ghost moves the aim by itself, and only while its tune lasts.
  claim is_ghost_playing(old @rehearsal) or @instrument.aim == old @instrument.aim

  if held.is_any_held { take_over() }
  if @rehearsal is some(run) and run.performer == :ghost and run.step() is some(next) {
    @instrument.aim_at(next.bend)
    @instrument.advance(run.ghost_hands(), seconds)
  } else {
    @instrument.advance(held.hands, seconds)
  }

  heard = @sound
  if edit @rehearsal is some(run) { run.advance(heard, seconds) }
}

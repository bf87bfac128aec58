// One run through a tune. Either the ghost plays it in time, or it waits for the player to find
// each note.
import ./instrument { Hands, Sound }
import ./notes
import ./saw { Saw }
import ./tunes { Step, Tune }

// The player has found a note once it has been this loud and this close for this long.
const clear_level = 0.05
const tolerance_semitones = 0.35
const hold_seconds = 0.25

// The ghost lets a note settle before it starts to tremble.
const tremble_delay_seconds = 0.35

pub type Performer = ghost | player

// `at` counts the notes that are done, and `breaks` the times that a clear note has died away.
pub type Rehearsal {
  pub readonly tune: Tune,
  pub readonly performer: Performer,
  pub readonly steps: List<Step>,
  pub readonly at: Int = 0,
  pub readonly breaks: Int = 0,
  seconds_on_note: F64 = 0.0,
  has_rung_clear: Bool = false,
}

pub fn Rehearsal.new(tune: Tune, saw: Saw, performer: Performer) -> Rehearsal {
  Rehearsal { tune, performer, steps: tune.steps_on(saw) }
}

// This is none once the tune is over.
pub fn Rehearsal.step(self) -> Step? { @steps.get(@at) }

pub spec fn is_ghost_playing(rehearsal: Rehearsal?) -> Bool {
  rehearsal is some(run) and run.performer == :ghost and 0 <= run.at < run.steps.size
}

pub fn Rehearsal.ghost_hands(self) -> Hands {
  Hands {
    slide: :after_spot,
    is_bowing: true,
    is_trembling: @seconds_on_note > tremble_delay_seconds,
  }
}

pub fn Rehearsal.advance(edit self, heard: Sound, seconds: F64) {
  claim old @has_rung_clear or @breaks == old @breaks

  step = @step() else return
  level = heard.singing?.level else 0.0
  if @at > 0 and @has_rung_clear and level == 0.0 { @breaks += 1 }
  @has_rung_clear = level >= clear_level or (@has_rung_clear and level > 0.0)

  (is_on_note, needed) = match @performer {
    :ghost => (true, step.seconds)
    :player => (sounds_like(heard, step.note), hold_seconds)
  }

  @seconds_on_note = if is_on_note { @seconds_on_note + seconds } else { 0.0 }
  if @seconds_on_note >= needed {
    @seconds_on_note -= needed
    @at += 1
  }
}

// The silence that comes next isn't the player's doing, so it's no break.
pub fn Rehearsal.excuse_silence(edit self) {
  claim identical(self, Rehearsal { ..old self, has_rung_clear: false })

  @has_rung_clear = false
}

fn sounds_like(heard: Sound, note: Int) -> Bool {
  singing = heard.singing else return false
  singing.level >= clear_level
    and notes.pitch_of(singing.hertz).is_near(F64(note), tolerance_semitones)
}

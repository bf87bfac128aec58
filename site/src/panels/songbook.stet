// The tunes to listen to or to play, and the notes that come next in the one that's under way.
import ../rules/notes
import ../rules/rehearsal { Performer, Rehearsal }
import ../rules/tunes { Tune }
import ../studio/piece
import ./start_button { StartButton }

const notes_ahead = 7

pub view Songbook() {
  <section class="songbook">
    <h2>"Tunes"</h2>
    for tune in Tune.all {
      <span>{tune.title}</span>
      for performer in Performer.all {
        <StartButton
          verb={if performer == :ghost { "Hear" } else { "Try" }}
          title={tune.title}
          is_running={is_under_way(tune, performer)}
          on.start={piece.start_tune(tune, performer)}
          on.stop={piece.stop_tune()}
        />
      }
    }
  </section>
}

fn is_under_way(tune: Tune, performer: Performer) -> Bool {
  run = piece.rehearsal else return false
  run.tune == tune and run.performer == performer and run.step() is not none
}

pub view Progress(run: Rehearsal) {
  <div class="rehearsal">
    <p role="status">{caption(run)}</p>
    <ol aria-label="The next notes">
      for at in run.at..min(run.at + notes_ahead, run.steps.size) {
        <li>{notes.name(run.steps[at].note)}</li>
      }
    </ol>
  </div>
}

fn caption(run: Rehearsal) -> Text {
  title = run.tune.title
  match (run.performer, run.step() is none) {
    (:ghost, false) => "The ghost is playing {title}."
    (:ghost, true) => "That was {title}. Now you try."
    (:player, false) => "{title}: sound the amber line. {run.steps.size - run.at} to go."
    (:player, true) if run.breaks == 0 => "You played {title}, and the note never died."
    (:player, true) => "You played {title}, with {run.breaks.with_noun("break", "breaks")}."
  }
}

// The tunes to listen to or to play, and the notes that come next in the one that's under way.
import ../rules/notes
import ../rules/rehearsal { Performer, Rehearsal }
import ../rules/tunes { Tune }
import ../studio/piece

const notes_ahead = 7

pub view Songbook() {
  <section class="songbook">
    <h2>"Tunes"</h2>
    for tune in Tune.all {
      <span>{tune.title}</span>
      <StartButton tune={tune} performer={:ghost} verb="Hear"/>
      <StartButton tune={tune} performer={:player} verb="Try"/>
    }
  </section>
}

view StartButton(tune: Tune, performer: Performer, verb: Str) {
  live is_running = piece.rehearsal is some(run)
    and run.tune == tune
    and run.performer == performer
    and piece.step is not none
  live word = if @is_running { "Stop" } else { verb }

  fn toggle() {
    if @is_running { return piece.stop_tune() }
    piece.start_tune(tune, performer)

    // On a phone, the saw is above the top of the screen by now.
    Window.scroll_into_view("scene")
  }

  <button
    class="small"
    class.running={@is_running}
    aria-label="{@word} {tune.title}"
    on.click={toggle()}
  >
    {@word}
  </button>
}

pub view Progress(run: Rehearsal) {
  <div class="rehearsal">
    <p role="status">{caption(run)}</p>
    <ol aria-label="The next notes">
      for at in run.at..min(run.at + notes_ahead, run.steps.size) {
        <li>{notes.name(run.steps[at].note)}</li>
      }
    </ol>
  </div>
}

fn caption(run: Rehearsal) -> Text {
  title = run.tune.title
  match (run.performer, run.step() is none) {
    (:ghost, false) => "The ghost is playing {title}."
    (:ghost, true) => "That was {title}. Now you try."
    (:player, false) => "{title}: sound the amber line. {run.steps.size - run.at} to go."
    (:player, true) if run.breaks == 0 => "You played {title}, and the note never died."
    (:player, true) => "You played {title}, with {run.breaks.with_noun("break", "breaks")}."
  }
}

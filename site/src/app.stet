import widgets/toasts
import ./keys
import ./panels/controls { Controls }
import ./panels/help { Help }
import ./panels/pads { Pads }
import ./panels/readout { Readout }
import ./panels/saws { Saws }
import ./panels/settings { Settings }
import ./panels/songbook { Progress, Songbook }
import ./panels/take_list { TakeList, TakeProgress }
import ./speaker
import ./stage/night { Night }
import ./stage/stage { Stage }
import ./studio/piece
import ./takes

// These have tasks that start with the page, and nothing calls them.
import ./fingers
import ./studio/frames
import ./studio/hiding

with speaker.Audio = speaker.WebAudio {}

view Page() {
  <main
    class="dark"
    on.keydown={
      speaker.wake()
      keys.press(event)
    }
    on.keyup={keys.release(event)}
    on.pointerdown={speaker.wake()}
    on.pointerup={speaker.wake()}
  >
    <div id="scene" class="scene">
      <Night/>
      <header>
        <h1>"The Singing Saw"</h1>
        if piece.rehearsal is some(run) {
          <Progress run={run}/>
        } else if takes.playing is some(entry) and piece.take_ms is some(ms) {
          <TakeProgress entry={entry} ms={ms}/>
        } else {
          <p class="tagline">"Bend it into an S, and bow where the curve reverses."</p>
        }
        if speaker.trouble is some(trouble) {
          <p role="alert" class="warning">{trouble.message}</p>
        }
      </header>
      <Stage/>
      <Readout/>
      <Controls/>
    </div>
    <aside>
      <Songbook/>
      <TakeList/>
      <Saws/>
      <Pads/>
      <Settings/>
      <Help/>
    </aside>
    <toasts.ToastList/>
  </main>
}

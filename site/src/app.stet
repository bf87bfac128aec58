import widgets/toasts
import ./keys
import ./panels/controls { Controls }
import ./panels/pads { Pads }
import ./panels/readout { Readout }
import ./panels/saws { Saws }
import ./panels/settings { Settings }
import ./speaker
import ./stage/stage { Stage }

with speaker.Audio = speaker.WebAudio {}

view Page() {
  <main
    class="dark"
    on.keydown={
      speaker.wake()
      keys.press(event)
    }
    on.keyup={keys.release(event)}
    on.pointerdown={speaker.wake()}
    on.pointerup={speaker.wake()}
  >
    <div class="scene">
      <header>
        <h1>"The Singing Saw"</h1>
      </header>
      <Stage/>
      <Readout/>
      <Controls/>
    </div>
    <aside>
      <Saws/>
      <Pads/>
      <Settings/>
    </aside>
    <toasts.ToastList/>
  </main>
}

import ./keys
import ./panels/controls { Controls }
import ./panels/readout { Readout }
import ./panels/settings { Settings }
import ./stage/stage { Stage }

view Page() {
  <main class="dark" on.keydown={keys.press(event)} on.keyup={keys.release(event)}>
    <div class="scene">
      <header>
        <h1>"The Singing Saw"</h1>
      </header>
      <Stage/>
      <Readout/>
      <Controls/>
    </div>
    <aside>
      <Settings/>
    </aside>
  </main>
}

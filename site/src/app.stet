import ./panels/readout { Readout }
import ./panels/settings { Settings }
import ./stage/stage { Stage }

view Page() {
  <main class="dark">
    <div class="scene">
      <header>
        <h1>"The Singing Saw"</h1>
      </header>
      <Stage/>
      <Readout/>
    </div>
    <aside>
      <Settings/>
    </aside>
  </main>
}

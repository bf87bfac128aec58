// Explains the saw, and lists the keys.
import widgets/dialog
import widgets/shortcuts
import ../keys
import ../rules/shelf { pad_count }
import ../speaker

pub view Help() {
  var is_open = false

  <button on.click={@is_open = true}>"How does a saw sing?"</button>
  if @is_open {
    <dialog.Dialog
      aria-label="How a saw sings"
      on.close={@is_open = false}
      on.keydown={speaker.wake()}
    >
      <div class="stack">
        <h2 tabindex="-1" autofocus>"How a saw sings"</h2>
        <p>
          "Curved steel is stiff, which is how a tape measure stands up. Bend a saw into an S, and "
          "just one place is left flat: the sweet spot, where the curve reverses. A vibration "
          "there is walled in on both sides, so it can't leak into your hands, and it rings on "
          "and on. With no reversal there's nowhere to keep it, and the blade only clanks."
        </p>
        <p>
          "Push the tip down, and the spot slides toward narrower steel, which sings higher. Each "
          "line in the air shows where the amber knob gives one note, and the dotted ones are sharps."
        </p>
        <h3>"Playing"</h3>
        <p>
          "Drag the knob with one hand. With the other, hold " <kbd>"Space"</kbd>
          " to bow, chase the spot with " <kbd>"A"</kbd> " and " <kbd>"D"</kbd>
          " or the left and right arrows, and hold " <kbd>"W"</kbd> " to tremble. The keys "
          <kbd>"1"</kbd> " to " <kbd>"{pad_count}"</kbd>
          " save a bend to an empty pad, or slide back to a saved one."
        </p>
        <shortcuts.Sheet commands={keys.playing}/>
        <button on.click={@is_open = false}>"Back to the saw"</button>
      </div>
    </dialog.Dialog>
  }
}

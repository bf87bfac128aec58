// The pads that hold this saw's saved bends.
import ../rules/bend { Bend }
import ../rules/blade { Blade }
import ../rules/notes
import ../rules/shelf { Pad, pad_count }
import ../saved
import ../studio/own_saw

pub view Pads() {
  <section class="pads" tabindex="-1">
    <h2>"Saved bends " <small>"keys 1 to {pad_count}, for this saw"</small></h2>
    for pad in 1..=pad_count {
      <PadButtons pad={pad} bend={saved.shelf.get(own_saw.saw, pad)}/>
    }
    if saved.loss is some(loss) { <p role="alert" class="warning">{loss.message}</p> }
  </section>
}

view PadButtons(pad: Pad, bend: Bend?) {
  live note = bend.map(it => note_text(Blade(own_saw.saw, it).pitch()))

  <div>
    <button
      class="pad"
      class.vacant={bend is none}
      aria-label={if @note is some(note) { "Pad {pad}: {note}" } else { "Save to pad {pad}" }}
      aria-pressed={bend.map(it => it == own_saw.aim)}
      on.click={saved.press(pad)}
    >
      <small>"{pad}"</small>
      <span>{@note else "Save"}</span>
    </button>

    // This stays on an empty pad, or a second press on it would save there and spoil the Undo.
    // The key replaces it, so that its focus goes to the pads and isn't dropped.
    <button
      key={bend is none}
      class="clear"
      aria-label="Clear pad {pad}"
      disabled={bend is none}
      on.click={saved.clear(pad)}
    >
      "×"
    </button>
  </div>
}

fn note_text(pitch: F64?) -> Text {
  exact = pitch else return "Clank"
  (name, cents) = (notes.name(notes.nearest(exact)), notes.cents_off(exact))
  if notes.is_in_tune(cents) {
    name
  } else {
    "{name} {if cents > 0 { "+" } else { "−" }}{cents.abs()}"
  }
}

expect note_text(68.8) == "A4 −20"

// Names the note that the blade is bent to.
import ../rules/notes
import ../studio/own_saw

pub view Readout() {
  <section class="readout" aria-label="The note">
    if own_saw.blade.spot is some(spot) {
      <p>
        <strong class="note">{notes.name(spot.tone.note())}</strong>
        <span class="cents">{tuning(notes.cents_off(spot.tone.pitch()))}</span>
      </p>
      <dl>
        <div><dt>"Pitch"</dt><dd>"{spot.tone.hertz.to_fixed(1)} Hz"</dd></div>
        <div><dt>"Rings for"</dt><dd>"{spot.tone.ring_seconds.to_fixed(1)} s"</dd></div>
        <div><dt>"From heel"</dt><dd>"{(spot.place / 10.0).to_fixed(1)} cm"</dd></div>
        if own_saw.level > 0.0 {
          <div class="alive">
            <dt>"Alive for"</dt><dd>"{own_saw.seconds_alive.to_fixed(1)} s"</dd>
          </div>
        }
      </dl>
    } else {
      <p><strong class="note dull">"No S"</strong><span class="cents">"only a clank"</span></p>
    }
  </section>
}

fn tuning(cents: Int) -> Text {
  if notes.is_in_tune(cents) { return "in tune" }
  "{cents.abs()} cents {if cents > 0 { "sharp" } else { "flat" }}"
}

expect [-6, -5, 5, 6].map(tuning) == ["6 cents flat", "in tune", "in tune", "6 cents sharp"]

// The row of keys under the saw, which can also be pressed with a pointer or a finger.
import ../held { Control }
import ../rules/library { clock_text }
import ../studio/own_saw
import ../studio/piece
import ../studio/player
import ../studio/recorder
import ../takes

pub view Controls() {
  <footer class="controls">
    <p role="status" class="advice">{advice()}</p>
    <div class="keys">
      <HeldButton control={:toward_heel} cap="A ←" label="To heel"/>
      <HeldButton control={:toward_tip} cap="→ D" label="To tip"/>
      <HeldButton control={:bow} cap="Space" label="Hold to bow"/>
      <button aria-label="Strike" on.click={player.strike()}><kbd>"S"</kbd>"Strike"</button>
      <HeldButton control={:tremble} cap="W" label="Tremble"/>
      <RecordButton/>
    </div>
  </footer>
}

view RecordButton() {
  <button
    class="record"
    class.recording={recorder.is_recording}
    aria-label={if recorder.is_recording { "Stop recording" } else { "Record" }}
    on.click={takes.toggle_recording()}
  >
    if recorder.is_recording {
      <span class="time">{clock_text(recorder.seconds)}</span>"Stop"
    } else {
      <kbd>"R"</kbd>"Record"
    }
  </button>
}

view HeldButton(control: Control, cap: Str, label: Str) {
  // With a handler for moves, the button hears the pointer come up even after it has slid off.
  <button
    class.main-key={control == :bow}
    aria-label={label}
    aria-pressed={held.is_held(control)}
    on.pointerdown={if event.button == 0 { held.hold(:pointer(event.id), control) }}
    on.pointermove={}
    on.pointerup={held.release(:pointer(event.id))}
    on.pointercancel={held.release(:pointer(event.id))}
    on.contextmenu.prevent={}
    on.keydown.enter={held.hold(:key(event.code), control)}
  >
    <kbd>{cap}</kbd>{label}
  </button>
}

fn advice() -> Str {
  if piece.ghost is some(ghost) {
    return match ghost {
      :playing_tune => "Watch the bow chase the spot. Drag the knob to take over."
      :replaying_take => "This is how you played it. Drag the knob to take over."
    }
  }

  spot = own_saw.blade.spot else return advice_without_spot()
  if own_saw.is_scraping {
    return if spot.place > own_saw.bow.place {
      "Scraping! Slide the bow toward the tip."
    } else {
      "Scraping! Slide the bow toward the heel."
    }
  }

  if own_saw.bow.is_drawn {
    return "It sings. Drag the knob, and chase the spot with the bow."
  }

  if own_saw.level > 0.0 { return "It's still ringing. Drag the knob to bend the note." }
  "Bow the glowing spot, and drag the amber knob to bend the note."
}

fn advice_without_spot() -> Str {
  if own_saw.blade.bend.dip > 0 {
    "The curve never reverses. Draw the knob toward the handle."
  } else {
    "The curve never reverses. Draw the knob down and toward the handle."
  }
}

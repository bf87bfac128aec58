// Keeps the shelf of saved bends in the browser.
import storage
import widgets/toasts
import ./rules/grip { is_freshly_pinned }
import ./rules/shelf { Pad, Shelf, from_text }
import ./studio/easing
import ./studio/knob
import ./studio/own_saw
import ./studio/piece { is_ghost_on_saw }
import ./studio/player

// Only `:unsent` outlasts a crash. Earlier versions of the page kept the shelf in `:local`, and
// that one stands in until the first change.
live earlier_slot = storage.slot("bends", Shelf(), from_text: from_text, area: :local)
live slot = storage.slot("bends", @earlier_slot.value, from_text: from_text, area: :unsent)
pub live shelf = @slot.value

pub live is_unreadable =
  @slot.is_unreadable or (@slot.found is none and @earlier_slot.is_unreadable)

// These are never saved to. They read the same texts all or nothing, which shows whether
// `from_text` had to leave anything out.
live earlier_whole = storage.slot("bends", Shelf(), area: :local)
live whole = storage.slot("bends", Shelf(), area: :unsent)

pub live is_damaged =
  @whole.is_unreadable or (@whole.found is none and @earlier_whole.is_unreadable)

// An empty pad saves the present bend, and a full one returns to its own.
pub fn press(pad: Pad) {
  claim if (old @shelf).get(old own_saw.saw, pad) is some(bend) {
    own_saw.aim == bend
      and own_saw.saw == old own_saw.saw
      and not is_ghost_on_saw(piece.current)
      and is_freshly_pinned(knob.grip)
      and easing.tuner.is_idle()
  }

  (saw, aim) = (own_saw.saw, own_saw.aim)
  if @shelf.get(saw, pad) is some(bend) {
    player.settle_on(bend)
  } else {
    _ = @slot.change(it => it.save(saw, pad, aim))
  }
}

pub action clear(pad: Pad) {
  overlap if running

  saw = own_saw.saw
  bend = @slot.change(it => it.clear(saw, pad)) else return
  if not await toasts.show_with_button("Cleared the {saw.title}'s pad {pad}.", "Undo") { return }
  if not @slot.change(it => it.save(saw, pad, bend)) {
    toasts.show("Pad {pad} has a newer bend, which was kept.", kind: :warning)
  }
}

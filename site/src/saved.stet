// Keeps the shelf of saved bends in the browser.
import json
import storage
import widgets/toasts
import ./rules/grip { is_freshly_pinned }
import ./rules/shelf { Pad, Shelf, from_text }
import ./studio/easing
import ./studio/knob
import ./studio/own_saw
import ./studio/piece { is_ghost_on_saw }
import ./studio/player

const key = "bends"

// What the slot can't tell of the storage: the shelf that an earlier version of the page kept, and
// whether the text that's in use has anything in it that can't be read.
data Survey { earlier: Shelf?, is_damaged: Bool }

var survey = take_survey()
live other_tabs = storage.watch(key, on.outside_change: @survey = take_survey())

// Earlier versions used `:local`, which a crash can lose. That stands in until the first change.
fn take_survey() -> Survey {
  earlier = Storage.get(:local, key)
  in_use = Storage.get(:unsent, key) else earlier
  Survey {
    earlier: if earlier is some(text) { from_text(text) } else { none },
    is_damaged: in_use is some(text) and json.try_decode<Shelf>(text) is none,
  }
}

live slot = storage.slot(key, @survey.earlier else Shelf(), from_text: from_text, area: :unsent)
pub live shelf = @slot.value

pub table Loss | message: Str {
  some_bends   | "Some of your saved bends couldn't be read."
  all_bends    | "Your saved bends couldn't be read. Saving one starts a new set."
}

pub live loss: Loss? = if not @survey.is_damaged {
  none
} else if @slot.is_unreadable or (@slot.found is none and @survey.earlier is none) {
  :all_bends
} else {
  :some_bends
}

// A change that's stored replaces any damaged text.
fn change<R: Owned>(make_change: pure fn(edit Shelf) -> R) -> R {
  outcome = @slot.change(make_change)
  @survey = take_survey()
  outcome
}

// An empty pad saves the present bend, and a full one returns to its own.
pub fn press(pad: Pad) {
  claim if (old @shelf).get(old own_saw.saw, pad) is some(bend) {
    own_saw.aim == bend
      and own_saw.saw == old own_saw.saw
      and not is_ghost_on_saw(piece.current)
      and is_freshly_pinned(knob.grip)
      and easing.tuner.is_idle()
  }

  (saw, aim) = (own_saw.saw, own_saw.aim)
  if @shelf.get(saw, pad) is some(bend) {
    player.settle_on(bend)
  } else {
    _ = change(it => it.save(saw, pad, aim))
  }
}

pub action clear(pad: Pad) {
  overlap if running

  saw = own_saw.saw
  bend = change(it => it.clear(saw, pad)) else return
  if not await toasts.show_with_button("Cleared the {saw.title}'s pad {pad}.", "Undo") { return }
  if not change(it => it.save(saw, pad, bend)) {
    toasts.show("Pad {pad} has a newer bend, which was kept.", kind: :warning)
  }
}

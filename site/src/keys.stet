// What each key does.
import widgets/shortcuts { Command }
import ./held { Control }
import ./rules/keyboard
import ./rules/shelf { Pad, pad_count }
import ./saved
import ./studio/piece
import ./studio/player
import ./takes

pub type Action = strike | ease | record | stop | pad(Pad)

pub const playing: List<Command<Action>> = [
  Command { id: :strike, label: "Strike the blade", keys: "s" },
  Command { id: :ease, label: "Ease onto the nearest note", keys: "e" },
  Command { id: :record, label: "Start or stop recording", keys: "r" },
  Command { id: :stop, label: "Stop the tune, the take or the recording", keys: "escape" },
]

const commands = playing + List.filled_by(pad_count, i => pad_command(i + 1))

fn pad_command(pad: Pad) -> Command<Action> {
  Command { id: :pad(pad), label: "Pad {pad}", keys: "{pad}" }
}

var listener = shortcuts.Listener()

table control_for(key: Str) -> Control? {
  "arrowleft" or "a"  => :toward_heel
  "arrowright" or "d" => :toward_tip
  " "                 => :bow
  "w"                 => :tremble
  else                => none
}

pub fn press(typed: KeyEvent) {
  event = keyboard.meant(typed) else return
  if not event.in_text_field and control_for(event.key.lower_ascii()) is some(control) {
    event.prevent_default()
    held.hold(:key(event.code), control)
  } else if not event.repeat and @listener.press(event, commands) is some(action) {
    match action {
      :strike => player.strike()
      :ease => player.ease()
      :record => takes.toggle_recording()
      :stop => piece.stop_all()
      :pad(pad) => saved.press(pad)
    }
  }
}

pub fn release(event: KeyEvent) {
  // A Space that has drawn the bow mustn't also click whichever button has the focus.
  if held.is_holding(:key(event.code)) { event.prevent_default() }

  // A Mac doesn't report the keys that were let go while ⌘ was down.
  if event.key == "Meta" { held.release_all() } else { held.release(:key(event.code)) }
}

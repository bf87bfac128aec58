// What the player can do with takes.
import page
import worker
import widgets/toasts
import ./rules/library { has_room, most_takes, new_take, oldest_first }
import ./rules/performance { Performance }
import ./studio/piece { Role }
import ./studio/player
import ./studio/recorder
import ./synth/wav
import ./take_files

pub live entries = oldest_first(take_files.all)
pub live playing = @entries.first_where(entry => entry.id == piece.take_id)

pub action toggle_recording() {
  queue if running

  await until take_files.has_loaded
  if recorder.is_recording {
    recorder.end()
  } else if has_room(@entries.size, false) {
    player.start_recording()
  } else {
    toasts.show(
      "There's room for only {most_takes} takes. Delete one to record another.",
      kind: :warning,
    )
  }
}

// Takes what a recording came to, which is none if nothing sounded.
pub fn keep(take recorded: Performance?) {
  performance = recorded else return toasts.show("Nothing sounded, so the take wasn't kept.")
  take_files.put(page.uuid(), new_take(@entries, performance, Clock.now()))
}

pub fn play(id: Str, role: Role) {
  chosen = take_files.all.get(id) else return
  piece.start_take(id, role, chosen.performance)
}

pub action download(id: Text) {
  skip if running for id

  chosen = copy take_files.all.get(id) else return
  if await worker.run(() => wav.render(chosen.performance)) is some(bytes) {
    Files.download(Files.from_bytes("{chosen.name}.wav", "audio/wav", bytes))
  } else {
    toasts.show("The file for {chosen.name} couldn't be made. Try again.", kind: :warning)
  }
}

pub fn rename(id: Str, typed: Str) {
  var renamed = take_files.all.get(id) else return
  renamed.rename(typed)
  if renamed.name != take_files.all.get(id)?.name { take_files.put(id, renamed) }
}

pub action delete(id: Text) {
  overlap if running

  deleted = copy take_files.all.get(id) else return
  take_files.put(id, none)
  if not await toasts.show_with_button("Deleted {deleted.name}.", "Undo") { return }
  if has_room(@entries.size, recorder.is_recording) {
    take_files.put(id, deleted)
  } else {
    toasts.show("There's no room to bring back {deleted.name}.", kind: :warning)
  }
}

// It may have been deleted in another tab.
task stop_deleted {
  run while piece.take_id is not none and @playing is none

  piece.stop_take()
}

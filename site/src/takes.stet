// Keeps the takes in the browser. Each has a record of its own, apart from the saved bends, so that
// one that's damaged or too large costs only itself.
import page
import storage
import widgets/toasts
import ./rules/library { Take, has_room, most_takes, new_take, oldest_first }
import ./rules/performance { Performance }
import ./studio

live records = storage.records<Take>("takes")
pub live entries = oldest_first(@records.all)
pub live playing = @entries.first_where(entry => entry.id == studio.playing_id)

pub action toggle_recording() {
  queue if running

  await until not @records.is_loading
  if studio.is_recording {
    studio.end_recording()
  } else if has_room(@entries.size, false) {
    studio.start_recording()
  } else {
    toasts.show("There's room for only {most_takes} takes. Delete one to record another.", kind: :warning)
  }
}

// Takes what a recording came to, which is none if nothing sounded.
pub fn keep(take recorded: Performance?) {
  performance = recorded else return toasts.show("Nothing sounded, so the take wasn't kept.")
  fresh = new_take(@entries, performance, Clock.now())
  toasts.show("Kept {fresh.name}.")
  @records.set(page.uuid(), fresh)
}

pub fn play(id: Str) {
  chosen = @records.all.get(id) else return
  studio.start_take(id, chosen.performance)
}

pub fn rename(id: Str, typed: Str) { @records.change(id, it => it.rename(typed)) }

pub action delete(id: Text) {
  overlap if running

  deleted = copy @records.all.get(id) else return
  @records.remove(id)
  if not await toasts.show_with_button("Deleted {deleted.name}.", "Undo") { return }
  if has_room(@entries.size, studio.is_recording) {
    @records.set(id, deleted)
  } else {
    toasts.show("There's no room to bring back {deleted.name}.", kind: :warning)
  }
}

// It may have been deleted in another tab.
task stop_deleted {
  run while studio.playing_id is not none and @playing is none

  studio.stop_take()
}

// Keeps the takes in the browser, each in a file of its own, apart from the saved bends.
//
// `storage.records` would retry a refused take together with every later change, all or none. Then
// a long take that doesn't fit would cost the short ones after it, so here each is written alone.
import json
import storage
import widgets/toasts
import ./rules/library { Take }

const folder = "takes/"

pub var all = Map<Text, Take>()
pub var has_loaded = false
pub var is_unavailable = false

// The ids of the files that couldn't be read, and of the changes that the browser refused.
pub var unreadable = List<Text>()
pub var refused = Set<Text>()

// Where `all` is ahead of the files.
var unwritten = Set<Text>()

live other_tabs = storage.watch(folder, on.outside_change: sync(:read))

task load { sync(:read) }

// With none, it removes the take.
pub fn put(id: Str, take value: Take?) {
  if value is some(kept) { @all[id] = kept } else { _ = @all.swap_remove(id) }
  @unwritten.add(id)
  sync(:write(id))
}

pub fn remove_unreadable() {
  for id in replace(edit @unreadable, []) { put(id, none) }
}

type Job = read | write(Text)

// The jobs take turns, so that a slow read can't undo a write.
action sync(job: Job) {
  queue if running

  match job {
    :read => await read_all()
    :write(id) => {
      if not await write(id) {
        toasts.show(
          "This browser wouldn't store the change to your takes. It lasts until you close the page.",
          kind: :warning,
        )
        return
      }

      // There may be room for these by now.
      for other in copy @refused { _ = await write(other) }
    }
  }
}

fn write(id: Text) -> Bool {
  value = copy @all.get(id)
  file = value.map(it => Files.from_bytes("take.json", "application/json", json.encode(it)))
  if not await Storage.set_file(folder + id, file) {
    @refused.add(id)
    return false
  }

  _ = @refused.swap_remove(id)
  if @all.get(id) == value { _ = @unwritten.swap_remove(id) }
  true
}

fn read_all() {
  files = await Storage.files(folder)
  var found = Map<Text, Take>(), damaged = List<Text>()
  for (path, file) in files else [] {
    id = path[folder.size..]
    if await Files.read_text(file) is some(text) and json.try_decode<Take>(text) is some(one) {
      found[id] = one
    } else {
      damaged.push(id)
    }
  }

  @has_loaded = true
  @is_unavailable = files is none
  if @is_unavailable { return }
  @all.retain((id, _) => @unwritten.has(id))
  for id, one in found {
    if not @unwritten.has(id) { @all[id] = one }
  }

  @unreadable = damaged.filter(id => not @unwritten.has(id))
}

// The takes that have been recorded.
import browser
import icons { Icon }
import ../rules/library { Entry, clock_text, most_takes, shortened }
import ../studio/piece { Role }
import ../take_files
import ../takes
import ./start_button { StartButton }

pub view TakeList() {
  <section class="takes" tabindex="-1">
    <h2>"Takes " <small>"{takes.entries.size} of {most_takes}"</small></h2>
    if take_files.is_unavailable {
      <p role="alert" class="warning">"This browser wouldn't open your stored takes."</p>
    }
    if not take_files.unreadable.is_empty() {
      count = take_files.unreadable.size
      <p role="alert" class="warning">"{count.with_noun("take", "takes")} couldn't be read."</p>
      <button class="small" on.click={take_files.remove_unreadable()}>
        "Discard what can't be read"
      </button>
    }
    if takes.entries.is_empty() {
      <p class="hint">"Press Record or R, and play. Your takes are kept in this browser."</p>
    }
    <ol>
      for entry in takes.entries { <Row entry={entry}/> }
    </ol>
  </section>
}

view Row(entry: Entry) {
  var is_renaming = false
  live is_making_file = takes.download.running_for(entry.id)

  <li on.mount={scroll_list_to(element)}>
    <div class="title">
      if @is_renaming {
        <NameField entry={entry} on.close={@is_renaming = false}/>
      } else {
        <span class="take-name">{entry.name}</span>
      }
      <span role="status" class="making">
        if @is_making_file { "Making the file…" }
      </span>
      <span class="take-length">{entry.length_text()}</span>
    </div>
    <div class="actions">
      for role in Role.all {
        <StartButton
          verb={if role == :ghost { "Hear" } else { "Play along" }}
          title={entry.name}
          is_running={piece.take_id == entry.id and piece.take_role == role}
          on.start={takes.play(entry.id, role)}
          on.stop={piece.stop_take()}
        />
      }
      <button
        class="small icon"
        title="Download"
        aria-label="Download {entry.name}"
        aria-busy={@is_making_file}
        on.click={takes.download(entry.id)}
      >
        <Icon name={icons.download}/>
      </button>
      <button
        id="rename-{entry.id}"
        class="small icon"
        title="Rename"
        aria-label="Rename {entry.name}"
        on.click={@is_renaming = true}
      >
        <Icon name={icons.pencil}/>
      </button>
      <button
        class="small icon"
        title="Delete"
        aria-label="Delete {entry.name}"
        on.click={takes.delete(entry.id)}
      >
        <Icon name={icons.trash}/>
      </button>
    </div>
    if take_files.refused.has(entry.id) {
      <p class="warning" on.mount={scroll_list_to(element)}>
        "Not stored. You can play and download it until you close the page."
      </p>
    }
  </li>
}

// `scroll_into_view` would move the page too, and take a phone's saw from under the player's hand.
fn scroll_list_to(part: HTMLElement) {
  (some(list), some(row)) = (part.closest("ol"), part.closest("li")) else return
  list.scroll_top += row.get_bounding_client_rect().top - list.get_bounding_client_rect().top
}

// Enter or leaving the field keeps what was typed, and Escape doesn't.
view NameField(entry: Entry, on.close) {
  var typed: Text = entry.name

  fn leave() {
    on.close()
    Window.focus("rename-{entry.id}")
  }

  <input
    aria-label="The take's name"
    autofocus
    value={@typed}
    on.mount={element.select()}
    on.input={@typed = shortened(value)}
    on.blur={
      takes.rename(entry.id, @typed)
      on.close()
    }
    on.keydown.enter.prevent={
      takes.rename(entry.id, @typed)
      leave()
    }
    on.keydown.escape={leave()}
  />
}

pub view TakeProgress(entry: Entry, ms: Int) {
  <div class="playback">
    <p role="status">
      if piece.take_role == :ghost {
        "The ghost is playing {entry.name}."
      } else {
        "Playing along with {entry.name}."
      }
    </p>
    <progress aria-label="How far the take has got" max={entry.length_ms} value={ms}></progress>
    <span class="position">"{clock_text(ms / 1000)} of {entry.length_text()}"</span>
  </div>
}

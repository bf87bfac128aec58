// The takes that have been recorded.
import ../rules/library { Entry, most_takes }
import ../takes

pub view TakeList() {
  <section class="takes" tabindex="-1">
    <h2>"Takes " <small>"{takes.entries.size} of {most_takes}"</small></h2>
    if takes.entries.is_empty() {
      <p class="hint">"Press Record or R, and play. Your takes are kept in this browser."</p>
    }
    <ol>
      for entry in takes.entries { <Row entry={entry}/> }
    </ol>
  </section>
}

view Row(entry: Entry) {
  <li>
    <div class="title">
      <span class="take-name">{entry.name}</span>
      <span class="take-length">{entry.length_text()}</span>
    </div>
  </li>
}

// Starts a tune or a take, and stops it while it's running.

pub view StartButton(verb: Str, title: Str, is_running: Bool, on.start, on.stop) {
  live word = if is_running { "Stop" } else { verb }

  fn toggle() {
    if is_running { return on.stop() }
    on.start()

    // On a phone, the saw is above the top of the screen by now.
    Window.scroll_into_view("scene")
  }

  <button class="small" class.running={is_running} aria-label="{@word} {title}" on.click={toggle()}>
    {@word}
  </button>
}

// The settings. The first two are the bend, which can be set here without a pointer.
import ../held
import ../rules/bend { Bend, least_dip, most_curl, most_dip }
import ../speaker
import ../studio/easing
import ../studio/own_saw
import ../studio/player

pub view Settings() {
  <section class="settings">
    <h2>"Settings"</h2>
    <label for="dip">"Dip"</label>
    <input
      id="dip"
      type="range"
      min={least_dip}
      max={most_dip}
      value={own_saw.aim.dip}
      aria-valuetext={dip_text(own_saw.aim)}
      on.input={player.bend_to(Bend { ..own_saw.aim, dip: value })}
    />
    <span class="figure">{dip_text(own_saw.aim)}</span>
    <label for="curl">"Curl"</label>
    <input
      id="curl"
      type="range"
      min="0"
      max={most_curl}
      value={own_saw.aim.curl}
      aria-valuetext={curl_text(own_saw.aim)}
      on.input={player.bend_to(Bend { ..own_saw.aim, curl: value })}
    />
    <span class="figure">{curl_text(own_saw.aim)}</span>
    <label for="volume">"Volume"</label>
    <input
      id="volume"
      type="range"
      min="0"
      max="100"
      value={speaker.volume}
      on.input={speaker.set_volume(value)}
    />
    <span>"{speaker.volume}%"</span>
    <div class="row">
      <button class="small" aria-pressed={held.is_bow_guided} on.click={held.toggle_guide()}>
        "Guide my bow"
      </button>
      <button class="small" aria-pressed={easing.tuner != :off} on.click={easing.toggle()}>
        "Keep me in tune"
      </button>
      <button
        class="small"
        aria-label="Ease into tune"
        disabled={own_saw.blade.spot is none}
        on.click={player.ease()}
      >
        "Ease into tune" <kbd>"E"</kbd>
      </button>
    </div>
  </section>
}

fn dip_text(bend: Bend) -> Text { "{bend.degrees().to_fixed(1)}°" }
fn curl_text(bend: Bend) -> Text { "{(100.0 * bend.effort()).to_fixed(1)}%" }

// Shows the bend's two settings, and lets them be changed without a pointer.
import ../held
import ../rules/bend { Bend, least_dip, most_curl, most_dip }
import ../studio

pub view Settings() {
  <section class="settings">
    <h2>"Bend"</h2>
    <label for="dip">"Dip"</label>
    <input
      id="dip"
      type="range"
      min={least_dip}
      max={most_dip}
      value={studio.aim.dip}
      aria-valuetext={dip_text(studio.aim)}
      on.input={studio.bend_to(Bend { ..studio.aim, dip: value })}
    />
    <span>{dip_text(studio.aim)}</span>
    <label for="curl">"Curl"</label>
    <input
      id="curl"
      type="range"
      min="0"
      max={most_curl}
      value={studio.aim.curl}
      aria-valuetext={curl_text(studio.aim)}
      on.input={studio.bend_to(Bend { ..studio.aim, curl: value })}
    />
    <span>{curl_text(studio.aim)}</span>
    <div class="row">
      <button class="small" aria-pressed={held.is_bow_guided} on.click={held.toggle_guide()}>
        "Guide my bow"
      </button>
    </div>
  </section>
}

fn dip_text(bend: Bend) -> Text { "{bend.degrees().to_fixed(1)}°" }
fn curl_text(bend: Bend) -> Text { "{(100.0 * bend.effort()).to_fixed(1)}%" }

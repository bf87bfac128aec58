// A browser clicks a button only for a finger that has the screen to itself. The saw is played with
// two thumbs, so this clicks for the other taps.
import browser
import ./rules/vector { Vector }

// A finger that goes further than this from where it landed is swiping.
const tap_pixels = 15.0

// Where each finger landed, for as long as it could still be a tap.
var landings = Map<Int, Vector>()

// This is true from when a second finger lands until the next press that begins alone.
var is_crowded = false

task listen {
  document.on_pointerdown(event => {
    @is_crowded = not event.is_primary
    if event.pointer_type == "touch" { @landings[event.pointer_id] = pixel_of(event) }
  })

  document.on_pointermove(event => {
    if @landings.get(event.pointer_id) is some(landing)
        and (pixel_of(event) - landing).length() > tap_pixels {
      _ = @landings.swap_remove(event.pointer_id)
    }
  })

  // The browser cancels every finger when it begins to scroll or zoom.
  document.on_pointercancel(event => { _ = @landings.swap_remove(event.pointer_id) })
  document.on_pointerup(event => {
    is_tap = @landings.swap_remove(event.pointer_id) is not none
    if is_tap and @is_crowded { click_button_under(event) }
  })

  // In a browser that does click for such a tap, the button mustn't act twice. Enter's click has no
  // count, and nor has ours.
  document.on_click(event => {
    if @is_crowded and event.detail > 0 { event.stop_propagation() }
  }, capture: true)
}

fn pixel_of(event: browser.PointerEvent) -> Vector {
  Vector { x: event.client_x, y: event.client_y }
}

action click_button_under(event: browser.PointerEvent) {
  overlap if running

  button = event.target?.as<Element>()?.closest("button") else return
  await button.click()
}

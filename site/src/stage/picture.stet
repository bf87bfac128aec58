// The geometry of the picture. Its units are millimeters, and the blade's heel is at the origin.
import browser
import ../rules/grip { Pointer }
import ../rules/vector { Vector }

pub const left = -180.0
pub const top = -370.0
pub const width = 880.0
pub const height = 715.0

// We look down on the blade from in front, so each millimeter of its width is drawn as this step
// away from the smooth edge.
pub const depth = Vector { x: 0.16, y: -0.52 }

pub fn coordinates(point: Vector) -> Text { "{point.x.to_fixed(2)},{point.y.to_fixed(2)}" }
pub fn polyline(points: [Vector]) -> Text { points.map(coordinates).join(" ") }

// The picture is scaled to fit its element, and centered in it. This is the millimeters to a pixel.
pub fn scale_in(pixels_wide: F64, pixels_high: F64) -> F64 {
  max(width / pixels_wide, height / pixels_high)
}

pub fn pointer_of(event: PointerEvent) -> Pointer {
  scale = scale_in(event.width, event.height)
  point = Vector {
    x: left + width / 2.0 + (event.x - event.width / 2.0) * scale,
    y: top + height / 2.0 + (event.y - event.height / 2.0) * scale,
  }

  pixel = Vector { x: event.client_x, y: event.client_y }
  buttons = browser.event_of(event.handle)?.as<MouseEvent>()?.buttons
    else panic("a pointer's event has buttons")
  Pointer { id: event.id, pixel, point, scale, is_down: (buttons & 1) == 1 }
}

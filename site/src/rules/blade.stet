// A saw at one bend: its shape, its sweet spot and its note. The drawing and the sound both come
// from this one value, which only `Blade.new` can make.
import ./bend { Bend }
import ./geometry { is_past, is_within_a_meter }
import ./reversal { Reversal }
import ./saw { Saw }
import ./shape { link_count, link_length }
import ./tone { Tone }
import ./vector { Vector }

// `point` is where the spot is drawn, and `place` is how far that is along the blade.
pub data SweetSpot { reversal: Reversal, point: Vector, place: F64, tone: Tone }

pub type Blade {
  pub readonly saw: Saw,
  pub readonly bend: Bend,
  pub readonly points: List<Vector>,
  pub readonly spot: SweetSpot?,
}
  claim @points.size == link_count + 1
  // There's a sweet spot exactly when the blade curves both ways.
  claim (@spot is not none) == geometry.curves_both_ways(@points)
  // It's on the blade, where the one curve gives way to the other.
  claim if @spot is some(spot) {
    geometry.reverses_at(@points, spot.reversal)
      and geometry.is_centered(@points, spot.reversal)
      and identical(spot.point, spot.reversal.point_on(@points))
  }
  // The place that the bow chases is the point that's drawn, and the note is that of the steel
  // there. How tight the S is, which the note also depends on, is only tested.
  claim if @spot is some(spot) {
    geometry.lies_at(@points, spot.reversal.link, spot.point, spot.place)
      and any tightness: F64 { identical(spot.tone, Tone.at(@saw, spot.place, tightness)) }
  }

pub fn Blade.new(saw: Saw, bend: Bend) -> Blade {
  claim result.saw == saw and result.bend == bend

  points = shape.solve(saw, bend)
  spot = reversal.find(points).map(found => sweet_spot(saw, points, found))
  Blade { saw, bend, points, spot }
}

fn sweet_spot(saw: Saw, points: [Vector], found: Reversal) -> SweetSpot {
  proved require points.size == link_count + 1, geometry.reverses_at(points, found)
  claim geometry.lies_at(points, found.link, result.point, result.place)

  proof share_gives_place(points[found.link], points[found.link + 1], found.link, found.share)
  place = (F64(found.link) + found.share) * link_length
  change = moment_at(saw, points, found.after) - moment_at(saw, points, found.before)
  tightness = change.abs() / (F64(found.after - found.before) * link_length) / saw.width_at(place)
  SweetSpot {
    reversal: found,
    point: found.point_on(points),
    place,
    tone: Tone.at(saw, place, tightness),
  }
}

proof fn share_gives_place(start: Vector, end: Vector, link: Int, share: F64) {
  require 0 <= link < link_count, 0.0 <= share <= 1.0

  spec past = (F64(link) + share) * link_length - 10.0 * F64(link)
  claim -1e-9 <= past <= 10.0 + 1e-9
  claim if is_within_a_meter(start) and is_within_a_meter(end) {
    is_past(start.x, end.x, start.x + (end.x - start.x) * share, past)
      and is_past(start.y, end.y, start.y + (end.y - start.y) * share, past)
  }
}

// This is the curvature times the width. Unlike the curvature, it changes at nearly the same rate
// along each link, so the pitch doesn't jump as the spot passes a joint.
fn moment_at(saw: Saw, points: [Vector], joint: Int) -> F64 {
  reversal.turn_at(points, joint) / link_length.powi(3) * saw.width_at(F64(joint) * link_length)
}

pub fn Blade.pitch(self) -> F64? { @spot.map(spot => spot.tone.pitch()) }

// The tip counts as part of the last link.
pub fn link_at(place: F64) -> Int {
  claim 0 <= result < link_count
  claim if 0.0 <= place <= 600.0 { -1e-9 <= place - 10.0 * F64(result) <= 10.0 + 1e-9 }

  (place / link_length).floor().to_int_clamped(0, link_count - 1)
}

// The bow is drawn here, so that what looks near the spot is near it.
pub fn Blade.point_at(self, place: F64) -> Vector {
  claim if 0.0 <= place <= 600.0 { geometry.lies_at(@points, link_at(place), result, place) }

  link = link_at(place)
  @points[link].toward(@points[link + 1], place / link_length - F64(link))
}

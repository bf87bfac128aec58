// A saw at one bend: its shape, its sweet spot and its note. The drawing and the sound both come
// from this one value, which only `Blade.new` can make.
import ./bend { Bend }
import ./geometry
import ./reversal { Reversal }
import ./saw { Saw }
import ./shape { link_count, link_length }
import ./tone { Tone }
import ./vector { Vector }

// `point` is where the spot is drawn, and `place` is how far that is along the blade.
pub data SweetSpot { reversal: Reversal, point: Vector, place: F64, tone: Tone }

pub type Blade {
  pub readonly saw: Saw,
  pub readonly bend: Bend,
  pub readonly points: List<Vector>,
  pub readonly spot: SweetSpot?,
}
  claim @points.size == link_count + 1
  // There's a sweet spot exactly when the blade curves both ways.
  claim (@spot is not none) == geometry.curves_both_ways(@points)
  // It's on the blade, where the one curve gives way to the other.
  claim if @spot is some(spot) {
    geometry.reverses_at(@points, spot.reversal)
      and geometry.is_centered(@points, spot.reversal)
      and identical(spot.point, spot.reversal.point_on(@points))
  }

pub fn Blade.new(saw: Saw, bend: Bend) -> Blade {
  claim result.saw == saw and result.bend == bend

  points = shape.solve(saw, bend)
  spot = reversal.find(points).map(found => sweet_spot(saw, points, found))
  Blade { saw, bend, points, spot }
}

fn sweet_spot(saw: Saw, points: [Vector], found: Reversal) -> SweetSpot {
  place = (F64(found.link) + found.share) * link_length
  change = moment_at(saw, points, found.after) - moment_at(saw, points, found.before)
  tightness = change.abs() / (F64(found.after - found.before) * link_length) / saw.width_at(place)
  SweetSpot {
    reversal: found,
    point: found.point_on(points),
    place,
    tone: Tone.at(saw, place, tightness),
  }
}

// This is the curvature times the width. Unlike the curvature, it changes at nearly the same rate
// along each link, so the pitch doesn't jump as the spot passes a joint.
fn moment_at(saw: Saw, points: [Vector], joint: Int) -> F64 {
  reversal.turn_at(points, joint) / link_length.powi(3) * saw.width_at(F64(joint) * link_length)
}

pub fn Blade.pitch(self) -> F64? { @spot.map(spot => spot.tone.pitch()) }

// Solves every bend of every saw, which is 2.3 million shapes. The prover can't follow the solver's
// sines, but there are few enough settings to try them all.
import parallel
import ../site/src/rules/bend { Bend, least_dip, most_curl, most_dip }
import ../site/src/rules/blade { Blade }
import ../site/src/rules/saw { Saw }
import ./protractor

fn main() -> u8 {
  var tried = 0, faults = List<Text>()
  for saw in Saw.all {
    var has_s = List<List<Bool>>()
    for dip in least_dip..=most_dip {
      verdicts = parallel.filled_by(most_curl + 1, curl => {
        blade = Blade(saw, Bend { dip, curl })
        fault = fault_of(blade).map(it => "{saw.title}, dip {dip}, curl {curl}: {it}")
        (fault, blade.spot is not none)
      })

      tried += verdicts.size
      faults += verdicts.filter_map(verdict => verdict.0)
      has_s.push(verdicts.map(verdict => verdict.1))
    }

    if outline_fault(has_s) is some(fault) { faults.push("{saw.title}: {fault}") }
  }

  for fault in faults[..min(faults.size, 10)] { Console.print(fault) }
  Console.print("{faults.size} faults in {tried} shapes")
  if faults.is_empty() { 0 } else { 1 }
}

// The tuner relies on these, to find a way that keeps the S. There's a row for each dip.
fn outline_fault(has_s: [List<Bool>]) -> Text? {
  for curl in 0..=most_curl {
    if curl > 0 and has_s.any(row => row[curl - 1] and not row[curl]) {
      return "more curl loses the S"
    }

    if has_s.find_where(row => row[curl]) is some(first)
        and has_s.find_last_where(row => row[curl]) is some(last)
        and not has_s[first..=last].all(row => row[curl]) {
      return "a dip between two that have an S has none"
    }
  }

  none
}

// Each comparison is written so that a NaN fails it.
fn fault_of(blade: Blade) -> Text? { shape_fault(blade) else spot_fault(blade) }

fn shape_fault(blade: Blade) -> Text? {
  points = blade.points
  if points[0].length() != 0.0 { return "the heel has moved" }
  for link in 0..60 {
    if not (points[link + 1] - points[link]).length().is_near(10.0, 1e-9) {
      return "a link isn't 1 cm long"
    }
  }

  if not points[60].angle().to_degrees().is_near(F64(blade.bend.dip) / 10.0 - 10.0, 1e-6) {
    return "the tip misses its dip"
  }

  if not twist_at_tip(blade).is_near(0.0032 * F64(blade.bend.curl), 1e-8) {
    return "the tip misses its curl"
  }

  if not (points[60].x > 400.0) { return "the blade is coiled" }
  none
}

// Reads the hand's twist back from the shape. The moment falls in a straight line toward the tip,
// and the twist is how far the tip's moment would roll up the whole blade.
fn twist_at_tip(blade: Blade) -> F64 {
  tip = blade.points[60]
  (first, last) = (blade.points[1].along(tip), blade.points[59].along(tip))
  slope = (moment_at(blade, 59) - moment_at(blade, 1)) / (last - first)
  var softness = 0.5 / blade.saw.width_at(0.0)
  for joint in 1..60 { softness += 1.0 / blade.saw.width_at(10.0 * F64(joint)) }
  -(moment_at(blade, 59) + slope * (tip.along(tip) - last)) * softness
}

fn moment_at(blade: Blade, joint: Int) -> F64 {
  (a, b, c) = (blade.points[joint - 1], blade.points[joint], blade.points[joint + 1])
  ((c - b).angle() - (b - a).angle()) * blade.saw.width_at(10.0 * F64(joint))
}

fn spot_fault(blade: Blade) -> Text? {
  reversals = protractor.reversals(blade.points)
  if reversals.size > 1 { return "there's a second reversal" }
  if reversals.is_empty() and blade.spot is none { return none }
  spot = blade.spot else return "a reversal has no spot"
  found = reversals.first() else return "a spot has no reversal"
  if not ((spot.point - found.point).length() < 0.001 and spot.place.is_near(found.place, 0.001)) {
    return "the spot isn't at the reversal"
  }

  if not (100.0 < spot.tone.hertz < 4000.0) { return "the note is out of range" }
  if not (0.2 < spot.tone.ring_seconds < 30.0) { return "the ring is out of range" }
  if not (spot.tone.spread > 10.0) { return "the spot is too narrow to bow" }
  none
}

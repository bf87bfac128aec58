// Trembles at every bend that's near the edge of the S, with "Keep me in tune" on. A twin plays the
// same with it off, and shows for how long the tremble would have kept the S.
import parallel
import ../site/src/rules/bend { Bend, least_dip, most_curl, most_dip }
import ../site/src/rules/blade { Blade }
import ../site/src/rules/instrument { Hands, Instrument, tremble_depth }
import ../site/src/rules/saw { Saw }
import ../site/src/rules/tuner { Tuner }
import ../site/src/rules/tuning { tuned }

// At 28 a second, every shake is drawn at the same five moments, and none of them is its peak.
const frame_rates = [15, 28, 60, 144]

fn main() -> u8 {
  start = Clock.monotonic()
  var tried = 0, faults = List<Text>()
  for saw in Saw.all {
    bends = bends_near_the_edge(saw)
    for rate in frame_rates {
      verdicts = parallel.map(bends, bend => {
        fault_of(saw, bend, rate, start)
          .map(it => "{saw.title}, dip {bend.dip}, curl {bend.curl}, {rate} frames a second: {it}")
      })

      tried += verdicts.size
      faults += verdicts.filter_map(verdict => verdict)
    }
  }

  for fault in faults[..min(faults.size, 10)] { Console.print(fault) }
  Console.print("{faults.size} faults in {tried} trembles")
  if faults.is_empty() and tried > 0 { 0 } else { 1 }
}

fn has_s(saw: Saw, bend: Bend) -> Bool { Blade(saw, bend).spot is not none }

// At each dip, these go from the least curl that has an S to the first that no shake can take it
// from.
fn bends_near_the_edge(saw: Saw) -> List<Bend> {
  var bends = List<Bend>()
  for dip in least_dip..=most_dip {
    for curl in 0..=most_curl {
      bend = Bend { dip, curl }
      if not has_s(saw, bend) { continue }
      bends.push(bend)
      reach = tremble_depth(bend)
      if has_s(saw, bend.moved(dip: -reach)) and has_s(saw, bend.moved(dip: reach)) { break }
    }
  }

  bends
}

// The tremble lasts a second and a half, and then there's a second for the easing to end.
fn fault_of(saw: Saw, bend: Bend, rate: Int, start: MonotonicTime) -> Text? {
  var eased = Instrument(saw, bend), twin = Instrument(saw, bend), tuner = Tuner.waiting(start)
  for frame in 0..rate * 5 / 2 {
    ms = frame * 1000 / rate
    hands = Hands { is_trembling: ms < 1500 }
    if tuner.advance(eased, hands.is_trembling, start + Duration.from_ms(ms)) is some(aim) {
      eased.aim_at(aim)
    }

    eased.advance(hands, 1.0 / F64(rate))
    twin.advance(hands, 1.0 / F64(rate))
    if twin.blade.spot is none { return none }
    if eased.blade.spot is none { return "easing lost the S" }
  }

  if eased.aim != tuned(saw, bend) { return "it never got to E's settings" }
  none
}

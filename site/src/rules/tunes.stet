// The openings of a few old tunes. None spans more than an octave, so each fits on every saw.
import ./bend { Bend }
import ./frets { Chart, chart_of }
import ./notes
import ./saw { Saw }

// In a score, each note lasts one beat, and one more for each dash after it.
pub table Tune  | title: Str      | beat_seconds: F64 | score: Str {
  amazing_grace | "Amazing Grace" | 0.4               | amazing_grace_score
  greensleeves  | "Greensleeves"  | 0.3               | greensleeves_score
  swan_lake     | "Swan Lake"     | 0.42              | swan_lake_score
}

const amazing_grace_score = """
  G4- C5--- E5 C5 E5--- D5- C5--- A4- G4----- C5--- E5 C5 E5--- D5- G5-------
  E5- G5--- E5 C5 E5--- D5- C5--- A4- G4----- C5--- E5 C5 E5--- D5- C5-----
  """

const greensleeves_score = """
  A4- C5--- D5- E5-- F5 E5- D5--- B4- G4-- A4 B4- C5-- B4 A4- G♯4-- F♯4 G♯4- A4-------
  """

const swan_lake_score = """
  E5--- A4 B4 C5 D5 E5-- C5 E5-- C5 E5-- A4 C5 A4 F4 C5 A4---- D5 C5 B4
  E5--- A4 B4 C5 D5 E5-- C5 E5-- C5 E5-- A4 C5 A4 F4 C5 A4-----
  """

type Written { note: Int, beats: Int }

// One note of a tune, as it's played on a particular saw.
pub data Step { note: Int, seconds: F64, bend: Bend }

pub fn Tune.steps_on(self, saw: Saw) -> List<Step> {
  chart = chart_of(saw)
  score = @score.words().list().map(parse_note)
  shift = best_shift(score.map(written => written.note), chart)
  score.map(written => {
    fret = chart.frets[written.note + shift - chart.lowest()]
    Step { note: fret.note, seconds: F64(written.beats) * @beat_seconds, bend: fret.home }
  })
}

fn parse_note(word: Str) -> Written {
  (name, _) = word.cut('-')
  for note in 0..128 {
    if notes.name(note) == name { return Written { note, beats: 1 + word.size - name.size } }
  }

  panic("a score has a word that isn't a note")
}

// Moves a tune to the low middle of the range, where the frets are furthest apart, and into a key
// that has few sharps.
fn best_shift(melody: [Int], chart: Chart) -> Int {
  (some(low), some(high)) = (melody.min(), melody.max()) else panic("a score is empty")
  slack = (chart.highest() - chart.lowest()) - (high - low)
  shifts = List.filled_by(slack + 1, rise => chart.lowest() - low + rise)
  ideal = shifts[slack * 2 / 5]
  shifts.min_by(
    shift => 3 * (shift - ideal).abs() + melody.count(note => notes.is_sharp(note + shift))
  ) else panic("a tune is too wide for the saw")
}

expect parse_note("G♯4--") == Written { note: 68, beats: 3 }

test "a tune keeps its intervals and its rhythm on every saw" {
  steps = Tune.amazing_grace.steps_on(each(Saw.all))
  expect steps[..6].map(step => step.note - steps[0].note) == [0, 5, 9, 5, 9, 7]
  expect steps[..3].map(step => step.seconds) == [0.8, 1.6, 0.4]
}

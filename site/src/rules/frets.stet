// Charts each saw's notes. A saw has no frets, but the places where the knob sounds one note do lie
// along a line in the air, and we find those lines by trying a grid of bends.
import ./bend { Bend, least_dip, most_curl, most_dip }
import ./blade { Blade }
import ./instrument { clear_ring_seconds }
import ./lever
import ./saw { Saw }
import ./tone { Tone }
import ./vector { Vector }

const grid_steps = 29

// A fret keeps no more points than it takes to draw it, which are about this far apart.
const point_spacing = 10.0

// A note with a shorter fret than this is too hard to find to count toward the range.
const fewest_points = 4

// An S with this much curl is easy to hold, and rings well.
const easy_curl = 650

// `line` starts at its most curled end, and `home` is a comfortable bend that sounds the note.
pub data Fret { key note: Int, line: List<Vector>, home: Bend }

// `border` goes round all that the knob can reach. There's a fret for each note that rings clear,
// from low to high.
pub data Chart { border: List<Vector>, frets: List<Fret> }

// The survey solves thousands of shapes, so it's done when the page is built.
const charts = Saw.all.map(survey)

pub fn chart_of(saw: Saw) -> read Chart { charts[Int(saw)] }

pub fn Chart.lowest(self) -> Int { @frets[0].note }
pub fn Chart.highest(self) -> Int { @frets[@frets.size - 1].note }

type Sample { bend: Bend, knob: Vector, tone: Tone? }
type Crossing { note: Int, bend: Bend, knob: Vector }

fn survey(saw: Saw) -> Chart {
  grid = List.filled_by(grid_steps + 1, row => {
    List.filled_by(grid_steps + 1, column => sample(saw, row, column))
  })

  var found = List<Crossing>()
  for line in 0..=grid_steps {
    for step in 0..grid_steps {
      found += crossings(grid[line][step], grid[line][step + 1])
      found += crossings(grid[step][line], grid[step + 1][line])
    }
  }

  found.retain(crossing => not is_nearly_straight(crossing.bend))
  notes = Set.of(found.map(crossing => crossing.note)).keys().sorted()
  frets = notes.map(note => fret_of(note, found)).filter(fret => fret.line.size >= fewest_points)
  Chart { border: border_of(grid), frets }
}

// All the frets meet at the straight blade. Near it they're closer together than the settings' own
// steps, so a line there would promise a note that can't be held.
fn is_nearly_straight(bend: Bend) -> Bool { bend.dip.abs() < 25 and bend.curl < 160 }

// The notes crowd together where there's little curl, so the rows do too.
fn sample(saw: Saw, row: Int, column: Int) -> Sample {
  bend = Bend {
    dip: least_dip + (most_dip - least_dip) * column / grid_steps,
    curl: most_curl * row * row / (grid_steps * grid_steps),
  }

  blade = Blade(saw, bend)
  Sample { bend, knob: lever.knob_of(blade.points), tone: blade.spot?.tone }
}

// The notes that ring clear on the way from one sample to its neighbor.
fn crossings(from: Sample, to: Sample) -> List<Crossing> {
  (some(first), some(last)) = (from.tone, to.tone) else return []
  var found = List<Crossing>()
  for note in min(first.note(), last.note())..=max(first.note(), last.note()) {
    share = (F64(note) - first.pitch()) / (last.pitch() - first.pitch())
    ring_seconds = first.ring_seconds + share * (last.ring_seconds - first.ring_seconds)
    if 0.0 <= share <= 1.0 and ring_seconds >= clear_ring_seconds {
      bend = from.bend.moved(
        dip: share * F64(to.bend.dip - from.bend.dip),
        curl: share * F64(to.bend.curl - from.bend.curl),
      )
      found.push(Crossing { note, bend, knob: from.knob.toward(to.knob, share) })
    }
  }

  found
}

fn fret_of(note: Int, all: [Crossing]) -> Fret {
  own = all
    .filter(crossing => crossing.note == note)
    .sorted_by(crossing => (-crossing.bend.curl, -crossing.bend.dip.abs()))
  var line = List<Vector>()
  for crossing in own {
    if line.last() is some(last) and (crossing.knob - last).length() < point_spacing { continue }
    line.push(rounded(crossing.knob))
  }

  home = own.min_by(crossing => (crossing.bend.curl - easy_curl).abs())
    else panic("a charted note has a crossing")
  Fret { note, line, home: home.bend }
}

fn border_of(grid: [List<Sample>]) -> List<Vector> {
  samples = grid[0]
    + grid.map(row => row[grid_steps])
    + grid[grid_steps].reversed()
    + grid.map(row => row[0]).reversed()
  samples.map(it => rounded(it.knob))
}

// Short numbers keep the charts small to download.
fn rounded(point: Vector) -> Vector { Vector { x: point.x.round_to(1), y: point.y.round_to(1) } }
